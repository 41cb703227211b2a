// A case is one kind of abuse in one account. Only this module can change one.
import server/store
import ./place { Place }
import ./tree { Line }

// How long a new case goes on taking locations. The first turn is longer by this much.
pub const gathering_time = 1h
pub const max_locations = 100

pub type Category = phishing | malware | spam | copyright | defamation | illegal_content | other

pub data Location { address: Text, place: Place }

pub data Turn { began: Moment, deadline: Moment }

pub type Stage = escalating(Turn)

pub type Case {
  pub readonly category: Category,
  pub readonly account: Line,
  pub readonly chain: List<Text>,  // the parties, from the top down
  pub readonly turn_length: Duration,
  pub readonly opened: Moment,
  pub readonly stage: Stage,
  pub readonly locations: List<Location>,  // A location's id is its position here.
}

pub Case is store.Row

pub fn open(
  category: Category,
  account: Line,
  chain: List<Text>,
  location: Location,
  turn_length: Duration,
  now: Moment,
) -> Case {
  require chain.size > 0

  stage: Stage = :escalating(Turn { began: now, deadline: now + gathering_time + turn_length })
  Case { category, account, chain, turn_length, opened: now, stage, locations: [location] }
}

// Returns the new location's id, or none if it needs a case of its own. It's taken only while every
// party still has a full turn to deal with it.
pub fn Case.gather(edit self, location: Location, now: Moment) -> Int? {
  :escalating(turn) = @stage
  if now + @turn_length > turn.deadline or @locations.size >= max_locations { return none }

  @locations.push(location)
  @locations.size - 1
}

// The parties whose turn has come or gone.
pub fn Case.reached(self) -> [Text] { @chain[..1] }

pub data CaseIndexes {
  reached: store.Index<Text>,
  open_address: store.Index<(Text, Text)>,  // by category and address
  first_turn: store.Index<(Text, Text)>,    // by category and account
}

pub CaseIndexes is store.Indexes<Text, Case> {
  fn add_keys(edit self, _id: Text, case: Case) {
    for party in case.reached() { @reached.add(party) }
    for location in case.locations {
      @open_address.add_unique((case.category.name, location.address))
    }

    @first_turn.add((case.category.name, case.account[case.account.size - 1]))
  }
}

pub type Cases = store.Table<Text, Case, store.InMemory, CaseIndexes>
