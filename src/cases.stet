// A case is one kind of abuse in one account. Only this module can change one.
import error
import server/store
import ./place { Place }
import ./tree { Line }

// How long a new case goes on taking locations. The first turn is longer by this much.
pub const gathering_time = 1h
pub const max_locations = 100

pub type Category = phishing | malware | spam | copyright | defamation | illegal_content | other

pub data Location { address: Text, place: Place }

pub data Turn { began: Moment, deadline: Moment }

pub data PastTurn { began: Moment, ended: Moment, was_passed_on: Bool }

pub type Stage = escalating(Turn) | proposed

pub type Status = escalating | proposed

pub table status_of(stage: Stage) -> Status {
  :escalating(_) => :escalating
  :proposed      => :proposed
}

pub type Case {
  pub readonly category: Category,
  pub readonly account: Line,
  pub readonly chain: List<Text>,  // the parties, from the top down
  pub readonly turn_length: Duration,
  pub readonly opened: Moment,
  pub readonly past_turns: List<PastTurn> = [],  // in the order of the chain
  pub readonly stage: Stage,
  pub readonly locations: List<Location>,  // A location's id is its position here.
}
  // Each party has a turn before anything is proposed.
  claim if @stage is :escalating(_) {
    @past_turns.size < @chain.size
  } else {
    @past_turns.size == @chain.size
  }
  // A turn is only cut short by its own party.
  claim if @stage is :escalating(turn) { turn.began + @turn_length <= turn.deadline }
  claim every turn in @past_turns {
    turn.was_passed_on or turn.began + @turn_length <= turn.ended
  }

pub Case is store.Row

pub fn open(
  category: Category,
  account: Line,
  chain: List<Text>,
  location: Location,
  turn_length: Duration,
  now: Moment,
) -> Case {
  require chain.size > 0

  stage: Stage = :escalating(Turn { began: now, deadline: now + gathering_time + turn_length })
  Case { category, account, chain, turn_length, opened: now, stage, locations: [location] }
}

// Returns the new location's id, or none if it needs a case of its own. It's taken only while every
// party still has a full turn to deal with it.
pub fn Case.gather(edit self, location: Location, now: Moment) -> Int? {
  :escalating(turn) = @stage else return none
  if not @past_turns.is_empty() { return none }
  if now + @turn_length > turn.deadline or @locations.size >= max_locations { return none }

  @locations.push(location)
  @locations.size - 1
}

// The parties whose turn has come or gone.
pub fn Case.reached(self) -> [Text] { @chain.first_items(@past_turns.size + 1) }

pub fn Case.party_on_turn(self) -> Text? {
  if @stage is :escalating(_) { @chain[@past_turns.size] } else { none }
}

// The job that ends a turn can run late, so this goes by the deadline too.
fn Case.turn_of(self, party: Str, now: Moment) -> Turn {
  if @stage is :escalating(turn) and @chain[@past_turns.size] == party and now < turn.deadline {
    return turn
  }

  fail error.conflict("it isn't your turn", code: "not_your_turn")
}

// The next turn starts now, and not at the last deadline, so an outage between the two doesn't use
// it up.
fn Case.end_turn(edit self, ended: PastTurn) {
  proved require @stage is :escalating(_)
  proved require ended.was_passed_on or ended.began + @turn_length <= ended.ended

  @past_turns.push(ended)
  @stage = if @past_turns.size < @chain.size {
    :escalating(Turn { began: ended.ended, deadline: ended.ended + @turn_length })
  } else {
    :proposed
  }
}

pub fn Case.pass_on(edit self, party: Str, now: Moment) {
  claim if succeeds {
    (old self).party_on_turn() == some(party) and @stage is :escalating(_)
  }

  turn = @turn_of(party, now)
  if @past_turns.size + 1 == @chain.size {
    fail error.conflict("there's nobody below you", code: "end_of_chain")
  }

  @end_turn(PastTurn { began: turn.began, ended: now, was_passed_on: true })
}

// When the turn will run out.
pub fn Case.due(self) -> Moment? {
  if @stage is :escalating(turn) { turn.deadline } else { none }
}

// Ends the turn if it's due, and returns whether it was.
pub fn Case.run_out(edit self, now: Moment) -> Bool {
  :escalating(turn) = @stage else return false
  if now < turn.deadline { return false }

  @end_turn(PastTurn { began: turn.began, ended: now, was_passed_on: false })
  true
}

pub data CaseIndexes {
  reached: store.Index<Text>,
  open_address: store.Index<(Text, Text)>,  // by category and address
  first_turn: store.Index<(Text, Text)>,    // by category and account
  turn_ends: store.Due,
}

pub CaseIndexes is store.Indexes<Text, Case> {
  fn add_keys(edit self, _id: Text, case: Case) {
    for party in case.reached() { @reached.add(party) }
    for location in case.locations {
      @open_address.add_unique((case.category.name, location.address))
    }

    if case.past_turns.is_empty() {
      @first_turn.add((case.category.name, case.account[case.account.size - 1]))
    }

    @turn_ends.add(case.due())
  }
}

pub type Cases = store.Table<Text, Case, store.InMemory, CaseIndexes>
