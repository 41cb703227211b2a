// A case is one kind of abuse in one account. Only this module can change one.
part emergencies

import error
import server/members { Members }
import server/store
import ./finding { Answer, Finding, Ruling }
import ./narrowest
import ./place { Place }
import ./proposal { Proposal, Round }
import ./staff { is_staff }
import ./tree { Line, Nodes }

// How long a new case goes on taking locations. The first turn is longer by this much.
pub const gathering_time = 1h
pub const max_locations = 100

pub type Category = phishing | malware | spam | copyright | defamation | illegal_content | other

pub data Location { address: Text, place: Place, finding: Finding = :reported }

// Whether its site is directly in this account, and so has the same parties above it.
fn Location.is_in(self, account: Line) -> Bool {
  claim result == (@place.line[..@place.line.size - 1] == account)

  @place.line.size == account.size + 1 and @place.line.starts_with(account)
}

pub data Turn { began: Moment, deadline: Moment }

pub data PastTurn { began: Moment, ended: Moment, was_passed_on: Bool }

pub data Approval { by: Text, fingerprint: Text }

pub data Suspension {
  blocks: List<Place>,
  unrelated_sites: Int,
  approver: Text,
  second_approver: Text?,
} where unrelated_sites == 0 or (second_approver is some(second) and second != approver)

// `proposed` holds the first of two approvals.
pub type Stage = escalating(Turn) | proposed(Approval?) | blocked(Suspension) | closed

pub type Status = escalating | awaiting_ruling | proposed | blocked | closed

pub type Case {
  pub readonly category: Category,
  pub readonly account: Line,
  pub readonly chain: List<Text>,  // the parties, from the top down
  pub readonly turn_length: Duration,
  pub readonly opened: Moment,
  pub readonly removals_before: Size = 0,        // how many sites had been removed when it opened
  pub readonly past_turns: List<PastTurn> = [],  // in the order of the chain
  pub readonly stage: Stage,
  pub readonly locations: List<Location>,  // A location's id is its position here.
  pub readonly emergency: Emergency? = none,
  pub readonly emergency_approval: Approval? = none,  // the first of two, for the next emergency
  // These two are how `round()` is saved.
  pub readonly has_had_emergency: Bool = false,
  pub readonly emergency_count: Size = 0,
}
  claim every location in @locations { location.is_in(@account) }
  // Each party has a turn before anything is proposed.
  claim match @stage {
    :escalating(_) => @past_turns.size < @chain.size
    :proposed(_) | :blocked(_) => @past_turns.size == @chain.size
    :closed => true
  }
  // A turn is only cut short by its own party.
  claim if @stage is :escalating(turn) { turn.began + @turn_length <= turn.deadline }
  claim every turn in @past_turns {
    turn.was_passed_on or turn.began + @turn_length <= turn.ended
  }
  // No answer is left unheard.
  claim @stage is :escalating(_) | :closed
    or every location in @locations { location.finding is :upheld | :dismissed | :fixed }
  // allow(slow-guard): a case has at most max_locations locations, and no more blocks than that.
  claim if @stage is :blocked(suspension) {
    every location in @locations {
      if location.finding is :upheld {
        any block in suspension.blocks { block.covers(location.place) }
      }
    }
  }
  // allow(slow-guard): the same goes for an emergency.
  claim if @emergency is some(emergency) {
    @stage is :escalating(_) | :proposed(_)
      and @has_had_emergency
      and every id in emergency.locations {
        @locations.get(id) is some(location)
          and location.finding.is_open
          and any block in emergency.suspension.blocks { block.covers(location.place) }
      }
  }

pub Case is store.Row

pub fn Case.status(self) -> Status {
  match @stage {
    :escalating(_) => if @awaits_ruling() { :awaiting_ruling } else { :escalating }
    :proposed(_) => :proposed
    :blocked(_) => :blocked
    :closed => :closed
  }
}

fn Case.awaits_ruling(self) -> Bool { @locations.any(location => location.finding.awaits_ruling) }

pub fn open(
  category: Category,
  account: Line,
  chain: List<Text>,
  location: Location,
  turn_length: Duration,
  now: Moment,
  removals_before: Size,
) -> Case {
  require chain.size > 0
  proved require location.is_in(account)

  stage: Stage = :escalating(Turn { began: now, deadline: now + gathering_time + turn_length })
  Case {
    category,
    account,
    chain,
    turn_length,
    opened: now,
    removals_before,
    stage,
    locations: [location],
  }
}

// Returns the new location's id, or none if it needs a case of its own. It's taken only while every
// party still has a full turn to deal with it.
pub fn Case.gather(edit self, location: Location, now: Moment) -> Int? {
  claim if result is not none {
    @past_turns.is_empty() and @stage is :escalating(turn) and now + @turn_length <= turn.deadline
  }

  claim every site: Line { @catches(site) == (old self).catches(site) }

  :escalating(turn) = @stage else return none
  if not @past_turns.is_empty() or not location.is_in(@account) { return none }
  if now + @turn_length > turn.deadline or @locations.size >= max_locations { return none }

  @locations.push(location)
  @locations.size - 1
}

// The parties whose turn has come or gone, or all of them once an emergency has come into force.
pub fn Case.reached(self) -> [Text] {
  if @has_had_emergency { @chain } else { @chain.first_items(@past_turns.size + 1) }
}

pub fn Case.party_on_turn(self) -> Text? {
  if @stage is :escalating(_) { @chain[@past_turns.size] } else { none }
}

// The job that ends a turn can run late, so this goes by the deadline too.
fn Case.turn_of(self, party: Str, now: Moment) -> Turn {
  if @stage is :escalating(turn) and @chain[@past_turns.size] == party and now < turn.deadline {
    return turn
  }

  fail error.conflict("it isn't your turn", code: "not_your_turn")
}

// The next turn starts now, and not at the last deadline, so an outage between the two doesn't use
// it up.
fn Case.end_turn(edit self, ended: PastTurn) {
  proved require @stage is :escalating(_)
  proved require ended.was_passed_on or ended.began + @turn_length <= ended.ended
  proved require not @awaits_ruling()

  @past_turns.push(ended)
  if @past_turns.size < @chain.size {
    @stage = :escalating(Turn { began: ended.ended, deadline: ended.ended + @turn_length })
    return
  }

  for edit location in @locations {
    if location.finding is :reported { location.finding = :upheld }
  }

  @stage = :proposed(none)
}

pub fn Case.pass_on(edit self, party: Str, now: Moment) {
  claim if succeeds {
    (old self).party_on_turn() == some(party) and @stage is :escalating(_)
  }

  turn = @turn_of(party, now)
  if @past_turns.size + 1 == @chain.size {
    fail error.conflict("there's nobody below you", code: "end_of_chain")
  }

  if @awaits_ruling() {
    fail error.conflict("your answer awaits a ruling", code: "awaiting_ruling")
  }

  @end_turn(PastTurn { began: turn.began, ended: now, was_passed_on: true })
}

// When the turn will run out. It doesn't while staff owe a ruling. But no answer is taken after the
// deadline, so a party can hold a case up only until staff have ruled once more.
pub fn Case.due(self) -> Moment? {
  if @stage is :escalating(turn) and not @awaits_ruling() { turn.deadline } else { none }
}

// Ends the turn if it's due, and returns whether it was.
pub fn Case.run_out(edit self, now: Moment) -> Bool {
  claim result
    == ((old @stage) is :escalating(turn)
      and now >= turn.deadline
      and every location in old @locations { location.finding is not :contested | :fix_claimed })

  :escalating(turn) = @stage else return false
  if now < turn.deadline or @awaits_ruling() { return false }

  @end_turn(PastTurn { began: turn.began, ended: now, was_passed_on: false })
  true
}

// For an id that came from a request.
fn location_at(locations: [Location], id: Int) -> Location {
  error.check_field("locations", locations.get(id), "has an id that isn't in this case")
}

// Gives these locations a new finding, or fails and changes none of them.
fn set_findings(
  edit locations: List<Location>,
  ids: [Int],
  new: Finding,
  may: fn(Finding) -> Bool,
) {
  for id in ids {
    if not may(location_at(locations, id).finding) {
      fail error.conflict("a location's finding doesn't allow that", code: "wrong_finding")
    }
  }

  for id in ids {
    invariant locations.size == (old locations).size and every i, location in locations {
      location.place == (old locations)[i].place
        and (location.finding == (old locations)[i].finding or may((old locations)[i].finding))
    }

    locations[id].finding = new
  }
}

// Whether it's this party's turn, there's time left, and each location is reported or upheld.
pub spec fn Case.is_open_to_answer(self, party: Str, location_ids: [Int], now: Moment) -> Bool {
  @stage is :escalating(turn)
    and now < turn.deadline
    and @chain[@past_turns.size] == party
    and every id in location_ids {
      @locations.get(id) is some(location) and location.finding is :reported | :upheld
    }
}

pub fn Case.answer(edit self, party: Str, answer: Answer, location_ids: [Int], now: Moment) {
  // A turn is only worth having if every answer that's given in it is taken, and awaits a ruling.
  claim succeeds == (old self).is_open_to_answer(party, location_ids, now)
  claim if succeeds {
    every id in location_ids { @locations[id].finding is :contested | :fix_claimed }
  }

  _ = @turn_of(party, now)
  set_findings(edit @locations, location_ids, answer.finding, finding => finding.takes_answer())
}

// The case closes when it has no open location left.
pub fn Case.rule(edit self, ruling: Ruling, location_ids: [Int], nodes: Nodes) {
  claim every site: Line {
    if @catches(site) { (old self).catches(site) }
  }

  if @stage is :blocked(_) | :closed {
    fail error.conflict("the case has been decided", code: "wrong_status")
  }

  set_findings(
    edit @locations,
    location_ids,
    ruling.finding,
    finding => finding.takes_ruling(ruling),
  )
  @emergency = @emergency?.after_ruling(@locations, nodes)
  if not @locations.any(location => location.finding.is_open) { @close() }
}

pub fn Case.places(self, location_ids: [Int]) -> List<Place> {
  require every id in location_ids { 0 <= id < @locations.size }
  claim result.size == location_ids.size
  claim every i, id in location_ids { result[i] == @locations[id].place }
  claim every at in result {
    any id in location_ids { @locations[id].place == at }
  }

  location_ids.map(id => @locations[id].place)
}

pub fn Case.upheld(self) -> List<Place> {
  claim every location in @locations {
    if location.finding is :upheld { result.has(location.place) }
  }

  claim every at in result {
    any location in @locations { location.finding is :upheld and location.place == at }
  }

  @locations.filter(location => location.finding is :upheld).map(location => location.place)
}

// The first of two approvals for the ordinary proposal.
pub fn Case.first_approval(self) -> Approval? {
  if @stage is :proposed(first) { first } else { none }
}

// Whether the case holds this person's approval of this very proposal, and they may judge the case.
spec fn Case.has_approval(self, by: Str, proposed: Proposal, people: Members) -> Bool {
  held = match proposed.kind {
    :ordinary => @first_approval()
    :emergency(_, _) => @emergency_approval
  }

  held is some(first)
    and first.by == by
    and proposed.was_approved_as(first.fingerprint)
    and is_staff(people, by)
    and not @chain.has(by)
}

// Who has given the first of two approvals. It doesn't count for another proposal, while its
// giver isn't staff, or if they're in the chain, as one that an earlier build saved may be.
pub fn Case.first_approver(self, proposed: Proposal, people: Members) -> Text? {
  claim every by: Text { (result == some(by)) == @has_approval(by, proposed, people) }

  first = try match proposed.kind {
    :ordinary => @first_approval()
    :emergency(_, _) => @emergency_approval
  }

  if not proposed.was_approved_as(first.fingerprint) or not is_staff(people, first.by) {
    return none
  }

  if @chain.has(first.by) { return none }
  first.by
}

// The approval's fingerprint is that of the proposal which its giver read.
pub fn Case.approve(edit self, proposed: Proposal, approval: Approval, people: Members) {
  proved require @stage is :proposed(_) and proposed.upheld == @upheld()
  proved require proposed.kind is :ordinary
  spec takes_two = not (proposed.unrelated_sites.is_empty() and proposed.removed_sites.is_empty())
  claim fails
    == (approval.fingerprint != proposed.fingerprint()
      or (takes_two and (old self).has_approval(approval.by, proposed, people)))
  claim if succeeds {
    if @stage is :blocked(suspension) {
      suspension.blocks == proposed.blocks
        and if takes_two {
          (old self).has_approval(suspension.approver, proposed, people)
            and suspension.second_approver == some(approval.by)
            and suspension.approver != approval.by
        } else {
          suspension.approver == approval.by and suspension.second_approver is none
        }
    } else {
      takes_two
        and (old self).first_approver(proposed, people) is none
        and @stage == :proposed(approval)
    }
  }

  suspension = @suspension_after(proposed, approval, people) else {
    @stage = :proposed(approval)
    return
  }

  @stage = :blocked(suspension)
  @emergency = none
}

// Returns none if this approval is only the first of two.
fn Case.suspension_after(
  self,
  proposed: Proposal,
  approval: Approval,
  people: Members,
) -> Suspension? {
  if approval.fingerprint != proposed.fingerprint() {
    fail error.conflict("the proposal has changed, so read it again", code: "stale_proposal")
  }

  (blocks, unrelated_sites) = (proposed.blocks, proposed.unrelated_sites.size)
  if proposed.approvers_needed() == 1 {
    return Suspension { blocks, unrelated_sites, approver: approval.by, second_approver: none }
  }

  approver = try @first_approver(proposed, people)
  if approver == approval.by {
    fail error.conflict("someone else has to give the second approval", code: "same_approver")
  }

  Suspension { blocks, unrelated_sites, approver, second_approver: approval.by }
}

pub fn Case.close(edit self) {
  if @stage is :closed {
    fail error.conflict("the case is closed", code: "wrong_status")
  }

  @stage = :closed
  @emergency = none
}

// Goes on with no blocks and no approvals. Any remaining turns go on, and none is repeated.
pub fn Case.reopen(edit self) {
  if @stage is :escalating(_) | :closed and @emergency is none {
    fail error.conflict("the case has no block to reconsider", code: "wrong_status")
  }

  @emergency = none
  @emergency_approval = none
  if @stage is :proposed(_) | :blocked(_) { @stage = :proposed(none) }
}

// Dismisses the whole complaint, even if the case has closed since the appeal was made.
pub fn Case.overturn(edit self) {
  @stage = :closed
  @emergency = none
  for edit location in @locations {
    if location.finding.is_open { location.finding = :dismissed }
  }
}

// Whether the case is blocked or has an emergency, and one of those blocks passes this test.
pub spec fn Case.has_block(self, test: fn(Place) -> Bool) -> Bool {
  (@stage is :blocked(suspension) and any block in suspension.blocks { test(block) })
    or (@emergency is some(emergency) and any block in emergency.suspension.blocks { test(block) })
}

// The blocks that this case requires.
pub fn Case.blocks(self) -> [Place] {
  if @emergency is some(emergency) { return emergency.suspension.blocks }
  if @stage is :blocked(suspension) { suspension.blocks } else { [] }
}

pub data CaseIndexes {
  reached: store.Index<Text>,
  status: store.Index<Text>,
  open_address: store.Index<(Text, Text)>,  // by category and address
  first_turn: store.Index<(Text, Text)>,    // by category and account
  open_at: store.Index<Text>,               // by each node that an open case depends on
  open_for: store.Index<Text>,              // by each party of an open case, reached or not
  turn_ends: store.Due,
  emergency_ends: store.Due<EmergencyEnd>,
}

pub CaseIndexes is store.Indexes<Text, Case> {
  fn add_keys(edit self, _id: Text, case: Case) {
    // Parties are told of a case only by their list, so it has to be on it when it reaches them.
    claim every turn, party in case.chain {
      if turn <= case.past_turns.size or case.has_had_emergency { @reached.has(party) }
    }

    // A report only finds an open case of its own category.
    claim every key: (Text, Text) {
      if @open_address.has(key) and not (old @open_address).has(key) {
        case.stage is not :closed and key.0 == case.category.name
      }
    }

    claim every key: (Text, Text) {
      if @first_turn.has(key) and not (old @first_turn).has(key) { key.0 == case.category.name }
    }

    // The job that ends an emergency goes by this.
    claim if case.emergency is some(emergency) { @emergency_ends.index.has(emergency.until) }

    // A node that's listed here can't be removed, or change hands.
    claim if case.stage is not :closed {
      (every id in case.account { @open_at.has(id) }) and every location in case.locations {
        location.finding is :dismissed | :fixed or @open_at.has(location.place.node_id())
      }
    }

    @status.add(case.status().name)
    for party in case.reached() { @reached.add(party) }
    if case.stage is :closed { return }

    for done, location in case.locations {
      invariant every earlier in case.locations[..done] {
        earlier.finding is :dismissed | :fixed or @open_at.has(earlier.place.node_id())
      }

      if not location.finding.is_open { continue }
      @open_address.add_unique((case.category.name, location.address))
      @open_at.add(location.place.node_id())
    }

    for id in case.account { @open_at.add(id) }
    for party in case.chain { @open_for.add(party) }

    if case.past_turns.is_empty() {
      @first_turn.add((case.category.name, case.account[case.account.size - 1]))
    }

    @turn_ends.add(case.due())
    @emergency_ends.add(case.emergency?.until)
  }
}

pub type Cases = store.Table<Text, Case, store.InMemory, CaseIndexes>
