// The rules that every change to the stored data has to follow, by subject. Each says which of the
// numbered rules in NOTES.md it keeps. One with a `proved require` is proved of every route and
// job.
part of state

pub State is saved_state.Stored {
  keeps_members = true

  fn rules(before: State, after: State, edit tx: Tx) {
    // A new table won't compile until it's listed here, as a reminder to give it rules.
    State { nodes: _, removals: _, cases: _, blocks: _, reports: _, appeals: _, history: _ } = after

    keep_tree_rules(before, after, edit tx)
    keep_report_rules(before, after, edit tx)
    keep_turn_rules(before, after, edit tx)
    keep_approval_rules(before, after, edit tx)
    keep_own_case_rules(before, after, edit tx)
    keep_block_rules(before, after, edit tx)
    keep_record_rules(before, after, edit tx)

    // These are proved for every route and job, and never run. They have to stay in this function,
    // since the lines in those above only reach the routes if it has a `proved require` of its own.
    if not tx.skips_proof {
      // Rules 1 and 2. The blocks are the proposal's, for reported pages that are still hosted.
      proved require adds_only_reported_locations(before, after)
      proved require blocks_what_was_approved(before, after)
      proved require emergencies_are_as_approved(before, after)
      proved require if tree.is_whole(before.nodes) { tree.is_whole(after.nodes) }
      proved require if tree.is_whole(before.nodes) and before.open_locations_are_hosted() {
        after.open_locations_are_hosted()
      }

      // Rule 3.
      proved require if before.counts_next_removal() { after.counts_next_removal() }
      proved require if before.counts_next_removal() { keeps_second_approvers(before, after) }
      proved require if before.blocks_match_cases() and before.spares_unrelated_sites() {
        after.spares_unrelated_sites()
      }

      proved require if before.blocks_match_cases() and before.open_locations_are_hosted() {
        only_two_catch_a_site(before, after)
      }

      // Rule 4.
      proved require if before.blocks_match_cases() { after.blocks_match_cases() }

      // Rule 5.
      proved require if before.chains_are_whole() { after.chains_are_whole() }

      // Rule 11.
      proved require erases_nothing_else(before, after)
    }
  }
}

// ## The hosting tree

fn keep_tree_rules(before: State, after: State, edit tx: Tx) {
  // Rules 2 and 3 go by the tree, so a party mustn't be able to shape it.
  only_staff = after.nodes.all_changes(before.nodes, (_, _, _) => tx.role >= staff_role)
  kept_staff = tx.keeps_rule("only staff change the hosting tree", only_staff)
  proved require kept_staff

  // Rule 1. Cases and blocks keep nodes' lines, and look those nodes up later.
  tree_stays_whole = after.nodes.all_changes(before.nodes, (id, old_node, new_node) => {
    if new_node is some(node) { return old_node is none or old_node?.line == node.line }
    after.nodes.count_by(it => it.parent, id) == 0
      and after.cases.count_by(it => it.open_at, id) == 0
      and after.blocks.count_under(id) == 0
  })

  kept_tree = tx.keeps_rule("a node never moves, and stays while it's in use", tree_stays_whole)
  proved require kept_tree

  // Rule 5. A new holder would have had no turn.
  holders_stay = after.nodes.all_changes(before.nodes, (id, old_node, new_node) => {
    old_node?.holder == new_node?.holder
      or old_node is none
      or after.cases.count_by(it => it.open_at, id) == 0
  })

  kept_holders = tx.keeps_rule("a node keeps its holder while a case is open", holders_stay)
  proved require kept_holders

  // Rule 3. Nobody would have approved blocking that site.
  none_added_under_block = after.nodes.all_changes(before.nodes, (_, old_node, new_node) => {
    node = new_node else return true
    old_node is not none
      or node.kind is not :site
      or blocks.over(after.blocks, node.line).is_empty()
  })

  kept_additions = tx.keeps_rule("no site is added under a block", none_added_under_block)
  proved require kept_additions
}

// ## Reports

fn keep_report_rules(before: State, after: State, edit tx: Tx) {
  // Rule 1. Covering a location is only of use if that's the page which was reported.
  filed_by_url = after.reports.all_changes(before.reports, (_, old_report, new_report) => {
    report = new_report else return true
    old_report is not none or after.has_reported_page(report)
  })

  kept_filing = tx.keeps_rule("a report is filed under the page that it names", filed_by_url)
  proved require kept_filing

  // Rule 11.
  reports_stay = after.reports.all_changes(before.reports, (_, old_report, new_report) => {
    earlier = old_report else return true
    new_report is some(report) and (report == earlier or report == earlier.without_contact())
  })

  kept_reports = tx.keeps_rule("a report only ever loses its contact", reports_stay)
  proved require kept_reports
}

// Whether the report's location is open, and is its URL's path on the site that has its URL's host.
fn State.has_reported_page(self, report: Report) -> Bool {
  page = address.parse(report.url) else return false
  site = tree.find_site(@nodes, page.domain) else return false
  case = @cases.get(report.case_id) else return false
  location = case.locations.get(report.location_id) else return false
  location.finding.is_open
    and location.address == page.text()
    and location.place.line == site.line
    and location.place.path == page.path
}

// ## Cases and their turns

fn keep_turn_rules(before: State, after: State, edit tx: Tx) {
  // Rules 1 and 5, which would mean little if a location or a party could be dropped.
  cases_stay = after.cases.all_changes(before.cases, (_, old_case, new_case) => {
    earlier = old_case else return true
    new_case is some(case) and is_about_the_same(earlier, case)
  })

  kept_cases = tx.keeps_rule("a case keeps its chain and its locations", cases_stay)
  proved require kept_cases

  // Rule 5.
  full_turns = after.cases.all_changes(before.cases, (_, old_case, new_case) => {
    case = new_case else return true
    earlier = old_case else return case.past_turns.is_empty() and turn_begins(case, tx.now)
    keeps_full_turns(earlier, case, tx.user_id, tx.now)
  })

  kept_turns = tx.keeps_rule("each party has a full turn, unless they pass it on", full_turns)
  proved require kept_turns

  // Rule 5.
  answers_stand = after.cases.all_changes(before.cases, (_, old_case, new_case) => {
    earlier = old_case else return true
    case = new_case else return true
    tx.role >= staff_role
      or keeps_findings(earlier, case, finding => finding is :contested | :fix_claimed)
  })

  kept_answers = tx.keeps_rule("only staff rule on an answer", answers_stand)
  proved require kept_answers

  // Rule 7.
  reached_for_good = after.cases.all_changes(before.cases, (_, old_case, new_case) => {
    case = new_case else return true
    case.has_had_emergency
      == (old_case?.has_had_emergency == some(true) or case.emergency is not none)
  })

  kept_reach =
    tx.keeps_rule("only an emergency reaches a whole chain early, and for good", reached_for_good)
  proved require kept_reach
}

// A case may gain locations, and their findings may change.
fn is_about_the_same(earlier: Case, later: Case) -> Bool {
  later.category == earlier.category
    and later.account == earlier.account
    and later.chain == earlier.chain
    and later.turn_length == earlier.turn_length
    and later.locations.size >= earlier.locations.size
    and every id, location in earlier.locations {
      later.locations[id].place == location.place
        and later.locations[id].address == location.address
    }
}

fn turn_begins(case: Case, now: Moment) -> Bool {
  case.stage is :escalating(turn) and turn.began == now
}

// Case's own claims take on trust the time and the party that its methods are given. This holds
// them to the change's.
fn keeps_full_turns(earlier: Case, later: Case, by: Str, now: Moment) -> Bool {
  gains_location = later.locations.size > earlier.locations.size
  :escalating(turn) = earlier.stage
    else return later.past_turns == earlier.past_turns
      and not gains_location
      and (earlier.stage is not :closed or later.stage is :closed)

  done = earlier.past_turns.size
  if gains_location and (done > 0 or now + earlier.turn_length > turn.deadline) { return false }
  if later.past_turns == earlier.past_turns {
    return later.stage == earlier.stage or later.stage is :closed
  }

  later.past_turns.size == done + 1
    and (now >= turn.began + earlier.turn_length or by == earlier.chain[done])
    and (later.stage is not :escalating(_) or turn_begins(later, now))
}

fn keeps_findings(earlier: Case, later: Case, is_kept: fn(Finding) -> Bool) -> Bool {
  every id, location in earlier.locations {
    not is_kept(location.finding) or later.locations.get(id)?.finding == location.finding
  }
}

// ## Approvals

fn keep_approval_rules(before: State, after: State, edit tx: Tx) {
  // Rule 3.
  approvals_are_real = after.cases.all_changes(before.cases, (_, old_case, new_case) => {
    earlier = old_case else return true
    case = new_case else return true
    case.stage == earlier.stage or names_its_approvers(earlier, case.stage, tx)
  })

  kept_approvals =
    tx.keeps_rule("each approver is a member of staff who gave that approval", approvals_are_real)
  proved require kept_approvals

  // Rules 3 and 6.
  emergencies_are_approved = after.cases.all_changes(before.cases, (_, old_case, new_case) => {
    case = new_case else return true
    earlier = old_case else return case.emergency is none and case.emergency_approval is none
    names_emergency_approvers(earlier, case, tx)
  })

  kept_emergencies =
    tx.keeps_rule("an emergency only grows or goes on by new approvals", emergencies_are_approved)
  proved require kept_emergencies

  // Rule 6. A new round makes every earlier approval stale.
  emergencies_are_counted = after.cases.all_changes(before.cases, (_, old_case, new_case) => {
    earlier = old_case else return true
    case = new_case else return true
    if case.emergency is some(emergency) and not emergency.is_remainder_of(earlier.emergency) {
      return case.round().counted() > earlier.round().counted()
    }

    case.round().counted() >= earlier.round().counted()
  })

  kept_count = tx.keeps_rule("each emergency begins a new round", emergencies_are_counted)
  proved require kept_count

  // Rule 3. This one is only checked, and isn't proved.
  two_approvers = after.cases.all_changes(before.cases, (_, old_case, new_case) => {
    case = new_case else return true
    if case.emergency is some(emergency) {
      return old_case?.emergency == case.emergency
        or has_enough_approvers(after.nodes, emergency.suspension, case.places(emergency.locations))
    }

    :blocked(suspension) = case.stage else return true
    old_case?.stage == case.stage or has_enough_approvers(after.nodes, suspension, case.upheld())
  })

  tx.guard_rule("blocking an unrelated site takes two approvers", two_approvers)
}

// A change can only add its own caller's approval.
fn names_its_approvers(earlier: Case, later: Stage, tx: Tx) -> Bool {
  match later {
    :proposed(some(first)) => is_by_caller(first.by, tx)
    :blocked(suspension) =>
      earlier.stage is :proposed(first) and is_completed_by_caller(suspension, first, earlier, tx)
    :escalating(_) | :proposed(none) | :closed => true
  }
}

// The same for an emergency, which uses up its first approval.
fn names_emergency_approvers(earlier: Case, later: Case, tx: Tx) -> Bool {
  if later.emergency_approval is some(first)
      and later.emergency_approval != earlier.emergency_approval {
    if not is_by_caller(first.by, tx) { return false }
  }

  emergency = later.emergency else return true
  emergency.is_remainder_of(earlier.emergency)
    or (later.emergency_approval is none
      and is_completed_by_caller(emergency.suspension, earlier.emergency_approval, earlier, tx))
}

fn is_by_caller(approver: Str, tx: Tx) -> Bool { tx.role >= staff_role and approver == tx.user_id }

// The first of two approvals has to be on record, and from outside the chain.
fn is_completed_by_caller(suspension: Suspension, first: Approval?, case: Case, tx: Tx) -> Bool {
  second = suspension.second_approver else return is_by_caller(suspension.approver, tx)
  is_by_caller(second, tx)
    and second != suspension.approver
    and first?.by == some(suspension.approver)
    and is_staff(tx.members, suspension.approver)
    and not case.chain.has(suspension.approver)
}

// This walks down the tree, and doesn't share the proposal's way of finding unrelated sites.
fn has_enough_approvers(nodes: Nodes, suspension: Suspension, locations: [Place]) -> Bool {
  if suspension.second_approver is not none { return true }
  related = Set.of(locations.map(location => location.node_id()))
  var waiting = suspension.blocks.map(block => block.node_id())
  while waiting.pop() is some(id) {
    if tree.node_at(nodes, id).kind is :site and not related.has(id) { return false }
    waiting.append(nodes.all_with_key(it => it.parent, id).keys())
  }

  true
}

// ## Staff in their own cases

fn keep_own_case_rules(before: State, after: State, edit tx: Tx) {
  // Rule 8.
  only_as_party = after.cases.all_changes(before.cases, (_, old_case, new_case) => {
    earlier = old_case else return true
    case = new_case else return true
    tx.user_id.is_empty()  // A report, or a turn that runs out, is nobody's act.
      or not earlier.chain.has(tx.user_id)
      or is_answer_or_pass(earlier, case)
  })

  kept_parties = tx.keeps_rule("whoever is in a case's chain only answers or passes", only_as_party)
  proved require kept_parties

  // Rule 8.
  heard_by_another = after.appeals.all_changes(before.appeals, (_, _, new_appeal) => {
    appeal = new_appeal else return true
    appeal.decision is none
      or (appeal.party != tx.user_id
        and after.cases.get(appeal.case_id) is some(case)
        and not case.chain.has(tx.user_id))
  })

  kept_hearings =
    tx.keeps_rule("nobody decides their own appeal, or one in their own case", heard_by_another)
  proved require kept_hearings
}

// Whether the case is still going down its chain, and each new finding is a party's answer.
fn is_answer_or_pass(earlier: Case, later: Case) -> Bool {
  if later.emergency != earlier.emergency { return false }
  if later.emergency_approval != earlier.emergency_approval { return false }
  later.stage is :escalating(_) and every id, location in later.locations {
    location.finding is :contested | :fix_claimed
      or earlier.locations.get(id)?.finding == location.finding
  }
}

// ## Blocks

fn keep_block_rules(before: State, after: State, edit tx: Tx) {
  // Rule 4, for a change to the list of blocks.
  none_lifted_early = after.blocks.all_changes(before.blocks, (key, old_block, new_block) => {
    block = old_block else return true
    block.required_by.all(id => {
      (new_block is some(kept) and kept.required_by.has(id))
        or not (after.cases.get(id) is some(case) and needs_block(case, key))
    })
  })

  kept_blocks = tx.keeps_rule("a block stays while a case requires it", none_lifted_early)
  proved require kept_blocks

  // Rule 4, for a change to a case.
  blocks_follow_cases = after.cases.all_changes(before.cases, (id, old_case, new_case) => {
    case = new_case else return false
    earlier = old_case?.blocks() else []
    if earlier == case.blocks() { return true }
    case.blocks().all(at => after.is_required_by(at, id))
      and earlier.all(
        at => not after.is_required_by(at, id) or needs_block(case, blocks.key_of(at))
      )
  })

  kept_following =
    tx.keeps_rule("a case holds just the blocks that it requires", blocks_follow_cases)
  proved require kept_following
}

fn needs_block(case: Case, key: BlockKey) -> Bool {
  claim result == blocks.is_among(key, case.blocks())

  case.blocks().any(at => blocks.key_of(at) == key)
}

fn State.is_required_by(self, at: Place, case_id: Str) -> Bool {
  claim result == blocks.lists(@blocks, blocks.key_of(at), case_id)

  @blocks.get(blocks.key_of(at)) is some(block) and block.required_by.has(case_id)
}

// ## The record

fn keep_record_rules(before: State, after: State, edit tx: Tx) {
  // Rule 9.
  history_is_fixed = after.history.all_old_rows(before.history, _ => false)
  kept_history = tx.keeps_rule("a case's history is never rewritten", history_is_fixed)
  proved require kept_history

  // Rule 9.
  cleared_for_good = after.cases.all_changes(before.cases, (_, old_case, new_case) => {
    earlier = old_case else return true
    new_case is some(case)
      and keeps_findings(earlier, case, finding => finding is :dismissed | :fixed)
  })

  kept_cleared = tx.keeps_rule("a dismissal or a confirmed fix is final", cleared_for_good)
  proved require kept_cleared

  // Rule 9.
  decided_once = after.appeals.all_old_rows(before.appeals, appeal => appeal.decision is none)
  kept_decisions = tx.keeps_rule("an appeal is decided once", decided_once)
  proved require kept_decisions
}
