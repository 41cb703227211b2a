// Who may see and do what. A route that's for staff alone says so by its first parameter, and a
// list picks its rows by a `Viewer`. The other tests of the caller are here, except that cases.stet
// knows whose turn it is and who has approved, and reports.stet guards the reporter's contact.
import error
import server/http { SignedIn, Staff }
import server/saved_state { Tx }
import ./appeals { Appeal }
import ./cases { Case }
import ./history { Entry }
import ./state { State }
import ./tree { Node, Nodes }
import ./staff

// Whoever is asking. Each kind of route makes one by its own function below.
pub check Viewer { pub id: Text, pub is_staff: Bool }

// For a route that any member may call, whether it reads or writes.
pub fn viewer_for_member(caller: SignedIn<Text>) -> Viewer {
  claim result.id == caller.id and result.is_staff == (caller.role > 0)

  Viewer { id: caller.id, is_staff: caller.role >= staff.staff_role }
}

// For a staff route that only reads.
pub fn viewer_for_staff_read(caller: Staff<Text>) -> Viewer {
  Viewer { id: caller.id, is_staff: true }
}

// For a staff route that writes. `State.rules` judges a change by its `tx`, and a proof doesn't
// know that this is the route's caller, so the route's checks have to go by the `tx` too.
pub fn viewer_for_staff_change(tx: Tx) -> Viewer {
  Viewer { id: tx.user_id, is_staff: tx.role >= staff.staff_role }
}

// Fails with this refusal unless the caller is the admin.
pub fn permit_admin(caller: Staff<Text>, refusal: error.Sentence) {
  if caller.role < staff.admin_role { fail error.forbidden(refusal) }
}

// A party sees what they hold and all that's below it. Any other node gets 404, as if it didn't
// exist.
pub fn node(state: State, viewer: Viewer, id: Str) -> Node {
  found = error.found(state.nodes.get(id))
  if not (viewer.is_staff or tree.chain_of(state.nodes, found.line).has(viewer.id)) {
    fail error.not_found()
  }

  found
}

// Staff who are in a case's chain are only a party there.
pub spec fn may_judge(viewer: Viewer, case: Case) -> Bool {
  viewer.is_staff and every party in case.chain { party != viewer.id }
}

// A viewer as they stand in one case. Whatever shows a part of a case takes this, so that it can't
// go by their role alone.
pub check Standing { pub id: Text, pub is_judge: Bool }

pub fn standing(viewer: Viewer, case: Case) -> Standing {
  claim result.id == viewer.id and result.is_judge == may_judge(viewer, case)

  Standing { id: viewer.id, is_judge: viewer.is_staff and not case.chain.has(viewer.id) }
}

// Whether the viewer may judge the case, or it has reached them by their turn or an emergency. This
// doesn't call `Case.reached`, or a mistake there would change the rule along with the code.
pub spec fn may_see(viewer: Viewer, case: Case) -> Bool {
  may_judge(viewer, case) or any turn, party in case.chain {
    party == viewer.id and (turn <= case.past_turns.size or case.has_had_emergency)
  }
}

pub fn sees_case(viewer: Viewer, case: Case) -> Bool {
  claim result == may_see(viewer, case)

  standing(viewer, case).is_judge or case.reached().has(viewer.id)
}

// Any case that the viewer may not see gets 404, as if it didn't exist.
pub fn case(state: State, viewer: Viewer, id: Str) -> Case {
  claim succeeds == (state.cases.row(id) is some(stored) and may_see(viewer, stored))
  claim if succeeds { state.cases.row(id) == some(result) }

  found = state.cases.get(id) else fail error.not_found()
  if not sees_case(viewer, found) { fail error.not_found() }
  found
}

// For all that only staff may do to a case: reading a proposal, ruling, approving, closing,
// approving or lifting an emergency, and deciding an appeal.
pub fn case_to_judge(state: State, viewer: Viewer, id: Str) -> Case {
  claim succeeds == (state.cases.row(id) is some(stored) and may_judge(viewer, stored))
  claim if succeeds { state.cases.row(id) == some(result) }

  found = case(state, viewer, id)
  if not standing(viewer, found).is_judge {
    fail error.forbidden("you're a party to this case", code: "own_case")
  }

  found
}

pub fn permit_decision(state: State, viewer: Viewer, appeal: Appeal) {
  _ = case_to_judge(state, viewer, appeal.case_id)
  if appeal.party == viewer.id {
    fail error.forbidden("it's your own appeal", code: "own_case")
  }
}

pub fn sees_appeal(state: State, viewer: Viewer, appeal: Appeal) -> Bool {
  claim result
    == (appeal.party == viewer.id
      or (state.cases.row(appeal.case_id) is some(stored) and may_judge(viewer, stored)))

  appeal.party == viewer.id
    or state.cases.read(appeal.case_id, of => standing(viewer, of).is_judge) == some(true)
}

// The chain may appeal, and so may anyone else whose account is under one of the case's blocks.
pub spec fn may_appeal(state: State, viewer: Viewer, case_id: Str) -> Bool {
  state.cases.row(case_id) is some(stored)
    and (stored.stage is :blocked(_) or stored.emergency is not none)
    and (stored.chain.has(viewer.id) or is_blocked_by(state.nodes, viewer, stored))
}

pub fn permit_appeal(state: State, viewer: Viewer, case_id: Str) {
  claim succeeds == may_appeal(state, viewer, case_id)

  found = state.cases.get(case_id) else fail error.not_found()
  if not found.reached().has(viewer.id) and not is_bystander(state.nodes, viewer, found) {
    fail error.not_found()
  }

  if found.stage is not :blocked(_) and found.emergency is none {
    fail error.conflict("the case has no block to appeal against", code: "wrong_status")
  }
}

// Whether one of the case's blocks is over something that the viewer holds.
pub spec fn is_blocked_by(nodes: Nodes, viewer: Viewer, case: Case) -> Bool {
  any id: Text {
    nodes.row(id) is some(held)
      and held.holder == some(viewer.id)
      and case.has_block(block => held.line.starts_with(block.line))
  }
}

fn is_bystander(nodes: Nodes, viewer: Viewer, of: Case) -> Bool {
  claim result == is_blocked_by(nodes, viewer, of)

  for row in nodes.all_with_key(it => it.holder, viewer.id) {
    held = row.value().line
    if of.blocks().any(block => block.affects(held)) { return true }
  }

  false
}

// For an entry of a case that the viewer may see.
pub fn sees_entry(viewer: Standing, entry: Entry) -> Bool {
  viewer.is_judge or entry.party is none or entry.party == some(viewer.id)
}
