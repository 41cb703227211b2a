// Who may see what. A route that's for staff alone says so by its first parameter, and every other
// test of the caller is here, except that reports.stet guards the reporter's contact.
import error
import server/http { SignedIn, Staff }
import ./cases { Case }
import ./history { Entry }
import ./state { State }
import ./tree { Node }
import ./staff

pub check Viewer { pub id: Text, pub is_staff: Bool }

pub fn viewer_for(caller: SignedIn<Text>) -> Viewer {
  claim result.id == caller.id and result.is_staff == (caller.role > 0)

  Viewer { id: caller.id, is_staff: caller.role >= staff.staff_role }
}

pub fn staff_viewer(caller: Staff<Text>) -> Viewer { Viewer { id: caller.id, is_staff: true } }

// A party sees what they hold and all that's below it. Any other node gets 404, as if it didn't
// exist.
pub fn node(state: State, viewer: Viewer, id: Str) -> Node {
  found = error.found(state.nodes.get(id))
  if not (viewer.is_staff or tree.chain_of(state.nodes, found.line).has(viewer.id)) {
    fail error.not_found()
  }

  found
}

// A party sees a case once their turn has come.
pub fn case(state: State, viewer: Viewer, id: Str) -> Case {
  claim if succeeds { viewer.is_staff or result.reached().has(viewer.id) }

  found = error.found(state.cases.get(id))
  if not (viewer.is_staff or found.reached().has(viewer.id)) { fail error.not_found() }
  found
}

// The chain may appeal, and so may anyone else whose account is under one of the case's blocks.
pub fn permit_appeal(state: State, viewer: Viewer, case_id: Str) {
  found = error.found(state.cases.get(case_id))
  if not found.reached().has(viewer.id) and not is_bystander(state, viewer, found) {
    fail error.not_found()
  }

  if found.stage is not :blocked(_) {
    fail error.conflict("the case has no block to appeal against", code: "wrong_status")
  }
}

fn is_bystander(state: State, viewer: Viewer, of: Case) -> Bool {
  for row in state.nodes.all_with_key(it => it.holder, viewer.id) {
    held = row.value().line
    if of.blocks().any(block => block.affects(held)) { return true }
  }

  false
}

// For an entry of a case that the viewer may see.
pub fn sees_entry(viewer: Viewer, entry: Entry) -> Bool {
  viewer.is_staff or entry.party is none or entry.party == some(viewer.id)
}
