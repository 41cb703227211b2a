// Who may see what. A route that's for staff alone says so by its first parameter, and every other
// test of the caller is here.
import error
import server/http { SignedIn }
import ./state { State, staff_role }
import ./tree { Node }

pub check Viewer { pub id: Text, pub is_staff: Bool }

pub fn viewer_for(caller: SignedIn<Text>) -> Viewer {
  Viewer { id: caller.id, is_staff: caller.role >= staff_role }
}

// A party sees what they hold and all that's below it. Any other node gets 404, as if it didn't
// exist.
pub fn node(state: State, viewer: Viewer, id: Str) -> Node {
  found = error.found(state.nodes.get(id))
  if not (viewer.is_staff or tree.chain_of(state.nodes, found.line).has(viewer.id)) {
    fail error.not_found()
  }

  found
}
