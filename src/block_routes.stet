// The blocks that are in place, and how they end. Closing a case releases its blocks. Staff then
// lift those that no other case requires, and record that.
import error
import json { Json }
import server/http { Request, Response, SignedIn, Staff }
import server/verbs { Verbs }
import ./access
import ./blocks { Block, Status }
import ./case_view
import ./fields { Statement }
import ./history { Entry }
import ./paging { PageSize }
import ./place_view { PlaceView }
import ./state { State, database }

pub fn add_routes(edit router: http.Router<Text>) {
  router.read("GET /blocks", list)
  router.read("GET /nodes/:id/blocks", list_over_node)
  router.write("POST /cases/:id/close", close)
  router.write("POST /restorations", restore)
}

data BlockView is Json { block: PlaceView, status: Status, since: Moment, required_by: List<Text> }

fn view(state: State, block: Block) -> BlockView {
  BlockView {
    block: place_view.of(state.nodes, block.place),
    status: block.status(),
    since: block.since,
    required_by: block.required_by,
  }
}

data BlocksWanted is http.Query { status: Status?, from: Text = "", limit: PageSize = 50 }

fn list(_: Staff<Text>, request: Request, wanted: BlocksWanted) -> Response {
  database.read(request, state => {
    paging.respond(state.blocks.all().page(wanted.from, wanted.limit, (_, block) => {
      if wanted.status is some(status) and block.status() != status { return none }
      view(state, block)
    }))
  })
}

data BlockList is Json { items: List<BlockView> }

// This is how someone who isn't in a case's chain finds out why their sites are offline.
fn list_over_node(caller: SignedIn<Text>, request: Request, id: Str) -> BlockList {
  database.read(request, state => {
    node = access.node(state, access.viewer_for(caller), id)
    BlockList { items: blocks.over(state.blocks, node.line).map(block => view(state, block)) }
  })
}

data Closing is Json { text: Statement }

fn close(caller: Staff<Text>, request: Request, id: Str, closing: Closing) -> Response {
  viewer = access.staff_viewer(caller)
  database.write(request, caller, (state, tx) => {
    var case = access.case(state, viewer, id)
    case.close()
    state.update_case(id, case, tx.now)
    history.record(edit state.history, edit tx, id, Entry { event: :closed, text: closing.text })
    http.json_of(200, case_view.of(state, viewer, id, case))
  })
}

// `node` and `path` are as GET /blocks shows them.
data Restoration is Json { node: Text, path: Text = "/", text: Statement }
data Restored is Json { lifted: PlaceView, still_covered_by: List<BlockView> }

fn restore(caller: Staff<Text>, request: Request, restoration: Restoration) -> Response {
  Restoration { node, path, text } = restoration
  database.write(request, caller, (state, tx) => {
    block = error.found(state.blocks.get((node, path)))
    if block.status() is :required {
      fail error.conflict("a case still requires that block", code: "still_required")
    }

    state.blocks.remove((node, path))
    lifted = place_view.of(state.nodes, block.place)
    for case_id in block.released_by {
      entry = Entry { event: :restored, blocks: [lifted.in_words()], text }
      history.record(edit state.history, edit tx, case_id, entry)
    }

    still_covered_by = blocks.covering(state.blocks, block.place).map(other => view(state, other))
    http.json_of(200, Restored { lifted, still_covered_by })
  })
}
