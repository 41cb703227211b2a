// The blocks that are in place, and how they end. Closing a case releases its blocks. Staff then
// lift those that no other case requires, and record that.
import error
import json { Json }
import server/http { Request, Response, SignedIn, Staff }
import server/store
import server/verbs { Verbs }
import ./access
import ./blocks { Block, BlockKey, Status }
import ./case_view
import ./fields { Statement }
import ./history { Entry }
import ./paging { PageSize }
import ./place_view { PlaceView }
import ./state { State, database }

pub fn add_routes(edit router: http.Router<Text>) {
  router.read("GET /blocks", list)
  router.read("GET /nodes/:id/blocks", list_over_node)
  router.write("POST /cases/:id/close", close)
  router.write("POST /restorations", restore)
}

data BlockView is Json { block: PlaceView, status: Status, since: Moment, required_by: List<Text> }

fn view(state: State, block: Block) -> BlockView {
  claim (result.block.node, result.block.path else "/") == blocks.key_of(block.place)
  claim (result.status is :required) == (block.required_by.size > 0)

  BlockView {
    block: place_view.of(state.nodes, block.place),
    status: block.status(),
    since: block.since,
    required_by: block.required_by,
  }
}

data BlocksWanted is http.Query { status: Status?, from: Text = "", limit: PageSize = 50 }

// Whether any case requires the block that's shown.
spec fn is_required(state: State, shown: PlaceView) -> Bool {
  any id: Text { state.requires(id, (shown.node, shown.path else "/")) }
}

// Staff are never told to lift a block that a case requires, or to enforce one that none does.
fn page_of_blocks(state: State, wanted: BlocksWanted) -> store.Page<BlockView> {
  claim if state.blocks_match_cases() {
    every item in result.items {
      (item.status is :required) == is_required(state, item.block)
        and (wanted.status is none or wanted.status == some(item.status))
    }
  }

  page = state.blocks.all().page<Block>(wanted.from, wanted.limit, (_, block) => {
    if wanted.status is some(status) and block.status() != status { none } else { block }
  })

  prove if state.blocks_match_cases() {
    every block in page.items {
      state.blocks.row(blocks.key_of(block.place)) == some(block)
        and if block.required_by.first() is some(id) {
          blocks.lists(state.blocks, blocks.key_of(block.place), id)
            and state.requires(id, blocks.key_of(block.place))
        }
    }
  }

  store.Page { items: page.items.map(block => view(state, block)), next: page.next }
}

fn list(_: Staff<Text>, request: Request, wanted: BlocksWanted) -> Response {
  database.read(request, state => paging.respond(page_of_blocks(state, wanted)))
}

data BlockList is Json { items: List<BlockView> }

// This is how someone who isn't in a case's chain finds out why their sites are offline.
fn list_over_node(caller: SignedIn<Text>, request: Request, id: Str) -> BlockList {
  database.read(request, state => {
    node = access.node(state, access.viewer_for_member(caller), id)
    BlockList { items: blocks.over(state.blocks, node.line).map(block => view(state, block)) }
  })
}

data Closing is Json { text: Statement }

fn close(caller: Staff<Text>, request: Request, id: Str, closing: Closing) -> Response {
  database.write(request, caller, (state, tx) => {
    viewer = access.viewer_for_staff_change(tx)
    var case = access.case_to_judge(state, viewer, id)
    case.close()
    state.update_case(edit tx, id, case, :act(Entry { event: :closed, text: closing.text }))
    http.json_of(200, case_view.of(state, viewer, id, case))
  })
}

// `node` and `path` are as GET /blocks shows them.
data Restoration is Json { node: Text, path: Text = "/", text: Statement }
data Restored is Json { lifted: PlaceView, still_covered_by: List<BlockView> }

fn restore(caller: Staff<Text>, request: Request, restoration: Restoration) -> Response {
  Restoration { node, path, text } = restoration
  database.write(request, caller, (state, tx) => {
    block = error.found(state.blocks.get((node, path)))
    if block.status() is :required {
      fail error.conflict("a case still requires that block", code: "still_required")
    }

    state.blocks.remove((node, path))
    lifted = place_view.of(state.nodes, block.place)
    for case_id in block.released_by {
      entry = Entry { event: :restored, blocks: [lifted.in_words()], text }
      history.record(edit state.history, edit tx, case_id, entry)
    }

    still_covered_by = blocks.covering(state.blocks, block.place).map(other => view(state, other))
    http.json_of(200, Restored { lifted, still_covered_by })
  })
}
