// The routes by which staff describe what the company hosts.
import error
import json { Json }
import server/http { Created, Reply, Request, Response, SignedIn, Staff }
import server/saved_state { Tx }
import server/verbs { Verbs }
import ./access
import ./address
import ./blocks
import ./paging { Wanted }
import ./removals { Removal }
import ./state { State, database }
import ./tree { Kind, Name, Node }

pub fn add_routes(edit router: http.Router<Text>) {
  router.write("POST /servers", add_server)
  router.write("POST /accounts", add_account)
  router.write("POST /sites", add_site)
  router.read("GET /nodes", list_top)
  router.read("GET /nodes/:id", show)
  router.read("GET /nodes/:id/children", list_children)
  router.write("PATCH /nodes/:id", change)
  router.write("DELETE /nodes/:id", remove)
}

data NodeView is Json {
  id: Text,
  kind: Kind,
  name: Text,
  parent: Text?,
  holder: Text?,
  can_block: Bool,
  can_block_paths: Bool,
}

fn view(id: Str, node: Node) -> NodeView {
  Node { kind, name, holder, can_block, can_block_paths, .. } = node
  NodeView { id, kind, name, parent: node.parent(), holder, can_block, can_block_paths }
}

fn check_holder(tx: Tx, holder: Text?) {
  if holder is some(id) {
    _ = error.check_field("holder", tx.members.get(id), "isn't a member")
  }
}

fn check_settings(kind: Kind, holder: Text?, can_block: Bool, can_block_paths: Bool) {
  match kind {
    :server => error.check(can_block, "a server can always be blocked")
    :account => error.check(holder is not none, "an account needs a holder")
    :site => error.check(holder is none, "a site is held by way of its account")
  }

  error.check(kind is :site or not can_block_paths, "only a site has paths")
  error.check(can_block or not can_block_paths, "can_block_paths needs can_block")
}

fn add(edit state: State, tx: Tx, id: Str, node: Node) -> Response {
  check_holder(tx, node.holder)
  if state.nodes.has_conflict(id, node) {
    fail error.conflict("another site has that domain", code: "domain_taken")
  }

  // It would be blocked without anyone having approved that.
  if node.kind is :site and not blocks.over(state.blocks, node.line).is_empty() {
    fail error.conflict("that account is under a block", code: "under_block")
  }

  state.nodes.insert(id, node)
  Created(view(id, node)).respond()
}

data NewServer is Json { name: Name, holder: Text? }

fn add_server(caller: Staff<Text>, request: Request, new: NewServer) -> Response {
  database.write(request, caller, (state, tx) => {
    id = tx.new_id()
    add(edit state, tx, id, Node { kind: :server, name: new.name, line: [id], holder: new.holder })
  })
}

data NewAccount is Json { parent: Text, name: Name, holder: Text, can_block: Bool }

fn add_account(caller: Staff<Text>, request: Request, new: NewAccount) -> Response {
  NewAccount { parent, name, holder, can_block } = new
  database.write(request, caller, (state, tx) => {
    id = tx.new_id()
    line = tree.line_under(state.nodes, parent, :account, id)
    add(edit state, tx, id, Node { kind: :account, name, line, holder, can_block })
  })
}

data NewSite is Json { parent: Text, domain: Text, can_block: Bool, can_block_paths: Bool }

fn add_site(caller: Staff<Text>, request: Request, new: NewSite) -> Response {
  NewSite { parent, domain, can_block, can_block_paths } = new
  name = error.check_field("domain", address.parse_domain(domain), "isn't a domain name in ASCII")
  check_settings(:site, none, can_block, can_block_paths)
  database.write(request, caller, (state, tx) => {
    id = tx.new_id()
    line = tree.line_under(state.nodes, parent, :site, id)
    add(edit state, tx, id, Node { kind: :site, name, line, can_block, can_block_paths })
  })
}

// An open case keeps the chain that it began with, so that chain mustn't go out of date.
fn check_no_open_case(state: State, id: Str) {
  if state.cases.count_by(it => it.open_at, id) > 0 {
    fail error.conflict("an open case depends on it", code: "open_case")
  }
}

data NodeSettings is Json { holder: Text?, can_block: Bool, can_block_paths: Bool }

fn change(
  caller: Staff<Text>,
  request: Request,
  id: Str,
  patch: http.Patch<NodeSettings>,
) -> Response {
  database.write(request, caller, (state, tx) => {
    node = error.found(state.nodes.get(id))
    NodeSettings { holder, can_block, can_block_paths } = patch.applied_to(NodeSettings {
      holder: node.holder,
      can_block: node.can_block,
      can_block_paths: node.can_block_paths,
    })

    check_holder(tx, holder)
    check_settings(node.kind, holder, can_block, can_block_paths)
    if holder != node.holder { check_no_open_case(state, id) }
    changed = Node { ..node, holder, can_block, can_block_paths }
    state.nodes.put(id, changed)
    http.json_of(200, view(id, changed))
  })
}

fn remove(caller: Staff<Text>, request: Request, id: Str) -> Response {
  database.write(request, caller, (state, _) => {
    node = error.found(state.nodes.get(id))
    if state.nodes.count_by(it => it.parent, id) > 0 {
      fail error.conflict("it isn't empty", code: "not_empty")
    }

    check_no_open_case(state, id)
    if state.blocks.count_under(id) > 0 {
      fail error.conflict("a block on it hasn't been lifted", code: "under_block")
    }

    state.nodes.remove(id)
    if node.kind is :site {
      removals.record(edit state.removals, Removal { domain: node.name, line: node.line })
    }

    http.empty(204)
  })
}

// Staff get the servers, and a party gets the nodes that they hold.
fn list_top(caller: SignedIn<Text>, request: Request, wanted: Wanted) -> Response {
  viewer = access.viewer_for_member(caller)
  database.read(request, state => {
    rows = if viewer.is_staff {
      state.nodes.all_with_key(it => it.parent, "")
    } else {
      state.nodes.all_with_key(it => it.holder, viewer.id)
    }

    paging.respond(rows.page(wanted.from, wanted.limit, (id, node) => view(id, node)))
  })
}

fn show(caller: SignedIn<Text>, request: Request, id: Str) -> NodeView {
  database.read(
    request,
    state => view(id, access.node(state, access.viewer_for_member(caller), id)),
  )
}

fn list_children(caller: SignedIn<Text>, request: Request, id: Str, wanted: Wanted) -> Response {
  database.read(request, state => {
    _ = access.node(state, access.viewer_for_member(caller), id)
    rows = state.nodes.all_with_key(it => it.parent, id)
    paging.respond(rows.page(wanted.from, wanted.limit, (child, node) => view(child, node)))
  })
}
