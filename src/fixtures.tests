// The small states and cases that tests share when they don't start a server.
import server/members { Members }
import server/saved_state
import ./cases { Case, Location }
import ./place { Place }
import ./staff { staff_role }
import ./state { State, database }
import ./tree { Node }

pub fn site(name: Str) -> Node {
  Node { kind: :site, name, line: ["server", "account", name], can_block: false }
}

// An account that can be blocked, with one site that can't.
pub fn one_site() -> State {
  var state = State {}
  state.nodes.put("server", Node { kind: :server, name: "web-1", line: ["server"] })
  account = Node { kind: :account, name: "carl", line: ["server", "account"], holder: "carl" }
  state.nodes.put("account", account)
  state.nodes.put("bad.example", site("bad.example"))
  state
}

// The same with an unrelated site, so that blocking the account takes two approvers.
pub fn two_sites() -> State {
  var state = one_site()
  state.nodes.put("good.example", site("good.example"))
  state
}

// A page of bad.example, which is its home page if `page` is empty.
pub fn location_at(page: Str) -> Location {
  path = if page.is_empty() { "" } else { "{page}/" }
  Location { address: "bad.example/{page}", place: Place { line: site("bad.example").line, path } }
}

// A case about that page.
pub fn new_case(page: Str, chain: List<Text> = ["carl"]) -> Case {
  cases.open(:malware, ["server", "account"], chain, location_at(page), 1h, Moment.epoch(), 0)
}

pub fn no_members() -> Members { copy saved_state.fake_tx("sam", Moment.epoch()).members }

// Returns the members, and the id of the only one, who is staff.
pub fn one_of_staff() -> (Members, Text) {
  var tx = saved_state.fake_tx("admin", Moment.epoch())
  id = members.add_account(edit tx, "sue", members.no_password(), database).id
  members.set_role(edit tx, id, staff_role, members.allowed_by_app(), database)
  (copy tx.members, id)
}
