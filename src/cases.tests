import server/members
import server/saved_state
import ./staff { staff_role }
import ./state { State, database }
import ./tree { Node }

// Two sites that can't be blocked, in an account that can.
fn two_sites() -> State {
  var state = State {}
  state.nodes.put("server", Node { kind: :server, name: "web-1", line: ["server"] })
  account = Node { kind: :account, name: "carl", line: ["server", "account"], holder: "carl" }
  state.nodes.put("account", account)
  for name in ["bad.example", "good.example"] {
    line: Line = ["server", "account", name]
    state.nodes.put(name, Node { kind: :site, name, line, can_block: false })
  }

  state
}

test "an earlier build's first approval of an emergency counts, but not what was read before one" {
  var tx = saved_state.fake_tx("admin", Moment.epoch())
  sue = members.add_account(edit tx, "sue", members.no_password(), database).id
  members.set_role(edit tx, sue, staff_role, members.allowed_by_app(), database)
  state = two_sites()
  page = Location {
    address: "bad.example/",
    place: Place { line: ["server", "account", "bad.example"] },
  }

  opened = open(:malware, ["server", "account"], ["carl"], page, 1h, Moment.epoch(), 0)

  // Those builds gave this fingerprint whether or not the case had had an emergency.
  fingerprint = "ebf4e5744e60cdf9cd1662d4e69d1983e00d14de753aa3436b3dbdb7878795f8"
  is_renewal = each(false, true)
  first = Approval { by: sue, fingerprint }
  var case = Case { ..opened, has_had_emergency: is_renewal, emergency_approval: first }
  proposed = proposal.for_emergency(state.nodes, state.removals, case, [0])
  expect (proposed.fingerprint() != fingerprint) == is_renewal
  second = Approval { by: "sam", fingerprint: proposed.fingerprint() }
  expect case.approve_emergency(proposed, second, tx.members, Moment.epoch() + 1h)

  next = proposal.for_emergency(state.nodes, state.removals, case, [0])
  expect next.fingerprint() != fingerprint and next.fingerprint() != second.fingerprint
}
