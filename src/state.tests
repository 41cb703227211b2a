// These tests break each rule in `State.rules` on purpose. The routes never do, so nothing else
// would notice if a rule were weakened or removed.
import ./history { Entry }
import ./tree { Node }

// Returns the rule that refuses this edit, if one does.
fn broken_rule(before: State, make_edit: fn(edit State), role: Int = staff_role) -> Text? {
  var after = copy before, tx = saved_state.fake_tx("sam", Moment.epoch(), role)
  make_edit(edit after)
  saved_state.run_rules(before, after, edit tx)
  broken = try tx.broken_rule
  "{broken.text()}"
}

test "only staff change the hosting tree" {
  server = Node { kind: :server, name: "web-1", line: ["server"] }
  expect broken_rule(State {}, state => state.nodes.put("server", server)) is none
  expect broken_rule(State {}, state => state.nodes.put("server", server), role: 0)
    == "only staff change the hosting tree"
}

test "a case's history is never rewritten" {
  var before = State {}, tx = saved_state.fake_tx("sam", Moment.epoch())
  history.record(edit before.history, edit tx, "a", Entry { event: :passed_on })
  key = before.history.all().keys()[0]
  rule = "a case's history is never rewritten"
  expect broken_rule(before, state => state.history.remove(key)) == rule
  expect broken_rule(before, state => {
    _ = state.history.update(key, row => { row.by = "sue" })
  }) == rule
}
