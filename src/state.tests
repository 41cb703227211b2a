// These tests break each rule in `State.rules` on purpose. The routes never do, so nothing else
// would notice if a rule were weakened or removed.
import server/members { Members }
import ./appeals { Appeal, Decision }
import ./cases { Approval }
import ./fixtures { location_at, new_case, no_members, one_of_staff, one_site, site, two_sites }
import ./history { Entry }
import ./tree { Node }

// Returns the rule that refuses this edit, if one does.
fn broken_rule(
  before: State,
  make_edit: fn(edit State),
  role: Int = staff_role,
  by: Str = "sam",
  now: Moment = Moment.epoch(),
  people: Members? = none,
) -> Text? {
  var after = copy before, tx = saved_state.fake_tx(by, now, role)
  if people is some(known) { tx.members = copy known }
  make_edit(edit after)
  saved_state.run_rules(before, after, edit tx)
  broken = try tx.broken_rule
  "{broken.text()}"
}

test "only staff change the hosting tree" {
  server = Node { kind: :server, name: "web-1", line: ["server"] }
  expect broken_rule(State {}, state => state.nodes.put("server", server)) is none
  expect broken_rule(State {}, state => state.nodes.put("server", server), role: 0)
    == "only staff change the hosting tree"
}

test "a case's history is never rewritten" {
  var before = State {}, tx = saved_state.fake_tx("sam", Moment.epoch())
  history.record(edit before.history, edit tx, "a", Entry { event: :passed_on })
  key = before.history.all().keys()[0]
  rule = "a case's history is never rewritten"
  expect broken_rule(before, state => state.history.remove(key)) == rule
  expect broken_rule(before, state => {
    _ = state.history.update(key, row => { row.by = "sue" })
  }) == rule
}

fn proposed_case(page: Str) -> Case {
  var case = new_case(page)
  expect case.run_out(Moment.epoch() + 2h)
  case
}

// The same, once one member of staff has approved it.
fn approved_case(state: State, page: Str) -> Case {
  var case = proposed_case(page)
  approve(edit case, state, "sam", no_members())
  case
}

fn approve(edit case: Case, state: State, by: Str, people: Members) {
  proposed = proposal.for_case(state.nodes, state.removals, case)
  case.approve(proposed, Approval { by, fingerprint: proposed.fingerprint() }, people)
}

fn add_blocked(edit state: State, id: Str, case: Case) {
  state.cases.put(id, case)
  blocks.impose(edit state.blocks, case.blocks(), id, Moment.epoch())
}

fn save(edit state: State, id: Str, case: Case) {
  var tx = saved_state.fake_tx("sam", Moment.epoch())
  state.update_case(edit tx, id, case, :act(Entry { event: :remarked }))
}

fn report_of(url: Str, location_id: Int = 0, reporter: Text? = none) -> Report {
  Report("a", location_id, Moment.epoch(), url, "Spam.", reporter)
}

test "a report is filed under the page that it names" {
  var before = two_sites()
  before.cases.put("a", new_case("a"))
  expect broken_rule(before, state => state.reports.put("r", report_of("http://bad.example/a?b")))
    is none

  misfiled = each(
    report_of("http://bad.example/"),
    report_of("http://bad.example/a/b"),
    report_of("http://good.example/a"),
    report_of("http://bad.example/a", location_id: 1),
  )

  expect broken_rule(before, state => state.reports.put("r", misfiled))
    == "a report is filed under the page that it names"
}

test "a report only ever loses its contact" {
  rule = "a report only ever loses its contact"
  url = "http://bad.example/a"
  (signed, erased) = (report_of(url, reporter: "tip@example.org"), report_of(url))
  var before = State {}
  before.reports.put("r", signed)
  expect broken_rule(before, state => state.reports.put("r", erased)) is none
  expect broken_rule(before, state => state.reports.put("r", report_of("{url}?b"))) == rule
  expect broken_rule(before, state => state.reports.remove("r")) == rule
  before.reports.put("r", erased)
  expect broken_rule(before, state => state.reports.put("r", signed)) == rule
}

test "a case keeps its chain and its locations" {
  var before = one_site(), grown = new_case("a")
  before.cases.put("a", grown)
  expect grown.gather(location_at("b"), Moment.epoch()) == 1
  expect broken_rule(before, state => state.cases.put("a", grown)) is none

  rule = "a case keeps its chain and its locations"
  expect broken_rule(before, state => state.cases.put("a", new_case("b"))) == rule
  expect broken_rule(before, state => state.cases.put("a", new_case("a", ["carl", "eve"]))) == rule
  expect broken_rule(before, state => state.cases.remove("a")) == rule
  before.cases.put("a", grown)
  expect broken_rule(before, state => state.cases.put("a", new_case("a"))) == rule
}

test "each party has a full turn, unless they pass it on" {
  rule = "each party has a full turn, unless they pass it on"
  start = Moment.epoch()
  opened = new_case("a", ["rita", "carl"])
  var before = one_site()
  expect broken_rule(before, state => state.cases.put("a", opened), now: start + 1m) == rule

  before.cases.put("a", opened)
  var passed = copy opened, ran_out = copy opened, grown = copy opened
  passed.pass_on("rita", start)
  expect broken_rule(before, state => state.cases.put("a", passed), by: "rita") is none
  expect broken_rule(before, state => state.cases.put("a", passed), by: "carl") == rule

  // The next turn can't be backdated, either.
  expect ran_out.run_out(start + 2h)
  expect broken_rule(before, state => state.cases.put("a", ran_out), now: start + 2h) is none
  now = start + each(59m, 3h)
  expect broken_rule(before, state => state.cases.put("a", ran_out), now: now) == rule

  expect grown.gather(location_at("b"), start) == 1
  expect broken_rule(before, state => state.cases.put("a", grown), now: start + 61m) == rule
}

test "only staff rule on an answer, and a dismissal is final" {
  var before = one_site(), case = new_case("a")
  case.answer("carl", :contest, [0], Moment.epoch())
  before.cases.put("a", case)
  var upheld = copy case
  upheld.rule(:uphold, [0], before.nodes)
  expect broken_rule(before, state => state.cases.put("a", upheld)) is none
  expect broken_rule(before, state => state.cases.put("a", upheld), role: 0)
    == "only staff rule on an answer"

  expect case.gather(location_at("b"), Moment.epoch()) == 1
  var dismissed = copy case
  dismissed.rule(:dismiss, [0], before.nodes)
  before.cases.put("a", dismissed)
  expect broken_rule(before, state => state.cases.put("a", case))
    == "a dismissal or a confirmed fix is final"
}

test "blocking an unrelated site takes two approvers" {
  var before = one_site()
  before.cases.put("a", proposed_case("a"))
  case = approved_case(before, "a")
  expect broken_rule(before, state => add_blocked(edit state, "a", case)) is none
  before.nodes.put("good.example", site("good.example"))
  expect broken_rule(before, state => add_blocked(edit state, "a", case))
    == "blocking an unrelated site takes two approvers"
}

// First approvals are saved by their fingerprints, so a new one would make them all lapse.
test "a proposal with no removed sites has the fingerprint that earlier builds gave it" {
  state = two_sites()
  expect proposal.for_case(state.nodes, state.removals, proposed_case("a")).fingerprint()
    == "f01d1f43c97aaea80b7e2972c0c66f9d0fac396a0098237ce7ebe277cf8e91bf"
}

fn broken_by_blocking(before: State, case: Case, by: Str, role: Int, people: Members) -> Text? {
  broken_rule(before, state => add_blocked(edit state, "a", case), role, by, people: copy people)
}

test "each approver is a member of staff who gave that approval" {
  rule = "each approver is a member of staff who gave that approval"
  (people, sue) = one_of_staff()
  var before = one_site(), first = proposed_case("a")
  before.cases.put("a", first)
  alone = approved_case(before, "a")
  expect broken_by_blocking(before, alone, "eve", staff_role, people) == rule
  expect broken_by_blocking(before, alone, "sam", 0, people) == rule

  before.nodes.put("good.example", site("good.example"))
  approve(edit first, before, sue, people)
  expect broken_rule(before, state => state.cases.put("a", first), by: sue) is none
  expect broken_rule(before, state => state.cases.put("a", first), by: "sam") == rule
  expect broken_rule(before, state => state.cases.put("a", first), role: 0, by: sue) == rule

  // Sue's approval isn't on record yet.
  var both = copy first
  approve(edit both, before, "sam", people)
  expect broken_by_blocking(before, both, "sam", staff_role, people) == rule

  before.cases.put("a", first)
  expect broken_by_blocking(before, both, "sam", staff_role, people) is none
  expect broken_by_blocking(before, both, sue, staff_role, people) == rule
  expect broken_by_blocking(before, both, "sam", 0, people) == rule
  expect broken_by_blocking(before, both, "sam", staff_role, no_members()) == rule
}

// The case once this person has approved an emergency for its first location.
fn with_emergency(
  case: Case,
  state: State,
  by: Str,
  people: Members,
  length: Duration = 1h,
) -> Case {
  var approved = copy case
  proposed = proposal.for_emergency(state.nodes, state.removals, case, [0])
  approval = Approval { by, fingerprint: proposed.fingerprint() }
  _ = approved.approve_emergency(proposed, approval, people, Moment.epoch() + length)
  approved
}

test "an emergency only grows or goes on by new approvals" {
  rule = "an emergency only grows or goes on by new approvals"
  (people, sue) = one_of_staff()
  var before = one_site()
  alone = with_emergency(new_case("a"), before, "sam", people)
  expect broken_by_blocking(before, alone, "sam", staff_role, people) == rule
  before.cases.put("a", new_case("a"))
  expect broken_by_blocking(before, alone, "sam", staff_role, people) is none
  expect broken_by_blocking(before, alone, "eve", staff_role, people) == rule
  expect broken_by_blocking(before, alone, "sam", 0, people) == rule

  before.nodes.put("good.example", site("good.example"))
  expect broken_by_blocking(before, alone, "sam", staff_role, people)
    == "blocking an unrelated site takes two approvers"
  first = with_emergency(new_case("a"), before, sue, people)
  expect broken_by_blocking(before, first, "sam", staff_role, people) == rule
  both = with_emergency(first, before, "sam", people)
  expect broken_by_blocking(before, both, "sam", staff_role, people) == rule
  before.cases.put("a", first)
  expect broken_by_blocking(before, both, "sam", staff_role, people) is none

  // Sue's approval has been used up.
  add_blocked(edit before, "a", both)
  longer = with_emergency(first, before, "sam", people, 2h)
  expect broken_by_blocking(before, longer, "sam", staff_role, people) == rule
}

test "each emergency begins a new round" {
  var before = one_site()
  once = with_emergency(new_case("a"), before, "sam", no_members())
  add_blocked(edit before, "a", once)
  twice = with_emergency(once, before, "sam", no_members(), 2h)
  expect broken_rule(before, state => save(edit state, "a", twice)) is none
  uncounted = with_emergency(new_case("a"), before, "sam", no_members(), 2h)
  expect broken_rule(before, state => save(edit state, "a", uncounted))
    == "each emergency begins a new round"
}

test "an emergency's blocks and reach stay, and a party can't end it" {
  var before = one_site(), case = with_emergency(new_case("a"), before, "sam", no_members())
  add_blocked(edit before, "a", case)
  expect broken_rule(before, state => state.blocks.remove(("account", "/")))
    == "a block stays while a case requires it"
  expect broken_rule(before, state => save(edit state, "a", new_case("a")))
    == "only an emergency reaches a whole chain early, and for good"

  case.lift_emergency()
  expect broken_rule(before, state => save(edit state, "a", case)) is none
  expect broken_rule(before, state => state.cases.put("a", case))
    == "a case holds just the blocks that it requires"
  expect broken_rule(before, state => save(edit state, "a", case), by: "carl")
    == "whoever is in a case's chain only answers or passes"

  var untouched = one_site()
  untouched.cases.put("a", new_case("a"))
  expect broken_rule(untouched, state => state.cases.put("a", case))
    == "only an emergency reaches a whole chain early, and for good"
}

test "whoever is in a case's chain only answers or passes" {
  rule = "whoever is in a case's chain only answers or passes"
  var before = one_site(), answered = new_case("a")
  before.cases.put("a", answered)
  answered.answer("carl", :contest, [0], Moment.epoch())
  expect broken_rule(before, state => state.cases.put("a", answered), by: "carl") is none

  before.cases.put("a", answered)
  var upheld = copy answered, closed = copy answered
  upheld.rule(:uphold, [0], before.nodes)
  closed.close()
  for judged in [upheld, closed] {
    expect broken_rule(before, state => state.cases.put("a", judged), by: "sam") is none
    expect broken_rule(before, state => state.cases.put("a", judged), by: "carl") == rule
  }

  var approved = proposed_case("a")
  before.cases.put("a", approved)
  approve(edit approved, before, "carl", no_members())
  expect broken_by_blocking(before, approved, "carl", staff_role, no_members()) == rule
}

// No route records such an approval, but an earlier build may have.
test "a first approval from someone in the chain doesn't count" {
  (people, sue) = one_of_staff()
  before = two_sites()
  var case = new_case("a", [sue])
  expect case.run_out(Moment.epoch() + 2h)
  approve(edit case, before, sue, people)
  expect case.first_approver(proposal.for_case(before.nodes, before.removals, case), people) is none
  approve(edit case, before, "sam", people)
  expect case.stage is :proposed(some(first)) and first.by == "sam"
}

test "no site is added under a block" {
  var before = one_site()
  add_blocked(edit before, "a", approved_case(before, "a"))
  expect broken_rule(before, state => state.nodes.put("good.example", site("good.example")))
    == "no site is added under a block"
}

test "a block stays while a case requires it" {
  var before = one_site()
  for id in ["a", "b"] { add_blocked(edit before, id, approved_case(before, id)) }
  var closed = approved_case(before, "a")
  closed.close()
  expect broken_rule(before, state => save(edit state, "a", closed)) is none

  rule = "a block stays while a case requires it"
  expect rule == broken_rule(before, state => {
    save(edit state, "a", closed)
    state.blocks.remove(("account", "/"))
  })

  expect rule == broken_rule(
    before,
    state => blocks.release(edit state.blocks, approved_case(before, "b").blocks(), "b"),
  )
}

test "a case holds just the blocks that it requires" {
  var before = one_site(), case = approved_case(before, "a")
  before.cases.put("a", proposed_case("a"))
  rule = "a case holds just the blocks that it requires"
  expect broken_rule(before, state => state.cases.put("a", case)) == rule

  add_blocked(edit before, "a", case)
  case.close()
  expect broken_rule(before, state => state.cases.put("a", case)) == rule
  expect broken_rule(before, state => state.cases.remove("a"))
    == "a case keeps its chain and its locations"
}

test "an appeal is decided once" {
  open = Appeal { case_id: "a", party: "carl", at: Moment.epoch(), text: "It's mine." }
  denied = Appeal {
    ..open,
    decision: Decision { outcome: :denied, at: Moment.epoch(), text: "No." },
  }

  var before = State {}
  before.appeals.put("a", open)
  before.cases.put("a", proposed_case("a"))
  expect broken_rule(before, state => state.appeals.put("a", denied)) is none
  before.appeals.put("a", denied)
  expect broken_rule(before, state => state.appeals.put("a", open)) == "an appeal is decided once"
}

test "nobody decides their own appeal, or one in their own case" {
  open = Appeal { case_id: "a", party: "bea", at: Moment.epoch(), text: "It's mine." }
  denied = Appeal {
    ..open,
    decision: Decision { outcome: :denied, at: Moment.epoch(), text: "No." },
  }

  var before = one_site()
  before.cases.put("a", proposed_case("a"))
  before.appeals.put("a", open)
  expect broken_rule(before, state => state.appeals.put("a", denied), by: "sam") is none
  expect broken_rule(before, state => state.appeals.put("a", denied), by: each("bea", "carl"))
    == "nobody decides their own appeal, or one in their own case"
}

test "a node never moves, and stays while it's in use" {
  var before = one_site()
  rule = "a node never moves, and stays while it's in use"
  moved = Node { ..site("bad.example"), line: ["server", "other", "bad.example"] }
  expect broken_rule(before, state => state.nodes.put("bad.example", moved)) == rule
  expect broken_rule(before, state => state.nodes.remove("account")) == rule
  expect broken_rule(before, state => state.nodes.remove("bad.example")) is none

  add_blocked(edit before, "a", approved_case(before, "a"))
  expect broken_rule(before, state => state.nodes.remove("bad.example")) == rule
}

test "a node keeps its holder while a case is open" {
  var before = one_site()
  sold = Node { ..tree.node_at(before.nodes, "server"), holder: "rita" }
  expect broken_rule(before, state => state.nodes.put("server", sold)) is none
  before.cases.put("a", new_case("a"))
  expect broken_rule(before, state => state.nodes.put("server", sold))
    == "a node keeps its holder while a case is open"
}
