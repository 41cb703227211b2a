// What parties can't find out, by any route.
import server/scenarios { Reply, anonymous }
import server/two_worlds
import ./helpers {
  Person, World, log_in, new_world, report, report_body, set_staff, with_server, with_world,
}

// two_worlds plays a scene in two worlds that differ in one secret, and then has the outsiders try
// every route in both. These add the queries that show a cursor or filter a list.
const short_pages: List<Text> = [
  "/cases?limit=1", "/cases?status=escalating", "/cases?status=closed",
  "/cases/:id/reports?limit=1", "/cases/:id/history?limit=1",
]

// The writes for which two_worlds can't find arguments by itself. It compares their replies.
fn World.try_everything(self, party: Person, case: Str) {
  _ = (party.answer(case, "contest", [0]), party.pass(case), party.appeal(case), party.lift(case))
  _ = party.client.post("{case}/emergency", `{"locations":[0],"fingerprint":"","text":"Now."}`)
  _ = party.client.delete("/nodes/{@shop}")
  _ = party.client.delete("/reports/{case.trim_prefix("/cases/")}/reporter")
  _ = party.client.post("/password", `{"password":"a wrong guess","new_password":"another secret"}`)
}

// The outsiders try every id that the scene has recorded. A receipt works for whoever has it, so
// this keeps it from them, as a reporter would.
fn report_privately(body: Str) -> Reply {
  reply = scenarios.send_unlogged(anonymous().new_request("POST", "/reports", body))
  expect reply.status() == 201
  reply
}

test "no reply to a party depends on the reporter's contact" with scenarios {
  set_time_limit(5m)
  other: Text? = each(none, some("x".repeat(500)))
  two_worlds.run(with_server, worlds => {
    w = new_world()
    _ = worlds.secretly_either(
      owner: w.sam.client,
      outsiders: [w.rita.client, w.carl.client, w.bea.client, anonymous()],
      () => report_privately(report_body("wiki.example/a")),
      () => report_privately(report_body("wiki.example/a", reporter: other)),
    )

    case = w.complain(["wiki.example/a"])
    for party in [w.rita, w.carl, w.bea] { w.try_everything(party, case) }
    expect w.sam.rule(case, "uphold", [0]).status() == 200
    expect w.rita.pass(case).status() == 200
    expect w.block([]) == case and w.bea.appeal(case).status() == 201
    worlds.also_get(short_pages)
  })
}

test "no reply to a member of staff depends on a contact in their own case" with scenarios {
  set_time_limit(5m)
  two_worlds.run(with_server, worlds => {
    w = new_world()
    expect set_staff(log_in("admin"), w.carl, true).status() == 204
    _ = worlds.secretly_either(
      owner: w.sam.client,
      outsiders: [w.carl.client],
      () => report_privately(report_body("wiki.example/a")),
      () => report_privately(report_body("wiki.example/a", reporter: none)),
    )

    case = w.block([])
    w.try_everything(w.carl, case)
    _ = w.carl.rule(case, "dismiss", [0])
    worlds.also_get(short_pages)
  })
}

fn World.complain_privately(self, addresses: [Str]) -> Text {
  for address in addresses { _ = report_privately(report_body(address)) }
  @complain([])
}

test "no reply to a party depends on a case that hasn't reached them" with scenarios {
  set_time_limit(5m)
  is_closed = each(false, true)
  two_worlds.run(with_server, worlds => {
    w = new_world()
    expect w.rita.pass(w.complain(["shop.example/a"])).status() == 200
    outsiders = [w.carl.client, w.bea.client, anonymous()]
    hidden = worlds.secretly(owner: w.rita.client, outsiders: outsiders, () => {
      case = w.complain_privately(["shop.example/b", "blog.example/b"])
      expect w.rita.answer(case, "fix", [0]).status() == 200
      w.sam.rule(case, "confirm_fix", if is_closed { [0, 1] } else { [0] })
    })

    for party in [w.carl, w.bea] { w.try_everything(party, "/cases/{hidden.text_at("id")}") }
    expect w.rita.pass(w.complain(["shop.example/c"], "spam")).status() == 200
    worlds.also_get(short_pages)
  })
}

test "no reply to a neighbor depends on a case whose blocks spare them" with scenarios {
  set_time_limit(5m)
  is_emergency = each(false, true)

  // Whoever reports a page that's blocked is told so, as they could see by visiting it.
  two_worlds.run(with_server, except: ["POST /reports"], worlds => {
    w = new_world()
    hidden = worlds.secretly(owner: w.carl.client, outsiders: [w.bea.client], () => {
      case = w.complain_privately(["shop.example/a", "blog.example/a"])
      if is_emergency { w.block_at_once(case, [0, 1]) } else { expect w.block([]) == case }
      expect w.carl.appeal(case).status() == 201
      w.carl.client.get(case)
    })

    w.try_everything(w.bea, "/cases/{hidden.text_at("id")}")
    worlds.also_get(short_pages)
  })
}

test "a reporter's contact isn't logged, even if their report is refused" with scenarios {
  with_world(w => {
    since = scenarios.checkpoint()
    _ = w.block(["shop.example/a"])
    expect report("elsewhere.example/a").status() == 422 and report("/a").status() == 400
    expect report("shop.example/a", reporter: "cert@bank.example".repeat(30)).status() == 400
    expect since.places_reached("cert@bank.example") == [] and since.was_logged("/reports")
  })
}
