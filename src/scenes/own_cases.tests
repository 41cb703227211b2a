// A member of staff is only a party in a case whose chain they're in.
import server/scenarios { wait }
import ./helpers {
  Progress, World, findings, log_in, places, refusal, report, set_staff, with_world,
}

test "a member of staff is only a party in their own case" with scenarios {
  with_world(w => {
    World { sam, sue, rita, .. } = w
    sams_site = sue.add_site(sue.add_account(w.ritas_account, sam, true), "sam.example", :paths)
    expect report("sam.example/x", reporter: "tipw.example.org").status() == 201
    case = sue.complain([])
    for list in ["/cases", "/cases?status=escalating"] {
      expect sam.client.get(list).int_at("items.size") == 0
    }

    for part in ["", "/reports", "/history"] { expect sam.client.get(case + part).status() == 404 }
    expect sam.rule(case, "dismiss", [0]).status() == 404
    expect sue.client.get("{case}/reports").text_at("items.0.reporter") == "tipw.example.org"

    expect rita.pass(case).status() == 200
    expect sam.complain([]) == case and sam.is_on_turn(case)
    reports = sam.client.get("{case}/reports")
    expect reports.int_at("items.size") == 1 and not reports.contains("tipw.example.org")
    expect sam.events(case) == [] and sue.events(case) == ["passed_on"]
    expect refusal(sam.rule(case, "dismiss", [0])) == "403 own_case"
    expect refusal(sam.close(case)) == "403 own_case"
    expect sam.answer(case, "contest", [0]).status() == 200
    expect findings(sue.rule(case, "uphold", [0])) == ["upheld"]

    wait(49h)
    expect refusal(sam.client.get("{case}/proposal")) == "403 own_case"
    expect refusal(sam.approve_as_read(case, sue.client.get("{case}/proposal"))) == "403 own_case"
    expect places(sue.approve(case), "blocks") == ["sam.example/x"]
    appeals = [rita.appeal(case), sam.appeal(case)]
    listed = sam.client.get("/appeals")
    expect listed.int_at("items.size") == 1 and listed.text_at("items.0.party") == sam.id
    for appeal in appeals {
      expect refusal(sam.decide(appeal, "overturned")) == "403 own_case"
      expect sue.decide(appeal, "denied").status() == 200
    }

    expect sue.close(case).status() == 200
    expect sam.restore(sams_site, "/x").status() == 200
  })
}

test "a member of staff who appeals as a neighbor doesn't decide that appeal" with scenarios {
  with_world(w => {
    expect set_staff(log_in("admin"), w.bea, true).status() == 204
    case = w.block(["wiki.example/a"])
    expect refusal(w.bea.decide(w.bea.appeal(case), each("denied", "overturned"))) == "403 own_case"
    expect w.bea.decide(w.carl.appeal(case), "denied").status() == 200
  })
}

test "a member of staff who is only a neighbor can lift the block that's over them" with scenarios {
  with_world(w => {
    expect set_staff(log_in("admin"), w.bea, true).status() == 204
    case = w.block_urgently(["wiki.example/x"], "malware")
    expect w.blocks("required") == ["account of rita"]
    expect w.sam.approve_emergency(case, [0]).status() == 200
    expect w.bea.lift(case).status() == 200 and w.blocks("required") == []
    expect not w.sam.read_emergency(case, [0]).contains("approved_by")
    expect set_staff(log_in("admin"), w.bea, false).status() == 204
  })
}

test "a member of staff's list shows each case as they stand in it" with scenarios {
  with_world(w => {
    expect set_staff(log_in("admin"), w.carl, true).status() == 204
    _ = w.complain(["shop.example/a"], "spam")
    cases = [w.complain(["bakery.example/a"]), w.complain(["shop.example/a"])]
    expect w.rita.pass(cases[1]).status() == 200
    _ = w.complain(["shop.example/a"], "other")

    list = "/cases?limit=1{each("", "&status=escalating")}"
    first = w.carl.client.get(list)
    second = w.carl.client.get("{list}&from={first.text_at("next")}")
    expect [first, second].map(page => "/cases/{page.text_at("items.0.id")}") == cases
    expect first.contains("turn_of") and not second.contains("turn_of")
    expect second.json_at("next") == "null"
  })
}

test "even the admin is only a party in their own case" with scenarios {
  with_world(w => {
    admin = log_in("admin")
    _ = w.sam.add_site(w.sam.add_account(w.server, admin, true), "admin.example", :paths)
    case = w.complain(["admin.example/a"])
    expect not admin.client.get("{case}/reports").contains("cert@bank.example")
    expect refusal(admin.close(case)) == "403 own_case"
  })
}

test "at every stage, a party who joins the staff can see and do no more in their case"
    with scenarios {
  set_time_limit(120s)
  with_world(w => {
    case = w.case_at(each(Progress.all))
    on_record = w.sam.reading_of(case)
    for party in [w.rita, w.carl] {
      as_party = party.reading_of(case)
      expect set_staff(log_in("admin"), party, true).status() == 204
      expect party.reading_of(case) == as_party

      refused = if party.client.get(case).status() == 200 {
        "403 own_case"
      } else {
        "404 not_found"
      }

      for reply in [
        party.client.get("{case}/proposal"),
        party.read_emergency(case, [0]),
        party.lift(case),
        party.client.post("{case}/emergency", `{"locations":[0],"fingerprint":"","text":"Now."}`),
        party.rule(case, "dismiss", [0]),
        party.client.post("{case}/approvals", `{"fingerprint":"","text":"Go on."}`),
        party.close(case),
      ] {
        expect refusal(reply) == refused
      }
    }

    expect w.sam.reading_of(case) == on_record
  })
}
