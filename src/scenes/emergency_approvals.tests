// How an emergency comes into force, and whom it then reaches.
import tasks
import server/scenarios { anonymous, wait }
import ../cases { Category }
import ./helpers {
  World, findings, log_in, places, read_receipt, refusal, report, set_staff, sign_up, with_world,
}

// ## Its proposal

test "an emergency's proposal is for just the chosen locations, in any order" with scenarios {
  with_world(w => {
    case = w.complain(["shop.example/a", "blog.example/b", "wiki.example/c"])
    narrow = w.sam.read_emergency(case, [0, 1])
    expect places(narrow, "blocks") == ["shop.example/a", "blog.example"]
    expect narrow.int_at("approvers_needed") == 1
    expect w.sam.read_emergency(case, [1, 0, 1]).body == narrow.body

    // The blog has an open location, but that wasn't chosen.
    wide = w.sam.read_emergency(case, [2, 0])
    expect places(wide, "blocks") == ["account of rita"] and wide.int_at("approvers_needed") == 2
    expect wide.json_at("unrelated_sites") == `["blog.example","bakery.example"]`
  })
}

test "an emergency's proposal differs from the ordinary one only in its fingerprint"
    with scenarios {
  with_world(w => {
    case = w.complain(["shop.example/a", "wiki.example/b"])
    expect w.sam.remove(w.bakery).status() == 204
    early = w.sam.read_emergency(case, [0, 1])
    wait(98h)
    late = w.proposal(case)
    expect early.body.replace(early.text_at("fingerprint"), late.text_at("fingerprint"))
      == late.body
    expect refusal(w.sam.approve_as_read(case, early)) == "409 stale_proposal"
  })
}

test "an emergency is only for urgent abuse, during the turns" with scenarios {
  with_world(w => {
    cases = Category.all.map(category => w.complain(["shop.example/a"], category.name))
    expect w.rita.answer(cases[0], "contest", [0]).text_at("status") == "awaiting_ruling"
    for i, category in Category.all {
      if category.name is "phishing" | "malware" | "illegal_content" {
        expect w.sam.read_emergency(cases[i], [0]).status() == 200
      } else {
        expect refusal(w.sam.client.get("{cases[i]}/emergency")) == "409 wrong_category"
      }
    }

    wait(98h)
    expect w.sam.close(cases[0]).status() == 200 and w.status(cases[1]) == "proposed"
    for case in cases[..2] {
      expect refusal(w.sam.read_emergency(case, [7])) == "409 wrong_status"
    }
  })
}

test "an emergency is only for a case's open locations" with scenarios {
  with_world(w => {
    case = w.complain(["shop.example/a", "shop.example/b"])
    expect w.sam.rule(case, each("dismiss", "confirm_fix"), [0]).status() == 200
    expect refusal(w.sam.read_emergency(case, [1, 0])) == "409 wrong_finding"
    expect w.sam.client.get("{case}/emergency").status() == 400
    for ids in ["", "2", "-1", "0,2", "1,", "one", "9".repeat(30), "1&locations=2"] {
      reply = w.sam.client.get("{case}/emergency?locations={ids}")
      expect reply.status() == 400 and reply.text_at("field") == "locations"
    }
  })
}

// ## Coming into force

test "an emergency blocks its locations at once, and leaves the turn as it was" with scenarios {
  with_world(w => {
    receipts = ["a", "a/b"].map(page => "/reports/{report("shop.example/{page}").text_at("id")}")
    case = w.complain(["blog.example/c"])
    before = w.sam.client.get(case)
    after = w.sam.approve_emergency(case, [2] + List.filled(200, 0))
    for field in ["status", "deadline", "turn_of", "locations"] {
      expect after.json_at(field) == before.json_at(field)
    }

    expect after.json_at("emergency.locations") == "[0,2]" and not before.contains("emergency")
    expect places(after, "blocks") == ["shop.example/a", "blog.example"]
    expect w.blocks("required") == ["shop.example/a", "blog.example"]
    expect receipts.map(path => anonymous().get(path).text_at("outcome"))
      == ["blocked", "in_progress"]

    expect w.sam.close(case).status() == 200 and w.blocks("required") == []
    expect w.transcript(w.sam, case) == """
      emergency_blocked by sam [0,2] ["path shop.example/a","site blog.example"] "It can't wait."
      closed by sam "It's over."
      emergency_released by sam ["path shop.example/a","site blog.example"]
      """
  })
}

test "an emergency reaches the whole chain for good, and each party still has their turn"
    with scenarios {
  with_world(w => {
    case = w.complain(["wiki.example/a"])
    expect w.sam.approve_emergency(case, [0]).status() == 200
    expect w.carl.client.get(case).status() == 404 and w.carl.appeal(case).status() == 404
    expect refusal(w.rita.appeal(case)) == "409 wrong_status"

    expect w.sue.approve_emergency(case, [0]).status() == 200
    if each(false, true) { expect w.sam.lift(case).status() == 200 }
    expect w.carl.complain([]) == case and w.bea.client.get(case).status() == 404
    expect w.carl.events(case).first_items(2) == ["emergency_approval", "emergency_blocked"]
    expect w.carl.remark(case).status() == 204 and w.rita.is_on_turn(case)
    expect refusal(w.carl.answer(case, "fix", [0])) == "409 not_your_turn"
    expect refusal(w.carl.pass(case)) == "409 not_your_turn"
    expect w.rita.pass(case).status() == 200 and w.carl.answer(case, "fix", [0]).status() == 200
  })
}

// Sue is staff, and holds the server. So the chain is Sue, Rita and Carl.
test "in a chain that has staff in it, an emergency is approved from outside and shown to all"
    with scenarios {
  with_world(w => {
    World { sam, sue, rita, carl, .. } = w
    expect sam.set_holder(w.server, sue).status() == 200
    receipts = ["pay", "bank", "menu"].map(page => report("shop.example/{page}").text_at("id"))
    case = w.complain([])
    song = w.complain(["shop.example/song"], "copyright")
    expect refusal(sam.read_emergency(song, [0])) == "409 wrong_category"
    expect sam.read_emergency(case, [7]).status() == 400
    expect refusal(sue.read_emergency(case, [0])) == "403 own_case"
    seen = sam.read_emergency(case, [1, 0])
    pages: List<Text> = ["shop.example/pay", "shop.example/bank"]
    expect places(seen, "blocks") == pages
    expect seen.json_at("unrelated_sites") == "[]" and seen.int_at("approvers_needed") == 1
    expect carl.client.get(case).status() == 404

    deadline = sam.client.get(case).text_at("deadline")
    shown = sam.approve_emergency_as_read(case, [0, 1], seen)
    expect shown.text_at("status") == "escalating" and shown.text_at("turn_of") == sue.id
    expect shown.text_at("deadline") == deadline
    expect findings(shown) == ["reported", "reported", "reported"]
    expect shown.json_at("emergency.locations") == "[0,1]"
    expect w.blocks("required").sorted() == pages.sorted()
    expect receipts.map(id => read_receipt(id).text_at("outcome"))
      == ["blocked", "blocked", "in_progress"]
    for party in [rita, carl] {
      reports = party.client.get("{case}/reports")
      expect party.complain([]) == case and reports.int_at("items.size") == 3
      expect not reports.contains("cert@bank.example")
    }

    expect refusal(carl.answer(case, "contest", [0])) == "409 not_your_turn"
    appeal = carl.appeal(case)
    expect appeal.status() == 201 and sam.decide(appeal, "denied").status() == 200
    expect w.blocks("required").sorted() == pages.sorted()
  })
}

// ## Two approvers

test "an emergency over an unrelated site takes two fresh approvals of the same proposal"
    with scenarios {
  with_world(w => {
    case = w.complain(["wiki.example/a", "wiki.example/b"])
    seen = w.sam.read_emergency(case, [0])
    expect refusal(w.sam.approve_emergency_as_read(case, [1], seen)) == "409 stale_proposal"
    expect w.sam.approve_emergency(case, [0]).status() == 200
    expect w.sue.read_emergency(case, [0]).text_at("approved_by") == w.sam.id
    expect refusal(w.sam.approve_emergency(case, [0])) == "409 same_approver"

    // Sue's is for other locations, and then she leaves the staff.
    expect w.sue.approve_emergency(case, [0, 1]).status() == 200
    expect set_staff(log_in("admin"), w.sue, false).status() == 204
    expect w.sam.approve_emergency(case, [0, 1]).status() == 200 and w.blocks("required") == []

    expect log_in("admin").approve_emergency(case, [1, 0]).status() == 200
    expect w.blocks("required") == ["account of rita"]
    expect not w.sam.read_emergency(case, [0, 1]).contains("approved_by")
    expect w.sam.events(case) == List<Text>.filled(3, "emergency_approval") + ["emergency_blocked"]
  })
}

test "an emergency over an account inside the case's own blocks nothing until its second approval"
    with scenarios {
  with_world(w => {
    (sam, nils) = (w.sam, sign_up("nils"))
    expect sam.client.patch("/nodes/{w.carls_account}", `{"can_block":true}`).status() == 200
    _ = sam.add_site(sam.add_account(w.carls_account, nils, true), "nils.example", :paths)
    case = w.complain(["wiki.example/a", "shop.example/b", "blog.example/c"], "malware")
    seen = sam.read_emergency(case, [0, 1, 2])
    expect places(seen, "blocks") == ["account of carl"]
    expect seen.json_at("unrelated_sites") == `["nils.example"]`
    expect seen.int_at("approvers_needed") == 2

    expect sam.approve_emergency(case, [0, 1, 2]).status() == 200
    expect sam.events(case) == ["emergency_approval"] and w.list_blocks() == []
    expect w.carl.client.get(case).status() == 404
    expect refusal(sam.approve_emergency(case, [0, 1, 2])) == "409 same_approver"

    expect log_in("admin").approve_emergency(case, [0, 1, 2]).status() == 200
    expect w.blocks("required") == ["account of carl"]
    expect refusal(sam.post_site(w.carls_account, "new.example", :paths)) == "409 under_block"
    expect nils.appeal(case).status() == 201 and nils.client.get(case).status() == 404
  })
}

test "an emergency over a removed site takes two approvers" with scenarios {
  with_world(w => {
    case = w.complain(["wiki.example/a", "shop.example/b", "blog.example/c"])
    expect w.sam.remove(w.bakery).status() == 204
    seen = w.sam.read_emergency(case, [0, 1, 2])
    expect seen.json_at("unrelated_sites") == "[]" and seen.int_at("approvers_needed") == 2
    expect seen.json_at("removed_sites") == `["bakery.example"]`
    expect not w.sam.approve_emergency(case, [0, 1, 2]).contains("emergency")
    expect w.sue.approve_emergency(case, [0, 1, 2]).contains("emergency")
    expect w.blocks("required") == ["account of rita"]
  })
}

test "a second approval that's sent twice doesn't count towards a renewal" with scenarios {
  with_world(w => {
    case = w.complain(["wiki.example/a"])
    seen = w.sam.read_emergency(case, [0])
    expect w.sam.approve_emergency_as_read(case, [0], seen).status() == 200
    until = w.sue.approve_emergency_as_read(case, [0], seen).text_at("emergency.until")
    expect refusal(w.sue.approve_emergency_as_read(case, [0], seen)) == "409 stale_proposal"
    wait(1h)
    expect w.sam.approve_emergency(case, [0]).text_at("emergency.until") == until
  })
}

test "a renewal takes a fresh reading, and its block keeps its `since`" with scenarios {
  with_world(w => {
    case = w.complain(["wiki.example/a"], "malware")
    seen = w.sam.read_emergency(case, [0])
    expect seen.int_at("blocks.size") == 1 and seen.text_at("blocks.0.node") == w.ritas_account
    expect seen.json_at("unrelated_sites") == `["shop.example","blog.example","bakery.example"]`
    admin = log_in("admin")
    expect w.sam.approve_emergency_as_read(case, [0], seen).status() == 200
    until = admin.approve_emergency_as_read(case, [0], seen).text_at("emergency.until")
    (events, block) = (w.sam.events(case), w.block_on("account of rita"))
    expect refusal(admin.approve_emergency_as_read(case, [0], seen)) == "409 stale_proposal"
    expect w.sam.events(case) == events

    again = w.sam.read_emergency(case, [0])
    expect again.text_at("fingerprint") != seen.text_at("fingerprint")
    expect not again.contains("approved_by")
    expect w.sam.approve_emergency_as_read(case, [0], again).text_at("emergency.until") == until
    wait(1m)
    expect admin.approve_emergency_as_read(case, [0], again).text_at("emergency.until") > until
    expect w.block_on("account of rita") == block
    expect w.sam.close(case).status() == 200 and w.sam.restore(w.ritas_account).status() == 200
  })
}

test "an emergency's first approval doesn't count for the ordinary proposal" with scenarios {
  with_world(w => {
    case = w.complain(["wiki.example/a"])
    w.block_at_once(case, [0])
    expect w.sam.approve_emergency(case, [0]).status() == 200
    wait(98h)
    expect refusal(w.sue.approve_emergency_as_read(case, [0], w.proposal(case)))
      == "409 wrong_status"
    expect w.sue.approve(case).text_at("status") == "proposed"
    expect w.blocks("required") == ["account of rita"]
  })
}

// ## Races

test "one person can't give both approvals of an emergency at once" with scenarios {
  with_world(w => {
    case = w.complain(["wiki.example/a"])
    seen = w.sam.read_emergency(case, [0])
    statuses = simulate(only: [], () => tasks.map_index(2, _ => {
      w.sam.approve_emergency_as_read(case, [0], seen).status()
    }))

    expect statuses.sorted() == [200, 409] and w.blocks("required") == []
  })
}

test "of the copies of an emergency's last approval that arrive at once, just one is taken"
    with scenarios {
  with_world(w => {
    needs_two = each(false, true)
    case = w.complain([if needs_two { "wiki.example/a" } else { "blog.example/a" }])
    seen = w.sam.read_emergency(case, [0])
    if needs_two {
      expect w.sue.approve_emergency_as_read(case, [0], seen).status() == 200
    }

    statuses = simulate(only: [], () => tasks.map_index(3, _ => {
      w.sam.approve_emergency_as_read(case, [0], seen).status()
    }))

    expect statuses.sorted() == [200, 409, 409] and w.sam.events(case).last() == "emergency_blocked"
  })
}

test "a site that's cleared during an emergency's approval isn't left blocked" with scenarios {
  with_world(w => {
    case = w.complain(["blog.example/a", "shop.example/a"])
    seen = w.sam.read_emergency(case, [0, 1])
    statuses = simulate(only: [], () => tasks.map_index(2, i => {
      if i == 0 {
        return w.sam.approve_emergency_as_read(case, [0, 1], seen).status()
      }

      w.sue.rule(case, "dismiss", [0]).status()
    }))

    expect statuses == [200, 200] or statuses == [409, 200]
    expect w.blocks("required") == if statuses[0] == 200 { ["shop.example/a"] } else { [] }
  })
}
