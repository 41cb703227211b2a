// Who may appeal against a block or an emergency, and what each decision does.
import server/scenarios { wait }
import ./helpers { findings, refusal, with_world }

test "a denied appeal leaves the block, and its party may appeal again" with scenarios {
  with_world(w => {
    case = w.block(["blog.example/a"])
    appeal = w.carl.appeal(case)
    expect refusal(w.carl.appeal(case)) == "409 appeal_open"
    expect w.sam.client.get("/appeals?open=true").int_at("items.size") == 1
    expect w.rita.client.get("/appeals").int_at("items.size") == 0
    expect w.carl.decide(appeal, "overturned").status() == 403

    expect w.sue.decide(appeal, "denied").status() == 200
    expect refusal(w.sam.decide(appeal, "overturned")) == "409 appeal_decided"
    expect w.blocks("required") == ["blog.example"]
    expect w.sam.client.get("/appeals?open=true").int_at("items.size") == 0
    expect w.carl.client.get("/appeals").text_at("items.0.reason") == "These are my reasons."
    expect w.carl.appeal(case).status() == 201
  })
}

test "an overturned case releases only its own hold on a block" with scenarios {
  with_world(w => {
    case = w.block(["blog.example/a", "shop.example/a"])
    _ = w.block(["blog.example/b"])
    expect w.sue.decide(w.carl.appeal(case), "overturned").status() == 200
    expect w.status(case) == "closed"
    expect findings(w.carl.client.get(case)) == ["dismissed", "dismissed"]
    expect w.blocks("required") == ["blog.example"] and w.blocks("released") == ["shop.example/a"]
    expect w.rita.events(case).last_items(2) == ["blocked", "overturned"]
  })
}

test "an innocent neighbor's appeal can lead to a narrower block" with scenarios {
  with_world(w => {
    case = w.block(["wiki.example/a", "shop.example/a"])
    expect w.sue.decide(w.bea.appeal(case), "reopened").status() == 200
    expect w.status(case) == "proposed" and not w.proposal(case).contains("approved_by")

    expect w.sam.rule(case, "confirm_fix", [0]).status() == 200
    expect w.sam.approve(case).text_at("status") == "blocked"
    expect w.blocks("required") == ["shop.example/a"]
      and w.blocks("released") == ["account of rita"]
  })
}

test "only those whom a block affects can appeal against it" with scenarios {
  with_world(w => {
    case = w.escalate(["blog.example/a"])
    expect refusal(w.carl.appeal(case)) == "409 wrong_status"
    expect w.sam.approve(case).status() == 200
    expect w.bea.appeal(case).status() == 404
    expect w.rita.appeal(case).status() == 201
  })
}

test "an appeal is still heard after its case has closed" with scenarios {
  with_world(w => {
    case = w.block(["blog.example/a"])
    appeal = w.carl.appeal(case)
    expect w.sam.close(case).status() == 200 and w.sam.restore(w.blog).status() == 200
    expect refusal(w.sue.decide(appeal, "reopened")) == "409 wrong_status"
    expect w.sue.decide(appeal, "overturned").status() == 200
    expect findings(w.carl.client.get(case)) == ["dismissed"]
  })
}

// ## Against an emergency

test "the chain and the neighbors can appeal while an emergency stands" with scenarios {
  with_world(w => {
    case = w.complain(["wiki.example/a", "shop.example/a"])
    w.block_at_once(case, [1])
    expect w.bea.appeal(case).status() == 404
    w.block_at_once(case, [0])
    appeals = [w.rita, w.carl, w.bea].map(party => party.appeal(case))
    expect w.sue.decide(appeals[0], "denied").status() == 200
    expect w.blocks("required") == ["account of rita"]

    // What's still open when the emergency ends is heard all the same.
    expect w.sam.lift(case).status() == 200
    expect refusal(w.rita.appeal(case)) == "409 wrong_status"
    expect refusal(w.sue.decide(appeals[1], "reopened")) == "409 wrong_status"
    w.block_at_once(case, [1])
    expect w.sue.decide(appeals[2], "overturned").status() == 200
    expect findings(w.carl.client.get(case)) == ["dismissed", "dismissed"]
    expect w.status(case) == "closed" and w.blocks("required") == []
    expect w.carl.events(case).last_items(2) == ["overturned", "emergency_released"]
  })
}

test "an appeal against one emergency can end the next, and two approvers can bring it back"
    with scenarios {
  with_world(w => {
    case = w.block_urgently(["wiki.example/a", "shop.example/b"], "malware")
    (appeal, deadline) = (w.bea.appeal(case), w.sam.client.get(case).text_at("deadline"))
    expect not w.sam.rule(case, "dismiss", [1]).contains("emergency")
    w.block_at_once(case, [0])
    expect w.sam.decide(appeal, "reopened").status() == 200
    expect w.blocks("released") == ["account of rita"] and w.status(case) == "escalating"
    expect w.sam.client.get(case).text_at("deadline") == deadline

    expect not w.sam.approve_emergency(case, [0]).contains("emergency")
    expect w.sue.approve_emergency(case, [0]).contains("emergency")
    expect w.blocks("required") == ["account of rita"]
  })
}

test "reopening ends an emergency and its renewal, and changes nothing else" with scenarios {
  with_world(w => {
    case = w.complain(["wiki.example/a"])
    w.block_at_once(case, [0])
    expect w.sam.approve_emergency(case, [0]).status() == 200
    wait(each(1h, 50h, 98h))
    status = w.status(case)
    on_turn = [w.rita, w.carl].map(party => party.is_on_turn(case))
    expect w.sue.decide(w.bea.appeal(case), "reopened").status() == 200
    expect w.blocks("released") == ["account of rita"] and w.status(case) == status
    expect [w.rita, w.carl].map(party => party.is_on_turn(case)) == on_turn
    expect not w.sam.read_emergency(case, [0]).contains("approved_by")
    expect w.carl.events(case).last_items(2) == ["reopened", "emergency_released"]
  })
}
