// How an emergency is taken over, runs out or is lifted.
import tasks
import time
import server/scenarios { kill, start, wait }
import ./helpers { World, log_in, places, refusal, sign_up, with_world }

// ## Taking over

test "whatever takes over from an emergency releases only the blocks that it doesn't share"
    with scenarios {
  with_world(w => {
    case = w.complain(["shop.example/a/b", "blog.example/c", "shop.example/a"])
    w.block_at_once(case, [0, 1])
    blog = w.sam.client.get("/nodes/{w.blog}/blocks").body
    if each(false, true) {
      wait(1h)
      w.block_at_once(case, [1, 2])
    } else {
      expect w.block([]) == case and not w.sam.client.get(case).contains("emergency")
    }

    expect w.blocks("required") == ["shop.example/a", "blog.example"]
    expect w.blocks("released") == ["shop.example/a/b"]
    expect w.sam.client.get("/nodes/{w.blog}/blocks").body == blog
    expect w.transcript(w.sam, case)
      .ends_with(`emergency_released by sam ["path shop.example/a/b"]`)
  })
}

test "a block that goes from an emergency to the ordinary proposal is never released"
    with scenarios {
  with_world(w => {
    sam = w.sam
    expect sam.set_holder(w.server, w.sue).status() == 200
    case = w.complain(["shop.example/pay", "shop.example/bank", "shop.example/menu"])
    w.block_at_once(case, [0, 1])
    block = w.block_on("shop.example/pay")
    expect sam.rule(case, "confirm_fix", [1]).json_at("emergency.locations") == "[0]"
    expect w.blocks("released") == ["shop.example/bank"]
    expect w.blocks("required") == ["shop.example/pay"]
    expect sam.history(case).last()?.blocks == ["path shop.example/bank"]
    expect sam.events(case).count(event => event == "emergency_released") == 1
    expect refusal(sam.read_emergency(case, [1])) == "409 wrong_finding"
    early = sam.read_emergency(case, [0])

    for turn in [49h, 48h, 48h] { wait(turn + 1s) }  // One long wait would end each turn late.
    expect w.status(case) == "proposed" and w.blocks("required") == ["shop.example/pay"]
    expect refusal(sam.read_emergency(case, [0])) == "409 wrong_status"
    expect sam.rule(case, "dismiss", [2]).status() == 200
    expect places(w.proposal(case), "blocks") == ["shop.example/pay"]
    expect refusal(sam.approve_as_read(case, early)) == "409 stale_proposal"
    blocked = sam.approve(case)
    expect blocked.text_at("status") == "blocked" and not blocked.contains("emergency")

    wait(24h)  // This is past the emergency's `until`.
    expect sam.events(case).count(event => event == "emergency_released") == 1
    expect w.block_on("shop.example/pay") == block
  })
}

// ## Running out

test "an emergency outlasts the turns, and ends when its time is up" with scenarios {
  with_world(w => {
    case = w.complain(["blog.example/a"])
    w.block_at_once(case, [0])
    wait(167h + 59m)
    expect w.status(case) == "proposed" and w.blocks("required") == ["blog.example"]
    wait(1m + 1s)
    expect w.blocks("released") == ["blog.example"] and w.status(case) == "proposed"
    expect w.transcript(w.sam, case).ends_with(`emergency_released ["site blog.example"]`)
    expect w.sam.restore(w.blog).status() == 200
  })
}

// The time from the case's latest entry to the end of its emergency.
fn World.time_given(self, case: Str) -> Duration? {
  latest = try @sam.history(case).last()?.at
  until = try time.parse(@sam.client.get(case).text_at("emergency.until"))
  until - latest
}

test "a renewal gives an emergency a full week from its last approval" with scenarios {
  with_world(w => {
    expect w.sam.set_holder(w.server, sign_up("uwe")).status() == 200  // for a third turn
    case = w.block_urgently(["wiki.example/a"], "malware")
    expect w.time_given(case) == 168h
    until = w.sam.client.get(case).text_at("emergency.until")
    wait(100h)
    expect w.carl.is_on_turn(case)
    expect w.sam.approve_emergency(case, [0]).text_at("emergency.until") == until
    expect w.sue.approve_emergency(case, [0]).status() == 200 and w.time_given(case) == 168h
    wait(69h)
    expect w.status(case) == "proposed" and w.blocks("required") == ["account of rita"]

    kill()
    wait(100h)
    start([])
    expect w.blocks("released") == ["account of rita"]
    expect w.sam.events(case).last() == "emergency_released" and w.status(case) == "proposed"
    expect w.sam.restore(w.ritas_account).status() == 200
  })
}

test "an emergency outlasts a restart, and ends when its case closes" with scenarios {
  with_world(w => {
    (address, place) =
      each(("shop.example/a", "shop.example/a"), ("wiki.example", "account of rita"))
    case = w.block_urgently([address])
    expect w.time_given(case) == 168h
    until = w.sam.client.get(case).text_at("emergency.until")
    start([])
    expect w.block_on(place).status == "required"
    expect w.sam.client.get(case).text_at("emergency.until") == until
    expect w.sam.close(case).status() == 200 and w.block_on(place).status == "released"
  })
}

test "an emergency keeps the length that it began with, even while a ruling is owed"
    with scenarios {
  with_world(w => {
    start(["EMERGENCY_LENGTH=2h"])
    case = w.complain(["blog.example/a"])
    expect w.rita.answer(case, "contest", [0]).status() == 200
    w.block_at_once(case, [0])
    start(["EMERGENCY_LENGTH=1h"])
    wait(119m)
    expect w.blocks("required") == ["blog.example"]
    wait(2m)
    expect w.blocks("required") == [] and w.status(case) == "awaiting_ruling"
  })
}

test "emergencies that ran out during an outage are over by the first request" with scenarios {
  with_world(w => {
    for i in 0..20 {
      case = w.complain(["shop.example/{i}"])
      w.block_at_once(case, [0])
      expect w.rita.pass(case).status() == 200
    }

    kill()
    wait(169h)
    start([])
    expect w.blocks("required") == []
  })
}

// ## Lifting

test "lifting an emergency releases only its own hold on a block" with scenarios {
  with_world(w => {
    _ = w.block(["blog.example/a"], "spam")
    case = w.complain(["blog.example/b", "shop.example/b"])
    expect refusal(w.sam.lift(case)) == "409 no_emergency"
    w.block_at_once(case, [0, 1])
    expect w.rita.lift(case).status() == 403
    lifted = w.sue.lift(case)
    expect lifted.text_at("status") == "escalating" and not lifted.contains("emergency")
    expect w.blocks("required") == ["blog.example"] and w.blocks("released") == ["shop.example/b"]
    expect w.transcript(w.sam, case).ends_with(
      `emergency_released by sue ["site blog.example","path shop.example/b"] "It was a mistake."`
    )
  })
}

test "lifting an emergency leaves a block that another emergency requires" with scenarios {
  with_world(w => {
    phishing = w.block_urgently(["shop.example/pay"])
    malware = w.block_urgently(["shop.example/pay"], "malware")
    expect w.sam.lift(malware).status() == 200
    expect w.block_on("shop.example/pay").required_by.map(id => "/cases/{id}") == [phishing]
    expect refusal(w.sam.restore(w.shop, "/pay")) == "409 still_required"
    expect refusal(w.sam.lift(malware)) == "409 no_emergency"
  })
}

test "a lift withdraws an emergency's first approval, unless it's refused" with scenarios {
  with_world(w => {
    case = w.complain(["wiki.example/a", "blog.example/a"])
    expect w.sam.approve_emergency(case, [0]).status() == 200
    expect refusal(w.sue.lift(case)) == "409 no_emergency"
    expect w.sam.read_emergency(case, [0]).text_at("approved_by") == w.sam.id

    // The approval that's waiting may be for a renewal, or for other locations.
    expect w.sue.approve_emergency(case, [0]).contains("emergency")
    next: List<Int> = each([0], [0, 1])
    expect w.sam.approve_emergency(case, next).status() == 200
    expect w.sue.lift(case).status() == 200
    expect not w.sam.read_emergency(case, next).contains("approved_by")
    expect w.sue.approve_emergency(case, next).status() == 200 and w.blocks("required") == []
  })
}

test "after a lift, it takes two new approvals to bring an emergency back" with scenarios {
  with_world(w => {
    (admin, case) = (log_in("admin"), w.complain(["wiki.example/a"]))
    expect w.sam.approve_emergency(case, [0]).status() == 200
    expect refusal(w.sam.lift(case)) == "409 no_emergency"
    expect w.sam.read_emergency(case, [0]).text_at("approved_by") == w.sam.id
    expect admin.approve_emergency(case, [0]).status() == 200
    expect w.blocks("required") == ["account of rita"]

    expect w.sam.approve_emergency(case, [0]).status() == 200 and w.sam.lift(case).status() == 200
    expect not w.sam.read_emergency(case, [0]).contains("approved_by")
    expect admin.approve_emergency(case, [0]).status() == 200
    expect w.sam.events(case).last() == "emergency_approval"
    expect not w.sam.client.get(case).contains("emergency")
    expect w.blocks("released") == ["account of rita"]
    expect w.sam.approve_emergency(case, [0]).status() == 200
    expect w.blocks("required") == ["account of rita"]
  })
}

test "an approval that a lift withdrew can be sent again, as a new first approval" with scenarios {
  with_world(w => {
    case = w.block_urgently(["wiki.example/x"], "malware")
    seen = w.sam.read_emergency(case, [0])
    expect w.sam.approve_emergency_as_read(case, [0], seen).status() == 200
    expect w.sue.lift(case).status() == 200
    expect not w.sam.read_emergency(case, [0]).contains("approved_by")

    again = w.sam.approve_emergency_as_read(case, [0], seen)
    expect again.status() == 200 and not again.contains("emergency")
    expect w.sam.read_emergency(case, [0]).text_at("approved_by") == w.sam.id
    expect w.sam.close(case).status() == 200
  })
}

test "a lift leaves the ordinary proposal's first approval" with scenarios {
  with_world(w => {
    case = w.complain(["wiki.example/a"])
    w.block_at_once(case, [0])
    wait(98h)
    expect w.sam.approve(case).text_at("status") == "proposed"
    expect w.sue.lift(case).status() == 200
    expect w.sue.approve(case).text_at("status") == "blocked"
  })
}

// ## Races and failures

test "whatever fails, emergencies agree with their blocks and history, and end on time"
    with scenarios {
  set_time_limit(120s)
  with_world(w => {
    lifting = w.complain(["blog.example/a"])
    approving = w.complain(["blog.example/b", "shop.example/b"], "malware")
    w.block_at_once(lifting, [0])
    seen = w.sam.read_emergency(approving, [0, 1])
    replies = simulate(() => tasks.map_index(2, i => {
      if i == 0 {
        w.sue.approve_emergency_as_read(approving, [0, 1], seen)
      } else {
        w.sam.lift(lifting)
      }
    }))

    is_approved = w.sam.client.get(approving).contains("emergency")
    is_lifted = not w.sam.client.get(lifting).contains("emergency")
    if replies[0].end is :status(200) { expect is_approved }
    if replies[1].end is :status(200) { expect is_lifted }
    expect w.blocks("required").has("shop.example/b") == is_approved
    expect w.blocks("required").has("blog.example") == (is_approved or not is_lifted)
    expect w.sam.events(approving).has("emergency_blocked") == is_approved
    expect w.sam.events(lifting).has("emergency_released") == is_lifted

    wait(169h, jumps: 1)
    expect w.blocks("required") == []
  })
}

test "an approval from before a lift never helps one that races with it" with scenarios {
  with_world(w => {
    case = w.complain(["wiki.example/a"])
    w.block_at_once(case, [0])
    seen = w.sam.read_emergency(case, [0])
    expect w.sam.approve_emergency_as_read(case, [0], seen).status() == 200
    statuses = simulate(only: [], () => tasks.map_index(2, i => {
      if i == 0 { return w.sam.lift(case).status() }
      w.sue.approve_emergency_as_read(case, [0], seen).status()
    }))

    expect statuses == [200, 200] and w.blocks("required") == []
  })
}
