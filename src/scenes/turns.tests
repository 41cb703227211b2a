// How a case goes down its chain, and how its parties follow it.
import json
import server/scenarios { kill, send_sigterm, start, wait }
import ./helpers { findings, refusal, with_world }

test "a case goes to the top of its chain first, without the reporter's name" with scenarios {
  with_world(w => {
    case = w.complain(["shop.example/a"])
    expect w.sam.client.get("{case}/reports").contains("cert@bank.example")
    shown = w.rita.client.get("{case}/reports")
    expect shown.contains("bank logins") and not shown.contains("cert@bank.example")

    for other in [w.carl, w.bea] {
      expect other.client.get("/cases").int_at("items.size") == 0
      expect other.client.get(case).status() == 404
      expect other.client.get("{case}/reports").status() == 404
    }
  })
}

test "each party has a full turn, from the top down" with scenarios {
  with_world(w => {
    case = w.complain(["shop.example/a"])
    wait(48h + 59m)
    expect w.rita.is_on_turn(case) and w.carl.client.get(case).status() == 404
    wait(2m)
    expect w.carl.is_on_turn(case) and not w.rita.is_on_turn(case)
    wait(47h + 58m)
    expect w.status(case) == "escalating"
    wait(2m)
    expect w.status(case) == "proposed"
    expect w.sam.events(case) == ["turn_ran_out", "turn_ran_out"]
    expect w.carl.events(case) == ["turn_ran_out"]
  })
}

test "a party may pass on their own turn, unless they're the last" with scenarios {
  with_world(w => {
    case = w.complain(["shop.example/a"])
    expect refusal(w.sam.pass(case)) == "409 not_your_turn"
    expect w.carl.pass(case).status() == 404
    expect w.rita.pass(case).status() == 200
    expect refusal(w.rita.pass(case)) == "409 not_your_turn"
    expect refusal(w.carl.pass(case)) == "409 end_of_chain"

    // Rita has had no turn for a page that's reported now.
    expect w.complain(["shop.example/b"]) != case
  })
}

test "a party who holds several levels has one turn" with scenarios {
  with_world(w => {
    body = json.object().put("name", "dedicated").put("holder", w.rita.id).finish()
    server = w.sam.client.post("/servers", body).text_at("id")
    account = w.sam.add_account(w.sam.add_account(server, w.bea, true), w.rita, true)
    _ = w.sam.add_site(account, "own.example", :paths)
    case = w.complain(["own.example"])
    expect w.sam.client.get(case).json_at("chain") == json.encode([w.rita.id, w.bea.id])
  })
}

test "an outage doesn't use up the next party's turn" with scenarios {
  with_world(w => {
    case = w.complain(["shop.example/a"])
    kill()
    wait(200h)
    start([])
    wait(47h)
    expect w.carl.is_on_turn(case)
  })
}

test "an outage can use up the turn that it falls in" with scenarios {
  with_world(w => {
    case = w.complain(["shop.example/c"], "spam")
    expect w.rita.pass(case).status() == 200
    send_sigterm()
    wait(49h)
    start([])
    expect refusal(w.carl.answer(case, "contest", [0])) == "409 not_your_turn"
    expect scenarios.becomes_true(10s, () => w.status(case) == "proposed")
    expect findings(w.sam.client.get(case)) == ["upheld"]
  })
}

// ## Answers and rulings

test "a fix that staff confirm closes the case, and a relapse opens another" with scenarios {
  with_world(w => {
    case = w.complain(["shop.example/a"])
    expect w.rita.answer(case, "fix", [0]).text_at("status") == "awaiting_ruling"
    expect w.rita.rule(case, "confirm_fix", [0]).status() == 403
    expect w.sam.rule(case, "confirm_fix", [0]).text_at("status") == "closed"
    expect refusal(w.sam.rule(case, "dismiss", [0])) == "409 wrong_status"
    expect w.complain(["shop.example/a"]) != case

    wait(100h)
    expect w.status(case) == "closed" and w.carl.client.get(case).status() == 404
  })
}

test "a turn waits for the ruling on its answer, and the next party may answer again"
    with scenarios {
  with_world(w => {
    case = w.complain(["shop.example/a", "shop.example/b"])
    expect w.rita.answer(case, "contest", [0]).status() == 200
    expect refusal(w.rita.pass(case)) == "409 awaiting_ruling"
    wait(200h)
    expect w.status(case) == "awaiting_ruling"
    expect refusal(w.rita.answer(case, "contest", [1])) == "409 not_your_turn"

    expect findings(w.sam.rule(case, "uphold", [0])) == ["upheld", "reported"]
    wait(47h)
    expect findings(w.carl.answer(case, "fix", [0])) == ["fix_claimed", "reported"]
    expect w.carl.events(case) == ["upheld", "fix_claimed"]
  })
}

test "what nobody answers is upheld when the turns are over" with scenarios {
  with_world(w => {
    case = w.complain(["shop.example/a", "shop.example/b", "shop.example/c"])
    expect refusal(w.sam.rule(case, "uphold", [0])) == "409 wrong_finding"
    expect w.sam.rule(case, "dismiss", [1]).status() == 200
    wait(100h)
    expect findings(w.sam.client.get(case)) == ["upheld", "dismissed", "upheld"]

    // It's too late for an answer, but not for a fix.
    expect refusal(w.carl.answer(case, "fix", [0, 2])) == "409 not_your_turn"
    expect w.carl.client.post("{case}/remarks", `{"text":"Fixed now."}`).status() == 204
    expect w.sam.client.get("{case}/history").contains("Fixed now.")
    expect not w.rita.client.get("{case}/history").contains("Fixed now.")
    expect w.sam.rule(case, "confirm_fix", [0, 2]).text_at("status") == "closed"
  })
}

test "an answer is taken whole or not at all" with scenarios {
  with_world(w => {
    case = w.complain(["shop.example/a", "shop.example/b"])
    expect w.sam.rule(case, "dismiss", [1]).status() == 200
    expect refusal(w.rita.answer(case, "fix", [0, 1])) == "409 wrong_finding"
    expect w.rita.answer(case, "fix", each([], [0, 2], [-1])).text_at("field") == "locations"
    expect findings(w.sam.client.get(case)) == ["reported", "dismissed"]
  })
}

// ## Following a case

test "a case's history says who did what, and each party sees their part" with scenarios {
  with_world(w => {
    case = w.complain(["wiki.example/a", "wiki.example/b"])
    expect w.rita.answer(case, "contest", [0]).status() == 200
    expect w.sam.rule(case, "uphold", [0]).status() == 200
    expect w.rita.pass(case).status() == 200
    expect w.carl.answer(case, "fix", [1]).status() == 200
    expect w.sue.rule(case, "confirm_fix", [1]).status() == 200
    expect w.block([]) == case
    for party in [w.rita, w.carl] {
      expect party.client.get("/cases").text_at("items.0.status") == "blocked"
    }

    expect w.sue.decide(w.bea.appeal(case), "overturned").status() == 200
    expect findings(w.carl.client.get(case)) == ["dismissed", "fixed"]
    expect w.sam.restore(w.ritas_account).status() == 200

    expect w.transcript(w.sam, case) == """
      contested by rita party rita [0] "This is my answer."
      upheld by sam [0] "I have looked at it."
      passed_on by rita party rita
      fix_claimed by carl party carl [1] "This is my answer."
      fix_confirmed by sue [1] "I have looked at it."
      turn_ran_out party carl
      first_approval by sam ["account account of rita"] "It's still online."
      blocked by sue ["account account of rita"] "It's still online."
      appealed by bea party bea "This block is wrong."
      appeal_decided by sue party bea "These are my reasons."
      overturned by sue
      restored by sam ["account account of rita"] "It's back online."
      """
    expect w.transcript(w.carl, case) == """
      upheld [0] "I have looked at it."
      fix_claimed party carl [1] "This is my answer."
      fix_confirmed [1] "I have looked at it."
      turn_ran_out party carl
      first_approval ["account account of rita"] "It's still online."
      blocked ["account account of rita"] "It's still online."
      overturned
      restored ["account account of rita"] "It's back online."
      """
  })
}

test "a remark by staff is seen by other staff, and by no party" with scenarios {
  with_world(w => {
    case = w.complain(["shop.example/a"])
    expect w.sam.remark(case).status() == 204
    expect w.sue.events(case) == ["remarked"] and w.rita.events(case) == []
    expect w.sam.close(case).status() == 200
  })
}

test "a page of cases has from 1 to 200 items" with scenarios {
  with_world(w => {
    statuses = [0, 1, 200, 201].map(limit => w.rita.client.get("/cases?limit={limit}").status())
    expect statuses == [400, 200, 200, 400]
  })
}

test "cases can be listed by their status" with scenarios {
  with_world(w => {
    proposed = w.escalate(["shop.example/a"])
    answered = w.complain(["blog.example/a"])
    expect w.rita.answer(answered, "contest", [0]).status() == 200
    for person in [w.sam, w.rita] {
      for (status, case) in [("proposed", proposed), ("awaiting_ruling", answered)] {
        listed = person.client.get("/cases?status={status}")
        expect listed.int_at("items.size") == 1 and "/cases/{listed.text_at("items.0.id")}" == case
      }
    }
  })
}

// ## A plain model of the turns

type Party = rita | carl

type Step =
  | fix(Party, Bool)
  | contest(Party, Bool)
  | pass(Party)
  | uphold(Bool)
  | dismiss(Bool)
  | wait_20h

type Steps = List<Step> where it.size <= 24

// A case with two locations. Rita's turn is 0, Carl's is 1, and 2 means that both are over.
data ModelTurns {
  found: List<Text> = ["reported", "reported"],
  turn: Int = 0,
  hours_left: Int = 49,
}

fn ModelTurns.is_owed_ruling(self, at: Int) -> Bool { @found[at] is "contested" | "fix_claimed" }
fn ModelTurns.is_held_up(self) -> Bool { @is_owed_ruling(0) or @is_owed_ruling(1) }
fn ModelTurns.is_closed(self) -> Bool { @found == ["dismissed", "dismissed"] }

fn ModelTurns.is_turn_of(self, party: Party) -> Bool {
  not @is_closed() and @turn == Int(party) and @hours_left > 0
}

fn ModelTurns.answer(edit self, party: Party, at: Int, finding: Str) -> Bool {
  if not (@is_turn_of(party) and @found[at] is "reported" | "upheld") { return false }
  @found[at] = finding
  true
}

// Returns whether the step is allowed.
fn ModelTurns.apply(edit self, step: Step) -> Bool {
  match step {
    :fix(party, at) => return @answer(party, Int(at), "fix_claimed")
    :contest(party, at) => return @answer(party, Int(at), "contested")
    :pass(party) => {
      if party is :carl or not @is_turn_of(party) or @is_held_up() { return false }
      @hours_left = 0
    }
    :uphold(at) => {
      if not @is_owed_ruling(Int(at)) { return false }
      @found[Int(at)] = "upheld"
    }
    :dismiss(at) => {
      if @found[Int(at)] == "dismissed" { return false }
      @found[Int(at)] = "dismissed"
    }
    :wait_20h => {}
  }

  @end_turn_if_due()
  if step is :wait_20h {
    for _ in 0..20 {
      @hours_left -= 1
      @end_turn_if_due()
    }
  }

  true
}

fn ModelTurns.end_turn_if_due(edit self) {
  if @hours_left > 0 or @turn == 2 or @is_held_up() or @is_closed() { return }
  @turn += 1
  @hours_left = 48
  if @turn == 2 {
    @found = @found.map(found => if found == "reported" { "upheld" } else { found })
  }
}

fn ModelTurns.status(self) -> Str {
  if @is_closed() { return "closed" }
  if @is_held_up() { return "awaiting_ruling" }
  if @turn == 2 { "proposed" } else { "escalating" }
}

test "the turns agree with a plain model" (steps: Steps) with scenarios {
  set_time_limit(120s)
  with_world(w => {
    case = w.complain(["shop.example/a", "blog.example/b"])
    parties = [w.rita, w.carl]
    var model = ModelTurns {}
    for step in steps {
      is_taken = match step {
        :fix(party, at) => parties[Int(party)].answer(case, "fix", [Int(at)]).status() == 200
        :contest(party, at) =>
          parties[Int(party)].answer(case, "contest", [Int(at)]).status() == 200
        :pass(party) => parties[Int(party)].pass(case).status() == 200
        :uphold(at) => w.sam.rule(case, "uphold", [Int(at)]).status() == 200
        :dismiss(at) => w.sam.rule(case, "dismiss", [Int(at)]).status() == 200
        :wait_20h => {
          wait(20h)
          true
        }
      }

      expect is_taken == model.apply(step)
      wait(1m)  // for the job that ends a turn
      shown = w.sam.client.get(case)
      expect shown.text_at("status") == model.status() and findings(shown) == model.found
      expect w.carl.client.get(case).status() == if model.turn == 0 { 404 } else { 200 }
      for party in Party.all {
        listed = parties[Int(party)].client.get("/cases")
        expect listed.int_at("items.size") == if model.turn < Int(party) { 0 } else { 1 }
      }
    }
  })
}
