// How much a stranger or a party can store. test/floods.stet fills a real store.
import runtime
import server/scenarios { anonymous, wait }
import ./helpers { Person, erase_contact, refusal, report, report_body, with_world }

test "one address can send 600 reports an hour" with scenarios {
  with_world(_ => {
    for _ in 0..600 { expect report("shop.example/a").status() == 201 }
    expect report("shop.example/a").status() == 429
  })
}

test "a party can make 600 remarks an hour, however many cases they have" with scenarios {
  with_world(w => {
    cases = [w.complain(["shop.example/a"]), w.complain(["shop.example/a"], "spam")]
    for i in 0..600 { expect w.rita.remark(cases[i % 2]).status() == 204 }
    expect w.rita.remark(w.complain(["shop.example/a"], "other")).status() == 429

    // That costs them nothing else, and costs the others nothing.
    expect w.rita.answer(cases[0], "contest", [0]).status() == 200
    expect w.rita.pass(cases[1]).status() == 200
    expect w.carl.remark(cases[1]).status() == 204
    wait(61m)
    expect w.rita.remark(cases[0]).status() == 204
  })
}

test "a party's entries in a case have a quota, which doesn't touch the others'" with scenarios {
  with_world(w => {
    case = w.complain(["shop.example/a"])
    expect w.rita.pass(case).status() == 200
    for i in 1..1_000 {
      if i == 600 { wait(61m) }
      expect w.rita.remark(case).status() == 204
    }

    expect refusal(w.rita.remark(case)) == "409 too_many_entries"
    expect w.carl.answer(case, "fix", [0]).status() == 200
  })
}

test "a party who has used up their remarks can still answer and appeal" with scenarios {
  with_world(w => {
    case = w.complain(["shop.example/a"])
    for i in 0..1_000 {
      if i == 600 { wait(61m) }
      expect w.rita.remark(case).status() == 204
    }

    expect w.rita.answer(case, "contest", [0]).status() == 200
    expect w.sam.rule(case, "uphold", [0]).status() == 200
    expect w.block([]) == case
    expect w.rita.appeal(case).status() == 201
    expect refusal(w.rita.remark(case)) == "409 too_many_entries"
  })
}

// Each of a party's writes in a case. They all add an entry to its history.
type Writing = answer(Int) | pass | remark | appeal

fn Person.is_heard(self, case: Str, writing: Writing) -> Bool {
  reply = match writing {
    :answer(location) => @answer(case, "contest", [location])
    :pass => @pass(case)
    :remark => @remark(case)
    :appeal => @appeal(case)
  }

  expect reply.status() < 500
  reply.status() < 300
}

// Anyone can open a case, so each may be worth only a few more entries to its parties.
test "without staff, a party can't store much faster than a stranger can report" with scenarios {
  with_world(w => {
    pages: List<Str> = ["shop.example/a", "blog.example/a"]
    cases = [
      w.block(pages, "spam"),
      w.escalate(pages, "malware"),
      w.complain(pages, "copyright"),
      w.complain(pages, "defamation"),
      w.complain(pages, "other"),
      w.complain(pages, "phishing"),
    ]

    w.block_at_once(cases[5], [0])
    expect w.sam.close(cases[2]).status() == 200 and w.rita.pass(cases[3]).status() == 200
    writings: List<Writing> = [:answer(0), :answer(1), :pass, :remark, :appeal]
    party = each(w.rita, w.carl)

    // The party goes on with every write in every case, until none is taken.
    var going = cases.flat_map(case => writings.map(writing => (case, writing))), stored = 0
    while not going.is_empty() {
      going.retain(((case, writing)) => party.is_heard(case, writing))
      stored += going.size
      expect stored <= 600 + cases.size * writings.size
    }

    expect stored >= 600
  })
}

test "a full store still gives a repeated report its receipt, and erases a contact" with scenarios {
  with_world(_ => {
    reporter = anonymous().with_header("idempotency-key", "first-try-at-this-report")
    receipt = reporter.post("/reports", report_body("shop.example/a")).text_at("id")
    runtime.simulate_memory_shortage(true)
    expect refusal(report("shop.example/a")) == "507 memory"
    expect refusal(report("elsewhere.example/a")) == "422 not_hosted"
    expect reporter.post("/reports", report_body("shop.example/a")).text_at("id") == receipt
    expect erase_contact(receipt).status() == 204
  })
}
