// Which reports are taken, and how they're grouped into cases.
import json
import tasks
import server/scenarios { wait }
import ./helpers { findings, places, read_receipt, refusal, report, with_world }

test "reports about one account and one kind of abuse share a case" with scenarios {
  with_world(w => {
    case = w.complain(["shop.example/a", "www.shop.example/a/?id=1", "blog.example/b"])
    shown = w.sam.client.get(case)
    expect shown.int_at("locations.size") == 2 and shown.text_at("locations.1.site") == w.blog
    expect shown.json_at("chain") == json.encode([w.rita.id, w.carl.id])
    expect w.sam.client.get("{case}/reports").int_at("items.size") == 3

    expect w.complain(["shop.example/a"], "spam") != case
    _ = w.complain(["bakery.example/a"])
    expect w.sam.client.get("/cases").int_at("items.size") == 3
  })
}

test "after an hour, a known page joins its case and a new page opens another" with scenarios {
  with_world(w => {
    case = w.complain(["shop.example/a"])
    wait(61m)
    expect w.complain(["shop.example/a"]) == case
    expect w.complain(["shop.example/b"]) != case
  })
}

test "a full case leaves the next location to a new one" with scenarios {
  with_world(w => {
    for i in 0..100 { expect report("shop.example/{i}").status() == 201 }
    expect w.sam.client.get("/cases").int_at("items.size") == 1
    expect w.sam.client.get(w.complain(["shop.example/100"])).int_at("locations.size") == 1
  })
}

test "a page that comes back while its case is gathering is a new location" with scenarios {
  with_world(w => {
    case = w.complain(["shop.example/a", "shop.example/b"])
    expect w.sam.rule(case, "confirm_fix", [0]).status() == 200
    expect w.complain(["shop.example/a", "shop.example/a"]) == case
    expect findings(w.sam.client.get(case)) == ["fixed", "reported", "reported"]
    expect w.sam.client.get("{case}/reports").int_at("items.3.location") == 2
  })
}

test "a report has to be about a page that's hosted here" with scenarios {
  with_world(w => {
    expect refusal(report("elsewhere.example/a")) == "422 not_hosted"
    expect refusal(report("mail.shop.example/a")) == "422 not_hosted"
    expect report("/a").text_at("field") == "url"
    expect w.sam.client.get("/cases").int_at("items.size") == 0
  })
}

test "a report's contact can be left out, but can't be empty" with scenarios {
  with_world(w => {
    refused = report("shop.example/?p=123", reporter: "")
    expect refused.status() == 400 and refused.text_at("field") == "reporter"
    expect w.sam.client.get("/cases").int_at("items.size") == 0
    expect report("shop.example/?p=123", reporter: none).status() == 201
  })
}

test "a page that's known only by its query counts as the page without it" with scenarios {
  with_world(w => {
    receipt = report("shop.example/?p=123", reporter: none).text_at("id")
    case = w.complain([])
    expect w.sam.client.get(case).text_at("locations.0.address") == "shop.example/"
    expect read_receipt(receipt).text_at("url") == "https://shop.example/?p=123"
    proposal = w.sam.read_emergency(case, [0])
    expect places(proposal, "blocks") == ["shop.example"]
    expect proposal.int_at("approvers_needed") == 1
  })
}

test "reports that arrive at once share one case" with scenarios {
  with_world(w => {
    _ = simulate(only: [], () => tasks.map_index(4, i => report("shop.example/{i % 2}")))
    listed = w.sam.client.get("/cases")
    expect listed.int_at("items.size") == 1 and listed.int_at("items.0.locations.size") == 2
  })
}
