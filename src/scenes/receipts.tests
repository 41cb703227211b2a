// What a reporter can do with a receipt, and that nobody else gets one.
import json
import tasks
import server/scenarios { anonymous, kill, power_loss, start, wait }
import ./helpers { Person, Progress, erase_contact, read_receipt, report, with_world }

// ## Reading a report

test "a receipt shows its own report as it was sent, and isn't logged" with scenarios {
  with_world(w => {
    since = scenarios.checkpoint()
    case = w.complain(["shop.example/a"], "illegal_content")
    wait(2h)
    (address, description) = ("HTTP://www.Shop.example:80//a/?q=%c3%a4#top", " Zwei\n\"Größen\" ")
    reporter: Text? = each(none, some(" Jörg <j@example.org> "))
    sent = json.object()
      .put("category", "illegal_content")
      .put("url", address)
      .put("description", description)
      .put("reporter", reporter)
    id = anonymous().post("/reports", sent.finish()).text_at("id")

    var expected = json.object()
      .put("id", id)
      .put("outcome", "in_progress")
      .put("at", w.sam.client.get("{case}/reports").text_at("items.1.at"))
      .put("category", "illegal_content")
      .put("url", address)
      .put("description", description)
    if reporter is some(contact) { expected = expected.put("reporter", contact) }
    expect read_receipt(id).body == expected.finish()
    wait(1m)  // Lines are logged in batches.
    expect since.places_reached(id) == [] and since.was_logged("POST /reports")
  })
}

test "a report's reply has just its receipt and outcome, and the receipt has the rest"
    with scenarios {
  with_world(w => {
    (address, description) = ("www.Shop.example/login?x=1", "A fake bank login.")
    reply = report(address, description: description)
    id = reply.text_at("id")
    expect reply.body == json.object().put("id", id).put("outcome", "in_progress").finish()

    (case, shown) = (w.complain([]), read_receipt(id))
    expect ["id", "outcome", "category", "url", "description", "reporter"].map(
      field => shown.text_at(field)
    ) == [id, "in_progress", "phishing", "https://{address}", description, "cert@bank.example"]
    expect shown.text_at("at") == w.sam.client.get("{case}/reports").text_at("items.0.at")
  })
}

// The contact of each report in a case, as this person sees them.
fn Person.contacts(self, case: Str) -> List<Text?> {
  listing = json.parse(@client.get("{case}/reports").body)
  listing.at("items").items().map(item => item.at("reporter").opt_text())
}

// Reports one page twice with the same contact, and once with none. Returns the receipts.
fn report_three_times() -> List<Text> {
  replies = [
    report("www.Shop.example/login?x=1"),
    report("shop.example/login"),
    report("shop.example/login", reporter: none),
  ]

  replies.map(reply => reply.text_at("id"))
}

test "reports about one page each have their own receipt, and share its outcome" with scenarios {
  with_world(w => {
    receipts = report_three_times()
    case = w.complain([])
    expect read_receipt(receipts[1]).text_at("url") == "https://shop.example/login"
    expect read_receipt(receipts[1]).text_at("reporter") == "cert@bank.example"
    expect not read_receipt(receipts[2]).contains("reporter")
    expect w.sam.contacts(case) == ["cert@bank.example", "cert@bank.example", none]

    w.block_at_once(case, [0])
    expect receipts.all(id => read_receipt(id).text_at("outcome") == "blocked")
  })
}

test "a reporter can follow what becomes of their report" with scenarios {
  with_world(w => {
    receipts = ["a", "b", "c"].map(page => "/reports/{report("shop.example/{page}").text_at("id")}")
    case = w.escalate([])
    expect w.sam.rule(case, "dismiss", [0]).status() == 200
    expect w.sam.rule(case, "confirm_fix", [1]).status() == 200
    expect receipts.map(path => anonymous().get(path).text_at("outcome"))
      == ["dismissed", "fixed", "in_progress"]

    expect w.sam.approve(case).status() == 200
    expect anonymous().get(receipts[2]).text_at("outcome") == "blocked"
    expect report("shop.example/c").text_at("outcome") == "blocked"
    expect w.sam.close(case).status() == 200
    expect anonymous().get(receipts[2]).text_at("outcome") == "closed"
    expect anonymous().get("/reports/unknown").status() == 404
  })
}

// ## Keeping receipts out of cursors

// The descriptions on each page of a case's reports, and the cursors between those pages.
fn Person.page_through(self, case: Str, limit: Int) -> (List<Text>, List<Text>) {
  var descriptions = List<Text>(), cursors = List<Text>()
  loop {
    page =
      json.parse(@client.get("{case}/reports?limit={limit}&from={cursors.last() else ""}").body)
    for item in page.at("items").items() { descriptions.push(item.at("description").text()) }
    cursors.push(page.at("next").opt_text() else return (descriptions, cursors))
  }
}

// Returns the receipt of a report about shop.example/a.
fn report_saying(description: Str) -> Text {
  report("shop.example/a", reporter: none, description: description).text_at("id")
}

test "paging through a case's reports shows each once, even if they came at the same moment"
    with scenarios {
  with_world(w => {
    sent = tasks.map_index(12, i => (report_saying("{i}"), "{i}"))
    limit = each(1, 5, 12)
    (descriptions, cursors) = w.rita.page_through(w.complain([]), limit)
    expect descriptions == sent.sorted().map(each => copy each.1) and cursors.size == 11 / limit
  })
}

test "a cursor neither holds a receipt nor helps to guess one" with scenarios {
  with_world(w => {
    receipts = ["a", "b", "c"].map(description => report_saying(description))
    case = w.complain([])
    reader = if each(false, true) { w.sam } else { w.rita }
    (_, cursors) = reader.page_through(case, 1)
    for shown in reader.reading_of(case) {
      expect not receipts.any(receipt => shown.contains(receipt[14..]))
    }

    expect cursors == receipts[..2].map(receipt => copy receipt[..14])
    for cursor in cursors {
      expect read_receipt(cursor).status() == 404 and erase_contact(cursor).status() == 404
    }

    // A right guess gets the first page, like any other text that isn't one of this list's cursors.
    first_page = reader.client.get("{case}/reports").body
    elsewhere = report("bakery.example/a").text_at("id")
    for from in [receipts[1][..15], receipts[1][..], receipts[1][..13], elsewhere[..14], "nope"] {
      expect reader.client.get("{case}/reports?from={from}").body == first_page
    }
  })
}

// ## Erasing a contact

const erased_contact = `,"reporter":"tip@example.org"`

// Returns the receipt of a report that has that contact.
fn tip_off(address: Str) -> Text { report(address, reporter: "tip@example.org").text_at("id") }

test "at every stage, erasing a contact changes nothing else that anyone sees" with scenarios {
  with_world(w => {
    id = tip_off("wiki.example/a")
    case = w.case_at(each(Progress.all))
    readers = [w.sam, w.rita, w.carl]
    before = readers.flat_map(reader => reader.reading_of(case)) + [read_receipt(id).body]
    expect before.count(shown => shown.contains(erased_contact)) == 2
    expect before.any(shown => shown.contains("cert@bank.example"))
    for _ in 0..2 {
      expect erase_contact(id).status() == 204
      power_loss()
      start([])
      expect readers.flat_map(reader => reader.reading_of(case)) + [read_receipt(id).body]
        == before.map(shown => shown.replace(erased_contact, ""))
    }
  })
}

test "erasing a contact leaves the same contact in another report, and can be repeated"
    with scenarios {
  with_world(w => {
    receipts = report_three_times()
    case = w.complain([])
    (receipt, reports) = (read_receipt(receipts[0]).body, w.sam.client.get("{case}/reports").body)
    deadline = w.sam.client.get(case).text_at("deadline")
    expect erase_contact(receipts[0]).status() == 204
    contact = `,"reporter":"cert@bank.example"`
    expect read_receipt(receipts[0]).body == receipt.replace(contact, "")
    expect w.sam.client.get("{case}/reports").body.replace(contact, "")
      == reports.replace(contact, "")
    expect w.sam.contacts(case) == [none, "cert@bank.example", none]
    expect w.rita.is_on_turn(case) and w.sam.client.get(case).text_at("deadline") == deadline
    expect w.sam.events(case) == []

    expect erase_contact(receipts[0]).status() == 204 and erase_contact(receipts[2]).status() == 204
    expect erase_contact("nope").status() == 404
    start([])
    expect not read_receipt(receipts[0]).contains("reporter")
    expect read_receipt(receipts[1]).text_at("reporter") == "cert@bank.example"
  })
}

test "a contact outlasts its case, and can still be erased" with scenarios {
  with_world(w => {
    receipts = report_three_times()
    case = w.complain([])
    w.block_at_once(case, [0])
    expect erase_contact(receipts[0]).status() == 204 and w.sam.close(case).status() == 200
    (shown, history) = (read_receipt(receipts[1]), w.sam.client.get("{case}/history").body)
    expect shown.text_at("outcome") == "closed" and shown.text_at("reporter") == "cert@bank.example"
    expect erase_contact(receipts[1]).status() == 204
    expect w.sam.contacts(case) == [none, none, none]
    expect w.sam.client.get("{case}/history").body == history
  })
}

test "erasing doesn't share the limit on reports" with scenarios {
  with_world(_ => {
    ids = List.filled_by(600, _ => tip_off("shop.example/a"))
    for id in ids { expect erase_contact(id).status() == 204 }
    expect erase_contact(ids[0]).status() == 204 and report("shop.example/a").status() == 429
  })
}

test "an erasure that can't be saved says so, and can be sent again" with scenarios {
  with_world(_ => {
    id = tip_off("shop.example/a")
    scenarios.set_disk_fault(:full)
    expect erase_contact(id).status() == 507 and read_receipt(id).contains("reporter")
    scenarios.set_disk_fault(:ok)
    wait(1m)
    expect erase_contact(id).status() == 204 and not read_receipt(id).contains("reporter")
  })
}

test "an erased contact leaves the data folder within a day, or at the next start" with scenarios {
  with_world(_ => {
    id = tip_off("shop.example/a")
    wait(each(1s, 7h, 30h))
    expect scenarios.count_files_containing("tip@example.org") > 0
    expect erase_contact(id).status() == 204
    if each(false, true) {
      wait(24h)
    } else {
      kill()
      start([])
    }

    expect scenarios.count_files_containing("tip@example.org") == 0
  })
}

// Adds so much that the store doesn't rewrite its files at a start by itself.
fn send_long_reports() {
  longest = "x".repeat(8_000)
  for _ in 0..3 {
    for _ in 0..500 {
      expect report("blog.example/a", "spam", none, longest).status() == 201
    }

    wait(1h, jumps: 1)
  }
}

test "an erased contact has left a large store by the first reply after a start" with scenarios {
  set_time_limit(120s)
  with_world(_ => {
    gone = report("shop.example/a", reporter: "gone@example.org").text_at("id")
    kept = report("shop.example/a", reporter: "kept@example.org").text_at("id")
    send_long_reports()
    expect erase_contact(gone).status() == 204
    if each(false, true) { kill() }
    start([])
    expect scenarios.count_files_containing("gone@example.org") == 0
    expect read_receipt(kept).text_at("reporter") == "kept@example.org"
  })
}

test "a start with no room to erase a contact from the files says so, and serves" with scenarios {
  set_time_limit(120s)
  with_world(_ => {
    id = tip_off("shop.example/a")
    if each(false, true) { send_long_reports() }
    expect erase_contact(id).status() == 204
    kill()
    scenarios.set_disk_fault(:full)
    since = scenarios.checkpoint()
    start([])
    expect since.was_logged("erased contacts may still be in it")
    expect read_receipt(id).status() == 200 and not read_receipt(id).contains("reporter")

    scenarios.set_disk_fault(:ok)
    wait(1m)
    expect report("shop.example/a").status() == 201
    start([])
    expect scenarios.count_files_containing("tip@example.org") == 0
  })
}

test "erasures that race with each other and with a report each take just their own contact"
    with scenarios {
  with_world(w => {
    ids = List.filled_by(3, _ => tip_off("shop.example/a"))
    statuses = simulate(only: [], () => tasks.map_index(4, i => {
      if i == 3 { return report("shop.example/a").status() }
      status = erase_contact(ids[i % 2]).status()
      expect not read_receipt(ids[i % 2]).contains("reporter")
      status
    }))

    expect statuses == [204, 204, 204, 201]
    expect w.sam.contacts(w.complain([])) == [none, none, "tip@example.org", "cert@bank.example"]
  })
}

test "whatever fails, a contact that's said to be erased stays erased" with scenarios {
  set_time_limit(120s)
  with_world(w => {
    id = tip_off("shop.example/a")
    case = w.complain(["shop.example/a"])

    // The second may find nothing left to erase, while the first is still being saved.
    replies = simulate(() => tasks.map_index(2, _ => erase_contact(id)))
    power_loss()
    start([])
    is_erased = not read_receipt(id).contains("reporter")
    if replies.any(reply => reply.end is :status(204)) { expect is_erased }
    left: Text? = if is_erased { none } else { "tip@example.org" }
    expect w.sam.contacts(case) == [left, "cert@bank.example"]
  })
}
