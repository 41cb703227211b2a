// How blocks are shared, released and restored.
import tasks
import server/scenarios { power_loss, start, wait }
import ./helpers { Approver, new_world, places, refusal, with_short_turns, with_world }

test "a block that two cases require outlasts the first to close" with scenarios {
  with_world(w => {
    cases = [w.block(["blog.example/a"]), w.block(["blog.example/b"], "spam")]
    first = each(0, 1)
    expect w.carl.close(cases[first]).status() == 403
    expect w.sam.close(cases[first]).text_at("status") == "closed"
    expect refusal(w.sam.close(cases[first])) == "409 wrong_status"
    expect w.blocks("required") == ["blog.example"] and w.blocks("released") == []
    expect refusal(w.sam.restore(w.blog)) == "409 still_required"

    expect w.sam.close(cases[1 - first]).status() == 200
    expect w.blocks("required") == [] and w.blocks("released") == ["blog.example"]
    expect w.sam.restore(w.blog).int_at("still_covered_by.size") == 0
    expect w.sam.restore(w.blog).status() == 404
    for case in cases {
      expect w.carl.events(case).last_items(2) == ["closed", "restored"]
    }
  })
}

test "lifting a wide block leaves a narrow one inside it" with scenarios {
  with_world(w => {
    wide = w.block(["wiki.example/a"])
    _ = w.block(["shop.example/a"])
    expect w.sam.close(wide).status() == 200
    expect w.sam.restore(w.ritas_account).status() == 200
    expect w.blocks("required") == ["shop.example/a"]
  })
}

test "lifting a narrow block says what still covers it" with scenarios {
  with_world(w => {
    narrow = w.block(["shop.example/a/b"])
    _ = w.block(["shop.example/a"])
    _ = w.block(["wiki.example/a"])
    expect w.sam.close(narrow).status() == 200
    restored = w.sam.restore(w.shop, "/a/b")
    expect places(restored, "still_covered_by", ".block") == ["account of rita", "shop.example/a"]
  })
}

test "a released block can be required again before it's lifted" with scenarios {
  with_world(w => {
    expect w.sam.close(w.block(["blog.example/a"])).status() == 200
    since = w.sam.client.get("/blocks").text_at("items.0.since")
    _ = w.block(["blog.example/a"])
    expect refusal(w.sam.restore(w.blog)) == "409 still_required"
    expect w.sam.client.get("/blocks").text_at("items.0.since") == since
  })
}

test "paging through the blocks of one status misses none" with scenarios {
  with_world(w => {
    expect w.sam.close(w.block(["shop.example/b", "shop.example/d"])).status() == 200
    _ = w.block(["shop.example/a", "shop.example/c", "shop.example/d", "shop.example/e"])
    for (status, paths) in [("required", "/a /c /d /e"), ("released", "/b")] {
      var listed = List<Text>(), from = ""
      loop {
        page = w.sam.client.get("/blocks?status={status}&limit=1&from={from}")
        listed.push(page.text_at("items.0.block.path"))
        if page.json_at("next") == "null" { break }
        from = page.text_at("next")
      }

      expect listed.join(" ") == paths
    }
  })
}

test "the longest path can be blocked and restored, and a longer one isn't found" with scenarios {
  with_world(w => {
    expect w.sam.close(w.block(["shop.example/{"\"".repeat(2_027)}"])).status() == 200
    expect w.sam.restore(w.shop, "/{"a".repeat(60_000)}").status() == 404
    expect w.sam.restore(w.shop, "/{"%22".repeat(2_027)}").status() == 200
  })
}

test "someone outside the chain sees the block over their account, but not its case"
    with scenarios {
  with_world(w => {
    case = w.block(["wiki.example/a"])
    over = w.bea.client.get("/nodes/{w.bakery}/blocks")
    expect "/cases/{over.text_at("items.0.required_by.0")}" == case
    expect not over.contains("wiki.example") and w.bea.client.get(case).status() == 404
    expect w.bea.client.get("/blocks").status() == 403
  })
}

// ## Races and failures

test "a block survives its restoration racing with another case's approval" with scenarios {
  with_world(w => {
    expect w.sam.close(w.block(["blog.example/a"])).status() == 200
    case = w.escalate(["blog.example/b"])
    seen = w.proposal(case)
    _ = simulate(only: [], () => tasks.map_index(2, i => {
      if i == 0 { w.sue.approve_as_read(case, seen) } else { w.sam.restore(w.blog) }
    }))

    expect w.blocks("required") == ["blog.example"]
  })
}

// This runs many times, each with a different crash, power loss or disk fault.
test "whatever fails, a case, its blocks and its history agree" with scenarios {
  set_time_limit(120s)
  with_world(w => {
    closing = w.block(["blog.example/a"])
    approving = w.escalate(["blog.example/b", "shop.example/b"])
    seen = w.proposal(approving)
    replies = simulate(() => tasks.map_index(2, i => {
      if i == 0 { w.sue.approve_as_read(approving, seen) } else { w.sam.close(closing) }
    }))

    (is_approved, is_closed) = (w.status(approving) == "blocked", w.status(closing) == "closed")
    if replies[0].end is :status(200) { expect is_approved }
    if replies[1].end is :status(200) { expect is_closed }
    expect w.blocks("required").has("shop.example/b") == is_approved
    expect w.blocks("required").has("blog.example") == (is_approved or not is_closed)
    expect w.sam.events(approving).has("blocked") == is_approved
    expect w.sam.events(closing).has("closed") == is_closed
  })
}

// ## A plain model of approvals, blocks and appeals

// Each page with the block that the tree in helpers.tests allows for it.
table Page | address: Str       | block: Str        | hits_others: Bool {
  shop     | "shop.example/a"   | "shop.example/a"  | false
  blog_a   | "blog.example/a"   | "blog.example"    | false
  blog_b   | "blog.example/b"   | "blog.example"    | false
  wiki     | "wiki.example/a"   | "account of rita" | true
  bakery   | "bakery.example/a" | "account of rita" | true
}

type Action = approve(Page, Approver) | close(Page) | reopen(Page) | restore(Page) | lose_power
type Actions = List<Action> where it.size <= 24

data ModelCase { path: Text, status: Text = "proposed", first: Approver? = none }

test "approvals, blocks and appeals agree with a plain model" (actions: Actions) with scenarios {
  set_time_limit(120s)
  with_short_turns(() => {
    w = new_world()
    var model = List<ModelCase>(), in_place = Set<Text>()
    for page in Page.all {
      model.push(ModelCase { path: w.complain([page.address]) })
      wait(63m)
    }

    for action in actions {
      match action {
        :approve(page, who) => {
          edit case = model[Int(page)]
          is_taken = case.status == "proposed" and case.first != who
          person = if who is :sam { w.sam } else { w.sue }
          if case.status == "proposed" {
            expect person.approve(case.path).status() == if is_taken { 200 } else { 409 }
          } else {
            expect w.proposal(case.path).status() == 409
          }

          if is_taken and page.hits_others and case.first is none {
            case.first = who
          } else if is_taken {
            case.status = "blocked"
            in_place.add(page.block)
          }
        }
        :close(page) => {
          edit case = model[Int(page)]
          expect w.sam.close(case.path).status() == if case.status == "closed" { 409 } else { 200 }
          case.status = "closed"
        }
        :reopen(page) => {
          edit case = model[Int(page)]
          appeal = w.rita.appeal(case.path)
          expect appeal.status() == if case.status == "blocked" { 201 } else { 409 }
          if case.status == "blocked" {
            expect w.sue.decide(appeal, "reopened").status() == 200
            case = ModelCase { path: case.path }
          }
        }
        :restore(page) => {
          reply = match page {
            :shop => w.sam.restore(w.shop, "/a")
            :blog_a | :blog_b => w.sam.restore(w.blog)
            :wiki | :bakery => w.sam.restore(w.ritas_account)
          }

          if required_by(model).has(page.block) {
            expect reply.status() == 409
          } else {
            expect reply.status() == if in_place.has(page.block) { 200 } else { 404 }
            in_place.retain(block => block != page.block)
          }
        }
        :lose_power => {
          power_loss()
          start([])
        }
      }

      expect Set.of(w.blocks("required")) == required_by(model)
      expect Set.of(w.blocks("released")) == in_place.difference(required_by(model))
    }

    for case in model { expect w.status(case.path) == case.status }
  })
}

fn required_by(model: [ModelCase]) -> Set<Text> {
  var required = Set<Text>()
  for page in Page.all {
    if model[Int(page)].status == "blocked" { required.add(page.block) }
  }

  required
}
