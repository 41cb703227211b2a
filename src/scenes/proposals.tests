// What a proposal blocks, and whose approval that takes.
import json
import tasks
import server/scenarios { power_loss, start, wait }
import ./helpers {
  World, log_in, new_world, places, refusal, set_staff, with_short_turns, with_world,
}

test "the proposal takes a path where it can, and compares the wider blocks" with scenarios {
  with_world(w => {
    proposal = w.proposal(w.escalate(["shop.example/a/b", "blog.example/c"]))
    expect places(proposal, "blocks") == ["shop.example/a/b", "blog.example"]
    expect proposal.int_at("unrelated_sites.size") == 0 and proposal.int_at("approvers_needed") == 1
    expect places(proposal, "candidates", ".block")
      == ["shop.example/a/b", "shop.example", "blog.example", "account of rita", "server"]
    expect proposal.int_at("candidates.3.unrelated_sites") == 2
    expect proposal.int_at("candidates.3.locations_covered") == 2
    expect List.filled_by(5, i => proposal.int_at("candidates.{i}.locations_covered"))
      == [1, 1, 1, 2, 2]
    expect List.filled_by(5, i => proposal.int_at("candidates.{i}.unrelated_sites"))
      == [0, 0, 0, 2, 2]
  })
}

test "a proposal widens to the nearest available block, and narrows with its case" with scenarios {
  with_world(w => {
    case = w.escalate(["shop.example/a", "wiki.example/b"])
    wide = w.proposal(case)
    expect wide.int_at("blocks.size") == 1 and wide.text_at("blocks.0.node") == w.ritas_account
    expect wide.json_at("unrelated_sites") == `["blog.example","bakery.example"]`
    expect wide.int_at("approvers_needed") == 2

    expect w.sam.rule(case, "dismiss", [1]).status() == 200
    expect places(w.proposal(case), "blocks") == ["shop.example/a"]
  })
}

test "a proposal follows the blocks that are available" with scenarios {
  with_world(w => {
    case = w.escalate(["wiki.example/a"])
    account = "/nodes/{w.carls_account}"
    expect w.carl.client.patch(account, `{"can_block":true}`).status() == 403
    expect w.sam.client.patch(account, `{"can_block":true}`).text_at("holder") == w.carl.id
    expect w.proposal(case).json_at("unrelated_sites") == `["shop.example","blog.example"]`

    expect w.sam.client.patch("/nodes/{w.ritas_account}", `{"can_block":false}`).status() == 200
    expect w.sam.client.patch(account, `{"can_block":false}`).status() == 200
    expect places(w.proposal(case), "blocks") == ["server"]
  })
}

test "a site that another case has blocked is still unrelated" with scenarios {
  with_world(w => {
    _ = w.block(["bakery.example/a"])
    case = w.escalate(["wiki.example/a", "shop.example/a", "blog.example/a"])
    expect w.proposal(case).json_at("unrelated_sites") == `["bakery.example"]`
  })
}

test "a proposal is for staff, and only once time has run out" with scenarios {
  with_world(w => {
    case = w.complain(["shop.example/a"])
    expect refusal(w.proposal(case)) == "409 wrong_status"
    wait(98h)
    expect w.rita.client.get("{case}/proposal").status() == 403
  })
}

// ## Approvals

test "one approver blocks what affects no unrelated site" with scenarios {
  with_world(w => {
    case = w.escalate(["shop.example/a", "blog.example/b"])
    proposal = w.proposal(case)
    expect w.rita.approve_as_read(case, proposal).status() == 403
    expect w.sam.approve(case).text_at("status") == "blocked"
    expect places(w.carl.client.get(case), "blocks") == ["shop.example/a", "blog.example"]
    expect w.carl.client.get("{case}/history").contains("path shop.example/a")
    expect refusal(w.sue.approve_as_read(case, proposal)) == "409 wrong_status"
    expect refusal(w.sam.rule(case, "dismiss", [0])) == "409 wrong_status"
  })
}

test "an unrelated site takes a second approver" with scenarios {
  with_world(w => {
    case = w.escalate(["wiki.example/a"])
    expect w.sam.approve(case).text_at("status") == "proposed"
    expect w.proposal(case).text_at("approved_by") == w.sam.id
    expect refusal(log_in("sam").approve(case)) == "409 same_approver"
    expect w.sue.approve(case).text_at("status") == "blocked"
  })
}

test "an approval doesn't cover a site that was added after the proposal was read" with scenarios {
  with_world(w => {
    case = w.escalate(["wiki.example/a"])
    seen = w.proposal(case)
    expect w.sam.approve_as_read(case, seen).status() == 200
    _ = w.sam.add_site(w.beas_account, "cafe.example", :paths)
    expect refusal(w.sue.approve_as_read(case, seen)) == "409 stale_proposal"
    expect w.sue.approve(case).text_at("status") == "proposed"
    expect w.sam.approve(case).text_at("status") == "blocked"

    expect refusal(w.sam.post_site(w.beas_account, "bar.example", :paths)) == "409 under_block"
  })
}

test "an approval doesn't count for other locations, even under the same block" with scenarios {
  with_world(w => {
    case = w.escalate(["wiki.example/a", "wiki.example/b"])
    seen = w.proposal(case)
    expect w.sam.approve_as_read(case, seen).status() == 200
    expect w.sam.rule(case, "dismiss", [1]).status() == 200
    expect w.proposal(case).json_at("blocks") == seen.json_at("blocks")
    expect refusal(w.sue.approve_as_read(case, seen)) == "409 stale_proposal"
    expect w.sue.approve(case).text_at("status") == "proposed"
  })
}

test "an approval counts again once the proposal is what it was" with scenarios {
  with_world(w => {
    case = w.escalate(["wiki.example/a"])
    expect w.sam.approve(case).status() == 200
    account = "/nodes/{w.carls_account}"
    expect w.sam.client.patch(account, `{"can_block":true}`).status() == 200
    expect not w.proposal(case).contains("approved_by")
    expect w.sam.client.patch(account, `{"can_block":false}`).status() == 200
    expect w.sue.approve(case).text_at("status") == "blocked"
  })
}

test "an approval doesn't outlast its giver's place on the staff" with scenarios {
  with_world(w => {
    case = w.escalate(["wiki.example/a"])
    expect w.sue.approve(case).status() == 200
    expect set_staff(log_in("admin"), w.sue, false).status() == 204
    expect w.sam.approve(case).text_at("status") == "proposed"
  })
}

// ## Removed sites

test "removing the unrelated sites doesn't get round the second approver" with scenarios {
  with_world(w => {
    World { sam, sue, .. } = w
    sams_site = sue.add_site(sue.add_account(w.ritas_account, sam, true), "sam.example", :paths)
    for site in [w.shop, w.blog] { expect sue.remove(site).status() == 204 }  // These never count.
    case = sue.complain(["wiki.example/login"])
    wait(98h)
    first = sam.client.get("{case}/proposal")
    expect first.int_at("blocks.size") == 1 and first.text_at("blocks.0.node") == w.ritas_account
    expect first.json_at("unrelated_sites") == `["bakery.example","sam.example"]`
    expect first.int_at("approvers_needed") == 2
    expect sam.approve(case).text_at("status") == "proposed"

    for node in [w.bakery, w.beas_account, sams_site] { expect sam.remove(node).status() == 204 }
    second = sam.client.get("{case}/proposal")
    expect second.int_at("approvers_needed") == 2 and not second.contains("approved_by")
    expect second.json_at("blocks") == first.json_at("blocks")
    expect second.json_at("unrelated_sites") == "[]" and first.json_at("removed_sites") == "[]"
    expect second.json_at("removed_sites") == `["bakery.example","sam.example"]`
    expect second.text_at("fingerprint") != first.text_at("fingerprint")
    expect sam.approve(case).text_at("status") == "proposed"
    expect refusal(sam.approve(case)) == "409 same_approver"
    expect sue.approve(case).text_at("status") == "blocked"

    // Sam's account is under the block, though it's now empty.
    appeal = sam.appeal(case)
    expect appeal.status() == 201 and refusal(sam.decide(appeal, "overturned")) == "403 own_case"
    expect sue.decide(appeal, "denied").status() == 200
  })
}

test "a first approval lapses if a site is added and then removed" with scenarios {
  with_world(w => {
    case = w.escalate(["wiki.example/a"])
    seen = w.proposal(case)
    expect w.sam.approve_as_read(case, seen).status() == 200
    expect w.sam.remove(w.sam.add_site(w.beas_account, "cafe.example", :paths)).status() == 204
    expect w.proposal(case).json_at("unrelated_sites") == seen.json_at("unrelated_sites")
    expect refusal(w.sue.approve_as_read(case, seen)) == "409 stale_proposal"
    expect w.sue.approve(case).text_at("status") == "proposed"
  })
}

test "a removed site counts only under the blocks, which still go by today's tree" with scenarios {
  with_world(w => {
    elsewhere = w.sam.add_account(w.sam.add_server("web-2"), w.rita, true)
    far = w.sam.add_site(elsewhere, "far.example", :paths)
    case = w.complain(["wiki.example/a", "shop.example/a"])
    for site in [far, w.blog, w.bakery] { expect w.sam.remove(site).status() == 204 }
    wait(98h)
    wide = w.proposal(case)
    expect wide.json_at("removed_sites") == `["bakery.example","blog.example"]`
    expect wide.int_at("candidates.{wide.int_at("candidates.size") - 1}.unrelated_sites") == 0

    expect w.sam.client.patch("/nodes/{w.carls_account}", `{"can_block":true}`).status() == 200
    expect w.proposal(case).json_at("removed_sites") == `["blog.example"]`
    expect w.sam.rule(case, "dismiss", [0]).status() == 200
    expect w.proposal(case).json_at("removed_sites") == "[]"
    expect w.sam.approve(case).text_at("status") == "blocked"
  })
}

test "a site that's removed while its case is blocked counts once that's reopened" with scenarios {
  with_world(w => {
    case = w.block(["wiki.example/a"])
    on_record = w.sam.reading_of(case)
    for site in [w.shop, w.blog, w.bakery] { expect w.sam.remove(site).status() == 204 }
    expect w.sam.reading_of(case) == on_record and w.blocks("required") == ["account of rita"]

    expect w.sue.decide(w.carl.appeal(case), "reopened").status() == 200
    expect w.proposal(case).int_at("removed_sites.size") == 3
    expect w.sam.approve(case).text_at("status") == "proposed"
  })
}

// The domains that come and go, in alphabetical order.
table Neighbor | domain: Str {
  a            | "a-z.example"
  b            | "a.example"
  c            | "cafe.example"
}

// `move` removes the site if it's there, and otherwise adds it, in or outside Rita's account.
type TreeStep = move(Neighbor, Bool) | restart
type TreeSteps = List<TreeStep> where it.size <= 8

test "removed sites agree with a plain model" (early: TreeSteps, late: TreeSteps) with scenarios {
  set_time_limit(120s)
  with_short_turns(() => {
    w = new_world()
    for site in [w.shop, w.blog, w.bakery] { expect w.sam.remove(site).status() == 204 }
    outside = w.sam.add_account(w.server, w.bea, true)
    var hosted = Map<Neighbor, (Text, Bool)>(), removed = Set<Neighbor>(), case = ""
    for neighbor in Neighbor.all {
      hosted[neighbor] = (w.sam.add_site(w.beas_account, neighbor.domain, :paths), true)
    }

    for is_open, steps in [early, late] {
      if is_open == 1 { case = w.complain(["wiki.example/a"]) }
      for step in steps {
        :move(neighbor, goes_inside) = step else {
          power_loss()
          start([])
          continue
        }

        if hosted.swap_remove(neighbor) is some((site, was_inside)) {
          expect w.sam.remove(site).status() == 204
          if is_open == 1 and was_inside { removed.add(neighbor) }
        } else {
          account = if goes_inside { w.beas_account } else { outside }
          hosted[neighbor] = (w.sam.add_site(account, neighbor.domain, :paths), goes_inside)
        }
      }
    }

    wait(63m)
    shown = w.proposal(case)
    domains = Neighbor.all.filter(neighbor => removed.has(neighbor)).map(gone => gone.domain)
    expect shown.json_at("removed_sites") == json.encode(domains)
    still_inside = hosted.count((_, site) => site.1)
    expect shown.int_at("unrelated_sites.size") == still_inside
    expect w.sam.approve(case).text_at("status")
      == if still_inside + removed.size == 0 { "blocked" } else { "proposed" }
  })
}

// ## Races

// With `only: []` there are no faults, and just the order of the server's tasks changes.
test "one person can't give both approvals by sending them at once" with scenarios {
  with_world(w => {
    case = w.escalate(["wiki.example/a"])
    seen = w.proposal(case)
    statuses =
      simulate(only: [], () => tasks.map_index(2, _ => w.sam.approve_as_read(case, seen).status()))
    expect statuses.sorted() == [200, 409] and w.status(case) == "proposed"
  })
}

test "a site that's added during the last approval isn't blocked unseen" with scenarios {
  with_world(w => {
    case = w.escalate(["wiki.example/a"])
    seen = w.proposal(case)
    expect w.sam.approve_as_read(case, seen).status() == 200
    statuses = simulate(only: [], () => tasks.map_index(2, i => {
      if i == 0 { return w.sue.approve_as_read(case, seen).status() }
      w.sam.post_site(w.beas_account, "cafe.example", :paths).status()
    }))

    expect statuses == [200, 409] or statuses == [409, 201]
  })
}

test "a site that's removed during a lone approval doesn't let it through" with scenarios {
  with_world(w => {
    case = w.escalate(["wiki.example/a", "shop.example/a", "blog.example/a"])
    _ = simulate(only: [], () => tasks.map_index(2, i => {
      if i == 0 { w.sam.approve(case) } else { w.sam.remove(w.bakery) }
    }))

    expect w.status(case) == "proposed" and w.proposal(case).int_at("approvers_needed") == 2
  })
}
