// How a ruling releases or narrows an emergency's blocks.
import server/scenarios { anonymous, wait }
import ./helpers { Reach, findings, places, read_receipt, refusal, report, with_world }

test "a ruling releases the emergency's blocks that have no location left" with scenarios {
  with_world(w => {
    case = w.complain(["blog.example/a", "blog.example/b", "shop.example/a", "blog.example/c"])
    w.block_at_once(case, [0, 1, 2])
    if each(false, true) { wait(98h) }
    ruling = each("dismiss", "confirm_fix")
    expect w.sam.rule(case, ruling, [0]).json_at("emergency.locations") == "[1,2]"
    expect w.blocks("released") == [] and not w.sam.events(case).has("emergency_released")

    // The blog still has an open location, but that wasn't chosen.
    expect w.sam.rule(case, ruling, [1]).json_at("emergency.locations") == "[2]"
    expect w.blocks("required") == ["shop.example/a"]
    expect w.transcript(w.sam, case).ends_with(`emergency_released by sam ["site blog.example"]`)

    expect not w.sam.rule(case, ruling, [2]).contains("emergency")
    expect w.blocks("required") == [] and w.status(case) != "closed"
  })
}

test "a site that's cleared isn't left under an emergency's block" with scenarios {
  with_world(w => {
    expect w.sam.client.patch("/nodes/{w.carls_account}", `{"can_block":true}`).status() == 200
    receipt = "/reports/{report("wiki.example/a").text_at("id")}"
    case = w.complain(["shop.example/a", "blog.example/a"])
    expect places(w.sam.approve_emergency(case, [0, 1, 2]), "blocks") == ["account of carl"]
    expect w.rita.answer(case, "fix", [1, 2]).json_at("emergency.locations") == "[0,1,2]"
    expect w.sam.rule(case, "uphold", [2]).json_at("emergency.locations") == "[0,1,2]"

    expect not w.sam.rule(case, "confirm_fix", [1]).contains("emergency")
    expect w.blocks("required") == []
    expect anonymous().get(receipt).text_at("outcome") == "in_progress"
  })
}

test "a site that a ruling has cleared is unrelated in the next emergency" with scenarios {
  with_world(w => {
    case = w.block_urgently(["wiki.example/a", "shop.example/b", "blog.example/c"], "malware")
    shown = w.sam.rule(case, "dismiss", [1])
    expect w.blocks("released") == ["account of rita"] and not shown.contains("emergency")
    expect findings(shown) == ["reported", "dismissed", "reported"]
    expect w.carl.client.get(case).status() == 200

    again = w.sam.read_emergency(case, [0, 2])
    expect again.json_at("unrelated_sites") == `["shop.example","bakery.example"]`
    expect not again.contains("approved_by")
    expect not w.sam.approve_emergency(case, [0, 2]).contains("emergency")
    expect w.sue.approve_emergency(case, [0, 2]).contains("emergency")
    expect w.blocks("required") == ["account of rita"]
  })
}

test "a site isn't left offline once its home page is cleared" with scenarios {
  with_world(w => {
    case = w.complain(["shop.example/", "shop.example/login"])
    until = w.sam.approve_emergency(case, [0, 1]).text_at("emergency.until")
    wait(each(1h, 98h))
    expect w.sue.rule(case, "dismiss", [0]).text_at("emergency.until") == until
    expect w.blocks("required") == ["shop.example/login"]
    expect w.transcript(w.sam, case).ends_with("""
      dismissed by sue [0] "I have looked at it."
      emergency_narrowed by sue ["path shop.example/login"]
      emergency_released by sue ["site shop.example"]
      """)
  })
}

test "a site's block narrows to its paths, and those narrow further, ruling by ruling"
    with scenarios {
  with_world(w => {
    pages = ["", "login", "forum", "forum/post7"]
    receipts = pages.map(page => report("shop.example/{page}").text_at("id"))
    case = w.complain([])
    seen = w.sam.read_emergency(case, [0, 1, 2, 3])
    blocked = w.sam.approve_emergency_as_read(case, [0, 1, 2, 3], seen)
    expect places(blocked, "blocks") == ["shop.example"]
    expect refusal(w.sam.approve_emergency_as_read(case, [0, 1, 2, 3], seen))
      == "409 stale_proposal"

    shown = w.sam.rule(case, "dismiss", [0])
    expect places(shown, "blocks") == ["shop.example/login", "shop.example/forum"]
    expect shown.json_at("emergency.locations") == "[1,2,3]"
    expect shown.text_at("emergency.until") == blocked.text_at("emergency.until")
    expect w.block_on("shop.example").status == "released"
    expect receipts.map(id => read_receipt(id).text_at("outcome"))
      == ["dismissed", "blocked", "blocked", "blocked"]

    login = w.block_on("shop.example/login")
    expect places(w.sam.rule(case, "confirm_fix", [2]), "blocks")
      == ["shop.example/login", "shop.example/forum/post7"]
    expect w.block_on("shop.example/login") == login
    expect places(w.sam.rule(case, "dismiss", [3]), "blocks") == ["shop.example/login"]
    expect w.transcript(w.carl, case) == """
      emergency_blocked [0,1,2,3] ["site shop.example"] "It can't wait."
      dismissed [0] "I have looked at it."
      emergency_narrowed ["path shop.example/login","path shop.example/forum"]
      emergency_released ["site shop.example"]
      fix_confirmed [2] "I have looked at it."
      emergency_narrowed ["path shop.example/forum/post7"]
      emergency_released ["path shop.example/forum"]
      dismissed [3] "I have looked at it."
      emergency_released ["path shop.example/forum/post7"]
      """
  })
}

test "a site's block narrows once its paths can be blocked, but only when a page is cleared"
    with scenarios {
  with_world(w => {
    w.sam.set_reach(w.shop, :whole_site)
    case = w.block_urgently(["shop.example/a", "shop.example/b"])
    expect w.blocks("required") == ["shop.example"]
    w.sam.set_reach(w.shop, :paths)

    expect w.rita.answer(case, "contest", [0]).status() == 200
    expect places(w.sam.rule(case, "uphold", [0]), "blocks") == ["shop.example"]
    expect w.blocks("required") == ["shop.example"] and w.sam.events(case).last() == "upheld"

    expect places(w.sam.rule(case, "dismiss", [0]), "blocks") == ["shop.example/b"]
    expect w.sam.events(case).last_items(3)
      == ["dismissed", "emergency_narrowed", "emergency_released"]
    expect w.sam.close(case).status() == 200
  })
}

test "a site's block stays whole if its paths can no longer be blocked" with scenarios {
  with_world(w => {
    expect w.sam.lift(w.block_urgently(["shop.example/"], "malware")).status() == 200
    case = w.block_urgently(["shop.example/", "shop.example/a"], "illegal_content")
    expect w.block_on("shop.example").status == "required"
    expect w.sam.client.patch("/nodes/{w.shop}", `{"can_block_paths":false}`).status() == 200
    shown = w.sam.rule(case, "dismiss", [0])
    expect places(shown, "blocks") == ["shop.example"]
    expect shown.json_at("emergency.locations") == "[1]"
    expect w.transcript(w.carl, case).ends_with(`dismissed [0] "I have looked at it."`)
  })
}

// ## A plain model of rulings under an emergency

table ShopPage | address: Str {
  home         | "shop.example"
  a            | "shop.example/a"
  a_b          | "shop.example/a/b"
  a_b_c        | "shop.example/a/b/c"
  a_d          | "shop.example/a/d"
  ab           | "shop.example/ab"
}

type ShopPages = List<ShopPage> where 1 <= it.size <= 3

// Staff set what the shop's narrowest block is, and then clear these pages.
data Clearing { reach: Reach, pages: ShopPages }
type Clearings = List<Clearing> where 1 <= it.size <= 5

fn is_within(address: Str, block: Str) -> Bool { "{address}/".starts_with("{block}/") }

fn proposed_for(pages: [Text], reach: Reach) -> List<Text> {
  match reach {
    :paths => pages.filter(page => pages.all(other => other == page or not is_within(page, other)))
    :whole_site => ["shop.example"]
    :nothing => ["account of rita"]
  }
}

// What takes this block's place when the emergency's pages go from `before` to `after`.
fn after_clearing(block: Str, before: [Text], after: [Text], reach: Reach) -> List<Text> {
  left = after.filter(page => is_within(page, block))
  if left.is_empty() { return [] }
  if left.size == before.count(page => is_within(page, block)) { return [block] }
  proposed = proposed_for(left, reach)
  if proposed.all(new => is_within(new, block)) { proposed } else { [block] }
}

test "after each ruling, an emergency blocks no more than it has to, and nothing new" (
  left_out: ShopPage,
  began_with_paths: Bool,
  elsewhere: ShopPage,
  clearings: Clearings,
) with scenarios {
  set_time_limit(120s)
  with_world(w => {
    other_case = w.complain([elsewhere.address], "malware")
    w.block_at_once(other_case, [0])

    case = w.complain(ShopPage.all.map(page => page.address))
    first_reach: Reach = if began_with_paths { :paths } else { :whole_site }
    w.sam.set_reach(w.shop, first_reach)
    chosen = ShopPage.all.filter(page => page != left_out)
    until = w.sam.approve_emergency(case, chosen.map(page => Int(page))).text_at("emergency.until")
    var open = Set.of(ShopPage.all), pages = chosen.map(page => copy page.address)
    var blocks = proposed_for(pages, first_reach)
    for Clearing { reach, pages: wanted } in clearings {
      cleared = wanted.filter(page => open.has(page))
      if cleared.is_empty() { continue }
      w.sam.set_reach(w.shop, reach)
      (was_required, entries) = (w.blocks("required"), w.carl.events(case).size)
      shown = w.sue.rule(case, "dismiss", cleared.map(page => Int(page)))

      // No page goes offline, and the other case keeps its block.
      required = w.blocks("required")
      expect required.all(block => was_required.any(earlier => is_within(block, earlier)))
      expect required.has(elsewhere.address)

      open.retain(page => not cleared.has(page))
      left = pages.filter(address => not cleared.any(page => page.address == address))
      next = blocks.flat_map(block => after_clearing(block, pages, left, reach))
      expect places(shown, "blocks") == next
      expect Set.of(required) == Set.of(next + [copy elsewhere.address])
      if not next.is_empty() { expect shown.text_at("emergency.until") == until }

      var events: List<Text> = ["dismissed"]
      if next.any(block => not blocks.has(block)) { events.push("emergency_narrowed") }
      if blocks.any(block => not next.has(block)) { events.push("emergency_released") }
      expect w.carl.events(case)[entries..] == events
      (pages, blocks) = (left, next)
    }
  })
}
