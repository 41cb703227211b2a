// These tests run the real server on a simulated network, disk and clock.
import json
import tasks
import time
import server/scenarios { Reply, kill, power_loss, start, wait }
import ./scenes/helpers { Approver, World, log_in, new_world, places, refusal, sign_up, with_world }

// ## Emergencies

test "whatever takes over from an emergency releases only the blocks that it doesn't share"
    with scenarios {
  with_world(w => {
    case = w.complain(["shop.example/a/b", "blog.example/c", "shop.example/a"])
    w.block_at_once(case, [0, 1])
    blog = w.sam.client.get("/nodes/{w.blog}/blocks").body
    if each(false, true) {
      wait(1h)
      w.block_at_once(case, [1, 2])
    } else {
      expect w.block([]) == case and not w.sam.client.get(case).contains("emergency")
    }

    expect w.blocks("required") == ["shop.example/a", "blog.example"]
    expect w.blocks("released") == ["shop.example/a/b"]
    expect w.sam.client.get("/nodes/{w.blog}/blocks").body == blog
    expect w.transcript(w.sam, case)
      .ends_with(`emergency_released by sam ["path shop.example/a/b"]`)
  })
}

test "a block that goes from an emergency to the ordinary proposal is never released"
    with scenarios {
  with_world(w => {
    sam = w.sam
    expect sam.set_holder(w.server, w.sue).status() == 200
    case = w.complain(["shop.example/pay", "shop.example/bank", "shop.example/menu"])
    w.block_at_once(case, [0, 1])
    block = w.block_on("shop.example/pay")
    expect sam.rule(case, "confirm_fix", [1]).json_at("emergency.locations") == "[0]"
    expect w.blocks("released") == ["shop.example/bank"]
    expect w.blocks("required") == ["shop.example/pay"]
    expect sam.history(case).last()?.blocks == ["path shop.example/bank"]
    expect sam.events(case).count(event => event == "emergency_released") == 1
    expect refusal(sam.read_emergency(case, [1])) == "409 wrong_finding"
    early = sam.read_emergency(case, [0])

    for turn in [49h, 48h, 48h] { wait(turn + 1s) }  // One long wait would end each turn late.
    expect w.status(case) == "proposed" and w.blocks("required") == ["shop.example/pay"]
    expect refusal(sam.read_emergency(case, [0])) == "409 wrong_status"
    expect sam.rule(case, "dismiss", [2]).status() == 200
    expect places(w.proposal(case), "blocks") == ["shop.example/pay"]
    expect refusal(sam.approve_as_read(case, early)) == "409 stale_proposal"
    blocked = sam.approve(case)
    expect blocked.text_at("status") == "blocked" and not blocked.contains("emergency")

    wait(24h)  // This is past the emergency's `until`.
    expect sam.events(case).count(event => event == "emergency_released") == 1
    expect w.block_on("shop.example/pay") == block
  })
}

// The time from the case's latest entry to the end of its emergency.
fn World.time_given(self, case: Str) -> Duration? {
  latest = try @sam.history(case).last()?.at
  until = try time.parse(@sam.client.get(case).text_at("emergency.until"))
  until - latest
}

test "a renewal gives an emergency a full week from its last approval" with scenarios {
  with_world(w => {
    expect w.sam.set_holder(w.server, sign_up("uwe")).status() == 200  // for a third turn
    case = w.block_urgently(["wiki.example/a"], "malware")
    expect w.time_given(case) == 168h
    until = w.sam.client.get(case).text_at("emergency.until")
    wait(100h)
    expect w.carl.is_on_turn(case)
    expect w.sam.approve_emergency(case, [0]).text_at("emergency.until") == until
    expect w.sue.approve_emergency(case, [0]).status() == 200 and w.time_given(case) == 168h
    wait(69h)
    expect w.status(case) == "proposed" and w.blocks("required") == ["account of rita"]

    kill()
    wait(100h)
    start([])
    expect w.blocks("released") == ["account of rita"]
    expect w.sam.events(case).last() == "emergency_released" and w.status(case) == "proposed"
    expect w.sam.restore(w.ritas_account).status() == 200
  })
}

test "an emergency outlasts a restart, and ends when its case closes" with scenarios {
  with_world(w => {
    (address, place) =
      each(("shop.example/a", "shop.example/a"), ("wiki.example", "account of rita"))
    case = w.block_urgently([address])
    expect w.time_given(case) == 168h
    until = w.sam.client.get(case).text_at("emergency.until")
    start([])
    expect w.block_on(place).status == "required"
    expect w.sam.client.get(case).text_at("emergency.until") == until
    expect w.sam.close(case).status() == 200 and w.block_on(place).status == "released"
  })
}

test "an emergency outlasts the turns, and ends when its time is up" with scenarios {
  with_world(w => {
    case = w.complain(["blog.example/a"])
    w.block_at_once(case, [0])
    wait(167h + 59m)
    expect w.status(case) == "proposed" and w.blocks("required") == ["blog.example"]
    wait(1m + 1s)
    expect w.blocks("released") == ["blog.example"] and w.status(case) == "proposed"
    expect w.transcript(w.sam, case).ends_with(`emergency_released ["site blog.example"]`)
    expect w.sam.restore(w.blog).status() == 200
  })
}

test "an emergency keeps the length that it began with, even while a ruling is owed"
    with scenarios {
  with_world(w => {
    start(["EMERGENCY_LENGTH=2h"])
    case = w.complain(["blog.example/a"])
    expect w.rita.answer(case, "contest", [0]).status() == 200
    w.block_at_once(case, [0])
    start(["EMERGENCY_LENGTH=1h"])
    wait(119m)
    expect w.blocks("required") == ["blog.example"]
    wait(2m)
    expect w.blocks("required") == [] and w.status(case) == "awaiting_ruling"
  })
}

test "emergencies that ran out during an outage are over by the first request" with scenarios {
  with_world(w => {
    for i in 0..20 {
      case = w.complain(["shop.example/{i}"])
      w.block_at_once(case, [0])
      expect w.rita.pass(case).status() == 200
    }

    kill()
    wait(169h)
    start([])
    expect w.blocks("required") == []
  })
}

test "lifting an emergency releases only its own hold on a block" with scenarios {
  with_world(w => {
    _ = w.block(["blog.example/a"], "spam")
    case = w.complain(["blog.example/b", "shop.example/b"])
    expect refusal(w.sam.lift(case)) == "409 no_emergency"
    w.block_at_once(case, [0, 1])
    expect w.rita.lift(case).status() == 403
    lifted = w.sue.lift(case)
    expect lifted.text_at("status") == "escalating" and not lifted.contains("emergency")
    expect w.blocks("required") == ["blog.example"] and w.blocks("released") == ["shop.example/b"]
    expect w.transcript(w.sam, case).ends_with(
      `emergency_released by sue ["site blog.example","path shop.example/b"] "It was a mistake."`
    )
  })
}

test "lifting an emergency leaves a block that another emergency requires" with scenarios {
  with_world(w => {
    phishing = w.block_urgently(["shop.example/pay"])
    malware = w.block_urgently(["shop.example/pay"], "malware")
    expect w.sam.lift(malware).status() == 200
    expect w.block_on("shop.example/pay").required_by.map(id => "/cases/{id}") == [phishing]
    expect refusal(w.sam.restore(w.shop, "/pay")) == "409 still_required"
    expect refusal(w.sam.lift(malware)) == "409 no_emergency"
  })
}

test "a lift withdraws an emergency's first approval, unless it's refused" with scenarios {
  with_world(w => {
    case = w.complain(["wiki.example/a", "blog.example/a"])
    expect w.sam.approve_emergency(case, [0]).status() == 200
    expect refusal(w.sue.lift(case)) == "409 no_emergency"
    expect w.sam.read_emergency(case, [0]).text_at("approved_by") == w.sam.id

    // The approval that's waiting may be for a renewal, or for other locations.
    expect w.sue.approve_emergency(case, [0]).contains("emergency")
    next: List<Int> = each([0], [0, 1])
    expect w.sam.approve_emergency(case, next).status() == 200
    expect w.sue.lift(case).status() == 200
    expect not w.sam.read_emergency(case, next).contains("approved_by")
    expect w.sue.approve_emergency(case, next).status() == 200 and w.blocks("required") == []
  })
}

test "after a lift, it takes two new approvals to bring an emergency back" with scenarios {
  with_world(w => {
    (admin, case) = (log_in("admin"), w.complain(["wiki.example/a"]))
    expect w.sam.approve_emergency(case, [0]).status() == 200
    expect refusal(w.sam.lift(case)) == "409 no_emergency"
    expect w.sam.read_emergency(case, [0]).text_at("approved_by") == w.sam.id
    expect admin.approve_emergency(case, [0]).status() == 200
    expect w.blocks("required") == ["account of rita"]

    expect w.sam.approve_emergency(case, [0]).status() == 200 and w.sam.lift(case).status() == 200
    expect not w.sam.read_emergency(case, [0]).contains("approved_by")
    expect admin.approve_emergency(case, [0]).status() == 200
    expect w.sam.events(case).last() == "emergency_approval"
    expect not w.sam.client.get(case).contains("emergency")
    expect w.blocks("released") == ["account of rita"]
    expect w.sam.approve_emergency(case, [0]).status() == 200
    expect w.blocks("required") == ["account of rita"]
  })
}

test "a lift leaves the ordinary proposal's first approval" with scenarios {
  with_world(w => {
    case = w.complain(["wiki.example/a"])
    w.block_at_once(case, [0])
    wait(98h)
    expect w.sam.approve(case).text_at("status") == "proposed"
    expect w.sue.lift(case).status() == 200
    expect w.sue.approve(case).text_at("status") == "blocked"
  })
}

// ## Races and failures

test "whatever fails, emergencies agree with their blocks and history, and end on time"
    with scenarios {
  set_time_limit(120s)
  with_world(w => {
    lifting = w.complain(["blog.example/a"])
    approving = w.complain(["blog.example/b", "shop.example/b"], "malware")
    w.block_at_once(lifting, [0])
    seen = w.sam.read_emergency(approving, [0, 1])
    replies = simulate(() => tasks.map_index(2, i => {
      if i == 0 {
        w.sue.approve_emergency_as_read(approving, [0, 1], seen)
      } else {
        w.sam.lift(lifting)
      }
    }))

    is_approved = w.sam.client.get(approving).contains("emergency")
    is_lifted = not w.sam.client.get(lifting).contains("emergency")
    if replies[0].end is :status(200) { expect is_approved }
    if replies[1].end is :status(200) { expect is_lifted }
    expect w.blocks("required").has("shop.example/b") == is_approved
    expect w.blocks("required").has("blog.example") == (is_approved or not is_lifted)
    expect w.sam.events(approving).has("emergency_blocked") == is_approved
    expect w.sam.events(lifting).has("emergency_released") == is_lifted

    wait(169h, jumps: 1)
    expect w.blocks("required") == []
  })
}

test "an approval from before a lift never helps one that races with it" with scenarios {
  with_world(w => {
    case = w.complain(["wiki.example/a"])
    w.block_at_once(case, [0])
    seen = w.sam.read_emergency(case, [0])
    expect w.sam.approve_emergency_as_read(case, [0], seen).status() == 200
    statuses = simulate(only: [], () => tasks.map_index(2, i => {
      if i == 0 { return w.sam.lift(case).status() }
      w.sue.approve_emergency_as_read(case, [0], seen).status()
    }))

    expect statuses == [200, 200] and w.blocks("required") == []
  })
}

// ## A plain model of emergencies

// The locations of two cases, each with the block that it needs if Carl's account can be blocked.
table Spot | site: Str | path: Str | block: Str {
  shop_a   | "shop"    | "a"       | "shop.example/a"
  blog_a   | "blog"    | "a"       | "blog.example"
  blog_b   | "blog"    | "b"       | "blog.example"
  wiki_a   | "wiki"    | "a"       | "account of carl"
}

type Spots = List<Spot> where 1 <= it.size <= 4

// `both` is Sam's approval and then Sue's. `resend` approves the oldest reading that isn't stale.
type Move =
  | approve(Spots, Approver)
  | both(Spots)
  | resend(Approver)
  | dismiss(Spot)
  | lift
  | reopen
  | block
  | close

type Happening = phishing(Move) | malware(Move) | wait_35h | lose_power
type Happenings = List<Happening> where it.size <= 24

data Reading { spots: Spots, seen: Reply }

data ModelEmergency {
  fresh: List<Reading> = [],
  stale: List<Reading> = [],  // those from before an emergency came into force
  open: Set<Spot> = Set.of(Spot.all),
  chosen: Set<Spot> = Set(),  // the emergency's locations
  blocks: Set<Text> = Set(),
  first: (Set<Spot>, Approver)? = none,
  until: Int = 0,  // in hours from the start
  has_reached_carl: Bool = false,
  status: Text = "escalating",
  releases: Int = 0,
}

fn blocks_of(spots: Set<Spot>) -> Set<Text> {
  Set.of(if spots.has(:wiki_a) { ["account of carl"] } else { spots.map(spot => copy spot.block) })
}

fn sites_of(spots: Set<Spot>) -> Set<Text> { Set.of(spots.map(spot => copy spot.site)) }

fn ModelEmergency.require_only(edit self, blocks: Set<Text>, chosen: Set<Spot>) {
  if not @chosen.is_empty() and not blocks.has_all(@blocks) { @releases += 1 }
  (@blocks, @chosen) = (blocks, chosen)
}

// Returns whether the approval is taken.
fn ModelEmergency.approve(edit self, spots: Set<Spot>, by: Approver, hour: Int) -> Bool {
  if @status != "escalating" or not @open.has_all(spots) { return false }
  if spots.has(:wiki_a) and sites_of(spots).size < 3 {
    if @first == some((spots, by)) { return false }
    if @first?.0 != some(spots) {
      @first = (spots, by)
      return true
    }
  }

  @require_only(blocks_of(spots), spots)
  (@first, @until, @has_reached_carl) = (none, hour + 80, true)
  @stale.append(replace(edit @fresh, []))
  true
}

fn ModelEmergency.dismiss(edit self, spot: Spot) -> Bool {
  if @status is "blocked" | "closed" or not @open.has(spot) { return false }
  @open.retain(other => other != spot)
  if @open.is_empty() { @status = "closed" }
  left = @chosen.intersection(@open)
  is_site_cleared = sites_of(left) != sites_of(@chosen)
  kept = if is_site_cleared and @blocks.has("account of carl") { Set<Spot>() } else { left }
  @require_only(blocks_of(kept), kept)
  true
}

fn ModelEmergency.pass_time(edit self, hour: Int) {
  if @status == "escalating" and hour > 49 { @has_reached_carl = true }
  if @status == "escalating" and hour > 97 { @status = "proposed" }
  if not @chosen.is_empty() and hour >= @until { @require_only(Set(), Set()) }
}

fn World.make_move(self, case: Str, move: Move, edit model: ModelEmergency, hour: Int) {
  match move {
    :approve(spots, by) => {
      person = if by is :sam { @sam } else { @sue }
      ids = spots.map(spot => Int(spot))
      seen = person.read_emergency(case, ids)
      reply = if seen.status() == 200 {
        model.fresh.push(Reading { spots, seen })
        person.approve_emergency_as_read(case, ids, seen)
      } else {
        seen
      }

      expect reply.status() == if model.approve(Set.of(spots), by, hour) { 200 } else { 409 }
    }
    :both(spots) => for by in Approver.all {
      @make_move(case, :approve(spots, by), edit model, hour)
    }
    :resend(by) => if model.fresh.first() is some(Reading { spots, seen }) {
      person = if by is :sam { @sam } else { @sue }
      expect person.approve_emergency_as_read(case, spots.map(spot => Int(spot)), seen).status()
        == if model.approve(Set.of(spots), by, hour) { 200 } else { 409 }
    }
    :dismiss(spot) => expect @sam.rule(case, "dismiss", [Int(spot)]).status()
      == if model.dismiss(spot) { 200 } else { 409 }
    :lift => {
      expect @sam.lift(case).status() == if model.chosen.is_empty() { 409 } else { 200 }
      if not model.chosen.is_empty() { model.first = none }
      if model.status != "blocked" { model.require_only(Set(), Set()) }
    }
    :reopen => {
      appeal = @rita.appeal(case)
      expect appeal.status() == if model.blocks.is_empty() { 409 } else { 201 }
      if model.blocks.is_empty() { return }
      expect @sue.decide(appeal, "reopened").status() == 200
      model.require_only(Set(), Set())
      model.first = none
      if model.status == "blocked" { model.status = "proposed" }
    }
    :block => if model.status == "proposed" {
      if @sam.approve(case).text_at("status") != "blocked" { _ = @sue.approve(case) }
      model.require_only(blocks_of(model.open), Set())
      model.status = "blocked"
    }
    :close => {
      expect @sam.close(case).status() == if model.status == "closed" { 409 } else { 200 }
      model.require_only(Set(), Set())
      model.status = "closed"
    }
  }
}

// What's checked after these shows that they changed nothing.
fn World.resend_stale(self, case: Str, model: ModelEmergency) {
  for reading in model.stale {
    ids = reading.spots.map(spot => Int(spot))
    code = if model.status != "escalating" {
      "wrong_status"
    } else if not model.open.has_all(Set.of(reading.spots)) {
      "wrong_finding"
    } else {
      "stale_proposal"
    }

    expect refusal(@sue.approve_emergency_as_read(case, ids, reading.seen)) == "409 {code}"
  }
}

test "emergencies agree with a plain model" (first: Spots, happenings: Happenings) with scenarios {
  set_time_limit(120s)
  helpers.with_settings(["EMERGENCY_LENGTH=80h"], () => {
    var w = new_world()
    expect w.sam.client.patch("/nodes/{w.carls_account}", `{"can_block":true}`).status() == 200
    pages = Spot.all.map(spot => "{spot.site}.example/{spot.path}")
    cases =
      ["phishing", "malware"].map(category => w.complain(pages.map(page => page[..]), category))
    var models = [ModelEmergency {}, ModelEmergency {}], hour = 0
    w.make_move(cases[0], :both(first), edit models[0], hour)
    for happening in happenings {
      match happening {
        :phishing(move) => w.make_move(cases[0], move, edit models[0], hour)
        :malware(move) => w.make_move(cases[1], move, edit models[1], hour)
        :wait_35h => {
          wait(35h)
          hour += 35
          for edit model in models { model.pass_time(hour) }

          // A session lasts 30 days, and these waits can add up to more.
          (sam, sue, rita, carl) = (log_in("sam"), log_in("sue"), log_in("rita"), log_in("carl"))
          w = World { ..w, sam, sue, rita, carl }
        }
        :lose_power => {
          power_loss()
          start([])
        }
      }

      for i, model in models { w.resend_stale(cases[i], model) }
      expect Set.of(w.blocks("required")) == models[0].blocks.union(models[1].blocks)
      for i, model in models {
        shown = w.sam.client.get(cases[i])
        ids = if shown.contains("emergency") { shown.json_at("emergency.locations") } else { "[]" }
        expect ids == json.encode(model.chosen.map(spot => Int(spot)).sorted())
        expect shown.text_at("status") == model.status
        expect Set.of(places(shown, "blocks")) == model.blocks
        expect w.carl.client.get(cases[i]).status()
          == if model.has_reached_carl { 200 } else { 404 }
        expect w.sam.events(cases[i]).count(event => event == "emergency_released")
          == model.releases
      }
    }
  })
}
