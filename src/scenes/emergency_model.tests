// Compares two cases' emergencies with a plain model, from their approvals to their ends.
import json
import server/scenarios { Reply, power_loss, start, wait }
import ./helpers { Approver, World, log_in, new_world, places, refusal }

// The locations of two cases, each with the block that it needs if Carl's account can be blocked.
table Spot | site: Str | path: Str | block: Str {
  shop_a   | "shop"    | "a"       | "shop.example/a"
  blog_a   | "blog"    | "a"       | "blog.example"
  blog_b   | "blog"    | "b"       | "blog.example"
  wiki_a   | "wiki"    | "a"       | "account of carl"
}

type Spots = List<Spot> where 1 <= it.size <= 4

// `both` is Sam's approval and then Sue's. `resend` approves the oldest reading that isn't stale.
type Move =
  | approve(Spots, Approver)
  | both(Spots)
  | resend(Approver)
  | dismiss(Spot)
  | lift
  | reopen
  | block
  | close

type Happening = phishing(Move) | malware(Move) | wait_35h | lose_power
type Happenings = List<Happening> where it.size <= 24

data Reading { spots: Spots, seen: Reply }

data ModelEmergency {
  fresh: List<Reading> = [],
  stale: List<Reading> = [],  // those from before an emergency came into force
  open: Set<Spot> = Set.of(Spot.all),
  chosen: Set<Spot> = Set(),  // the emergency's locations
  blocks: Set<Text> = Set(),
  first: (Set<Spot>, Approver)? = none,
  until: Int = 0,  // in hours from the start
  has_reached_carl: Bool = false,
  status: Text = "escalating",
  releases: Int = 0,
}

fn blocks_of(spots: Set<Spot>) -> Set<Text> {
  Set.of(if spots.has(:wiki_a) { ["account of carl"] } else { spots.map(spot => copy spot.block) })
}

fn sites_of(spots: Set<Spot>) -> Set<Text> { Set.of(spots.map(spot => copy spot.site)) }

fn ModelEmergency.require_only(edit self, blocks: Set<Text>, chosen: Set<Spot>) {
  if not @chosen.is_empty() and not blocks.has_all(@blocks) { @releases += 1 }
  (@blocks, @chosen) = (blocks, chosen)
}

// Returns whether the approval is taken.
fn ModelEmergency.approve(edit self, spots: Set<Spot>, by: Approver, hour: Int) -> Bool {
  if @status != "escalating" or not @open.has_all(spots) { return false }
  if spots.has(:wiki_a) and sites_of(spots).size < 3 {
    if @first == some((spots, by)) { return false }
    if @first?.0 != some(spots) {
      @first = (spots, by)
      return true
    }
  }

  @require_only(blocks_of(spots), spots)
  (@first, @until, @has_reached_carl) = (none, hour + 80, true)
  @stale.append(replace(edit @fresh, []))
  true
}

fn ModelEmergency.dismiss(edit self, spot: Spot) -> Bool {
  if @status is "blocked" | "closed" or not @open.has(spot) { return false }
  @open.retain(other => other != spot)
  if @open.is_empty() { @status = "closed" }
  left = @chosen.intersection(@open)
  is_site_cleared = sites_of(left) != sites_of(@chosen)
  kept = if is_site_cleared and @blocks.has("account of carl") { Set<Spot>() } else { left }
  @require_only(blocks_of(kept), kept)
  true
}

fn ModelEmergency.pass_time(edit self, hour: Int) {
  if @status == "escalating" and hour > 49 { @has_reached_carl = true }
  if @status == "escalating" and hour > 97 { @status = "proposed" }
  if not @chosen.is_empty() and hour >= @until { @require_only(Set(), Set()) }
}

fn World.make_move(self, case: Str, move: Move, edit model: ModelEmergency, hour: Int) {
  match move {
    :approve(spots, by) => {
      person = if by is :sam { @sam } else { @sue }
      ids = spots.map(spot => Int(spot))
      seen = person.read_emergency(case, ids)
      reply = if seen.status() == 200 {
        model.fresh.push(Reading { spots, seen })
        person.approve_emergency_as_read(case, ids, seen)
      } else {
        seen
      }

      expect reply.status() == if model.approve(Set.of(spots), by, hour) { 200 } else { 409 }
    }
    :both(spots) => for by in Approver.all {
      @make_move(case, :approve(spots, by), edit model, hour)
    }
    :resend(by) => if model.fresh.first() is some(Reading { spots, seen }) {
      person = if by is :sam { @sam } else { @sue }
      expect person.approve_emergency_as_read(case, spots.map(spot => Int(spot)), seen).status()
        == if model.approve(Set.of(spots), by, hour) { 200 } else { 409 }
    }
    :dismiss(spot) => expect @sam.rule(case, "dismiss", [Int(spot)]).status()
      == if model.dismiss(spot) { 200 } else { 409 }
    :lift => {
      expect @sam.lift(case).status() == if model.chosen.is_empty() { 409 } else { 200 }
      if not model.chosen.is_empty() { model.first = none }
      if model.status != "blocked" { model.require_only(Set(), Set()) }
    }
    :reopen => {
      appeal = @rita.appeal(case)
      expect appeal.status() == if model.blocks.is_empty() { 409 } else { 201 }
      if model.blocks.is_empty() { return }
      expect @sue.decide(appeal, "reopened").status() == 200
      model.require_only(Set(), Set())
      model.first = none
      if model.status == "blocked" { model.status = "proposed" }
    }
    :block => if model.status == "proposed" {
      if @sam.approve(case).text_at("status") != "blocked" { _ = @sue.approve(case) }
      model.require_only(blocks_of(model.open), Set())
      model.status = "blocked"
    }
    :close => {
      expect @sam.close(case).status() == if model.status == "closed" { 409 } else { 200 }
      model.require_only(Set(), Set())
      model.status = "closed"
    }
  }
}

// What's checked after these shows that they changed nothing.
fn World.resend_stale(self, case: Str, model: ModelEmergency) {
  for reading in model.stale {
    ids = reading.spots.map(spot => Int(spot))
    code = if model.status != "escalating" {
      "wrong_status"
    } else if not model.open.has_all(Set.of(reading.spots)) {
      "wrong_finding"
    } else {
      "stale_proposal"
    }

    expect refusal(@sue.approve_emergency_as_read(case, ids, reading.seen)) == "409 {code}"
  }
}

test "emergencies agree with a plain model" (first: Spots, happenings: Happenings) with scenarios {
  set_time_limit(120s)
  helpers.with_settings(["EMERGENCY_LENGTH=80h"], () => {
    var w = new_world()
    expect w.sam.client.patch("/nodes/{w.carls_account}", `{"can_block":true}`).status() == 200
    pages = Spot.all.map(spot => "{spot.site}.example/{spot.path}")
    cases =
      ["phishing", "malware"].map(category => w.complain(pages.map(page => page[..]), category))
    var models = [ModelEmergency {}, ModelEmergency {}], hour = 0
    w.make_move(cases[0], :both(first), edit models[0], hour)
    for happening in happenings {
      match happening {
        :phishing(move) => w.make_move(cases[0], move, edit models[0], hour)
        :malware(move) => w.make_move(cases[1], move, edit models[1], hour)
        :wait_35h => {
          wait(35h)
          hour += 35
          for edit model in models { model.pass_time(hour) }

          // A session lasts 30 days, and these waits can add up to more.
          (sam, sue, rita, carl) = (log_in("sam"), log_in("sue"), log_in("rita"), log_in("carl"))
          w = World { ..w, sam, sue, rita, carl }
        }
        :lose_power => {
          power_loss()
          start([])
        }
      }

      for i, model in models { w.resend_stale(cases[i], model) }
      expect Set.of(w.blocks("required")) == models[0].blocks.union(models[1].blocks)
      for i, model in models {
        shown = w.sam.client.get(cases[i])
        ids = if shown.contains("emergency") { shown.json_at("emergency.locations") } else { "[]" }
        expect ids == json.encode(model.chosen.map(spot => Int(spot)).sorted())
        expect shown.text_at("status") == model.status
        expect Set.of(places(shown, "blocks")) == model.blocks
        expect w.carl.client.get(cases[i]).status()
          == if model.has_reached_carl { 200 } else { 404 }
        expect w.sam.events(cases[i]).count(event => event == "emergency_released")
          == model.releases
      }
    }
  })
}
