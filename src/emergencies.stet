// An emergency blocks some of a case's locations at once, while its parties still have their turns.
part of cases

pub data Emergency {
  locations: List<Int>,  // the chosen ids that are still open and under its blocks, lowest first
  suspension: Suspension,
  until: Moment,
}

// Whether this is the earlier emergency, or a part of it that ends at the same time.
pub fn Emergency.is_remainder_of(self, earlier: Emergency?) -> Bool {
  claim if earlier == some(self) { result }

  // A part blocks no page that the whole didn't.
  claim if result and earlier is some(whole) {
    every page: Place {
      if any block in @suspension.blocks { block.covers(page) } {
        any block in whole.suspension.blocks { block.covers(page) }
      }
    }
  }

  whole = earlier else return false
  @until == whole.until
    and @suspension == Suspension { ..whole.suspension, blocks: @suspension.blocks }
    and @suspension.blocks.all(part => whole.suspension.blocks.any(block => part.is_part_of(block)))
    and @locations.all(id => whole.locations.has(id))
}

// Whether this site is under a block of the emergency, and has none of its locations. A block on a
// path never reaches another site.
pub spec fn Case.catches(self, site: Line) -> Bool {
  @emergency is some(emergency)
    and (any block in emergency.suspension.blocks {
      block.path.is_empty() and site.starts_with(block.line)
    })
    and every id in emergency.locations { @locations[id].place.line != site }
}

fn Category.is_urgent(self) -> Bool { self is :phishing | :malware | :illegal_content }

pub spec fn Case.allows_emergency(self, ids: [Int]) -> Bool {
  @category is :phishing | :malware | :illegal_content
    and @stage is :escalating(_)
    and ids.size > 0
    and every id in ids {
      @locations.get(id) is some(location) and location.finding is not :dismissed | :fixed
    }
}

// Returns these ids, lowest first and each once, if an emergency may be approved for them.
pub fn Case.choose_for_emergency(self, ids: [Int]) -> List<Int> {
  claim succeeds == @allows_emergency(ids)
  claim if succeeds {
    @allows_emergency(result)
      and (every id: Int { result.has(id) == ids.has(id) })
      and every i in 1..result.size { result[i - 1] < result[i] }
  }

  if not @category.is_urgent() {
    fail error.conflict("that kind of abuse has to wait for the turns", code: "wrong_category")
  }

  if @stage is not :escalating(_) {
    fail error.conflict("the case's turns are over", code: "wrong_status")
  }

  var chosen = ids.sorted()
  chosen.dedup()
  _ = error.check_field("locations", chosen.first(), "can't be empty")
  prove every id: Int { chosen.has(id) == ids.has(id) }
  for id in chosen { _ = location_at(@locations, id) }
  if not chosen.all(id => @locations[id].finding.is_open) {
    fail error.conflict("a location has been dismissed or fixed", code: "wrong_finding")
  }

  chosen
}

pub fn Case.round(self) -> Round { Round.from_saved(@has_had_emergency, @emergency_count) }

// Returns whether the emergency has come into force. It then replaces any other.
pub fn Case.approve_emergency(
  edit self,
  proposed: Proposal,
  approval: Approval,
  people: Members,
  until: Moment,
) -> Bool {
  proved require proposed.kind is :emergency(ids, round)
    and @allows_emergency(ids)
    and proposed.upheld == @places(ids)
    and round == @round()
  claim if succeeds and result {
    @emergency is some(emergency)
      and emergency.until == until
      and proposed.kind == :emergency(emergency.locations, (old self).round())
      and emergency.suspension.blocks == proposed.blocks
      and @round() == :after(old @emergency_count + 1)
  }

  claim if succeeds { approval.fingerprint == proposed.fingerprint() }

  :emergency(locations, _) = proposed.kind else panic("the proposal is for an emergency")
  suspension = @suspension_after(proposed, approval, people) else {
    @emergency_approval = approval
    return false
  }

  @emergency = Emergency { locations, suspension, until }
  @emergency_approval = none
  @has_had_emergency = true
  @emergency_count += 1
  true
}

// Whether one of these locations is on this site, and under this block.
fn has_site_under(locations: [Location], ids: [Int], site: Line, block: Place) -> Bool {
  ids.any(id => block.covers(locations[id].place) and locations[id].place.line == site)
}

// What's left once a ruling may have cleared some of its locations.
fn Emergency.after_ruling(self, locations: [Location], nodes: Nodes) -> Emergency? {
  require every id in @locations { 0 <= id < locations.size }
  claim if result is some(left) {
    left.is_remainder_of(self) and every id in left.locations {
      locations[id].finding.is_open
        and any block in left.suspension.blocks { block.covers(locations[id].place) }
    }
  }

  claim if result is some(left) {
    every id in @locations {
      if any block in left.suspension.blocks { block.covers(locations[id].place) } {
        any other in left.locations { locations[other].place.line == locations[id].place.line }
      }
    }
  }

  remainder = try @release_cleared_sites(locations)
  cleared_ids = @locations.filter(id => not locations[id].finding.is_open)
  remainder.narrow(cleared_ids, locations, nodes)
}

// A block goes when any one site under it has no open location left, since nobody approved blocking
// that site as an unrelated one. Returns the other blocks with their open locations, if any.
fn Emergency.release_cleared_sites(self, locations: [Location]) -> Emergency? {
  require every id in @locations { 0 <= id < locations.size }

  open_ids = @locations.filter(id => locations[id].finding.is_open)
  blocks = @suspension.blocks.filter(block => @locations.all(id => {
    at = locations[id].place
    not block.covers(at) or has_site_under(locations, open_ids, at.line, block)
  }))

  if blocks.is_empty() { return none }
  covered_ids = open_ids.filter(id => blocks.any(block => block.covers(locations[id].place)))
  Emergency { ..self, locations: covered_ids, suspension: Suspension { ..@suspension, blocks } }
}

// Narrows each block that had a cleared location under it, to the locations that are left there.
fn Emergency.narrow(self, cleared_ids: [Int], locations: [Location], nodes: Nodes) -> Emergency {
  require every id in cleared_ids { 0 <= id < locations.size }
  require every id in @locations { 0 <= id < locations.size }

  blocks = narrowest.after_clearing(
    nodes,
    @suspension.blocks,
    cleared_ids.map(id => locations[id].place),
    @locations.map(id => locations[id].place),
  )

  Emergency { ..self, suspension: Suspension { ..@suspension, blocks } }
}

// Whoever lifts a block has decided against it, so no earlier approval may help to bring it back.
pub fn Case.lift_emergency(edit self) {
  claim succeeds == (old @emergency is not none)
  claim if succeeds {
    self == Case { ..old self, emergency: none, emergency_approval: none }
  } else {
    self == old self
  }

  if @emergency is none {
    fail error.conflict("the case has no emergency", code: "no_emergency")
  }

  @emergency = none
  @emergency_approval = none
}

// Ends the emergency if its time is up, and returns whether it was.
pub fn Case.expire_emergency(edit self, now: Moment) -> Bool {
  until = @emergency?.until else return false
  if now < until { return false }

  @emergency = none
  true
}

pub data EmergencyEnd {}  // tells the index of `until` from that of the turns' deadlines
