// An emergency blocks some of a case's locations at once, while its parties still have their turns.
part of cases

pub data Emergency {
  locations: List<Int>,  // the chosen ids that are still open and under its blocks, lowest first
  suspension: Suspension,
  until: Moment,
}

// Whether this is the earlier emergency, or a part of it that ends at the same time.
pub fn Emergency.is_left_of(self, earlier: Emergency?) -> Bool {
  whole = earlier else return false
  @until == whole.until
    and @suspension == Suspension { ..whole.suspension, blocks: @suspension.blocks }
    and @suspension.blocks.all(block => whole.suspension.blocks.has(block))
    and @locations.all(id => whole.locations.has(id))
}

fn Category.is_urgent(self) -> Bool { self is :phishing | :malware | :illegal_content }

// Returns these ids, lowest first and each once, if an emergency may be approved for them.
pub fn Case.choose_for_emergency(self, ids: [Int]) -> List<Int> {
  if not @category.is_urgent() {
    fail error.conflict("that kind of abuse has to wait for the turns", code: "wrong_category")
  }

  if @stage is not :escalating(_) {
    fail error.conflict("the case's turns are over", code: "wrong_status")
  }

  var chosen = ids.sorted()
  chosen.dedup()
  _ = error.check_field("locations", chosen.first(), "can't be empty")
  findings = chosen.map(id => location_at(@locations, id).finding)
  if not findings.all(finding => finding.is_open) {
    fail error.conflict("a location has been dismissed or fixed", code: "wrong_finding")
  }

  chosen
}

// Returns whether the emergency has come into force. It then replaces any other.
pub fn Case.approve_emergency(
  edit self,
  proposed: Proposal,
  approval: Approval,
  people: Members,
  until: Moment,
) -> Bool {
  locations = proposed.emergency_locations else panic("the proposal is for an emergency")
  suspension = @suspension_after(proposed, approval, people) else {
    @emergency_approval = approval
    return false
  }

  @emergency = Emergency { locations, suspension, until }
  @emergency_approval = none
  @has_had_emergency = true
  true
}

// Whether one of these locations is on this site, and under this block.
fn has_site_under(locations: [Location], ids: [Int], site: Line, block: Place) -> Bool {
  ids.any(id => block.covers(locations[id].place) and locations[id].place.line == site)
}

// What's left once a ruling may have cleared some of its locations. A block goes when any one site
// under it has none left, since nobody approved blocking that site as an unrelated one.
fn Emergency.after_ruling(self, locations: [Location]) -> Emergency? {
  open = @locations.filter(id => locations[id].finding.is_open)
  blocks = @suspension.blocks.filter(block => @locations.all(id => {
    at = locations[id].place
    not block.covers(at) or has_site_under(locations, open, at.line, block)
  }))

  if blocks.is_empty() { return none }
  Emergency {
    locations: open.filter(id => blocks.any(block => block.covers(locations[id].place))),
    suspension: Suspension { ..@suspension, blocks },
    until: @until,
  }
}

pub fn Case.lift_emergency(edit self) {
  if @emergency is none {
    fail error.conflict("the case has no emergency", code: "no_emergency")
  }

  @emergency = none
}

// Ends the emergency if its time is up, and returns whether it was.
pub fn Case.expire_emergency(edit self, now: Moment) -> Bool {
  until = @emergency?.until else return false
  if now < until { return false }

  @emergency = none
  true
}

pub data EmergencyEnd {}  // tells the index of `until` from that of the turns' deadlines
