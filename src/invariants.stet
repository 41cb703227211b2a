// What's proved of the stored data, and would be too slow to test at each change. The end of
// `State.rules` holds every route and job to these.
part of state

// ## Of every state

// An open case's chain is the present holders of the nodes above each of its sites.
spec fn State.chains_are_whole(self) -> Bool {
  every id: Text {
    if @cases.row(id) is some(case) and case.stage is not :closed {
      tree.are_the_holders(@nodes, case.chain, case.account)
    }
  }
}

// Whether one of this case's blocks, or of its emergency's, has this node and path.
pub spec fn State.requires(self, case_id: Str, key: BlockKey) -> Bool {
  @cases.row(case_id) is some(case) and case.has_block(block => blocks.key_of(block) == key)
}

// Each block that a case requires is in place, and lists just the cases that require it.
pub spec fn State.blocks_match_cases(self) -> Bool {
  blocks.are_keyed_by_place(@blocks) and every key: BlockKey {
    every id: Text { blocks.lists(@blocks, key, id) == @requires(id, key) }
  }
}

// While a case is blocked on one approval, each site under its blocks has an upheld location, even
// one that was added later. A block on a path never reaches another site.
spec fn State.spares_unrelated_sites(self) -> Bool {
  every case_id: Text {
    if @cases.row(case_id) is some(case)
        and case.stage is :blocked(suspension)
        and suspension.second_approver is none {
      every site_id: Text {
        if @nodes.row(site_id) is some(site)
            and site.kind is :site
            and any block in suspension.blocks {
              block.path.is_empty() and site.line.starts_with(block.line)
            } {
          any location in case.locations {
            location.finding is :upheld and location.place.node_id() == site_id
          }
        }
      }
    }
  }
}

// Each open location of an open case is on a site that's still where it was reported.
spec fn State.open_locations_are_hosted(self) -> Bool {
  every id: Text {
    if @cases.row(id) is some(case) and case.stage is not :closed {
      every location in case.locations {
        if location.finding.is_open {
          @nodes.row(location.place.node_id()) is some(site) and site.line == location.place.line
        }
      }
    }
  }
}

// Each case counts the next site to be removed.
spec fn State.counts_next_removal(self) -> Bool {
  every id: Text {
    if @cases.row(id) is some(case) { case.removals_before <= @removals.count_in(:all) }
  }
}

pub proof fn a_new_server_starts_well() {
  claim tree.is_whole(State {}.nodes)
    and State {}.chains_are_whole()
    and State {}.blocks_match_cases()
    and State {}.spares_unrelated_sites()
    and State {}.open_locations_are_hosted()
    and State {}.counts_next_removal()
}

// ## Of every change

// A case is only ever blocked as its proposal says, for the tree as it is then. If that needs two
// approvers, the first approval was of that proposal, and there's a second.
spec fn blocks_what_was_approved(before: State, after: State) -> Bool {
  every id: Text {
    if before.cases.row(id) is some(earlier)
        and earlier.stage is :proposed(first)
        and after.cases.row(id) is some(case)
        and case.stage is :blocked(suspension) {
      proposal.for_case(after.nodes, after.removals, earlier) returns proposed
        and suspension.blocks == proposed.blocks
        and case.locations == earlier.locations
        and (proposed.approvers_needed() == 1
          or (suspension.second_approver is not none
            and first?.fingerprint == some(proposed.fingerprint())))
    }
  }
}

// Whether this change brought the case's emergency into force, just as its proposal says for the
// tree as it is then, and left the turns alone. If that needs two approvers, the first approval was
// of that proposal, and there's a second.
spec fn approves_emergency(after: State, old_case: Case?, case: Case) -> Bool {
  earlier = old_case else return false
  emergency = case.emergency else return false
  if not earlier.allows_emergency(emergency.locations) { return false }

  proposed = proposal.for_emergency(after.nodes, after.removals, earlier, emergency.locations)
  emergency.suspension.blocks == proposed.blocks
    and case.stage == earlier.stage
    and case.past_turns == earlier.past_turns
    and case.locations == earlier.locations
    and (proposed.approvers_needed() == 1
      or (emergency.suspension.second_approver is not none
        and earlier.emergency_approval is some(first)
        and proposed.was_approved_as(first.fingerprint)))
}

// Nothing else starts an emergency, adds to it or moves its end.
spec fn emergencies_are_as_approved(before: State, after: State) -> Bool {
  every id: Text {
    if after.cases.row(id) is some(case) and case.emergency is some(emergency) {
      emergency.is_remainder_of(before.cases.row(id)?.emergency)
        or approves_emergency(after, before.cases.row(id), case)
    }
  }
}

// No ruling, new site or lone approval puts an unrelated site under an emergency's blocks.
spec fn only_two_catch_a_site(before: State, after: State) -> Bool {
  every case_id: Text {
    every site_id: Text {
      if after.cases.row(case_id) is some(case)
          and after.nodes.row(site_id) is some(site)
          and site.kind is :site
          and case.catches(site.line) {
        (before.nodes.row(site_id) is not none
            and before.cases.row(case_id) is some(earlier)
            and earlier.catches(site.line))
          or (approves_emergency(after, before.cases.row(case_id), case)
            and case.emergency?.suspension.second_approver is not none)
      }
    }
  }
}

// Whatever blocks a case may come to propose, no change to the tree spares them a second approver.
spec fn keeps_second_approvers(before: State, after: State) -> Bool {
  every id: Text {
    if before.cases.row(id) is some(earlier) and after.cases.row(id) is some(case) {
      every blocks: List<Place> {
        every upheld: List<Place> {
          if proposal.takes_two(before.nodes, before.removals, earlier, blocks, upheld) {
            proposal.takes_two(after.nodes, after.removals, case, blocks, upheld)
          }
        }
      }
    }
  }
}

// Nobody's page is in a case unless someone reported it.
spec fn adds_only_reported_locations(before: State, after: State) -> Bool {
  every case_id: Text {
    if after.cases.row(case_id) is some(case) {
      every location_id in (before.cases.row(case_id)?.locations.size else 0)..case.locations.size {
        any id: Text {
          before.reports.row(id) is none
            and after.reports.row(id) is some(report)
            and report.case_id == case_id
            and report.location_id == location_id
        }
      }
    }
  }
}

// A change that erases a contact leaves every other report, and every case, block and history.
spec fn erases_nothing_else(before: State, after: State) -> Bool {
  every id: Text {
    if before.reports.row(id) is not none and after.reports.row(id) != before.reports.row(id) {
      identical(after, State { ..before, reports: after.reports }) and every other: Text {
        other == id or after.reports.row(other) == before.reports.row(other)
      }
    }
  }
}
