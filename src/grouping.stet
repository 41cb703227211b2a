// How reports are grouped into cases, and what their reporters are told.
import error
import server/saved_state { Tx }
import ./address { Address }
import ./cases { Case, Category, Location, Status }
import ./finding { Finding }
import ./place { Place }
import ./reports { Report }
import ./state { State }
import ./tree { Line }

// Returns the ids of the case and the location that a report belongs to, adding them if need be.
pub fn group(
  edit state: State,
  edit tx: Tx,
  category: Category,
  page: Address,
  turn_length: Duration,
) -> (Text, Int) {
  claim succeeds == (tree.find_site(old state.nodes, page.domain) is not none)
  claim if succeeds {
    tree.find_site(state.nodes, page.domain) is some(site)
      and state.cases.row(result.0) is some(case)
      and case.category == category
      and case.stage is not :closed
      and case.locations.get(result.1) is some(location)
      and location.finding.is_open
      and location.address == page.text()
      and location.place.line == site.line
      and location.place.path == page.path
  }

  site = tree.find_site(state.nodes, page.domain)
    else fail error.new(422, "that site isn't hosted here", code: "not_hosted")
  location = Location { address: page.text(), place: Place { line: site.line, path: page.path } }

  if state.cases.find(it => it.open_address, (category.name, location.address))
      is some((id, case)) {
    location_id = case.locations.find_where(each => {
      each.finding.is_open and each.address == location.address and each.place == location.place
    })

    return (id, location_id else panic("the index has found it"))
  }

  account = Line.of(copy site.line[..site.line.size - 1]) else panic("a site is in an account")
  siblings =
    state.cases.all_with_key(it => it.first_turn, (category.name, account[account.size - 1]))
  if siblings.reversed().limit(1).keys() is [id] {
    var newest = state.cases.get(id) else panic("the index has found it")
    if newest.gather(location, tx.now) is some(location_id) {
      state.cases.put(id, newest)
      return (id, location_id)
    }
  }

  id = tx.new_id()
  chain = tree.chain_of(state.nodes, account)
  case = cases.open(category, account, chain, location, turn_length, tx.now, state.removals.size())
  state.cases.insert(id, case)
  (id, 0)
}

// All that a reporter is told of the case.
pub type Outcome = in_progress | dismissed | fixed | blocked | closed

table outcome_of(finding: Finding, status: Status) -> Outcome {
  :dismissed | _        => :dismissed
  :fixed     | _        => :fixed
  _          | :blocked => :blocked
  _          | :closed  => :closed
  _          | :escalating or :awaiting_ruling or :proposed => :in_progress
}

pub fn outcome(case: Case, report: Report) -> Outcome {
  if case.emergency is some(emergency) and emergency.locations.has(report.location_id) {
    return :blocked
  }

  outcome_of(case.locations[report.location_id].finding, case.status())
}
