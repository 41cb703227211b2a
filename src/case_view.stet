// What a case looks like to someone who may see it.
import json { Json }
import ./access { Standing, Viewer }
import ./cases { Case, Category, Status }
import ./finding { Finding }
import ./place_view { PlaceView }
import ./state { State }

pub data LocationView { id: Int, address: Text, site: Text, finding: Finding }

pub data EmergencyView { until: Moment, locations: List<Int> }

pub data CaseView {
  id: Text,
  category: Category,
  opened: Moment,
  status: Status,
  deadline: Moment?,
  is_your_turn: Bool,
  chain: List<Text>?,  // This and `turn_of` are for staff outside the chain.
  turn_of: Text?,
  locations: List<LocationView>,
  blocks: List<PlaceView>,
  emergency: EmergencyView?,
}

pub CaseView is Json

pub fn of(state: State, viewer: Viewer, id: Str, case: Case) -> CaseView {
  proved require access.may_see(viewer, case)
  claim if not access.may_judge(viewer, case) { result.chain is none and result.turn_of is none }

  // A party who goes by what they're shown doesn't miss their turn.
  claim if case.stage is :escalating(turn) {
    result.deadline == some(turn.deadline)
      and result.is_your_turn == (case.chain[case.past_turns.size] == viewer.id)
  }

  claim result.locations.size == case.locations.size and every i, shown in result.locations {
    shown.id == i
      and shown.address == case.locations[i].address
      and shown.finding == case.locations[i].finding
  }

  shown_to(state, access.standing(viewer, case), id, case)
}

fn shown_to(state: State, viewer: Standing, id: Str, case: Case) -> CaseView {
  var locations = List<LocationView>()
  for location_id, location in case.locations {
    locations.push(LocationView {
      id: location_id,
      address: location.address,
      site: location.place.node_id(),
      finding: location.finding,
    })
  }

  CaseView {
    id,
    category: case.category,
    opened: case.opened,
    status: case.status(),
    deadline: if case.stage is :escalating(turn) { turn.deadline } else { none },
    is_your_turn: case.party_on_turn() == some(viewer.id),
    chain: if viewer.is_judge { case.chain } else { none },
    turn_of: if viewer.is_judge { case.party_on_turn() } else { none },
    locations,
    blocks: case.blocks().map(block => place_view.of(state.nodes, block)),
    emergency: case.emergency.map(it => EmergencyView { until: it.until, locations: it.locations }),
  }
}
