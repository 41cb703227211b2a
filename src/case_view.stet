// What a case looks like to someone who may see it.
import json { Json }
import ./access { Viewer }
import ./cases { Case, Category }

pub data LocationView { id: Int, address: Text }

pub data CaseView {
  id: Text,
  category: Category,
  opened: Moment,
  deadline: Moment?,
  chain: List<Text>?,  // for staff alone
  locations: List<LocationView>,
}

pub CaseView is Json

pub fn of(viewer: Viewer, id: Str, case: Case) -> CaseView {
  :escalating(turn) = case.stage
  var locations = List<LocationView>()
  for location_id, location in case.locations {
    locations.push(LocationView { id: location_id, address: location.address })
  }

  CaseView {
    id,
    category: case.category,
    opened: case.opened,
    deadline: turn.deadline,
    chain: if viewer.is_staff { case.chain } else { none },
    locations,
  }
}
