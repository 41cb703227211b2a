// The routes by which staff block live abuse without waiting for the turns.
import error
import server/http { Request, Staff }
import server/verbs { Verbs }
import ./access
import ./proposal
import ./proposal_view { ProposalView }
import ./state { database }

pub fn add_routes(edit router: http.Router<Text>) {
  router.read("GET /cases/:id/emergency", show_proposal)
}

data Choice is http.Query { locations: Text = "" }  // as in "0,2"

fn Choice.ids(self) -> List<Int> {
  if @locations.is_empty() { return [] }
  @locations.split(',').map(id => {
    error.check_field("locations", id.to_int(), "has to be ids with commas between them")
  })
}

fn show_proposal(caller: Staff<Text>, request: Request, id: Str, choice: Choice) -> ProposalView {
  viewer = access.staff_viewer(caller)
  ids = choice.ids()
  people = database.members()
  database.read(request, state => {
    case = access.case_to_judge(state, viewer, id)
    proposed = proposal.for_emergency(state.nodes, state.removals, case, ids)
    proposal_view.of(state.nodes, proposed, case.first_approver(proposed, people))
  })
}
