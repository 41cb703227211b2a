// The routes by which staff weigh a proposal and approve it.
import json { Json }
import server/http { Request, Response, Staff }
import server/verbs { Verbs }
import ./access
import ./case_view
import ./cases { Approval }
import ./fields { Statement }
import ./history { Entry }
import ./place_view
import ./proposal
import ./proposal_view { ProposalView }
import ./state { database }

pub fn add_routes(edit router: http.Router<Text>) {
  router.read("GET /cases/:id/proposal", show_proposal)
  router.write("POST /cases/:id/approvals", approve)
}

fn show_proposal(caller: Staff<Text>, request: Request, id: Str) -> ProposalView {
  viewer = access.viewer_for_staff_read(caller)
  people = database.members()
  database.read(request, state => {
    case = access.case_to_judge(state, viewer, id)
    proposed = proposal.for_case(state.nodes, state.removals, case)
    proposal_view.of(state.nodes, proposed, case.first_approver(proposed, people))
  })
}

data NewApproval is Json { fingerprint: Text, text: Statement }

fn approve(caller: Staff<Text>, request: Request, id: Str, new: NewApproval) -> Response {
  database.write(request, caller, (state, tx) => {
    viewer = access.viewer_for_staff_change(tx)
    var case = access.case_to_judge(state, viewer, id)
    proposed = proposal.for_case(state.nodes, state.removals, case)
    case.approve(proposed, Approval { by: tx.user_id, fingerprint: new.fingerprint }, tx.members)
    entry = Entry {
      event: if case.stage is :blocked(_) { :blocked } else { :first_approval },
      blocks: place_view.all_in_words(state.nodes, proposed.blocks),
      text: new.text,
    }

    state.update_case(edit tx, id, case, :act(entry))
    http.json_of(200, case_view.of(state, viewer, id, case))
  })
}
