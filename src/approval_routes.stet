// The routes by which staff weigh a proposal and approve it.
import json { Json }
import server/http { Request, Response, Staff }
import server/verbs { Verbs }
import ./access
import ./case_view
import ./cases { Approval }
import ./fields { Statement }
import ./history { Entry }
import ./place_view { PlaceView }
import ./proposal
import ./state { database }
import ./tree

pub fn add_routes(edit router: http.Router<Text>) {
  router.read("GET /cases/:id/proposal", show_proposal)
  router.write("POST /cases/:id/approvals", approve)
}

data CandidateView { block: PlaceView, locations_covered: Int, unrelated_sites: Int }

data ProposalView is Json {
  fingerprint: Text,
  blocks: List<PlaceView>,
  unrelated_sites: List<Text>,
  removed_sites: List<Text>,
  approvers_needed: Int,
  approved_by: Text?,
  candidates: List<CandidateView>,
}

fn show_proposal(caller: Staff<Text>, request: Request, id: Str) -> ProposalView {
  viewer = access.staff_viewer(caller)
  people = database.members()
  database.read(request, state => {
    case = access.case_to_judge(state, viewer, id)
    proposed = proposal.for_case(state.nodes, state.removals, case)
    ProposalView {
      fingerprint: proposed.fingerprint(),
      blocks: proposed.blocks.map(block => place_view.of(state.nodes, block)),
      unrelated_sites: proposed.unrelated_sites.map(site => tree.node_at(state.nodes, site).name),
      removed_sites: proposed.removed_sites,
      approvers_needed: proposed.approvers_needed(),
      approved_by: case.first_approver(proposed, people),
      candidates: proposed.candidates(state.nodes).map(candidate => CandidateView {
        block: place_view.of(state.nodes, candidate.block),
        locations_covered: candidate.locations_covered,
        unrelated_sites: candidate.unrelated_sites,
      }),
    }
  })
}

data NewApproval is Json { fingerprint: Text, text: Statement }

fn approve(caller: Staff<Text>, request: Request, id: Str, new: NewApproval) -> Response {
  database.write(request, caller, (state, tx) => {
    viewer = access.viewer_of(tx)
    var case = access.case_to_judge(state, viewer, id)
    proposed = proposal.for_case(state.nodes, state.removals, case)
    case.approve(proposed, Approval { by: tx.user_id, fingerprint: new.fingerprint }, tx.members)
    state.update_case(id, case, tx.now)
    history.record(edit state.history, edit tx, id, Entry {
      event: if case.stage is :blocked(_) { :blocked } else { :first_approval },
      blocks: proposed.blocks.map(block => place_view.of(state.nodes, block).in_words()),
      text: new.text,
    })

    http.json_of(200, case_view.of(state, viewer, id, case))
  })
}
