// The routes by which staff weigh a proposal.
import json { Json }
import server/http { Request, Staff }
import server/verbs { Verbs }
import ./access
import ./place_view { PlaceView }
import ./proposal
import ./state { database }
import ./tree

pub fn add_routes(edit router: http.Router<Text>) {
  router.read("GET /cases/:id/proposal", show_proposal)
}

data CandidateView { block: PlaceView, locations_covered: Int, unrelated_sites: Int }

data ProposalView is Json {
  fingerprint: Text,
  blocks: List<PlaceView>,
  unrelated_sites: List<Text>,
  approvers_needed: Int,
  candidates: List<CandidateView>,
}

fn show_proposal(caller: Staff<Text>, request: Request, id: Str) -> ProposalView {
  viewer = access.staff_viewer(caller)
  database.read(request, state => {
    proposed = proposal.for_case(state.nodes, access.case(state, viewer, id))
    ProposalView {
      fingerprint: proposed.fingerprint(),
      blocks: proposed.blocks.map(block => place_view.of(state.nodes, block)),
      unrelated_sites: proposed.unrelated_sites.map(site => tree.node_at(state.nodes, site).name),
      approvers_needed: proposed.approvers_needed(),
      candidates: proposed.candidates(state.nodes).map(candidate => CandidateView {
        block: place_view.of(state.nodes, candidate.block),
        locations_covered: candidate.locations_covered,
        unrelated_sites: candidate.unrelated_sites,
      }),
    }
  })
}
