// How a proposal is shown to staff.
import json { Json }
import ./place_view { PlaceView }
import ./proposal { Proposal }
import ./tree { Nodes }

pub data CandidateView { block: PlaceView, locations_covered: Int, unrelated_sites: Int }

pub data ProposalView {
  fingerprint: Text,
  blocks: List<PlaceView>,
  unrelated_sites: List<Text>,
  removed_sites: List<Text>,
  approvers_needed: Int,
  approved_by: Text?,
  candidates: List<CandidateView>,
}

pub ProposalView is Json

pub fn of(nodes: Nodes, proposed: Proposal, approved_by: Text?) -> ProposalView {
  ProposalView {
    fingerprint: proposed.fingerprint(),
    blocks: proposed.blocks.map(block => place_view.of(nodes, block)),
    unrelated_sites: proposed.unrelated_sites.map(site => tree.node_at(nodes, site).name),
    removed_sites: proposed.removed_sites,
    approvers_needed: proposed.approvers_needed(),
    approved_by,
    candidates: proposed.candidates(nodes).map(candidate => CandidateView {
      block: place_view.of(nodes, candidate.block),
      locations_covered: candidate.locations_covered,
      unrelated_sites: candidate.unrelated_sites,
    }),
  }
}
