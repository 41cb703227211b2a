// What the service proposes for a case whose time has run out, or for an emergency. It's worked out
// afresh each time, since the tree and the case's locations can change while it waits for approval.
part fingerprints

import codec
import error
import json { Json }
import sha256
import ./cases { Case }
import ./narrowest { cover_all, is_choice, is_unrelated_site }
import ./place { Place }
import ./removals { Removals, was_under }
import ./tree { Nodes }

// An emergency's proposal has the ids of the locations that were chosen, and its case's round.
pub type Kind = ordinary | emergency(ids: List<Int>, round: Round)

pub type Proposal {
  pub readonly kind: Kind,
  pub readonly upheld: List<Place>,  // or for an emergency, those that were chosen
  pub readonly blocks: List<Place>,
  pub readonly unrelated_sites: List<Text>,  // their ids
  pub readonly removed_sites: List<Text>,    // their domains
}
  claim cover_all(@blocks, @upheld)

// Whether these blocks, for these locations, would need a second approver in this case.
pub spec fn takes_two(
  nodes: Nodes,
  removed: Removals,
  case: Case,
  blocks: [Place],
  upheld: [Place],
) -> Bool {
  (any id: Text { is_unrelated_site(nodes, id, blocks, upheld) })
    or any domain: Text { was_under(removed, case.removals_before, blocks, domain) }
}

pub fn for_case(nodes: Nodes, removed: Removals, case: Case) -> Proposal {
  claim succeeds == (case.stage is :proposed(_))
  claim if succeeds {
    result == work_out(nodes, removed, case, case.upheld(), :ordinary)
  }

  if case.stage is not :proposed(_) {
    fail error.conflict("the case has no proposal now", code: "wrong_status")
  }

  work_out(nodes, removed, case, case.upheld(), :ordinary)
}

// The proposal as it would be if just the locations from `Case.choose_for_emergency` were upheld.
pub fn for_emergency(nodes: Nodes, removed: Removals, case: Case, chosen: List<Int>) -> Proposal {
  claim result.kind == :emergency(chosen, case.round()) and result.upheld == case.places(chosen)

  // One approver is enough only if each site under the blocks has a chosen location.
  claim if result.approvers_needed() == 1 {
    every site_id: Text {
      if nodes.row(site_id) is some(site)
          and site.kind is :site
          and any block in result.blocks { site.line.starts_with(block.line) } {
        any id in chosen { case.locations[id].place.node_id() == site_id }
      }
    }
  }

  work_out(nodes, removed, case, case.places(chosen), :emergency(chosen, case.round()))
}

fn work_out(
  nodes: Nodes,
  removed: Removals,
  case: Case,
  upheld: List<Place>,
  kind: Kind,
) -> Proposal {
  claim result.upheld == upheld and result.kind == kind
  claim is_choice(nodes, result.blocks, upheld)
  claim every id: Text {
    result.unrelated_sites.has(id) == is_unrelated_site(nodes, id, result.blocks, upheld)
  }

  claim every domain: Text {
    result.removed_sites.has(domain)
      == was_under(removed, case.removals_before, result.blocks, domain)
  }

  claim every i in 1..result.removed_sites.size {
    result.removed_sites[i - 1] < result.removed_sites[i]
  }

  claim result.approvers_needed()
    == if takes_two(nodes, removed, case, result.blocks, upheld) { 2 } else { 1 }

  // Any other choice affects each of these unrelated sites too.
  claim every other: List<Place> {
    if is_choice(nodes, other, upheld) {
      every id in result.unrelated_sites { is_unrelated_site(nodes, id, other, upheld) }
    }
  }

  blocks = narrowest.blocks_for(nodes, upheld)
  unrelated_sites = narrowest.unrelated_sites(nodes, case.account[0], blocks, upheld)
  removed_sites = removals.domains_under(removed, case.removals_before, case.account[0], blocks)
  Proposal { kind, upheld, blocks, unrelated_sites, removed_sites }
}

pub fn Proposal.approvers_needed(self) -> Int {
  if @unrelated_sites.is_empty() and @removed_sites.is_empty() { 1 } else { 2 }
}

// One available block, for staff to compare with the others.
pub data Candidate { block: Place, locations_covered: Int, unrelated_sites: Int }

// Each block that's available for an upheld location, with those that affect the fewest unrelated
// sites first. A path's parent folders are left out, since they're never narrower than it is.
pub fn Proposal.candidates(self, nodes: Nodes) -> List<Candidate> {
  var blocks = Set<Place>()
  for location in @upheld {
    blocks.add(narrowest.block_for(nodes, location))
    for depth, id in reverse location.line {
      if tree.node_at(nodes, id).can_block {
        blocks.add(Place { line: copy location.line[..depth + 1] })
      }
    }
  }

  related = Set.of(@upheld.map(location => location.node_id()))
  var unrelated_under = Map<Text, Int>()
  for server in Set.of(@upheld.map(location => location.line[0])) {
    for id in tree.sites_on(nodes, server) {
      if related.has(id) { continue }
      site = tree.node_at(nodes, id)
      for above in site.line[..site.line.size - 1] { unrelated_under.increment(above) }
    }
  }

  var candidates = blocks.map(block => Candidate {
    block,
    locations_covered: @upheld.count(location => block.covers(location)),
    unrelated_sites: unrelated_under.get(block.node_id()) else 0,
  })

  candidates.sort_by(candidate => candidate.unrelated_sites)
  candidates
}
