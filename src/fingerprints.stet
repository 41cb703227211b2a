// An approval names the fingerprint of the proposal that its giver read, so that it can't count for
// anything that they didn't see.
//
// First approvals are saved by their fingerprints, so those that earlier builds gave have to go on
// counting. That takes three allowances, which are all made in this file:
// - Earlier builds had no `removed_sites`, so that isn't hashed when it's empty.
// - They had no rounds, so the first round isn't hashed either.
// - They saved whether a case had had an emergency, but not how many. Such a case is in the round
//   `after_uncounted`. That is hashed, so that what was read before its emergency is stale. But a
//   first approval that's already saved there has no round in its fingerprint, and still counts.
part of proposal

type Count = Int where it >= 1

// A case begins a new round each time an emergency comes into force. An emergency's fingerprint
// includes the round, so no approval can be used for two of them.
pub type Round =
  | first            // The case has had no emergency.
  | after_uncounted  // It has only had those of earlier builds.
  | after(Count)     // It has had this many, besides any of those.

// For the two fields that a case saves its round in.
pub fn Round.from_saved(has_had_emergency: Bool, emergency_count: Size) -> Round {
  if not has_had_emergency { return :first }
  if emergency_count == 0 { :after_uncounted } else { :after(emergency_count) }
}

// How many emergencies have been counted before this round.
pub fn Round.counted(self) -> Int {
  match self {
    :first | :after_uncounted => 0
    :after(count) => count
  }
}

// What's hashed, as JSON. A field that's none is left out. Don't rename or reorder these.
data Fingerprinted is Json {
  upheld: List<Place>,
  blocks: List<Place>,
  unrelated_sites: List<Text>,
  removed_sites: List<Text>?,
  emergency_locations: List<Int>? = none,
  emergency_round: Int? = none,
}

fn Proposal.fingerprinted(self) -> Fingerprinted {
  common = Fingerprinted {
    upheld: @upheld,
    blocks: @blocks,
    unrelated_sites: @unrelated_sites,
    removed_sites: if @removed_sites.is_empty() { none } else { @removed_sites },
  }

  match @kind {
    :ordinary => common
    :emergency(ids, round) => Fingerprinted {
      ..common,
      emergency_locations: ids,
      emergency_round: if round is :first { none } else { round.counted() },
    }
  }
}

pub fn Proposal.fingerprint(self) -> Text {
  codec.hex(sha256.sha256(json.encode(@fingerprinted())))
}

// Whether a saved first approval with this fingerprint is of this proposal.
pub fn Proposal.was_approved_as(self, fingerprint: Str) -> Bool {
  // The rules and the code both call this, so only this claim would notice if it took too much.
  claim if @kind is not :emergency(_, :after_uncounted) {
    result == (fingerprint == @fingerprint())
  }

  if fingerprint == @fingerprint() { return true }
  :emergency(ids, :after_uncounted) = @kind else return false
  fingerprint == Proposal { ..self, kind: :emergency(ids, :first) }.fingerprint()
}

// Two proposals could only share a fingerprint by a collision in SHA-256.
pub proof fn a_fingerprint_names_one_proposal(one: Proposal, other: Proposal) {
  spec (one_text, other_text) =
    (json.encode(one.fingerprinted()), json.encode(other.fingerprinted()))
  claim if one.fingerprint() == other.fingerprint() {
    sha256.sha256(one_text) == sha256.sha256(other_text)
  }

  claim if one_text == other_text {
    json.try_decode<Fingerprinted>(one_text) == one.fingerprinted() and one == other
  }
}

// A proposal that was read before an emergency came into force is never the same as an emergency's
// that's read afterwards, whatever their trees and locations.
pub proof fn an_emergency_outdates_earlier_readings(
  read: Proposal,
  earlier: Case,
  current: Proposal,
  later: Case,
) {
  require if read.kind is :emergency(_, round) { round == earlier.round() }
  require current.kind is :emergency(_, round) and round == later.round()
  require later.round().counted() > earlier.round().counted()
  claim read != current
}
