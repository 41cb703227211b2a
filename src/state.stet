// The stored data. rules.stet and invariants.stet say how it may change.
part invariants, rules

import server/saved_state { Tx }
import server/store
import ./address
import ./appeals { Appeals }
import ./blocks { BlockKey, Blocks }
import ./cases { Approval, Case, Cases, Stage, Suspension }
import ./finding { Finding }
import ./history { Entry, History }
import ./place { Place }
import ./place_view
import ./proposal
import ./removals { Removals }
import ./reports { Report, Reports }
import ./staff { is_staff, staff_role }
import ./tree { Nodes }

pub type State {
  pub nodes: Nodes = store.Table(),
  pub removals: Removals = store.Table(),
  pub cases: Cases = store.Table(),
  pub reports: Reports = store.Table(),
  pub blocks: Blocks = store.Table(),
  pub appeals: Appeals = store.Table(),
  pub history: History = store.Table(),
}

pub State is store.Tables

pub const database = saved_state.Database<State>.new()

// Why a case has changed. Most acts have an entry of their own in its history, but a lift or an
// expiry shows only as the release of the emergency's blocks.
pub type Cause = act(Entry) | lift(reason: Text) | expiry

// Saves a case that may have come to require blocks, or ceased to. Its history gets the cause, and
// then whatever has become of its emergency's blocks.
pub fn State.update_case(edit self, edit tx: Tx, id: Str, case: Case, cause: Cause) {
  claim @cases.row(id) == some(case)
  claim if (old @cases).row(id) is some(earlier) {
    every key: BlockKey {
      every other: Text {
        blocks.lists(@blocks, key, other)
          == ((other == id and blocks.is_among(key, case.blocks()))
            or (blocks.lists(old @blocks, key, other)
              and not (other == id and blocks.is_among(key, earlier.blocks()))))
      }
    }
  }

  claim every at in case.blocks() { blocks.lists(@blocks, blocks.key_of(at), id) }
  claim if (old self).blocks_match_cases() { @blocks_match_cases() }

  earlier = @cases.get(id) else panic("cases are never removed")
  released = blocks.without(earlier.blocks(), case.blocks())
  blocks.release(edit @blocks, released, id)
  blocks.impose(edit @blocks, case.blocks(), id, tx.now)
  @cases.put(id, case)

  if cause is :act(entry) { history.record(edit @history, edit tx, id, entry) }
  if earlier.emergency is none or released.is_empty() { return }

  narrower = place_view.all_in_words(@nodes, narrower_blocks(earlier, case))
  if not narrower.is_empty() {
    narrowing = Entry { event: :emergency_narrowed, blocks: narrower }
    history.record(edit @history, edit tx, id, narrowing)
  }

  history.record(edit @history, edit tx, id, Entry {
    event: :emergency_released,
    blocks: place_view.all_in_words(@nodes, released),
    text: if cause is :lift(reason) { reason } else { none },
  })
}

// The blocks that have taken the place of wider ones in the same emergency. Those of another
// emergency, or of the ordinary proposal, are in the entry for their approval.
fn narrower_blocks(earlier: Case, later: Case) -> List<Place> {
  is_same_emergency = later.emergency is not none and later.round() == earlier.round()
  if is_same_emergency { blocks.without(later.blocks(), earlier.blocks()) } else { [] }
}
