// The stored data. rules.stet and invariants.stet say how it may change.
part invariants, rules

import server/saved_state { Tx }
import server/store
import ./address
import ./appeals { Appeals }
import ./blocks { BlockKey, Blocks }
import ./cases { Approval, Case, Cases, Stage, Suspension }
import ./finding { Finding }
import ./history { Entry, History }
import ./place { Place }
import ./place_view
import ./proposal
import ./removals { Removals }
import ./reports { Report, Reports }
import ./staff { is_staff, staff_role }
import ./tree { Nodes }

pub type State {
  pub nodes: Nodes = store.Table(),
  pub removals: Removals = store.Table(),
  pub cases: Cases = store.Table(),
  pub reports: Reports = store.Table(),
  pub blocks: Blocks = store.Table(),
  pub appeals: Appeals = store.Table(),
  pub history: History = store.Table(),
}

pub State is store.Tables

pub const database = saved_state.Database<State>.new()

// Saves a case that may have come to require blocks, or ceased to. Record what changed it first,
// since this adds the entry for any of its emergency's blocks that are released, with `text`.
pub fn State.update_case(edit self, edit tx: Tx, id: Str, case: Case, text: Text? = none) {
  claim @cases.row(id) == some(case)
  claim if (old @cases).row(id) is some(earlier) {
    every key: BlockKey {
      every other: Text {
        blocks.lists(@blocks, key, other)
          == ((other == id and blocks.is_among(key, case.blocks()))
            or (blocks.lists(old @blocks, key, other)
              and not (other == id and blocks.is_among(key, earlier.blocks()))))
      }
    }
  }

  claim every at in case.blocks() { blocks.lists(@blocks, blocks.key_of(at), id) }
  claim if (old self).blocks_match_cases() { @blocks_match_cases() }

  earlier = @cases.get(id) else panic("cases are never removed")
  released = blocks.without(earlier.blocks(), case.blocks())
  blocks.release(edit @blocks, released, id)
  blocks.impose(edit @blocks, case.blocks(), id, tx.now)
  @cases.put(id, case)

  if earlier.emergency is not none and not released.is_empty() {
    entry = Entry {
      event: :emergency_released,
      blocks: place_view.all_in_words(@nodes, released),
      text,
    }

    history.record(edit @history, edit tx, id, entry)
  }
}
