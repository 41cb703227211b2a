// The stored data. rules.stet and invariants.stet say how it may change.
part invariants, rules

import server/saved_state { Tx }
import server/store
import ./address
import ./appeals { Appeals }
import ./blocks { BlockKey, Blocks }
import ./cases { Case, Cases, Stage }
import ./finding { Finding }
import ./history { History }
import ./place { Place }
import ./proposal
import ./removals { Removals }
import ./reports { Report, Reports }
import ./staff { is_staff, staff_role }
import ./tree { Nodes }

pub type State {
  pub nodes: Nodes = store.Table(),
  pub removals: Removals = store.Table(),
  pub cases: Cases = store.Table(),
  pub reports: Reports = store.Table(),
  pub blocks: Blocks = store.Table(),
  pub appeals: Appeals = store.Table(),
  pub history: History = store.Table(),
}

pub State is store.Tables

pub const database = saved_state.Database<State>.new()

// Saves a case that may have come to require blocks, or ceased to.
pub fn State.update_case(edit self, id: Str, case: Case, now: Moment) {
  // A case's blocks are released before it gets others.
  proved require case.stage is not :blocked(_) or @cases.row(id)?.stage is not some(:blocked(_))
  claim @cases.row(id) == some(case)
  claim if (old self).blocks_match_cases() { @blocks_match_cases() }

  earlier = @cases.get(id) else panic("cases are never removed")
  if case.stage is :blocked(_) {
    blocks.impose(edit @blocks, case.blocks(), id, now)
  } else {
    blocks.release(edit @blocks, earlier.blocks(), id)
  }

  @cases.put(id, case)
}
