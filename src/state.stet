// The stored data, and the rules that every change to it has to follow.
import server/saved_state { Tx }
import server/store
import ./cases { Cases }
import ./history { History }
import ./reports { Reports }
import ./tree { Nodes }

pub const staff_role = 1
pub const admin_role = 2

pub type State {
  pub nodes: Nodes = store.Table(),
  pub cases: Cases = store.Table(),
  pub reports: Reports = store.Table(),
  pub history: History = store.Table(),
}

pub State is store.Tables

pub const database = saved_state.Database<State>.new()

pub State is saved_state.Stored {
  keeps_members = true

  fn rules(before: State, after: State, edit tx: Tx) {
    // A new table won't compile until it's listed here.
    State { nodes, cases: _, reports: _, history } = after

    only_staff = nodes.all_changes(before.nodes, (_, _, _) => tx.role >= staff_role)
    tx.guard_rule("only staff change the hosting tree", only_staff)

    history_is_fixed = history.all_old_rows(before.history, _ => false)
    tx.guard_rule("a case's history is never rewritten", history_is_fixed)
  }
}
