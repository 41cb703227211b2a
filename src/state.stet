// The stored data, and the rules that every change to it has to follow.
import server/saved_state { Tx }
import server/store
import ./blocks { Blocks }
import ./cases { Case, Cases }
import ./history { History }
import ./reports { Reports }
import ./tree { Nodes }

pub const staff_role = 1
pub const admin_role = 2

pub type State {
  pub nodes: Nodes = store.Table(),
  pub cases: Cases = store.Table(),
  pub reports: Reports = store.Table(),
  pub blocks: Blocks = store.Table(),
  pub history: History = store.Table(),
}

pub State is store.Tables

pub const database = saved_state.Database<State>.new()

pub State is saved_state.Stored {
  keeps_members = true

  fn rules(before: State, after: State, edit tx: Tx) {
    // A new table won't compile until it's listed here.
    State { nodes, cases, blocks: _, reports: _, history } = after

    only_staff = nodes.all_changes(before.nodes, (_, _, _) => tx.role >= staff_role)
    tx.guard_rule("only staff change the hosting tree", only_staff)

    two_approvers = cases.all_changes(before.cases, (_, old_case, new_case) => {
      case = new_case else return true
      :blocked(suspension) = case.stage else return true
      old_case?.stage == case.stage
        or suspension.second_approver is not none
        or suspension.blocks.all(block => has_only_upheld_sites(nodes, block.node_id(), case))
    })

    tx.guard_rule("blocking an unrelated site takes two approvers", two_approvers)

    none_added_under_block = nodes.all_changes(before.nodes, (_, old_node, new_node) => {
      node = new_node else return true
      old_node is not none
        or node.kind is not :site
        or blocks.over(after.blocks, node.line).is_empty()
    })

    tx.guard_rule("no site is added under a block", none_added_under_block)

    history_is_fixed = history.all_old_rows(before.history, _ => false)
    tx.guard_rule("a case's history is never rewritten", history_is_fixed)
  }
}

// This walks down the tree, and doesn't share the proposal's way of finding unrelated sites.
fn has_only_upheld_sites(nodes: Nodes, top: Str, case: Case) -> Bool {
  upheld = Set.of(case.upheld().map(location => location.node_id()))
  var waiting: List<Text> = [top]
  while waiting.pop() is some(id) {
    if tree.node_at(nodes, id).kind is :site and not upheld.has(id) { return false }
    waiting.append(nodes.all_with_key(it => it.parent, id).keys())
  }

  true
}
