// The stored data, and the rules that every change to it has to follow.
import server/saved_state { Tx }
import server/store
import ./appeals { Appeals }
import ./blocks { Blocks }
import ./cases { Case, Cases }
import ./history { History }
import ./place { Place }
import ./reports { Reports }
import ./tree { Nodes }

pub const staff_role = 1
pub const admin_role = 2

pub type State {
  pub nodes: Nodes = store.Table(),
  pub cases: Cases = store.Table(),
  pub reports: Reports = store.Table(),
  pub blocks: Blocks = store.Table(),
  pub appeals: Appeals = store.Table(),
  pub history: History = store.Table(),
}

pub State is store.Tables

pub const database = saved_state.Database<State>.new()

// Saves a case that may have come to require blocks, or ceased to.
pub fn State.update_case(edit self, id: Str, case: Case, now: Moment) {
  earlier = @cases.get(id) else panic("cases are never removed")
  if case.stage is :blocked(_) {
    blocks.impose(edit @blocks, case.blocks(), id, now)
  } else {
    blocks.release(edit @blocks, earlier.blocks(), id)
  }

  @cases.put(id, case)
}

pub State is saved_state.Stored {
  keeps_members = true

  fn rules(before: State, after: State, edit tx: Tx) {
    // A new table won't compile until it's listed here.
    State { nodes, cases, blocks: _, reports: _, appeals, history } = after

    only_staff = nodes.all_changes(before.nodes, (_, _, _) => tx.role >= staff_role)
    tx.guard_rule("only staff change the hosting tree", only_staff)

    // Cases and blocks keep nodes' lines, and look those nodes up later.
    tree_stays_whole = nodes.all_changes(before.nodes, (id, old_node, new_node) => {
      if new_node is some(node) { return old_node is none or old_node?.line == node.line }
      nodes.count_by(it => it.parent, id) == 0
        and cases.count_by(it => it.open_at, id) == 0
        and after.blocks.count_under(id) == 0
    })

    tx.guard_rule("a node never moves, and stays while it's in use", tree_stays_whole)

    two_approvers = cases.all_changes(before.cases, (_, old_case, new_case) => {
      case = new_case else return true
      :blocked(suspension) = case.stage else return true
      old_case?.stage == case.stage
        or suspension.second_approver is not none
        or suspension.blocks.all(block => has_only_upheld_sites(nodes, block.node_id(), case))
    })

    tx.guard_rule("blocking an unrelated site takes two approvers", two_approvers)

    // It takes two rules to keep a case's blocks in place, since either table could be edited.
    none_lifted_early = after.blocks.all_changes(before.blocks, (_, old_block, new_block) => {
      block = old_block else return true
      block.required_by.all(id => {
        (new_block is some(kept) and kept.required_by.has(id))
          or not (cases.get(id) is some(case) and case.stage is :blocked(_))
      })
    })

    kept_blocks = tx.keeps_rule("a block stays while a case requires it", none_lifted_early)
    proved require kept_blocks

    blocks_follow_cases = cases.all_changes(before.cases, (id, old_case, new_case) => {
      case = new_case else return false
      case.blocks().all(at => after.is_required_by(at, id))
        and (old_case?.blocks() else []).all(
          at => case.blocks().has(at) or not after.is_required_by(at, id)
        )
    })

    tx.guard_rule("a case holds just the blocks that it requires", blocks_follow_cases)

    none_added_under_block = nodes.all_changes(before.nodes, (_, old_node, new_node) => {
      node = new_node else return true
      old_node is not none
        or node.kind is not :site
        or blocks.over(after.blocks, node.line).is_empty()
    })

    tx.guard_rule("no site is added under a block", none_added_under_block)

    decided_once = appeals.all_old_rows(before.appeals, appeal => appeal.decision is none)
    tx.guard_rule("an appeal is decided once", decided_once)

    history_is_fixed = history.all_old_rows(before.history, _ => false)
    tx.guard_rule("a case's history is never rewritten", history_is_fixed)
  }
}

fn State.is_required_by(self, at: Place, case_id: Str) -> Bool {
  @blocks.get(blocks.key_of(at)) is some(block) and block.required_by.has(case_id)
}

// This walks down the tree, and doesn't share the proposal's way of finding unrelated sites.
fn has_only_upheld_sites(nodes: Nodes, top: Str, case: Case) -> Bool {
  upheld = Set.of(case.upheld().map(location => location.node_id()))
  var waiting: List<Text> = [top]
  while waiting.pop() is some(id) {
    if tree.node_at(nodes, id).kind is :site and not upheld.has(id) { return false }
    waiting.append(nodes.all_with_key(it => it.parent, id).keys())
  }

  true
}
