// Appeals against a case's blocks. Each stays open until staff decide it, even if its case moves
// on.
import server/store

// `reopened` sends the case back for a new approval, as when a narrower block will do. It also ends
// an emergency.
// `overturned` dismisses the whole complaint. Both release the case's blocks.
pub type Outcome = denied | reopened | overturned

pub data Decision { outcome: Outcome, at: Moment, text: Text }

pub data Appeal { case_id: Text, party: Text, at: Moment, text: Text, decision: Decision? = none }

pub data AppealIndexes { party: store.Index<Text>, open: store.Index<(Text, Text)> }

pub AppealIndexes is store.Indexes<Text, Appeal> {
  fn add_keys(edit self, _id: Text, appeal: Appeal) {
    @party.add(appeal.party)
    if appeal.decision is none { @open.add_unique((appeal.case_id, appeal.party)) }
  }
}

pub type Appeals = store.Table<Text, Appeal, store.InMemory, AppealIndexes>

pub spec fn has_open(appeals: Appeals, case_id: Str, party: Str) -> Bool {
  any id: Text {
    appeals.row(id) is some(appeal)
      and appeal.case_id == case_id
      and appeal.party == party
      and appeal.decision is none
  }
}
