// What has happened in each case.
import error
import server/saved_state { Tx }
import server/store

pub type Event =
  | passed_on
  | turn_ran_out
  | fix_claimed
  | contested
  | remarked
  | upheld
  | dismissed
  | fix_confirmed
  | first_approval
  | blocked
  | appealed
  | appeal_decided
  | reopened
  | overturned
  | closed
  | restored
  | login_reset
  | emergency_approval
  | emergency_blocked
  | emergency_released
  | emergency_narrowed

pub data Entry {
  event: Event,
  party: Text? = none,  // An entry that's about one party is hidden from the others.
  locations: List<Int> = [],
  blocks: List<Text> = [],  // in words, since their nodes may be removed later
  text: Text? = none,
}

// `by` is none for what the service did by itself.
pub data Recorded { at: Moment, by: Text?, entry: Entry }

pub data HistoryIndexes { party: store.Index<(Text, Text)> }  // by case and party

pub HistoryIndexes is store.Indexes<(Text, Text), Recorded> {
  fn add_keys(edit self, key: (Text, Text), recorded: Recorded) {
    if recorded.entry.party is some(party) { @party.add((key.0, party)) }
  }
}

// By case, and then in order.
pub type History = store.Table<(Text, Text), Recorded, store.InMemory, HistoryIndexes>

pub const max_entries_per_party = 1_000

// Call this before recording anything that a party can repeat at will. An answer or an appeal can't
// be repeated until staff have dealt with it, and must never be refused for this.
pub fn check_quota(history: History, case_id: Str, party: Str) {
  if history.count_by(it => it.party, (case_id, party)) >= max_entries_per_party {
    fail error.conflict("you've written too much in this case", code: "too_many_entries")
  }
}

pub fn record(edit history: History, edit tx: Tx, case_id: Str, entry: Entry) {
  by: Text? = if tx.user_id.is_empty() { none } else { tx.user_id }
  history.insert((case_id, tx.new_id()), Recorded { at: tx.now, by, entry })
}
