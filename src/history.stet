// What has happened in each case.
import server/saved_state { Tx }
import server/store

pub type Event = passed_on | turn_ran_out

pub data Entry {
  event: Event,
  party: Text? = none,  // An entry that's about one party is hidden from the others.
}

// `by` is none for what the service did by itself.
pub data Recorded { at: Moment, by: Text?, entry: Entry }

pub type History = store.Table<(Text, Text), Recorded>  // by case and then in order

pub fn record(edit history: History, edit tx: Tx, case_id: Str, entry: Entry) {
  by: Text? = if tx.user_id.is_empty() { none } else { tx.user_id }
  history.insert((case_id, tx.new_id()), Recorded { at: tx.now, by, entry })
}
