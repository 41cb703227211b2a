// Keeps a part of the store free for answers, appeals and staff. The store refuses additions from
// three quarters of the memory limit, so what can be sent without end has to stop well before that.
import error
import runtime
import ./state { database }

// A case grows by about 450 bytes when a turn ends, which can add up to more than its reports took.
const bytes_per_turn = 600

// Whether half of the memory limit is in use, or will be once the open cases have had their turns.
pub fn is_short() -> Bool {
  limit = runtime.read(:memory_limit) else return false
  in_use = runtime.read(:memory_long_lived) else return false
  turns = database.state().cases.all_by(it => it.open_for).count()
  in_use + turns * bytes_per_turn >= limit / 2
}

// The store's own refusal. Fail with it inside the change, so that a request which repeats an
// `idempotency-key` still gets its first reply.
pub fn refusal() -> error.Error {
  error.new_with_cause(507, "the rest of the store is kept for answers and staff", :no_memory)
}
