// The turns, as a case goes down its chain.
import server/http { Request, Response, SignedIn }
import server/jobs
import server/saved_state { Tx }
import server/verbs { Verbs }
import ./access
import ./case_view
import ./history { Entry }
import ./state { State, database }

pub fn add_routes(edit router: http.Router<Text>) {
  router.write("POST /cases/:id/pass", pass_on)
  router.background(() => jobs.when_due(database, s => s.cases.times(it => it.turn_ends), run_out))
}

fn pass_on(caller: SignedIn<Text>, request: Request, id: Str) -> Response {
  viewer = access.viewer_for(caller)
  database.write(request, caller, (state, tx) => {
    var case = access.case(state, viewer, id)
    case.pass_on(tx.user_id, tx.now)
    state.cases.put(id, case)
    history.record(edit state.history, edit tx, id, Entry { event: :passed_on, party: tx.user_id })
    http.json_of(200, case_view.of(viewer, id, case))
  })
}

fn run_out(edit state: State, edit tx: Tx, id: Str) {
  var case = state.cases.get(id) else panic("a case that's due is there")
  party = case.party_on_turn()
  if not case.run_out(tx.now) { return }  // The clock was set back, so this is tried again later.

  state.cases.put(id, case)
  history.record(edit state.history, edit tx, id, Entry { event: :turn_ran_out, party })
}
