// The turns, as a case goes down its chain.
import json { Json }
import server/http { Request, Response, SignedIn, Staff }
import server/jobs
import server/rate
import server/saved_state { Tx }
import server/verbs { Verbs }
import ./access { Viewer }
import ./case_view
import ./fields { LocationIds, Statement }
import ./finding { Answer, Ruling }
import ./history { Entry, Event }
import ./room
import ./state { State, database }

pub fn add_routes(edit router: http.Router<Text>) {
  router.write("POST /cases/:id/pass", pass_on)
  router.write("POST /cases/:id/answers", add_answer)
  router.write("POST /cases/:id/remarks", add_remark)
  router.write("POST /cases/:id/rulings", add_ruling)
  router.background(() => jobs.when_due(database, s => s.cases.times(it => it.turn_ends), run_out))
}

fn pass_on(caller: SignedIn<Text>, request: Request, id: Str) -> Response {
  viewer = access.viewer_for_member(caller)
  database.write(request, caller, (state, tx) => {
    var case = access.case(state, viewer, id)
    case.pass_on(tx.user_id, tx.now)
    state.cases.put(id, case)
    history.record(edit state.history, edit tx, id, Entry { event: :passed_on, party: tx.user_id })
    http.json_of(200, case_view.of(state, viewer, id, case))
  })
}

data NewAnswer is Json { answer: Answer, locations: LocationIds, text: Statement }

table answer_event(answer: Answer) -> Event {
  :fix     => :fix_claimed
  :contest => :contested
}

fn add_answer(caller: SignedIn<Text>, request: Request, id: Str, new: NewAnswer) -> Response {
  viewer = access.viewer_for_member(caller)
  database.write(request, caller, (state, tx) => take_answer(edit state, edit tx, viewer, id, new))
}

// This is the route's whole change, so that the claim covers every way that it could refuse.
fn take_answer(
  edit state: State,
  edit tx: Tx,
  viewer: Viewer,
  id: Str,
  new: NewAnswer,
) -> Response {
  claim if (old state).cases.row(id) is some(case)
      and access.may_see(viewer, case)
      and case.is_open_to_answer(old tx.user_id, new.locations, old tx.now) {
    succeeds
      and result.status == 200
      and state.cases.row(id) is some(answered)
      and every location in new.locations {
        answered.locations[location].finding is :contested | :fix_claimed
      }
  }

  NewAnswer { answer, locations, text } = new
  var case = access.case(state, viewer, id)
  case.answer(tx.user_id, answer, locations, tx.now)

  // `room.is_short` doesn't stop new members or other parties' answers, which can still fill the
  // store. That mustn't cost anyone their turn.
  tx.allow_when_full()
  state.cases.put(id, case)
  entry = Entry { event: answer_event(answer), party: tx.user_id, locations, text }
  history.record(edit state.history, edit tx, id, entry)
  http.json_of(200, case_view.of(state, viewer, id, case))
}

data NewRemark is Json { text: Statement }

// Anyone can open more cases, so a quota in each case doesn't keep a party from filling the store.
const remarks = rate.Rate { name: "remarks", n: 600, per: 1h }

// A party can tell staff something at any time, such as that they've fixed the problem after their
// turn. It holds nothing up.
fn add_remark(caller: SignedIn<Text>, request: Request, id: Str, new: NewRemark) -> Response {
  rate.enforce(remarks, caller.id)
  is_short_of_room = room.is_short()
  database.write(request, caller, (state, tx) => {
    _ = access.case(state, access.viewer_for_member(caller), id)
    history.check_quota(state.history, id, tx.user_id)
    if is_short_of_room { fail room.refusal() }
    entry = Entry { event: :remarked, party: tx.user_id, text: new.text }
    history.record(edit state.history, edit tx, id, entry)
    http.empty(204)
  })
}

data NewRuling is Json { ruling: Ruling, locations: LocationIds, text: Statement }

table ruling_event(ruling: Ruling) -> Event {
  :uphold      => :upheld
  :dismiss     => :dismissed
  :confirm_fix => :fix_confirmed
}

fn add_ruling(caller: Staff<Text>, request: Request, id: Str, new: NewRuling) -> Response {
  NewRuling { ruling, locations, text } = new
  database.write(request, caller, (state, tx) => {
    viewer = access.viewer_for_staff_change(tx)
    var case = access.case_to_judge(state, viewer, id)
    case.rule(ruling, locations, state.nodes)
    entry = Entry { event: ruling_event(ruling), locations, text }
    state.update_case(edit tx, id, case, :act(entry))
    http.json_of(200, case_view.of(state, viewer, id, case))
  })
}

fn run_out(edit state: State, edit tx: Tx, id: Str) {
  var case = state.cases.get(id) else panic("a case that's due is there")
  party = case.party_on_turn()
  if not case.run_out(tx.now) { return }  // The clock was set back, so this is tried again later.

  state.cases.put(id, case)
  history.record(edit state.history, edit tx, id, Entry { event: :turn_ran_out, party })
}
