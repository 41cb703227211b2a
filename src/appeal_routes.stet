// The routes by which those who are blocked appeal, and staff hear them.
import error
import json { Json }
import server/http { Created, Reply, Request, Response, SignedIn, Staff }
import server/saved_state { Tx }
import server/verbs { Verbs }
import ./access { Viewer }
import ./appeals { Appeal, Decision, Outcome }
import ./fields { Statement }
import ./history { Entry, Event }
import ./paging { PageSize }
import ./state { State, database }

pub fn add_routes(edit router: http.Router<Text>) {
  router.write("POST /cases/:id/appeals", add)
  router.read("GET /appeals", list)
  router.write("POST /appeals/:id/decision", decide)
}

data AppealView is Json {
  id: Text,
  case: Text,
  party: Text,
  at: Moment,
  text: Text,
  outcome: Outcome?,
  reason: Text?,
}

fn view(id: Str, appeal: Appeal) -> AppealView {
  Appeal { case_id, party, at, text, decision } = appeal
  AppealView {
    id,
    case: case_id,
    party,
    at,
    text,
    outcome: decision?.outcome,
    reason: decision?.text,
  }
}

data NewAppeal is Json { text: Statement }

fn add(caller: SignedIn<Text>, request: Request, id: Str, new: NewAppeal) -> Response {
  viewer = access.viewer_for_member(caller)
  database.write(request, caller, (state, tx) => take_appeal(edit state, edit tx, viewer, id, new))
}

// This is the route's whole change, so that the claim covers every way that it could refuse.
fn take_appeal(
  edit state: State,
  edit tx: Tx,
  viewer: Viewer,
  id: Str,
  new: NewAppeal,
) -> Response {
  claim if access.may_appeal(old state, viewer, id)
      and not appeals.has_open((old state).appeals, id, old tx.user_id) {
    succeeds and result.status == 201 and appeals.has_open(state.appeals, id, old tx.user_id)
  }

  access.permit_appeal(state, viewer, id)
  if state.appeals.count_by(it => it.open, (id, tx.user_id)) > 0 {
    fail error.conflict("your last appeal hasn't been decided", code: "appeal_open")
  }

  // `room.is_short` doesn't stop new members or answers, which can still fill the store. That
  // mustn't cost anyone their hearing.
  tx.allow_when_full()
  appeal_id = tx.new_id()
  appeal = Appeal { case_id: id, party: tx.user_id, at: tx.now, text: new.text }
  state.appeals.insert(appeal_id, appeal)
  entry = Entry { event: :appealed, party: tx.user_id, text: new.text }
  history.record(edit state.history, edit tx, id, entry)
  Created(view(appeal_id, appeal)).respond()
}

data AppealsWanted is http.Query { open: Bool = false, from: Text = "", limit: PageSize = 50 }

// A party gets their own appeals. Staff also get those in the cases whose chain they aren't in.
fn list(caller: SignedIn<Text>, request: Request, wanted: AppealsWanted) -> Response {
  viewer = access.viewer_for_member(caller)
  database.read(request, state => {
    paging.respond(
      if viewer.is_staff {
        state.appeals.all().page(wanted.from, wanted.limit, (id, appeal) => {
          shown = try wanted.pick(id, appeal)
          if access.sees_appeal(state, viewer, appeal) { shown } else { none }
        })
      } else {
        rows = state.appeals.all_with_key(it => it.party, viewer.id)
        rows.page(wanted.from, wanted.limit, (id, appeal) => wanted.pick(id, appeal))
      }
    )
  })
}

fn AppealsWanted.pick(self, id: Str, appeal: Appeal) -> AppealView? {
  if @open and appeal.decision is not none { none } else { view(id, appeal) }
}

data NewDecision is Json { outcome: Outcome, text: Statement }

fn decide(caller: Staff<Text>, request: Request, id: Str, new: NewDecision) -> Response {
  NewDecision { outcome, text } = new
  database.write(request, caller, (state, tx) => {
    var appeal = error.found(state.appeals.get(id))
    access.permit_decision(state, access.viewer_for_staff_change(tx), appeal)
    if appeal.decision is not none {
      fail error.conflict("the appeal has been decided", code: "appeal_decided")
    }

    appeal.decision = Decision { outcome, at: tx.now, text }
    state.appeals.put(id, appeal)
    entry = Entry { event: :appeal_decided, party: appeal.party, text }
    history.record(edit state.history, edit tx, appeal.case_id, entry)
    carry_out(edit state, edit tx, appeal.case_id, outcome)
    http.json_of(200, view(id, appeal))
  })
}

fn carry_out(edit state: State, edit tx: Tx, case_id: Str, outcome: Outcome) {
  var case = state.cases.get(case_id) else panic("cases are never removed")
  event: Event = match outcome {
    :denied => return
    :reopened => {
      case.reopen()
      :reopened
    }
    :overturned => {
      case.overturn()
      :overturned
    }
  }

  state.update_case(edit tx, case_id, case, :act(Entry { event }))
}
