// The routes by which those who are blocked appeal, and staff hear them.
import error
import json { Json }
import server/http { Created, Reply, Request, Response, SignedIn, Staff }
import server/saved_state { Tx }
import server/verbs { Verbs }
import ./access
import ./appeals { Appeal, Decision, Outcome }
import ./fields { Statement }
import ./history { Entry, Event }
import ./paging { PageSize }
import ./state { State, database }

pub fn add_routes(edit router: http.Router<Text>) {
  router.write("POST /cases/:id/appeals", add)
  router.read("GET /appeals", list)
  router.write("POST /appeals/:id/decision", decide)
}

data AppealView is Json {
  id: Text,
  case: Text,
  party: Text,
  at: Moment,
  text: Text,
  outcome: Outcome?,
  reason: Text?,
}

fn view(id: Str, appeal: Appeal) -> AppealView {
  Appeal { case_id, party, at, text, decision } = appeal
  AppealView {
    id,
    case: case_id,
    party,
    at,
    text,
    outcome: decision?.outcome,
    reason: decision?.text,
  }
}

data NewAppeal is Json { text: Statement }

fn add(caller: SignedIn<Text>, request: Request, id: Str, new: NewAppeal) -> Response {
  database.write(request, caller, (state, tx) => {
    access.permit_appeal(state, access.viewer_for(caller), id)
    history.check_quota(state.history, id, tx.user_id)
    appeal_id = tx.new_id()
    appeal = Appeal { case_id: id, party: tx.user_id, at: tx.now, text: new.text }
    if state.appeals.has_conflict(appeal_id, appeal) {
      fail error.conflict("your last appeal hasn't been decided", code: "appeal_open")
    }

    tx.allow_when_full()  // A flood of reports mustn't cost anyone their hearing.
    state.appeals.insert(appeal_id, appeal)
    entry = Entry { event: :appealed, party: tx.user_id, text: new.text }
    history.record(edit state.history, edit tx, id, entry)
    Created(view(appeal_id, appeal)).respond()
  })
}

data AppealsWanted is http.Query { open: Bool = false, from: Text = "", limit: PageSize = 50 }

// Staff get everyone's appeals, and a party gets their own.
fn list(caller: SignedIn<Text>, request: Request, wanted: AppealsWanted) -> Response {
  viewer = access.viewer_for(caller)
  database.read(request, state => {
    paging.respond(
      if viewer.is_staff {
        state.appeals.all().page(wanted.from, wanted.limit, (id, appeal) => wanted.pick(id, appeal))
      } else {
        rows = state.appeals.all_with_key(it => it.party, viewer.id)
        rows.page(wanted.from, wanted.limit, (id, appeal) => wanted.pick(id, appeal))
      }
    )
  })
}

fn AppealsWanted.pick(self, id: Str, appeal: Appeal) -> AppealView? {
  if @open and appeal.decision is not none { none } else { view(id, appeal) }
}

data NewDecision is Json { outcome: Outcome, text: Statement }

fn decide(caller: Staff<Text>, request: Request, id: Str, new: NewDecision) -> Response {
  NewDecision { outcome, text } = new
  database.write(request, caller, (state, tx) => {
    var appeal = error.found(state.appeals.get(id))
    if appeal.decision is not none {
      fail error.conflict("the appeal has been decided", code: "appeal_decided")
    }

    appeal.decision = Decision { outcome, at: tx.now, text }
    state.appeals.put(id, appeal)
    entry = Entry { event: :appeal_decided, party: appeal.party, text }
    history.record(edit state.history, edit tx, appeal.case_id, entry)
    carry_out(edit state, edit tx, appeal.case_id, outcome)
    http.json_of(200, view(id, appeal))
  })
}

fn carry_out(edit state: State, edit tx: Tx, case_id: Str, outcome: Outcome) {
  var case = state.cases.get(case_id) else panic("cases are never removed")
  event: Event = match outcome {
    :denied => return
    :reopened => {
      case.reopen()
      :reopened
    }
    :overturned => {
      case.overturn()
      :overturned
    }
  }

  state.update_case(case_id, case, tx.now)
  history.record(edit state.history, edit tx, case_id, Entry { event })
}
