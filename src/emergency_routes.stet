// The routes by which staff block live abuse without waiting for the turns.
import error
import json { Json }
import settings
import server/http { Request, Response, Staff }
import server/jobs
import server/rules
import server/saved_state { Tx }
import server/verbs { Verbs }
import ./access
import ./case_view
import ./cases { Approval }
import ./fields { Statement }
import ./history { Entry }
import ./place_view
import ./policy { Policy }
import ./proposal
import ./proposal_view { ProposalView }
import ./state { State, database }

pub fn add_routes(edit router: http.Router<Text>) {
  router.read("GET /cases/:id/emergency", show_proposal)
  router.write("POST /cases/:id/emergency", approve)
  router.write("POST /cases/:id/emergency/lift", lift)
  router.background(
    () => jobs.when_due(database, s => s.cases.times(it => it.emergency_ends), expire)
  )
}

data Choice is http.Query { locations: Text = "" }  // as in "0,2"

fn Choice.ids(self) -> List<Int> {
  if @locations.is_empty() { return [] }
  @locations.split(',').map(id => {
    error.check_field("locations", id.to_int(), "has to be ids with commas between them")
  })
}

fn show_proposal(caller: Staff<Text>, request: Request, id: Str, choice: Choice) -> ProposalView {
  viewer = access.viewer_for_staff_read(caller)
  ids = choice.ids()
  people = database.members()
  database.read(request, state => {
    case = access.case_to_judge(state, viewer, id)
    chosen = case.choose_for_emergency(ids)
    proposed = proposal.for_emergency(state.nodes, state.removals, case, chosen)
    proposal_view.of(state.nodes, proposed, case.first_approver(proposed, people))
  })
}

data NewApproval is Json { locations: List<Int>, fingerprint: Text, text: Statement }

fn approve(caller: Staff<Text>, request: Request, id: Str, new: NewApproval) -> Response {
  length = settings.Given<Policy>.get().emergency_length
  database.write(request, caller, (state, tx) => {
    viewer = access.viewer_for_staff_change(tx)
    var case = access.case_to_judge(state, viewer, id)
    chosen = case.choose_for_emergency(new.locations)
    proposed = proposal.for_emergency(state.nodes, state.removals, case, chosen)
    approval = Approval { by: tx.user_id, fingerprint: new.fingerprint }
    is_in_force = case.approve_emergency(proposed, approval, tx.members, tx.now + length)
    entry = Entry {
      event: if is_in_force { :emergency_blocked } else { :emergency_approval },
      locations: chosen,
      blocks: place_view.all_in_words(state.nodes, proposed.blocks),
      text: new.text,
    }

    state.update_case(edit tx, id, case, :act(entry))
    http.json_of(200, case_view.of(state, viewer, id, case))
  })
}

data Lifting is Json { text: Statement }

fn lift(caller: Staff<Text>, request: Request, id: Str, lifting: Lifting) -> Response {
  database.write(request, caller, (state, tx) => {
    viewer = access.viewer_for_staff_change(tx)
    var case = access.case_to_judge(state, viewer, id)
    case.lift_emergency()
    state.update_case(edit tx, id, case, :lift(lifting.text))
    http.json_of(200, case_view.of(state, viewer, id, case))
  })
}

fn expire(edit state: State, edit tx: Tx, id: Str) {
  claim if (old state).cases.row(id)?.emergency is some(emergency) {
    state.cases.row(id)?.emergency
      == if old tx.now < emergency.until { some(emergency) } else { none }
  }

  var case = state.cases.get(id) else panic("a case that's due is there")
  if not case.expire_emergency(tx.now) { return }  // The clock was set back, so it's tried again.

  // This adds to the history, so a store that new members or answers have filled would refuse it,
  // and the block would outlast its time.
  tx.allow_when_full()
  state.update_case(edit tx, id, case, :expiry)
}

// For `main`. The job only starts along with the routes, so after an outage the first replies would
// still show these emergencies.
pub fn expire_overdue() {
  now = Clock.now()
  overdue = database.state().cases.all_by(it => it.emergency_ends.index).through(now).keys()
  for id in overdue {
    database.change(rules.no_caller(), (state, tx) => expire(edit state, edit tx, id)) catch e {
      // The server is still of use with a full disk, and the job goes on trying.
      return Log.line("couldn't end an emergency that's overdue: {e}")
    }
  }
}
