// Proves that a party who asks for a case can't tell whether one that hasn't reached them exists,
// and gains nothing by being staff. Nothing calls this code.
import error
import server/store { Page }
import ./access { Viewer }
import ./case_routes { EntryView }
import ./case_view { CaseView }
import ./cases { Case }
import ./paging { Wanted }
import ./reports { ReportView }
import ./state { State }

// What a party's request does with a case's id. `act` is the first step of an answer, a pass and a
// remark, and `judge` is that of what only staff do. Add a case for each new route.
pub type Asking = show | reports(Wanted) | history(Wanted) | act | judge | appeal

type Outcome =
  | shown(CaseView)
  | reports(Page<ReportView>)
  | history(Page<EntryView>)
  | may_act(Case)
  | may_appeal
  | refused(error.Error)

fn reply_to(state: State, viewer: Viewer, id: Str, asking: Asking) -> Outcome {
  match asking {
    :show => :shown(case_routes.shown_case(state, viewer, id))
    :reports(wanted) => :reports(case_routes.shown_reports(state, viewer, id, wanted))
    :history(wanted) => :history(case_routes.shown_history(state, viewer, id, wanted))
    :act => :may_act(access.case(state, viewer, id))
    :judge => :may_act(access.case_to_judge(state, viewer, id))
    :appeal => {
      access.permit_appeal(state, viewer, id)
      :may_appeal
    }
  }
}

fn outcome_of(state: State, viewer: Viewer, id: Str, asking: Asking) -> Outcome {
  reply_to(state, viewer, id, asking) catch refusal { :refused(refusal) }
}

// Removing a case that hasn't reached the viewer changes no reply or refusal, whichever id they ask
// for.
pub fn hidden_case_changes_no_reply(
  edit state: State,
  viewer: Viewer,
  asked_id: Str,
  asking: Asking,
  hidden_id: Str,
) -> ProofOnly<Bool> fails nothing {
  claim result

  hidden = state.cases.get(hidden_id) else return proof_only(true)
  before = outcome_of(state, viewer, asked_id, asking)
  state.cases.remove(hidden_id)
  after = outcome_of(state, viewer, asked_id, asking)

  // Someone whose account is under a case's block may appeal against it, and so may know of it.
  proof_only(
    access.may_see(viewer, hidden)
      or (asking is :appeal and access.is_blocked_by(state.nodes, viewer, hidden))
      or identical(before, after)
  )
}

// Someone in a case's chain gets the same reply or refusal whether or not they're staff.
pub fn role_changes_no_reply(
  state: State,
  viewer: Viewer,
  in_other_role: Viewer,
  id: Str,
  asking: Asking,
) -> ProofOnly<Bool> fails nothing {
  claim result

  case = state.cases.get(id) else return proof_only(true)
  if in_other_role.id != viewer.id or not case.chain.has(viewer.id) { return proof_only(true) }
  one = outcome_of(state, viewer, id, asking)
  other = outcome_of(state, in_other_role, id, asking)
  proof_only(identical(one, other))
}
