// The routes by which parties and staff follow a case.
import json { Json }
import server/http { Request, Response, SignedIn }
import server/verbs { Verbs }
import ./access
import ./case_view { CaseView }
import ./cases { Status }
import ./history { Entry, Event }
import ./paging { PageSize, Wanted }
import ./state { database }

pub fn add_routes(edit router: http.Router<Text>) {
  router.read("GET /cases", list)
  router.read("GET /cases/:id", show)
  router.read("GET /cases/:id/reports", list_reports)
  router.read("GET /cases/:id/history", list_history)
}

data CasesWanted is http.Query { status: Status?, from: Text = "", limit: PageSize = 50 }

// Staff get every case, and a party gets those that have reached them.
fn list(caller: SignedIn<Text>, request: Request, wanted: CasesWanted) -> Response {
  CasesWanted { status, from, limit } = wanted
  viewer = access.viewer_for(caller)
  database.read(request, state => {
    paging.respond(
      if not viewer.is_staff {
        state.cases.all_with_key(it => it.reached, viewer.id).page(from, limit, (id, case) => {
          if status is some(only) and case.status() != only { return none }
          case_view.of(state, viewer, id, case)
        })
      } else if status is some(only) {
        rows = state.cases.all_with_key(it => it.status, only.name)
        rows.page(from, limit, (id, case) => case_view.of(state, viewer, id, case))
      } else {
        state.cases.all().page(from, limit, (id, case) => case_view.of(state, viewer, id, case))
      }
    )
  })
}

fn show(caller: SignedIn<Text>, request: Request, id: Str) -> CaseView {
  viewer = access.viewer_for(caller)
  database.read(request, state => case_view.of(state, viewer, id, access.case(state, viewer, id)))
}

fn list_reports(caller: SignedIn<Text>, request: Request, id: Str, wanted: Wanted) -> Response {
  viewer = access.viewer_for(caller)
  database.read(request, state => {
    _ = access.case(state, viewer, id)
    rows = state.reports.all_with_key(it => it.case_id, id)
    paging.respond(rows.page(wanted.from, wanted.limit, (_, report) => report.view(viewer)))
  })
}

data EntryView is Json {
  at: Moment,
  event: Event,
  by: Text?,
  party: Text?,
  locations: List<Int>,
  blocks: List<Text>,
  text: Text?,
}

fn list_history(caller: SignedIn<Text>, request: Request, id: Str, wanted: Wanted) -> Response {
  viewer = access.viewer_for(caller)
  database.read(request, state => {
    _ = access.case(state, viewer, id)
    paging.respond(state.history.all().under(id).page(wanted.from, wanted.limit, (_, recorded) => {
      if not access.sees_entry(viewer, recorded.entry) { return none }
      Entry { event, party, locations, blocks, text } = recorded.entry
      by = if viewer.is_staff { recorded.by } else { none }
      EntryView { at: recorded.at, event, by, party, locations, blocks, text }
    }))
  })
}
