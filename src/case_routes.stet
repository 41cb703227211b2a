// The routes by which parties and staff follow a case.
import json { Json }
import server/http { Request, Response, SignedIn }
import server/store { Page }
import server/verbs { Verbs }
import ./access { Standing, Viewer }
import ./case_view { CaseView }
import ./cases { Case, Status }
import ./history { Entry, Event, History, Recorded }
import ./paging { PageSize, Wanted }
import ./reports { ReportView, Reports }
import ./state { State, database }

pub fn add_routes(edit router: http.Router<Text>) {
  router.read("GET /cases", list)
  router.read("GET /cases/:id", show)
  router.read("GET /cases/:id/reports", list_reports)
  router.read("GET /cases/:id/history", list_history)
}

data CasesWanted is http.Query { status: Status?, from: Text = "", limit: PageSize = 50 }

// A party gets the cases that have reached them. Staff also get those whose chain they aren't in.
fn list(caller: SignedIn<Text>, request: Request, wanted: CasesWanted) -> Response {
  CasesWanted { status, from, limit } = wanted
  viewer = access.viewer_for_member(caller)
  database.read(request, state => {
    paging.respond(
      if not viewer.is_staff {
        state.cases.all_with_key(it => it.reached, viewer.id).page(from, limit, (id, case) => {
          if status is some(only) and case.status() != only { return none }
          if not access.sees_case(viewer, case) { panic("the index has found it") }
          case_view.of(state, viewer, id, case)
        })
      } else if status is some(only) {
        rows = state.cases.all_with_key(it => it.status, only.name)
        rows.page(from, limit, (id, case) => listed(state, viewer, id, case))
      } else {
        state.cases.all().page(from, limit, (id, case) => listed(state, viewer, id, case))
      }
    )
  })
}

fn listed(state: State, viewer: Viewer, id: Str, case: Case) -> CaseView? {
  if access.sees_case(viewer, case) { case_view.of(state, viewer, id, case) } else { none }
}

fn show(caller: SignedIn<Text>, request: Request, id: Str) -> CaseView {
  database.read(request, state => shown_case(state, access.viewer_for_member(caller), id))
}

pub fn shown_case(state: State, viewer: Viewer, id: Str) -> CaseView {
  case_view.of(state, viewer, id, access.case(state, viewer, id))
}

fn list_reports(caller: SignedIn<Text>, request: Request, id: Str, wanted: Wanted) -> Response {
  viewer = access.viewer_for_member(caller)
  database.read(request, state => paging.respond(shown_reports(state, viewer, id, wanted)))
}

pub fn shown_reports(state: State, viewer: Viewer, id: Str, wanted: Wanted) -> Page<ReportView> {
  // Nobody in a case's chain is shown a reporter's contact, whatever else they are.
  claim if succeeds and state.cases.row(id) is some(case) and case.chain.has(viewer.id) {
    every item in result.items { item.reporter is none }
  }

  standing = access.standing(viewer, access.case(state, viewer, id))
  page_of_reports(state.reports, standing, id, wanted)
}

// A report's key is its receipt, and the store's own cursor would give that away. So a cursor here
// is just the start of a key: the digits of `tx.new_id()` that put it in order, and aren't secret.
const cursor_size = 14

// The key that a cursor stands for. A longer one is never looked up, or the pages that came back
// would let a party guess the rest of a receipt a digit at a time.
fn key_at(reports: Reports, case_id: Str, cursor: Str) -> Text? {
  claim if cursor.size != 14 { result is none }

  if cursor.size != cursor_size { return none }
  reports.all_with_key(it => it.case_id, case_id).with_prefix(cursor).limit(1).keys().first()
}

fn page_of_reports(
  reports: Reports,
  viewer: Standing,
  case_id: Str,
  wanted: Wanted,
) -> Page<ReportView> {
  claim every item in result.items {
    any id: Text {
      reports.row(id) is some(report) and report.case_id == case_id and item == report.view(viewer)
    }
  }

  claim if result.next is some(cursor) { cursor.size <= 14 }

  last_seen = key_at(reports, case_id, wanted.from)
  rows = reports.all_with_key(it => it.case_id, case_id).after(last_seen)
  var page = rows.page("", wanted.limit, (_, report) => report.view(viewer))
  if page.next is none { return page }

  shown = reports.all_with_key(it => it.case_id, case_id).after(last_seen).limit(page.items.size)
  last = shown.keys().last() else panic("a page has room for one item")
  page.next = last.first_bytes(cursor_size)
  page
}

pub data EntryView {
  at: Moment,
  event: Event,
  by: Text?,
  party: Text?,
  locations: List<Int>,
  blocks: List<Text>,
  text: Text?,
}

pub EntryView is Json

fn list_history(caller: SignedIn<Text>, request: Request, id: Str, wanted: Wanted) -> Response {
  viewer = access.viewer_for_member(caller)
  database.read(request, state => paging.respond(shown_history(state, viewer, id, wanted)))
}

pub fn shown_history(state: State, viewer: Viewer, id: Str, wanted: Wanted) -> Page<EntryView> {
  claim if succeeds and state.cases.row(id) is some(case) and case.chain.has(viewer.id) {
    every item in result.items {
      item.by is none and (item.party is none or item.party == some(viewer.id))
    }
  }

  standing = access.standing(viewer, access.case(state, viewer, id))
  page_of_history(state.history, standing, id, wanted)
}

fn entry_view(viewer: Standing, recorded: Recorded) -> EntryView? {
  // A party isn't told who acted, or shown an entry that's about another party.
  claim if result is some(shown) and not viewer.is_judge {
    shown.by is none and (recorded.entry.party is none or recorded.entry.party == some(viewer.id))
  }

  if not access.sees_entry(viewer, recorded.entry) { return none }
  Entry { event, party, locations, blocks, text } = recorded.entry
  by = if viewer.is_judge { recorded.by } else { none }
  EntryView { at: recorded.at, event, by, party, locations, blocks, text }
}

fn page_of_history(
  history: History,
  viewer: Standing,
  case_id: Str,
  wanted: Wanted,
) -> Page<EntryView> {
  claim every item in result.items {
    any key: (Text, Text) {
      key.0 == case_id
        and history.row(key) is some(recorded)
        and entry_view(viewer, recorded) == some(item)
    }
  }

  rows = history.all().under(case_id)
  rows.page(wanted.from, wanted.limit, (_, recorded) => entry_view(viewer, recorded))
}
