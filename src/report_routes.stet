// The routes for whoever has a complaint. They need no account.
import error
import json { Json }
import settings
import server/http { Anyone, Created, Reply, Request, Response }
import server/rate
import server/rules
import server/verbs { Verbs }
import ./address
import ./cases { Category }
import ./fields { Contact, Statement, UrlText }
import ./grouping { Outcome }
import ./policy { Policy }
import ./reports { Report, Reports }
import ./room
import ./state { database }

pub fn add_routes(edit router: http.Router<Text>) {
  router.write("POST /reports", add)
  router.read("GET /reports/:id", show)
  router.write("DELETE /reports/:id/reporter", erase_contact)
}

type Reporting {}
Reporting is http.Limit { rate = rate.Rate { name: "reports", n: 600, per: 1h } }

data NewReport is Json {
  url: UrlText,
  category: Category,
  description: Statement,
  reporter: Contact?,
}

// The id is the report's key. It can't be guessed, and no other route may give it out.
data Receipt is Json { id: Text, outcome: Outcome }

fn add(_: Anyone<Reporting>, request: Request, new: NewReport) -> Response {
  NewReport { url, category, description, reporter } = new
  turn_length = settings.Given<Policy>.get().turn_length
  is_short_of_room = room.is_short()
  database.write(request, rules.no_caller(), (state, tx) => {
    page =
      error.check_field("url", address.parse(url), "isn't an http or https URL with an ASCII host")
    (case_id, location_id) = grouping.group(edit state, edit tx, category, page, turn_length)
    if is_short_of_room { fail room.refusal() }
    id = tx.new_id()
    report = Report(case_id, location_id, tx.now, url, description, reporter)
    state.reports.insert(id, report)

    case = state.cases.get(case_id) else panic("the report has just joined it")
    Created(Receipt { id, outcome: grouping.outcome(case, report) }).respond()
  })
}

data OwnReport is Json {
  id: Text,
  outcome: Outcome,
  at: Moment,
  category: Category,
  url: Text,
  description: Text,
  reporter: Text?,
}

fn show(_: Anyone, request: Request, id: Str) -> OwnReport {
  database.read(request, state => {
    report = error.found(state.reports.get(id))
    case = state.cases.get(report.case_id) else panic("cases are never removed")
    OwnReport {
      id,
      outcome: grouping.outcome(case, report),
      at: report.at,
      category: case.category,
      url: report.url,
      description: report.description,
      reporter: report.contact_on_receipt(),
    }
  })
}

// This needs no limit, since it only ever saves once for each report, and adds nothing.
fn erase_contact(_: Anyone<http.NoLimit>, request: Request, id: Str) -> Response {
  database.write(request, rules.no_caller().ignore_idempotency_key(), (state, tx) => {
    // This saves the report again, which a store that new members or answers have filled could
    // refuse. That mustn't stop anyone from taking their contact back.
    tx.allow_when_full()
    erase(edit state.reports, id)
    http.empty(204)
  })
}

fn erase(edit reports: Reports, id: Str) {
  claim succeeds == ((old reports).row(id) is not none)
  claim reports.row(id) == (old reports).row(id)?.without_contact()

  report = error.found(reports.get(id))
  erased = report.without_contact()
  if erased != report { reports.put(id, erased) }
}
