// The routes for whoever has a complaint. They need no account.
import error
import json { Json }
import settings
import server/http { Anyone, Created, Reply, Request, Response }
import server/rate
import server/rules
import server/verbs { Verbs }
import ./address
import ./cases { Category }
import ./fields { Contact, Statement, UrlText }
import ./reports { Report }
import ./state { database }

pub data Policy { turn_length: Duration }

pub fn add_routes(edit router: http.Router<Text>) { router.write("POST /reports", add) }

type Reporting {}
Reporting is http.Limit { rate = rate.Rate { name: "reports", n: 600, per: 1h } }

data NewReport is Json {
  url: UrlText,
  category: Category,
  description: Statement,
  reporter: Contact?,
}

data Receipt is Json { id: Text }

fn add(_: Anyone<Reporting>, request: Request, new: NewReport) -> Response {
  NewReport { url, category, description, reporter } = new
  page =
    error.check_field("url", address.parse(url), "isn't an http or https URL with an ASCII host")
  turn_length = settings.Given<Policy>.get().turn_length
  database.write(request, rules.no_caller(), (state, tx) => {
    (case_id, location_id) = reports.group(edit state, edit tx, category, page, turn_length)
    id = tx.new_id()
    state.reports.insert(id, Report {
      case_id,
      location_id,
      at: tx.now,
      url,
      description,
      reporter,
    })

    Created(Receipt { id }).respond()
  })
}
