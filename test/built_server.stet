// What the scripts share: starting the built server, signing in and reporting. It has no `main`, so
// it isn't run as a script itself.
import exec
import json { Json }
import settings
import web

// ## The parts of replies that the scripts read

pub data Made is Json { id: Text }
pub data Item is Json {}
pub data Location is Json { site: Text }
pub data Case is Json { id: Text, status: Text, locations: List<Location>, blocks: List<Item> }

pub data Page<T> { items: List<T>, next: Text? }
pub Page<T: Json> is Json

pub data Proposal is Json {
  fingerprint: Text,
  blocks: List<Item>,
  unrelated_sites: List<Text>,
  removed_sites: List<Text>,
}

data Member is Json { id: Text, token: Text }

// ## The server

pub fn start(extra: List<exec.EnvVar> = []) -> exec.Child {
  program = settings.program("PROGRAM") else panic("PROGRAM isn't set")
  usual: List<exec.EnvVar> = [
    exec.EnvVar { name: "ADMIN_NAME", value: "admin" },
    exec.EnvVar { name: "ADMIN_PASSWORD", value: "admin password" },
    exec.EnvVar { name: "TURN_LENGTH", value: "1s" },  // The first turn is an hour longer.
    exec.EnvVar { name: "STET_BEHIND_PROXY", value: "http" },
  ]

  options = exec.Start { output: :pipe, overrides: exec.any_environment(), settings: usual + extra }
  :started(server) = exec.start(program, options) else panic("the server didn't start")
  if Exec.stream(server, :output)?.next() is none { panic("the server didn't start") }
  server
}

pub fn stop(take server: exec.Child, limit: Duration = 30s) {
  if exec.stop(server, :term, limit) is not :exited(0) { panic("the server didn't stop cleanly") }
}

// ## Its callers

fn site() -> Url { settings.url("URL") else panic("URL isn't set") }

// A client at the nth of many addresses, which the server takes a proxy's word for.
pub fn guest(n: Int = 0) -> web.Client {
  address = "11.{n / 65_536 % 256}.{n / 256 % 256}.{n % 256}"
  web.Client { site: web.site(site()), headers: [("x-forwarded-for", address)] }
}

pub data Person { id: Text, api: web.Client }

pub fn enter(path: Url, name: Str) -> Person {
  var api = guest()
  login = json.object().put("name", name).put("password", "{name} password")
  member = api.post_json<Member>(path, login.finish())
  api.auth = web.bearer_from_secret(member.token, site())
  Person { id: member.id, api }
}

pub fn hire(admin: web.Client, name: Str) -> Person {
  person = enter("/join", name)
  hiring = web.Request { method: "PUT", body: :json(`{"is_staff":true}`) }
  _ = admin.request("/members/{person.id}/role", hiring)
  person
}

pub const longest_text = "x".repeat(8_000)

pub fn report_body(address: Str, category: Str, description: Str, reporter: Text? = none) -> Text {
  json.object()
    .put("url", "https://{address}")
    .put("category", category)
    .put("description", description)
    .put("reporter", reporter)
    .finish()
}

// Returns the receipt.
pub fn report(address: Str, category: Str, description: Str, reporter: Text? = none) -> Text {
  guest().post_json<Made>("/reports", report_body(address, category, description, reporter)).id
}
