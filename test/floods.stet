// Fills the built server's store, and then checks that parties and staff are still heard. A scene
// can't, since a simulated server has no memory limit.
import client
import error
import exec
import json { Json }
import settings
import tasks
import web

data Member is Json { id: Text, token: Text }
data Made is Json { id: Text }
data Item is Json {}
data Case is Json { id: Text, locations: List<Item> }
data Cases is Json { items: List<Case> }
data Proposal is Json { fingerprint: Text }

const longest_text = "x".repeat(8_000)

fn start(folder: Setting, memory: Setting) -> exec.Child {
  program = settings.program("PROGRAM") else panic("PROGRAM isn't set")
  options = exec.Start {
    output: :pipe,
    overrides: exec.any_environment(),
    settings: [
      exec.EnvVar { name: "ADMIN_NAME", value: "admin" },
      exec.EnvVar { name: "ADMIN_PASSWORD", value: "admin password" },
      exec.EnvVar { name: "DATA", value: folder },
      exec.EnvVar { name: "STET_MEMORY", value: memory },
      exec.EnvVar { name: "STET_BEHIND_PROXY", value: "http" },
    ],
  }

  :started(server) = exec.start(program, options) else panic("the server didn't start")
  if Exec.stream(server, :output)?.next() is none { panic("the server didn't start") }
  server
}

fn stop(take server: exec.Child) {
  if exec.stop(server, :term, 30s) is not :exited(0) { panic("the server didn't stop cleanly") }
}

fn site() -> Url { settings.url("URL") else panic("URL isn't set") }

// A client at the nth of many addresses, which the server takes a proxy's word for.
fn guest(n: Int = 0) -> web.Client {
  address = "11.{n / 65_536 % 256}.{n / 256 % 256}.{n % 256}"
  web.Client { site: web.site(site()), headers: [("x-forwarded-for", address)] }
}

data Person { id: Text, api: web.Client }

fn enter(path: Url, name: Str) -> Person {
  var api = guest()
  login = json.object().put("name", name).put("password", "{name} password")
  member = api.post_json<Member>(path, login.finish())
  api.auth = web.bearer_from_secret(member.token, site())
  Person { id: member.id, api }
}

fn status_of(api: web.Client, path: Url, body: Text) -> Int {
  reply = api.send(path, web.Request { method: "POST", body: :json(body) })
  reply.status() else fail error.other("there was no reply")
}

// Sends these fields with the longest text, and returns the id in the reply.
fn Person.say(self, path: Url, take fields: json.Writer = json.object()) -> Text {
  @api.post_json<Made>(path, fields.put("text", longest_text).finish()).id
}

fn Person.add_account(self, parent: Str, holder: Person) -> Text {
  body = json.object().put("parent", parent).put("name", "account").put("holder", holder.id)
  @api.post_json<Made>("/accounts", body.put("can_block", true).finish()).id
}

fn Person.add_site(self, parent: Str, domain: Str) -> Text {
  body = json.object().put("parent", parent).put("domain", domain).put("can_block", true)
  @api.post_json<Made>("/sites", body.put("can_block_paths", true).finish()).id
}

fn report(n: Int, address: Str, category: Str, description: Str) -> Int {
  body = json.object().put("url", "https://{address}").put("category", category)
  status_of(guest(n / 100), "/reports", body.put("description", description).finish())
}

fn Person.approve_emergency(self, case: Case) {
  ids = List.filled_by(case.locations.size, i => i)
  asked = ids.map(i => "{i}").join(",")
  seen = @api.get_json<Proposal>("/cases/{case.id}/emergency?locations={asked}")
  fields = json.object().put("locations", ids).put("fingerprint", seen.fingerprint)
  _ = @say("/cases/{case.id}/emergency", fields)
}

// Carl has shop.example, with two cases that are in his turn and under an emergency. One has a
// single page, and the other is as large as a case gets. Bea has bakery.example.
data World { admin: Person, tess: Person, carl: Person, cases: List<Case> }

fn new_world() -> World {
  (admin, tess, carl) = (enter("/login", "admin"), enter("/join", "tess"), enter("/join", "carl"))
  hiring = web.Request { method: "PUT", body: :json(`{"is_staff":true}`) }
  _ = admin.api.request("/members/{tess.id}/role", hiring)
  server = tess.api.post_json<Made>("/servers", `{"name":"web-1"}`).id
  _ = tess.add_site(tess.add_account(server, carl), "shop.example")
  _ = tess.add_site(tess.add_account(server, enter("/join", "bea")), "bakery.example")

  _ = report(0, "shop.example/login", "phishing", "A fake bank.")
  for i in 0..100 {
    _ = report(0, "shop.example/{i}{"ü".repeat(1_000)}", "malware", "A virus.")
  }

  cases = carl.api.get_json<Cases>("/cases").items
  if cases.map(case => case.locations.size) != [1, 100] { panic("locations are missing") }
  for case in cases { tess.approve_emergency(case) }
  World { admin, tess, carl, cases }
}

// Each request here fails the script unless it's taken.
fn World.hear_cases(self) {
  World { tess, carl, .. } = self
  for case in @cases {
    about_first = json.object().put("locations", [0])
    _ = carl.say("/cases/{case.id}/answers", (copy about_first).put("answer", "contest"))
    appeal = carl.say("/cases/{case.id}/appeals")
    _ = tess.say("/cases/{case.id}/rulings", about_first.put("ruling", "uphold"))
    _ = tess.say("/appeals/{appeal}/decision", json.object().put("outcome", "denied"))
    _ = tess.say("/cases/{case.id}/emergency/lift")
    _ = tess.say("/cases/{case.id}/close")
  }
}

fn long_report(n: Int) -> Int { report(n, "bakery.example/a", "spam", longest_text) }

// Makes the nth request, for each n from `first`, until a whole batch gets 507. Returns the next n.
fn flood<E: Copy>(first: Int, send: concurrent fn(Int) -> Int fails E) -> Int fails E {
  var next = first
  loop {
    from = next
    statuses = tasks.map_index(200, max_tasks: 16, i => send(from + i))
    next += statuses.size
    if statuses.any(status => status >= 300 and status != 507) { panic("a flood was refused") }
    if statuses.all(status => status == 507) { return next }
  }
}

fn hear_during_flood(folder: Setting, restarts: Bool) {
  var server = start(folder, "512M")
  world = new_world()
  sent = flood(0, n => long_report(n))
  Console.print("the store was full after {sent} reports")
  if restarts {
    stop(server)
    server = start(folder, "512M")
  }

  tasks.each_index(2, i => {
    if i == 0 { return world.hear_cases() }
    for round in 1..=10 { _ = flood(round * 100_000, n => long_report(n)) }
  })

  stop(server)
}

fn main() {
  with Http = client.new_pool() {
    hear_during_flood("running", restarts: false)
    hear_during_flood("restarted", restarts: true)
  }
}
