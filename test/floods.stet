// Fills the built server's store, and then checks that parties and staff are still heard. A scene
// can't, since a simulated server has no memory limit.
import client
import error
import exec
import json { Json }
import settings
import tasks
import web

data Member is Json { id: Text, token: Text }
data Made is Json { id: Text }
data Item is Json {}
data Location is Json { site: Text }
data Case is Json { id: Text, locations: List<Location> }
data Cases is Json { items: List<Case>, next: Text? }
data Proposal is Json { fingerprint: Text }

const longest_text = "x".repeat(8_000)

fn start(folder: Setting, memory: Setting) -> exec.Child {
  program = settings.program("PROGRAM") else panic("PROGRAM isn't set")
  options = exec.Start {
    output: :pipe,
    overrides: exec.any_environment(),
    settings: [
      exec.EnvVar { name: "ADMIN_NAME", value: "admin" },
      exec.EnvVar { name: "ADMIN_PASSWORD", value: "admin password" },
      exec.EnvVar { name: "TURN_LENGTH", value: "1s" },  // The first turn is an hour longer.
      exec.EnvVar { name: "DATA", value: folder },
      exec.EnvVar { name: "STET_MEMORY", value: memory },
      exec.EnvVar { name: "STET_BEHIND_PROXY", value: "http" },
    ],
  }

  :started(server) = exec.start(program, options) else panic("the server didn't start")
  if Exec.stream(server, :output)?.next() is none { panic("the server didn't start") }
  server
}

fn stop(take server: exec.Child) {
  if exec.stop(server, :term, 30s) is not :exited(0) { panic("the server didn't stop cleanly") }
}

fn site() -> Url { settings.url("URL") else panic("URL isn't set") }

// A client at the nth of many addresses, which the server takes a proxy's word for.
fn guest(n: Int = 0) -> web.Client {
  address = "11.{n / 65_536 % 256}.{n / 256 % 256}.{n % 256}"
  web.Client { site: web.site(site()), headers: [("x-forwarded-for", address)] }
}

data Person { id: Text, api: web.Client }

fn enter(path: Url, name: Str) -> Person {
  var api = guest()
  login = json.object().put("name", name).put("password", "{name} password")
  member = api.post_json<Member>(path, login.finish())
  api.auth = web.bearer_from_secret(member.token, site())
  Person { id: member.id, api }
}

fn status_of(api: web.Client, path: Url, body: Text) -> Int {
  reply = api.send(path, web.Request { method: "POST", body: :json(body) })
  reply.status() else fail error.other("there was no reply")
}

// Sends these fields with the longest text, and returns the id in the reply.
fn Person.say(self, path: Url, take fields: json.Writer = json.object()) -> Text {
  @api.post_json<Made>(path, fields.put("text", longest_text).finish()).id
}

fn Person.add_account(self, parent: Str, holder: Person) -> Text {
  body = json.object().put("parent", parent).put("name", "account").put("holder", holder.id)
  @api.post_json<Made>("/accounts", body.put("can_block", true).finish()).id
}

fn Person.add_site(self, parent: Str, domain: Str) -> Text {
  body = json.object().put("parent", parent).put("domain", domain).put("can_block", true)
  @api.post_json<Made>("/sites", body.put("can_block_paths", true).finish()).id
}

fn report(n: Int, address: Str, category: Str, description: Str) -> Int {
  body = json.object().put("url", "https://{address}").put("category", category)
  status_of(guest(n / 100), "/reports", body.put("description", description).finish())
}

fn Person.approve_emergency(self, case: Case) {
  ids = List.filled_by(case.locations.size, i => i)
  asked = ids.map(i => "{i}").join(",")
  seen = @api.get_json<Proposal>("/cases/{case.id}/emergency?locations={asked}")
  fields = json.object().put("locations", ids).put("fingerprint", seen.fingerprint)
  _ = @say("/cases/{case.id}/emergency", fields)
}

// Carl has shop.example, with two cases that are in his turn and under an emergency. One has a
// single page, and the other is as large as a case gets. Bea has bakery.example.
data World { server: Text, tess: Person, carl: Person, cases: List<Case> }

fn new_world() -> World {
  (admin, tess, carl) = (enter("/login", "admin"), enter("/join", "tess"), enter("/join", "carl"))
  hiring = web.Request { method: "PUT", body: :json(`{"is_staff":true}`) }
  _ = admin.api.request("/members/{tess.id}/role", hiring)
  server = tess.api.post_json<Made>("/servers", `{"name":"web-1"}`).id
  _ = tess.add_site(tess.add_account(server, carl), "shop.example")
  _ = tess.add_site(tess.add_account(server, enter("/join", "bea")), "bakery.example")

  _ = report(0, "shop.example/login", "phishing", "A fake bank.")
  for i in 0..100 {
    _ = report(0, "shop.example/{i}{"ü".repeat(1_000)}", "malware", "A virus.")
  }

  cases = carl.api.get_json<Cases>("/cases").items
  if cases.map(case => case.locations.size) != [1, 100] { panic("locations are missing") }
  for case in cases { tess.approve_emergency(case) }
  World { server, tess, carl, cases }
}

// Each request here fails the script unless it's taken.
fn World.hear_cases(self) {
  World { tess, carl, .. } = self
  for case in @cases {
    about_first = json.object().put("locations", [0])
    _ = carl.say("/cases/{case.id}/answers", (copy about_first).put("answer", "contest"))
    appeal = carl.say("/cases/{case.id}/appeals")
    _ = tess.say("/cases/{case.id}/rulings", about_first.put("ruling", "uphold"))
    _ = tess.say("/appeals/{appeal}/decision", json.object().put("outcome", "denied"))
    _ = tess.say("/cases/{case.id}/emergency/lift")
    _ = tess.say("/cases/{case.id}/close")
  }
}

fn long_report(n: Int) -> Int { report(n, "bakery.example/a", "spam", longest_text) }

// Makes the nth request, for each n from `first`, until a whole batch gets 507. Returns the next n.
fn flood<E: Copy>(first: Int, send: concurrent fn(Int) -> Int fails E) -> Int fails E {
  var next = first
  loop {
    from = next
    statuses = tasks.map_index(200, max_tasks: 16, i => send(from + i))
    next += statuses.size
    if statuses.any(status => status >= 300 and status != 507) { panic("a flood was refused") }
    if statuses.all(status => status == 507) { return next }
  }
}

fn hear_during_flood(folder: Setting, restarts: Bool) {
  var server = start(folder, "512M")
  world = new_world()
  sent = flood(0, n => long_report(n))
  Console.print("the store was full after {sent} reports")
  if restarts {
    stop(server)
    server = start(folder, "512M")
  }

  tasks.each_index(2, i => {
    if i == 0 { return world.hear_cases() }
    for round in 1..=10 { _ = flood(round * 100_000, n => long_report(n)) }
  })

  stop(server)
}

// ## Every kind of flood

const depth = 20
const accounts = 1_000
const sites_per_account = 49

const categories: List<Text> = [
  "phishing", "malware", "spam", "copyright", "defamation", "illegal_content", "other",
]

// Adds a long chain of resellers to Carl's server, with so many accounts and sites below it that a
// flood needn't repeat itself, and a proposal has much to read. Returns the chain.
fn World.add_resellers(self) -> List<Person> {
  chain = List.filled_by(depth, i => enter("/join", "reseller{i}"))
  var lowest = @server
  for reseller in chain { lowest = @tess.add_account(lowest, reseller) }
  tasks.each_index(accounts, max_tasks: 32, i => {
    account = @tess.add_account(lowest, chain[depth - 1])
    for j in 0..sites_per_account { _ = @tess.add_site(account, "s{i}-{j}.example") }
  })

  chain
}

fn Person.case_ids(self, status: Str) -> List<Text> {
  var ids = List<Text>(), from = ""
  loop {
    page = @api.get_json<Cases>("/cases?status={status}&limit=200&from={from}")
    ids.append(page.items.map(case => case.id))
    from = page.next else return ids
  }
}

// Each thing that can be sent without end. New cases come first, since they go on growing as their
// turns run out. Any other kind that isn't stopped where they are takes the rest of the store.
type Flood = new_cases | new_locations | long_reports | short_reports | remarks

// Every party can remark in the case `shared_case`.
fn Flood.send(self, n: Int, chain: [Person], shared_case: Str) -> Int {
  match self {
    :new_cases => {
      site = "s{n / categories.size % accounts}-0.example"
      report(n, "{site}/{n}", categories[n % categories.size], "Bad.")
    }
    :new_locations => report(n, "bakery.example/{n}{"ü".repeat(1_000)}", "other", "Bad.")
    :long_reports => long_report(n)
    :short_reports => report(n, "bakery.example/a", "spam", "Bad.")
    :remarks => {
      body = json.object().put("text", longest_text).finish()
      status_of(chain[n % chain.size].api, "/cases/{shared_case}/remarks", body)
    }
  }
}

fn hear_after_every_flood() {
  server = start("every-kind", "256M")
  world = new_world()
  tess = world.tess
  chain = world.add_resellers()
  _ = report(0, "s0-1.example/a", "phishing", "A fake bank.")
  [shared_case] = chain[0].api.get_json<Cases>("/cases").items else panic("there's one case")
  tess.approve_emergency(shared_case)
  for i, kind in Flood.all {
    sent = flood(i * 1_000_000, n => kind.send(n, chain, shared_case.id))
    Console.print("{kind.name}: {sent - i * 1_000_000} sent")
  }

  // The first reseller passes each case on, and the other turns run out.
  opened = chain[0].case_ids("escalating")
  tasks.each_index(opened.size, max_tasks: 16, i => {
    _ = chain[0].api.post_json<Made>("/cases/{opened[i]}/pass", "\{}")
  })

  deadline = Clock.monotonic() + 5m
  while not chain[0].api.get_json<Cases>("/cases?status=escalating&limit=1").items.is_empty() {
    if Clock.monotonic() > deadline { panic("the turns have stopped") }
    _ = tasks.sleep(500ms)
  }

  for case in world.cases { tess.approve_emergency(case) }
  world.hear_cases()

  // What's left for staff to do in a case: block it, reopen it, dismiss it and restore its page.
  id = shared_case.id
  seen = tess.api.get_json<Proposal>("/cases/{id}/proposal")
  _ = tess.say("/cases/{id}/approvals", json.object().put("fingerprint", seen.fingerprint))
  appeal = chain[0].say("/cases/{id}/appeals")
  _ = tess.say("/appeals/{appeal}/decision", json.object().put("outcome", "reopened"))
  _ = tess.say("/cases/{id}/rulings", json.object().put("ruling", "dismiss").put("locations", [0]))
  restoration = json.object().put("node", shared_case.locations[0].site).put("path", "/a")
  _ = tess.api.post_json<Item>("/restorations", restoration.put("text", longest_text).finish())
  stop(server)
}

fn main() {
  with Http = client.new_pool() {
    hear_during_flood("running", restarts: false)
    hear_during_flood("restarted", restarts: true)
    hear_after_every_flood()
  }
}
