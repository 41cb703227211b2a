// Fills the built server's store, and then checks that parties and staff are still heard. A scene
// can't, since a simulated server has no memory limit.
import client
import error
import exec
import json
import tasks
import web
import ./built_server {
  Case, Item, Made, Page, Person, Proposal, enter, guest, hire, longest_text, report, report_body,
  start, stop,
}

fn start_in(folder: Setting, memory: Setting) -> exec.Child {
  start([
    exec.EnvVar { name: "DATA", value: folder },
    exec.EnvVar { name: "STET_MEMORY", value: memory },
  ])
}

fn status_of(api: web.Client, path: Url, body: Text) -> Int {
  reply = api.send(path, web.Request { method: "POST", body: :json(body) })
  reply.status() else fail error.other("there was no reply")
}

// Sends these fields with the longest text, and returns the id in the reply.
fn say(person: Person, path: Url, take fields: json.Writer = json.object()) -> Text {
  person.api.post_json<Made>(path, fields.put("text", longest_text).finish()).id
}

fn add_account(person: Person, parent: Str, holder: Person) -> Text {
  body = json.object().put("parent", parent).put("name", "account").put("holder", holder.id)
  person.api.post_json<Made>("/accounts", body.put("can_block", true).finish()).id
}

fn add_site(person: Person, parent: Str, domain: Str) -> Text {
  body = json.object().put("parent", parent).put("domain", domain).put("can_block", true)
  person.api.post_json<Made>("/sites", body.put("can_block_paths", true).finish()).id
}

// Sends a flood's nth report, and returns its status. Each address sends too few to be limited.
fn try_report(n: Int, address: Str, category: Str, description: Str) -> Int {
  status_of(guest(n / 100), "/reports", report_body(address, category, description))
}

fn approve_emergency(person: Person, case: Case) {
  ids = List.filled_by(case.locations.size, i => i)
  asked = ids.map(i => "{i}").join(",")
  seen = person.api.get_json<Proposal>("/cases/{case.id}/emergency?locations={asked}")
  fields = json.object().put("locations", ids).put("fingerprint", seen.fingerprint)
  _ = say(person, "/cases/{case.id}/emergency", fields)
}

// Carl has shop.example, with two cases that are in his turn and under an emergency. One has a
// single page, and the other is as large as a case gets. Bea has bakery.example.
data World { server: Text, tess: Person, carl: Person, cases: List<Case> }

fn new_world() -> World {
  (tess, carl) = (hire(enter("/login", "admin").api, "tess"), enter("/join", "carl"))
  server = tess.api.post_json<Made>("/servers", `{"name":"web-1"}`).id
  _ = add_site(tess, add_account(tess, server, carl), "shop.example")
  _ = add_site(tess, add_account(tess, server, enter("/join", "bea")), "bakery.example")

  _ = report("shop.example/login", "phishing", "A fake bank.")
  for i in 0..100 {
    _ = report("shop.example/{i}{"ü".repeat(1_000)}", "malware", "A virus.")
  }

  cases = carl.api.get_json<Page<Case>>("/cases").items
  if cases.map(case => case.locations.size) != [1, 100] { panic("locations are missing") }
  for case in cases { approve_emergency(tess, case) }
  World { server, tess, carl, cases }
}

// Each request here fails the script unless it's taken.
fn World.hear_cases(self) {
  World { tess, carl, .. } = self
  for case in @cases {
    about_first = json.object().put("locations", [0])
    _ = say(carl, "/cases/{case.id}/answers", (copy about_first).put("answer", "contest"))
    appeal = say(carl, "/cases/{case.id}/appeals")
    _ = say(tess, "/cases/{case.id}/rulings", about_first.put("ruling", "uphold"))
    _ = say(tess, "/appeals/{appeal}/decision", json.object().put("outcome", "denied"))
    _ = say(tess, "/cases/{case.id}/emergency/lift")
    _ = say(tess, "/cases/{case.id}/close")
  }
}

fn long_report(n: Int) -> Int { try_report(n, "bakery.example/a", "spam", longest_text) }

// Makes the nth request, for each n from `first`, until a whole batch gets 507. Returns the next n.
fn flood<E: Copy>(first: Int, send: concurrent fn(Int) -> Int fails E) -> Int fails E {
  var next = first
  loop {
    from = next
    statuses = tasks.map_index(200, max_tasks: 16, i => send(from + i))
    next += statuses.size
    if statuses.any(status => status >= 300 and status != 507) { panic("a flood was refused") }
    if statuses.all(status => status == 507) { return next }
  }
}

fn hear_during_flood(folder: Setting, restarts: Bool) {
  var server = start_in(folder, "512M")
  world = new_world()
  sent = flood(0, n => long_report(n))
  Console.print("the store was full after {sent} reports")
  if restarts {
    stop(server)
    server = start_in(folder, "512M")
  }

  tasks.each_index(2, i => {
    if i == 0 { return world.hear_cases() }
    for round in 1..=10 { _ = flood(round * 100_000, n => long_report(n)) }
  })

  stop(server)
}

// ## Every kind of flood

const depth = 20
const accounts = 1_000
const sites_per_account = 49

const categories: List<Text> = [
  "phishing", "malware", "spam", "copyright", "defamation", "illegal_content", "other",
]

// Adds a long chain of resellers to Carl's server, with so many accounts and sites below it that a
// flood needn't repeat itself, and a proposal has much to read. Returns the chain.
fn World.add_resellers(self) -> List<Person> {
  chain = List.filled_by(depth, i => enter("/join", "reseller{i}"))
  var lowest = @server
  for reseller in chain { lowest = add_account(@tess, lowest, reseller) }
  tasks.each_index(accounts, max_tasks: 32, i => {
    account = add_account(@tess, lowest, chain[depth - 1])
    for j in 0..sites_per_account { _ = add_site(@tess, account, "s{i}-{j}.example") }
  })

  chain
}

fn case_ids(person: Person, status: Str) -> List<Text> {
  var ids = List<Text>(), from = ""
  loop {
    page = person.api.get_json<Page<Case>>("/cases?status={status}&limit=200&from={from}")
    ids.append(page.items.map(case => case.id))
    from = page.next else return ids
  }
}

// Each thing that can be sent without end. New cases come first, since they go on growing as their
// turns run out. Any other kind that isn't stopped where they are takes the rest of the store.
type Flood = new_cases | new_locations | long_reports | short_reports | remarks

// Every party can remark in the case `shared_case`.
fn Flood.send(self, n: Int, chain: [Person], shared_case: Str) -> Int {
  match self {
    :new_cases => {
      site = "s{n / categories.size % accounts}-0.example"
      try_report(n, "{site}/{n}", categories[n % categories.size], "Bad.")
    }
    :new_locations => try_report(n, "bakery.example/{n}{"ü".repeat(1_000)}", "other", "Bad.")
    :long_reports => long_report(n)
    :short_reports => try_report(n, "bakery.example/a", "spam", "Bad.")
    :remarks => {
      body = json.object().put("text", longest_text).finish()
      status_of(chain[n % chain.size].api, "/cases/{shared_case}/remarks", body)
    }
  }
}

fn hear_after_every_flood() {
  server = start_in("every-kind", "256M")
  world = new_world()
  tess = world.tess
  chain = world.add_resellers()
  _ = report("s0-1.example/a", "phishing", "A fake bank.")
  [shared_case] = chain[0].api.get_json<Page<Case>>("/cases").items else panic("there's one case")
  approve_emergency(tess, shared_case)
  for i, kind in Flood.all {
    sent = flood(i * 1_000_000, n => kind.send(n, chain, shared_case.id))
    Console.print("{kind.name}: {sent - i * 1_000_000} sent")
  }

  // The first reseller passes each case on, and the other turns run out.
  opened = case_ids(chain[0], "escalating")
  tasks.each_index(opened.size, max_tasks: 16, i => {
    _ = chain[0].api.post_json<Made>("/cases/{opened[i]}/pass", "\{}")
  })

  deadline = Clock.monotonic() + 5m
  while not chain[0].api.get_json<Page<Case>>("/cases?status=escalating&limit=1").items.is_empty() {
    if Clock.monotonic() > deadline { panic("the turns have stopped") }
    _ = tasks.sleep(500ms)
  }

  for case in world.cases { approve_emergency(tess, case) }
  world.hear_cases()

  // What's left for staff to do in a case: block it, reopen it, dismiss it and restore its page.
  id = shared_case.id
  seen = tess.api.get_json<Proposal>("/cases/{id}/proposal")
  _ = say(tess, "/cases/{id}/approvals", json.object().put("fingerprint", seen.fingerprint))
  appeal = say(chain[0], "/cases/{id}/appeals")
  _ = say(tess, "/appeals/{appeal}/decision", json.object().put("outcome", "reopened"))
  _ = say(tess, "/cases/{id}/rulings", json.object().put("ruling", "dismiss").put("locations", [0]))
  restoration = json.object().put("node", shared_case.locations[0].site).put("path", "/a")
  _ = tess.api.post_json<Item>("/restorations", restoration.put("text", longest_text).finish())
  stop(server)
}

fn main() {
  with Http = client.new_pool() {
    hear_during_flood("running", restarts: false)
    hear_during_flood("restarted", restarts: true)
    hear_after_every_flood()
  }
}
