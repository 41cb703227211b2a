// Takes the largest case that the limits allow through the built server: the deepest chain, a full
// server, and the most locations, each with the longest URL and description. Each has an emergency
// first. Then it erases a contact, and removes every site that it can.
import client
import exec
import json { Json }
import tasks
import web
import ./built_server {
  Case, Item, Made, Page, Proposal, enter, guest, hire, longest_text, report, start, stop,
}

const depth = 30  // accounts, between the server and a site
const sites = 50_000
const locations = 100

const longest_contact = "c".repeat(500)

data Report is Json { url: Text, description: Text, reporter: Text? }
data Restored is Json { still_covered_by: List<Item> }

fn check(holds: Bool, what: Literal) {
  if not holds { panic("{what}") }
}

fn timed<T: Owned, E>(what: Str, step: fn() -> T fails E) -> T fails E {
  began = Clock.monotonic()
  answer = step()
  Console.print("{what}: {(Clock.monotonic() - began).ms()} ms")
  answer
}

// Returns the ids of the server and of its sites. Only the first site's paths, and the server, can
// be blocked.
fn fill_server(admin: web.Client, holders: [Text]) -> (Text, List<Text>) {
  server = admin.post_json<Made>("/servers", `{"name":"full"}`).id
  var parent = server
  for level in 0..depth {
    account = json.object()
      .put("parent", parent)
      .put("name", "level {level}")
      .put("holder", holders[level * holders.size / depth])
      .put("can_block", false)
    parent = admin.post_json<Made>("/accounts", account.finish()).id
  }

  ids = tasks.map_index(sites, max_tasks: 64, i => {
    site = json.object()
      .put("parent", parent)
      .put("domain", "s{i}.example")
      .put("can_block", i == 0)
      .put("can_block_paths", i == 0)
    admin.post_json<Made>("/sites", site.finish()).id
  })

  extra = json.object()
    .put("parent", parent)
    .put("domain", "extra.example")
    .put("can_block", true)
    .put("can_block_paths", true)
  refused = admin.send("/sites", web.Request { method: "POST", body: :json(extra.finish()) })
  check(refused.status() == some(409), "a full server took another site")
  (server, ids)
}

// Returns the receipt.
fn report_at_length(address: Str, category: Str) -> Text {
  report(address, category, longest_text, longest_contact)
}

// Adds a report to the case that has the first site's paths, and erases its contact.
fn erase_contact(admin: web.Client, case_id: Str) {
  url = "https://s0.example{long_path(0)}?".pad_end(2_048, 'q')
  id = report_at_length(url.trim_prefix("https://"), "phishing")
  sent = timed("receipt", () => guest().get_json<Report>("/reports/{id}"))
  check(sent.url == url and sent.reporter?.size == 500, "the receipt is wrong")
  erasure = web.Request { method: "DELETE" }
  _ = timed("erasure", () => guest().request("/reports/{id}/reporter", erasure))

  var seen = List<Report>(), from = ""
  loop {
    page = timed("reports' page", () => {
      admin.get_json<Page<Report>>("/cases/{case_id}/reports?from={from}")
    })

    seen.append(page.items)
    from = page.next else break
  }

  check(seen.count(each => each.reporter is not none) == locations, "other contacts are lost")
  check(seen.last() == Report { ..sent, reporter: none }, "the contact is still there")
}

// A path of a thousand segments.
fn long_path(i: Int) -> Text { "{"/a".repeat(1_010)}/{i}" }

fn approve(api: web.Client, id: Str, proposal: Proposal) -> Case {
  body = json.object().put("fingerprint", proposal.fingerprint).put("text", "Approved.").finish()
  timed("approval", () => api.post_json<Case>("/cases/{id}/approvals", body))
}

// Has each of these people approve an emergency for the locations from `first` up to `end`.
fn block_at_once(approvers: [web.Client], id: Str, first: Int, end: Int) -> Proposal {
  ids = List.filled_by(end - first, i => first + i)
  asked = ids.map(i => "{i}").join(",")
  proposal = timed("emergency's proposal", () => {
    approvers[0].get_json<Proposal>("/cases/{id}/emergency?locations={asked}")
  })

  body = json.object()
    .put("locations", ids)
    .put("fingerprint", proposal.fingerprint)
    .put("text", longest_text)
    .finish()
  for i, api in approvers {
    case = timed("emergency's approval", () => api.post_json<Case>("/cases/{id}/emergency", body))
    if i == approvers.size - 1 {
      check(case.blocks.size == proposal.blocks.size, "the emergency isn't in force")
    }
  }

  proposal
}

fn lift(api: web.Client, id: Str) {
  case = timed("lift", () => api.post_json<Case>("/cases/{id}/emergency/lift", `{"text":"Over."}`))
  check(case.blocks.is_empty(), "the emergency wasn't lifted")
}

fn run() {
  var server = start()
  admin = enter("/login", "admin").api
  sue = hire(admin, "sue").api
  (rita, carl) = (enter("/join", "rita"), enter("/join", "carl"))
  (server_id, site_ids) = timed("sites", () => fill_server(admin, [rita.id, carl.id]))

  timed(
    "reports",
    () => for i in 0..locations {
      _ = report_at_length("s0.example{long_path(i)}", "phishing")
      _ = report_at_length("s{i + 1}.example{long_path(i)}", "malware")
    },
  )

  [narrow, wide] = timed("list", () => rita.api.get_json<Page<Case>>("/cases").items)
    else panic("there should be two cases")
  check(
    narrow.locations.size == locations and wide.locations.size == locations,
    "locations are missing",
  )
  check(
    block_at_once([copy admin], narrow.id, 0, locations).blocks.size == locations,
    "paths are missing",
  )
  lift(admin, narrow.id)
  for count in [locations, locations - 1] { _ = block_at_once([copy admin], narrow.id, 0, count) }
  _ = block_at_once([copy admin, copy sue], wide.id, 0, locations)

  for case in [narrow, wide] { _ = rita.api.post_json<Case>("/cases/{case.id}/pass", "\{}") }
  for _ in 0..300 {
    if admin.get_json<Page<Case>>("/cases?status=proposed").items.size == 2 { break }
    _ = tasks.sleep(200ms)
  }

  paths = timed("proposal", () => admin.get_json<Proposal>("/cases/{narrow.id}/proposal"))
  check(approve(admin, narrow.id, paths).blocks.size == locations, "each path should be blocked")

  whole = timed("proposal", () => admin.get_json<Proposal>("/cases/{wide.id}/proposal"))
  check(whole.unrelated_sites.size == sites - locations, "the other sites should be unrelated")
  check(approve(admin, wide.id, whole).status == "proposed", "one approver was enough")
  check(approve(sue, wide.id, whole).status == "blocked", "two approvers weren't enough")

  // It's all really on the disk.
  _ = exec.stop(server, :kill, 0s)
  server = timed("restart", () => start())
  check(
    timed("blocks", () => admin.get_json<Page<Item>>("/blocks?limit=200")).items.size
      == locations + 1,
    "blocks are lost",
  )

  erase_contact(admin, narrow.id)

  // Rulings narrow a site's block to its paths, and release one of those. Then another emergency
  // runs out during an outage.
  _ = report_at_length("s1.example", "illegal_content")
  _ = report_at_length("s0.example", "illegal_content")
  for i in 2..locations {
    _ = report_at_length("s0.example{long_path(i)}", "illegal_content")
  }

  [urgent] = admin.get_json<Page<Case>>("/cases?status=escalating").items
    else panic("there should be one new case")
  _ = block_at_once([copy admin], urgent.id, 1, locations)
  for id in [1, 2] {
    ruling =
      json.object().put("ruling", "dismiss").put("locations", [id]).put("text", "No.").finish()
    narrowed = timed("ruling", () => admin.post_json<Case>("/cases/{urgent.id}/rulings", ruling))
    check(narrowed.blocks.size == locations - 1 - id, "just the open paths should be blocked")
  }

  whole_site = json.object().put("node", site_ids[0]).put("text", "Lifted.").finish()
  _ = admin.post_json<Restored>("/restorations", whole_site)
  _ = exec.stop(server, :kill, 0s)
  server = start([exec.EnvVar { name: "EMERGENCY_LENGTH", value: "1s" }])
  _ = block_at_once([copy admin], urgent.id, 3, locations)
  _ = exec.stop(server, :kill, 0s)
  _ = tasks.sleep(1s)
  server = timed("restart", () => start())
  check(admin.get_json<Case>("/cases/{urgent.id}").blocks.is_empty(), "it should have run out")

  appeal = carl.api.post_json<Made>("/cases/{narrow.id}/appeals", `{"text":"It's clean."}`)
  decision = `{"outcome":"overturned","text":"So it is."}`
  _ = timed("decision", () => sue.post_json<Made>("/appeals/{appeal.id}/decision", decision))
  path =
    json.object().put("node", site_ids[0]).put("path", long_path(0)).put("text", "Lifted.").finish()
  restored = timed("restoration", () => admin.post_json<Restored>("/restorations", path))
  check(restored.still_covered_by.size == 1, "the server's block should remain")

  gone = site_ids[locations + 1..]
  _ = timed("removals", () => tasks.map_index(gone.size, max_tasks: 64, i => {
    _ = admin.request("/nodes/{gone[i]}", web.Request { method: "DELETE" })
  }))

  widest = block_at_once([copy admin, copy sue], urgent.id, 0, 1)
  check(widest.removed_sites.size == gone.size, "the emergency's removed sites are missing")
  lift(admin, urgent.id)

  again = carl.api.post_json<Made>("/cases/{wide.id}/appeals", `{"text":"Look again."}`)
  _ = sue.post_json<Made>("/appeals/{again.id}/decision", `{"outcome":"reopened","text":"Yes."}`)
  emptied = timed("proposal", () => admin.get_json<Proposal>("/cases/{wide.id}/proposal"))
  check(emptied.removed_sites.size == gone.size, "removed sites are missing")
  check(approve(admin, wide.id, emptied).status == "proposed", "one approver was enough")
  check(approve(sue, wide.id, emptied).status == "blocked", "two approvers weren't enough")

  reset = json.object().put("new_password", "y".repeat(4_096)).put("text", longest_text)
  request = web.Request { method: "POST", body: :json(reset.finish()) }
  _ = timed("reset", () => admin.request("/members/{carl.id}/password", request))

  _ = timed("closing", () => admin.post_json<Case>("/cases/{wide.id}/close", `{"text":"Fixed."}`))
  _ = admin.post_json<Restored>(
    "/restorations",
    json.object().put("node", server_id).put("text", "Lifted.").finish(),
  )
  stop(server, 10s)
}

fn main() {
  with Http = client.new_pool() { run() }
}
