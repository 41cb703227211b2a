// Steps that the scenes share. A scene runs the real server on a simulated network, disk and clock.
import json { Json }
import server/scenarios { Reply, TestClient, anonymous, as_user, wait }
import ../cases { Status }
import ../main

// ## Starting the server

pub fn with_settings(extra: List<Text>, scene: fn()) {
  admin: List<Text> = ["ADMIN_NAME=admin", "ADMIN_PASSWORD=admin password"]
  scenarios.run(main.main, settings: admin + extra, scene)
}

pub fn with_server(scene: fn()) { with_settings([], scene) }
pub fn with_short_turns(scene: fn()) { with_settings(["TURN_LENGTH=1m"], scene) }
pub fn with_world(scene: fn(World)) { with_server(() => scene(new_world())) }

// ## Members

// A member who is signed in.
pub data Person { id: Text, name: Text, client: TestClient }

fn enter(path: Str, name: Str) -> Person {
  reply = anonymous().post(path, "name={name}&password={name}+password", :form)
  Person { id: reply.text_at("id"), name, client: as_user(name).with_login(reply) }
}

pub fn sign_up(name: Str) -> Person { enter("/join", name) }
pub fn log_in(name: Str) -> Person { enter("/login", name) }

pub fn set_staff(by: Person, member: Person, is_staff: Bool) -> Reply {
  by.client.put("/members/{member.id}/role", json.object().put("is_staff", is_staff).finish())
}

pub const new_password = "sent by the admin"

pub fn Person.reset(self, member: Str, password: Str = new_password) -> Reply {
  body = json.object().put("new_password", password).put("text", "Checked by phone.")
  @client.post("/members/{member}/password", body.finish())
}

fn try_password(path: Str, name: Str, password: Str) -> Reply {
  anonymous().post(path, json.object().put("name", name).put("password", password).finish())
}

pub fn try_join(name: Str, password: Str) -> Reply { try_password("/join", name, password) }
pub fn try_log_in(name: Str, password: Str) -> Reply { try_password("/login", name, password) }

// The same person, in a session that began with the password that `reset` gave them.
pub fn Person.after_reset(self) -> Person {
  Person { ..self, client: as_user(@name).with_login(try_log_in(@name, new_password)) }
}

pub fn hire(name: Str) -> Person {
  person = sign_up(name)
  expect set_staff(log_in("admin"), person, true).status() == 204
  person
}

// ## The hosting tree

// The narrowest block that the company can put on a site.
pub type Reach = paths | whole_site | nothing

fn created(reply: Reply) -> Text {
  expect reply.status() == 201
  reply.text_at("id")
}

pub fn Person.add_server(self, name: Str) -> Text {
  created(@client.post("/servers", json.object().put("name", name).finish()))
}

pub fn Person.post_account(self, parent: Str, holder: Person, can_block: Bool) -> Reply {
  body = json.object().put("parent", parent).put("name", "account of {holder.name}")
  @client.post("/accounts", body.put("holder", holder.id).put("can_block", can_block).finish())
}

pub fn Person.add_account(self, parent: Str, holder: Person, can_block: Bool) -> Text {
  created(@post_account(parent, holder, can_block))
}

pub fn Person.post_site(self, parent: Str, domain: Str, reach: Reach) -> Reply {
  body = json.object()
    .put("parent", parent)
    .put("domain", domain)
    .put("can_block", reach is not :nothing)
    .put("can_block_paths", reach is :paths)
  @client.post("/sites", body.finish())
}

pub fn Person.add_site(self, parent: Str, domain: Str, reach: Reach) -> Text {
  created(@post_site(parent, domain, reach))
}

pub fn Person.set_reach(self, site: Str, reach: Reach) {
  body =
    json.object().put("can_block", reach is not :nothing).put("can_block_paths", reach is :paths)
  expect @client.patch("/nodes/{site}", body.finish()).status() == 200
}

pub fn Person.set_holder(self, node: Str, holder: Person) -> Reply {
  @client.patch("/nodes/{node}", json.object().put("holder", holder.id).finish())
}

pub fn Person.remove(self, node: Str) -> Reply { @client.delete("/nodes/{node}") }

pub fn refusal(reply: Reply) -> Text { "{reply.status()} {reply.text_at("error")}" }

// Sam and Sue are staff. This is the tree, with a star where a block is available:
//
//     server*
//       rita's account*           Rita is a reseller.
//         carl's account          Carl is her customer.
//           shop.example*         Its paths can be blocked too.
//           blog.example*
//           wiki.example
//         bea's account           Bea is another.
//           bakery.example
pub data World {
  sam: Person,
  sue: Person,
  rita: Person,
  carl: Person,
  bea: Person,
  server: Text,
  ritas_account: Text,
  carls_account: Text,
  beas_account: Text,
  shop: Text,
  blog: Text,
  wiki: Text,
  bakery: Text,
}

pub fn new_world() -> World {
  (sam, sue) = (hire("sam"), hire("sue"))
  (rita, carl, bea) = (sign_up("rita"), sign_up("carl"), sign_up("bea"))
  server = sam.add_server("web-1")
  ritas_account = sam.add_account(server, rita, true)
  carls_account = sam.add_account(ritas_account, carl, false)
  beas_account = sam.add_account(ritas_account, bea, false)
  World {
    sam,
    sue,
    rita,
    carl,
    bea,
    server,
    ritas_account,
    carls_account,
    beas_account,
    shop: sam.add_site(carls_account, "shop.example", :paths),
    blog: sam.add_site(carls_account, "blog.example", :whole_site),
    wiki: sam.add_site(carls_account, "wiki.example", :nothing),
    bakery: sam.add_site(beas_account, "bakery.example", :nothing),
  }
}

// ## Reports

const contact = "cert@bank.example"
const usual_description = "It asks for bank logins."

pub fn report_body(
  address: Str,
  category: Str = "phishing",
  reporter: Str? = contact,
  description: Str = usual_description,
) -> Text {
  json.object()
    .put("url", "https://{address}")
    .put("category", category)
    .put("description", description)
    .put("reporter", reporter)
    .finish()
}

pub fn report(
  address: Str,
  category: Str = "phishing",
  reporter: Str? = contact,
  description: Str = usual_description,
) -> Reply {
  anonymous().post("/reports", report_body(address, category, reporter, description))
}

pub fn read_receipt(id: Str) -> Reply { anonymous().get("/reports/{id}") }
pub fn erase_contact(id: Str) -> Reply { anonymous().delete("/reports/{id}/reporter") }

// Reports these addresses, and returns the path of the newest case that this person sees.
pub fn Person.complain(self, addresses: [Str], category: Str = "phishing") -> Text {
  for address in addresses { expect report(address, category).status() == 201 }
  listed = @client.get("/cases")
  id = listed.text_at("items.{listed.int_at("items.size") - 1}.id")
  "/cases/{id}"
}

pub fn World.complain(self, addresses: [Str], category: Str = "phishing") -> Text {
  @sam.complain(addresses, category)
}

// ## Turns

pub fn World.status(self, case: Str) -> Text { @sam.client.get(case).text_at("status") }

pub fn Person.is_on_turn(self, case: Str) -> Bool {
  shown = @client.get(case)
  shown.status() == 200 and shown.json_at("is_your_turn") == "true"
}

pub fn Person.pass(self, case: Str) -> Reply { @client.post("{case}/pass", "") }

pub fn Person.answer(self, case: Str, answer: Str, locations: List<Int>) -> Reply {
  body = json.object().put("answer", answer).put("locations", locations)
  @client.post("{case}/answers", body.put("text", "This is my answer.").finish())
}

pub fn Person.remark(self, case: Str) -> Reply {
  @client.post("{case}/remarks", `{"text":"Hello."}`)
}

pub fn Person.rule(self, case: Str, ruling: Str, locations: List<Int>) -> Reply {
  body = json.object().put("ruling", ruling).put("locations", locations)
  @client.post("{case}/rulings", body.put("text", "I have looked at it.").finish())
}

pub fn findings(shown: Reply) -> List<Text> {
  List.filled_by(shown.int_at("locations.size"), i => shown.text_at("locations.{i}.finding"))
}

// Reports these addresses, and lets every turn run out.
pub fn World.escalate(self, addresses: [Str], category: Str = "phishing") -> Text {
  case = @complain(addresses, category)
  wait(98h)
  case
}

// ## Proposals and blocks

pub type Approver = sam | sue  // for the models

pub fn World.proposal(self, case: Str) -> Reply { @sam.client.get("{case}/proposal") }

// Describes a place, as in "shop.example/a", "shop.example", "account of rita" or "server".
fn place_at(reply: Reply, at: Str) -> Text {
  match reply.text_at("{at}.level") {
    "path" => reply.text_at("{at}.name") + reply.text_at("{at}.path")
    "site" | "account" => reply.text_at("{at}.name")
    else => reply.text_at("{at}.level")
  }
}

// Describes each place in a reply's list.
pub fn places(reply: Reply, list: Str, field: Str = "") -> List<Text> {
  List.filled_by(reply.int_at("{list}.size"), i => place_at(reply, "{list}.{i}{field}"))
}

pub fn Person.approve_as_read(self, case: Str, proposal: Reply) -> Reply {
  body = json.object().put("fingerprint", proposal.text_at("fingerprint"))
  @client.post("{case}/approvals", body.put("text", "It's still online.").finish())
}

pub fn Person.approve(self, case: Str) -> Reply {
  @approve_as_read(case, @client.get("{case}/proposal"))
}

// Takes a complaint all the way to a block.
pub fn World.block(self, addresses: [Str], category: Str = "phishing") -> Text {
  case = @escalate(addresses, category)
  if @sam.approve(case).text_at("status") != "blocked" {
    expect @sue.approve(case).text_at("status") == "blocked"
  }

  case
}

pub fn Person.close(self, case: Str) -> Reply {
  @client.post("{case}/close", `{"text":"It's over."}`)
}

pub fn Person.restore(self, node: Str, path: Str = "/") -> Reply {
  body = json.object().put("node", node).put("path", path).put("text", "It's back online.")
  @client.post("/restorations", body.finish())
}

pub data ListedBlock { place: Text, status: Text, since: Text, required_by: List<Text> }

pub fn World.list_blocks(self, query: Str = "") -> List<ListedBlock> {
  listed = @sam.client.get("/blocks{query}")
  List.filled_by(listed.int_at("items.size"), i => ListedBlock {
    place: place_at(listed, "items.{i}.block"),
    status: listed.text_at("items.{i}.status"),
    since: listed.text_at("items.{i}.since"),
    required_by: json.decode<List<Text>>(listed.json_at("items.{i}.required_by")),
  })
}

// The places whose blocks have this status.
pub fn World.blocks(self, status: Str) -> List<Text> {
  listed = @list_blocks("?status={status}")
  expect listed.all(block => block.status == status)
  listed.map(block => copy block.place)
}

pub fn World.block_on(self, place: Str) -> ListedBlock {
  @list_blocks().first_where(block => block.place == place) else panic("that block isn't listed")
}

// ## Appeals

pub fn Person.appeal(self, case: Str) -> Reply {
  @client.post("{case}/appeals", `{"text":"This block is wrong."}`)
}

pub fn Person.decide(self, appeal: Reply, outcome: Str) -> Reply {
  body = json.object().put("outcome", outcome).put("text", "These are my reasons.")
  @client.post("/appeals/{appeal.text_at("id")}/decision", body.finish())
}

// ## Emergencies

pub fn Person.read_emergency(self, case: Str, locations: List<Int>) -> Reply {
  @client.get("{case}/emergency?locations={locations.map(id => "{id}").join(",")}")
}

pub fn Person.approve_emergency_as_read(
  self,
  case: Str,
  locations: List<Int>,
  proposal: Reply,
) -> Reply {
  body =
    json.object().put("locations", locations).put("fingerprint", proposal.text_at("fingerprint"))
  @client.post("{case}/emergency", body.put("text", "It can't wait.").finish())
}

pub fn Person.approve_emergency(self, case: Str, locations: List<Int>) -> Reply {
  @approve_emergency_as_read(case, locations, @read_emergency(case, locations))
}

// Brings an emergency into force, with as many approvals as that takes.
pub fn World.block_at_once(self, case: Str, locations: List<Int>) {
  seen = @sam.read_emergency(case, locations)
  for approver in [@sam, @sue][..seen.int_at("approvers_needed")] {
    expect approver.approve_emergency_as_read(case, locations, seen).status() == 200
  }
}

// Reports these addresses, and brings an emergency into force for them all.
pub fn World.block_urgently(self, addresses: [Str], category: Str = "phishing") -> Text {
  case = @complain(addresses, category)
  @block_at_once(case, List.filled_by(addresses.size, i => i))
  case
}

pub fn Person.lift(self, case: Str) -> Reply {
  @client.post("{case}/emergency/lift", `{"text":"It was a mistake."}`)
}

// ## Histories

pub data Entry is Json {
  at: Moment,
  event: Text,
  by: Text?,
  party: Text?,
  locations: List<Int>,
  blocks: List<Text>,
  text: Text?,
}

data History is Json { items: List<Entry> }

// The entries of a case's history that this person can see.
pub fn Person.history(self, case: Str) -> List<Entry> {
  json.decode<History>(@client.get("{case}/history").body).items
}

pub fn Person.events(self, case: Str) -> List<Text> {
  @history(case).map(entry => copy entry.event)
}

// Each of those entries on a line, with people's names in place of their ids.
pub fn World.transcript(self, reader: Person, case: Str) -> Text {
  lines = reader.history(case).map(entry => {
    var line = entry.event
    if entry.by is some(id) { line.add(" by {@name_of(id)}") }
    if entry.party is some(id) { line.add(" party {@name_of(id)}") }
    if not entry.locations.is_empty() { line.add(" {json.encode(entry.locations)}") }
    if not entry.blocks.is_empty() { line.add(" {json.encode(entry.blocks)}") }
    if entry.text is some(text) { line.add(" {json.quote(text)}") }
    line
  })

  lines.join("\n")
}

fn World.name_of(self, id: Str) -> Text {
  [@sam, @sue, @rita, @carl, @bea].first_where(person => person.id == id)?.name else id
}

// ## A case at every stage

// The stages that a case about wiki.example goes through, in order.
pub type Progress = reported | answered | passed_on | proposed | approved_once | appealed | closed

// Opens a case in Carl's account, and takes it that far.
pub fn World.case_at(self, progress: Progress) -> Text {
  case = @complain(["wiki.example/a"])
  for step in Progress.all[..Int(progress) + 1] {
    match step {
      :reported => {}
      :answered => expect @rita.answer(case, "contest", [0]).status() == 200
      :passed_on =>
        expect @sam.rule(case, "uphold", [0]).status() == 200 and @rita.pass(case).status() == 200
      :proposed => wait(49h)
      :approved_once => expect @sam.approve(case).status() == 200
      :appealed => {
        expect @sue.approve(case).text_at("status") == "blocked"
        for party in [@rita, @carl, @bea] { expect party.appeal(case).status() == 201 }
      }
      :closed => expect @sam.close(case).status() == 200
    }
  }

  case
}

// All that this person can read of the only case.
pub fn Person.reading_of(self, case: Str) -> List<Text> {
  paths = ["", "/reports", "/history"].map(part => case + part)
    + ["/cases", "/cases?limit=1", "/appeals", "/appeals?limit=1", "/appeals?open=true"]
    + Status.all.map(status => "/cases?status={status.name}")
  paths.map(path => {
    reply = @client.get(path)
    "{path} {reply.status()} {reply.body}"
  })
}
