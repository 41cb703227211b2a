// Tests that find the routes by themselves, and so cover any that's added.
import json
import server/access_test { Customer }
import server/request_search
import server/scenarios { wait }
import ./helpers { Person, hire, log_in, report, set_staff, sign_up, with_server, with_short_turns }

// ## Who may use each route

fn with_staff(scene: fn()) {
  with_short_turns(() => {
    _ = (hire("sam"), hire("sue"))
    scene()
  })
}

// A reseller and their customer on a server of their own, with a case at each stage. The next test
// finds the routes by itself.
fn set_up_customer(name: Str) -> Customer {
  (sam, sue) = (log_in("sam"), log_in("sue"))
  change = json.object().put("password", "{name} password").put("new_password", "{name} password")
  expect sign_up(name).client.post("/password", change.finish()).status() == 200
  (reseller, tenant) = (log_in(name), sign_up("{name}-tenant"))
  admin = log_in("admin")
  visitor = sign_up("{name}-visitor")
  expect set_staff(admin, visitor, false).status() == 204
  expect admin.reset(visitor.id).status() == 204
  top = sam.add_account(sam.add_server(name), reseller, true)
  account = sam.add_account(top, tenant, true)
  _ = sam.add_site(account, "{name}.example", :nothing)
  _ = sam.add_site(account, "shop.{name}.example", :paths)
  idle = sam.add_site(account, "idle.{name}.example", :whole_site)
  expect sam.client.patch("/nodes/{idle}", `{"can_block":false}`).status() == 200
  expect sam.set_holder(top, reseller).status() == 200
  expect sam.client.delete("/nodes/{sam.add_site(top, "gone.{name}.example", :paths)}").status()
    == 204
  own = sam.add_account(top, reseller, true)
  _ = sam.add_site(own, "own.{name}.example", :nothing)

  closed = sam.complain(["shop.{name}.example/a", "{name}.example/a"], "spam")
  blocked = sam.complain(["own.{name}.example/a"], "malware")
  proposed = sam.complain(["{name}.example/b"], "other")
  wait(63m)
  expect sam.rule(closed, "dismiss", [1]).status() == 200
  for case in [closed, blocked, proposed] { expect sue.approve(case).status() == 200 }
  expect sam.close(closed).status() == 200
  expect sam.decide(reseller.appeal(blocked), "denied").status() == 200
  expect reseller.appeal(blocked).status() == 201
  for list in ["children", "blocks"] {
    expect reseller.client.get("/nodes/{own}/{list}").contains(name)
  }

  expect reseller.pass(sam.complain(["{name}.example/passed"], "defamation")).status() == 200
  answered = sam.complain(["{name}.example/answered"], "copyright")
  expect reseller.answer(answered, "contest", [0]).status() == 200
  urgent = sam.complain(["shop.{name}.example/urgent"], "illegal_content")
  expect sam.approve_emergency(urgent, [0]).status() == 200
  _ = sam.complain(["{name}.example/new"])
  Customer {
    people: [reseller.client, tenant.client],
    staff: [sam.client, sue.client, admin.client],
    staff_only: [
      "/servers",
      "/accounts",
      "/sites",
      "PATCH DELETE /nodes/:id",
      "/members/*",
      "/cases/:id/rulings",
      "/cases/:id/proposal",
      "/cases/:id/approvals",
      "/cases/:id/emergency/*",
      "/cases/:id/close",
      "/blocks",
      "/restorations",
      "/appeals/:id/decision",
    ],
  }
}

test "each route keeps chains apart" with scenarios {
  set_time_limit(5m)

  // A reporter has no account, so their receipt works for whoever has it.
  access_test.run(with_staff, set_up_customer, [
    :shared_input("GET /reports/:id", "id"),
    :shared_input("DELETE /reports/:id/reporter", "id"),
  ])
}

// ## A search for requests that break a rule

// The oldest of this person's cases that has this status. The search replays the set-up's steps
// with new ids, and takes each id from the same place in the same reply. So a case has to be found
// by what it's ready for, and not by how many came before it.
fn Person.oldest(self, status: Str) -> Text {
  "/cases/{@client.get("/cases?status={status}&limit=1").text_at("items.0.id")}"
}

// Takes cases through every stage, and leaves something for each route to do. It runs on every
// server that the search starts, so it's kept short. Staff go among the people here, since it's the
// people who send the requests.
fn set_up_search(name: Str) -> Customer {
  (admin, clerk) = (log_in("admin"), sign_up("{name}-clerk"))
  expect set_staff(admin, clerk, true).status() == 204
  change = json.object().put("password", "{name} password").put("new_password", "{name} password")
  expect sign_up(name).client.post("/password", change.finish()).status() == 200
  (reseller, tenant) = (log_in(name), sign_up("{name}-tenant"))
  expect admin.reset(sign_up("{name}-visitor").id).status() == 204
  account =
    clerk.add_account(clerk.add_account(clerk.add_server(name), reseller, true), clerk, true)
  _ = clerk.add_site(account, "{name}.example", :nothing)
  shop = clerk.add_site(account, "shop.{name}.example", :paths)
  idle = clerk.add_site(account, "idle.{name}.example", :whole_site)
  expect clerk.client.patch("/nodes/{idle}", `{"can_block":false}`).status() == 200
  expect clerk.set_holder(account, tenant).status() == 200

  for page in ["a", "b"] {
    expect report("shop.{name}.example/{page}", "illegal_content").status() == 201
  }

  for category in ["malware", "other"] { expect report("{name}.example", category).status() == 201 }
  narrow = reseller.oldest("escalating")
  expect clerk.approve_emergency(narrow, [0]).status() == 200 and clerk.lift(narrow).status() == 200
  expect clerk.approve_emergency(narrow, [0, 1]).status() == 200
  expect reseller.answer(narrow, "contest", [0]).status() == 200
  expect clerk.rule(narrow, "uphold", [0]).status() == 200
  expect reseller.pass(narrow).status() == 200
  for _ in 0..2 { wait(50h, jumps: 1) }

  expect clerk.approve(narrow).status() == 200 and clerk.close(narrow).status() == 200
  expect clerk.restore(shop, "/a").status() == 200
  wide = reseller.oldest("proposed")
  for approver in [clerk, admin] { expect approver.approve(wide).status() == 200 }
  expect clerk.decide(tenant.appeal(wide), "denied").status() == 200
  expect reseller.appeal(wide).status() == 201
  for page in ["c", "d"] { expect report("shop.{name}.example/{page}").status() == 201 }
  expect clerk.approve_emergency(reseller.oldest("escalating"), [0, 1]).status() == 200
  Customer { people: [admin.client, clerk.client, reseller.client, tenant.client] }
}

test "no sequence of requests breaks a rule" (seed: request_search.Seed) with scenarios {
  set_time_limit(5m)
  request_search.run(with_server, seed, set_up_search)
}
