// Members and their roles, and how a lost or stolen login is taken back.
import json
import runtime
import tasks
import server/scenarios { anonymous, as_user, kill, start }
import ./helpers {
  Person, Progress, World, hire, log_in, refusal, set_staff, sign_up, try_join, try_log_in,
  with_server, with_world,
}

test "only an admin appoints and dismisses staff" with scenarios {
  with_server(() => {
    (sam, ann) = (hire("sam"), sign_up("ann"))
    expect set_staff(sam, ann, true).status() == 403
    expect set_staff(ann, ann, true).status() == 403
    expect sam.client.post("/servers", `{"name":"web-1"}`).status() == 201

    expect set_staff(log_in("admin"), sam, false).status() == 204
    expect sam.client.post("/servers", `{"name":"web-2"}`).status() == 403
  })
}

test "staff can list the members" with scenarios {
  with_server(() => {
    (sam, ann) = (hire("sam"), sign_up("ann"))
    next = sam.client.get("/members?limit=2").text_at("next")
    expect sam.client.get("/members?from={next}").text_at("items.0.id") == ann.id
    expect ann.client.get("/members").status() == 403
  })
}

test "a new password replaces the old one" with scenarios {
  with_server(() => {
    change = `{"password":"ann password","new_password":"another secret"}`
    expect sign_up("ann").client.post("/password", change).status() == 200
    expect anonymous().post("/login", `{"name":"ann","password":"ann password"}`).status() == 401
    expect anonymous().post("/login", `{"name":"ann","password":"another secret"}`).status() == 200
  })
}

test "logging out ends just that session" with scenarios {
  with_server(() => {
    (one, other) = (sign_up("rita"), log_in("rita"))
    expect one.client.post("/logout", "").status() == 204
    expect one.client.get("/cases").status() == 401 and other.client.get("/cases").status() == 200
  })
}

// ## Lost logins

test "a customer whose login is reset can appeal, and the block stays" with scenarios {
  with_world(w => {
    World { sam, sue, rita, carl, .. } = w
    case = w.block(["wiki.example/a"])
    (admin, events) = (log_in("admin"), sue.events(case))
    expect sue.reset(carl.id).status() == 403
    expect refusal(admin.reset(sam.id)) == "409 is_staff"
    expect admin.reset("nobody").status() == 404
    expect admin.reset(carl.id, "short").status() == 400
    expect carl.client.get(case).status() == 200 and sue.events(case) == events

    expect admin.reset(carl.id).status() == 204
    kill()
    start([])
    expect carl.client.get(case).status() == 401
    expect try_log_in("carl", "carl password").status() == 401
    returned = carl.after_reset()
    expect returned.appeal(case).status() == 201
    expect sue.client.get(case).text_at("status") == "blocked"
    expect sue.events(case) == events + ["login_reset", "appealed"]
    expect returned.events(case).count(event => event == "login_reset") == 1
    for person in [returned, sue] {
      expect person.client.get("{case}/history").contains("Checked by phone.")
    }

    hidden = rita.client.get("{case}/history")
    expect not hidden.contains("login_reset") and not hidden.contains("Checked by phone.")
  })
}

test "at every stage, a reset gives a party their place back, and changes nothing else"
    with scenarios {
  set_time_limit(120s)
  with_world(w => {
    progress = each(Progress.all)
    case = w.case_at(progress)
    admin = log_in("admin")
    var parties = [w.rita, w.carl, w.bea], events = w.sam.events(case)
    unchanged = [case, "{case}/proposal", "/blocks", "/appeals"]
    shown = unchanged.map(path => w.sam.client.get(path).body)
    for at in 0..parties.size {
      seen = parties.map(party => party.reading_of(case))
      other_session = log_in(parties[at].name)
      expect admin.reset(parties[at].id).status() == 204
      for lost in [parties[at], other_session] { expect lost.client.get(case).status() == 401 }
      parties[at] = parties[at].after_reset()

      // Bea is only a neighbor.
      is_recorded = at < 2 and progress is not :closed
      if is_recorded { events.push("login_reset") }
      expect w.sam.events(case) == events
      expect unchanged.map(path => w.sam.client.get(path).body) == shown
      for i, party in parties {
        is_told = i == at and is_recorded and party.client.get(case).status() == 200
        for part, reading in party.reading_of(case) {
          expect (reading != seen[i][part]) == (is_told and reading.contains("/history"))
        }
      }
    }

    if progress is :reported { expect parties[0].pass(case).status() == 200 }
    if progress is :reported | :passed_on {
      expect parties[1].answer(case, "contest", [0]).status() == 200
      expect parties[1].events(case).last_items(2) == ["login_reset", "contested"]
    }
  })
}

test "a reset refuses just the passwords that joining does" with scenarios {
  name = "jürgen-weiß"
  like_the_name = [name, "JÜRGEN-WEISS", " {name} ", "ju\u{308}rgen-weiß", "jurgen-weiß"]
  others = ["", "1234567", "ILoveYou", "ä".repeat(7), "ä".repeat(2_048), "x".repeat(4_097)]
  password = each(like_the_name[..] + others)
  with_server(() => {
    joined = try_join(name, password)
    is_refused = joined.status() == 400
    member = if is_refused { try_join(name, "a good password") } else { joined }
    reply = log_in("admin").reset(member.text_at("id"), password)
    if is_refused {
      expect refusal(reply) == refusal(joined)
    } else {
      expect reply.status() == 204 and try_log_in(name, password).status() == 200
    }
  })
}

test "a reset is recorded in each of the member's open cases, and its password isn't logged"
    with scenarios {
  with_world(w => {
    cases = [
      w.block(["blog.example/a"]),
      w.complain(["shop.example/a"]),
      w.complain(["bakery.example/a"]),
    ]
    (admin, since) = (log_in("admin"), scenarios.checkpoint())
    expect w.rita.reset(w.carl.id).status() == 403
      and refusal(admin.reset(admin.id)) == "409 is_staff"
    expect admin.reset(w.carl.id).status() == 204
    expect cases.map(case => w.sam.events(case).count(event => event == "login_reset")) == [1, 1, 0]
    expect since.places_reached(helpers.new_password) == []
  })
}

test "a login with the old password doesn't outlast a reset that it races with" with scenarios {
  with_server(() => {
    (admin, carl) = (log_in("admin"), sign_up("carl"))
    replies = simulate(only: [], () => tasks.map_index(2, i => {
      if i == 0 { admin.reset(carl.id) } else { try_log_in("carl", "carl password") }
    }))

    expect replies[0].status() == 204
    if replies[1].status() == 200 {
      expect anonymous().with_login(replies[1]).get("/cases").status() == 401
    }
  })
}

test "whatever fails, a login is reset just if its case says so" with scenarios {
  set_time_limit(120s)
  with_world(w => {
    (admin, case) = (log_in("admin"), w.complain(["shop.example/a"]))
    reply = simulate(() => admin.reset(w.carl.id))
    is_reset = w.sam.events(case) == ["login_reset"]
    if reply.end is :status(204) { expect is_reset }
    expect w.carl.client.get("/cases").status() == if is_reset { 401 } else { 200 }
    expect try_log_in("carl", "carl password").status() == if is_reset { 401 } else { 200 }
  })
}

// ## A stolen admin login

fn start_with_admin(name: Str) {
  start(["ADMIN_NAME={name}", "ADMIN_PASSWORD={name} password"])
}

// The names of those whom the list of members shows as staff.
fn Person.staff_names(self) -> List<Text> {
  listing = json.parse(@client.get("/members?limit=200").body)
  staff = listing.at("items").items().filter(item => item.at("is_staff").bool())
  staff.map(item => copy item.at("name").text())
}

test "a new admin takes a stolen admin login back, and no case or block changes" with scenarios {
  with_world(w => {
    case = w.block(["blog.example/a"])
    before = w.sam.reading_of(case) + w.blocks("required")
    change = `{"password":"admin password","new_password":"the thief's own"}`
    expect log_in("admin").client.post("/password", change).status() == 200
    thief = try_log_in("admin", "the thief's own")

    runtime.simulate_memory_shortage(each(false, true))
    start_with_admin("second")
    runtime.simulate_memory_shortage(false)
    expect as_user("thief").with_login(thief).get("{case}/reports").status() == 404
    expect log_in("second").reset(thief.text_at("id")).status() == 204
    expect try_log_in("admin", "the thief's own").status() == 401
    expect w.sam.staff_names() == ["sam", "sue", "second"]
    expect w.sam.reading_of(case) + w.blocks("required") == before
  })
}

test "a start with a name that's taken changes no role, even if it's a former admin's"
    with scenarios {
  with_world(w => {
    _ = w.block_urgently(["shop.example/a", "blog.example/a"])
    (admin, required) = (log_in("admin"), w.sam.client.get("/blocks?status=required").body)
    change = `{"password":"admin password","new_password":"the thief's own"}`
    expect admin.client.post("/password", change).status() == 200
    thief = Person {
      ..admin,
      client: as_user("thief").with_login(try_log_in("admin", "the thief's own")),
    }

    start_with_admin("carl")
    expect set_staff(thief, w.sam, true).status() == 204
    expect w.sam.staff_names() == ["admin", "sam", "sue"]

    start_with_admin("second")
    second = log_in("second")
    expect thief.client.get("/members").status() == 403
    expect second.staff_names() == ["sam", "sue", "second"]
    expect second.reset(admin.id).status() == 204
    expect try_log_in("admin", "the thief's own").status() == 401
    expect w.sam.client.get("/blocks?status=required").body == required

    start_with_admin("admin")
    expect second.staff_names() == ["sam", "sue", "second"]
    expect set_staff(second, w.carl, false).status() == 204
  })
}

type Login = admin | ann | bob | cleo
type RoleStep = start_with(Login) | join(Login) | appoint(Login, Bool)
type RoleSteps = List<RoleStep> where it.size <= 8

test "the admin is whoever a start added last, and the staff are as they were appointed" (
  steps: RoleSteps,
) with scenarios {
  set_time_limit(120s)
  with_server(() => {
    outsider = sign_up("outsider")
    var people = Map.of_pairs([(Login.admin, log_in("admin"))])
    var admin = Login.admin, appointed = Set<Login>()
    for step in steps {
      match step {
        :start_with(login) => {
          start_with_admin(login.name)
          if not people.has(login) {
            people[login] = log_in(login.name)
            admin = login
          }
        }
        :join(login) => if not people.has(login) { people[login] = sign_up(login.name) }
        :appoint(login, is_staff) => if login != admin and people.get(login) is some(person) {
          expect set_staff(log_in(admin.name), person, is_staff).status() == 204
          if is_staff { appointed.add(login) } else { appointed.retain(other => other != login) }
        }
      }

      for login, person in people {
        is_staff = login == admin or appointed.has(login)
        expect person.client.get("/members").status() == if is_staff { 200 } else { 403 }
        expect set_staff(person, outsider, false).status() == if login == admin { 204 } else { 403 }
      }
    }
  })
}

test "whatever fails at a start, there's just one admin" with scenarios {
  set_time_limit(120s)
  with_server(() => {
    first = log_in("admin")
    simulate(() => start_with_admin("second"))
    is_added = try_log_in("second", "second password").status() == 200
    expect first.client.get("/members").status() == if is_added { 403 } else { 200 }
  })
}
