// These tests run the real server on a simulated network, disk and clock.
import server/scenarios { anonymous }
import ./helpers { hire, log_in, server_settings, set_staff, sign_up }

fn with_server(scene: fn()) { scenarios.run(main, settings: server_settings, scene) }

test "only staff add a server" with scenarios {
  with_server(() => {
    body = `{"name":"web-1"}`
    expect anonymous().post("/servers", body).status() == 401
    expect sign_up("ann").client.post("/servers", body).status() == 403
    expect log_in("admin").client.post("/servers", body).text_at("name") == "web-1"
  })
}

test "only an admin appoints and dismisses staff" with scenarios {
  with_server(() => {
    (sam, ann) = (hire("sam"), sign_up("ann"))
    expect set_staff(sam, ann, true).status() == 403
    expect set_staff(ann, ann, true).status() == 403
    expect sam.client.post("/servers", `{"name":"web-1"}`).status() == 201

    expect set_staff(log_in("admin"), sam, false).status() == 204
    expect sam.client.post("/servers", `{"name":"web-2"}`).status() == 403
  })
}

test "a new password replaces the old one" with scenarios {
  with_server(() => {
    change = `{"password":"ann password","new_password":"another secret"}`
    expect sign_up("ann").client.post("/password", change).status() == 200
    expect anonymous().post("/login", `{"name":"ann","password":"ann password"}`).status() == 401
    expect anonymous().post("/login", `{"name":"ann","password":"another secret"}`).status() == 200
  })
}
