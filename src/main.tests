// These tests run the real server on a simulated network, disk and clock.
import server/scenarios { anonymous }
import ./helpers { log_in, server_settings, sign_up }

fn with_server(scene: fn()) { scenarios.run(main, settings: server_settings, scene) }

test "only staff add a server" with scenarios {
  with_server(() => {
    body = `{"name":"web-1"}`
    expect anonymous().post("/servers", body).status() == 401
    expect sign_up("ann").client.post("/servers", body).status() == 403
    expect log_in("admin").client.post("/servers", body).text_at("name") == "web-1"
  })
}
