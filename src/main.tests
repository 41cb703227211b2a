// These tests run the real server on a simulated network, disk and clock.
import server/scenarios { anonymous }
import ./helpers { World, hire, log_in, new_world, refusal, server_settings, set_staff, sign_up }

fn with_server(scene: fn()) { scenarios.run(main, settings: server_settings, scene) }
fn with_world(scene: fn(World)) { with_server(() => scene(new_world())) }

test "only staff add a server" with scenarios {
  with_server(() => {
    body = `{"name":"web-1"}`
    expect anonymous().post("/servers", body).status() == 401
    expect sign_up("ann").client.post("/servers", body).status() == 403
    expect log_in("admin").client.post("/servers", body).text_at("name") == "web-1"
  })
}

test "only an admin appoints and dismisses staff" with scenarios {
  with_server(() => {
    (sam, ann) = (hire("sam"), sign_up("ann"))
    expect set_staff(sam, ann, true).status() == 403
    expect set_staff(ann, ann, true).status() == 403
    expect sam.client.post("/servers", `{"name":"web-1"}`).status() == 201

    expect set_staff(log_in("admin"), sam, false).status() == 204
    expect sam.client.post("/servers", `{"name":"web-2"}`).status() == 403
  })
}

test "a new password replaces the old one" with scenarios {
  with_server(() => {
    change = `{"password":"ann password","new_password":"another secret"}`
    expect sign_up("ann").client.post("/password", change).status() == 200
    expect anonymous().post("/login", `{"name":"ann","password":"ann password"}`).status() == 401
    expect anonymous().post("/login", `{"name":"ann","password":"another secret"}`).status() == 200
  })
}

// ## The hosting tree

test "a node has to fit the tree" with scenarios {
  with_world(w => {
    expect refusal(w.sam.post_site(w.server, "a.example", :paths)) == "400 wrong_parent"
    expect refusal(w.sam.post_account(w.shop, w.bea.id, true)) == "400 wrong_parent"
    expect refusal(w.sam.post_site(w.beas_account, "WWW.Shop.example", :paths))
      == "409 domain_taken"
    expect w.sam.post_site(w.beas_account, "a b.example", :paths).text_at("field") == "domain"
    expect w.sam.post_account("nowhere", w.bea.id, true).text_at("field") == "parent"
    expect w.sam.post_account(w.server, "nobody", true).text_at("field") == "holder"

    var parent = w.server
    for _ in 1..32 { parent = w.sam.add_account(parent, w.rita, true) }
    expect refusal(w.sam.post_account(parent, w.rita.id, true)) == "409 too_deep"
  })
}

test "a party sees what they hold and what's below it" with scenarios {
  with_world(w => {
    expect w.sam.client.get("/nodes").text_at("items.0.id") == w.server
    expect w.carl.client.get("/nodes").text_at("items.0.id") == w.carls_account
    expect w.rita.client.get("/nodes/{w.shop}").text_at("name") == "shop.example"
    expect w.carl.client.get("/nodes/{w.ritas_account}").status() == 404
    expect w.bea.client.get("/nodes/{w.carls_account}/children").status() == 404

    sites = "/nodes/{w.carls_account}/children?limit=2"
    next = w.carl.client.get(sites).text_at("next")
    expect w.carl.client.get("{sites}&from={next}").text_at("items.0.id") == w.wiki
  })
}
