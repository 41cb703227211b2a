// The hosting tree: what fits in it, who sees it, and what keeps it from changing.
import server/scenarios { anonymous }
import ./helpers { Person, log_in, refusal, report, sign_up, with_server, with_world }

test "only staff add a server" with scenarios {
  with_server(() => {
    body = `{"name":"web-1"}`
    expect anonymous().post("/servers", body).status() == 401
    expect sign_up("ann").client.post("/servers", body).status() == 403
    expect log_in("admin").client.post("/servers", body).text_at("name") == "web-1"
  })
}

test "a node has to fit the tree" with scenarios {
  with_world(w => {
    expect refusal(w.sam.post_site(w.server, "a.example", :paths)) == "400 wrong_parent"
    expect refusal(w.sam.post_account(w.shop, w.bea, true)) == "400 wrong_parent"
    expect refusal(w.sam.post_site(w.beas_account, "WWW.Shop.example", :paths))
      == "409 domain_taken"
    expect w.sam.post_site(w.beas_account, "a b.example", :paths).text_at("field") == "domain"
    expect w.sam.post_account("nowhere", w.bea, true).text_at("field") == "parent"
    expect w.sam.post_account(w.server, Person { ..w.bea, id: "nobody" }, true).text_at("field")
      == "holder"

    var parent = w.server
    for _ in 1..32 { parent = w.sam.add_account(parent, w.rita, true) }
    expect refusal(w.sam.post_account(parent, w.rita, true)) == "409 too_deep"
  })
}

test "a party sees what they hold and what's below it" with scenarios {
  with_world(w => {
    expect w.sam.client.get("/nodes").text_at("items.0.id") == w.server
    expect w.carl.client.get("/nodes").text_at("items.0.id") == w.carls_account
    expect w.rita.client.get("/nodes/{w.shop}").text_at("name") == "shop.example"
    expect w.carl.client.get("/nodes/{w.ritas_account}").status() == 404
    expect w.bea.client.get("/nodes/{w.carls_account}/children").status() == 404

    sites = "/nodes/{w.carls_account}/children?limit=2"
    next = w.carl.client.get(sites).text_at("next")
    expect w.carl.client.get("{sites}&from={next}").text_at("items.0.id") == w.wiki
  })
}

test "a node's settings have to suit its kind" with scenarios {
  with_world(w => {
    for (node, body) in [
      (w.server, `{"can_block":false}`),
      (w.ritas_account, `{"can_block_paths":true}`),
      (w.carls_account, `{"holder":null}`),
      (w.shop, `{"can_block":false}`),
    ] {
      expect w.sam.client.patch("/nodes/{node}", body).status() == 400
    }

    expect w.sam.set_holder(w.shop, w.bea).status() == 400
  })
}

test "an account changes hands only while no case is open in it" with scenarios {
  with_world(w => {
    case = w.complain(["shop.example/a"])
    expect refusal(w.sam.set_holder(w.ritas_account, w.bea)) == "409 open_case"
    expect w.sam.close(case).status() == 200
    expect w.sam.set_holder(w.ritas_account, w.bea).status() == 200
    expect w.bea.is_on_turn(w.complain(["shop.example/a"]))
  })
}

test "an account's new holder gets its nodes, and its former holder keeps its cases"
    with scenarios {
  with_world(w => {
    case = w.escalate(["shop.example/c"], "spam")
    expect w.sam.close(case).status() == 200
    expect w.sam.set_holder(w.carls_account, w.bea).status() == 200
    paths = [case, "/nodes/{w.shop}"]
    expect paths.map(path => w.carl.client.get(path).status()) == [200, 404]
    expect paths.map(path => w.bea.client.get(path).status()) == [404, 200]
  })
}

test "a site can't be removed to get away from a case or a block" with scenarios {
  with_world(w => {
    case = w.block(["shop.example/a", "shop.example/b"])
    shop = "/nodes/{w.shop}"
    expect refusal(w.sam.client.delete("/nodes/{w.beas_account}")) == "409 not_empty"
    expect refusal(w.sam.client.delete(shop)) == "409 open_case"
    expect w.sam.close(case).status() == 200
    expect refusal(w.sam.client.delete(shop)) == "409 under_block"

    for path in ["/a", "/b"] { expect w.sam.restore(w.shop, path).status() == 200 }
    expect w.sam.client.delete(shop).status() == 204
    expect refusal(report("shop.example/a")) == "422 not_hosted"
    expect w.status(case) == "closed" and w.sam.events(case).last() == "restored"
  })
}
