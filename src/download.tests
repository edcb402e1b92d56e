import random
import server/scenarios { kill, Reply, start, TestClient }
import ./guests {
  expect_leaks_by_default, forbid, high, high_half, low, low_half, move_block, no_guests,
  whole_route, with_rules, with_whole_route,
}
import ./leak_model
import ./scenes {
  append, insert, register, remove, send_accept, send_retire, upload, upload_hl7,
  with_empty_firewalls, with_hospital,
}
import ./trades { five_firewalls, forbid_many, Trade }

fn upload_web(client: TestClient) -> Reply {
  upload(client, [("ward", append("web allow tcp 10.1.0.0/16 10.9.0.5 443"))])
}

fn accept(client: TestClient, uploaded: Reply) -> Text {
  expect send_accept(client, uploaded).status() == 200
  uploaded.text_at("id")
}

fn expect_whole(client: TestClient, id: Str, names: [Str]) {
  reply = client.get("/batches/{id}/lists")
  lists = names.map(name => client.get("/firewalls/{name}").body)
  expect reply.status() == 200
  expect reply.json_at("firewalls") == "[{lists.join(",")}]" and reply.json_at("superseded") == "[]"
}

fn expect_superseded(client: TestClient, id: Str, names: [Text]) {
  reply = client.get("/batches/{id}/lists")
  expect reply.status() == 409
  expect reply.text_at("error") == "superseded"
  expect json.decode<List<Text>>(reply.json_at("superseded")) == names
  expect reply.text_at("message").contains("GET /firewalls/:name")
  expect not reply.contains(`"firewalls"`) and not reply.contains(`"rules"`)
  expect not reply.contains("attachment")
}

test "the lists can be downloaded once they're accepted, and until they're replaced"
    with scenarios {
  with_hospital((ann, bo) => {
    ping = insert("ping allow icmp any any", before: "inbound")
    tidy = upload(ann, [("lab", ping), ("ward", remove("telnet"))])
    path = "/batches/{tidy.text_at("id")}/lists"
    expect bo.get(path).text_at("error") == "not_accepted"

    _ = send_accept(bo, tidy)
    lists = bo.get(path)
    expect lists.header("content-disposition").starts_with("attachment")
    expect lists.text_at("firewalls.0.rules.0.name") == "ping"
    expect lists.json_at("firewalls.0") == bo.get("/firewalls/lab").body
    expect lists.json_at("firewalls.1") == bo.get("/firewalls/ward").body
    expect lists.json_at("superseded") == "[]" and not lists.contains("telnet")

    _ = send_accept(ann, upload(bo, [("lab", remove("ping"))]))
    later = bo.get(path)
    expect later.status() == 409 and not later.contains(`"firewalls"`)
    expect later.json_at("superseded") == `["lab"]`
  })
}

test "a rejected batch has nothing to download" with scenarios {
  with_hospital((ann, bo) => {
    id = upload(ann, [("ward", remove("results"))]).text_at("id")
    expect bo.post("/batches/{id}/reject", "").status() == 200
    expect bo.get("/batches/{id}/lists").text_at("error") == "not_accepted"
  })
}

test "a download has the default and every field that was sent" with scenarios {
  with_hospital((ann, bo) => {
    default_action = each("allow", "deny")
    _ = register(ann, "edge", ["ntp deny udp 10.1.0.0/16 10.9.0.5 123 1024-2047"], default_action)
    pager = insert("pager allow tcp 10.2.0.9-10.2.1.2 10.8.0.0/24 444-445 7000", before: "ntp")
    tidy = upload(ann, [("edge", pager)])
    expect send_accept(bo, tidy).status() == 200

    lists = bo.get("/batches/{tidy.text_at("id")}/lists")
    expect lists.text_at("firewalls.0.default_action") == default_action
    expect lists.json_at("firewalls.0.rules")
      == `[{"name":"pager","action":"allow","protocol":"tcp","source":"10.2.0.9-10.2.1.2",`
        + `"source_port":"7000","destination":"10.8.0.0/24","destination_port":"444-445"},`
        + `{"name":"ntp","action":"deny","protocol":"udp","source":"10.1.0.0/16",`
        + `"source_port":"1024-2047","destination":"10.9.0.5","destination_port":"123"}]`
  })
}

test "a batch can't be downloaded while a later one has changed any of its lists" with scenarios {
  with_empty_firewalls((_, ann, bo) => {
    hl7 = accept(bo, upload_hl7(ann))
    expect_whole(bo, hl7, ["core", "ward"])

    web = accept(bo, upload_web(ann))
    expect_superseded(bo, hl7, ["ward"])
    expect_whole(bo, web, ["ward"])
    ward = bo.get("/batches/{web}/lists")
    expect [0, 1].map(at => ward.text_at("firewalls.0.rules.{at}.name")) == ["hl7", "web"]

    _ = accept(bo, upload(ann, [("ward", remove("web"))]))
    expect_whole(bo, hl7, ["core", "ward"])
    expect_superseded(bo, web, ["ward"])
  })
}

test "a batch can't be downloaded once any of its firewalls is gone" with scenarios {
  with_empty_firewalls((olga, ann, bo) => {
    hl7 = accept(bo, upload_hl7(ann))
    expect olga.delete("/firewalls/core").status() == 204
    expect_superseded(bo, hl7, ["core"])

    web = upload_web(ann)
    early = bo.get("/batches/{web.text_at("id")}/lists")
    expect early.status() == 409 and early.text_at("error") == "not_accepted"
    _ = accept(bo, web)
    expect_superseded(bo, hl7, ["core", "ward"])
  })
}

test "a firewall that's registered again needs the batch's rules and its default" with scenarios {
  with_empty_firewalls((olga, ann, bo) => {
    hl7 = accept(bo, upload_hl7(ann))
    same = bo.get("/firewalls/core").body
    expect olga.delete("/firewalls/core").status() == 204
    expect ann.post("/firewalls", same.replace(`"deny"`, `"allow"`)).status() == 201
    expect_superseded(bo, hl7, ["core"])

    expect olga.delete("/firewalls/core").status() == 204
    expect ann.post("/firewalls", same).status() == 201
    expect_whole(bo, hl7, ["core", "ward"])
  })
}

test "superseded firewalls are named in order" with scenarios {
  with_empty_firewalls((_, ann, bo) => {
    names: [Str] = ["b", "a_2", "a", "Z", "a-10"]
    for name in names { expect register(ann, name, []).status() == 201 }
    ping = accept(bo, upload(ann, names.map(name => (name, append("ping allow icmp any any")))))
    _ = accept(bo, upload(ann, names.map(name => (name, remove("ping")))))
    expect_superseded(bo, ping, ["Z", "a", "a-10", "a_2", "b"])
  })
}

test "the lists come in the batch's order, and superseded names in ASCII" with scenarios {
  with_empty_firewalls((olga, ann, bo) => {
    expect register(ann, "edge", []).status() == 201
    edits = ["core", "ward", "edge"].map(name => (name, append("ping allow icmp any any")))
    ping = accept(bo, upload(ann, edits, ["edge", "ward", "core"]))
    expect_whole(bo, ping, ["edge", "ward", "core"])

    for name in ["ward", "core"] { expect olga.delete("/firewalls/{name}").status() == 204 }
    expect_superseded(bo, ping, ["core", "ward"])
  })
}

test "a batch that moves a block downloads in its safe order, even after a crash" with scenarios {
  with_rules(ward: [], core: [no_guests], (_, ann, bo) => {
    expect forbid(ann).status() == 201
    moved = accept(bo, move_block(ann, ["ward", "core"]))
    expect_whole(bo, moved, ["ward", "core"])
    kill()
    start([])
    expect_whole(bo, moved, ["ward", "core"])
  })
}

const dns = "dns allow udp any any 53"

// Once "core" is installed, the guests get through by each firewall's default.
fn expect_leaking(client: TestClient, id: Str, route: [Str]) {
  reply = client.get("/batches/{id}/lists")
  expect_leaks_by_default(reply, route, [("guests", "core")])
  expect not reply.contains(`"firewalls"`) and not reply.contains("attachment")
}

test "a batch can't be downloaded once a retirement makes its order leak" with scenarios {
  with_whole_route(old_rules: [no_guests], core: [no_guests], (olga, ann, bo) => {
    expect forbid(ann, "guests", whole_route).status() == 201
    moved = accept(bo, move_block(ann, ["core", "ward"]))
    expect_whole(bo, moved, ["core", "ward"])
    expect send_retire(olga, "old").status() == 200
    expect_leaking(bo, moved, ["ward", "core"])

    kill()
    start([])
    expect_leaking(bo, moved, ["ward", "core"])
    expect bo.get("/batches/{moved}").text_at("status") == "accepted"

    expect olga.delete("/forbidden-connections/guests").status() == 204
    expect_whole(bo, moved, ["core", "ward"])
  })
}

test "a batch that installs its new block first still downloads after a retirement" with scenarios {
  with_whole_route(old_rules: [no_guests], core: [no_guests], (olga, ann, bo) => {
    expect forbid(ann, "guests", whole_route).status() == 201
    moved = accept(bo, move_block(ann, ["ward", "core"]))
    expect_whole(bo, moved, ["ward", "core"])
    expect send_retire(olga, "old").status() == 200
    expect_whole(bo, moved, ["ward", "core"])
  })
}

test "a download goes by what's forbidden now, and by the other firewalls' lists" with scenarios {
  with_whole_route(old_rules: [], core: [no_guests], (_, ann, bo) => {
    moved = accept(bo, move_block(ann, ["core", "ward"]))
    expect forbid(ann, "guests", whole_route).status() == 201
    expect_leaking(bo, moved, whole_route)

    _ = accept(bo, upload(ann, [("old", append(no_guests))]))
    expect_whole(bo, moved, ["core", "ward"])

    uncovered = accept(bo, upload(ann, [("old", remove("no-guests"))]))
    expect_whole(bo, uncovered, ["old"])
    expect_leaking(bo, moved, whole_route)

    _ = accept(bo, upload(ann, [("core", append(dns))]))
    expect_superseded(bo, moved, ["core"])
  })
}

test "the batch that shuts a connection downloads, even if that takes its last step"
    with scenarios {
  with_whole_route(old_rules: [], core: [], (_, ann, bo) => {
    shutting = upload(ann, [("core", append(dns)), ("ward", append(no_guests))], ["core", "ward"])
    id = accept(bo, shutting)
    expect forbid(ann, "guests", whole_route).status() == 201
    expect_whole(bo, id, ["core", "ward"])
  })
}

test "a refused download has each leak in order of name, with its own earliest step"
    with scenarios {
  with_whole_route(old_rules: [high], core: [low], (_, ann, bo) => {
    edits: [(Str, Text)] = [
      ("core", remove("low")),
      ("old", remove("high")),
      ("ward", append(no_guests)),
    ]
    merged = accept(bo, upload(ann, edits, ["core", "old", "ward"]))
    expect forbid(ann, "low", whole_route, low_half).status() == 201
    expect forbid(ann, "high", whole_route, high_half).status() == 201
    expect forbid(ann, "guests", whole_route).status() == 201

    leaks: [(Str, Str?)] = [("guests", "core"), ("high", "old"), ("low", "core")]
    expect_leaks_by_default(bo.get("/batches/{merged}/lists"), whole_route, leaks)
  })
}

test "a batch downloads although an earlier one that it relies on is superseded" with scenarios {
  with_whole_route(old_rules: [], core: [no_guests], (olga, ann, bo) => {
    expect forbid(ann, "guests", whole_route).status() == 201
    adding = accept(bo, upload(ann, [("ward", append(no_guests)), ("old", append(no_guests))]))
    removing = accept(bo, upload(ann, [("core", remove("no-guests"))]))
    expect send_retire(olga, "old").status() == 200
    expect_superseded(bo, adding, ["old"])
    expect_whole(bo, removing, ["core"])
  })
}

test "a download's leaks agree with trying every connection after every step" (seed: u32)
    with scenarios {
  set_time_limit(5m)
  scenes.with_server(() => {
    var rng = random.new(seed), order = copy five_firewalls[..4]
    (olga, ann) = (scenes.owner(), scenes.administrator("ann"))
    trade = Trade(edit rng, ann)
    rng.shuffle(edit order)
    uploaded = trade.send(ann, order)
    expect send_accept(olga, uploaded).status() == 200

    banned = forbid_many(edit rng, ann, trade.after)
    reply = olga.get("/batches/{uploaded.text_at("id")}/lists")
    leak_model.expect_download(reply, banned, trade.after, trade.before, trade.after, order)
  })
}
