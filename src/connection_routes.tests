import server/scenarios { kill, start }
import ./guests {
  expect_leak, forbid, high, leaking_half, low, no_guests, whole_route, with_rules,
  with_whole_route,
}
import ./scenes { administrator, owner, refusal, register_hospital, require_port, with_server }

test "a connection can be required only if its whole route allows it" with scenarios {
  with_server(() => {
    olga = owner()
    register_hospital(olga)
    expect require_port(olga, "lab-results", 2575).status() == 201
    expect require_port(olga, "lab-results", 23).text_at("error") == "taken"

    blocked = require_port(olga, "web", 443, ["lab", "ward"])
    expect blocked.status() == 409
    expect blocked.text_at("blocked.0.firewall") == "ward"
    expect blocked.json_at("blocked.0.rule") == "null"
    expect blocked.int_at("blocked.0.example.destination_port") == 443

    expect require_port(olga, "web", 443, ["lab", "typo"]).text_at("field") == "route[1]"
    expect require_port(olga, "web", 443, []).status() == 400
    expect olga.get("/required-connections").int_at("required_connections.size") == 1
  })
}

test "only the owner drops a required connection, and its firewalls stay until then"
    with scenarios {
  with_server(() => {
    (olga, ann) = (owner(), administrator("ann"))
    register_hospital(ann)
    expect require_port(ann, "lab-results", 2575).status() == 201
    expect ann.delete("/required-connections/lab-results").status() == 403
    expect olga.delete("/firewalls/lab").text_at("error") == "on_route"

    expect olga.delete("/required-connections/lab-results").status() == 204
    expect olga.delete("/firewalls/lab").status() == 204
  })
}

test "a connection needs all of its source ports allowed, and no others" with scenarios {
  with_server(() => {
    olga = owner()
    _ = scenes.register(olga, "edge", ["ntp allow udp any any 123 123"])
    fields = `{"name":"time","route":["edge"],"protocol":"udp","source":"10.1.0.0/16",`
      + `"source_port":"123","destination":"10.9.0.5","destination_port":"123"}`
    wider = olga.post("/required-connections", fields.replace(`"123",`, `"123-124",`))
    expect wider.int_at("blocked.0.example.source_port") == 124
    expect olga.post("/required-connections", fields).status() == 201
    expect olga.get("/required-connections").json_at("required_connections.0") == fields
  })
}

test "a route has at most 16 firewalls" with scenarios {
  with_server(() => {
    olga = owner()
    names = List.filled_by(17, i => "f{i}")
    for name in names { _ = scenes.register(olga, name, [], default_action: "allow") }
    route = names.map(name => name[..])
    expect require_port(olga, "far", 443, route).text_at("field") == "route"
    expect require_port(olga, "far", 443, route[..16]).status() == 201
  })
}

test "a connection can be forbidden only if its route stops all of it" with scenarios {
  with_rules(ward: [low], core: [high], (_, ann, _) => {
    created = forbid(ann)
    expect created.status() == 201

    near = forbid(ann, "near", ["ward"])
    expect_leak(near, is_temporary: false, after: none)
    expect near.text_at("leaks.0.forbidden_connection") == "near" and leaking_half(near) == "high"
    expect near.json_at("leaks.0.allowed_by") == `[{"firewall":"ward","rule":null}]`

    kill()
    start([])
    expect ann.get("/forbidden-connections").json_at("forbidden_connections") == "[{created.body}]"
  })
}

test "only the owner drops a forbidden connection, and its firewalls stay until then"
    with scenarios {
  with_rules(ward: [each(low, no_guests)], core: [high], (olga, ann, _) => {
    expect forbid(ann).status() == 201
    expect ann.delete("/forbidden-connections/guests").status() == 403
    refused = olga.delete("/firewalls/core")
    expect refused.status() == 409 and refused.text_at("error") == "on_route"

    expect olga.delete("/forbidden-connections/guests").status() == 204
    expect olga.delete("/forbidden-connections/guests").status() == 404
    expect olga.delete("/firewalls/core").status() == 204
  })
}

test "forbidden connections have their own names, and the errors of required ones" with scenarios {
  with_rules(ward: [], core: [no_guests], (_, ann, _) => {
    expect require_port(ann, "guests", 2575, ["ward"]).status() == 201
    expect forbid(ann).status() == 201
    expect forbid(ann).text_at("error") == "taken"

    unknown = forbid(ann, "far", ["core", "typo"])
    expect unknown.text_at("error") == "unknown_firewall" and unknown.text_at("field") == "route[1]"
    expect forbid(ann, "far", []).status() == 400
    expect forbid(ann, "far", List.filled(17, "core"[..])).status() == 400
    expect ann.get("/forbidden-connections").int_at("forbidden_connections.size") == 1
  })
}

test "forbidden connections are paged in order of name" with scenarios {
  with_rules(ward: [], core: [no_guests], (_, ann, _) => {
    (b, a) = (forbid(ann, "b"), forbid(ann, "a", ["core"]))
    first = ann.get("/forbidden-connections?limit=1")
    second = ann.get("/forbidden-connections?from={first.text_at("next").percent_encode()}")
    expect first.json_at("forbidden_connections") == "[{a.body}]"
    expect second.json_at("forbidden_connections") == "[{b.body}]"
      and second.json_at("next") == "null"
  })
}

fn expect_conflict(reply: scenarios.Reply, code: Text, message: Str) {
  expect refusal(reply) == (409, code) and reply.text_at("message") == message
}

test "a required and a forbidden connection of one name are told apart" with scenarios {
  with_whole_route(old_rules: [], core: [no_guests], (olga, ann, _) => {
    expect require_port(ann, "x", 2575, whole_route).status() == 201
    expect forbid(ann, "x", whole_route).status() == 201
    again = require_port(ann, "x", 2575, ["typo"])
    expect_conflict(again, "taken", "A required connection has that name.")
    expect_conflict(forbid(ann, "x", ["typo"]), "taken", "A forbidden connection has that name.")

    path = "/firewalls/old"
    expect_conflict(olga.delete(path), "on_route", "A required connection passes through it.")
    expect olga.delete("/required-connections/x").status() == 204
    expect olga.delete("/required-connections/x").status() == 404
    expect_conflict(olga.delete(path), "on_route", "It's on a forbidden connection's route.")
  })
}
