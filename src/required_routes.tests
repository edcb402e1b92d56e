import server/scenarios
import ./scenes { administrator, owner, register_hospital, require_port, with_server }

test "a connection can be required only if its whole route allows it" with scenarios {
  with_server(() => {
    olga = owner()
    register_hospital(olga)
    expect require_port(olga, "lab-results", 2575).status() == 201
    expect require_port(olga, "lab-results", 23).text_at("error") == "taken"

    blocked = require_port(olga, "web", 443, ["lab", "ward"])
    expect blocked.status() == 409
    expect blocked.text_at("blocked.0.firewall") == "ward"
    expect blocked.json_at("blocked.0.rule") == "null"
    expect blocked.int_at("blocked.0.example.destination_port") == 443

    expect require_port(olga, "web", 443, ["lab", "typo"]).text_at("field") == "route[1]"
    expect require_port(olga, "web", 443, []).status() == 400
    expect olga.get("/required-connections").int_at("required_connections.size") == 1
  })
}

test "only the owner drops a required connection, and its firewalls stay until then"
    with scenarios {
  with_server(() => {
    (olga, ann) = (owner(), administrator("ann"))
    register_hospital(ann)
    expect require_port(ann, "lab-results", 2575).status() == 201
    expect ann.delete("/required-connections/lab-results").status() == 403
    expect olga.delete("/firewalls/lab").text_at("error") == "on_route"

    expect olga.delete("/required-connections/lab-results").status() == 204
    expect olga.delete("/firewalls/lab").status() == 204
  })
}

test "a connection needs all of its source ports allowed, and no others" with scenarios {
  with_server(() => {
    olga = owner()
    _ = scenes.register(olga, "edge", ["ntp allow udp any any 123 123"])
    fields = `{"name":"time","route":["edge"],"protocol":"udp","source":"10.1.0.0/16",`
      + `"source_port":"123","destination":"10.9.0.5","destination_port":"123"}`
    wider = olga.post("/required-connections", fields.replace(`"123",`, `"123-124",`))
    expect wider.int_at("blocked.0.example.source_port") == 124
    expect olga.post("/required-connections", fields).status() == 201
    expect olga.get("/required-connections").json_at("required_connections.0") == fields
  })
}

test "a route has at most 16 firewalls" with scenarios {
  with_server(() => {
    olga = owner()
    names = List.filled_by(17, i => "f{i}")
    for name in names { _ = scenes.register(olga, name, [], default_action: "allow") }
    route = names.map(name => name[..])
    expect require_port(olga, "far", 443, route).text_at("field") == "route"
    expect require_port(olga, "far", 443, route[..16]).status() == 201
  })
}
