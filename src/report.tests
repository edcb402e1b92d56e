import server/scenarios
import ./samples { policy_of, ports }
import ./scenes { insert, move, owner, register_hospital, remove, with_server }

test "a rehearsal shows what opens, what closes and what's hidden" with scenarios {
  with_server(() => {
    olga = owner()
    register_hospital(olga)
    steps = [
      move("old-results", before: "results"),
      insert("admin allow tcp 10.1.0.0/16 10.9.0.0/24 22-23", before: "telnet"),
    ]
    id = scenes.upload(olga, [("ward", steps.join(","))]).text_at("id")
    shown = olga.get("/batches/{id}/firewalls/ward")
    expect shown.json_at("edits.0") == steps[0]
    expect shown.json_at("hidden_before") == `[{"rule":"old-results","covered_by":["results"]}]`
    expect shown.json_at("hidden_after") == `[{"rule":"telnet","covered_by":["admin"]}]`
    expect shown.int_at("changes.size") == 2 and shown.json_at("next") == "null"

    expect shown.text_at("changes.0.effect") == "closes"
    expect shown.text_at("changes.0.rule_before") == "results"
    expect shown.text_at("changes.0.rule_after") == "old-results"
    expect shown.text_at("changes.0.traffic.source") == "10.1.7.0/24"
    expect shown.text_at("changes.0.example.source") == "10.1.7.1"
    expect shown.text_at("changes.0.example.destination") == "10.9.0.5"

    expect shown.text_at("changes.1.effect") == "opens"
    expect shown.json_at("changes.1.rule_before") == "null"
    expect shown.text_at("changes.1.traffic.destination_port") == "22-23"
    expect shown.int_at("changes.1.except.size") == 1
    expect shown.text_at("changes.1.except.0.destination_port") == "23"
    expect shown.int_at("changes.1.example.destination_port") == 22

    expect olga.get("/batches/{id}/firewalls/lab").status() == 404
  })
}

test "an example has no ports if its protocol has none" with scenarios {
  with_server(() => {
    olga = owner()
    _ = scenes.register(olga, "edge", ["ping allow icmp 10.1.1.1 10.2.2.2"])
    id = scenes.upload(olga, [("edge", remove("ping"))]).text_at("id")
    expect olga.get("/batches/{id}/firewalls/edge").json_at("changes.0.example")
      == `{"protocol":"icmp","source":"10.1.1.1","destination":"10.2.2.2"}`
  })
}

test "the pages have each change once, however small they are" {
  list = policy_of([
    (:deny, ports(1, 9)),
    (:allow, ports(1, 1)),
    (:allow, ports(1, 2)),
    (:allow, ports(1, 3)),
  ])
  rehearsal = batch.rehearse(list, [:remove("r0")])
  room = each(1..8)
  var opened_by = List<Text?>(), next: Int? = 0
  while next is some(from) {
    page = RehearsalJson(rehearsal, from, room)
    opened_by.append(page.changes.map(change => change.rule_after))
    next = page.next
  }

  expect opened_by == ["r1", "r2", "r3"]
}

test "a rule for one source port closes just that port, on a firewall that allows the rest"
    with scenarios {
  with_server(() => {
    olga = owner()
    _ = scenes.register(olga, "edge", ["ping deny icmp any any"], default_action: "allow")
    reflected = insert("reflected deny udp any 10.9.0.5 5060 53", before: "ping")
    id = scenes.upload(olga, [("edge", reflected)]).text_at("id")
    shown = olga.get("/batches/{id}/firewalls/edge")
    expect shown.int_at("changes.size") == 1 and shown.text_at("changes.0.effect") == "closes"
    expect shown.text_at("changes.0.traffic.source_port") == "53"
    expect shown.int_at("changes.0.example.source_port") == 53
    expect shown.int_at("changes.0.example.destination_port") == 5060
  })
}
