import server/scenarios { anonymous, kill, start }
import ./scenes { administrator, owner, register_hospital, with_server }

test "a firewall is registered once, by an administrator, and survives a crash" with scenarios {
  with_server(() => {
    olga = owner()
    expect scenes.register(anonymous(), "ward", []).status() == 401
    register_hospital(olga)

    kill()
    start([])
    expect scenes.register(olga, "ward", []).text_at("error") == "taken"
    expect olga.get("/firewalls").int_at("firewalls.1.rule_count") == 3
    ward = olga.get("/firewalls/ward")
    expect ward.text_at("rules.1.name") == "telnet"
    expect ward.text_at("rules.1.source") == "10.1.0.0/16"
    expect ward.text_at("rules.1.source_port") == "any"
    expect ward.text_at("rules.1.destination") == "10.9.0.0/24"
    expect ward.text_at("rules.1.destination_port") == "23"
  })
}

test "a list with a doubtful rule is refused" with scenarios {
  with_server(() => {
    olga = owner()
    sloppy = scenes.register(olga, "a", ["r allow tcp 10.1.2.3/16 any"])
    expect sloppy.status() == 400 and sloppy.text_at("field") == "rules[0].source"
    expect scenes.register(olga, "a", ["r allow icmp any any 80"]).status() == 400
    expect scenes.register(olga, "a", ["r allow any any any 80"]).contains("tcp or udp")
    expect scenes.register(olga, "a", ["r allow icmp any any any 80"]).contains("tcp or udp")
    twins = scenes.register(olga, "a", ["r allow tcp any any", "r deny udp any any"])
    expect twins.text_at("error") == "name_taken"
    expect olga.get("/firewalls/a").status() == 404
  })
}

test "only the owner removes a firewall" with scenarios {
  with_server(() => {
    ann = administrator("ann")
    register_hospital(ann)
    expect ann.delete("/firewalls/lab").status() == 403
    expect owner().delete("/firewalls/lab").status() == 204
    expect ann.get("/firewalls/lab").status() == 404
  })
}

test "a firewall's hidden rules are shown with the rules that hide them" with scenarios {
  with_server(() => {
    olga = owner()
    register_hospital(olga)
    expect olga.get("/firewalls/ward/hidden-rules").json_at("hidden_rules")
      == `[{"rule":"old-results","covered_by":["results"]}]`
  })
}

test "a name is 1 to 64 letters, digits, hyphens or underscores, and case matters" with scenarios {
  with_server(() => {
    olga = owner()
    for name in ["Az09-_", "az09-_", "a".repeat(64)] {
      expect scenes.register(olga, name, ["r allow tcp any any", "R deny tcp any any"]).status()
        == 201
    }

    for name in ["", "a".repeat(65), "a b", "a/b", "a.b", "é"] {
      expect scenes.register(olga, name, []).text_at("field") == "name"
    }
  })
}

test "a list has at most 5,000 rules, even between two edits" with scenarios {
  set_time_limit(2m)
  with_server(() => {
    olga = owner()
    lines = List.filled_by(5_001, i => "r{i} allow tcp any any")
    sent = lines.map(line => line[..])
    expect scenes.register(olga, "full", sent).text_at("error") == "too_many_rules"
    expect scenes.register(olga, "full", sent[..5_000]).status() == 201
    swap = "{scenes.insert(lines[5_000], before: "r0")},{scenes.remove("r0")}"
    refused = scenes.upload(olga, [("full", swap)])
    expect refused.text_at("error") == "too_many_rules"
      and refused.text_at("field") == "edits.full[0]"
  })
}

test "a protocol or a port may be a JSON number" with scenarios {
  with_server(() => {
    olga = owner()
    sent = `{"name":"edge","default_action":"deny","rules":[`
      + `{"name":"gre","action":"allow","protocol":47,"source":"any","destination":"any"},`
      + `{"name":"hl7","action":"allow","protocol":6,"source":"any","destination":"any",`
      + `"destination_port":2575}]}`
    expect olga.post("/firewalls", sent).status() == 201
    edge = olga.get("/firewalls/edge")
    expect edge.json_at("rules.0.protocol") == `"47"`
    expect edge.text_at("rules.1.protocol") == "tcp"
    expect edge.json_at("rules.1.destination_port") == `"2575"`

    wrong = sent.replace("47", each("256", "-1", "4.7"))
    expect olga.post("/firewalls", wrong).text_at("field") == "rules[0].protocol"
  })
}
