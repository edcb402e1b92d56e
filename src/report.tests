import random
import server/scenarios
import ./client { connections, Example, SentEdit, SentTraffic }
import ./model { allows, deciding_name, matches }
import ./samples { policy_of, ports }
import ./scenes { insert, move, owner, register_hospital, remove, with_server }

test "a rehearsal shows what opens, what closes and what's hidden" with scenarios {
  with_server(() => {
    olga = owner()
    register_hospital(olga)
    steps = [
      move("old-results", before: "results"),
      insert("admin allow tcp 10.1.0.0/16 10.9.0.0/24 22-23", before: "telnet"),
    ]
    id = scenes.upload(olga, [("ward", steps.join(","))]).text_at("id")
    shown = olga.get("/batches/{id}/firewalls/ward")
    expect shown.json_at("edits.0") == steps[0]
    expect shown.json_at("hidden_before") == `[{"rule":"old-results","covered_by":["results"]}]`
    expect shown.json_at("hidden_after") == `[{"rule":"telnet","covered_by":["admin"]}]`
    expect shown.int_at("changes.size") == 2 and shown.json_at("next") == "null"

    expect shown.text_at("changes.0.effect") == "closes"
    expect shown.text_at("changes.0.rule_before") == "results"
    expect shown.text_at("changes.0.rule_after") == "old-results"
    expect shown.text_at("changes.0.traffic.source") == "10.1.7.0/24"
    expect shown.text_at("changes.0.example.source") == "10.1.7.1"
    expect shown.text_at("changes.0.example.destination") == "10.9.0.5"

    expect shown.text_at("changes.1.effect") == "opens"
    expect shown.json_at("changes.1.rule_before") == "null"
    expect shown.text_at("changes.1.traffic.destination_port") == "22-23"
    expect shown.int_at("changes.1.except.size") == 1
    expect shown.text_at("changes.1.except.0.destination_port") == "23"
    expect shown.int_at("changes.1.example.destination_port") == 22

    expect olga.get("/batches/{id}/firewalls/lab").status() == 404
  })
}

test "an example has no ports if its protocol has none" with scenarios {
  with_server(() => {
    olga = owner()
    _ = scenes.register(olga, "edge", ["ping allow icmp 10.1.1.1 10.2.2.2"])
    id = scenes.upload(olga, [("edge", remove("ping"))]).text_at("id")
    expect olga.get("/batches/{id}/firewalls/edge").json_at("changes.0.example")
      == `{"protocol":"icmp","source":"10.1.1.1","destination":"10.2.2.2"}`
  })
}

test "the pages have each change once, however small they are" {
  list = policy_of([
    (:deny, ports(1, 9)),
    (:allow, ports(1, 1)),
    (:allow, ports(1, 2)),
    (:allow, ports(1, 3)),
  ])
  rehearsal = batch.rehearse(list, [:remove("r0")])
  room = each(1..8)
  var opened_by = List<Text?>(), next: Int? = 0
  while next is some(from) {
    page = RehearsalJson(rehearsal, from, room)
    opened_by.append(page.changes.map(change => change.rule_after))
    next = page.next
  }

  expect opened_by == ["r1", "r2", "r3"]
}

test "small pages have just what one large page does" (seed: u32) {
  var rng = random.new(seed)
  list = client.random_list(edit rng, "ward").meaning()
  removed = list.rules.filter(_ => rng.below(4) == 0)
  rehearsal = batch.rehearse(list, removed.map(rule => :remove(rule.name)))
  (whole, room) = (RehearsalJson(rehearsal, 0), rng.between(1, 4))
  var joined = RehearsalJson(rehearsal, 0, room)
  while joined.next is some(from) {
    page = RehearsalJson(rehearsal, from, room)
    joined.changes.extend(page.changes)
    joined.hidden_before.extend(page.hidden_before)
    joined.hidden_after.extend(page.hidden_after)
    joined.next = page.next
  }

  expect joined == whole

  var current = HiddenRulesJson(list, 0, room)
  while current.next is some(from) {
    page = HiddenRulesJson(list, from, room)
    current.hidden_rules.extend(page.hidden_rules)
    current.next = page.next
  }

  expect current.hidden_rules == whole.hidden_before
}

test "both reports go on from `next`, with the hidden rules that didn't fit" with scenarios {
  with_server(() => {
    olga = owner()
    singles = List.filled_by(100, i => "port{i} allow tcp any any {i}")
    ranges = List.filled_by(51, i => "range{i} allow tcp any 10.9.0.{i} 0-99")
    _ = scenes.register(olga, "edge", (singles + ranges).map(line => line[..]))
    id = scenes.upload(olga, [("edge", remove("port0"))]).text_at("id")
    report = "/batches/{id}/firewalls/edge"
    (path, field) =
      each(("/firewalls/edge/hidden-rules", "hidden_rules"), (report[..], "hidden_before"))
    first = olga.get(path)
    second = olga.get("{path}?from={first.int_at("next")}")
    expect first.int_at("{field}.size") + second.int_at("{field}.size") == 51
    expect second.text_at("{field}.0.rule") == "range{first.int_at("{field}.size")}"
    expect second.json_at("next") == "null"
  })
}

test "a rule for one source port closes just that port, on a firewall that allows the rest"
    with scenarios {
  with_server(() => {
    olga = owner()
    _ = scenes.register(olga, "edge", ["ping deny icmp any any"], default_action: "allow")
    reflected = insert("reflected deny udp any 10.9.0.5 5060 53", before: "ping")
    id = scenes.upload(olga, [("edge", reflected)]).text_at("id")
    shown = olga.get("/batches/{id}/firewalls/edge")
    expect shown.int_at("changes.size") == 1 and shown.text_at("changes.0.effect") == "closes"
    expect shown.text_at("changes.0.traffic.source_port") == "53"
    expect shown.int_at("changes.0.example.source_port") == 53
    expect shown.int_at("changes.0.example.destination_port") == 5060
  })
}

data ShownChange {
  effect: Text,
  rule_before: Text?,
  rule_after: Text?,
  traffic: SentTraffic,
  except: List<SentTraffic>,
  example: Example,
}

data ShownHidden is Json { rule: Text, covered_by: List<Text> }

data ShownRehearsal is Json {
  edits: List<SentEdit>,
  changes: List<ShownChange>,
  hidden_before: List<ShownHidden>,
  hidden_after: List<ShownHidden>,
}

// What the model would say of one connection: whether it opens or closes, and by which rules.
fn verdict(before: Policy, after: Policy, c: Connection) -> (Text, Text?, Text?)? {
  if allows(before, c) == allows(after, c) { return none }
  effect = if allows(after, c) { "opens" } else { "closes" }
  (effect, deciding_name(before, c), deciding_name(after, c))
}

fn expect_hidden(shown: [ShownHidden], list: Policy) {
  in_use = Set.of(connections.filter_map(c => deciding_name(list, c)))
  expect shown.map(found => found.rule)
    == list.rules.filter(rule => not in_use.has(rule.name)).map(rule => rule.name)
  for found in shown {
    at = list.rules.find_where(rule => rule.name == found.rule) else panic("it's in the list")
    covers = list.rules[..at].filter(rule => found.covered_by.has(rule.name))
    expect covers.size == found.covered_by.size
    expect connections.all(
      c => not matches(list.rules[at].traffic, c) or covers.any(rule => matches(rule.traffic, c))
    )
  }
}

test "what a client is shown agrees with trying every connection" (seed: u32) with scenarios {
  set_time_limit(5m)
  with_server(() => {
    var rng = random.new(seed)
    olga = owner()
    for name in ["a", "b", "c"] {
      var list = client.random_list(edit rng, name)
      expect olga.post("/firewalls", json.encode(list)).status() == 201
      before = list.meaning()
      steps = client.random_edits(edit rng, edit list.rules)
      after = list.meaning()
      created = scenes.upload(olga, [(name, steps.map(step => json.encode(step)).join(","))])
      shown = json.decode<ShownRehearsal>(
        olga.get("/batches/{created.text_at("id")}/firewalls/{name}").body
      )
      expect shown.edits == steps
      expect created.int_at("effects.0.opened")
        == shown.changes.count(change => change.effect == "opens")
      expect created.int_at("effects.0.closed")
        == shown.changes.count(change => change.effect == "closes")

      var reported = Map<Connection, (Text, Text?, Text?)>()
      for change in shown.changes {
        said = (change.effect, change.rule_before, change.rule_after)
        expect verdict(before, after, change.example.meaning()) == said
        (region, exceptions) = (change.traffic.meaning(), change.except.map(part => part.meaning()))
        for c in connections.filter(
          c => matches(region, c) and not exceptions.any(part => matches(part, c))
        ) {
          expect not reported.has(c)
          reported[c] = said
        }
      }

      for c in connections { expect reported.get(c) == verdict(before, after, c) }
      expect_hidden(shown.hidden_before, before)
      expect_hidden(shown.hidden_after, after)
      expect_hidden(
        json.decode<List<ShownHidden>>(
          olga.get("/firewalls/{name}/hidden-rules").json_at("hidden_rules")
        ),
        before,
      )
    }
  })
}
