// Tests of the whole server under races, crashes and callers who shouldn't be there.
import tasks
import server/access_test { Customer }
import server/request_search
import server/scenarios { TestClient }
import ./guests { forbid, no_guests, with_rules }
import ./scenes {
  administrator, insert, owner, remove, require_port, send_accept, upload, with_hospital,
  with_server,
}

// Either batch is safe alone, since the other's rule still allows the lab's results.
test "two batches that would block a connection together are never both committed" with scenarios {
  with_hospital((ann, bo) => {
    spare = insert("spare allow tcp any any 2575", before: "results")
    expect send_accept(bo, upload(ann, [("ward", spare)])).status() == 200
    batches = [upload(ann, [("ward", remove("spare"))]), upload(ann, [("ward", remove("results"))])]
    statuses =
      simulate(only: [], () => tasks.map_index(2, i => send_accept(bo, batches[i]).status()))
    expect statuses.sorted() == [200, 409]
    expect ann.get("/firewalls/ward").int_at("rules.size") == 3
  })
}

test "a connection can't be required and closed at the same time" with scenarios {
  with_hospital((ann, bo) => {
    tidy = upload(ann, [("ward", remove("telnet"))])
    statuses = simulate(
      only: [],
      () => tasks.all(
        () => send_accept(bo, tidy).status(),
        () => require_port(ann, "console", 23).status(),
      ),
    )
    expect statuses == (200, 409) or statuses == (409, 201)
  })
}

// They're on different firewalls, so neither makes the other stale.
test "two batches that would leak together are never both committed" with scenarios {
  with_rules(ward: [no_guests], core: [no_guests], (_, ann, bo) => {
    expect forbid(ann).status() == 201
    batches = ["ward", "core"].map(name => upload(ann, [(name, remove("no-guests"))]))
    statuses =
      simulate(only: [], () => tasks.map_index(2, i => send_accept(bo, batches[i]).status()))
    expect statuses.sorted() == [200, 409]
  })
}

test "a connection can't be forbidden and opened at the same time" with scenarios {
  with_rules(ward: [], core: [no_guests], (_, ann, bo) => {
    tidy = upload(ann, [("core", remove("no-guests"))])
    statuses = simulate(
      only: [],
      () => tasks.all(() => send_accept(bo, tidy).status(), () => forbid(ann).status()),
    )
    expect statuses == (200, 409) or statuses == (409, 201)
  })
}

test "a batch can't be accepted and rejected at the same time" with scenarios {
  with_hospital((ann, bo) => {
    tidy = upload(ann, [("ward", remove("telnet"))])
    path = "/batches/{tidy.text_at("id")}"
    statuses = simulate(
      only: [],
      () => tasks.all(
        () => send_accept(bo, tidy).status(),
        () => ann.post("{path}/reject", "").status(),
      ),
    )
    is_installed = not ann.get("/firewalls/ward").contains("telnet")
    expect statuses == if is_installed { (200, 409) } else { (409, 200) }
    expect ann.get(path).text_at("status") == if is_installed { "accepted" } else { "rejected" }
  })
}

// An upload is rehearsed before its write, so the list can change in between.
test "a batch that's uploaded as another is accepted never undoes that one" with scenarios {
  with_hospital((ann, bo) => {
    tidy = upload(ann, [("ward", remove("telnet"))])
    (accepted, racing) = simulate(
      only: [],
      () => tasks.all(
        () => send_accept(bo, tidy),
        () => upload(ann, [("ward", remove("old-results"))]),
      ),
    )
    expect accepted.status() == 200 and racing.status() == 201

    reply = send_accept(bo, racing)
    ward = ann.get("/firewalls/ward")
    expect not ward.contains("telnet")
    if ward.contains("old-results") {
      expect reply.text_at("error") == "stale"
    } else {
      expect reply.status() == 200
    }
  })
}

test "whatever fails, an upload that's retried is saved once, with all of its rehearsals"
    with scenarios {
  set_time_limit(5m)
  with_hospital((ann, bo) => {
    ping = insert("ping allow icmp any any", before: "inbound")
    edits: [(Str, Text)] = [("lab", ping), ("ward", remove("telnet"))]
    retrying = ann.with_header("idempotency-key", "k")
    reply = simulate(() => upload(retrying, edits))
    if reply.end is :status(201) {
      expect bo.get("/batches").json_at("batches") == "[{reply.body}]"
    }

    created = upload(retrying, edits)
    expect bo.get("/batches").json_at("batches") == "[{created.body}]"
    for (name, _) in edits {
      expect bo.get("/batches/{created.text_at("id")}/firewalls/{name}").int_at("changes.size") == 1
    }
  })
}

test "whatever fails, a batch is committed on all of its firewalls or on none" with scenarios {
  set_time_limit(5m)
  with_hospital((ann, bo) => {
    ping = insert("ping allow icmp any any", before: "inbound")
    tidy = upload(ann, [("lab", ping), ("ward", remove("telnet"))])
    (path, retrying) = ("/batches/{tidy.text_at("id")}", bo.with_header("idempotency-key", "k"))
    reply = simulate(() => send_accept(retrying, tidy))

    is_accepted = ann.get(path).text_at("status") == "accepted"
    if reply.end is :status(200) { expect is_accepted }
    expect ann.get("/firewalls/lab").contains("icmp") == is_accepted
    expect ann.get("/firewalls/ward").contains("telnet") != is_accepted

    expect send_accept(retrying, tidy).status() == 200
    expect ann.get("{path}/lists").int_at("firewalls.size") == 2
  })
}

// Everyone shares one network, so a "customer" here is just a pair of colleagues and their work.
fn set_up_colleagues(name: Str) -> Customer {
  (olga, author, reviewer) = (owner(), administrator(name), administrator("{name}2"))
  for firewall in [name, "{name}-spare"] {
    _ = scenes.register(author, firewall, [
      "a allow tcp any any 1",
      "b allow tcp any any 2",
      "c deny any any any",
    ])
  }

  _ = scenes.register(author, "{name}-shut", [])
  _ = require_port(author, name, 1, [name])
  expect forbid(author, name, [name, "{name}-shut"]).status() == 201
  accepted = upload(author, [(name, remove("c"))])
  _ = reviewer.get("/batches/{accepted.text_at("id")}/firewalls/{name}")
  _ = send_accept(reviewer, accepted)
  _ = upload(author, [(name, remove("a"))])
  _ = upload(author, [(name, remove("b"))])
  Customer {
    people: [author, reviewer],
    staff: [olga],
    staff_only: [
      "POST /administrators",
      "DELETE /administrators/:id",
      "DELETE /firewalls/:name",
      "POST /firewalls/:name/retire",
      "DELETE /required-connections/:name",
      "DELETE /forbidden-connections/:name",
    ],
  }
}

test "strangers are kept out, and only the owner uses the owner's routes" with scenarios {
  set_time_limit(5m)
  access_test.run(with_server, set_up_colleagues, [:shared("/*")])
}

// This sends thousands of generated requests, and fails if one breaks a rule in state.stet, causes
// a panic or gets a 500.
test "no sequence of requests breaks a rule" (seed: request_search.Seed) with scenarios {
  set_time_limit(5m)
  request_search.run(with_server, seed, set_up_colleagues)
}
