import json
import tasks
import server/scenarios { anonymous, checkpoint, kill, start, TestClient }
import ./guests {
  expect_leak, expect_leaks_by_default, forbid, high, high_half, leaking_half, low, low_half,
  no_guests, whole_route, with_whole_route,
}
import ./scenes {
  append, refusal, register, remove, require_port, send_accept, send_retire, upload,
}

const both_shortened = `{"required_connections":["lab"],"forbidden_connections":["guests"]}`

// "lab" is required and "guests" is forbidden on the whole route.
fn with_lab_and_guests(
  scene: fn(TestClient, TestClient, TestClient),
  old_rules: [Str] = [],
  core: [Str] = [no_guests],
) {
  with_whole_route(old_rules, core, (olga, ann, bo) => {
    expect require_port(ann, "lab", 2575, whole_route).status() == 201
    expect forbid(ann, "guests", whole_route).status() == 201
    scene(olga, ann, bo)
  })
}

// Everything that a retirement could change.
fn network(caller: TestClient) -> List<Text> {
  paths: [Str] = [
    "/required-connections", "/forbidden-connections", "/firewalls/ward", "/firewalls/core",
    "/firewalls/old",
  ]

  paths.map(path => caller.get(path).body)
}

test "a retired firewall leaves every route, and all else is kept" with scenarios {
  with_lab_and_guests((olga, ann, _) => {
    expect require_port(ann, "Pager", 2575, ["old", "core", "old"]).status() == 201
    expect require_port(ann, "near", 2575, ["ward"]).status() == 201
    expected = network(ann)[..4].map(
      body => body
        .replace(`["ward","old","core"]`, `["ward","core"]`)
        .replace(`["old","core","old"]`, `["core"]`)
    )

    reply = send_retire(olga, "old")
    expect reply.status() == 200
    expect reply.body
      == `{"required_connections":["Pager","lab"],"forbidden_connections":["guests"]}`
    expect ann.get("/firewalls/old").status() == 404 and network(ann)[..4] == expected

    kill()
    start([])
    expect ann.get("/firewalls/old").status() == 404 and network(ann)[..4] == expected
  })
}

test "only the owner retires a firewall, and removing one on a route is still refused"
    with scenarios {
  with_lab_and_guests((olga, ann, _) => {
    before = network(ann)
    expect send_retire(ann, "old").status() == 403 and send_retire(ann, "edge").status() == 403
    expect send_retire(anonymous(), "old").status() == 401
    expect send_retire(olga, "edge").status() == 404
    removal = olga.delete("/firewalls/old")
    expect removal.status() == 409 and removal.text_at("error") == "on_route"
    expect network(ann) == before
  })
}

test "a firewall isn't retired while it's all of a required connection's route" with scenarios {
  with_lab_and_guests((olga, ann, _) => {
    expect require_port(ann, "solo", 2575, ["old", "old"]).status() == 201
    before = network(ann)
    refused = send_retire(olga, "old")
    expect refused.status() == 409 and refused.text_at("error") == "on_route"
    expect network(ann) == before

    expect olga.delete("/required-connections/solo").status() == 204
    expect send_retire(olga, "old").body == both_shortened
  })
}

test "a forbidden connection's route isn't emptied either, and that comes before any leak"
    with scenarios {
  with_lab_and_guests((olga, ann, _) => {
    expect forbid(ann, "solo", ["core"]).status() == 201
    before = network(ann)
    refused = send_retire(olga, "core")
    expect refused.status() == 409 and refused.text_at("error") == "on_route"
    expect network(ann) == before
  })
}

test "a firewall isn't retired while it's needed to stop any of a forbidden connection"
    with scenarios {
  with_lab_and_guests(old_rules: [each(high, no_guests)], core: [low], scene: (olga, ann, bo) => {
    before = network(ann)
    refused = send_retire(olga, "old")
    expect_leak(refused, is_temporary: false, after: none)
    expect refused.text_at("leaks.0.forbidden_connection") == "guests"
    expect leaking_half(refused) == "high"
    expect refused.json_at("leaks.0.allowed_by")
      == `[{"firewall":"ward","rule":null},{"firewall":"core","rule":null}]`
    expect network(ann) == before

    expect send_accept(bo, upload(ann, [("ward", append(high))])).status() == 200
    expect send_retire(olga, "old").body == both_shortened
  })
}

test "a refused retirement has every leak, in ASCII order" with scenarios {
  with_whole_route(old_rules: [no_guests], core: [], (olga, ann, _) => {
    expect forbid(ann, "low", whole_route, low_half).status() == 201
    expect forbid(ann, "guests", whole_route).status() == 201
    expect forbid(ann, "High", whole_route, high_half).status() == 201
    before = network(ann)

    leaks: [(Str, Str?)] = [("High", none), ("guests", none), ("low", none)]
    expect_leaks_by_default(send_retire(olga, "old"), ["ward", "core"], leaks)
    expect network(ann) == before
  })
}

test "a firewall on no route is just removed, and a retry gets the first reply" with scenarios {
  with_lab_and_guests((olga, ann, _) => {
    expect register(ann, "spare", []).status() == 201
    for _ in 0..2 {
      reply = send_retire(olga.with_header("idempotency-key", "k"), "spare")
      expect reply.status() == 200
      expect reply.body == `{"required_connections":[],"forbidden_connections":[]}`
    }

    expect send_retire(olga, "spare").status() == 404
  })
}

test "a retired firewall's batches are stale or superseded, and can still be read" with scenarios {
  with_lab_and_guests((olga, ann, bo) => {
    web = append("web allow tcp 10.1.0.0/16 10.9.0.5 443")
    accepted = upload(ann, [("old", web), ("ward", web)])
    expect send_accept(bo, accepted).status() == 200
    pending = upload(ann, [("old", remove("web"))])
    expect send_retire(olga, "old").status() == 200

    path = "/batches/{accepted.text_at("id")}"
    download = ann.get("{path}/lists")
    expect download.status() == 409 and download.text_at("error") == "superseded"
    expect download.json_at("superseded") == `["old"]`
    expect ann.get(path).json_at("install_order") == `["old","ward"]`

    refused = send_accept(bo, pending)
    expect refused.status() == 409 and refused.text_at("error") == "stale"
    expect ann.get("/batches/{pending.text_at("id")}/checks").json_at("stale_firewalls")
      == `["old"]`
    for batch in [accepted, pending] {
      expect ann.get("/batches/{batch.text_at("id")}/firewalls/old").status() == 200
    }
  })
}

test "shortened routes are still checked, and a new firewall of that name is on none"
    with scenarios {
  with_lab_and_guests((olga, ann, bo) => {
    expect send_retire(olga, "old").status() == 200
    cut = append("cut deny tcp 10.1.0.0/16 10.9.0.5 2575")
    refused = send_accept(bo, upload(ann, [("ward", cut)]))
    expect refused.status() == 409 and refused.text_at("error") == "blocked"
    opening = send_accept(bo, upload(ann, [("core", remove("no-guests"))]))
    expect_leak(opening, is_temporary: false, after: "core")

    expect register(ann, "old", []).status() == 201
    expect olga.delete("/firewalls/old").status() == 204
  })
}

test "registering a retired firewall again revives its open batches, but not its routes"
    with scenarios {
  with_whole_route(old_rules: [], core: [], (olga, ann, bo) => {
    expect require_port(ann, "lab", 2575, whole_route).status() == 201
    cut = upload(ann, [("old", append("cut deny tcp 10.1.0.0/16 10.9.0.5 2575"))])
    expect refusal(send_accept(bo, cut)) == (409, "blocked")
    expect send_retire(olga, "old").status() == 200
    expect refusal(send_accept(bo, cut)) == (409, "stale")

    expect register(ann, "old", [], default_action: "allow").status() == 201
    checks = bo.get("/batches/{cut.text_at("id")}/checks")
    expect checks.json_at("stale_firewalls") == "[]" and checks.json_at("blocked") == "[]"

    expect olga.delete("/required-connections/lab").status() == 204
    expect require_port(ann, "lab", 2575, whole_route).status() == 201
    expect refusal(send_accept(bo, cut)) == (409, "blocked")
  })
}

// Reads every page of a listing.
fn routes_of(caller: TestClient, kind: Str) -> List<Text> {
  var routes = List<Text>(), from = Text()
  loop {
    page = caller.get("/{kind}-connections?limit=200&from={from.percent_encode()}")
    listed = json.parse(page.json_at("{kind}_connections"))
    for connection in listed.root().items() { routes.push(connection.at("route").json()) }
    if page.json_at("next") == "null" { return routes }
    from = page.text_at("next")
  }
}

test "a firewall is retired from 2,000 connections of each kind" with scenarios {
  set_time_limit(5m)
  with_lab_and_guests((olga, ann, _) => {
    more = List.filled_by(1_999, i => "c{i}")
    for name in more {
      expect require_port(ann, name, 2575, whole_route).status() == 201
      expect forbid(ann, name, whole_route).status() == 201
    }

    reply = send_retire(olga, "old")
    expect reply.status() == 200
    for (kind, first) in [("required", "lab"), ("forbidden", "guests")] {
      expect json.decode<List<Text>>(reply.json_at("{kind}_connections")) == more.sorted() + [first]
      expect routes_of(ann, kind) == List.filled(2_000, `["ward","core"]`)
    }
  })
}

test "the log records a retirement as it does a removal" with scenarios {
  with_lab_and_guests((olga, ann, _) => {
    expect register(ann, "spare", []).status() == 201
    since = checkpoint()
    expect olga.delete("/firewalls/spare").status() == 204
    expect send_retire(olga, "old").status() == 200
    [removal, retirement] = since.log_lines() else panic("each should log one line")
    caller = removal.words().get(6) else panic("the line should name its caller")
    expect removal.ends_with(" DELETE /firewalls/:name caller {caller} on spare")
    expect retirement.ends_with(" POST /firewalls/:name/retire caller {caller} on old")
  })
}

test "whatever fails, a firewall is retired whole or not at all" with scenarios {
  set_time_limit(5m)
  with_lab_and_guests((olga, ann, _) => {
    (before, retrying) = (network(ann), olga.with_header("idempotency-key", "k"))
    reply = simulate(() => send_retire(retrying, "old"))
    found = network(ann)

    expect send_retire(retrying, "old").body == both_shortened
    retired = network(ann)
    expect retired != before
    expect found == retired or (found == before and reply.end is not :status(200))
  })
}

// Either is safe alone, since the other firewall still stops the guests.
test "a firewall can't be retired as the only other block is removed" with scenarios {
  with_lab_and_guests(old_rules: [no_guests], scene: (olga, ann, bo) => {
    tidy = upload(ann, [("core", remove("no-guests"))])
    statuses = simulate(
      only: [],
      () => tasks.all(
        () => send_retire(olga, "old").status(),
        () => send_accept(bo, tidy).status(),
      ),
    )
    is_retired = ann.get("/firewalls/old").status() == 404
    expect statuses == if is_retired { (200, 409) } else { (409, 200) }
    expect ann.get("/firewalls/core").contains("no-guests") == is_retired
  })
}

test "a connection that's added during a retirement is shortened or refused" with scenarios {
  with_lab_and_guests((olga, ann, _) => {
    (retired, added) = simulate(
      only: [],
      () => tasks.all(
        () => send_retire(olga, "old"),
        () => require_port(ann, "pager", 444, whole_route).status(),
      ),
    )
    outcome = (added, retired.json_at("required_connections"))
    expect outcome == (201, `["lab","pager"]`) or outcome == (422, `["lab"]`)
    expect not ann.get("/required-connections").body.contains(`"old"`)
  })
}
