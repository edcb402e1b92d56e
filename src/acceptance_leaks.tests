import random
import server/scenarios { Reply, TestClient }
import ./guests { expect_leak, forbid, high, leaking_half, low, move_block, no_guests, with_rules }
import ./leak_model
import ./scenes { append, insert, register, remove, send_accept, upload }
import ./trades { five_firewalls, forbid_many, Trade }

fn checks_of(caller: TestClient, uploaded: Reply) -> Reply {
  caller.get("/batches/{uploaded.text_at("id")}/checks")
}

fn allow_printer(caller: TestClient, source: Str) -> Reply {
  upload(caller, [("core", insert("printer allow tcp {source} 10.9.0.5 631 4000", before: "high"))])
}

test "a batch that lets one forbidden connection through is kept, and can't be accepted"
    with scenarios {
  with_rules(ward: [low], core: [high], (_, ann, bo) => {
    expect forbid(ann).status() == 201
    printer = allow_printer(ann, "10.50.200.7")
    expect printer.status() == 201
    leaks = `[{"forbidden_connection":"guests","temporary":false,"after_installing":"core",`
      + `"example":{"protocol":"tcp","source":"10.50.200.7","source_port":4000,`
      + `"destination":"10.9.0.5","destination_port":631},`
      + `"allowed_by":[{"firewall":"ward","rule":null},{"firewall":"core","rule":"printer"}]}]`
    expect checks_of(bo, printer).json_at("leaks") == leaks

    refused = send_accept(bo, printer)
    expect_leak(refused, is_temporary: false, after: "core")
    expect refused.json_at("leaks") == leaks
    expect bo.get("/batches/{printer.text_at("id")}").text_at("status") == "open"
    expect not bo.get("/firewalls/core").contains("printer")

    stopped_by_ward = allow_printer(ann, "10.50.1.7")
    expect checks_of(bo, stopped_by_ward).json_at("leaks") == "[]"
    expect send_accept(bo, stopped_by_ward).status() == 200
  })
}

test "accepting goes by the lists then, even at firewalls that the batch doesn't touch"
    with scenarios {
  with_rules(ward: [no_guests], core: [no_guests], (olga, ann, bo) => {
    first = upload(ann, [("ward", remove("no-guests"))])
    second = upload(ann, [("core", remove("no-guests"))])
    expect forbid(ann).status() == 201
    for batch in [first, second] { expect checks_of(bo, batch).json_at("leaks") == "[]" }

    expect send_accept(bo, first).status() == 200
    expect checks_of(bo, second).json_at("stale_firewalls") == "[]"
    expect_leak(send_accept(bo, second), is_temporary: false, after: "core")
    expect olga.delete("/forbidden-connections/guests").status() == 204
    expect send_accept(bo, second).status() == 200
  })
}

test "a block can be moved only if its new firewall is installed first" with scenarios {
  with_rules(ward: [], core: [no_guests], (_, ann, bo) => {
    expect forbid(ann).status() == 201
    by_name = move_block(ann)
    expect by_name.json_at("install_order") == `["core","ward"]`
    refused = send_accept(bo, by_name)
    expect_leak(refused, is_temporary: true, after: "core")
    expect refused.json_at("leaks.0.allowed_by")
      == `[{"firewall":"ward","rule":null},{"firewall":"core","rule":null}]`

    expect send_accept(bo, move_block(ann, ["ward", "core"])).status() == 200
  })
}

test "a swap of two blocks leaks in either order, and has to be split" with scenarios {
  with_rules(ward: [low], core: [high], (_, ann, bo) => {
    expect forbid(ann).status() == 201
    swap: [(Str, Text)] = [
      ("ward", "{remove("low")},{append(high)}"),
      ("core", "{remove("high")},{append(low)}"),
    ]
    for (first, second, half) in [("ward", "core", "low"), ("core", "ward", "high")] {
      refused = send_accept(bo, upload(ann, swap, [first, second]))
      expect_leak(refused, is_temporary: true, after: first)
      expect leaking_half(refused) == half
    }

    expect send_accept(bo, upload(ann, [("ward", append(high)), ("core", append(low))])).status()
      == 200
    expect send_accept(bo, upload(ann, [("ward", remove("low")), ("core", remove("high"))]))
        .status()
      == 200
  })
}

test "a lasting leak names the last step, and other refusals come before it" with scenarios {
  with_rules(ward: [], core: [no_guests], (_, ann, bo) => {
    expect forbid(ann).status() == 201
    expect scenes.require_port(ann, "lab", 2575, ["ward", "core"]).status() == 201
    no_lab = append("no-lab deny tcp 10.1.0.0/16 10.9.0.5 2575")
    both = upload(ann, [("core", remove("no-guests")), ("ward", no_lab)])
    shown = checks_of(bo, both)
    expect shown.text_at("blocked.0.required_connection") == "lab"
    expect shown.text_at("blocked.0.firewall") == "ward"
    expect shown.int_at("leaks.size") == 1 and shown.json_at("leaks.0.temporary") == "false"
    expect shown.text_at("leaks.0.after_installing") == "ward"
    expect send_accept(bo, both).text_at("error") == "blocked"

    leaking = upload(ann, [("core", remove("no-guests"))])
    expect send_accept(ann, leaking).text_at("error") == "own_batch"
    expect send_accept(bo, upload(ann, [("core", append(low))])).status() == 200
    expect send_accept(bo, leaking).text_at("error") == "stale"
  })
}

test "a firewall that's off the route is a step too, even once it's gone" with scenarios {
  with_rules(ward: [], core: [no_guests], (olga, ann, bo) => {
    for name in ["annex", "edge", "roof"] { expect register(ann, name, []).status() == 201 }
    expect forbid(ann).status() == 201 and forbid(ann, "Twice", ["core", "core"]).status() == 201
    edits: [(Str, Text)] = [
      ("annex", ""),
      ("core", remove("no-guests")),
      ("edge", ""),
      ("ward", append(no_guests)),
      ("roof", ""),
    ]
    long = upload(ann, edits, edits.map(((name, _)) => name))
    expect olga.delete("/firewalls/roof").status() == 204

    shown = checks_of(bo, long)
    expect shown.int_at("leaks.size") == 2
    for at, (name, temporary, step) in [("Twice", "false", "roof"), ("guests", "true", "core")] {
      expect shown.text_at("leaks.{at}.forbidden_connection") == name
      expect shown.json_at("leaks.{at}.temporary") == temporary
      expect shown.text_at("leaks.{at}.after_installing") == step
    }
  })
}

test "a batch's leaks agree with trying every connection after every step" (seed: u32)
    with scenarios {
  set_time_limit(5m)
  scenes.with_server(() => {
    var rng = random.new(seed), order = copy five_firewalls[..4]
    olga = scenes.owner()
    trade = Trade(edit rng, olga)
    banned = forbid_many(edit rng, olga, trade.before)
    for _ in 0..4 {
      rng.shuffle(edit order)
      shown = checks_of(olga, trade.send(olga, order))
      steps = leak_model.steps_of(trade.before, trade.after, order)
      leak_model.expect_leaks(shown.json_at("leaks"), banned, steps)
    }
  })
}
