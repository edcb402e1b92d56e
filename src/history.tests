// Takes the server and a plain model of NOTES.md through the same generated history.
import json { Json }
import random
import server/scenarios { power_loss, start, TestClient }
import ./client { connections, Example, SentList, SentRouted }
import ./leak_model { expect_leaks, is_leaking, Lists, Step, steps_of }
import ./model { allows, deciding_name, matches }
import ./scenes { administrator, owner, with_server }

data Proposal {
  id: Text,
  author: Text,
  before: Lists,
  after: Lists,
  order: List<Text>,
  status: Text = "open",
}

type Network {
  lists: Lists = Lists(),
  needed: List<SentRouted> = [],
  banned: List<SentRouted> = [],
  batches: List<Proposal> = [],
}

data Blocked { required_connection: Text, firewall: Text, rule: Text?, example: Example }
Blocked is Json
data Check { name: Text, route: List<Text>, passes: Bool }

data Checks is Json {
  stale_firewalls: List<Text>,
  required_connections: List<Check>,
  blocked: List<Blocked>,
}

data Download is Json {
  error: Text? = none,
  firewalls: List<SentList>? = none,
  superseded: List<Text>,
}

fn random_firewalls(edit rng: random.Rng) -> List<Text> {
  rng.sample<Text>(["lab", "ward"], rng.between(1, 2))
}

fn blocking_hops(needed: SentRouted, lists: Lists) -> List<Text> {
  traffic = needed.traffic.value.meaning()
  needed.route.filter(hop => {
    list = lists[hop].meaning()
    connections.any(c => matches(traffic, c) and not allows(list, c))
  })
}

// The blockages that were shown are just the model's, and each has a real example.
fn expect_blockages(shown: [Blocked], needed: [SentRouted], lists: Lists) {
  expected = needed.flat_map(it => blocking_hops(it, lists).map(hop => (it.name, hop)))
  expect shown.map(blocked => (blocked.required_connection, blocked.firewall)).sorted()
    == expected.sorted()
  for blocked in shown {
    (list, example) = (lists[blocked.firewall].meaning(), blocked.example.meaning())
    expect not allows(list, example) and blocked.rule == deciding_name(list, example)
    expect needed.any(
      it => it.name == blocked.required_connection and matches(it.traffic.value.meaning(), example)
    )
  }
}

fn Network.register(edit self, edit rng: random.Rng, caller: TestClient, name: Str) {
  @lists[name] = client.random_list(edit rng, name)
  expect caller.post("/firewalls", json.encode(@lists[name])).status() == 201
}

fn Network.replace_firewall(edit self, edit rng: random.Rng, olga: TestClient) {
  name = random_firewalls(edit rng)[0]
  is_on_route = @needed.any(it => it.route.has(name)) or @banned.any(it => it.route.has(name))
  expect olga.delete("/firewalls/{name}").status() == if is_on_route { 409 } else { 204 }
  if not is_on_route { @register(edit rng, olga, name) }
}

fn expect_listed(caller: TestClient, kind: Str, expected: [SentRouted]) {
  listing = caller.get("/{kind}-connections").json_at("{kind}_connections")
  expect json.decode<List<SentRouted>>(listing).map(it => it.meaning())
    == expected.sorted_by(it => it.name[..]).map(it => it.meaning())
}

fn taken_off(all: [SentRouted], firewall: Str) -> List<SentRouted> {
  all.map(it => SentRouted { ..it, route: it.route.filter(hop => hop != firewall) })
}

// A firewall that's retired is registered again with a new list, on no route.
fn Network.retire(edit self, edit rng: random.Rng, olga: TestClient, name: Str) {
  (needed, banned) = (taken_off(@needed, name), taken_off(@banned, name))
  reply = scenes.send_retire(olga, name)
  if needed.any(it => it.route.is_empty()) or banned.any(it => it.route.is_empty()) {
    expect reply.status() == 409 and reply.text_at("error") == "on_route"
  } else if banned.any(it => is_leaking(it, @lists)) {
    expect reply.status() == 409 and reply.text_at("error") == "leaks"
    expect_leaks(reply.json_at("leaks"), banned, [Step { after: none, lists: @lists }])
  } else {
    required = @needed.filter(it => it.route.has(name)).map(it => it.name)
    forbidden = @banned.filter(it => it.route.has(name)).map(it => it.name)
    expected = json.object()
      .put("required_connections", required.sorted())
      .put("forbidden_connections", forbidden.sorted())
    expect (reply.status(), reply.body) == (200, expected.finish())
    @needed = needed
    @banned = banned
    @register(edit rng, olga, name)
  }

  expect_listed(olga, "required", @needed)
  expect_listed(olga, "forbidden", @banned)
}

fn Network.add_needed(edit self, edit rng: random.Rng, caller: TestClient, take route: List<Text>) {
  new = client.random_routed(edit rng, route)

  reply = caller.post("/required-connections", json.encode(new))
  if blocking_hops(new, @lists).is_empty() {
    expect reply.status() == 201
    @needed.push(new)
  } else {
    expect_blockages(json.decode<List<Blocked>>(reply.json_at("blocked")), [new], @lists)
  }
}

fn Network.drop_needed(edit self, olga: TestClient) {
  dropped = @needed.pop() else return
  expect olga.delete("/required-connections/{dropped.name}").status() == 204
}

fn Network.add_banned(edit self, caller: TestClient, new: SentRouted) {
  reply = caller.post("/forbidden-connections", json.encode(new))
  if is_leaking(new, @lists) {
    expect reply.status() == 409 and reply.text_at("error") == "leaks"
    expect_leaks(reply.json_at("leaks"), [new], [Step { after: none, lists: @lists }])
  } else {
    expect reply.status() == 201
    @banned.push(new)
  }
}

fn Network.drop_banned(edit self, olga: TestClient) {
  dropped = @banned.pop() else return
  expect olga.delete("/forbidden-connections/{dropped.name}").status() == 204
}

fn Network.upload(edit self, edit rng: random.Rng, caller: TestClient) {
  before = Map.of(random_firewalls(edit rng), name => (name, @lists[name]))
  var after = copy before, edits = Map<Text, List<client.SentEdit>>()
  for name, edit list in after { edits[name] = client.random_edits(edit rng, edit list.rules) }
  var body = json.object().put("title", "Tidy").put("edits", edits), order = before.keys().sorted()
  if rng.below(2) == 0 {
    rng.shuffle(edit order)
    body = body.put("install_order", order)
  }

  reply = caller.post("/batches", body.finish())
  @batches.push(Proposal { id: reply.text_at("id"), author: caller.name, before, after, order })
}

// Mostly it's the newest, since the older ones are soon stale.
fn Network.pick_batch(self, edit rng: random.Rng) -> Size? {
  if @batches.is_empty() { return none }
  if rng.below(3) > 0 { @batches.size - 1 } else { rng.below(@batches.size) }
}

fn Network.review_and_accept(edit self, edit rng: random.Rng, caller: TestClient) {
  edit batch = @batches[@pick_batch(edit rng) else return]
  looked = caller.get("/batches/{batch.id}/checks")
  reply = caller.post("/batches/{batch.id}/accept", "")
  if batch.status != "open" {
    expect looked.text_at("error") == "not_open" and reply.text_at("error") == "not_open"
    return
  }

  proposed = Map.of(@lists.keys(), name => (name, batch.after.get(name) else @lists[name]))
  stale = batch.before.keys().filter(name => batch.before[name] != @lists[name]).sorted()
  checks = json.decode<Checks>(looked.body)
  expect checks.stale_firewalls == stale
  expect_blockages(checks.blocked, @needed, proposed)
  expect checks.required_connections == @needed.sorted_by(it => it.name[..]).map(it => Check {
    name: it.name,
    route: it.route,
    passes: blocking_hops(it, proposed).is_empty(),
  })

  expect_leaks(looked.json_at("leaks"), @banned, steps_of(@lists, batch.after, batch.order))

  if batch.author == caller.name {
    expect reply.text_at("error") == "own_batch"
  } else if not stale.is_empty() {
    expect reply.text_at("error") == "stale"
  } else if not checks.blocked.is_empty() {
    expect reply.status() == 409 and reply.json_at("blocked") == looked.json_at("blocked")
  } else if looked.int_at("leaks.size") > 0 {
    expect reply.status() == 409 and reply.json_at("leaks") == looked.json_at("leaks")
  } else {
    expect reply.text_at("decided.by") == caller.name
    batch.status = "accepted"
    @lists = proposed
  }
}

fn Network.reject(edit self, edit rng: random.Rng, caller: TestClient) {
  edit batch = @batches[@pick_batch(edit rng) else return]
  reply = caller.post("/batches/{batch.id}/reject", "")
  expect reply.status() == if batch.status == "open" { 200 } else { 409 }
  if batch.status == "open" { batch.status = "rejected" }
}

fn Network.expect_downloads(self, caller: TestClient) {
  for batch in @batches {
    expect caller.get("/batches/{batch.id}").text_at("status") == batch.status
    reply = caller.get("/batches/{batch.id}/lists")
    if batch.status != "accepted" {
      expect reply.text_at("error") == "not_accepted"
      continue
    }

    names = batch.after.keys().sorted()
    superseded = names.filter(name => batch.after[name] != @lists[name])
    if superseded.is_empty() {
      leak_model.expect_download(reply, @banned, @lists, batch.before, batch.after, batch.order)
    } else {
      expected = Download { error: "superseded", superseded }
      expect (reply.status(), json.decode<Download>(reply.body)) == (409, expected)
    }
  }
}

test "the server agrees with the model through any history" (seed: u32) with scenarios {
  set_time_limit(5m)
  with_server(() => {
    var rng = random.new(seed), network = Network {}
    people = [owner(), administrator("ann"), administrator("bo")]
    for name in ["lab", "ward"] { network.register(edit rng, people[1], name) }
    for _ in 0..43 {
      caller = people[rng.below(3)]
      match rng.below(28) {
        0 => network.replace_firewall(edit rng, people[0])
        1 => network.drop_needed(people[0])
        2 => network.reject(edit rng, caller)
        3 => {
          power_loss()
          start([])
        }
        4..=8 => {
          route = random_firewalls(edit rng)
          network.add_needed(edit rng, caller, route)
        }
        9..=13 => network.upload(edit rng, caller)
        14 => network.drop_banned(people[0])
        15..=19 => {
          route = random_firewalls(edit rng)
          network.add_banned(caller, client.random_routed(edit rng, route))
        }
        20 | 21 => {
          name = random_firewalls(edit rng)[0]
          network.retire(edit rng, people[0], name)
        }
        else => network.review_and_accept(edit rng, caller)
      }

      for name, list in network.lists {
        expect json.decode<SentList>(caller.get("/firewalls/{name}").body) == list
      }
    }

    network.expect_downloads(people[1])
  })
}

// The routes above are so short that most retirements would empty one. These are longer, and may
// name a firewall twice.
test "the server agrees with the model as firewalls are retired" (seed: u32) with scenarios {
  set_time_limit(5m)
  with_server(() => {
    var rng = random.new(seed), network = Network {}
    (olga, names) = (owner(), List.filled_by(5, i => "f{i}"))
    for name in names { network.register(edit rng, olga, name) }
    for _ in 0..60 {
      route = List.filled_by(rng.between(2, 4), _ => names[rng.below(names.size)])
      match rng.below(8) {
        0 => network.retire(edit rng, olga, route[0])
        1 => network.add_banned(olga, client.random_routed(edit rng, route))
        else => network.add_needed(edit rng, olga, route)
      }
    }

    for name, list in network.lists {
      expect json.decode<SentList>(olga.get("/firewalls/{name}").body) == list
    }
  })
}
