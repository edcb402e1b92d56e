// Helpers that draw a batch, and forbidden connections that its steps are likely to leak.
import json
import random
import server/scenarios { Reply, TestClient }
import ./client { SentRouted }
import ./leak_model { is_leaking, Lists }
import ./scenes { remove, upload }

pub const five_firewalls: List<Text> = ["a", "b", "c", "d", "e"]

// Small edits seldom leak for just a while, so here four of the firewalls trade their whole lists.
pub data Trade { before: Lists, after: Lists, edits: List<(Text, Text)> }

// Registers the firewalls with the lists `before`.
pub fn Trade.new(edit rng: random.Rng, caller: TestClient) -> Trade {
  before = Map.of(
    five_firewalls,
    name => (
      name,
      client.SentList { ..client.random_list(edit rng, name), default_action: :allow },
    ),
  )
  for _, list in before {
    expect caller.post("/firewalls", json.encode(list)).status() == 201
  }

  var after = copy before, edits = List<(Text, Text)>()
  for at, name in five_firewalls[..4] {
    edit list = after[name]
    removals = list.rules.map(rule => remove(rule.name))
    list.rules = before[five_firewalls[(at + 1) % 4]].rules
    insertions =
      list.rules.map(rule => json.object().put("op", "insert").put("rule", rule).finish())
    edits.push((name, (removals + insertions).join(",")))
  }

  Trade { before, after, edits }
}

pub fn Trade.send(self, caller: TestClient, order: [Text]) -> Reply {
  edits = @edits.map<(Str, Text)>(((name, steps)) => (name, steps))
  upload(caller, edits, order.map(name => name[..]))
}

// Forbids random connections that the current lists shut.
pub fn forbid_many(edit rng: random.Rng, caller: TestClient, current: Lists) -> List<SentRouted> {
  var banned = List<SentRouted>()
  for _ in 0..60 {
    route = rng.sample(five_firewalls, rng.between(2, 5))
    ban = client.random_routed(edit rng, route)
    if is_leaking(ban, current) { continue }
    expect caller.post("/forbidden-connections", json.encode(ban)).status() == 201
    banned.push(ban)
  }

  banned
}
