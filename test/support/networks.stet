// The lists and networks that several scripts use.
import ./api { Edit, remove, Routed, Rule }
import ./team { Team }

pub const max_rules = 5_000

pub fn host(network: Str, number: Int) -> Text { "{network}.{number / 256}.{number % 256}" }

// Names are as long as they may be.
pub fn name_of(number: Int) -> Text { number.zero_pad(64) }

// Half of the rules deny a source, and half a destination, so each crosses 2,500 others. The last
// allows the rest.
pub fn longest_list() -> List<Rule> {
  List.filled_by(max_rules, position => {
    (name, address) = (name_of(position), host("10.0", position))
    if position == max_rules - 1 { return Rule { name } }
    if position < max_rules / 2 {
      Rule { name, action: "deny", source: address }
    } else {
      Rule { name, action: "deny", destination: address }
    }
  })
}

// Allows one host in 10.1.0.0/16.
pub fn host_rule(number: Int) -> Rule {
  Rule { name: name_of(number), source: host("10.1", number) }
}

// Removes the first rules of a list whose names are from `name_of`.
pub fn remove_first(count: Size) -> List<Edit> { List.filled_by(count, i => remove(name_of(i))) }

pub const dns = Rule { name: "dns", protocol: "udp", destination_port: "53" }

// A field that a list may go through a value at a time.
pub type Axis = source | destination | port

pub fn Axis.limit(self, rule: Rule, value: Int) -> Rule {
  match self {
    :source => Rule { ..rule, source: host("10.50", value) }
    :destination => Rule { ..rule, destination: host("10.9", value) }
    :port => Rule { ..rule, destination_port: "{value}" }
  }
}

const three_firewalls: List<Text> = ["ward", "core", "edge"]

// "ward" allows every other guest, "core" allows even ports, and "edge" odd ones. So no firewall
// stops the guests by itself, and every rule matches part of their traffic.
pub fn alternating_rule(firewall: Str, position: Int) -> Rule {
  name = "r{position}"
  match firewall {
    "ward" => Rule { name, source: host("10.50", 2 * position) }
    "core" => Rule { name, destination_port: "{2 * position}" }
    else => Rule { name, destination_port: "{2 * position + 1}" }
  }
}

// Registers those three lists, and returns their names.
pub fn register_alternating(staff: Team, rule_count: Size) -> List<Text> {
  for name in three_firewalls {
    staff.register(name, List.filled_by(rule_count, position => alternating_rule(name, position)))
  }

  three_firewalls
}

// Registers "old", which denies everything, and forbids `count` connections from the guests through
// it and then the rest of the route. So they're quick to add, and slow to search once it's retired.
pub fn forbid_behind_old(staff: Team, rest: [Text], count: Int = 2_000) {
  staff.register("old", [])
  for i in 0..count {
    staff.forbid(Routed {
      name: "guests-{i}",
      route: List.filled<Text>(1, "old") + rest,
      source: "10.50.0.0/16",
      destination: "10.9.0.0-{host("10.9", 65_535 - i)}",
    })
  }
}

// Registers three lists that no single field tells apart, and returns their names. Each allows two
// fields to have the same value, and they take the values in turn, so nothing gets through any two.
pub fn register_interlocked(staff: Team) -> List<Text> {
  for k, name in three_firewalls {
    var rules = List<Rule>()
    for i in 0..1_600 {
      n = 3 * i + k
      (source, destination) = (host("10.50", n), host("10.9", n))
      rules.push(Rule { name: "a{i}", source, destination })
      rules.push(Rule { name: "b{i}", source, destination_port: "{n}" })
      rules.push(Rule { name: "c{i}", destination, destination_port: "{n}" })
    }

    staff.register(name, rules)
  }

  three_firewalls
}
