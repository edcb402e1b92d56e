// The lists and networks that several scripts use.
import ./api { Routed, Rule }
import ./harness { host }
import ./team { Team }

pub const dns = Rule { name: "dns", protocol: "udp", destination_port: "53" }

// A field that a list may go through a value at a time.
pub type Axis = source | destination | port

pub fn Axis.limit(self, rule: Rule, value: Int) -> Rule {
  match self {
    :source => Rule { ..rule, source: host("10.50", value) }
    :destination => Rule { ..rule, destination: host("10.9", value) }
    :port => Rule { ..rule, destination_port: "{value}" }
  }
}

// Allows `count` of the field's values, by twos from `first`.
pub fn every_other(axis: Axis, first: Int, count: Size) -> List<Rule> {
  List.filled_by(count, i => axis.limit(Rule { name: "r{i}" }, first + 2 * i))
}

// Registers "old", which denies everything, and forbids `count` connections from the guests through
// it and then the rest of the route. So they're quick to add, and slow to search once it's retired.
pub fn forbid_behind_old(staff: Team, rest: [Text], count: Int = 2_000) {
  staff.register("old", [])
  for i in 0..count {
    staff.forbid(Routed {
      name: "guests-{i}",
      route: List.filled<Text>(1, "old") + rest,
      source: "10.50.0.0/16",
      destination: "10.9.0.0-{host("10.9", 65_535 - i)}",
    })
  }
}

// Registers three lists that no single field tells apart, and returns their names. Each allows two
// fields to have the same value, and they take the values in turn, so nothing gets through any two.
pub fn register_interlocked(staff: Team) -> List<Text> {
  names: List<Text> = ["ward", "core", "edge"]
  for k, name in names {
    var rules = List<Rule>()
    for i in 0..1_600 {
      n = 3 * i + k
      (source, destination) = (host("10.50", n), host("10.9", n))
      rules.push(Rule { name: "a{i}", source, destination })
      rules.push(Rule { name: "b{i}", source, destination_port: "{n}" })
      rules.push(Rule { name: "c{i}", destination, destination_port: "{n}" })
    }

    staff.register(name, rules)
  }

  names
}
