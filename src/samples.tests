// Helpers that make traffic and policies for tests.
import ./policy { Action, Policy, Rule }
import ./traffic { Connection, everything, Span, tcp, Traffic }

// TCP from anywhere to anywhere, on these ports.
pub fn ports(first: u32, last: u32) -> Traffic {
  Traffic {
    ..everything,
    protocol: Span { first: tcp, last: tcp },
    destination_port: Span { first, last },
  }
}

pub fn to_port(number: u32) -> Connection { ports(number, number).example() }

// The rules are named r0, r1 and so on.
pub fn policy_of(rules: [(Action, Traffic)], default_action: Action = :deny) -> Policy {
  Policy {
    rules: List.filled_by(rules.size, i => Rule {
      name: "r{i}",
      action: rules[i].0,
      traffic: rules[i].1,
    }),
    default_action,
  }
}
