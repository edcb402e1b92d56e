// Helpers that make traffic and policies for tests.
import random
import ./policy { Action, Policy, Rule }
import ./traffic { Connection, everything, Span, tcp, Traffic }

// TCP from anywhere to anywhere, on these ports.
pub fn ports(first: u32, last: u32) -> Traffic {
  Traffic {
    ..everything,
    protocol: Span { first: tcp, last: tcp },
    destination_port: Span { first, last },
  }
}

pub fn to_port(number: u32) -> Connection { ports(number, number).example() }

// The rules are named r0, r1 and so on.
pub fn policy_of(rules: [(Action, Traffic)], default_action: Action = :deny) -> Policy {
  Policy {
    rules: List.filled_by(rules.size, i => Rule {
      name: "r{i}",
      action: rules[i].0,
      traffic: rules[i].1,
    }),
    default_action,
  }
}

// In the small world, each field has just three ranges: up to 9, 10 alone, and from 11 up. Random
// traffic is made of whole ranges, so trying the 243 connections below is as good as trying them
// all.
pub const small_world: List<Connection> = List.filled_by(243, n => Connection {
  protocol: u32(9 + n % 3),
  source: u32(9 + n / 3 % 3),
  source_port: u32(9 + n / 9 % 3),
  destination: u32(9 + n / 27 % 3),
  destination_port: u32(9 + n / 81),
})

fn random_span(edit rng: random.Rng, all: Span) -> Span {
  match rng.below(14) {
    0 => Span { first: 0, last: 9 }
    1 => Span { first: 10, last: 10 }
    2 => Span { first: 11, last: all.last }
    3 => Span { first: 0, last: 10 }
    4 => Span { first: 10, last: all.last }
    else => all
  }
}

pub fn random_traffic(edit rng: random.Rng) -> Traffic {
  Traffic {
    protocol: random_span(edit rng, everything.protocol),
    source: random_span(edit rng, everything.source),
    source_port: random_span(edit rng, everything.source_port),
    destination: random_span(edit rng, everything.destination),
    destination_port: random_span(edit rng, everything.destination_port),
  }
}

pub fn random_action(edit rng: random.Rng) -> Action {
  if rng.below(2) == 0 { :allow } else { :deny }
}

pub fn random_policy(edit rng: random.Rng) -> Policy {
  rules = List.filled_by(rng.below(12), _ => (random_action(edit rng), random_traffic(edit rng)))
  policy_of(rules, random_action(edit rng))
}
