// The API's JSON as an outside client would write and read it, from README.md's words. It calls
// none of the program's code, so a slip in reading a field can't be undone by the same slip in
// writing it.
import format { Flat }
import json { Json }
import random
import ./policy { Action, Name, Policy, Rule }
import ./samples
import ./traffic { Connection, Span, Traffic }

pub data SentTraffic {
  protocol: Text,
  source: Text,
  source_port: Text,
  destination: Text,
  destination_port: Text,
}

pub SentTraffic is Json

pub data SentRule { name: Name, action: Action, traffic: Flat<SentTraffic> }
pub SentRule is Json

pub data SentList { name: Text, default_action: Action, rules: List<SentRule> }
pub SentList is Json

// A required or a forbidden connection.
pub data SentRouted { name: Text, route: List<Text>, traffic: Flat<SentTraffic> }
pub SentRouted is Json

pub data Example {
  protocol: Text,
  source: Text,
  source_port: u32 = 0,
  destination: Text,
  destination_port: u32 = 0,
}

pub Example is Json

table number_of(text: Str) -> u32 {
  "icmp" => 1
  "tcp"  => 6
  "udp"  => 17
  else   => dotted_number(text)
}

// A plain number is read as an address with one part.
fn dotted_number(text: Str) -> u32 {
  var number = 0
  for part in text.split('.') {
    number = number * 256 + (part.to_int() else panic("not a number"))
  }

  u32(number)
}

fn span_of(text: Str, max: u32) -> Span {
  if text == "any" { return Span { first: 0, last: max } }
  if text.cut('/') is (network, some(length)) {
    first = number_of(network)
    return Span { first, last: first + (max >> number_of(length)) }
  }

  (first, last) = text.cut('-')
  Span { first: number_of(first), last: number_of(last else first) }
}

pub fn SentTraffic.meaning(self) -> Traffic {
  Traffic {
    protocol: span_of(@protocol, 255),
    source: span_of(@source, 0xffff_ffff),
    source_port: span_of(@source_port, 65_535),
    destination: span_of(@destination, 0xffff_ffff),
    destination_port: span_of(@destination_port, 65_535),
  }
}

pub fn SentList.meaning(self) -> Policy {
  rules = @rules.map(rule => Rule {
    name: rule.name,
    action: rule.action,
    traffic: rule.traffic.value.meaning(),
  })

  Policy { rules, default_action: @default_action }
}

pub fn SentRouted.meaning(self) -> (Text, List<Text>, Traffic) {
  (@name, @route, @traffic.value.meaning())
}

pub fn Example.meaning(self) -> Connection {
  Connection {
    protocol: number_of(@protocol),
    source: number_of(@source),
    source_port: @source_port,
    destination: number_of(@destination),
    destination_port: @destination_port,
  }
}

// Each field takes one of a few texts. No two fields share one, so a swap would show.
const protocols: [Str] = ["tcp", "tcp", "udp", "icmp", "1-6", "any"]
const sources: [Str] = ["any", "10.1.0.0/16", "10.1.7.1"]
const source_ports: [Str] = ["any", "any", "1024-65535", "53"]
const destinations: [Str] = ["any", "10.9.0.1-10.9.0.9", "10.9.0.5"]
const destination_ports: [Str] = ["any", "any", "2000-2999", "2575"]

// These have a value from each region that the texts above can tell apart, so trying them is as
// good as trying every connection.
pub const connections: List<Connection> = List.filled_by(5 * 81, n => Connection {
  protocol: u32([1, 2, 6, 17, 47][n / 81]),
  source: u32([0x0a01_0701, 0x0a01_ffff, 0x0a02_0000][n % 3]),
  source_port: u32([53, 1023, 1024][n / 3 % 3]),
  destination: u32([0x0a09_0005, 0x0a09_0009, 0x0a09_000a][n / 9 % 3]),
  destination_port: u32([2575, 2999, 3000][n / 27 % 3]),
})

fn pick(edit rng: random.Rng, texts: [Str]) -> Text { texts[rng.below(texts.size)] }

pub fn random_traffic(edit rng: random.Rng) -> SentTraffic {
  protocol = pick(edit rng, protocols)
  has_ports = protocol == "tcp" or protocol == "udp"
  SentTraffic {
    protocol,
    source: pick(edit rng, sources),
    source_port: if has_ports { pick(edit rng, source_ports) } else { "any" },
    destination: pick(edit rng, destinations),
    destination_port: if has_ports { pick(edit rng, destination_ports) } else { "any" },
  }
}

pub fn random_rule(edit rng: random.Rng, name: Name) -> SentRule {
  SentRule {
    name,
    action: samples.random_action(edit rng),
    traffic: Flat(random_traffic(edit rng)),
  }
}

pub fn random_list(edit rng: random.Rng, name: Str) -> SentList {
  rules = List.filled_by(rng.below(7), i => random_rule(edit rng, "r{i}"))
  SentList { name, default_action: samples.random_action(edit rng), rules }
}

pub fn random_routed(edit rng: random.Rng, take route: List<Text>) -> SentRouted {
  SentRouted { name: "c{rng.next()}", route, traffic: Flat(random_traffic(edit rng)) }
}

pub data SentEdit { op: Text, rule: json.RawJson, before: Text? }
pub SentEdit is Json

// Returns a few edits, and makes them to the list.
pub fn random_edits(edit rng: random.Rng, edit rules: List<SentRule>) -> List<SentEdit> {
  var steps = List<SentEdit>()
  for _ in 0..rng.between(1, 3) {
    op = if rules.is_empty() { "insert" } else { pick(edit rng, ["insert", "remove", "move"]) }
    rule = if op == "insert" {
      random_rule(edit rng, "n{rng.next()}")
    } else {
      rules.remove(rng.below(rules.size))
    }

    var before: Text? = none
    if op != "remove" {
      at = rng.below(rules.size + 1)
      before = rules.get(at)?.name
      rules.insert(at, rule)
    }

    text = if op == "insert" { json.encode(rule) } else { json.quote(rule.name) }
    steps.push(SentEdit { op, rule: json.decode<json.RawJson>(text), before })
  }

  steps
}
