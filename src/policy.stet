// A firewall's ordered list of rules, and what it does with a connection.
import json { Json }
import ./traffic { Connection, everything, Traffic }

pub const max_rules = 5_000

const name_bytes = ascii_set_where(c => c is 'a'..='z' | 'A'..='Z' | '0'..='9' | '-' | '_')

// The name of a firewall, a rule, or a required or forbidden connection.
pub type Name = Text
  where 1 <= it.size <= 64 and it.skip(0, name_bytes) == it.size,
    "must be 1 to 64 letters, digits, hyphens or underscores"

pub type Action = allow | deny
pub Action is Json

pub fn Action.opposite(self) -> Action {
  if self == :allow { :deny } else { :allow }
}

pub data Rule { name: Name, action: Action, traffic: Traffic }

// What every stored list is like. Edits and reports name rules, so no two may share a name.
pub spec fn is_well_formed(rules: [Rule]) -> Bool {
  rules.size <= max_rules and rules.all_distinct(rule => rule.name)
}

// A position in a policy is the index of a rule, or `rules.size` for the default, which acts as a
// last rule that matches everything.
pub data Policy { rules: List<Rule>, default_action: Action }

// Some firewalls' lists, by the firewall's name.
pub type Lists = Map<Text, Policy>

pub fn Policy.traffic_at(self, position: Size) -> Traffic {
  require position <= @rules.size

  if position < @rules.size { @rules[position].traffic } else { everything }
}

pub fn Policy.action_at(self, position: Size) -> Action {
  require position <= @rules.size

  if position < @rules.size { @rules[position].action } else { @default_action }
}

// The default has no name.
pub fn Policy.name_at(self, position: Size) -> Text? {
  require position <= @rules.size

  @rules.get(position)?.name
}

// Each rule's traffic, in order.
pub fn Policy.rule_traffic(self) -> List<Traffic> { @rules.map(rule => rule.traffic) }

// No rule above this position matches the connection.
pub spec fn Policy.reaches(self, position: Int, c: Connection) -> Bool {
  0 <= position <= @rules.size and every i in 0..position { not @rules[i].traffic.has(c) }
}

// The rule at this position is the first that matches the connection.
pub spec fn Policy.decides(self, position: Int, c: Connection) -> Bool {
  @reaches(position, c) and (position == @rules.size or @rules[position].traffic.has(c))
}

// The name of the first rule that matches the connection, or none if it's left to the default.
pub spec fn Policy.deciding_name(self, c: Connection) -> Text? {
  @rules.first_where(rule => rule.traffic.has(c))?.name
}

pub fn Policy.first_match(self, connection: Connection) -> Size {
  claim @decides(result, connection)

  @rules.find_where(rule => rule.traffic.has(connection)) else @rules.size
}

// What the firewall does with one connection. The analysis never tries connections one at a time,
// but each of its answers is claimed to agree with this.
pub fn Policy.decide(self, connection: Connection) -> Action {
  claim every position, rule in @rules {
    if @decides(position, connection) { result == rule.action }
  }

  claim if @reaches(@rules.size, connection) { result == @default_action }

  @action_at(@first_match(connection))
}
