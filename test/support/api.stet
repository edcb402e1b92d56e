// The JSON that the scripts send, and the parts of the replies that they read.
import json { Json }

pub data Rule {
  name: Text,
  action: Text = "allow",
  protocol: Text = "tcp",
  source: Text = "any",
  destination: Text = "any",
  destination_port: Text = "any",
}

pub data Firewall { name: Text, default_action: Text, rules: List<Rule> }
pub Firewall is Json

// A required or a forbidden connection.
pub data Routed {
  name: Text,
  route: List<Text>,
  protocol: Text = "tcp",
  source: Text,
  destination: Text,
  destination_port: Text = "any",
}

pub Routed is Json

pub type Edit = insert(Insertion) | remove(Removal)
pub data Insertion { rule: Rule, before: Text? }
pub data Removal { rule: Text }
pub Edit is Json { tag = :member("op") }

pub fn insert(rule: Rule, before: Text) -> Edit { :insert(Insertion { rule, before }) }

pub fn append(rule: Rule) -> Edit { :insert(Insertion { rule, before: none }) }

pub fn remove(rule: Str) -> Edit { :remove(Removal { rule }) }

pub data Upload { title: Text, edits: Map<Text, List<Edit>> }
pub Upload is Json

pub fn Upload.new(firewalls: [Text], edits_for: fn(Str) -> List<Edit>) -> Upload {
  Upload { title: "Tidy", edits: Map.of(firewalls, name => (name, edits_for(name))) }
}

pub data Effect { opened: Int, closed: Int }
pub data Batch { id: Text, status: Text, effects: List<Effect> }
pub Batch is Json

pub data Example { source: Text, destination_port: Int }
pub data Change { effect: Text, example: Example }
pub data Hidden { rule: Text, covered_by: List<Text> }

pub data HiddenRules { hidden_rules: List<Hidden>, next: Int? }
pub HiddenRules is Json

// A page of what a batch does to one firewall.
pub data Report {
  changes: List<Change>,
  hidden_before: List<Hidden>,
  hidden_after: List<Hidden>,
  next: Int?,
}

pub Report is Json

pub data Named { name: Text }
pub data Blockage { rule: Text, example: Example }
pub data Leak { example: Example }

pub data Checks { required_connections: List<Named>, blocked: List<Blockage>, leaks: List<Leak> }
pub Checks is Json

pub data Refusal {
  error: Text,
  blocked: List<Blockage> = [],
  leaks: List<Leak> = [],
  superseded: List<Text> = [],
}

pub Refusal is Json

// The connections whose routes a retirement shortened.
pub data Shortened { required_connections: List<Text>, forbidden_connections: List<Text> }
pub Shortened is Json
