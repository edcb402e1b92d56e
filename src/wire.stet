// The JSON forms that several routes share.
import error
import format { Flat }
import json { Json }
import server/http
import ./forbidden { Allowance, Leak }
import ./hidden { HiddenRule }
import ./notation { Addresses, Ports, Protocols }
import ./policy { Action, max_rules, Name, Policy, Rule }
import ./required { Blockage }
import ./routed { Route, Routed }
import ./traffic { all_ports, Connection, Span, tcp, Traffic, udp }

// Ports only narrow TCP or UDP. If they could narrow a protocol that has none, the analysis would
// report changes to connections that can't exist.
pub data TrafficJson {
  protocol: Protocols,
  source: Addresses,
  source_port: Ports = Ports { span: all_ports },
  destination: Addresses,
  destination_port: Ports = Ports { span: all_ports },
}
  where has_ports(protocol.span)
      or (source_port.span == all_ports and destination_port.span == all_ports),
    "can only have ports if its protocol is tcp or udp"

pub TrafficJson is Json

fn has_ports(protocols: Span) -> Bool {
  protocols.first == protocols.last and (protocols.first == tcp or protocols.first == udp)
}

pub spec fn TrafficJson.stands_for(self, given: Traffic) -> Bool {
  @protocol.span == given.protocol
    and @source.span == given.source
    and @source_port.span == given.source_port
    and @destination.span == given.destination
    and @destination_port.span == given.destination_port
}

pub spec fn TrafficJson.has(self, c: Connection) -> Bool {
  @protocol.span.has(c.protocol)
    and @source.span.has(c.source)
    and @source_port.span.has(c.source_port)
    and @destination.span.has(c.destination)
    and @destination_port.span.has(c.destination_port)
}

pub fn TrafficJson.new(given: Traffic) -> TrafficJson {
  claim result.stands_for(given)

  TrafficJson {
    protocol: Protocols { span: given.protocol },
    source: Addresses { span: given.source },
    source_port: Ports { span: given.source_port },
    destination: Addresses { span: given.destination },
    destination_port: Ports { span: given.destination_port },
  }
}

pub fn TrafficJson.to_traffic(self) -> Traffic {
  claim @stands_for(result)

  Traffic {
    protocol: @protocol.span,
    source: @source.span,
    source_port: @source_port.span,
    destination: @destination.span,
    destination_port: @destination_port.span,
  }
}

pub data ConnectionJson {
  protocol: Text,
  source: Text,
  source_port: u32?,
  destination: Text,
  destination_port: u32?,
}

pub ConnectionJson is Json

pub spec fn ConnectionJson.stands_for(self, c: Connection) -> Bool {
  notation.spells_protocol(@protocol, c.protocol)
    and notation.spells_address(@source, c.source)
    and notation.spells_address(@destination, c.destination)
    and if c.protocol == tcp or c.protocol == udp {
      @source_port == c.source_port and @destination_port == c.destination_port
    } else {
      @source_port is none and @destination_port is none
    }
}

pub fn ConnectionJson.new(connection: Connection) -> ConnectionJson {
  claim result.stands_for(connection)

  shows_ports = has_ports(Span { first: connection.protocol, last: connection.protocol })
  ConnectionJson {
    protocol: notation.protocol_text(connection.protocol),
    source: notation.address_text(connection.source),
    source_port: if shows_ports { connection.source_port } else { none },
    destination: notation.address_text(connection.destination),
    destination_port: if shows_ports { connection.destination_port } else { none },
  }
}

pub data RuleJson { name: Name, action: Action, traffic: Flat<TrafficJson> }
pub RuleJson is Json

pub spec fn RuleJson.stands_for(self, rule: Rule) -> Bool {
  @name == rule.name and @action == rule.action and @traffic.value.stands_for(rule.traffic)
}

pub fn RuleJson.new(rule: Rule) -> RuleJson {
  claim result.stands_for(rule)

  RuleJson { name: rule.name, action: rule.action, traffic: Flat(TrafficJson(rule.traffic)) }
}

pub fn RuleJson.to_rule(self) -> Rule {
  claim @stands_for(result)

  Rule { name: @name, action: @action, traffic: @traffic.value.to_traffic() }
}

// A firewall's whole list, as it's registered and as it's downloaded.
pub data ListJson { name: Name, default_action: Action, rules: List<RuleJson> }
pub ListJson is Json

pub spec fn ListJson.stands_for(self, list: Policy) -> Bool {
  @default_action == list.default_action
    and @rules.size == list.rules.size
    and every i in 0..@rules.size { @rules[i].stands_for(list.rules[i]) }
}

pub fn ListJson.new(name: Name, list: Policy) -> ListJson {
  claim result.name == name and result.stands_for(list)

  ListJson {
    name,
    default_action: list.default_action,
    rules: list.rules.map(rule => RuleJson(rule)),
  }
}

pub fn ListJson.to_policy(self) -> Policy {
  claim if succeeds { @stands_for(result) and policy.is_well_formed(result.rules) }
  claim succeeds == (@rules.size <= max_rules and @rules.all_distinct(rule => rule.name))

  error.check(
    @rules.size <= max_rules,
    "A list has at most {max_rules} rules.",
    code: "too_many_rules",
  )
  names = Set.of(@rules.map(rule => rule.name))
  error.check(names.size == @rules.size, "Two rules have the same name.", code: "name_taken")
  Policy { rules: @rules.map(rule => rule.to_rule()), default_action: @default_action }
}

// A required or a forbidden connection.
pub data RoutedTrafficJson { name: Name, route: Route, traffic: Flat<TrafficJson> }
pub RoutedTrafficJson is Json

pub fn RoutedTrafficJson.to_routed(self) -> Routed {
  Routed { traffic: @traffic.value.to_traffic(), route: @route }
}

pub data HiddenJson { rule: Text, covered_by: List<Text> }
pub HiddenJson is Json

pub spec fn HiddenJson.stands_for(self, found: HiddenRule, list: Policy) -> Bool {
  @rule == list.rules.get(found.position)?.name
    and @covered_by.size == found.covered_by.size
    and (every position in found.covered_by {
      any name in @covered_by { name == list.rules.get(position)?.name }
    })
    and every name in @covered_by {
      any position in found.covered_by { name == list.rules.get(position)?.name }
    }
}

pub fn HiddenJson.new(found: HiddenRule, list: Policy) -> HiddenJson {
  claim result.stands_for(found, list)

  HiddenJson {
    rule: list.rules[found.position].name,
    covered_by: found.covered_by.sorted().map(position => list.rules[position].name),
  }
}

pub data BlockageJson {
  required_connection: Text,
  firewall: Text,
  rule: Text?,
  example: ConnectionJson,
}

pub BlockageJson is Json { writes_null = true }

pub spec fn BlockageJson.stands_for(self, blockage: Blockage) -> Bool {
  @required_connection == blockage.requirement
    and @firewall == blockage.firewall
    and @rule == blockage.rule
    and @example.stands_for(blockage.example)
}

pub fn BlockageJson.new(blockage: Blockage) -> BlockageJson {
  claim result.stands_for(blockage)

  BlockageJson {
    required_connection: blockage.requirement,
    firewall: blockage.firewall,
    rule: blockage.rule,
    example: ConnectionJson(blockage.example),
  }
}

// The usual form of an error, with the evidence added.
data BlockedError is Json { error: Text, message: Text, blocked: List<BlockageJson> }

pub fn refuse_as_blocked(blockages: [Blockage]) -> http.Response {
  blocked = blockages.map(blockage => BlockageJson(blockage))
  message = "A required connection wouldn't get through."
  http.json(409, json.encode(BlockedError { error: "blocked", message, blocked }))
}

pub data LeakJson {
  forbidden_connection: Text,
  temporary: Bool,
  after_installing: Text?,
  example: ConnectionJson,
  allowed_by: List<Allowance>,
}

pub LeakJson is Json { writes_null = true }

pub spec fn LeakJson.stands_for(self, leak: Leak) -> Bool {
  @forbidden_connection == leak.name
    and @temporary == leak.is_temporary
    and @after_installing == leak.after_installing
    and @example.stands_for(leak.passage.example)
    and @allowed_by == leak.passage.allowed_by
}

pub fn LeakJson.new(leak: Leak) -> LeakJson {
  claim result.stands_for(leak)

  LeakJson {
    forbidden_connection: leak.name,
    temporary: leak.is_temporary,
    after_installing: leak.after_installing,
    example: ConnectionJson(leak.passage.example),
    allowed_by: leak.passage.allowed_by,
  }
}

data LeaksError is Json { error: Text, message: Text, leaks: List<LeakJson> }

pub fn refuse_as_leaking(found: [Leak]) -> http.Response {
  leaks = found.map(leak => LeakJson(leak))
  message = "A forbidden connection would get through."
  http.json(409, json.encode(LeaksError { error: "leaks", message, leaks }))
}

pub fn unknown_firewall(field: Str) -> error.Error {
  error.with_field(error.new(422, "No firewall has that name.", code: "unknown_firewall"), field)
}

// For the routes that take a whole list or a whole batch.
pub const max_upload_bytes = 4 << 20

pub type PageSize = Int where 1 <= it <= 200

pub data Paging { from: Text = "", limit: PageSize = 100 }
pub Paging is http.Query

// For the reports, whose pages start at a position in a list.
pub data ReportPaging { from: Size = 0 }
pub ReportPaging is http.Query
