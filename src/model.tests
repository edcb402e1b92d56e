// A slow and obvious firewall, written from the spec's words. It calls none of the program's code.
import ./policy { Policy }
import ./traffic { Connection, Traffic }

pub fn matches(given: Traffic, c: Connection) -> Bool {
  given.protocol.first <= c.protocol <= given.protocol.last
    and given.source.first <= c.source <= given.source.last
    and given.source_port.first <= c.source_port <= given.source_port.last
    and given.destination.first <= c.destination <= given.destination.last
    and given.destination_port.first <= c.destination_port <= given.destination_port.last
}

pub fn deciding_position(list: Policy, c: Connection) -> Int {
  for position, rule in list.rules {
    if matches(rule.traffic, c) { return position }
  }

  list.rules.size
}

pub fn allows(list: Policy, c: Connection) -> Bool {
  (list.rules.get(deciding_position(list, c))?.action else list.default_action) == :allow
}

pub fn deciding_name(list: Policy, c: Connection) -> Text? {
  list.rules.get(deciding_position(list, c))?.name
}
