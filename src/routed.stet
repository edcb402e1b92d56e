// The shape that required and forbidden connections share.
import server/store
import ./policy { Name, Policy }
import ./traffic { Connection, Traffic }

// The firewalls that a connection passes through.
pub type Route = List<Name> where 1 <= it.size <= 16

// If it's required, every firewall on the route has to allow all of the traffic. If it's forbidden,
// each connection in the traffic has to be denied by some firewall on the route.
pub data Routed { traffic: Traffic, route: Route }

// The saved connections of one kind, by name.
pub type RoutedTable = store.Table<Text, Routed>

// `list_of` gives each firewall's list. A firewall that isn't registered stops nothing.
pub spec fn Routed.is_shut(self, list_of: fn(Text) -> Policy?) -> Bool {
  every c: Connection {
    if @traffic.has(c) {
      any hop in @route { list_of(hop) is some(list) and list.decide(c) == :deny }
    }
  }
}
