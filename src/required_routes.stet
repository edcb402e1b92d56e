// The routes for required connections.
import error
import format { Flat }
import json { Json }
import server/http { Created, Reply, Request, Response, SignedIn, Staff }
import server/verbs { Verbs }
import ./checks
import ./policy { Name }
import ./routed { Routed }
import ./state { database, State }
import ./wire { Paging, RoutedTrafficJson, TrafficJson }

// Other writes wait while a batch is checked against all of them.
const max_requirements = 2_000

pub fn add_routes(edit router: http.Router<Text>) {
  router.read("GET /required-connections", list)
  router.write("POST /required-connections", add)
  router.write("DELETE /required-connections/:name", remove)
}

data Requirements { required_connections: List<RoutedTrafficJson>, next: Text? }
Requirements is Json { writes_null = true }

fn list(_: SignedIn<Text>, request: Request, paging: Paging) -> Requirements {
  database.read(request, state => {
    page = state.requirements.all().page(paging.from, paging.limit, (name, row) => {
      RoutedTrafficJson { name, route: row.route, traffic: Flat(TrafficJson(row.traffic)) }
    })

    Requirements { required_connections: page.items, next: page.next }
  })
}

fn add(caller: SignedIn<Text>, request: Request, new: RoutedTrafficJson) -> Response {
  requirement = Routed { traffic: new.traffic.value.to_traffic(), route: new.route }
  database.write(request, caller, (state, _) => {
    if state.requirements.has(new.name) {
      fail error.conflict("A required connection has that name.", code: "taken")
    }

    if state.requirements.size() >= max_requirements {
      fail error.conflict("There can be {max_requirements} at most.", code: "too_many")
    }

    if requirement.route.find_where(hop => not state.firewalls.has(hop)) is some(at) {
      fail wire.unknown_firewall("route[{at}]")
    }

    blockages = checks.route_blockages(state, new.name, requirement)
    if not blockages.is_empty() { return wire.refuse_as_blocked(blockages) }
    state.requirements.insert(new.name, requirement)
    Created(new).respond()
  })
}

// Only the owner may, or a batch's author could remove whatever stood in its way.
fn remove(owner: Staff<Text>, request: Request, name: Name) -> Response {
  database.write(request, owner, (state, _) => {
    if not state.requirements.has(name) { fail error.not_found() }
    state.requirements.remove(name)
    http.empty(204)
  })
}
