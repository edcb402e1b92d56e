// The routes for forbidden connections.
import error
import format { Flat }
import json { Json }
import server/http { Created, Reply, Request, Response, SignedIn, Staff }
import server/verbs { Verbs }
import ./leaks
import ./policy { Name }
import ./routed { Routed }
import ./state { database }
import ./wire { Paging, RoutedTrafficJson, TrafficJson }

// Other writes wait while a batch is checked against all of them.
const max_forbidden = 2_000

pub fn add_routes(edit router: http.Router<Text>) {
  router.read("GET /forbidden-connections", list)
  router.write("POST /forbidden-connections", add)
  router.write("DELETE /forbidden-connections/:name", remove)
}

data Listing { forbidden_connections: List<RoutedTrafficJson>, next: Text? }
Listing is Json { writes_null = true }

fn list(_: SignedIn<Text>, request: Request, paging: Paging) -> Listing {
  database.read(request, state => {
    page = state.forbidden.all().page(paging.from, paging.limit, (name, row) => {
      RoutedTrafficJson { name, route: row.route, traffic: Flat(TrafficJson(row.traffic)) }
    })

    Listing { forbidden_connections: page.items, next: page.next }
  })
}

fn add(caller: SignedIn<Text>, request: Request, new: RoutedTrafficJson) -> Response {
  forbidden = Routed { traffic: new.traffic.value.to_traffic(), route: new.route }
  database.write(request, caller, (state, _) => {
    if state.forbidden.has(new.name) {
      fail error.conflict("A forbidden connection has that name.", code: "taken")
    }

    if state.forbidden.size() >= max_forbidden {
      fail error.conflict("There can be {max_forbidden} at most.", code: "too_many")
    }

    if forbidden.route.find_where(hop => not state.firewalls.has(hop)) is some(at) {
      fail wire.unknown_firewall("route[{at}]")
    }

    if leaks.on_current_lists(state, new.name, forbidden) is some(leak) {
      return wire.refuse_as_leaking([leak])
    }

    state.forbidden.insert(new.name, forbidden)
    Created(new).respond()
  })
}

// Only the owner may, or a batch's author could remove whatever stood in its way.
fn remove(owner: Staff<Text>, request: Request, name: Name) -> Response {
  database.write(request, owner, (state, _) => {
    if not state.forbidden.has(name) { fail error.not_found() }
    state.forbidden.remove(name)
    http.empty(204)
  })
}
