// The routes for required and forbidden connections.
import error
import format { Flat }
import json { Json }
import server/http { Created, Reply, Request, Response, SignedIn, Staff }
import server/store
import server/verbs { Verbs }
import ./checks
import ./leaks
import ./policy { Name }
import ./routed { Route, RoutedTable }
import ./state { database, State }
import ./wire { Paging, RoutedTrafficJson, TrafficJson }

// Other writes wait while a batch is checked against all of them.
const max_of_each_kind = 2_000

pub fn add_routes(edit router: http.Router<Text>) {
  router.read("GET /required-connections", list_required)
  router.write("POST /required-connections", add_required)
  router.write("DELETE /required-connections/:name", remove_required)
  router.read("GET /forbidden-connections", list_forbidden)
  router.write("POST /forbidden-connections", add_forbidden)
  router.write("DELETE /forbidden-connections/:name", remove_forbidden)
}

data RequiredListing { required_connections: List<RoutedTrafficJson>, next: Text? }
RequiredListing is Json { writes_null = true }

fn list_required(_: SignedIn<Text>, request: Request, paging: Paging) -> RequiredListing {
  page = database.read(request, state => page_of(state.requirements, paging))
  RequiredListing { required_connections: page.items, next: page.next }
}

data ForbiddenListing { forbidden_connections: List<RoutedTrafficJson>, next: Text? }
ForbiddenListing is Json { writes_null = true }

fn list_forbidden(_: SignedIn<Text>, request: Request, paging: Paging) -> ForbiddenListing {
  page = database.read(request, state => page_of(state.forbidden, paging))
  ForbiddenListing { forbidden_connections: page.items, next: page.next }
}

fn page_of(saved: RoutedTable, paging: Paging) -> store.Page<RoutedTrafficJson> {
  saved.all().page(paging.from, paging.limit, (name, row) => {
    RoutedTrafficJson { name, route: row.route, traffic: Flat(TrafficJson(row.traffic)) }
  })
}

fn add_required(caller: SignedIn<Text>, request: Request, new: RoutedTrafficJson) -> Response {
  requirement = new.to_routed()
  database.write(request, caller, (state, _) => {
    check_room(state.requirements, new.name, if_taken: "A required connection has that name.")
    check_registered(state, requirement.route)
    blockages = checks.route_blockages(state, new.name, requirement)
    if not blockages.is_empty() { return wire.refuse_as_blocked(blockages) }

    state.requirements.insert(new.name, requirement)
    Created(new).respond()
  })
}

fn add_forbidden(caller: SignedIn<Text>, request: Request, new: RoutedTrafficJson) -> Response {
  forbidden = new.to_routed()
  database.write(request, caller, (state, _) => {
    check_room(state.forbidden, new.name, if_taken: "A forbidden connection has that name.")
    check_registered(state, forbidden.route)
    if leaks.on_current_lists(state, new.name, forbidden) is some(leak) {
      return wire.refuse_as_leaking([leak])
    }

    state.forbidden.insert(new.name, forbidden)
    Created(new).respond()
  })
}

// Fails unless the table can take one more connection, under this name.
fn check_room(saved: RoutedTable, name: Name, if_taken: error.Sentence) {
  if saved.has(name) { fail error.conflict(if_taken, code: "taken") }
  if saved.size() >= max_of_each_kind {
    fail error.conflict("There can be {max_of_each_kind} at most.", code: "too_many")
  }
}

fn check_registered(state: State, route: Route) {
  if route.find_where(hop => not state.firewalls.has(hop)) is some(at) {
    fail wire.unknown_firewall("route[{at}]")
  }
}

// Only the owner may remove either kind, or a batch's author could remove whatever stood in its
// way.
fn remove_required(owner: Staff<Text>, request: Request, name: Name) -> Response {
  database.write(request, owner, (state, _) => remove_from(edit state.requirements, name))
}

fn remove_forbidden(owner: Staff<Text>, request: Request, name: Name) -> Response {
  database.write(request, owner, (state, _) => remove_from(edit state.forbidden, name))
}

fn remove_from(edit saved: RoutedTable, name: Name) -> Response {
  if not saved.has(name) { fail error.not_found() }
  saved.remove(name)
  http.empty(204)
}
