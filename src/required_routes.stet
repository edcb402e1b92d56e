// The routes for required connections.
import error
import format { Flat }
import json { Json }
import server/http { Created, Reply, Request, Response, SignedIn, Staff }
import server/verbs { Verbs }
import ./policy { Name }
import ./required { Blockage, Requirement, Route }
import ./state { database, State }
import ./wire { Paging, TrafficJson }

// Other writes wait while a batch is checked against all of them.
const max_requirements = 2_000

pub fn add_routes(edit router: http.Router<Text>) {
  router.read("GET /required-connections", list)
  router.write("POST /required-connections", add)
  router.write("DELETE /required-connections/:name", remove)
}

data RequirementJson is Json { name: Name, route: Route, traffic: Flat<TrafficJson> }

data Requirements { required_connections: List<RequirementJson>, next: Text? }
Requirements is Json { writes_null = true }

fn list(_: SignedIn<Text>, request: Request, paging: Paging) -> Requirements {
  database.read(request, state => {
    page = state.requirements.all().page(paging.from, paging.limit, (name, row) => {
      RequirementJson { name, route: row.route, traffic: Flat(TrafficJson(row.traffic)) }
    })

    Requirements { required_connections: page.items, next: page.next }
  })
}

fn add(caller: SignedIn<Text>, request: Request, new: RequirementJson) -> Response {
  requirement = Requirement { traffic: new.traffic.value.to_traffic(), route: new.route }
  database.write(request, caller, (state, _) => {
    if state.requirements.has(new.name) {
      fail error.conflict("A required connection has that name.", code: "taken")
    }

    if state.requirements.size() >= max_requirements {
      fail error.conflict("There can be {max_requirements} at most.", code: "too_many")
    }

    if first_blockage(state, new.name, requirement) is some(blockage) {
      return wire.refuse_as_blocked([blockage])
    }

    state.requirements.insert(new.name, requirement)
    Created(new).respond()
  })
}

fn first_blockage(state: State, name: Str, requirement: Requirement) -> Blockage? {
  claim if succeeds and result is none { state.lets_through(requirement) }

  for at, hop in requirement.route {
    firewall = state.firewalls.get(hop) else fail wire.unknown_firewall("route[{at}]")
    if required.find_blocked(requirement.traffic, firewall.policy) is some(example) {
      return Blockage(name, hop, firewall.policy, example)
    }
  }

  none
}

// Only the owner may, or a batch's author could remove whatever stood in its way.
fn remove(owner: Staff<Text>, request: Request, name: Name) -> Response {
  database.write(request, owner, (state, _) => {
    if not state.requirements.has(name) { fail error.not_found() }
    state.requirements.remove(name)
    http.empty(204)
  })
}
