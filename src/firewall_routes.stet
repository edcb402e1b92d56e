// The routes for firewalls and their current lists.
import error
import json { Json }
import server/http { Created, Reply, Request, Response, SignedIn, Staff }
import server/verbs { Verbs }
import ./policy { Name }
import ./report { HiddenRulesJson }
import ./retirement
import ./state { database, Firewall }
import ./wire { ListJson, Paging, ReportPaging }

pub fn add_routes(edit router: http.Router<Text>) {
  router.read("GET /firewalls", list)
  router.read("GET /firewalls/:name", show)
  router.read("GET /firewalls/:name/hidden-rules", show_hidden)
  router.write("DELETE /firewalls/:name", remove)
  router.with(http.Options { max_body: wire.max_upload_bytes }, group => {
    group.write("POST /firewalls", register)
  })

  // Up to 2,000 forbidden connections are searched again, and unlike a batch, that can't be split.
  // So it may work for all five minutes. With a `time_limit`, `cpu` only limits each stretch in
  // which it computes without giving other requests a turn, and 60 s is the most that it can be.
  router.with(http.Options { cpu: 60s, time_limit: 5m }, group => {
    group.write("POST /firewalls/:name/retire", retire)
  })
}

data Summary { name: Text, rule_count: Int, last_batch: Text? }
Summary is Json { writes_null = true }

fn Summary.new(name: Str, firewall: Firewall) -> Summary {
  Summary { name, rule_count: firewall.policy.rules.size, last_batch: firewall.last_batch }
}

data Summaries { firewalls: List<Summary>, next: Text? }
Summaries is Json { writes_null = true }

fn list(_: SignedIn<Text>, request: Request, paging: Paging) -> Summaries {
  database.read(request, state => {
    page = state.firewalls.all().page(paging.from, paging.limit, (name, row) => Summary(name, row))
    Summaries { firewalls: page.items, next: page.next }
  })
}

fn show(_: SignedIn<Text>, request: Request, name: Name) -> ListJson {
  database.read(request, state => ListJson(name, error.found(state.firewalls.get(name)).policy))
}

fn show_hidden(
  _: SignedIn<Text>,
  request: Request,
  name: Name,
  paging: ReportPaging,
) -> HiddenRulesJson {
  current = error.found(database.state().firewalls.get(name)).policy
  request.compute(() => HiddenRulesJson(current, paging.from))
}

// Records the list that a firewall has today. From then on, only a batch can change it.
fn register(caller: SignedIn<Text>, request: Request, new: ListJson) -> Response {
  firewall = Firewall { policy: new.to_policy() }
  database.write(request, caller, (state, _) => {
    if state.firewalls.has(new.name) {
      fail error.conflict("A firewall has that name. Change its rules with a batch.", code: "taken")
    }

    state.firewalls.insert(new.name, firewall)
    Created(Summary(new.name, firewall)).respond()
  })
}

// Only the owner may, since registering it again would change its list without a batch.
fn remove(owner: Staff<Text>, request: Request, name: Name) -> Response {
  database.write(request, owner, (state, _) => {
    if not state.firewalls.has(name) { fail error.not_found() }
    if state.requirements.all().values().any(requirement => requirement.route.has(name)) {
      fail error.conflict("A required connection passes through it.", code: "on_route")
    }

    if state.forbidden.all().values().any(forbidden => forbidden.route.has(name)) {
      fail error.conflict("It's on a forbidden connection's route.", code: "on_route")
    }

    state.firewalls.remove(name)
    http.empty(204)
  })
}

fn retire(owner: Staff<Text>, request: Request, name: Name) -> Response {
  seen = database.state()
  survey = request.compute(() => retirement.make_survey(seen, name))
  database.write(request, owner, (state, _) => match retirement.retire(edit state, name, survey) {
    :retired(shortened) => http.json_of(200, shortened)
    :leaking(found) => wire.refuse_as_leaking(found)
  })
}
