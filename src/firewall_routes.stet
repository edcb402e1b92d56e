// The routes for firewalls and their current lists.
import error
import json { Json }
import server/http { Created, Reply, Request, Response, SignedIn }
import server/verbs { Verbs }
import ./policy { Action, Name, Policy }
import ./state { database, Firewall }

pub fn add_routes(edit router: http.Router<Text>) { router.write("POST /firewalls", register) }

data FirewallJson is Json { name: Name, default_action: Action }

fn register(caller: SignedIn<Text>, request: Request, new: FirewallJson) -> Response {
  database.write(request, caller, (state, _) => {
    if state.firewalls.has(new.name) {
      fail error.conflict("A firewall has that name. Change its rules with a batch.", code: "taken")
    }

    state.firewalls.insert(new.name, Firewall {
      policy: Policy { rules: [], default_action: new.default_action },
    })

    Created(new).respond()
  })
}
