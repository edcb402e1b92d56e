import json { Json }
import random
import server/saved_state_disk
import server/scenarios { anonymous, Reply, start, TestClient }
import ./main
import ./scenes { invite, log_in, send_accept, upload_hl7, with_empty_firewalls }

data Listed is Json { id: Text, name: Text }
data Standing is Json { name: Text, is_owner: Bool }

fn listed(caller: TestClient) -> List<Listed> {
  json.decode<List<Listed>>(caller.get("/administrators").json_at("administrators"))
}

fn owners(caller: TestClient) -> List<Text> {
  everyone = json.decode<List<Standing>>(caller.get("/administrators").json_at("administrators"))
  everyone.filter(it => it.is_owner).map(it => it.name)
}

fn disable(caller: TestClient, name: Str) -> Reply {
  id = listed(caller).first_where(it => it.name == name)?.id else panic("nobody has that name")
  caller.delete("/administrators/{id}")
}

fn login_status(name: Str, password: Str) -> Int {
  body = json.object().put("name", name).put("password", password).finish()
  anonymous().post("/login", body).status()
}

fn restart_with(name: Str) {
  start(["OWNER_NAME={name}", "OWNER_PASSWORD={name} password"])
}

test "a replaced owner is an ordinary administrator, who can be disabled" with scenarios {
  with_empty_firewalls((olga, ann, bo) => {
    expect send_accept(bo, upload_hl7(ann)).status() == 200
    expect scenes.require_port(ann, "lab", 2575, ["ward", "core"]).status() == 201

    restart_with("pia")
    expect olga.get("/firewalls").status() == 200
    expect olga.delete("/required-connections/lab").status() == 403
    expect olga.delete("/firewalls/core").status() == 403
    expect invite(olga, "cy").status() == 403
    expect disable(olga, "ann").status() == 403
    expect owners(ann) == ["pia"]

    expect disable(log_in("pia"), "olga").status() == 204
    expect olga.get("/firewalls").status() == 401
    expect login_status("olga", "olga password") == 403
  })
}

test "a used or bad name, no name or a bad password hands nothing over" with scenarios {
  with_empty_firewalls((olga, ann, _) => {
    restart_with("pia")
    pia = log_in("pia")
    attempts: [(Str, Str)] = [
      ("olga", "a new password"),
      ("ann", "a new password"),
      ("", "a new password"),
      ("zed", ""),
      ("no/slashes", "a new password"),
    ]
    for round, (name, password) in attempts {
      start(["OWNER_NAME={name}", "OWNER_PASSWORD={password}"])
      expect owners(ann) == ["pia"]
      expect [olga, ann, pia].map(it => invite(it, "new{round}").status()) == [403, 403, 201]
    }

    expect login_status("olga", "olga password") == 200
    expect login_status("olga", "a new password") == 401
    expect login_status("ann", "a new password") == 401
    expect not listed(ann).any(it => it.name == "zed")
  })
}

test "a former owner's batch is still theirs" with scenarios {
  with_empty_firewalls((olga, ann, _) => {
    uploaded = upload_hl7(olga)
    restart_with("pia")
    restart_with("quinn")
    expect owners(ann) == ["quinn"]
    own_account = disable(log_in("quinn"), "quinn")
    expect own_account.status() == 409 and own_account.text_at("error") == "own_account"

    own_batch = send_accept(olga, uploaded)
    expect own_batch.status() == 403 and own_batch.text_at("error") == "own_batch"
    accepted = send_accept(log_in("pia"), uploaded)
    expect accepted.status() == 200
    expect accepted.text_at("uploaded.by") == "olga" and accepted.text_at("decided.by") == "pia"
  })
}

test "an invitation outlasts the owner who made it" with scenarios {
  scenes.with_server(() => {
    code = invite(scenes.owner(), "ann").text_at("code")
    restart_with("pia")
    if each(true, false) { expect disable(log_in("pia"), "olga").status() == 204 }

    restart_with("ann")
    expect login_status("ann", "ann password") == 401
    expect scenes.join(code, "ann password").status() == 204
    expect owners(log_in("ann")) == ["pia"]
  })
}

// Earlier versions added an owner, and left the others as they were.
fn start_as_earlier_version(_program: Str) -> u8 {
  {
    with saved_state.Store = saved_state_disk.open(database) {
      members.add_admin_from_env("OWNER_NAME", "OWNER_PASSWORD", database, role: owner_role)
    }
  } catch _ {
    return 1
  }

  0
}

fn with_earlier_owners(names: [Str], scene: fn()) {
  scenarios.run(main.main, autostart: false, other_programs: start_as_earlier_version, () => {
    for name in names {
      variables = "DATA=data OWNER_NAME={name} OWNER_PASSWORD='{name} password'"
      expect scenarios.run_command(variables, program: "earlier").exit_code == 0
    }

    scene()
  })
}

test "of several owners in earlier data, the last one added is the owner" with scenarios {
  with_earlier_owners(["olga", "pia"], () => {
    restart_with(each("olga", "pia", ""))
    pia = log_in("pia")
    expect owners(pia) == ["pia"]
    expect disable(pia, "olga").status() == 204
  })
}

test "whatever fails, earlier data with several owners is left with one" with scenarios {
  set_time_limit(5m)
  with_earlier_owners(["olga", "quinn", "pia"], () => {
    (name, owner): (Str, Text) = each(("olga", "pia"), ("zed", "zed"))
    simulate(() => restart_with(name))
    expect scenarios.becomes_true(1m, () => anonymous().get("/healthz").end is :status(200))
    expect owners(log_in("olga")) == [owner]
  })
}

// A plain model of who has an account, and which of them is the owner.
type Account = invited(code: Text) | active(TestClient) | disabled(TestClient)
type Team { owner: Text, accounts: Map<Text, Account> }

fn Team.owners_client(self) -> TestClient {
  :active(client) = @accounts[@owner] else panic("the owner can't sign in")
  client
}

fn Team.restart(edit self, edit rng: random.Rng, name: Str) {
  if rng.below(2) == 0 { scenarios.power_loss() }
  match rng.below(6) {
    0 => start(["OWNER_NAME=", "OWNER_PASSWORD={name} password"])
    1 => start(["OWNER_NAME={name}", "OWNER_PASSWORD={["", "short", "password"][rng.below(3)]}"])
    else => if @accounts.has(name) {
      restart_with(if rng.below(2) == 0 { name } else { name.upper_ascii() })
    } else {
      restart_with(name)
      @accounts[name] = :active(log_in(name))
      @owner = name
    }
  }
}

// Invites someone, or has them join, or disables them, whichever comes next.
fn Team.advance(edit self, name: Str) {
  @accounts[name] = match @accounts.get(name) {
    none => :invited(invite(@owners_client(), name).text_at("code"))
    some(:invited(code)) => {
      expect scenes.join(code, "{name} password").status() == 204
      :active(log_in(name))
    }
    some(:active(client)) if name != @owner => {
      expect login_status(name, "{name} password") == 200
      expect disable(@owners_client(), name).status() == 204
      :disabled(client)
    }
    else => return
  }
}

// These calls change nothing, since the name is taken, and there's nothing to remove.
fn Team.expect_rights(self) {
  for name, account in @accounts {
    (client, refusal): (TestClient, Int?) = match account {
      :invited(_) => continue
      :active(signed_in) => (signed_in, if name == @owner { none } else { 403 })
      :disabled(shut_out) => (shut_out, 401)
    }

    expect invite(client, @owner).status() == (refusal else 409)
    for path in ["/administrators", "/firewalls", "/required-connections"] {
      expect client.delete("{path}/missing").status() == (refusal else 404)
    }
  }
}

test "through any history of starts, only the latest owner has the owner's rights" (seed: u32)
    with scenarios {
  set_time_limit(5m)
  scenes.with_server(() => {
    var rng = random.new(seed), team = Team { owner: "olga", accounts: Map() }
    team.accounts["olga"] = :active(log_in("olga"))
    for _ in 0..16 {
      name = ["olga", "pia", "quinn", "ann", "zed@example.com"][rng.below(5)]
      match rng.below(8) {
        0 => scenarios.move_clock(-1h)
        1..=4 => team.restart(edit rng, name)
        else => team.advance(name)
      }

      team.expect_rights()
    }

    expect owners(team.owners_client()) == [team.owner]
    expect listed(team.owners_client()).map(it => it.name).sorted() == team.accounts.keys().sorted()
  })
}

test "whatever fails during a handover, the next start has exactly one owner" with scenarios {
  set_time_limit(5m)
  scenes.with_server(() => {
    olga = log_in("olga")
    simulate(() => restart_with("pia"))

    expect invite(olga, "ann").status() == 403
    expect invite(log_in("pia"), "ann").status() == 201
    expect owners(olga) == ["pia"]
  })
}
