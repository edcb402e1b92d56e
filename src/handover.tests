import json { Json }
import server/scenarios { anonymous, Reply, start, TestClient }
import ./scenes { log_in, send_accept, upload_hl7, with_empty_firewalls }

data Listed is Json { id: Text, name: Text, is_owner: Bool }

fn listed(caller: TestClient) -> List<Listed> {
  json.decode<List<Listed>>(caller.get("/administrators").json_at("administrators"))
}

fn owners(caller: TestClient) -> List<Text> {
  listed(caller).filter(it => it.is_owner).map(it => it.name)
}

fn disable(caller: TestClient, name: Str) -> Reply {
  id = listed(caller).first_where(it => it.name == name)?.id else panic("nobody has that name")
  caller.delete("/administrators/{id}")
}

fn invite(caller: TestClient, name: Str) -> Reply {
  caller.post("/administrators", json.object().put("name", name).finish())
}

fn login_status(name: Str, password: Str) -> Int {
  body = json.object().put("name", name).put("password", password).finish()
  anonymous().post("/login", body).status()
}

fn restart_with(name: Str) {
  start(["OWNER_NAME={name}", "OWNER_PASSWORD={name} password"])
}

test "a replaced owner is an ordinary administrator, who can be disabled" with scenarios {
  with_empty_firewalls((olga, ann, bo) => {
    expect send_accept(bo, upload_hl7(ann)).status() == 200
    expect scenes.require_port(ann, "lab", 2575, ["ward", "core"]).status() == 201

    restart_with("pia")
    expect olga.get("/firewalls").status() == 200
    expect olga.delete("/required-connections/lab").status() == 403
    expect olga.delete("/firewalls/core").status() == 403
    expect invite(olga, "cy").status() == 403
    expect disable(olga, "ann").status() == 403
    expect owners(ann) == ["pia"]

    expect disable(log_in("pia"), "olga").status() == 204
    expect olga.get("/firewalls").status() == 401
    expect login_status("olga", "olga password") == 403
  })
}
