import server/scenarios
import ./scenes { administrator, owner, with_server }

test "only the owner invites, and a code works once" with scenarios {
  with_server(() => {
    code = scenes.invite(owner(), "ann").text_at("code")
    expect scenes.join("made-up", "ann password").status() == 403
    expect scenes.join(code, "ann password").status() == 204
    expect scenes.join(code, "a thief's password").status() == 403
    expect scenes.log_in("ann").post("/administrators", `{"name":"ann2"}`).status() == 403
  })
}

test "a disabled administrator is shut out" with scenarios {
  with_server(() => {
    invited = scenes.invite(owner(), "ann")
    _ = scenes.join(invited.text_at("code"), "ann password")
    (ann, path) = (scenes.log_in("ann"), "/administrators/{invited.text_at("id")}")
    expect administrator("bo").delete(path).status() == 403
    expect ann.get("/administrators").int_at("administrators.size") == 3

    expect owner().delete(path).status() == 204
    expect ann.get("/administrators").status() == 401
  })
}

test "a new password ends the old sessions" with scenarios {
  with_server(() => {
    ann = administrator("ann")
    changed = ann.post("/password", `{"old_password":"ann password","new_password":"another one"}`)
    expect ann.get("/administrators").status() == 401
    expect scenarios.as_user("ann").with_login(changed).get("/administrators").status() == 200
  })
}

test "an invitation lasts a week" with scenarios {
  with_server(() => {
    (prompt, late) =
      (scenes.invite(owner(), "ann").text_at("code"), scenes.invite(owner(), "bo").text_at("code"))
    scenarios.wait(7 * 24h - 1m)
    expect scenes.join(prompt, "ann password").status() == 204
    scenarios.wait(2m)
    expect scenes.join(late, "bo password").status() == 403
  })
}

test "inviting an administrator again doesn't hand over their account" with scenarios {
  with_server(() => {
    ann = administrator("ann")
    expect scenes.invite(owner(), each("ann", "Ann", "olga")).status() == 409
    expect ann.get("/administrators").int_at("administrators.size") == 2
  })
}

test "a disabled account doesn't come back by a login, its code or a new invitation"
    with scenarios {
  with_server(() => {
    invited = scenes.invite(owner(), "ann")
    has_joined = each(true, false)
    if has_joined {
      expect scenes.join(invited.text_at("code"), "ann password").status() == 204
    }

    expect owner().delete("/administrators/{invited.text_at("id")}").status() == 204

    expect scenes.join(invited.text_at("code"), "ann password").status() == 403
    expect scenes.invite(owner(), "ann").status() == 409
    login = scenarios.anonymous().post("/login", `{"name":"ann","password":"ann password"}`)
    expect login.status() == if has_joined { 403 } else { 401 }
  })
}

test "the owner can't disable the owner" with scenarios {
  with_server(() => {
    olga = owner()
    id = olga.get("/administrators").text_at("administrators.0.id")
    expect olga.delete("/administrators/{id}").text_at("error") == "own_account"
  })
}

test "logging out ends the session" with scenarios {
  with_server(() => {
    ann = administrator("ann")
    expect ann.post("/logout", "").status() == 204
    expect ann.get("/administrators").status() == 401
  })
}
