import server/scenarios
import ./scenes { administrator, owner, with_server }

test "only the owner invites, and a code works once" with scenarios {
  with_server(() => {
    code = scenes.invite("ann").text_at("code")
    expect scenes.join("made-up", "ann password").status() == 403
    expect scenes.join(code, "ann password").status() == 204
    expect scenes.join(code, "a thief's password").status() == 403
    expect scenes.log_in("ann").post("/administrators", `{"name":"ann2"}`).status() == 403
  })
}

test "a disabled administrator is shut out" with scenarios {
  with_server(() => {
    invited = scenes.invite("ann")
    _ = scenes.join(invited.text_at("code"), "ann password")
    (ann, path) = (scenes.log_in("ann"), "/administrators/{invited.text_at("id")}")
    expect administrator("bo").delete(path).status() == 403
    expect ann.get("/administrators").int_at("administrators.size") == 3

    expect owner().delete(path).status() == 204
    expect ann.get("/administrators").status() == 401
  })
}

test "a new password ends the old sessions" with scenarios {
  with_server(() => {
    ann = administrator("ann")
    changed = ann.post("/password", `{"old_password":"ann password","new_password":"another one"}`)
    expect ann.get("/administrators").status() == 401
    expect scenarios.as_user("ann").with_login(changed).get("/administrators").status() == 200
  })
}
