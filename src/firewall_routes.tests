import server/scenarios { anonymous, kill, start }
import ./scenes { owner, with_server }

test "a firewall is registered once, by an administrator, and survives a crash" with scenarios {
  with_server(() => {
    (olga, body) = (owner(), `{"name":"core","default_action":"deny"}`)
    expect anonymous().post("/firewalls", body).status() == 401
    expect olga.post("/firewalls", body).status() == 201

    kill()
    start([])
    expect olga.post("/firewalls", body).text_at("error") == "taken"
  })
}
