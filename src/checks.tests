import server/scenarios
import ./scenes { move, owner, register_hospital, remove, require_port, upload, with_server }

test "the checks name each firewall that would block a required connection" with scenarios {
  with_server(() => {
    olga = owner()
    register_hospital(olga)
    _ = require_port(olga, "console", 23, ["ward"])
    _ = require_port(olga, "lab-results", 2575)
    created =
      upload(olga, [("lab", remove("inbound")), ("ward", move("old-results", before: "results"))])
    shown = olga.get("/batches/{created.text_at("id")}/checks")
    expect shown.json_at("stale_firewalls") == "[]"

    // The lab's firewall would deny the console too, but isn't on its route.
    expect shown.json_at("required_connections.0.passes") == "true"
    expect shown.json_at("required_connections.1.passes") == "false"
    expect shown.int_at("blocked.size") == 2
    expect shown.text_at("blocked.0.required_connection") == "lab-results"
    expect shown.text_at("blocked.0.firewall") == "ward"
    expect shown.text_at("blocked.0.rule") == "old-results"
    expect shown.text_at("blocked.0.example.source") == "10.1.7.1"
    expect shown.text_at("blocked.1.firewall") == "lab"
  })
}

test "a batch is stale once its firewall is gone, or has another list" with scenarios {
  with_server(() => {
    olga = owner()
    register_hospital(olga)
    path = "/batches/{upload(olga, [("ward", remove("telnet"))]).text_at("id")}/checks"
    _ = olga.delete("/firewalls/ward")
    expect olga.get(path).json_at("stale_firewalls") == `["ward"]`
    _ = scenes.register(olga, "ward", ["telnet allow tcp any any 23"])
    expect olga.get(path).json_at("stale_firewalls") == `["ward"]`
  })
}
