import server/scenarios
import ./scenes { insert, owner, remove, require_port, send_accept, upload, with_hospital }

test "a second administrator accepts a batch, once" with scenarios {
  with_hospital((ann, bo) => {
    tidy = upload(ann, [("ward", remove("telnet"))])
    expect send_accept(ann, tidy).text_at("error") == "own_batch"
    expect ann.get("/firewalls/ward").contains("telnet")

    accepted = send_accept(bo, tidy)
    expect accepted.text_at("status") == "accepted" and accepted.text_at("decided.by") == "bo"
    expect not ann.get("/firewalls/ward").contains("telnet")
    expect send_accept(owner(), tidy).text_at("error") == "not_open"
    expect bo.post("/batches/{tidy.text_at("id")}/reject", "").text_at("error") == "not_open"
  })
}

test "a batch that cuts off one host at the last firewall commits nothing" with scenarios {
  with_hospital((ann, bo) => {
    lists = ann.get("/firewalls").body
    one_host = insert("quarantine deny any 10.1.255.255 any", before: "inbound")
    refused = send_accept(bo, upload(ann, [("ward", remove("telnet")), ("lab", one_host)]))
    expect refused.status() == 409 and refused.text_at("error") == "blocked"
    expect refused.text_at("blocked.0.example.source") == "10.1.255.255"
    expect ann.get("/firewalls").body == lists
  })
}

test "a connection that's required after the upload is protected too" with scenarios {
  with_hospital((ann, bo) => {
    tidy = upload(ann, [("ward", remove("telnet"))])
    expect require_port(bo, "console", 23).status() == 201
    expect send_accept(bo, tidy).text_at("blocked.0.required_connection") == "console"
    _ = owner().delete("/required-connections/console")
    expect send_accept(bo, tidy).status() == 200
  })
}

test "accepting a batch makes the others on its firewalls stale, and only those" with scenarios {
  with_hospital((ann, bo) => {
    same_firewall = upload(ann, [("ward", remove("old-results"))])
    elsewhere = upload(ann, [("lab", insert("ping allow icmp any any", before: "inbound"))])
    expect send_accept(bo, upload(ann, [("ward", remove("telnet"))])).status() == 200
    expect send_accept(bo, same_firewall).text_at("error") == "stale"
    expect send_accept(bo, elsewhere).status() == 200
  })
}

test "a rejected batch can't be accepted" with scenarios {
  with_hospital((ann, bo) => {
    tidy = upload(ann, [("ward", remove("telnet"))])
    expect ann.post("/batches/{tidy.text_at("id")}/reject", "").text_at("status") == "rejected"
    expect send_accept(bo, tidy).text_at("error") == "not_open"
  })
}

test "a batch can't be accepted once its author is disabled" with scenarios {
  with_hospital((ann, bo) => {
    tidy = upload(ann, [("ward", remove("telnet"))])
    login = scenarios.anonymous().post("/login", `{"name":"ann","password":"ann password"}`)
    expect owner().delete("/administrators/{login.text_at("id")}").status() == 204
    expect send_accept(bo, tidy).text_at("error") == "author_disabled"
  })
}
