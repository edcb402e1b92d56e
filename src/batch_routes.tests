import server/scenarios
import ./scenes { insert, remove, send_accept, upload, with_hospital }

test "the lists can be downloaded once they're accepted, and until they're replaced"
    with scenarios {
  with_hospital((ann, bo) => {
    ping = insert("ping allow icmp any any", before: "inbound")
    tidy = upload(ann, [("lab", ping), ("ward", remove("telnet"))])
    path = "/batches/{tidy.text_at("id")}/lists"
    expect bo.get(path).text_at("error") == "not_accepted"

    _ = send_accept(bo, tidy)
    lists = bo.get(path)
    expect lists.header("content-disposition").starts_with("attachment")
    expect lists.text_at("firewalls.0.rules.0.name") == "ping"
    expect lists.json_at("firewalls.0") == bo.get("/firewalls/lab").body
    expect lists.json_at("firewalls.1") == bo.get("/firewalls/ward").body
    expect lists.json_at("superseded") == "[]" and not lists.contains("telnet")

    _ = send_accept(ann, upload(bo, [("lab", remove("ping"))]))
    later = bo.get(path)
    expect later.status() == 409 and not later.contains(`"firewalls"`)
    expect later.json_at("superseded") == `["lab"]`
  })
}

test "a rejected batch has nothing to download" with scenarios {
  with_hospital((ann, bo) => {
    id = upload(ann, [("ward", remove("results"))]).text_at("id")
    expect bo.post("/batches/{id}/reject", "").status() == 200
    expect bo.get("/batches/{id}/lists").text_at("error") == "not_accepted"
  })
}

test "a download has the default and every field that was sent" with scenarios {
  with_hospital((ann, bo) => {
    default_action = each("allow", "deny")
    _ = scenes.register(
      ann,
      "edge",
      ["ntp deny udp 10.1.0.0/16 10.9.0.5 123 1024-2047"],
      default_action,
    )
    pager = insert("pager allow tcp 10.2.0.9-10.2.1.2 10.8.0.0/24 444-445 7000", before: "ntp")
    tidy = upload(ann, [("edge", pager)])
    expect send_accept(bo, tidy).status() == 200

    lists = bo.get("/batches/{tidy.text_at("id")}/lists")
    expect lists.text_at("firewalls.0.default_action") == default_action
    expect lists.json_at("firewalls.0.rules")
      == `[{"name":"pager","action":"allow","protocol":"tcp","source":"10.2.0.9-10.2.1.2",`
        + `"source_port":"7000","destination":"10.8.0.0/24","destination_port":"444-445"},`
        + `{"name":"ntp","action":"deny","protocol":"udp","source":"10.1.0.0/16",`
        + `"source_port":"1024-2047","destination":"10.9.0.5","destination_port":"123"}]`
  })
}

test "the pages of each listing have every row once" with scenarios {
  with_hospital((ann, _) => {
    _ = scenes.require_port(ann, "console", 23)
    for _ in 0..2 { _ = upload(ann, [("ward", remove("telnet"))]) }
    (path, field) = each(
      ("/batches", "batches"),
      ("/firewalls", "firewalls"),
      ("/required-connections", "required_connections"),
    )
    first = ann.get("{path}?limit=1")
    second = ann.get("{path}?limit=1&from={first.text_at("next").percent_encode()}")
    expect ann.get(path).json_at(field)
      == "[{first.json_at("{field}.0")},{second.json_at("{field}.0")}]"
    expect first.int_at("{field}.size") == 1 and second.json_at("next") == "null"
  })
}

test "an upload that's retried after it was accepted gets its first reply" with scenarios {
  with_hospital((ann, bo) => {
    retrying = ann.with_header("idempotency-key", "k")
    tidy = upload(retrying, [("ward", remove("telnet"))])
    expect send_accept(bo, tidy).status() == 200
    expect upload(retrying, [("ward", remove("telnet"))]).body == tidy.body
  })
}
