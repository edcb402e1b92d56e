import server/scenarios
import ./scenes { remove, send_accept, upload, with_hospital }

test "the pages of each listing have every row once" with scenarios {
  with_hospital((ann, _) => {
    _ = scenes.require_port(ann, "console", 23)
    for _ in 0..2 { _ = upload(ann, [("ward", remove("telnet"))]) }
    (path, field) = each(
      ("/batches", "batches"),
      ("/firewalls", "firewalls"),
      ("/required-connections", "required_connections"),
    )
    first = ann.get("{path}?limit=1")
    second = ann.get("{path}?limit=1&from={first.text_at("next").percent_encode()}")
    expect ann.get(path).json_at(field)
      == "[{first.json_at("{field}.0")},{second.json_at("{field}.0")}]"
    expect first.int_at("{field}.size") == 1 and second.json_at("next") == "null"
  })
}

test "an upload that's retried after it was accepted gets its first reply" with scenarios {
  with_hospital((ann, bo) => {
    retrying = ann.with_header("idempotency-key", "k")
    tidy = upload(retrying, [("ward", remove("telnet"))])
    expect send_accept(bo, tidy).status() == 200
    expect upload(retrying, [("ward", remove("telnet"))]).body == tidy.body
  })
}
