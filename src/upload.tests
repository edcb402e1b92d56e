import server/scenarios
import ./guests { no_guests, with_whole_route }
import ./scenes {
  administrator, insert, move, refusal, register_hospital, remove, upload, upload_hl7,
  with_empty_firewalls, with_server,
}

test "an upload is rehearsed and kept, and changes no list" with scenarios {
  with_server(() => {
    ann = administrator("ann")
    register_hospital(ann)
    ward = ann.get("/firewalls/ward").body
    paging = insert("paging allow udp any 10.9.0.7 5060", before: "inbound")
    created = upload(ann, [("ward", remove("telnet")), ("lab", paging)])
    expect created.status() == 201 and created.text_at("uploaded.by") == "ann"
    expect created.json_at("effects.0") == `{"firewall":"ward","opened":0,"closed":1}`
    expect created.json_at("effects.1") == `{"firewall":"lab","opened":1,"closed":0}`

    newer = upload(ann, [("ward", remove("old-results"))])
    expect ann.get("/batches/{created.text_at("id")}").body == created.body
    expect ann.get("/batches").json_at("batches") == "[{newer.body},{created.body}]"
    expect ann.get("/firewalls/ward").body == ward
  })
}

test "a batch with a bad edit is refused whole, and the edit is named" with scenarios {
  with_server(() => {
    ann = administrator("ann")
    register_hospital(ann)
    bad = upload(ann, [("ward", "{remove("telnet")},{move("results", before: "telnet")}")])
    expect bad.status() == 422 and bad.text_at("error") == "unknown_place"
    expect bad.text_at("field") == "edits.ward[1]"

    expect upload(ann, [("typo", remove("telnet"))]).text_at("error") == "unknown_firewall"
    expect upload(ann, [("ward", remove("telnet")), ("ward", remove("results"))]).status() == 400
    expect upload(ann, []).status() == 400
    expect ann.get("/batches").int_at("batches.size") == 0
  })
}

test "a batch has at most 32 firewalls, and 4 MiB" with scenarios {
  with_server(() => {
    ann = administrator("ann")
    names = List.filled_by(33, i => "f{i}")
    for name in names { _ = scenes.register(ann, name, ["r allow tcp any any"]) }
    edits = names.map(name => (name[..], remove("r")))
    expect upload(ann, edits).text_at("field") == "edits"
    expect upload(ann, edits[..32]).int_at("effects.size") == 32

    body = `{"title":"Padded","edits":{"f0":[]}}`
    expect ann.post("/batches", body.pad_end(4 << 20)).status() == 201
    expect ann.post("/batches", body.pad_end((4 << 20) + 1)).status() == 413
  })
}

test "an order has to name each of the batch's firewalls exactly once" with scenarios {
  with_empty_firewalls((_, ann, _) => {
    orders: List<List<Str>> = [
      [],
      ["ward"],
      ["ward", "ward"],
      ["ward", "core", "core"],
      ["ward", "core", "edge"],
      ["ward", "Core"],
      ["ward", "not a name"],
    ]
    for order in orders {
      bad = upload_hl7(ann, order)
      expect bad.status() == 422 and bad.text_at("error") == "bad_order"
      expect bad.text_at("field") == "install_order"
    }

    expect ann.get("/batches").int_at("batches.size") == 0
  })
}

test "a batch's order is shown wherever its title is" with scenarios {
  with_empty_firewalls((_, ann, bo) => {
    created = upload_hl7(ann, ["ward", "core"])
    path = "/batches/{created.text_at("id")}"
    for shown in [created, bo.post("{path}/{each("accept", "reject")}", ""), bo.get(path)] {
      expect shown.json_at("install_order") == `["ward","core"]`
    }

    expect bo.get("/batches").json_at("batches.0.install_order") == `["ward","core"]`
  })
}

test "with no order given, it's by name in ASCII" with scenarios {
  with_empty_firewalls((_, ann, _) => {
    names: [Str] = ["b", "a_2", "a", "Z", "a-10"]
    for name in names { expect scenes.register(ann, name, []).status() == 201 }
    created = upload(ann, names.map(name => (name, scenes.append("ping allow icmp any any"))))
    expect created.json_at("install_order") == `["Z","a","a-10","a_2","b"]`
  })
}

test "a null order is no order, and a bad one is refused before an unknown firewall"
    with scenarios {
  with_whole_route(old_rules: [], core: [], (_, ann, _) => {
    block = scenes.append(no_guests)
    edits = "\{\"ward\":[{block}],\"core\":[{block}]}"
    created =
      ann.post("/batches", "\{\"title\":\"Block\",\"edits\":{edits},\"install_order\":null}")
    expect created.status() == 201 and created.json_at("install_order") == `["core","ward"]`

    expect refusal(upload(ann, [("typo", block)], ["ward"])) == (422, "bad_order")
    expect refusal(upload(ann, [("typo", block)], ["typo"])) == (422, "unknown_firewall")
  })
}
