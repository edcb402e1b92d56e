// A client that lost a reply may retry at any time, whatever its colleagues have done since.
import random
import server/scenarios { Reply, TestClient }
import ./scenes { administrator, owner, with_server }

data Write { caller: TestClient, method: Text, path: Text, body: Text = "" }

fn Write.send(self) -> Reply { @caller.call(@method, @path, @body) }

// Ann uploads, and Olga decides and removes. The write may be one that will be refused.
fn random_write(edit rng: random.Rng, ann: TestClient, olga: TestClient, batch: Str) -> Write {
  rule = "r{rng.below(3)}"
  (caller, method, path, body): (TestClient, Text, Text, Text) = match rng.below(16) {
    0 | 1 => (ann, "POST", "/firewalls", `{"name":"ward","default_action":"allow","rules":[]}`)
    2 => (olga, "DELETE", "/firewalls/ward", "")
    3 => (ann, "POST", "/required-connections", ping)
    4 => (olga, "DELETE", "/required-connections/ping", "")
    5 | 6 => (
      ann,
      "POST",
      "/batches",
      editing("\{\"op\":\"insert\",\"rule\":{scenes.rule("{rule} deny any any any")}}"),
    )
    7 => (ann, "POST", "/batches", editing(scenes.remove(rule)))
    8 => (olga, "POST", "/batches/{batch}/reject", "")
    9 | 10 => (ann, "POST", "/forbidden-connections", ping.replace("ward", "shut"))
    11 => (olga, "DELETE", "/forbidden-connections/ping", "")
    12 => (olga, "POST", "/firewalls/ward/retire", "")
    else => (olga, "POST", "/batches/{batch}/accept", "")
  }

  Write { caller: caller.with_header("idempotency-key", "k{rng.next()}"), method, path, body }
}

const ping = `{"name":"ping","route":["ward"],"protocol":"icmp","source":"any","destination":"any"}`

fn editing(step: Str) -> Text { "\{\"title\":\"Tidy\",\"edits\":\{\"ward\":[{step}]}}" }

fn listings(caller: TestClient) -> List<Text> {
  ["/firewalls", "/required-connections", "/forbidden-connections", "/batches"].map(
    path => caller.get(path).body
  )
}

test "a write that's retried later gets its first reply, and changes nothing" (seed: u32)
    with scenarios {
  set_time_limit(5m)
  with_server(() => {
    (ann, olga) = (administrator("ann"), owner())
    expect scenes.register(ann, "shut", []).status() == 201
    var rng = random.new(seed), done = List<(Write, Reply)>(), batch: Text = "none"
    for _ in 0..41 {
      write = random_write(edit rng, ann, olga, batch)
      reply = write.send()
      if reply.status() >= 400 { continue }
      if write.path == "/batches" { batch = reply.text_at("id") }
      done.push((write, reply))

      before = listings(ann)
      for (earlier, first) in done {
        again = earlier.send()
        expect (again.status(), again.body) == (first.status(), first.body)
      }

      expect listings(ann) == before
    }
  })
}
