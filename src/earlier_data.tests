// Data that an earlier version saved still gives that version's answers.
//
// The program at commit 9357fe3 wrote the files in test/earlier. An accepted batch has replaced the
// rules "low" in "core" and "high" in "old" with "no-guests" in "ward", which is installed last.
// Since then, three connections have been forbidden and one required, and a batch that inserts
// "no-guests" in "old" has been uploaded.
import server/scenarios
import ./main
import ./scenes { log_in }

const saved = embed "../test/earlier/store/"

// Each line has a path, and the status and the body that it got.
const answers: Str = embed "../test/earlier/answers.txt"

test "earlier data gives the same answers, and its open batch can be accepted" with scenarios {
  paths = saved.map(((name, _)) => "data/{name}")
  files = List.filled_by(saved.size, i => (paths[i][..], saved[i].1))

  // The real program's saved passwords don't work in a scene, so a new owner looks instead.
  settings: [Str] = ["OWNER_NAME=pia", "OWNER_PASSWORD=pia password"]
  scenarios.run(main.main, settings: settings, files: files, () => {
    pia = log_in("pia")
    for line in answers.lines() {
      (path, _) = line.cut(' ')
      reply = pia.get(path)
      expect "{path} {reply.status()} {reply.body}" == line
    }

    batches = pia.get("/batches")
    expect pia.post("/batches/{batches.text_at("batches.0.id")}/accept", "").status() == 200
    refused = pia.get("/batches/{batches.text_at("batches.1.id")}/lists")
    expect refused.status() == 409 and refused.text_at("error") == "superseded"
    expect refused.json_at("superseded") == `["old"]`
  })
}
