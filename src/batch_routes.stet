// The routes that take a batch from its upload to its download.
import error
import json { Json }
import tasks
import server/http { Created, Reply, Request, Response, SignedIn }
import server/verbs { Verbs }
import ./acceptance_leaks
import ./batch { Signature }
import ./checks
import ./decision
import ./download
import ./policy { Name }
import ./report { BatchJson, ChecksJson, RehearsalJson }
import ./state { database }
import ./upload { Rehearsed, Upload }
import ./wire { Paging, ReportPaging }

pub fn add_routes(edit router: http.Router<Text>) {
  router.read("GET /batches", list)
  router.read("GET /batches/:id", show)
  router.read("GET /batches/:id/firewalls/:name", show_rehearsal)
  router.read("GET /batches/:id/checks", show_checks)
  router.read("GET /batches/:id/lists", send_lists)
  router.with(http.Options { max_body: wire.max_upload_bytes, time_limit: 5m }, group => {
    group.write("POST /batches", create)
  })

  // Checking the largest batch against the most required connections takes a second or two.
  router.with(http.Options { cpu: 10s }, group => group.write("POST /batches/:id/accept", accept))
  router.write("POST /batches/:id/reject", reject)
}

// The rehearsal comes before the write, so that it holds up nobody else. If a list changes
// meanwhile, the batch is stale, just as if that had happened a moment later.
fn create(caller: SignedIn<Text>, request: Request, new: Upload) -> Response {
  rehearsed = rehearse_within_limits(request, new) catch refusal {
    // This may be a retry of an upload that suited the lists then. The write gives that its first
    // reply.
    return database.write(request, caller, (_, _) => fail refusal)
  }

  database.write(request, caller, (state, tx) => {
    id = tx.new_id()
    created = rehearsed.save(edit state, id, new.title, Signature { by: tx.user_id, at: tx.now })
    Created(BatchJson(id, created, tx.members)).respond()
  })
}

// Thousands of rules that all cross each other can make millions of changes. Such a batch is
// refused, and never saved with part of its findings.
fn rehearse_within_limits(request: Request, new: Upload) -> Rehearsed {
  limits = tasks.Limits { cpu: :total(2m), memory: 128 << 20 }
  tasks.isolated(
    limits,
    () => database.read(request, state => new.rehearse(state)),
  ) catch tasks.StopReport(stop) {
    fail match stop.reason {
      :cpu | :memory if not stop.out_of_shared_memory =>
        error.new(422, "Rehearsing this takes too much time or memory.", code: "too_complex")
      :panic => error.other("the rehearsal panicked")
      else => error.unavailable("the rehearsal was stopped")
    }
  }
}

data Batches { batches: List<BatchJson>, next: Text? }
Batches is Json { writes_null = true }

// The newest come first.
fn list(_: SignedIn<Text>, request: Request, paging: Paging) -> Batches {
  page = database.read(request, state => {
    state.batches.all().reversed().page(paging.from, paging.limit, (id, row) => (id, row))
  })

  people = database.members()
  Batches { batches: page.items.map(((id, row)) => BatchJson(id, row, people)), next: page.next }
}

fn show(_: SignedIn<Text>, id: Str) -> BatchJson {
  BatchJson(id, error.found(database.state().batches.get(id)), database.members())
}

fn show_rehearsal(
  _: SignedIn<Text>,
  request: Request,
  id: Str,
  name: Name,
  paging: ReportPaging,
) -> RehearsalJson {
  database.read(request, state => {
    RehearsalJson(error.found(state.rehearsals.get((id, name))), paging.from)
  })
}

// These aren't saved with the rehearsal, since a connection may be required or forbidden later.
fn show_checks(_: SignedIn<Text>, request: Request, id: Str) -> ChecksJson {
  database.read(request, state => {
    order = decision.open_batch(state, id).install_order()
    review = checks.review(state, id)
    ChecksJson(review, acceptance_leaks.find(state, id, review.proposed, order), state)
  })
}

fn accept(caller: SignedIn<Text>, request: Request, id: Str) -> Response {
  database.write(request, caller, (state, tx) => match decision.accept(edit state, tx, id) {
    :committed(accepted) => http.json_of(200, BatchJson(id, accepted, tx.members))
    :blocked(blockages) => wire.refuse_as_blocked(blockages)
    :leaking(found) => wire.refuse_as_leaking(found)
  })
}

fn reject(caller: SignedIn<Text>, request: Request, id: Str) -> Response {
  database.write(request, caller, (state, tx) => {
    http.json_of(200, BatchJson(id, decision.reject(edit state, tx, id), tx.members))
  })
}

fn send_lists(_: SignedIn<Text>, request: Request, id: Str) -> Response {
  database.read(request, state => download.prepare(state, id).to_response())
}
