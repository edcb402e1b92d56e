// What administrators are shown about a batch.
import json { Json }
import server/members { Members }
import ./batch { Batch, Effect, Rehearsal, Signature }
import ./changes { Change }
import ./checks { Review }
import ./required { Route }
import ./state { State }
import ./upload { EditJson }
import ./wire { BlockageJson, ConnectionJson, HiddenJson, TrafficJson }

// A page of changes ends once it has this many changes and exceptions together.
const page_size = 5_000

pub data BatchJson {
  id: Text,
  title: Text,
  status: Text,
  uploaded: SignatureJson,
  decided: SignatureJson?,
  effects: List<Effect>,
}

pub BatchJson is Json { writes_null = true }

pub fn BatchJson.new(id: Str, shown: Batch, people: Members) -> BatchJson {
  (status, decided) = match shown.status {
    :open => ("open", none)
    :accepted(signature) => ("accepted", some(SignatureJson(signature, people)))
    :rejected(signature) => ("rejected", some(SignatureJson(signature, people)))
  }

  uploaded = SignatureJson(shown.uploaded, people)
  BatchJson { id, title: shown.title, status, uploaded, decided, effects: shown.effects }
}

pub data SignatureJson { by: Text, at: Moment }

fn SignatureJson.new(signature: Signature, people: Members) -> SignatureJson {
  signer = people.get(signature.by) else panic("accounts are disabled, and never removed")
  SignatureJson { by: signer.name, at: signature.at }
}

pub data RehearsalJson {
  edits: List<EditJson>,
  hidden_before: List<HiddenJson>,
  hidden_after: List<HiddenJson>,
  changes: List<ChangeJson>,
  next: Int?,
}

pub RehearsalJson is Json { writes_null = true }

// `from` is the position of the first change to show.
pub fn RehearsalJson.new(rehearsal: Rehearsal, from: Size, room: Int = page_size) -> RehearsalJson {
  var changes = List<ChangeJson>(), next = from, used = 0
  while next < rehearsal.changes.size and used < room {
    change = ChangeJson(rehearsal.changes[next], rehearsal)
    used += 1 + change.except.size
    changes.push(change)
    next += 1
  }

  RehearsalJson {
    edits: rehearsal.edits.map(step => EditJson(step)),
    hidden_before: rehearsal.hidden_before.map(found => HiddenJson(found, rehearsal.before)),
    hidden_after: rehearsal.hidden_after.map(found => HiddenJson(found, rehearsal.after)),
    changes,
    next: if next < rehearsal.changes.size { next } else { none },
  }
}

pub type Direction = opens | closes

// A rule is none where the firewall's default decides.
pub data ChangeJson {
  effect: Direction,
  rule_before: Text?,
  rule_after: Text?,
  traffic: TrafficJson,
  except: List<TrafficJson>,
  example: ConnectionJson,
}

pub ChangeJson is Json { writes_null = true }

fn ChangeJson.new(change: Change, rehearsal: Rehearsal) -> ChangeJson {
  region = change.region(rehearsal.before, rehearsal.after)
  ChangeJson {
    effect: if rehearsal.opens(change) { :opens } else { :closes },
    rule_before: rehearsal.before.name_at(change.position_before),
    rule_after: rehearsal.after.name_at(change.position_after),
    traffic: TrafficJson(region.traffic),
    except: region.exceptions.map(exception => TrafficJson(exception)),
    example: ConnectionJson(change.example),
  }
}

pub data ChecksJson {
  stale_firewalls: List<Text>,
  required_connections: List<CheckJson>,
  blocked: List<BlockageJson>,
}

pub ChecksJson is Json

pub data CheckJson { name: Text, route: Route, passes: Bool }

pub fn ChecksJson.new(review: Review, state: State) -> ChecksJson {
  failing = Set.of(review.blockages.map(blockage => blockage.requirement))
  ChecksJson {
    stale_firewalls: review.stale_firewalls,
    required_connections: state.requirements.all().to_list().map(((name, requirement)) => {
      CheckJson { name, route: requirement.route, passes: not failing.has(name) }
    }),
    blocked: review.blockages.map(blockage => BlockageJson(blockage)),
  }
}
