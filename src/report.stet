// What administrators are shown about a batch, or a list's hidden rules.
import json { Json }
import server/members { Members }
import ./batch { Batch, Effect, Rehearsal, Signature }
import ./changes { Change }
import ./checks { Review }
import ./hidden { HiddenRule }
import ./policy { Policy }
import ./required { Route }
import ./state { State }
import ./traffic { Connection }
import ./upload { EditJson }
import ./wire { BlockageJson, ConnectionJson, HiddenJson, TrafficJson }

// A page of changes ends once it has this many changes and exceptions together.
const page_size = 5_000

pub data BatchJson {
  id: Text,
  title: Text,
  status: Text,
  uploaded: SignatureJson,
  decided: SignatureJson?,
  effects: List<Effect>,
}

pub BatchJson is Json { writes_null = true }

pub fn BatchJson.new(id: Str, shown: Batch, people: Members) -> BatchJson {
  claim result.id == id and result.title == shown.title and result.effects == shown.effects
  claim result.uploaded.stands_for(shown.uploaded, people)
  claim match shown.status {
    :open => result.status == "open" and result.decided is none
    :accepted(signature) =>
      result.status == "accepted" and result.decided?.stands_for(signature, people) == true
    :rejected(signature) =>
      result.status == "rejected" and result.decided?.stands_for(signature, people) == true
  }

  (status, decided) = match shown.status {
    :open => ("open", none)
    :accepted(signature) => ("accepted", some(SignatureJson(signature, people)))
    :rejected(signature) => ("rejected", some(SignatureJson(signature, people)))
  }

  uploaded = SignatureJson(shown.uploaded, people)
  BatchJson { id, title: shown.title, status, uploaded, decided, effects: shown.effects }
}

pub data SignatureJson { by: Text, at: Moment }

spec fn SignatureJson.stands_for(self, signature: Signature, people: Members) -> Bool {
  @by == people.get(signature.by)?.name and @at == signature.at
}

fn SignatureJson.new(signature: Signature, people: Members) -> SignatureJson {
  signer = people.get(signature.by) else panic("accounts are disabled, and never removed")
  SignatureJson { by: signer.name, at: signature.at }
}

pub data RehearsalJson {
  edits: List<EditJson>,
  hidden_before: List<HiddenJson>,
  hidden_after: List<HiddenJson>,
  changes: List<ChangeJson>,
  next: Int?,
}

pub RehearsalJson is Json { writes_null = true }

spec fn lists_hidden(shown: [HiddenJson], hidden: [HiddenRule], list: Policy) -> Bool {
  shown.size == hidden.size and every i, found in hidden { shown[i].stands_for(found, list) }
}

// Each hidden rule can name thousands of others, so only a page's last may take it past its room.
spec fn fit_in(shown: [HiddenJson], room: Size) -> Bool {
  shown.is_empty() or shown[..shown.size - 1].sum(found => found.covered_by.size) <= room
}

// `from` is the position of the first change to show.
pub fn RehearsalJson.new(
  rehearsal: Rehearsal,
  from: Size,
  room: Size = page_size,
) -> RehearsalJson {
  // The pages have each change once, in order.
  claim if result.next is some(next) {
    next == from + result.changes.size
      and next < rehearsal.changes.size
      and (room == 0 or next > from)
  } else {
    result.changes.size == max(rehearsal.changes.size - from, 0)
  }

  claim if rehearsal.is_true() {
    every i, shown in result.changes { shown.stands_for(rehearsal.changes[from + i], rehearsal) }
  }

  claim lists_hidden(result.hidden_before, rehearsal.hidden_before, rehearsal.before)
  claim lists_hidden(result.hidden_after, rehearsal.hidden_after, rehearsal.after)
  claim fit_in(result.hidden_before, room) and fit_in(result.hidden_after, room)
  claim result.edits.size == rehearsal.edits.size
    and every i, step in rehearsal.edits { result.edits[i].stands_for(step) }

  var changes = List<ChangeJson>(), next = from, used = 0
  while next < rehearsal.changes.size and used < room {
    change = ChangeJson(rehearsal.changes[next], rehearsal)
    used += 1 + change.except.size
    changes.push(change)
    next += 1
  }

  RehearsalJson {
    edits: rehearsal.edits.map(step => EditJson(step)),
    hidden_before: rehearsal.hidden_before.map(found => HiddenJson(found, rehearsal.before)),
    hidden_after: rehearsal.hidden_after.map(found => HiddenJson(found, rehearsal.after)),
    changes,
    next: if next < rehearsal.changes.size { next } else { none },
  }
}

pub data HiddenRulesJson { hidden_rules: List<HiddenJson> }
pub HiddenRulesJson is Json

pub fn HiddenRulesJson.new(list: Policy, room: Size = page_size) -> HiddenRulesJson {
  claim fit_in(result.hidden_rules, room)

  HiddenRulesJson { hidden_rules: hidden.find(list).map(found => HiddenJson(found, list)) }
}

pub type Direction = opens | closes

// A rule is none where the firewall's default decides.
pub data ChangeJson {
  effect: Direction,
  rule_before: Text?,
  rule_after: Text?,
  traffic: TrafficJson,
  except: List<TrafficJson>,
  example: ConnectionJson,
}

pub ChangeJson is Json { writes_null = true }

spec fn ChangeJson.has(self, c: Connection) -> Bool {
  @traffic.has(c) and every exception in @except { not exception.has(c) }
}

// Its label and its rules are right for this connection.
spec fn ChangeJson.describes(self, c: Connection, before: Policy, after: Policy) -> Bool {
  (before.decide(c), after.decide(c)) == match @effect {
    :opens => (:deny, :allow)
    :closes => (:allow, :deny)
  }
    and @rule_before == before.deciding_name(c)
    and @rule_after == after.deciding_name(c)
}

spec fn ChangeJson.stands_for(self, change: Change, rehearsal: Rehearsal) -> Bool {
  @example.stands_for(change.example) and every c: Connection {
    @has(c) == change.affects(rehearsal.before, rehearsal.after, c)
      and (not @has(c) or @describes(c, rehearsal.before, rehearsal.after))
  }
}

fn ChangeJson.new(change: Change, rehearsal: Rehearsal) -> ChangeJson {
  claim if rehearsal.is_true() and rehearsal.changes.has(change) {
    result.stands_for(change, rehearsal)
  }

  region = change.region(rehearsal.before, rehearsal.after)
  ChangeJson {
    effect: if rehearsal.opens(change) { :opens } else { :closes },
    rule_before: rehearsal.before.name_at(change.position_before),
    rule_after: rehearsal.after.name_at(change.position_after),
    traffic: TrafficJson(region.traffic),
    except: region.exceptions.map(exception => TrafficJson(exception)),
    example: ConnectionJson(change.example),
  }
}

pub data ChecksJson {
  stale_firewalls: List<Text>,
  required_connections: List<CheckJson>,
  blocked: List<BlockageJson>,
}

pub ChecksJson is Json

pub data CheckJson { name: Text, route: Route, passes: Bool }

pub fn ChecksJson.new(review: Review, state: State) -> ChecksJson {
  claim result.stale_firewalls == review.stale_firewalls
  claim result.blocked.size == review.blockages.size
    and every i, blockage in review.blockages { result.blocked[i].stands_for(blockage) }

  // Every required connection is listed, and is said to pass just if all of it would get through.
  claim result.required_connections.map(shown => shown.name)
    == state.requirements.entries().map(entry => entry.0)
  claim if checks.are_exact(review.blockages, state, review.proposed) {
    every shown in result.required_connections {
      state.requirements.row(shown.name) is some(requirement)
        and shown.route == requirement.route
        and shown.passes == checks.would_pass(state, review.proposed, requirement)
    }
  }

  failing = Set.of(review.blockages.map(blockage => blockage.requirement))
  ChecksJson {
    stale_firewalls: review.stale_firewalls,
    required_connections: state.requirements.all().to_list().map(((name, requirement)) => {
      CheckJson { name, route: requirement.route, passes: not failing.has(name) }
    }),
    blocked: review.blockages.map(blockage => BlockageJson(blockage)),
  }
}
