// What administrators are shown about a batch, or a list's hidden rules.
import json { Json }
import server/members { Members }
import ./batch { Batch, Effect, Rehearsal, Signature }
import ./changes { Change }
import ./checks { Review }
import ./forbidden { Leak }
import ./hidden { HiddenRule }
import ./policy { Policy }
import ./routed { Route }
import ./state { State }
import ./traffic { Connection }
import ./upload { EditJson }
import ./wire { BlockageJson, ConnectionJson, HiddenJson, LeakJson, TrafficJson }

// A page ends once it has this many changes, exceptions and covering rules together.
const page_size = 5_000

pub data BatchJson {
  id: Text,
  title: Text,
  install_order: List<Text>,
  status: Text,
  uploaded: SignatureJson,
  decided: SignatureJson?,
  effects: List<Effect>,
}

pub BatchJson is Json { writes_null = true }

pub fn BatchJson.new(id: Str, shown: Batch, people: Members) -> BatchJson {
  claim result.id == id and result.title == shown.title and result.effects == shown.effects
  claim result.install_order == shown.install_order()
  claim result.uploaded.stands_for(shown.uploaded, people)
  claim match shown.status {
    :open => result.status == "open" and result.decided is none
    :accepted(signature) =>
      result.status == "accepted" and result.decided?.stands_for(signature, people) == true
    :rejected(signature) =>
      result.status == "rejected" and result.decided?.stands_for(signature, people) == true
  }

  (status, decided) = match shown.status {
    :open => ("open", none)
    :accepted(signature) => ("accepted", some(SignatureJson(signature, people)))
    :rejected(signature) => ("rejected", some(SignatureJson(signature, people)))
  }

  uploaded = SignatureJson(shown.uploaded, people)
  BatchJson {
    id,
    title: shown.title,
    install_order: shown.install_order(),
    status,
    uploaded,
    decided,
    effects: shown.effects,
  }
}

pub data SignatureJson { by: Text, at: Moment }

spec fn SignatureJson.stands_for(self, signature: Signature, people: Members) -> Bool {
  @by == people.get(signature.by)?.name and @at == signature.at
}

fn SignatureJson.new(signature: Signature, people: Members) -> SignatureJson {
  signer = people.get(signature.by) else panic("accounts are disabled, and never removed")
  SignatureJson { by: signer.name, at: signature.at }
}

pub data RehearsalJson {
  edits: List<EditJson>,
  hidden_before: List<HiddenJson>,
  hidden_after: List<HiddenJson>,
  changes: List<ChangeJson>,
  next: Int?,
}

pub RehearsalJson is Json { writes_null = true }

// How many of a list's items are at the page's positions. The last page has all the rest.
spec fn count_on_page(size: Int, from: Int, next: Int?) -> Int {
  max(min(next else size, size) - from, 0)
}

spec fn lists_hidden(
  shown: [HiddenJson],
  hidden: [HiddenRule],
  list: Policy,
  from: Int,
  next: Int?,
) -> Bool {
  shown.size == count_on_page(hidden.size, from, next)
    and every i, entry in shown { entry.stands_for(hidden[from + i], list) }
}

spec fn name_count(shown: [HiddenJson]) -> Int { shown.sum(found => found.covered_by.size) }

// Each hidden rule can name thousands of others, so only a page's last may take it past its room.
spec fn fit_in(shown: [HiddenJson], room: Int) -> Bool {
  shown.is_empty() or name_count(shown[..shown.size - 1]) <= room
}

// A page has the same positions of the changes and of each list of hidden rules, starting at
// `from`. So if the first page has none of one of those, there are none.
pub fn RehearsalJson.new(
  rehearsal: Rehearsal,
  from: Size,
  room: Size = page_size,
) -> RehearsalJson {
  // The pages have each change and each hidden rule once, in order.
  claim if result.next is some(next) {
    (room == 0 or next > from)
      and (next < rehearsal.changes.size
        or next < rehearsal.hidden_before.size
        or next < rehearsal.hidden_after.size)
  }

  claim result.changes.size == count_on_page(rehearsal.changes.size, from, result.next)
  claim if rehearsal.is_true() {
    every i, shown in result.changes { shown.stands_for(rehearsal.changes[from + i], rehearsal) }
  }

  claim lists_hidden(
    result.hidden_before, rehearsal.hidden_before, rehearsal.before, from, result.next,
  )
  claim lists_hidden(
    result.hidden_after, rehearsal.hidden_after, rehearsal.after, from, result.next,
  )
  claim fit_in(result.hidden_before, room) and fit_in(result.hidden_after, room)
  claim result.edits.size == rehearsal.edits.size
    and every i, step in rehearsal.edits { result.edits[i].stands_for(step) }

  end = max(rehearsal.changes.size, max(rehearsal.hidden_before.size, rehearsal.hidden_after.size))
  var hidden_before = List<HiddenJson>(), hidden_after = List<HiddenJson>()
  var changes = List<ChangeJson>(), next = from, used = 0
  while next < end and used < room {
    invariant name_count(hidden_before) <= used and fit_in(hidden_before, room)
    invariant name_count(hidden_after) <= used and fit_in(hidden_after, room)

    if next < rehearsal.changes.size {
      change = ChangeJson(rehearsal.changes[next], rehearsal)
      used += 1 + change.except.size
      changes.push(change)
    }

    if rehearsal.hidden_before.get(next) is some(found) {
      used += found.covered_by.size
      hidden_before.push(HiddenJson(found, rehearsal.before))
    }

    if rehearsal.hidden_after.get(next) is some(found) {
      used += found.covered_by.size
      hidden_after.push(HiddenJson(found, rehearsal.after))
    }

    next += 1
  }

  RehearsalJson {
    edits: rehearsal.edits.map(step => EditJson(step)),
    hidden_before,
    hidden_after,
    changes,
    next: if next < end { next } else { none },
  }
}

pub data HiddenRulesJson { hidden_rules: List<HiddenJson>, next: Int? }
pub HiddenRulesJson is Json { writes_null = true }

// Nothing is saved about a current list, so a page searches just its own rules. They're the ones at
// the positions from `from` up to `next`.
pub fn HiddenRulesJson.new(list: Policy, from: Size, room: Size = page_size) -> HiddenRulesJson {
  claim if result.next is some(next) { next < list.rules.size and (room == 0 or next > from) }
  claim fit_in(result.hidden_rules, room)

  // It shows each of those rules that's hidden, and no other rule.
  claim every i in from..(result.next else list.rules.size) {
    hidden.is_in_use(list, i)
      or any shown in result.hidden_rules { shown.rule == list.rules[i].name }
  }

  claim every shown in result.hidden_rules {
    any found: HiddenRule {
      from <= found.position < (result.next else list.rules.size)
        and found.is_true_of(list)
        and shown.stands_for(found, list)
    }
  }

  matched = list.rule_traffic()
  var hidden_rules = List<HiddenJson>(), next = from, used = 0
  while next < list.rules.size and used < room {
    invariant name_count(hidden_rules) <= used and fit_in(hidden_rules, room)

    if hidden.find_at(list, matched, next) is some(found) {
      used += found.covered_by.size
      hidden_rules.push(HiddenJson(found, list))
    }

    next += 1
  }

  HiddenRulesJson { hidden_rules, next: if next < list.rules.size { next } else { none } }
}

pub type Direction = opens | closes

// A rule is none where the firewall's default decides.
pub data ChangeJson {
  effect: Direction,
  rule_before: Text?,
  rule_after: Text?,
  traffic: TrafficJson,
  except: List<TrafficJson>,
  example: ConnectionJson,
}

pub ChangeJson is Json { writes_null = true }

spec fn ChangeJson.has(self, c: Connection) -> Bool {
  @traffic.has(c) and every exception in @except { not exception.has(c) }
}

// Its label and its rules are right for this connection.
spec fn ChangeJson.describes(self, c: Connection, before: Policy, after: Policy) -> Bool {
  (before.decide(c), after.decide(c)) == match @effect {
    :opens => (:deny, :allow)
    :closes => (:allow, :deny)
  }
    and @rule_before == before.deciding_name(c)
    and @rule_after == after.deciding_name(c)
}

spec fn ChangeJson.stands_for(self, change: Change, rehearsal: Rehearsal) -> Bool {
  @example.stands_for(change.example) and every c: Connection {
    @has(c) == change.affects(rehearsal.before, rehearsal.after, c)
      and (not @has(c) or @describes(c, rehearsal.before, rehearsal.after))
  }
}

fn ChangeJson.new(change: Change, rehearsal: Rehearsal) -> ChangeJson {
  claim if rehearsal.is_true() and rehearsal.changes.has(change) {
    result.stands_for(change, rehearsal)
  }

  region = change.region(rehearsal.before, rehearsal.after)
  ChangeJson {
    effect: if rehearsal.opens(change) { :opens } else { :closes },
    rule_before: rehearsal.before.name_at(change.position_before),
    rule_after: rehearsal.after.name_at(change.position_after),
    traffic: TrafficJson(region.traffic),
    except: region.exceptions.map(exception => TrafficJson(exception)),
    example: ConnectionJson(change.example),
  }
}

pub data ChecksJson {
  stale_firewalls: List<Text>,
  required_connections: List<CheckJson>,
  blocked: List<BlockageJson>,
  leaks: List<LeakJson>,
}

pub ChecksJson is Json

pub data CheckJson { name: Text, route: Route, passes: Bool }

pub fn ChecksJson.new(review: Review, leaks: [Leak], state: State) -> ChecksJson {
  claim result.stale_firewalls == review.stale_firewalls
  claim result.blocked.size == review.blockages.size
    and every i, blockage in review.blockages { result.blocked[i].stands_for(blockage) }
  claim result.leaks.size == leaks.size
    and every i, leak in leaks { result.leaks[i].stands_for(leak) }

  // Every required connection is listed, and is said to pass just if all of it would get through.
  claim result.required_connections.map(shown => shown.name)
    == state.requirements.entries().map(entry => entry.0)
  claim if checks.are_exact(review.blockages, state, review.proposed) {
    every shown in result.required_connections {
      state.requirements.row(shown.name) is some(requirement)
        and shown.route == requirement.route
        and shown.passes == checks.would_pass(state, review.proposed, requirement)
    }
  }

  failing = Set.of(review.blockages.map(blockage => blockage.requirement))
  ChecksJson {
    stale_firewalls: review.stale_firewalls,
    required_connections: state.requirements.all().to_list().map(((name, requirement)) => {
      CheckJson { name, route: requirement.route, passes: not failing.has(name) }
    }),
    blocked: review.blockages.map(blockage => BlockageJson(blockage)),
    leaks: leaks.map(leak => LeakJson(leak)),
  }
}
