// A batch of edits, and what rehearsing it found.
import ./changes { Change }
import ./edits { Edit }
import ./hidden { HiddenRule }
import ./policy { is_well_formed, Name, Policy }
import ./traffic { Connection }

pub type Title = Text where 1 <= it.char_count() <= 200

// Who did something, by their member id, and when.
pub data Signature { by: Text, at: Moment }

pub type Status = open | accepted(Signature) | rejected(Signature)

pub data Batch {
  title: Title,
  uploaded: Signature,
  effects: List<Effect>,
  status: Status = :open,
  chosen_order: List<Text>? = none,
}

// Its firewalls, in the order that they're installed. That's by name, unless its author chose one.
pub fn Batch.install_order(self) -> List<Text> {
  claim if @chosen_order is some(order) { result == order } else { result.is_sorted() }
  claim if @chosen_order is none {
    result.all_distinct(name => name) == @effects.all_distinct(effect => effect.firewall)
      and every name: Text {
        result.has(name) == any effect in @effects { effect.firewall == name }
      }
  }

  @chosen_order else @effects.map<Text>(effect => effect.firewall).sorted()
}

// Its order names each of its firewalls exactly once.
pub spec fn Batch.is_well_ordered(self) -> Bool {
  @install_order().all_distinct(name => name) and every name: Text {
    @install_order().has(name) == any effect in @effects { effect.firewall == name }
  }
}

// How many changes open and close traffic at one of the batch's firewalls.
pub data Effect { firewall: Name, opened: Int, closed: Int }

// What a batch does to one firewall. It has its own copy of the list that it began from, so that it
// stays true whatever happens to the firewall later.
pub data Rehearsal {
  edits: List<Edit>,
  before: Policy,
  after: Policy,
  changes: List<Change>,
  hidden_before: List<HiddenRule>,
  hidden_after: List<HiddenRule>,
}

// `after` is what the edits make of `before`.
spec fn Rehearsal.follows_edits(self) -> Bool {
  edits.all_suit(@edits, @before.rules)
    and @after.rules == edits.all_applied(@edits, @before.rules)
    and @after.default_action == @before.default_action
    and is_well_formed(@after.rules)
}

// The findings are exact for the two lists. Edits only have a meaning if the list is well formed,
// as every stored one is.
pub spec fn Rehearsal.is_true(self) -> Bool {
  (not is_well_formed(@before.rules) or @follows_edits())
    and changes.have_real_examples(@changes, @before, @after)
    and changes.are_exact(@changes, @before, @after)
    and changes.are_separate(@changes, @before, @after)
    and hidden.are_exact(@hidden_before, @before)
    and hidden.are_exact(@hidden_after, @after)
}

pub data BadEdit { position: Size, reason: edits.EditError }

pub fn rehearse(before: Policy, steps: [Edit]) -> Rehearsal {
  claim if succeeds {
    result.before == before and result.edits == steps and result.is_true()
  }

  claim if is_well_formed(before.rules) { succeeds == edits.all_suit(steps, before.rules) }

  // A refusal names the first edit that can't be followed.
  claim if is_well_formed(before.rules) and fails BadEdit(bad) {
    bad.position < steps.size
      and edits.all_suit(steps[..bad.position], before.rules)
      and not edits.all_suit(steps[..bad.position + 1], before.rules)
  }

  var after = copy before
  for position, step in steps {
    invariant if is_well_formed(before.rules) {
      is_well_formed(after.rules)
        and after.rules == edits.all_applied(steps[..position], before.rules)
        and edits.all_suit(steps[..position], before.rules)
    }

    edits.apply(edit after.rules, step) catch reason { fail BadEdit { position, reason } }
  }

  Rehearsal {
    edits: copy steps,
    changes: changes.find(before, after),
    hidden_before: hidden.find(before),
    hidden_after: hidden.find(after),
    before,
    after,
  }
}

pub fn Rehearsal.opens(self, change: Change) -> Bool {
  // What opens was denied and is now allowed. Any other change is the reverse.
  claim if @is_true() and @changes.has(change) {
    every c: Connection {
      if change.affects(@before, @after, c) {
        (@before.decide(c), @after.decide(c))
          == if result { (:deny, :allow) } else { (:allow, :deny) }
      }
    }
  }

  @after.action_at(change.position_after) == :allow
}

pub spec fn Effect.counts(self, rehearsal: Rehearsal) -> Bool {
  @opened == rehearsal.changes.count(change => rehearsal.before.decide(change.example) == :deny)
    and @closed
      == rehearsal.changes.count(change => rehearsal.before.decide(change.example) == :allow)
}

pub fn Rehearsal.effect(self, firewall: Name) -> Effect {
  claim result.firewall == firewall
  claim if @is_true() { result.counts(self) }

  opened = @changes.count(change => @opens(change))
  Effect { firewall, opened, closed: @changes.size - opened }
}
