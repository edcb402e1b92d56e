// A batch as it's uploaded, and how it's rehearsed against the current lists.
import error
import json { Json }
import ./batch { BadEdit, Batch, Rehearsal, Signature, Title }
import ./edits { Edit }
import ./policy { max_rules, Name }
import ./state { State }
import ./wire { RuleJson }

// A batch is saved in one change to the store, which has room for this many of the longest lists.
const max_firewalls = 32

pub type EditsByFirewall = Map<Name, List<EditJson>> where 1 <= it.size <= max_firewalls

pub data Upload { title: Title, edits: EditsByFirewall, install_order: List<Text>? }
pub Upload is Json

pub type EditJson = insert(Insertion) | remove(Removal) | move(Move)
pub data Insertion { rule: RuleJson, before: Name? }
pub data Removal { rule: Name }
pub data Move { rule: Name, before: Name? }
pub EditJson is Json { tag = :member("op") }

pub spec fn EditJson.stands_for(self, step: Edit) -> Bool {
  match step {
    :insert(rule, before) =>
      self is :insert(sent) and sent.rule.stands_for(rule) and sent.before == before
    :remove(name) => self is :remove(sent) and sent.rule == name
    :move(name, before) => self is :move(sent) and sent.rule == name and sent.before == before
  }
}

pub fn EditJson.new(step: Edit) -> EditJson {
  claim result.stands_for(step)

  match step {
    :insert(rule, before) => :insert(Insertion { rule: RuleJson(rule), before })
    :remove(rule) => :remove(Removal { rule })
    :move(rule, before) => :move(Move { rule, before })
  }
}

fn EditJson.to_edit(self) -> Edit {
  claim @stands_for(result)

  match self {
    :insert(insertion) => :insert(insertion.rule.to_rule(), insertion.before)
    :remove(removal) => :remove(removal.rule)
    :move(move) => :move(move.rule, move.before)
  }
}

// A batch's rehearsals, by firewall, on their way from the task that works them out to the store.
pub type Rehearsed {
  pub readonly rehearsals: List<(Name, Rehearsal)>,
  pub readonly chosen_order: List<Text>?,
}
  claim every (_, rehearsal) in @rehearsals { rehearsal.is_true() }
  claim @rehearsals.all_distinct(((name, _)) => name)
  claim if @chosen_order is some(order) {
    order.all_distinct(name => name) and every name: Text {
      order.has(name) == any (firewall, _) in @rehearsals { firewall == name }
    }
  }

fn Upload.has_bad_order(self) -> Bool {
  // Any order that's given has to name each of the batch's firewalls exactly once.
  claim result
    == (@install_order is some(order)
      and not (order.all_distinct(name => name) and every name: Text {
        order.has(name) == any sent in @edits.entry_list() { sent.key == name }
      }))

  order = @install_order else return false
  named = Set.of(order)
  named.size != order.size or named != Set.of(@edits.map<Text>((name, _) => name))
}

// The rehearsal is of these edits, on the firewall's current list.
spec fn is_rehearsal_of(rehearsal: Rehearsal, state: State, name: Str, steps: [EditJson]) -> Bool {
  state.firewalls.row(name)?.policy == rehearsal.before
    and steps.size == rehearsal.edits.size
    and every i, step in steps { step.stands_for(rehearsal.edits[i]) }
}

// The firewall is registered, and each edit suits its list.
spec fn can_follow(state: State, name: Str, steps: [EditJson]) -> Bool {
  state.firewalls.row(name) is some(firewall)
    and edits.all_suit(steps.map(step => step.to_edit()), firewall.policy.rules)
}

pub fn Upload.rehearse(self, state: State) -> Rehearsed {
  claim if state.is_valid() {
    succeeds
      == (not @has_bad_order()
        and every sent in @edits.entry_list() { can_follow(state, sent.key, sent.value) })
  }

  claim if succeeds {
    result.rehearsals.size == @edits.size and every i, sent in @edits.entry_list() {
      result.rehearsals[i].0 == sent.key
        and is_rehearsal_of(result.rehearsals[i].1, state, sent.key, sent.value)
    }
  }

  claim if succeeds { result.chosen_order == @install_order }

  if @has_bad_order() {
    refusal = error.new(422, "Name each of the batch's firewalls exactly once.", code: "bad_order")
    fail error.with_field(refusal, "install_order")
  }

  rehearsals = @edits.map((name, steps) => {
    firewall = state.firewalls.get(name) else fail wire.unknown_firewall("edits.{name}")
    rehearsal = batch.rehearse(firewall.policy, steps.map(step => step.to_edit())) catch bad {
      fail error.with_field(explain(bad), "edits.{name}[{bad.position}]")
    }

    (name, rehearsal)
  })

  Rehearsed { rehearsals, chosen_order: @install_order }
}

// Saves a new open batch, along with its rehearsals.
pub fn Rehearsed.save(
  self,
  edit state: State,
  id: Str,
  title: Title,
  uploaded: Signature,
) -> Batch {
  claim state.batches.row(id) == result and result.title == title and result.uploaded == uploaded
  claim result.effects.map(effect => effect.firewall) == @rehearsals.map(((name, _)) => name)
  claim result.chosen_order == @chosen_order and result.is_well_ordered()
  claim every (name, rehearsal) in @rehearsals { state.rehearsals.row((id, name)) == rehearsal }
  claim if (old state).is_valid() { state.has_true_rehearsals() }
  claim if (old state).is_valid() { state.has_true_effects() }

  effects = @rehearsals.map(((name, rehearsal)) => rehearsal.effect(name))
  created = Batch { title, uploaded, effects, chosen_order: @chosen_order }
  state.batches.insert(id, created)
  for done, (name, rehearsal) in @rehearsals {
    invariant every key: (Text, Text) {
      state.rehearsals.row(key) == (old state).rehearsals.row(key)
        or (key.0 == id and any i in 0..done { @rehearsals[i].0 == key.1 })
    }

    state.rehearsals.insert((id, name), rehearsal)
  }

  created
}

fn explain(bad: BadEdit) -> error.Error {
  message: error.Sentence = match bad.reason {
    :name_taken => "The list already has a rule of that name."
    :too_many_rules => "A list has at most {max_rules} rules."
    :unknown_rule => "The list has no rule of that name."
    :unknown_place => "`before` has to name another rule in the list."
  }

  error.new(422, message, code: "{bad.reason}")
}
