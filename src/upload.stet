// A batch as it's uploaded, and how it's rehearsed against the current lists.
import error
import json { Json }
import ./batch { BadEdit, Rehearsal, Title }
import ./edits { Edit }
import ./policy { max_rules, Name }
import ./state { State }
import ./wire { RuleJson }

// A batch is saved in one change to the store, which has room for this many of the longest lists.
const max_firewalls = 32

pub type EditsByFirewall = Map<Name, List<EditJson>> where 1 <= it.size <= max_firewalls

pub data Upload { title: Title, edits: EditsByFirewall }
pub Upload is Json

pub type EditJson = insert(Insertion) | remove(Removal) | move(Move)
pub data Insertion { rule: RuleJson, before: Name? }
pub data Removal { rule: Name }
pub data Move { rule: Name, before: Name? }
pub EditJson is Json { tag = :member("op") }

pub spec fn EditJson.stands_for(self, step: Edit) -> Bool {
  match step {
    :insert(rule, before) =>
      self is :insert(sent) and sent.rule.stands_for(rule) and sent.before == before
    :remove(name) => self is :remove(sent) and sent.rule == name
    :move(name, before) => self is :move(sent) and sent.rule == name and sent.before == before
  }
}

pub fn EditJson.new(step: Edit) -> EditJson {
  claim result.stands_for(step)

  match step {
    :insert(rule, before) => :insert(Insertion { rule: RuleJson(rule), before })
    :remove(rule) => :remove(Removal { rule })
    :move(rule, before) => :move(Move { rule, before })
  }
}

fn EditJson.to_edit(self) -> Edit {
  claim @stands_for(result)

  match self {
    :insert(insertion) => :insert(insertion.rule.to_rule(), insertion.before)
    :remove(removal) => :remove(removal.rule)
    :move(move) => :move(move.rule, move.before)
  }
}

pub fn Upload.rehearse(self, state: State) -> List<(Name, Rehearsal)> {
  @edits.map((name, steps) => {
    firewall = state.firewalls.get(name) else fail wire.unknown_firewall("edits.{name}")
    rehearsal = batch.rehearse(firewall.policy, steps.map(step => step.to_edit())) catch bad {
      fail error.with_field(explain(bad), "edits.{name}[{bad.position}]")
    }

    (name, rehearsal)
  })
}

fn explain(bad: BadEdit) -> error.Error {
  message: error.Sentence = match bad.reason {
    :name_taken => "The list already has a rule of that name."
    :too_many_rules => "A list has at most {max_rules} rules."
    :unknown_rule => "The list has no rule of that name."
    :unknown_place => "`before` has to name another rule in the list."
  }

  error.new(422, message, code: "{bad.reason}")
}
