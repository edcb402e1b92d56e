// Insertions, removals and moves. They name rules and not positions, which shift with each edit.
import ./policy { is_well_formed, max_rules, Name, Rule }

// `before` is the rule to go just above, or none for the end of the list.
pub type Edit =
  | insert(rule: Rule, before: Name?)
  | remove(name: Name)
  | move(name: Name, before: Name?)

pub type EditError = name_taken | too_many_rules | unknown_rule | unknown_place

pub fn apply(edit rules: List<Rule>, step: Edit) {
  claim if fails { rules == old rules }
  claim if is_well_formed(old rules) { succeeds == step.suits(old rules) }
  claim if is_well_formed(old rules) and succeeds { rules == step.applied_to(old rules) }

  // No edit gives two rules one name, or makes the list too long.
  claim if is_well_formed(old rules) { is_well_formed(rules) }

  // The other rules are all kept, in the same order.
  claim others(rules, step.subject()) == others(old rules, step.subject())

  match step {
    :insert(rule, before) => {
      if position_of(rules, rule.name) is not none { fail EditError.name_taken }
      if rules.size >= max_rules { fail EditError.too_many_rules }
      rules.insert(place(rules, before), rule)
    }
    :remove(name) => {
      from = position_of(rules, name) else fail EditError.unknown_rule
      _ = rules.remove(from)
    }
    :move(name, before) => {
      from = position_of(rules, name) else fail EditError.unknown_rule
      to = place(rules, before)
      if to == from { fail EditError.unknown_place }
      rule = rules.remove(from)
      prove others(rules, name) == others(old rules, name)
      rules.insert(if to > from { to - 1 } else { to }, rule)
    }
  }
}

// Whether the edit can be followed.
pub spec fn Edit.suits(self, rules: [Rule]) -> Bool {
  match self {
    :insert(rule, before) =>
      not has_name(rules, rule.name) and rules.size < max_rules and has_place(rules, before)
    :remove(name) => has_name(rules, name)
    :move(name, before) => has_name(rules, name) and has_place(rules, before) and before != name
  }
}

// The list that an edit makes of one that it suits.
pub spec fn Edit.applied_to(self, rules: [Rule]) -> [Rule] {
  match self {
    :insert(rule, before) => placed(rules, [rule], before)
    :remove(name) => others(rules, name)
    :move(name, before) =>
      placed(others(rules, name), rules.filter(rule => rule.name == name), before)
  }
}

// The list that the edits leave, taken in order.
pub spec fn all_applied(steps: [Edit], rules: [Rule]) -> [Rule] {
  last = steps.last() else return rules
  last.applied_to(all_applied(steps[..steps.size - 1], rules))
}

// Each edit suits the list as the earlier ones leave it.
pub spec fn all_suit(steps: [Edit], rules: [Rule]) -> Bool {
  every i, step in steps { step.suits(all_applied(steps[..i], rules)) }
}

spec fn placed(rules: [Rule], added: [Rule], before: Name?) -> [Rule] {
  at = rules.find_where(rule => rule.name == before) else rules.size
  rules[..at] + added + rules[at..]
}

spec fn has_name(rules: [Rule], name: Str) -> Bool {
  any rule in rules { rule.name == name }
}

spec fn has_place(rules: [Rule], before: Name?) -> Bool {
  if before is some(name) { has_name(rules, name) } else { true }
}

spec fn Edit.subject(self) -> Text {
  match self {
    :insert(rule, _) => rule.name
    :remove(name) | :move(name, _) => name
  }
}

spec fn others(rules: [Rule], name: Str) -> [Rule] { rules.filter(rule => rule.name != name) }

fn position_of(rules: [Rule], name: Str) -> Size? { rules.find_where(rule => rule.name == name) }

fn place(rules: [Rule], before: Name?) -> Size {
  name = before else return rules.size
  position_of(rules, name) else fail EditError.unknown_place
}
