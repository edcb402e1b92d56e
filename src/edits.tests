import ./traffic { everything }

fn named(name: Name) -> Rule { Rule { name, action: :allow, traffic: everything } }

// Applies the edits to the rules a, b and c, and returns the names in their new order.
fn order_after(steps: [Edit]) -> Text {
  var rules: List<Rule> = [named("a"), named("b"), named("c")]
  for step in steps { apply(edit rules, step) }
  rules.map(rule => rule.name).join("")
}

expect order_after([:insert(named("x"), "a")]) == "xabc"
expect order_after([:insert(named("x"), "c")]) == "abxc"
expect order_after([:insert(named("x"), none)]) == "abcx"
expect order_after([:remove("b")]) == "ac"
expect order_after([:move("c", "a")]) == "cab"
expect order_after([:move("a", "c")]) == "bac"
expect order_after([:move("a", "b")]) == "abc"
expect order_after([:move("a", none)]) == "bca"
expect order_after([:move("c", none)]) == "abc"

test "each edit sees the list as the earlier ones left it" {
  expect order_after([:insert(named("x"), "a"), :move("c", "x")]) == "cxab"
  expect order_after([:remove("a"), :insert(named("a"), none)]) == "bca"
  expect order_after([:remove("a"), :move("c", "a")]) fails :unknown_place
}

test "an edit that can't be followed is refused" {
  expect order_after([:insert(named("b"), none)]) fails :name_taken
  expect order_after([:insert(named("x"), "z")]) fails :unknown_place
  expect order_after([:remove("z")]) fails :unknown_rule
  expect order_after([:move("z", none)]) fails :unknown_rule
  expect order_after([:move("b", "b")]) fails :unknown_place
}

test "a list can be filled, but not overfilled" {
  var rules = List.filled_by(4_999, i => named("r{i}"))
  apply(edit rules, :insert(named("last"), none))
  expect apply(edit rules, :insert(named("extra"), none)) fails :too_many_rules
}
