// A slow and obvious search for leaks, written from README.md's words. It tries every connection
// after every step, and calls none of the program's code.
import json { Json }
import server/scenarios { Reply }
import ./client { connections, Example, SentList, SentRouted }
import ./model { allows, deciding_name, matches }

pub type Lists = Map<Text, SentList>

// Every firewall's list, once `after` has been installed. That's none for the current lists.
pub data Step { after: Text?, lists: Lists }

data Allower { firewall: Text, rule: Text? }

data ShownLeak is Json {
  forbidden_connection: Text,
  temporary: Bool,
  after_installing: Text?,
  example: Example,
  allowed_by: List<Allower>,
}

pub fn is_leaking(ban: SentRouted, lists: Lists) -> Bool {
  (traffic, route) = (ban.traffic.value.meaning(), ban.route.map(hop => lists[hop].meaning()))
  connections.any(c => matches(traffic, c) and route.all(list => allows(list, c)))
}

pub fn steps_of(current: Lists, batch: Lists, order: [Text]) -> List<Step> {
  var lists = copy current, steps = List<Step>()
  for name in order {
    lists[name] = batch[name]
    steps.push(Step { after: name, lists: copy lists })
  }

  steps
}

// The leaks that were shown are just the model's, and each has a real example.
pub fn expect_leaks(leaks_json: Str, banned: [SentRouted], steps: [Step]) {
  expected =
    banned.sorted_by(it => it.name[..]).filter(it => steps.any(step => is_leaking(it, step.lists)))
  shown = json.decode<List<ShownLeak>>(leaks_json)
  expect shown.map(leak => leak.forbidden_connection) == expected.map(it => it.name)
  for at, leak in shown {
    (ban, last, example) = (expected[at], steps[steps.size - 1], leak.example.meaning())
    named = if is_leaking(ban, last.lists) {
      last
    } else {
      steps.filter(step => is_leaking(ban, step.lists))[0]
    }

    expect leak.temporary == not is_leaking(ban, last.lists)
    expect leak.after_installing == named.after
    expect matches(ban.traffic.value.meaning(), example)
    expect leak.allowed_by.map(allower => allower.firewall) == ban.route
    for allower in leak.allowed_by {
      list = named.lists[allower.firewall].meaning()
      expect allows(list, example) and allower.rule == deciding_name(list, example)
    }
  }
}

// Takes the reply to a download that isn't superseded, and the batch's own lists `before` and
// `after`. It has to be refused just if a step opens what was shut before the first.
pub fn expect_download(
  reply: Reply,
  banned: [SentRouted],
  current: Lists,
  before: Lists,
  after: Lists,
  order: [Text],
) {
  at_first = Map.of(current.keys(), name => (name, before.get(name) else current[name]))
  (shut, steps) =
    (banned.filter(it => not is_leaking(it, at_first)), steps_of(at_first, after, order))
  if shut.any(it => steps.any(step => is_leaking(it, step.lists))) {
    expect reply.status() == 409 and reply.text_at("error") == "leaks"
    expect not reply.contains(`"firewalls"`)
    expect_leaks(reply.json_at("leaks"), shut, steps)
  } else {
    expect reply.status() == 200 and not reply.contains(`"error"`)
    expect json.decode<List<SentList>>(reply.json_at("firewalls")) == order.map(name => after[name])
    expect reply.json_at("superseded") == "[]"
  }
}
