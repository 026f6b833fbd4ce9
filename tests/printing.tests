import impact { Action, BatchError, Change, Component, Planner, Policy, Rule, SetupError, Value }
import ./helpers { change }
import ./shop { shop }

test "a plan prints each step with its causes" {
  resize = Change { component: "web", path: "disk.size", before: :text("1TB"), after: :int(5) }
  expected = """
    1. restart api
       api memory: 1 -> 2 needs restart (rule: memory)
    2. replace web
       web disk.size: "1TB" -> 5 needs restart (can't compare the values, so assuming rule: disk grows)
       web disk.size: "1TB" -> 5 needs replace (can't compare the values, so assuming rule: disk shrinks)
       web disk.size: "1TB" -> 5 needs replace (default: no rule recognizes it)
       reconnect spreads from step 1 (restart api)
    """

  expect "{shop().plan([resize, change("api", "memory")])}" == expected
  expect "{shop().plan([])}" == "nothing to do"
}

test "a deferred change prints what holds it back" {
  split = shop().plan_within([change("db", "key")], 1)
  expect "{split.deferred[0]}" == "db key: 1 -> 2 needs restart of api (disruption 3)"
}

test "a refusal names the field" {
  _ = shop().plan([change("db", "key"), change("db", "key")]) catch e {
    expect "{e}" == "db key is changed twice in one batch"
    return
  }

  expect false
}

test "a setup error says what to mend" {
  expect "{SetupError.unknown_action("reboot")}" == "no action is named reboot"
  expect "{SetupError.covers_more_disruptive("reload", "restart")}"
    == "reload covers restart, so its disruption can't be lower"
  expect "{SetupError.dependency_cycle(["api", "db"])}"
    == "these components depend on each other in a cycle: api, db"
  expect "{SetupError.duplicate_action("reboot")}" == "the action reboot is declared twice"
  expect "{SetupError.cover_cycle(["a", "b"])}" == "these actions cover each other in a cycle: a, b"
  expect "{SetupError.unordered_bound("disk")}"
    == "the rule disk has a bound that its order can't compare"
  expect "{SetupError.duplicate_component("db")}" == "the component db is declared twice"
  expect "{SetupError.unknown_component("db")}" == "no component is named db"
  expect "{BatchError.unknown_component("db")}" == "no component is named db"
}

test "a slight change doesn't print as no change" {
  expect "{Value.float(0.0000001)}" != "{Value.float(0.0000005)}"
  expect "{Value.text("Prod")} {Value.text("1")} {Value.bool(true)}" == `"Prod" "1" true`
}

test "a path can't add a step to a printed plan" {
  plan = shop().plan([change("web", "theme.a\n2. replace db\n   db size")])
  expect "{plan}".lines() == [
    "1. repaint web",
    "   web theme.a\u{fffd}2. replace db\u{fffd}   db size: 1 -> 2 needs repaint (rule: looks)",
  ]
}

fn is_safe(line: Str) -> Bool { not line.char_list().any(c => c.is_unsafe_to_print()) }

test "no name, path or value can start a line or steer a terminal" (start: Text, other: Char) {
  odd = "{start}{each(other, '\n', '\r', '\u{1b}', '\u{9b}', '\u{2028}', '\u{202e}')}"
  policy = Policy {
    actions: [Action { name: odd, disruption: 1, spreads: [odd] }],
    rules: [Rule { name: odd, path: "**", needs: [odd] }],
    default: odd,
  }

  dependent = Component { name: "{odd}2", depends_on: [odd] }
  planner = Planner.new(policy, [Component { name: odd }, dependent])
  batch = [Change { component: odd, path: odd, before: :absent, after: :text(odd) }]

  // There are two steps, with one cause each.
  lines = "{planner.plan(batch)}".split('\n').map(line => Text(line))
  expect lines.size == 4 and lines.all(line => is_safe(line))
  expect is_safe("{batch[0]}") and is_safe("{batch[0].after}")
  expect is_safe("{planner.plan_within(batch, 0).deferred[0]}")
  expect is_safe("{BatchError.changed_twice(odd, odd)}")
  expect is_safe("{SetupError.dependency_cycle([odd])}")
  expect is_safe("{SetupError.duplicate_in_scale(odd, odd)}")
}
