// Rebuild is declared before what it covers, and migrate has nothing to do with the others.
fn sample() -> Actions {
  Actions.new([
    Action { name: "migrate", disruption: 2 },
    Action { name: "rebuild", disruption: 3, covers: ["restart"] },
    Action { name: "restart", disruption: 2, covers: ["reload", "repaint"] },
    Action { name: "reload", disruption: 1 },
    Action { name: "repaint", disruption: 1 },
  ])
}

test "covering passes down a chain, and never up it" {
  expect sample().covers("rebuild", each("rebuild", "restart", "reload", "repaint"))
  expect not sample().covers("reload", each("rebuild", "restart", "repaint"))
}

test "being more disruptive doesn't make an action cover another" {
  expect not sample().covers("rebuild", "migrate")
  expect sample().strongest(["rebuild", "migrate"]) == ["migrate", "rebuild"]
}

test "only the strongest actions are kept, in declared order" {
  expect sample().strongest([]) == []
  expect sample().strongest(["repaint", "reload", "repaint"]) == ["reload", "repaint"]
  expect sample().strongest(["repaint", "reload", "rebuild", "restart"]) == ["rebuild"]
}

fn action(name: Str, covers: [Text], disruption: Int = 0) -> Action {
  Action { name, disruption, covers }
}

test "an action spreads the strongest of what it and all below it do" {
  actions = Actions.new([
    Action { ..action("top", ["middle"]), spreads: ["weak"] },
    action("middle", ["bottom"]),
    Action { ..action("bottom", []), spreads: ["other", "strong"] },
    action("strong", ["weak"]),
    action("weak", []),
    action("other", []),
  ])

  expect actions.strongest_spreads(each("top", "middle", "bottom")) == ["strong", "other"]
  expect actions.strongest_spreads("strong") == []

  expect actions.strongest_spreads_to("top", "strong") == ["strong"]
  expect actions.strongest_spreads_to("top", "weak") == ["weak"]
  expect actions.strongest_spreads_to("middle", "weak") == []
}

test "actions that contradict each other are refused" {
  expect Actions.new([action("a", []), action("a", [])]) fails :duplicate_action("a")
  expect Actions.new([action("a", ["b"])]) fails :unknown_action("b")
  expect Actions.new([Action { ..action("a", []), spreads: ["b"] }]) fails :unknown_action("b")
  expect Actions.new([action("a", ["a"])]) fails :cover_cycle(["a"])
  expect Actions.new([action("a", ["b"]), action("b", ["a"])]) fails :cover_cycle(["a", "b"])
  expect Actions.new([action("a", ["b"]), action("b", [], 1)]) fails :covers_more_disruptive(
    "a",
    "b",
  )
}
