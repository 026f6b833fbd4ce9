fn component(name: Str, depends_on: [Text] = []) -> Component { Component { name, depends_on } }

fn order_of(declared: [Component]) -> List<Text> {
  Components.new(declared).ordered.map(each => each.name)
}

test "components keep their declared order, except that dependencies are brought forward" {
  expect order_of([]) == []
  expect order_of([component("b"), component("a"), component("c", ["a"])]) == ["b", "a", "c"]
  expect order_of([component("web", ["api"]), component("logs"), component("api")])
    == ["api", "web", "logs"]
}

test "a dependency that's listed twice counts once" {
  components = Components.new([component("web", ["db", "db"]), component("db")])
  expect components.get("web")?.depends_on == ["db"]
  expect components.get("cache") is none
}

test "components that can't be put in order are refused" {
  expect order_of([component("a"), component("a")]) fails :duplicate_component("a")
  expect order_of([component("a", ["b"])]) fails :unknown_component("b")
  expect order_of([component("a", ["a"])]) fails :dependency_cycle(["a"])
  expect order_of([component("a", ["b"]), component("b", ["a"])]) fails :dependency_cycle([
    "a", "b",
  ])
}
