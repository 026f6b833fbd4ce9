import ./components { Component }

fn spot(component: Str, host: Str = "a") -> Spot? { Spot { component, shared: [host] } }

fn chain() -> Components {
  Components.new([
    Component { name: "db" },
    Component { name: "api", depends_on: ["db"] },
    Component { name: "proxy", depends_on: ["api"] },
  ])
}

test "changes are tied if they have the same component and the same shared names" {
  expect ties_within([spot("db"), none, spot("api"), spot("db", "b"), none, spot("db")]) == [(5, 0)]
}

test "a tie across components goes to a direct dependent that shares the names" {
  upstream: List<Spot?> = [spot("db"), none, none, none, none]
  downstream: List<Spot?> = [none, spot("db"), spot("proxy"), spot("api", "b"), spot("api")]
  expect Set.of(ties_across(upstream, downstream, chain())).keys() == [(0, 4)]
  expect ties_across(downstream, upstream, chain()) == []
}

test "changes at one spot aren't tied across components unless something is at the other end" {
  both: List<Spot?> = [spot("api"), spot("api")]
  expect ties_across(both, both, chain()) == []
}

test "the number of ties grows no faster than the batch" {
  spots = List.filled_by(1000, at => spot(if at % 2 == 0 { "db" } else { "api" }))
  expect ties_within(spots).size == 998
  expect ties_across(spots, spots, chain()).size == 1001
}
