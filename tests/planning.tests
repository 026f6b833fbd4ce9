import impact { Cause, Change, Step, Value }
import ./shop { change, outline, shop }

test "a color needs a repaint, and a smaller disk a replacement" {
  expect outline(shop().plan([change("web", "theme.color")])) == ["repaint web"]
  expect outline(shop().plan([change("web", "disk.size", 50, 100)])) == ["restart web"]
  expect outline(shop().plan([change("web", "disk.size", 100, 50)])) == ["replace web"]
}

test "a batch that needs nothing has no steps" {
  expect shop().plan([]).steps == []
  expect shop().plan([change("web", "notes"), change("db", "memory", 8, 8)]).steps == []
}

test "the slightest change is planned" {
  (before, after) = each(
    (Value.text("Prod"), Value.text("prod")),
    (Value.float(0.0000001), Value.float(0.0000005)),
    (Value.float(0.0 / 0.0), Value.float(0.0 / 0.0)),
  )

  slight = Change { component: "web", path: "memory", before, after }
  expect outline(shop().plan([slight])) == ["restart web"]
}

test "a stronger action takes over the causes of those that it covers" {
  batch = [change("web", "theme.color"), change("web", "colour"), change("web", "memory")]
  causes = [
    Cause { needs: "repaint", origin: :change(0, :rule("looks")) },
    Cause { needs: "replace", origin: :change(1, :default) },
    Cause { needs: "restart", origin: :change(2, :rule("memory")) },
  ]

  plan = shop().plan(batch)
  expect plan.changes == batch
  expect plan.steps == [Step { component: "web", action: "replace", disruption: 4, causes }]
}

test "an action that many changes need appears once" {
  plan = shop().plan([change("web", "theme.color"), change("web", "theme.font")])
  expect outline(plan) == ["repaint web"] and plan.steps[0].causes.size == 2
}

test "an action covers nothing on another component" {
  plan = shop().plan([change("web", "memory"), change("api", "theme.color")])
  expect outline(plan) == ["repaint api", "restart web"]
}

test "steps go by dependency and then by declared action, whatever the batch's order" {
  batch = [change("web", "theme.color"), change("db", "theme.color"), change("db", "schema")]
  expect outline(shop().plan(batch)) == ["migrate db", "repaint db", "repaint web"]
  expect outline(shop().plan(batch.reversed())) == ["migrate db", "repaint db", "repaint web"]
}

test "a component comes after one that it depends on through a component with no step" {
  batch = [change("web", "theme.color"), change("db", "schema")]
  expect outline(shop().plan(batch)) == ["migrate db", "repaint web"]
  expect outline(shop().plan_within(batch, 2).now) == ["migrate db", "repaint web"]
}

test "a rule for one kind of component leaves the others to the default" {
  expect outline(shop().plan([change("web", "schema")])) == ["replace web"]
}

test "a batch that can't be planned safely is refused" {
  expect shop().plan([change("cache", "memory")]) fails :unknown_component("cache")
  expect shop().plan([
    change("db", "disk.size", 100, 50),
    change("db", "disk.size", 50, 60),
  ]) fails :changed_twice("db", "disk.size")
}
