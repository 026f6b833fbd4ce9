// Rules whose `:one_of` or `:none_of` meets a value of another type.

import impact { Cause, Planner, Rule, Value }
import ./helpers { lone_db, outline, rule_of, setting }

fn port_is_harmless_unless(listed: [Value]) -> Planner {
  lone_db([Rule { name: "port", path: "port", after: :none_of(listed), needs: [] }], "replace")
}

test "a harmless rule leaves to the default a value that its list has, or can't compare" {
  port = each(
    setting("port", :text("80"), :text("443")),
    setting("port", :text("80"), :text("8080")),
    setting("port", :int(80), :float(443.0)),
  )

  plan = port_is_harmless_unless([:int(443)]).plan([port])
  expect outline(plan) == ["replace db"]
  expect plan.steps[0].causes == [Cause { needs: "replace", origin: :change(0, :default) }]
}

test "a list of ints can tell about any number, and about an absent value" {
  port = each(
    setting("port", :text("80"), :int(8080)),
    setting("port", :int(80), :float(0.0 / 0.0)),
    setting("port", :int(80), :absent),
  )

  expect port_is_harmless_unless([:int(443)]).plan([port]).steps == []
}

test "a list can tell about a text if it has one, or has nothing with a type" {
  lists: List<List<Value>> = [[:int(443), :text("443")], [:absent], []]
  port = setting("port", :text("80"), :text("8080"))
  expect port_is_harmless_unless(each(lists)).plan([port]).steps == []
}

fn tls_off() -> Rule {
  Rule { name: "tls", path: "tls", after: :one_of([:bool(false), :absent]), needs: ["restart"] }
}

test "a rule whose list can't compare a value is assumed to apply" {
  planner = lone_db([rule_of("**", "reload"), tls_off()], "replace")
  expect outline(planner.plan([setting("tls", :bool(false), :bool(true))])) == ["reload db"]

  as_text = setting("tls", :text("true"), :text("false"))
  expect "{planner.plan([as_text])}" == """
    1. restart db
       db tls: "true" -> "false" needs reload (rule: **)
       db tls: "true" -> "false" needs restart (can't compare the values, so assuming rule: tls)
    """

  batch = [each(as_text, setting("tls", :int(1), :int(0)))]
  split = planner.plan_within(batch, 1)
  expect split.now.steps == [] and split.deferred.map(deferred => deferred.change) == batch
}

test "a condition that isn't met outweighs a list that can't tell" {
  planner = lone_db([rule_of("**", "reload"), Rule { ..tls_off(), direction: :added }], "replace")
  expect outline(planner.plan([setting("tls", :text("true"), :text("false"))])) == ["reload db"]
}

test "a list goes by a value's type, and not by its rule's scale" {
  was_large = Rule {
    ..rule_of("class", "restart"),
    order: :scale(["small", "large"]),
    before: :one_of([:text("large")]),
  }

  planner = lone_db([rule_of("**", "reload"), was_large], "replace")
  expect "{planner.plan([setting("class", :int(3), :text("small"))])}" == """
    1. restart db
       db class: 3 -> "small" needs reload (rule: **)
       db class: 3 -> "small" needs restart (can't compare the values, so assuming rule: class)
    """

  before = each(Value.text("huge"), Value.absent)
  expect outline(planner.plan([setting("class", before, :text("small"))])) == ["reload db"]
}
