import ./actions { Action }
import ./values { Comparison, Value }

fn rules_of(rules: [Rule], default: Str = "rebuild") -> Rules {
  names = ["refresh", "restart", "rebuild", "replace"]
  Rules.new(rules, default, Actions.new(names.map(name => Action { name, disruption: 0 })))
}

fn demands(rules: [Rule], path: Str, before: Value, after: Value, kind: Str = "") -> List<Demand> {
  rules_of(rules).demands(Change { component: "vm", path, before, after }, kind)
}

fn by_rule(action: Str, rule: Str) -> Demand { Demand { action, reason: :rule(rule) } }
fn by_default() -> Demand { Demand { action: "rebuild", reason: :default } }
fn any_disk() -> Rule { Rule { name: "disk", path: "disk.*", needs: ["refresh"] } }

fn shrinking() -> Rule {
  Rule { name: "shrink", path: "disk.size", direction: :down, needs: ["replace"] }
}

test "every rule that matches applies" {
  rules = [any_disk(), shrinking()]
  expect demands(rules, "disk.size", :int(50), :int(100)) == [by_rule("refresh", "disk")]
  expect demands(rules, "disk.size", :int(100), :int(50))
    == [by_rule("refresh", "disk"), by_rule("replace", "shrink")]
}

test "a change that no rule recognizes gets the default" {
  expect demands([], "disk.size", :int(1), :int(2)) == [by_default()]
  expect demands([shrinking()], "disk.size", :int(1), :int(2)) == [by_default()]
  expect demands([any_disk()], each("cpu", "disk", ""), :int(1), :int(2)) == [by_default()]
}

test "a rule that can't tell applies, but doesn't stand in for the default" {
  possible = Demand { action: "replace", reason: :possible_rule("shrink") }
  expect demands([shrinking()], "disk.size", :text("1TB"), :text("5GB")) == [possible, by_default()]
  expect demands([any_disk(), shrinking()], "disk.size", :text("1TB"), :text("5GB"))
    == [by_rule("refresh", "disk"), possible]
}

test "a demand that's made twice counts once" {
  rules = [Rule { ..any_disk(), needs: ["refresh", "refresh"] }, any_disk()]
  expect demands(rules, "disk.size", :int(1), :int(2)) == [by_rule("refresh", "disk")]
}

test "a rule that needs nothing makes a change harmless" {
  expect demands([Rule { name: "note", path: "note", needs: [] }], "note", :absent, :int(1)) == []
}

test "a value that stays the same needs nothing" {
  expect demands([any_disk()], each("disk.size", "cpu"), :int(2), :float(2.0)) == []
}

test "a rule can leave paths out, and keep to one kind of component" {
  rules = [Rule { ..any_disk(), except: ["*.label"], kind: "server" }]
  expect demands(rules, "disk.size", :int(1), :int(2), "server") == [by_rule("refresh", "disk")]
  expect demands(rules, "disk.label", :int(1), :int(2), "server") == [by_default()]
  expect demands(rules, "disk.size", :int(1), :int(2), each("laptop", "Server", ""))
    == [by_default()]
}

test "a rule can ask about the old and the new value together" {
  rules = [Rule { ..any_disk(), before: :below(:int(2048)), after: :at_least(:int(2048)) }]
  expect demands(rules, "disk.size", :int(2047), :int(2048)) == [by_rule("refresh", "disk")]
  expect demands(rules, "disk.size", :int(2048), :int(4096)) == [by_default()]
  expect demands(rules, "disk.size", :int(1), :int(2047)) == [by_default()]
  expect demands(rules, "disk.size", :text("auto"), :int(2047)) == [by_default()]
}

test "a rule that lists NaN is about NaN" {
  nan = Value.float(0.0 / 0.0)
  broken = Rule { name: "broken", path: "disk.ratio", after: :one_of([nan]), needs: ["replace"] }
  expect demands([any_disk(), broken], "disk.ratio", :float(0.5), nan)
    == [by_rule("refresh", "disk"), by_rule("replace", "broken")]
}

test "a harmless rule that leaves out NaN leaves it to the default" {
  nan = Value.float(0.0 / 0.0)
  tuning = Rule { name: "tuning", path: "ratio", after: :none_of([nan]), needs: [] }
  expect demands([tuning], "ratio", :float(0.5), :float(0.7)) == []
  expect demands([tuning], "ratio", :float(0.5), nan) == [by_default()]
}

fn by_length(a: Value, b: Value) -> Comparison? {
  Order.numbers.compare(:int("{a}".size), :int("{b}".size))
}

test "a rule's own order decides the direction" {
  rules = [Rule { ..shrinking(), order: :custom(by_length) }]
  expect demands(rules, "disk.size", :text("xxl"), :text("l")) == [by_rule("replace", "shrink")]
  expect demands(rules, "disk.size", :text("l"), :text("xxl")) == [by_default()]
}

test "a rule's own order decides its bounds, on the old value and on the new" {
  order = each(Order.scale(["big", "large", "enormous"]), Order.custom(by_length))
  growing = Rule {
    ..any_disk(),
    order,
    before: :below(:text("large")),
    after: :at_least(:text("large")),
  }

  expect demands([growing], "disk.size", :text("big"), :text(each("large", "enormous")))
    == [by_rule("refresh", "disk")]
  expect demands([growing], "disk.size", :text("large"), :text("enormous")) == [by_default()]

  rules = [Rule { ..growing, before: :any }]
  expect demands(rules, "disk.size", :text("large"), :text("big")) == [by_default()]
}

test "a bound that's a number is refused under a scale" {
  scaled = Rule { ..any_disk(), order: :scale(["small", "large"]) }
  expect rules_of([Rule { ..scaled, before: :above(:int(1)) }]) fails :unordered_bound("disk")
  expect rules_of([Rule { ..scaled, after: :above(:int(1)) }]) fails :unordered_bound("disk")
}

test "a rule for the empty kind is only for components that have no kind" {
  rules = [Rule { ..any_disk(), kind: "" }]
  expect demands(rules, "disk.size", :int(1), :int(2), "") == [by_rule("refresh", "disk")]
  expect demands(rules, "disk.size", :int(1), :int(2), "server") == [by_default()]
}

test "rules that can't work are refused" {
  expect rules_of([], "reboot") fails :unknown_action("reboot")
  expect rules_of([Rule { ..any_disk(), needs: ["reboot"] }]) fails :unknown_action("reboot")
  expect rules_of([Rule { ..any_disk(), before: :above(:text("5")) }]) fails :unordered_bound(
    "disk"
  )
  expect rules_of([Rule { ..any_disk(), after: :below(:absent) }]) fails :unordered_bound("disk")
}
