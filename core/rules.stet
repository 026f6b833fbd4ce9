// Which actions one change demands.

import ./actions { Actions }
import ./changes { Change }
import ./conditions { Direction, ValueTest, Verdict, both }
import ./errors { SetupError }
import ./paths { path_matches, path_names, split_path }
import ./scopes { Scope }
import ./values { Order, are_same }

// A rule matches a change that meets all of its conditions. Every rule that matches applies.
pub data Rule {
  // What a plan calls this rule.
  name: Text,
  // A pattern, such as "disks.*.size" or "theme.**".
  path: Text,
  // The actions that the change needs. With none, the change is recognized as harmless.
  needs: List<Text>,
  // Patterns for paths that the rule leaves out.
  except: List<Text> = [],
  // Limits the rule to components of this kind.
  kind: Text? = none,
  before: ValueTest = :any,
  after: ValueTest = :any,
  direction: Direction = :any,
  // How values are compared, for the direction and for bounds.
  order: Order = :numbers,
}

// Why a change needs an action.
pub type Reason =
  // The rule of this name matches it.
  | rule(Text)
  // The rule of this name might match it, but the values couldn't be compared.
  | possible_rule(Text)
  // No rule is known to match it.
  | default

pub data Demand { action: Text, reason: Reason }

// A rule with its patterns parsed.
type Matcher { rule: Rule, scope: Scope }
  claim @scope.is_parsed_from(@rule.path, @rule.except, @rule.kind)

fn Matcher.new(rule: Rule) -> Matcher {
  claim identical(result.rule, rule)

  Matcher { rule, scope: Scope.new(rule.path, rule.except, rule.kind) }
}

fn Matcher.judge(self, change: Change, names: [Text], kind: Str) -> Verdict {
  proved require names == path_names(change.path)
  claim (result is :yes) == rule_matches(@rule, change, kind, false)
  claim (result is not :no) == rule_matches(@rule, change, kind, true)

  if not @scope.has(names, kind) { return :no }

  before = @rule.before.judge(change.before, @rule.order)
  after = @rule.after.judge(change.after, @rule.order)
  both(both(before, after), @rule.direction.judge(change.before, change.after, @rule.order))
}

fn Matcher.demands(self, verdict: Verdict) -> List<Demand> {
  claim every demand: Demand {
    result.has(demand)
      == (@rule.needs.has(demand.action) and match demand.reason {
        :rule(name) => name == @rule.name and verdict is :yes
        :possible_rule(name) => name == @rule.name and verdict is :unsure
        :default => false
      })
  }

  if verdict is :no { return [] }
  reason: Reason = if verdict is :yes { :rule(@rule.name) } else { :possible_rule(@rule.name) }
  @rule.needs.map(action => Demand { action, reason })
}

pub type Rules { matchers: List<Matcher>, pub readonly default: Text }

pub fn Rules.new(rules: [Rule], default: Str, actions: Actions) -> Rules {
  claim succeeds == (actions.has(default) and every rule in rules { rule.is_usable(actions) })
  claim if succeeds {
    identical(result.declared(), rules) and result.default == default
  }

  if not actions.has(default) { fail SetupError.unknown_action(default) }

  var matchers = List<Matcher>()
  for rule in rules {
    for name in rule.needs {
      if not actions.has(name) { fail SetupError.unknown_action(name) }
    }

    if not rule.before.suits(rule.order) or not rule.after.suits(rule.order) {
      fail SetupError.unordered_bound(rule.name)
    }

    if rule.order.repeated_text() is some(text) {
      fail SetupError.duplicate_in_scale(rule.name, text)
    }

    matchers.push(Matcher.new(rule))
  }

  Rules { matchers, default }
}

// Returns what a change to a component of this kind demands, in the order of the rules.
pub fn Rules.demands(self, change: Change, kind: Str) -> List<Demand> {
  claim every demand: Demand {
    result.has(demand) == is_demanded(@declared(), @default, change, kind, demand)
  }

  if change.before.is_same_as(change.after) { return [] }

  names = split_path(change.path)
  var demands = List<Demand>(), is_recognized = false
  for at, matcher in @matchers {
    invariant is_recognized
      == @matchers[..at].any(done => rule_matches(done.rule, change, kind, false))
    invariant every demand: Demand {
      demands.has(demand) == @matchers[..at].any(done => done.rule.demands(change, kind, demand))
    }

    verdict = matcher.judge(change, names, kind)
    if verdict is :yes { is_recognized = true }
    demands.append(matcher.demands(verdict))
  }

  if not is_recognized { demands.push(Demand { action: @default, reason: :default }) }
  Set.of(demands).keys()
}

// The claims above are written in terms of these definitions, which read only what was declared.

pub spec fn Rules.declared(self) -> [Rule] { @matchers.map(matcher => matcher.rule) }

// A change demands what each rule that matches it, or might, does. It demands the default exactly
// when no rule recognizes it, and it demands nothing else.
pub spec fn is_demanded(
  rules: [Rule],
  default: Str,
  change: Change,
  kind: Str,
  demand: Demand,
) -> Bool {
  if are_same(change.before, change.after) { return false }
  if demand.reason is :default {
    demand.action == default and every rule in rules { not rule_matches(rule, change, kind, false) }
  } else {
    any rule in rules { rule.demands(change, kind, demand) }
  }
}

spec fn Rule.demands(self, change: Change, kind: Str, demand: Demand) -> Bool {
  @needs.has(demand.action) and match demand.reason {
    :rule(name) => name == @name and rule_matches(self, change, kind, false)
    :possible_rule(name) => name == @name
      and rule_matches(self, change, kind, true)
      and not rule_matches(self, change, kind, false)
    :default => false
  }
}

// `if_unknown` is the answer to each condition whose values can't be compared.
pub spec fn rule_matches(rule: Rule, change: Change, kind: Str, if_unknown: Bool) -> Bool {
  (rule.kind is none or rule.kind == kind)
    and path_matches(rule.path, change.path)
    and (every pattern in rule.except { not path_matches(pattern, change.path) })
    and rule.before.is_met(change.before, rule.order, if_unknown)
    and rule.after.is_met(change.after, rule.order, if_unknown)
    and rule.direction.is_met(change.before, change.after, rule.order, if_unknown)
}

spec fn Rule.is_usable(self, actions: Actions) -> Bool {
  (every name in @needs { actions.has(name) })
    and not @before.has_unordered_bound(@order)
    and not @after.has_unordered_bound(@order)
    and @order.lists_nothing_twice()
}

// A list that can't compare a value never lets its rule recognize the change, and the rule applies
// wherever it would without that list.
pub proof fn no_value_slips_past_a_list(rule: Rule, change: Change, kind: Str) {
  spec is_recognized = rule_matches(rule, change, kind, false)
  spec applies = rule_matches(rule, change, kind, true)

  claim if rule.before.lists_only_other_types(change.before) {
    not is_recognized and applies == rule_matches(Rule { ..rule, before: :any }, change, kind, true)
  }

  claim if rule.after.lists_only_other_types(change.after) {
    not is_recognized and applies == rule_matches(Rule { ..rule, after: :any }, change, kind, true)
  }
}
