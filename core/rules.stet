// Which actions one change demands.

import ./actions { Actions }
import ./changes { Change }
import ./conditions { Direction, ValueTest, Verdict, both }
import ./errors { SetupError }
import ./paths { Pattern, split_path }
import ./values { Order }

// A rule matches a change that meets all of its conditions. Every rule that matches applies.
pub data Rule {
  // What a plan calls this rule.
  name: Text,
  // A pattern, such as "disks.*.size" or "theme.**".
  path: Text,
  // The actions that the change needs. With none, the change is recognized as harmless.
  needs: List<Text>,
  // Patterns for paths that the rule leaves out.
  except: List<Text> = [],
  // Limits the rule to components of this kind.
  kind: Text? = none,
  before: ValueTest = :any,
  after: ValueTest = :any,
  direction: Direction = :any,
  // How values are compared, for the direction and for bounds.
  order: Order = :numbers,
}

// Why a change needs an action.
pub type Reason =
  // The rule of this name matches it.
  | rule(Text)
  // The rule of this name might match it, but the values couldn't be compared.
  | possible_rule(Text)
  // No rule is known to match it.
  | default

pub data Demand { action: Text, reason: Reason }

// A rule with its patterns parsed.
type Matcher { rule: Rule, path: Pattern, except: List<Pattern> }

fn Matcher.judge(self, change: Change, names: [Str], kind: Str) -> Verdict {
  if @rule.kind is some(wanted) and wanted != kind { return :no }
  if not @path.matches(names) or @except.any(pattern => pattern.matches(names)) { return :no }

  before = @rule.before.judge(change.before, @rule.order)
  after = @rule.after.judge(change.after, @rule.order)
  both(both(before, after), @rule.direction.judge(change.before, change.after, @rule.order))
}

fn Matcher.demands(self, verdict: Verdict) -> List<Demand> {
  claim every demand in result { demand.reason is not :default }
  claim identical(
    result.map(demand => demand.action),
    if verdict is :no { [] } else { @rule.needs },
  )

  if verdict is :no { return [] }
  reason: Reason = if verdict is :yes { :rule(@rule.name) } else { :possible_rule(@rule.name) }
  @rule.needs.map(action => Demand { action, reason })
}

pub type Rules { matchers: List<Matcher>, default: Text }

pub fn Rules.new(rules: [Rule], default: Str, actions: Actions) -> Rules {
  if not actions.has(default) { fail SetupError.unknown_action(default) }
  for rule in rules {
    for name in rule.needs {
      if not actions.has(name) { fail SetupError.unknown_action(name) }
    }

    if not rule.before.suits(rule.order) or not rule.after.suits(rule.order) {
      fail SetupError.unordered_bound(rule.name)
    }
  }

  matchers = rules.map(rule => Matcher {
    rule,
    path: Pattern.new(rule.path),
    except: rule.except.map(pattern => Pattern.new(pattern)),
  })

  Rules { matchers, default }
}

// Returns what a change to a component of this kind demands, in the order of the rules.
pub fn Rules.demands(self, change: Change, kind: Str) -> List<Demand> {
  spec is_changed = not change.before.is_same_as(change.after)
  spec path = split_path(change.path)

  // A change demands what each rule that matches it, or might, does. It demands the default exactly
  // when no rule recognizes it, and it demands nothing else.
  claim every demand: Demand {
    result.has(demand)
      == (is_changed
        and if demand.reason is :default {
          demand.action == @default
            and @matchers.all(matcher => matcher.judge(change, path, kind) is not :yes)
        } else {
          @matchers.any(matcher => matcher.demands(matcher.judge(change, path, kind)).has(demand))
        })
  }

  if change.before.is_same_as(change.after) { return [] }

  names = split_path(change.path)
  var demands = List<Demand>(), is_recognized = false
  for at, matcher in @matchers {
    invariant is_recognized == @matchers[..at].any(done => done.judge(change, names, kind) is :yes)
    invariant every demand: Demand {
      demands.has(demand)
        == @matchers[..at].any(done => done.demands(done.judge(change, names, kind)).has(demand))
    }

    verdict = matcher.judge(change, names, kind)
    if verdict is :yes { is_recognized = true }
    demands.append(matcher.demands(verdict))
  }

  if not is_recognized { demands.push(Demand { action: @default, reason: :default }) }
  Set.of(demands).keys()
}
