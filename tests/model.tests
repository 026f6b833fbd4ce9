// Compares the package with a slow, plain model, which calls none of its code.

import impact {
  Action, Cause, Change, Component, Deferred, Link, Member, Order, Plan, Planner, Reason, Rule,
  Step, Value, ValueTest,
}
import ./worlds { World, random_drained_world, random_linked_world, random_world }

// A component and an action.
type Job = (Text, Text)

fn action_named(world: World, name: Str) -> Action {
  world.policy.actions.first_where(action => action.name == name) else panic("it's declared")
}

fn component_named(world: World, name: Str) -> Component {
  world.components.first_where(component => component.name == name) else panic("it's declared")
}

fn covers(world: World, strong: Str, weak: Str) -> Bool {
  strong == weak or action_named(world, strong).covers.any(next => covers(world, next, weak))
}

// Directly or through others.
fn relies_on(world: World, dependent: Str, dependency: Str) -> Bool {
  component_named(world, dependent).depends_on
    .any(next => next == dependency or relies_on(world, next, dependency))
}

fn path_matches(pattern: Str, path: Str) -> Bool {
  match pattern {
    "**" => true
    "a.**" => path == "a" or path.starts_with("a.")
    "a.*" => path.starts_with("a.")
    "*.x" => path is "a.x" | "b.x" | `a\\.x`
    `**.*\.x` => path is `a\.x` | `a.y\.x`
    else => pattern == path
  }
}

fn number(value: Value) -> F64? {
  match value {
    :int(n) => F64(n)
    :float(x) if not x.is_nan() => x
    else => none
  }
}

fn is_same(a: Value, b: Value) -> Bool {
  if a is :float(x) and b is :float(y) and x.is_nan() and y.is_nan() { return true }
  a == b or (number(a) is some(x) and number(b) == x)
}

// Lets `==` compare changes that hold a NaN, by going by each float's bits.
fn exactly(changes: [Change]) -> List<(Text, Text, (Value?, u64), (Value?, u64))> {
  changes.map(
    change => (change.component, change.path, by_bits(change.before), by_bits(change.after))
  )
}

fn by_bits(value: Value) -> (Value?, u64) {
  if value is :float(x) { (none, x.bits()) } else { (value, 0) }
}

// Where a value stands in an order. The only custom order in these worlds goes by a text's length.
fn place(order: Order, value: Value) -> F64? {
  match order {
    :numbers => number(value)
    :scale(names) => F64(try names.find_where(name => value == :text(name)))
    :custom(_) => if value is :text(words) { F64(words.size) } else { none }
  }
}

// Whether `holds` is true of two values. If one has no place, `if_unknown` is the answer.
fn compared(
  order: Order,
  a: Value,
  b: Value,
  if_unknown: Bool,
  holds: fn(F64, F64) -> Bool,
) -> Bool {
  if a is :absent or b is :absent { return false }
  if place(order, a) is some(x) and place(order, b) is some(y) { holds(x, y) } else { if_unknown }
}

fn type_name(value: Value) -> Text? {
  match value {
    :absent => none
    :bool(_) => "boolean"
    :int(_) | :float(_) => "number"
    :text(_) => "text"
  }
}

fn is_wrong_type(value: Value, listed: [Value]) -> Bool {
  types = listed.filter_map(other => type_name(other))
  type_name(value) is some(name) and not types.is_empty() and not types.has(name)
}

fn passes(test: ValueTest, order: Order, value: Value, if_unknown: Bool) -> Bool {
  match test {
    :any => true
    :one_of(listed) | :none_of(listed) if is_wrong_type(value, listed) => if_unknown
    :one_of(listed) => listed.any(other => is_same(value, other))
    :none_of(listed) => listed.all(other => not is_same(value, other))
    :below(bound) => compared(order, value, bound, if_unknown, (x, y) => x < y)
    :at_most(bound) => compared(order, value, bound, if_unknown, (x, y) => x <= y)
    :at_least(bound) => compared(order, value, bound, if_unknown, (x, y) => x >= y)
    :above(bound) => compared(order, value, bound, if_unknown, (x, y) => x > y)
  }
}

fn rule_matches(world: World, rule: Rule, change: Change, if_unknown: Bool) -> Bool {
  goes_that_way = match rule.direction {
    :any => true
    :up => compared(rule.order, change.before, change.after, if_unknown, (x, y) => x < y)
    :down => compared(rule.order, change.before, change.after, if_unknown, (x, y) => x > y)
    :added => change.before is :absent
    :removed => change.after is :absent
  }

  goes_that_way
    and (rule.kind is none or rule.kind == component_named(world, change.component).kind)
    and path_matches(rule.path, change.path)
    and not rule.except.any(pattern => path_matches(pattern, change.path))
    and passes(rule.before, rule.order, change.before, if_unknown)
    and passes(rule.after, rule.order, change.after, if_unknown)
}

fn demands(world: World, change: Change) -> List<(Text, Reason)> {
  var found = List<(Text, Reason)>()
  if is_same(change.before, change.after) { return found }
  for rule in world.policy.rules {
    for action in rule.needs {
      if rule_matches(world, rule, change, false) {
        found.push((action, :rule(rule.name)))
      } else if rule_matches(world, rule, change, true) {
        found.push((action, :possible_rule(rule.name)))
      }
    }
  }

  if not world.policy.rules.any(rule => rule_matches(world, rule, change, false)) {
    found.push((world.policy.default, :default))
  }

  found
}

// All that gets done for these changes, if doing an action also does those that it covers.
fn all_jobs(world: World, batch: [Change]) -> List<Job> {
  var jobs = List<Job>()
  for change in batch {
    for (action, _) in demands(world, change) { jobs.push_unique((change.component, action)) }
  }

  var at = 0
  while at < jobs.size {
    (component, name) = copy jobs[at]
    action = action_named(world, name)
    for covered in action.covers { jobs.push_unique((component, covered)) }
    for dependent in world.components.filter(other => other.depends_on.has(component)) {
      for spread in action.spreads { jobs.push_unique((dependent.name, spread)) }
    }

    at += 1
  }

  jobs
}

// Leaves out each job that another one covers.
fn strongest(world: World, jobs: [Job]) -> List<Job> {
  jobs.filter(job => {
    not jobs.any(other => other != job and other.0 == job.0 and covers(world, other.1, job.1))
  })
}

fn expected_causes(world: World, plan: Plan, step: Step) -> List<Cause> {
  declared = world.policy.actions.map(action => action.name)
  done = declared.filter(name => covers(world, step.action, name))

  var causes = List<Cause>()
  for index, change in plan.changes {
    if change.component != step.component { continue }
    for (needs, reason) in demands(world, change) {
      if done.has(needs) { causes.push(Cause { needs, origin: :change(index, reason) }) }
    }
  }

  for dependency in component_named(world, step.component).depends_on {
    for index, earlier in plan.steps {
      if earlier.component != dependency { continue }
      spread = done.filter(name => spreads(world, earlier.action).has(name))
      for (_, needs) in strongest(world, spread.map(name => (step.component, name))) {
        causes.push(Cause { needs, origin: :step(index) })
      }
    }
  }

  causes
}

fn spreads(world: World, name: Str) -> List<Text> {
  done = world.policy.actions.filter(action => covers(world, name, action.name))
  done.flat_map(action => action.spreads)
}

// What a change demands, and all that spreads from that. No other change or plan comes into it.
fn needed_jobs(world: World, change: Change) -> List<Job> {
  var jobs = demands(world, change).map(((action, _)) => (change.component, action))
  for (component, name) in all_jobs(world, [change]) {
    for dependent in world.components.filter(other => other.depends_on.has(component)) {
      for spread in action_named(world, name).spreads { jobs.push((dependent.name, spread)) }
    }
  }

  jobs
}

fn check_plan(world: World, plan: Plan) {
  jobs = plan.steps.map(step => (step.component, step.action))
  expect jobs.sorted() == strongest(world, all_jobs(world, plan.changes)).sorted()

  expect plan.changes_behind_each_step()
    == List.filled_by(plan.steps.size, at => plan.changes_behind(at))

  declared = world.policy.actions.map(action => action.name)
  needed_alone = plan.changes.map(change => needed_jobs(world, change))
  for at, step in plan.steps {
    expect step.disruption == action_named(world, step.action).disruption
    expect step.causes == expected_causes(world, plan, step)

    for later in plan.steps[at + 1..] {
      expect not relies_on(world, step.component, later.component)
      if later.component == step.component {
        expect (declared.find(step.action) else -1) < (declared.find(later.action) else -1)
      }
    }

    // A change is behind just the steps that do something that it would need in a batch of its own.
    indexes = List.filled_by(plan.changes.size, index => Int(index))
    expect plan.changes_behind(at)
      == indexes.filter(index => needed_alone[index].any(job => does(world, step, job)))

    // The changes behind a step are enough to bring it about.
    behind = plan.changes_behind(at).map(index => plan.changes[index])
    expect all_jobs(world, behind).has(jobs[at])
  }
}

test "a plan has the model's steps and causes, in a valid order" {
  world = random_world(each(0..2000))
  planner = Planner.new(world.policy, world.components)
  plan = planner.plan(world.batch)
  expect exactly(plan.changes) == exactly(world.batch)
  check_plan(world, plan)

  backward = planner.plan(world.batch.reversed())
  expect backward.steps.map(step => (step.component, step.action))
    == plan.steps.map(step => (step.component, step.action))
}

test "a change is behind steps for all that it would need alone, and behind no other" {
  world = random_world(each(0..2000))
  plan = Planner.new(world.policy, world.components).plan(world.batch)
  behind = List.filled_by(plan.steps.size, at => plan.changes_behind(at))
  for index, change in plan.changes {
    jobs = all_jobs(world, [change])

    var blamed_for = List<Step>()
    for at, step in plan.steps {
      if behind[at].has(index) { blamed_for.push(step) }
    }

    expect blamed_for.all(step => jobs.any(job => does(world, step, job)))
    expect jobs.all(job => blamed_for.any(step => does(world, step, job)))
  }
}

fn does(world: World, step: Step, job: Job) -> Bool {
  step.component == job.0 and covers(world, step.action, job.1)
}

fn is_in_service(world: World, name: Str) -> Bool { not component_named(world, name).drained }

fn jobs_in_service(world: World, batch: [Change]) -> List<Job> {
  all_jobs(world, batch).filter(job => is_in_service(world, job.0))
}

fn worst(world: World, batch: [Change]) -> Int? {
  jobs_in_service(world, batch).map(job => action_named(world, job.1).disruption).max()
}

// Checks that the peak is the worst that comes of this change alone.
fn check_peak(world: World, deferred: Deferred, change: Change) {
  peak = deferred.peak
  expect peak.disruption == worst(world, [change])
  expect peak.disruption == action_named(world, peak.action).disruption
  expect jobs_in_service(world, [change]).has((peak.component, peak.action))
}

fn names_in(path: Str) -> List<Text> {
  match path {
    `a\.x` => ["a.x"]
    `a.y\.x` => ["a", "y.x"]
    `a\\.x` => [`a\`, "x"]
    else => path.split('.').map(name => Text(name))
  }
}

fn selects(world: World, members: [Member], change: Change) -> Bool {
  members.any(member => {
    path_matches(member.path, change.path)
      and not member.except.any(pattern => path_matches(pattern, change.path))
      and (member.kind is none or member.kind == component_named(world, change.component).kind)
      and (member.component is none or member.component == change.component)
  })
}

fn ties(world: World, link: Link, a: Change, b: Change) -> Bool {
  if is_same(a.before, a.after) or is_same(b.before, b.after) { return false }
  for at in 0..link.shared_names {
    if not (names_in(a.path).get(at) is some(name) and names_in(b.path).get(at) == name) {
      return false
    }
  }

  if link.reach is :dependents {
    return component_named(world, b.component).depends_on.has(a.component)
      and selects(world, link.members[..1], a)
      and selects(world, link.members[1..], b)
  }

  (link.reach is :system or a.component == b.component)
    and selects(world, link.members, a)
    and selects(world, link.members, b)
}

// A link's name, and the indexes of two changes that it ties.
data Tie { link: Text, a: Int, b: Int }

fn all_ties(world: World) -> List<Tie> {
  var found = List<Tie>()
  for link in world.policy.links {
    for a, one in world.batch {
      for b, other in world.batch {
        if a != b and ties(world, link, one, other) { found.push(Tie { link: link.name, a, b }) }
      }
    }
  }

  found
}

fn group_of(all: [Tie], index: Int) -> List<Int> {
  var group: List<Int> = [index]
  while all.first_where(tie => group.has(tie.a) != group.has(tie.b)) is some(tie) {
    group.push_unique(tie.a)
    group.push_unique(tie.b)
  }

  group.sorted()
}

fn check_explanation(world: World, all: [Tie], group: [Int], deferred: Deferred) {
  changes = group.map(index => world.batch[index])
  highest = worst(world, changes)
  if worst(world, [deferred.change]) == highest {
    expect deferred.waits_for is none
    check_peak(world, deferred, deferred.change)
    return
  }

  blocker = deferred.waits_for else panic("a milder change has to wait for another")
  earliest =
    changes.first_where(change => worst(world, [change]) == highest) else panic("one is the worst")
  expect exactly([blocker.change]) == exactly([earliest])
  check_peak(world, deferred, earliest)

  names = world.policy.links.map(link => link.name)
  expect blocker.links
    == names.filter(name => all.any(tie => tie.link == name and group.has(tie.a)))
}

fn check_split(world: World, limit: Int) {
  split = Planner.new(world.policy, world.components).plan_within(world.batch, limit)
  check_plan(world, split.now)
  for step in split.now.steps {
    if is_in_service(world, step.component) { expect step.disruption <= limit }
  }

  all = all_ties(world)
  var fitting = List<Change>(), held_back = List<Change>()
  for index, change in world.batch {
    group = group_of(all, index)
    if worst(world, group.map(other => world.batch[other])) is some(n) and n > limit {
      check_explanation(world, all, group, split.deferred[held_back.size])
      held_back.push(change)
    } else {
      fitting.push(change)
    }
  }

  expect exactly(split.now.changes) == exactly(fitting)
  expect exactly(split.deferred.map(deferred => deferred.change)) == exactly(held_back)
}

test "without links, a change is held back exactly when it would break the limit" {
  check_split(random_world(each(0..500)), each(-1..5))
}

test "a change is held back exactly when its group would break the limit, and says why" {
  check_split(random_linked_world(each(0..1000)), each(-1..3))
}

test "only what happens to components in service holds a change back" {
  check_split(random_drained_world(each(0..1000)), each(-1..3))
}

test "draining one more component defers nothing new, and leaves the whole plan as it was" {
  world = random_drained_world(each(0..1000))
  var more_drained = copy world.components
  more_drained[each(0..more_drained.size)].drained = true
  before = Planner.new(world.policy, world.components)
  after = Planner.new(world.policy, more_drained)

  (plan, same) = (before.plan(world.batch), after.plan(world.batch))
  expect same.steps == plan.steps and same.policy_actions == plan.policy_actions
  expect exactly(same.changes) == exactly(plan.changes)

  for limit in -1..5 {
    going = exactly(after.plan_within(world.batch, limit).now.changes)
    expect exactly(before.plan_within(world.batch, limit).now.changes).all(each => going.has(each))
  }
}
