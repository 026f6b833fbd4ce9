// Finds the changes behind a plan's steps. `changes_behind` walks back from one step, and
// `changes_behind_each_step` walks forward through them all. Each is followed by its own helpers.

part of plans

// The indexes in `changes` of all that lead to the step at this index, in increasing order. Each of
// them needs something that the step does, either directly or by what its own action spreads.
// It visits every step behind this one, so to ask about them all, use `changes_behind_each_step`.
pub fn Plan.changes_behind(self, step_index: Size) -> List<Int> {
  require step_index < @steps.size

  // An earlier step also takes care of milder changes that spread nothing here. So `leading` has,
  // for each step, the actions on its component that do lead here. Later steps go first.
  var leading =
    Map.of_pairs([(Int(step_index), actions_done_by(@policy_actions, @steps[step_index].action))])
  var indexes = Set<Int>()
  for at in reverse @steps_behind(step_index) {
    wanted = leading.swap_remove(at) else panic("a later step has this one as a cause")
    spreading = actions_that_spread(@policy_actions, wanted)
    for cause in @steps[at].causes {
      match cause.origin {
        :change(index, _) => if wanted.has(cause.needs) { indexes.add(index) }
        :step(earlier) => leading.get_or_insert(earlier, Set()).extend(spreading)
      }
    }
  }

  indexes.keys().sorted()
}

// This step and all that spread to it, however indirectly, in the plan's order.
fn Plan.steps_behind(self, step_index: Int) -> List<Int> {
  graph.reachable([step_index], from => @steps[from].earlier_steps()).keys().sorted()
}

// What `changes_behind` returns for each step, in the plan's order, worked out in one pass.
pub fn Plan.changes_behind_each_step(self) -> List<List<Int>> {
  // Changes that need the same action of the same step spread alike, so they're followed as one
  // bundle. `reached` has the indexes of the bundles behind each step, by what they need there.
  var bundles = List<List<Int>>(), reached = List<List<(Text, List<Int>)>>()
  var cache = SpreadCache.new()
  for step in @steps {
    var arriving = Map<Text, Set<Int>>()
    for needs, bundle in step.changes_by_need() {
      arriving.get_or_insert(needs, Set()).add(bundles.size)
      bundles.push(bundle)
    }

    // Only the strongest needs are followed, since weaker ones spread nothing that those don't.
    for earlier in Set.of(step.earlier_steps()) {
      for (source, indexes) in reached[earlier] {
        edit spread = cache.get(
          source,
          step.action,
          () => strongest_spreads_to(@policy_actions, source, step.action),
        )
        for needs in spread { arriving.get_or_insert(needs, Set()).extend(indexes) }
      }
    }

    reached.push(arriving.map((needs, indexes) => (needs, indexes.keys())))
  }

  reached.map(by_need => {
    var behind = by_need.flat_map(((_, indexes)) => indexes.flat_map(at => bundles[at]))
    behind.sort()
    behind.dedup()
    behind
  })
}

fn Step.changes_by_need(self) -> Map<Text, List<Int>> {
  var indexes = Map<Text, List<Int>>()
  for cause in @causes {
    if cause.origin is :change(index, _) { indexes.get_or_insert(cause.needs, []).push(index) }
  }

  indexes
}

// The steps that spread to this one. Both walks follow these.
fn Step.earlier_steps(self) -> List<Int> {
  @causes.filter_map(cause => if cause.origin is :step(index) { Int(index) } else { none })
}
