// Turns what each component needs into steps, and spreads those to its dependents.

part scheduling_proofs

import ./actions { Actions }
import ./components { Component, Components }
import ./guarantees {
  has_dependencies_first, has_every_spread_cause, has_no_covered_step, is_called_for, is_in_order,
  is_kept_up, is_met, is_spread_by, lists_what_spreads,
}
import ./plans { Cause, Step }

// The answers of `Actions.spreads_to` so far. A plan asks about the same few pairs of actions at
// every dependency.
type SpreadCache { answers: Map<(Text, Text), List<Text>> = Map() }

// `needed` has the causes that each component's own changes give it.
pub fn schedule(
  actions: Actions,
  components: Components,
  needed: Map<Text, List<Cause>>,
) -> List<Step> {
  // `Peaks.new` has listed them for every action, so listing them again can't panic.
  proved require actions.can_list_strongest_spreads()

  claim has_no_covered_step(actions, result)
  claim every component in components.ordered {
    every cause in causes_at(needed, component.name) {
      is_met(actions, result, component.name, cause)
    }
  }

  claim every component in components.ordered { is_kept_up(actions, result, component) }
  claim has_every_spread_cause(actions, components, result)
  claim has_dependencies_first(components, result)
  claim is_in_order(actions, components, result)
  claim every step in result { is_called_for(actions, step) }
  claim every step in result {
    every cause in step.causes {
      causes_at(needed, step.component).has(cause)
        or is_spread_by(actions, components, result, step, cause)
    }
  }

  // Dependencies come first, so one pass is enough. `passed_on` has the strongest causes that each
  // finished component gives to its dependents.
  var steps = List<Step>(), passed_on = Map<Text, List<Cause>>(), cache = SpreadCache {}
  for at, component in components.ordered {
    invariant every step in steps { components.is_among_first(step.component, at) }
    invariant every done in components.ordered[..at] {
      every cause in causes_at(needed, done.name) { is_met(actions, steps, done.name, cause) }
    }

    invariant cache.is_right(actions)
    invariant has_every_spread_cause(actions, components, steps)
    invariant is_in_order(actions, components, steps)
    invariant every done in components.ordered[..at] { is_kept_up(actions, steps, done) }
    invariant every index, step in steps {
      every needs in actions.strongest_spreads(step.action) {
        causes_at(passed_on, step.component).has(Cause { needs, origin: :step(index) })
      }
    }

    invariant every name: Text {
      every cause in causes_at(passed_on, name) {
        cause.origin is :step(index)
          and index < steps.size
          and steps[index].component == name
          and actions.strongest_spreads(steps[index].action).has(cause.needs)
      }
    }

    own = causes_at(needed, component.name)
    inherited = inherited_by(component, passed_on)
    added = steps_for(actions, component.name, own, inherited, steps, edit cache)
    if not added.is_empty() {
      passed_on[component.name] = spread_by(actions, added, steps.size)
    }

    // These three keep the proof quick.
    prove every done in components.ordered[..at] { is_kept_up(actions, steps + added, done) } by {
      stays_kept_up(actions, steps, added, done)
    }

    prove is_kept_up(actions, steps + added, component) by {
      becomes_kept_up(actions, steps, added, component, inherited)
    }

    prove has_every_spread_cause(actions, components, steps + added) by {
      keeps_every_spread_cause(actions, components, steps, added)
    }

    steps.append(added)
  }

  steps
}

pub fn causes_at(causes: Map<Text, List<Cause>>, component: Str) -> List<Cause> {
  causes.get(component) else []
}

fn inherited_by(component: Component, passed_on: Map<Text, List<Cause>>) -> List<Cause> {
  claim every dependency in component.depends_on {
    every cause in causes_at(passed_on, dependency) { result.has(cause) }
  }

  claim every cause in result {
    any dependency in component.depends_on { causes_at(passed_on, dependency).has(cause) }
  }

  component.depends_on.flat_map(dependency => causes_at(passed_on, dependency))
}

// The fewest steps on one component that take care of its own changes' causes, and of those that it
// inherits from the `earlier` steps.
fn steps_for(
  actions: Actions,
  component: Str,
  own: [Cause],
  inherited: [Cause],
  earlier: [Step],
  edit cache: SpreadCache,
) -> List<Step> {
  proved require cache.is_right(actions)
  proved require is_inherited(actions, inherited, earlier)

  claim cache.is_right(actions)
  claim every step in result { step.component == component and is_called_for(actions, step) }
  claim every step in result { lists_its_causes(actions, step, own, inherited, earlier) }
  claim has_no_covered_step(actions, result)
  claim every cause in own { is_met(actions, result, component, cause) }
  claim every cause in inherited { is_met(actions, result, component, cause) }
  claim every j in 0..result.size {
    every i in 0..j {
      actions.position(result[i].action) <= actions.position(result[j].action)
    }
  }

  var needs = own.map(cause => cause.needs)
  for cause in inherited { needs.push(cause.needs) }
  chosen = actions.strongest(needs)

  // A lone step covers all that it inherits, so it has no weaker causes to look up.
  if chosen is [action] {
    return [
      Step { component, action, disruption: actions.disruption(action), causes: own + inherited },
    ]
  }

  sources = sources_of(inherited)
  var steps = List<Step>()
  for at, action in chosen {
    invariant cache.is_right(actions) and steps.size == at
    invariant every done, step in steps {
      step.component == component
        and step.action == chosen[done]
        and actions.has(step.action)
        and step.disruption == actions.disruption(step.action)
        and lists_its_causes(actions, step, own, inherited, earlier)
    }

    var causes = own.filter(cause => actions.covers(action, cause.needs))
    causes.append(cache.causes_for(actions, action, sources, earlier))
    steps.push(Step { component, action, disruption: actions.disruption(action), causes })
  }

  prove every step in steps {
    every cause in inherited {
      if actions.covers(step.action, cause.needs) { step.causes.has(cause) }
    }
  } by {
    strongest_is_listed(actions, step, own, inherited, earlier, cause)
  }

  steps
}

// The indexes of the steps that these causes spread from. Each step's causes are side by side.
fn sources_of(causes: [Cause]) -> List<Size> {
  claim every index: Size { result.has(index) == comes_from(causes, index) }

  var sources = causes.filter_map(cause => if cause.origin is :step(index) { index } else { none })
  sources.dedup()
  sources
}

// The causes that the `earlier` steps at these indexes give to a step that does `action`.
fn SpreadCache.causes_for(
  edit self,
  actions: Actions,
  action: Str,
  sources: [Size],
  earlier: [Step],
) -> List<Cause> {
  proved require @is_right(actions), every index in sources { index < earlier.size }
  claim @is_right(actions)
  claim every index in sources {
    lists_what_spreads(actions, result, action, index, earlier[index].action)
  }

  claim every cause in result {
    cause.origin is :step(index)
      and sources.has(index)
      and actions.is_strongest_spread_to(earlier[index].action, action, cause.needs)
  }

  var causes = List<Cause>()
  for index in sources {
    source = earlier[index].action
    edit spread = @answers.get_or_insert_by(
      (source, action),
      () => actions.strongest_spreads_to(source, action),
    )
    for needs in spread { causes.push(Cause { needs, origin: :step(index) }) }
  }

  causes
}

// What these steps make each dependent need, if the first of them is at index `start` in the plan.
fn spread_by(actions: Actions, steps: [Step], start: Size) -> List<Cause> {
  proved require start + steps.size <= Size.largest()
  claim every at, step in steps {
    every needs in actions.strongest_spreads(step.action) {
      result.has(Cause { needs, origin: :step(start + at) })
    }
  }

  claim every cause in result {
    cause.origin is :step(index)
      and start <= index < start + steps.size
      and actions.strongest_spreads(steps[index - start].action).has(cause.needs)
  }

  var causes = List<Cause>()
  for at, step in steps {
    for needs in actions.strongest_spreads(step.action) {
      causes.push(Cause { needs, origin: :step(start + at) })
    }
  }

  causes
}
