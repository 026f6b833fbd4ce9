// Turns what each component needs into steps, and spreads those to its dependents.

import ./actions { Actions }
import ./components { Component, Components }
import ./guarantees {
  has_dependencies_first, has_every_spread_cause, has_no_covered_step, is_called_for, is_in_order, is_kept_up, is_met,
  is_spread_by,
}
import ./plans { Cause, Step }

// `needed` has the causes that each component's own changes give it.
pub fn schedule(
  actions: Actions,
  components: Components,
  needed: Map<Text, List<Cause>>,
) -> List<Step> {
  claim has_no_covered_step(actions, result)
  claim every component in components.ordered {
    every cause in causes_at(needed, component.name) {
      is_met(actions, result, component.name, cause)
    }
  }

  claim every component in components.ordered { is_kept_up(actions, result, component) }
  claim has_every_spread_cause(actions, components, result)
  claim has_dependencies_first(components, result)
  claim is_in_order(actions, components, result)
  claim every step in result { is_called_for(actions, step) }
  claim every step in result {
    every cause in step.causes {
      causes_at(needed, step.component).has(cause)
        or is_spread_by(actions, components, result, step.component, cause)
    }
  }

  // Dependencies come first, so one pass is enough. `passed_on` has the causes that each finished
  // component gives to its dependents.
  var steps = List<Step>(), passed_on = Map<Text, List<Cause>>()
  for at, component in components.ordered {
    invariant every step in steps { components.is_among_first(step.component, at) }
    invariant every done in components.ordered[..at] {
      every cause in causes_at(needed, done.name) { is_met(actions, steps, done.name, cause) }
    }

    invariant is_in_order(actions, components, steps)
    invariant every done in components.ordered[..at] { is_kept_up(actions, steps, done) }
    invariant every index, step in steps {
      every needs in actions.spreads(step.action) {
        causes_at(passed_on, step.component).has(Cause { needs, origin: :step(index) })
      }
    }

    invariant every name: Text {
      every cause in causes_at(passed_on, name) {
        cause.origin is :step(index)
          and index < steps.size
          and steps[index].component == name
          and actions.spreads(steps[index].action).has(cause.needs)
      }
    }

    causes = causes_for(component, needed, passed_on)
    added = steps_for(actions, component.name, causes)
    if not added.is_empty() {
      passed_on[component.name] = spread_by(actions, added, steps.size)
    }

    // These two keep the proof quick.
    prove every done in components.ordered[..at] { is_kept_up(actions, steps + added, done) } by {
      stays_kept_up(actions, steps, added, done)
    }

    prove is_kept_up(actions, steps + added, component) by {
      becomes_kept_up(actions, steps, added, component, causes)
    }

    steps.append(added)
  }

  steps
}

pub fn causes_at(causes: Map<Text, List<Cause>>, component: Str) -> List<Cause> {
  causes.get(component) else []
}

// What a component's own changes need, and then what its dependencies spread to it.
fn causes_for(
  component: Component,
  needed: Map<Text, List<Cause>>,
  passed_on: Map<Text, List<Cause>>,
) -> List<Cause> {
  claim every cause in causes_at(needed, component.name) { result.has(cause) }
  claim every dependency in component.depends_on {
    every cause in causes_at(passed_on, dependency) { result.has(cause) }
  }

  claim every cause in result {
    causes_at(needed, component.name).has(cause)
      or any dependency in component.depends_on { causes_at(passed_on, dependency).has(cause) }
  }

  var causes = causes_at(needed, component.name)
  for dependency in component.depends_on { causes.append(causes_at(passed_on, dependency)) }
  causes
}

// The fewest steps on one component that take care of all these causes.
fn steps_for(actions: Actions, component: Str, causes: [Cause]) -> List<Step> {
  claim every step in result { step.component == component and is_called_for(actions, step) }
  claim every step in result {
    every cause in step.causes { causes.has(cause) }
  }

  claim has_no_covered_step(actions, result)
  claim every cause in causes { is_met(actions, result, component, cause) }
  claim every j in 0..result.size {
    every i in 0..j {
      actions.position(result[i].action) <= actions.position(result[j].action)
    }
  }

  actions.strongest(causes.map(cause => cause.needs)).map(action => Step {
    component,
    action,
    disruption: actions.disruption(action),
    causes: causes.filter(cause => actions.covers(action, cause.needs)),
  })
}

// What these steps make each dependent need, if the first of them is at index `start` in the plan.
fn spread_by(actions: Actions, steps: [Step], start: Size) -> List<Cause> {
  proved require start + steps.size <= Size.largest()
  claim every at, step in steps {
    every needs in actions.spreads(step.action) {
      result.has(Cause { needs, origin: :step(start + at) })
    }
  }

  claim every cause in result {
    cause.origin is :step(index)
      and start <= index < start + steps.size
      and actions.spreads(steps[index - start].action).has(cause.needs)
  }

  var causes = List<Cause>()
  for at, step in steps {
    for needs in actions.spreads(step.action) {
      causes.push(Cause { needs, origin: :step(start + at) })
    }
  }

  causes
}

proof fn stays_kept_up(actions: Actions, steps: [Step], added: [Step], done: Component) {
  require is_kept_up(actions, steps, done), steps.size + added.size <= Size.largest()
  require every step in added {
    step.component != done.name and not done.depends_on.has(step.component)
  }

  claim is_kept_up(actions, steps + added, done)
}

proof fn becomes_kept_up(
  actions: Actions,
  steps: [Step],
  added: [Step],
  next: Component,
  causes: [Cause],
) {
  require steps.size + added.size <= Size.largest()
  require every step in steps { step.component != next.name }
  require every step in added { not next.depends_on.has(step.component) }
  require every index, step in steps {
    if next.depends_on.has(step.component) {
      every needs in actions.spreads(step.action) {
        causes.has(Cause { needs, origin: :step(index) })
      }
    }
  }

  require every cause in causes { is_met(actions, added, next.name, cause) }
  claim is_kept_up(actions, steps + added, next)
}
