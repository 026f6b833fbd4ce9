// Turns what each component needs into steps, and spreads those to its dependents.

part scheduling_proofs

import ./actions { Actions }
import ./components { Component, Components }
import ./guarantees {
  has_dependencies_first, has_every_spread_cause, has_no_covered_step, is_called_for, is_in_order,
  is_kept_up, is_met, is_spread_by, lists_what_spreads,
}
import ./plans { Cause, Step }
import ./spread_cache { SpreadCache }

// A step that spreads something to its component's dependents. `index` is its place in the plan.
data Source { index: Size, action: Text, strongest_spreads: List<Text> }

// `needed` has the causes that each component's own changes give it.
pub fn schedule(
  actions: Actions,
  components: Components,
  needed: Map<Text, List<Cause>>,
) -> List<Step> {
  // `Peaks.new` has listed them for every action, so listing them again can't panic.
  proved require actions.can_list_strongest_spreads()

  claim has_no_covered_step(actions, result)
  claim every component in components.ordered {
    every cause in causes_at(needed, component.name) {
      is_met(actions, result, component.name, cause)
    }
  }

  claim every component in components.ordered { is_kept_up(actions, result, component) }
  claim has_every_spread_cause(actions, components, result)
  claim has_dependencies_first(components, result)
  claim is_in_order(actions, components, result)
  claim every step in result { is_called_for(actions, step) }
  claim every step in result {
    every cause in step.causes {
      causes_at(needed, step.component).has(cause)
        or is_spread_by(actions, components, result, step, cause)
    }
  }

  // Dependencies come first, so one pass is enough. `spreading` has the sources on each finished
  // component.
  var steps = List<Step>(), spreading = Map<Text, List<Source>>(), cache = SpreadCache.new()
  for at, component in components.ordered {
    invariant every step in steps { components.is_among_first(step.component, at) }
    invariant every done in components.ordered[..at] {
      every cause in causes_at(needed, done.name) { is_met(actions, steps, done.name, cause) }
    }

    invariant cache.is_right(actions)
    invariant has_every_spread_cause(actions, components, steps)
    invariant is_in_order(actions, components, steps)
    invariant every done in components.ordered[..at] { is_kept_up(actions, steps, done) }
    invariant has_every_source(actions, spreading, steps)
    invariant has_only_real_sources(actions, spreading, steps)

    own = causes_at(needed, component.name)
    sources = sources_for(component, spreading)
    added = steps_for(actions, component.name, own, sources, edit cache)

    // These three keep the proof quick.
    prove every done in components.ordered[..at] { is_kept_up(actions, steps + added, done) } by {
      stays_kept_up(actions, steps, added, done)
    }

    prove is_kept_up(actions, steps + added, component) by {
      becomes_kept_up(actions, steps, added, component)
    }

    prove has_every_spread_cause(actions, components, steps + added) by {
      keeps_every_spread_cause(actions, components, steps, added)
    }

    added_sources = sources_among(actions, added, steps.size)
    if not added_sources.is_empty() { spreading[component.name] = added_sources }
    steps.append(added)
  }

  steps
}

pub fn causes_at(causes: Map<Text, List<Cause>>, component: Str) -> [Cause] {
  causes.get(component) else []
}

fn sources_at(spreading: Map<Text, List<Source>>, component: Str) -> [Source] {
  spreading.get(component) else []
}

// The sources on the component's direct dependencies.
fn sources_for(component: Component, spreading: Map<Text, List<Source>>) -> List<read Source> {
  claim every dependency in component.depends_on {
    every source in sources_at(spreading, dependency) { result.has(source) }
  }

  claim every source in result {
    any dependency in component.depends_on { sources_at(spreading, dependency).has(source) }
  }

  var sources = List<read Source>()
  for dependency in component.depends_on {
    for source in sources_at(spreading, dependency) { sources.push(source) }
  }

  sources
}

// The fewest steps on one component that take care of its own changes' causes, and of all that the
// sources spread.
fn steps_for(
  actions: Actions,
  component: Text,
  own: [Cause],
  sources: [read Source],
  edit cache: SpreadCache,
) -> List<Step> {
  proved require cache.is_right(actions), every source in sources { source.is_right(actions) }

  claim cache.is_right(actions)
  claim every step in result { step.component == component and is_called_for(actions, step) }
  claim every step in result {
    are_causes_for(actions, step.action, own, sources, step.causes)
  }

  claim has_no_covered_step(actions, result)
  claim every cause in own { is_met(actions, result, component, cause) }
  claim every source in sources {
    every needs in source.strongest_spreads {
      is_met(actions, result, component, Cause { needs, origin: :step(source.index) })
    }
  }

  claim every j in 0..result.size {
    every i in 0..j {
      actions.position(result[i].action) <= actions.position(result[j].action)
    }
  }

  chosen = actions.strongest(needs_of(own, sources))
  var steps = List<Step>()
  for at, action in chosen {
    invariant cache.is_right(actions) and steps.size == at
    invariant every done, step in steps {
      step.component == component
        and step.action == chosen[done]
        and actions.has(step.action)
        and step.disruption == actions.disruption(step.action)
        and are_causes_for(actions, step.action, own, sources, step.causes)
    }

    causes = causes_for(actions, action, own, sources, edit cache)
    steps.push(Step { component, action, disruption: actions.disruption(action), causes })
  }

  prove every step in steps {
    every source in sources {
      every needs in source.strongest_spreads {
        if actions.covers(step.action, needs) {
          step.causes.has(Cause { needs, origin: :step(source.index) })
        }
      }
    }
  } by {
    strongest_is_listed(actions, step, source, needs)
  }

  steps
}

fn needs_of(own: [Cause], sources: [read Source]) -> List<Text> {
  claim every cause in own { result.has(cause.needs) }
  claim every source in sources {
    every need in source.strongest_spreads { result.has(need) }
  }

  claim every need in result {
    own.any(cause => cause.needs == need)
      or sources.any(source => source.strongest_spreads.has(need))
  }

  var needs = own.map(cause => cause.needs)
  for source in sources { needs.extend(source.strongest_spreads) }
  needs
}

// A step lists those of its component's own causes that it covers, and then the strongest that it
// covers of what each source spreads.
fn causes_for(
  actions: Actions,
  action: Text,
  own: [Cause],
  sources: [read Source],
  edit cache: SpreadCache,
) -> List<Cause> {
  proved require cache.is_right(actions)
  claim cache.is_right(actions)
  claim are_causes_for(actions, action, own, sources, result)

  var causes = own.filter(cause => actions.covers(action, cause.needs))
  for source in sources {
    edit spread =
      cache.get(source.action, action, () => actions.strongest_spreads_to(source.action, action))
    for needs in spread { causes.push(Cause { needs, origin: :step(source.index) }) }
  }

  causes
}

// The first of these steps is at index `start` in the plan.
fn sources_among(actions: Actions, steps: [Step], start: Size) -> List<Source> {
  proved require start + steps.size <= Size.largest()
  claim every at, step in steps {
    actions.strongest_spreads(step.action).is_empty()
      or any source in result { source.index == start + at }
  }

  claim every source in result {
    start <= source.index < start + steps.size
      and source.action == steps[source.index - start].action
      and source.is_right(actions)
  }

  var sources = List<Source>()
  for at, step in steps {
    strongest_spreads = actions.strongest_spreads(step.action)
    if strongest_spreads.is_empty() { continue }
    sources.push(Source { index: start + at, action: step.action, strongest_spreads })
  }

  sources
}
