// The most disruptive thing that each action leads to, once it has spread as far as it goes.
// Actions spread through drained components, but only those in service can have a peak.

import ./actions { Actions }
import ./components { Component, Components }

// The most disruptive action that something requires, and a component in service that needs it.
pub data Peak { component: Text, action: Text, disruption: Int }

// `downstream` goes by component and then by action. It only has the actions that lead to something
// worse than themselves, or, on a drained component, to anything on one in service.
pub type Peaks { downstream: Map<Text, Map<Text, Peak>>, drained: Set<Text> }

pub fn Peaks.new(actions: Actions, components: Components) -> Peaks {
  claim result.is_complete(actions, components)
  claim result.are_real(actions, components)

  // This has nothing to do with peaks. Scheduling needs it, and it's claimed here because this is
  // where a planner calls `spreading_pairs`.
  claim actions.can_list_strongest_spreads()

  // Dependents come first, so a component's own peaks are final by the time that it's reached.
  spreading = actions.spreading_pairs()
  var peaks = Peaks { downstream: Map(), drained: components.drained_names() }
  for at, component in reverse components.ordered {
    invariant peaks.has_own_disruption(actions)
    invariant every done in components.ordered[at..] {
      every pair in spreading { peaks.is_passed_up(actions, done, pair.0, pair.1) }
    }

    for count, (action, spread) in spreading {
      invariant peaks.are_real(actions, components)
      invariant peaks.has_own_disruption(actions)
      invariant every done in components.ordered[at + 1..] {
        every pair in spreading { peaks.is_passed_up(actions, done, pair.0, pair.1) }
      }

      invariant every pair in spreading[..count] {
        peaks.is_passed_up(actions, component, pair.0, pair.1)
      }

      peaks.pass_up(actions, proof_only(components), component, action, spread)
    }
  }

  peaks
}

// Records that doing `action` to any of a component's dependencies makes it need `spread`.
fn Peaks.pass_up(
  edit self,
  actions: Actions,
  components: ProofOnly<Components>,
  dependent: Component,
  action: Str,
  spread: Str,
) {
  proved require not dependent.depends_on.has(dependent.name)
  proved require components.ordered.has(dependent), actions.spreads(action, spread)
  proved require @are_real(actions, components)
  claim @are_real(actions, components)
  claim @is_passed_up(actions, dependent, action, spread)
  claim @only_rose_at(actions, old self, dependent.depends_on)

  peak = @of(actions, dependent.name, spread) else return
  prove leads_to(actions, components, dependent.name, spread, peak)
  prove every name in dependent.depends_on { leads_to(actions, components, name, action, peak) }
  for at, dependency in dependent.depends_on {
    invariant @only_rose_at(actions, old self, dependent.depends_on)
    invariant @are_real(actions, components)
    invariant every done in dependent.depends_on[..at] {
      @height(actions, done, action) >= peak.disruption
    }

    known = @disruption(actions, dependency, action)
    if known is some(highest) and highest >= peak.disruption { continue }
    @downstream.get_or_insert(dependency, Map())[action] = peak
  }
}

// The worst that comes of doing an action to a component, which may be that action itself. Returns
// none if nothing comes of it on any component in service.
pub fn Peaks.of(self, actions: Actions, component: Str, action: Str) -> Peak? {
  if @downstream.get(component) is some(worse) and worse.get(action) is some(peak) { return peak }
  if @drained.has(component) { return none }
  Peak { component, action, disruption: actions.disruption(action) }
}

// The disruption of the peak that `of` returns, found without copying its names.
fn Peaks.disruption(self, actions: Actions, component: Str, action: Str) -> Int? {
  if @downstream.get(component) is some(worse) and worse.get(action) is some(peak) {
    return peak.disruption
  }

  if @drained.has(component) { none } else { actions.disruption(action) }
}

// The lowest limit that an action on a component fits under, which is any if it has no peak.
pub spec fn Peaks.height(self, actions: Actions, component: Str, action: Str) -> Int {
  if @downstream.get(component) is some(worse) and worse.get(action) is some(peak) {
    return peak.disruption
  }

  if @drained.has(component) { return Int.min_value() }
  if actions.has(action) { actions.disruption(action) } else { 0 }
}

// No peak is lower than its own action on a component in service, or than the peak of anything that
// the action spreads.
pub spec fn Peaks.is_complete(self, actions: Actions, components: Components) -> Bool {
  @has_own_disruption(actions) and every component in components.ordered {
    every action: Text {
      if actions.has(action) {
        every spread in actions.strongest_spreads(action) {
          @is_passed_up(actions, component, action, spread)
        }
      }
    }
  }
}

spec fn Peaks.has_own_disruption(self, actions: Actions) -> Bool {
  every component: Text {
    every action: Text {
      if actions.has(action) and not @drained.has(component) {
        @height(actions, component, action) >= actions.disruption(action)
      }
    }
  }
}

spec fn Peaks.is_passed_up(
  self,
  actions: Actions,
  dependent: Component,
  action: Str,
  spread: Str,
) -> Bool {
  every dependency in dependent.depends_on {
    @height(actions, dependency, action) >= @height(actions, dependent.name, spread)
  }
}

spec fn Peaks.only_rose_at(self, actions: Actions, before: Peaks, names: [Text]) -> Bool {
  every component: Text {
    every action: Text {
      @height(actions, component, action) >= before.height(actions, component, action)
        and (names.has(component)
          or @height(actions, component, action) == before.height(actions, component, action))
    }
  }
}

spec fn Peaks.stored(self, component: Str, action: Str) -> Peak? {
  (try @downstream.get(component)).get(action)
}

// No peak is made up, and the components that are passed over are just the drained ones.
pub spec fn Peaks.are_real(self, actions: Actions, components: Components) -> Bool {
  every component: Text {
    @drained.has(component) == components.is_drained(component) and every action: Text {
      if @stored(component, action) is some(peak) {
        leads_to(actions, components, component, action, peak)
      }
    }
  }
}

// The peak is this action on this component, or is reached from it by spreading to dependents.
// Either way, its own component is in service.
pub spec fn leads_to(
  actions: Actions,
  components: Components,
  component: Str,
  action: Str,
  peak: Peak,
) -> Bool {
  decreases components.ordered.size - components.position(component)

  (peak.component == component
      and not components.is_drained(component)
      and peak.action == action
      and actions.has(action)
      and peak.disruption == actions.disruption(action))
    or any dependent in components.ordered {
      dependent.depends_on.has(component) and any spread: Text {
        actions.spreads(action, spread)
          and leads_to(actions, components, dependent.name, spread, peak)
      }
    }
}
