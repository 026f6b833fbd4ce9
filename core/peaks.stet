// The most disruptive thing that each action leads to, once it has spread as far as it goes.

import ./actions { Actions }
import ./components { Component, Components }

// The most disruptive action that something requires, and a component that would need it.
pub data Peak { component: Text, action: Text, disruption: Int }

// `downstream` goes by component and then by action. It only has the actions that lead to something
// worse than themselves.
pub type Peaks { downstream: Map<Text, Map<Text, Peak>> }

pub fn Peaks.new(actions: Actions, components: Components) -> Peaks {
  claim result.is_complete(actions, components)
  claim actions.can_list_spreads()

  // Dependents come first, so a component's own peaks are final by the time that it's reached.
  spreading = actions.spreading_pairs()
  var peaks = Peaks { downstream: Map() }
  for at, component in reverse components.ordered {
    invariant peaks.has_own_disruption(actions)
    invariant every done in components.ordered[at..] {
      every pair in spreading { peaks.is_passed_up(actions, done, pair.0, pair.1) }
    }

    for count, (action, spread) in spreading {
      invariant peaks.has_own_disruption(actions)
      invariant every done in components.ordered[at + 1..] {
        every pair in spreading { peaks.is_passed_up(actions, done, pair.0, pair.1) }
      }

      invariant every pair in spreading[..count] {
        peaks.is_passed_up(actions, component, pair.0, pair.1)
      }

      peaks.pass_up(actions, component, action, spread)
    }
  }

  peaks
}

// Records that doing `action` to any of a component's dependencies makes it need `spread`.
fn Peaks.pass_up(edit self, actions: Actions, dependent: Component, action: Str, spread: Str) {
  proved require not dependent.depends_on.has(dependent.name)
  claim @is_passed_up(actions, dependent, action, spread)
  claim @only_rose_at(actions, old self, dependent.depends_on)

  peak = @of(actions, dependent.name, spread)
  for at, dependency in dependent.depends_on {
    invariant @only_rose_at(actions, old self, dependent.depends_on)
    invariant every done in dependent.depends_on[..at] {
      @height(actions, done, action) >= peak.disruption
    }

    if peak.disruption > @of(actions, dependency, action).disruption {
      @downstream.get_or_insert(dependency, Map())[action] = peak
    }
  }
}

// The worst that comes of doing an action to a component, which may be that action itself.
pub fn Peaks.of(self, actions: Actions, component: Str, action: Str) -> Peak {
  if @downstream.get(component) is some(worse) and worse.get(action) is some(peak) { return peak }
  Peak { component, action, disruption: actions.disruption(action) }
}

// How disruptive the peak of an action on a component is.
pub spec fn Peaks.height(self, actions: Actions, component: Str, action: Str) -> Int {
  if @downstream.get(component) is some(worse) and worse.get(action) is some(peak) {
    return peak.disruption
  }

  if actions.has(action) { actions.disruption(action) } else { 0 }
}

// No peak is lower than its own action, or than the peak of anything that the action spreads.
pub spec fn Peaks.is_complete(self, actions: Actions, components: Components) -> Bool {
  @has_own_disruption(actions) and every component in components.ordered {
    every action: Text {
      if actions.has(action) {
        every spread in actions.spreads(action) {
          @is_passed_up(actions, component, action, spread)
        }
      }
    }
  }
}

spec fn Peaks.has_own_disruption(self, actions: Actions) -> Bool {
  every component: Text {
    every action: Text {
      if actions.has(action) {
        @height(actions, component, action) >= actions.disruption(action)
      }
    }
  }
}

spec fn Peaks.is_passed_up(
  self,
  actions: Actions,
  dependent: Component,
  action: Str,
  spread: Str,
) -> Bool {
  every dependency in dependent.depends_on {
    @height(actions, dependency, action) >= @height(actions, dependent.name, spread)
  }
}

spec fn Peaks.only_rose_at(self, actions: Actions, before: Peaks, names: [Text]) -> Bool {
  every component: Text {
    every action: Text {
      @height(actions, component, action) >= before.height(actions, component, action)
        and (names.has(component)
          or @height(actions, component, action) == before.height(actions, component, action))
    }
  }
}
