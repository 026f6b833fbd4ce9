// The most disruptive thing that each action leads to, once it has spread as far as it goes.

import ./actions { Actions }
import ./components { Component, Components }

// The most disruptive action that something requires, and a component that would need it.
pub data Peak { component: Text, action: Text, disruption: Int }

// `downstream` goes by component and then by action. It only has the actions that lead to something
// worse than themselves.
pub type Peaks { downstream: Map<Text, Map<Text, Peak>> }

pub fn Peaks.new(actions: Actions, components: Components) -> Peaks {
  // Dependents come first, so a component's own peaks are final by the time that it's reached.
  spreading = actions.spreading_pairs()
  var peaks = Peaks { downstream: Map() }
  for component in reverse components.ordered {
    for (action, spread) in spreading { peaks.pass_up(actions, component, action, spread) }
  }

  peaks
}

// Records that doing `action` to any of a component's dependencies makes it need `spread`.
fn Peaks.pass_up(edit self, actions: Actions, dependent: Component, action: Str, spread: Str) {
  peak = @of(actions, dependent.name, spread)
  for dependency in dependent.depends_on {
    if peak.disruption > @of(actions, dependency, action).disruption {
      @downstream.get_or_insert(dependency, Map())[action] = peak
    }
  }
}

// The worst that comes of doing an action to a component, which may be that action itself.
pub fn Peaks.of(self, actions: Actions, component: Str, action: Str) -> Peak {
  if @downstream.get(component) is some(worse) and worse.get(action) is some(peak) { return peak }
  Peak { component, action, disruption: actions.disruption(action) }
}
