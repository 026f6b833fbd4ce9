// The parts of a system, and the order in which to act on them.

import graph
import ./errors { SetupError }

// Something that has fields, and that actions are done to.
pub data Component {
  name: Text,
  // Lets a rule apply to some components only, as in "database".
  kind: Text = "",
  // The components that this one relies on. Their steps come before its own.
  depends_on: List<Text> = [],
  // Whether it's out of service, so that its steps don't count against a split's limit.
  drained: Bool = false,
}

pub type Components { pub readonly ordered: List<Component>, positions: Map<Text, Size> }
  claim every at, component in @ordered { @positions.get(component.name) == at }
  claim every name, at in @positions { at < @ordered.size and @ordered[at].name == name }

  // Each component comes after all that it depends on.
  claim every at, component in @ordered {
    every name in component.depends_on { @is_among_first(name, at) }
  }

pub fn Components.new(declared: [Component]) -> Components {
  claim if succeeds { result.is_built_from(declared) }

  var positions = Map<Text, Int>()
  for position, component in declared {
    invariant every name, at in positions { 0 <= at < position and declared[at].name == name }
    invariant every at in 0..position { positions.get(declared[at].name) == at }

    if positions.has(component.name) { fail SetupError.duplicate_component(component.name) }
    positions[component.name] = position
  }

  edges = declared.flat_map(each => each.depends_on.map(dependency => (each.name, dependency)))
  names_in_order = match graph.dependency_order(positions.keys(), edges) {
    :sorted(names) => names
    :cycle(names) => fail SetupError.dependency_cycle(names)
  }

  var components = Components { ordered: [], positions: Map() }
  for name in names_in_order {
    invariant every done: Text {
      if components.get(done) is not none {
        positions.get(done) is some(at) and components.describes(declared[at])
      }
    }

    position = positions.get(name) else fail SetupError.unknown_component(name)

    // allow(slow-guard): it confirms the order, at one lookup for each dependency.
    components.add(declared[position])
  }

  // `dependency_order` has no claims, so the proof needs this to know that it lost nothing.
  if declared.any(each => components.get(each.name) is none) {
    panic("every component has been added")
  }

  components
}

// Everything that the component depends on has to be added first.
fn Components.add(edit self, component: Component) {
  require not @positions.has(component.name)
  require component.depends_on.all(name => @positions.has(name))
  claim @describes(component)
  claim every other: Text {
    other == component.name or identical(@get(other), (old self).get(other))
  }

  depends_on = Set.of(component.depends_on).keys()
  @positions[component.name] = @ordered.size
  @ordered.push(Component { ..component, depends_on })
}

pub fn Components.get(self, name: Str) -> read Component? { @ordered[try @positions.get(name)] }

pub fn Components.drained_names(self) -> Set<Text> {
  claim every name: Text { result.has(name) == @is_drained(name) }

  Set.of(@ordered.filter_map(each => if each.drained { each.name } else { none }))
}

// Whether a component of this name is one of the first `count` in order.
pub spec fn Components.is_among_first(self, name: Str, count: Int) -> Bool {
  @positions.get(name) is some(at) and at < count
}

pub spec fn Components.depends_on(self, dependent: Str, dependency: Str) -> Bool {
  @get(dependent) is some(component) and component.depends_on.has(dependency)
}

pub spec fn Components.is_drained(self, name: Str) -> Bool {
  @get(name) is some(component) and component.drained
}

// Where a component comes in `ordered`.
pub spec fn Components.position(self, name: Str) -> Int { @positions.get(name) else -1 }

// Whether one component depends on another, directly or through any number of others.
pub spec fn Components.relies_on(self, dependent: Str, dependency: Str) -> Bool {
  decreases @position(dependent) + 1
  claim if result { @position(dependency) < @position(dependent) }

  @get(dependent) is some(component)
    and any name in component.depends_on { name == dependency or @relies_on(name, dependency) }
}

// Both have the same components, with the same kinds and dependencies, whichever are drained.
pub spec fn Components.is_like(self, other: Components) -> Bool {
  every name: Text {
    @get(name)?.kind == other.get(name)?.kind and every dependency: Text {
      @depends_on(name, dependency) == other.depends_on(name, dependency)
    }
  }
}

// The tables have the declared components and no others.
pub spec fn Components.is_built_from(self, declared: [Component]) -> Bool {
  (every component in declared { @describes(component) }) and every name: Text {
    if @get(name) is not none {
      any component in declared { component.name == name }
    }
  }
}

spec fn Components.describes(self, component: Component) -> Bool {
  @get(component.name) is some(found)
    and found.kind == component.kind
    and found.drained == component.drained
    and every name: Text { found.depends_on.has(name) == component.depends_on.has(name) }
}
