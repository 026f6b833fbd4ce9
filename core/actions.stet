// The actions of a policy, and which of them make others unnecessary.

import graph
import ./errors { SetupError }

// Something that can be done to a component, such as a refresh or a restart.
pub data Action {
  name: Text,
  // How much it disturbs, on a scale of your own. Higher is worse.
  disruption: Int,
  // The actions that this one makes unnecessary on the same component, along with all that they
  // cover.
  covers: List<Text> = [],
}

// `covered` has what the action covers through others too.
type Entry { position: Int, disruption: Int, covered: Set<Text> }

pub type Actions { entries: Map<Text, Entry> }

pub fn Actions.new(declared: [Action]) -> Actions {
  var positions = Map<Text, Int>()
  for position, action in declared {
    if positions.has(action.name) { fail SetupError.duplicate_action(action.name) }
    positions[action.name] = position
  }

  edges = declared.flat_map(action => action.covers.map(covered => (action.name, covered)))
  weakest_first = match graph.dependency_order(positions.keys(), edges) {
    :sorted(names) => names
    :cycle(names) => fail SetupError.cover_cycle(names)
  }

  var actions = Actions { entries: Map() }
  for name in weakest_first {
    position = positions.get(name) else fail SetupError.unknown_action(name)
    actions.add(declared[position], position)
  }

  actions
}

// Everything that the action covers has to be added first.
fn Actions.add(edit self, action: Action, position: Int) {
  var entry = Entry { position, disruption: action.disruption, covered: Set() }
  for name in action.covers {
    weaker = @entries.get(name) else fail SetupError.unknown_action(name)
    if weaker.disruption > action.disruption {
      fail SetupError.covers_more_disruptive(action.name, name)
    }

    entry.covered.add(name)
    entry.covered.add_all(weaker.covered)
  }

  @entries[action.name] = entry
}

pub fn Actions.has(self, name: Str) -> Bool { @entries.has(name) }

fn Actions.entry(self, name: Str) -> read Entry {
  @entries.get(name) else panic("a planner checks every action's name when it's made")
}

pub fn Actions.disruption(self, name: Str) -> Int { @entry(name).disruption }

// Whether doing `action` does the job of `other`. Every action covers itself.
pub fn Actions.covers(self, action: Str, other: Str) -> Bool {
  action == other or (@entries.get(action) is some(entry) and entry.covered.has(other))
}

// Drops repeats and whatever another of `needs` covers, and returns the rest in declared order.
pub fn Actions.strongest(self, needs: [Text]) -> List<Text> {
  var kept = List<Text>()
  for need in needs {
    if kept.any(action => @covers(action, need)) { continue }
    kept.retain(action => not @covers(need, action))
    kept.push(need)
  }

  kept.sorted_by(action => @entry(action).position)
}
