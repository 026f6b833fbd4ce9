// The actions of a policy, and which of them make others unnecessary.

import graph
import ./errors { SetupError }

// Something that can be done to a component, such as a refresh or a restart.
pub data Action {
  name: Text,
  // How much it disturbs, on a scale of your own. Higher is worse.
  disruption: Int,
  // The actions that this one makes unnecessary on the same component, along with all that they
  // cover.
  covers: List<Text> = [],
  // The actions that each direct dependent needs once this one is done. They may spread in turn, so
  // an action that lists itself reaches every indirect dependent too.
  spreads: List<Text> = [],
}

// `covered` and `spreads` include those of every action that this one covers.
type Entry { position: Int, disruption: Int, covered: Set<Text>, spreads: Set<Text> }

pub type Actions { entries: Map<Text, Entry> }
  // An action covers all that's covered by those that it covers.
  claim every _, entry in @entries {
    every name in entry.covered {
      @entries.get(name) is some(weaker)
        and every other in weaker.covered { entry.covered.has(other) }
    }
  }

pub fn Actions.new(declared: [Action]) -> Actions {
  var positions = Map<Text, Int>()
  for position, action in declared {
    if positions.has(action.name) { fail SetupError.duplicate_action(action.name) }
    positions[action.name] = position
  }

  for name in declared.flat_map(action => action.spreads) {
    if not positions.has(name) { fail SetupError.unknown_action(name) }
  }

  edges = declared.flat_map(action => action.covers.map(weaker => (action.name, weaker)))
  weakest_first = match graph.dependency_order(positions.keys(), edges) {
    :sorted(names) => names
    :cycle(names) => fail SetupError.cover_cycle(names)
  }

  var actions = Actions { entries: Map() }
  for name in weakest_first {
    position = positions.get(name) else fail SetupError.unknown_action(name)
    actions.add(declared[position], position)
  }

  actions
}

// Everything that the action covers has to be added first.
fn Actions.add(edit self, action: Action, position: Int) {
  require not @has(action.name)

  // It covers what it's declared to, directly or through others, and nothing more.
  claim if succeeds {
    every other: Text {
      @covers(action.name, other)
        == (other == action.name or action.covers.any(name => (old self).covers(name, other)))
    }
  }

  var covered = Set<Text>(), spreads = Set.of(action.spreads)
  for at, name in action.covers {
    invariant every found in covered {
      @entries.get(found) is some(entry) and every other in entry.covered { covered.has(other) }
    }

    invariant every other: Text {
      covered.has(other) == action.covers[..at].any(done => @covers(done, other))
    }

    weaker = @entries.get(name) else fail SetupError.unknown_action(name)
    if weaker.disruption > action.disruption {
      fail SetupError.covers_more_disruptive(action.name, name)
    }

    covered.add(name)
    covered.add_all(weaker.covered)
    spreads.add_all(weaker.spreads)
  }

  @entries[action.name] = Entry { position, disruption: action.disruption, covered, spreads }
}

pub fn Actions.has(self, name: Str) -> Bool { @entries.has(name) }

fn Actions.entry(self, name: Str) -> read Entry {
  @entries.get(name) else panic("a planner checks every action's name when it's made")
}

pub fn Actions.disruption(self, name: Str) -> Int { @entry(name).disruption }

// Whether doing `action` does the job of `other`. Every action covers itself.
pub fn Actions.covers(self, action: Str, other: Str) -> Bool {
  action == other or (@entries.get(action) is some(entry) and entry.covered.has(other))
}

// What a component needs once this action is done to one that it depends on. An action spreads all
// that the ones it covers do, or dropping a covered action would leave the dependents stale.
pub fn Actions.spreads(self, name: Str) -> List<Text> { @strongest(@entry(name).spreads.keys()) }

// Each action, paired with each one that it spreads.
pub fn Actions.spreading_pairs(self) -> List<(Text, Text)> {
  claim every action: Text {
    if @has(action) {
      every spread in @spreads(action) { result.has((action, spread)) }
    }
  }

  @entries.keys().flat_map(action => @spreads(action).map(spread => (action, spread)))
}

// Drops repeats and whatever another of `needs` covers, and returns the rest in declared order.
pub fn Actions.strongest(self, needs: [Text]) -> List<Text> {
  claim every need in needs {
    any action in result { @covers(action, need) }
  }

  claim every action in result { needs.has(action) }
  claim @none_covers_another(result)

  var kept = List<Text>()
  for at, need in needs {
    invariant every done in needs[..at] {
      any action in kept { @covers(action, done) }
    }

    invariant every action in kept { needs.has(action) }
    invariant @none_covers_another(kept)

    if kept.any(action => @covers(action, need)) { continue }
    kept.retain(action => not @covers(need, action))
    kept.push(need)
  }

  kept.sorted_by(action => @entry(action).position)
}

// Since an action covers itself, this also rules out repeats.
pub spec fn Actions.none_covers_another(self, names: [Text]) -> Bool {
  every i in 0..names.size {
    every j in 0..names.size { i == j or not @covers(names[i], names[j]) }
  }
}
