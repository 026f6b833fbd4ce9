// The actions of a policy, and which of them make others unnecessary.

import graph
import ./errors { SetupError }
import ./expanded_actions { ExpandedAction }

// Something that can be done to a component, such as a refresh or a restart.
pub data Action {
  name: Text,
  // How much it disturbs, on a scale of your own. Higher is worse.
  disruption: Int,
  // The actions that this one makes unnecessary on the same component, along with all that they
  // cover.
  covers: List<Text> = [],
  // The actions that each direct dependent needs once this one is done. They may spread in turn, so
  // an action that lists itself reaches every indirect dependent too.
  spreads: List<Text> = [],
}

// `covered` and `spreads` include those of every action that this one covers.
type Entry { position: Int, disruption: Int, covered: Set<Text>, spreads: Set<Text> }

pub type Actions { entries: Map<Text, Entry> }
  // No action is weaker than itself.
  claim every name, entry in @entries { not entry.covered.has(name) }

  // An action covers all that's covered by those that it covers.
  claim every _, entry in @entries {
    every name in entry.covered {
      @entries.get(name) is some(weaker)
        and every other in weaker.covered { entry.covered.has(other) }
    }
  }

  // It's at least as disruptive as each of those, and spreads all that they do.
  claim every _, entry in @entries {
    every name in entry.covered {
      @entries.get(name) is some(weaker)
        and weaker.disruption <= entry.disruption
        and every other in weaker.spreads { entry.spreads.has(other) }
    }
  }

pub fn Actions.new(declared: [Action]) -> Actions {
  claim if succeeds { result.is_built_from(declared) }

  var positions = Map<Text, Int>()
  for position, action in declared {
    invariant every name, at in positions { 0 <= at < position and declared[at].name == name }
    invariant every at in 0..position { positions.get(declared[at].name) == at }

    if positions.has(action.name) { fail SetupError.duplicate_action(action.name) }
    positions[action.name] = position
  }

  for name in declared.flat_map(action => action.spreads) {
    if not positions.has(name) { fail SetupError.unknown_action(name) }
  }

  edges = declared.flat_map(action => action.covers.map(weaker => (action.name, weaker)))
  weakest_first = match graph.dependency_order(positions.keys(), edges) {
    :sorted(names) => names
    :cycle(names) => fail SetupError.cover_cycle(names)
  }

  var actions = Actions { entries: Map() }
  for name in weakest_first {
    invariant every done: Text {
      if actions.has(done) {
        positions.get(done) is some(at) and actions.describes(declared[at], at)
      }
    }

    position = positions.get(name) else fail SetupError.unknown_action(name)
    actions.add(declared[position], position)
  }

  // `dependency_order` has no claims, so the proof needs this to know that it lost nothing.
  if not declared.all(action => actions.has(action.name)) { panic("every action has been added") }
  actions
}

// Everything that the action covers has to be added first.
fn Actions.add(edit self, action: Action, position: Int) {
  require not @has(action.name)

  claim if succeeds { @describes(action, position) }
  claim every other: Text {
    other == action.name or identical(@entries.get(other), (old @entries).get(other))
  }

  var covered = Set<Text>(), spreads = Set.of(action.spreads)
  for at, name in action.covers {
    invariant every found in covered {
      @entries.get(found) is some(entry) and every other in entry.covered { covered.has(other) }
    }

    invariant every other: Text {
      covered.has(other) == action.covers[..at].any(done => @covers(done, other))
    }

    invariant every done in action.covers[..at] { @has(done) }
    invariant every found in covered {
      @entries.get(found) is some(entry)
        and entry.disruption <= action.disruption
        and every other in entry.spreads { spreads.has(other) }
    }

    invariant every other: Text {
      spreads.has(other)
        == (action.spreads.has(other) or action.covers[..at].any(done => @spreads(done, other)))
    }

    weaker = @entries.get(name) else fail SetupError.unknown_action(name)
    if weaker.disruption > action.disruption {
      fail SetupError.covers_more_disruptive(action.name, name)
    }

    covered.add(name)
    covered.add_all(weaker.covered)
    spreads.add_all(weaker.spreads)
  }

  @entries[action.name] = Entry { position, disruption: action.disruption, covered, spreads }
}

pub fn Actions.has(self, name: Str) -> Bool { @entries.has(name) }

fn Actions.entry(self, name: Str) -> read Entry {
  @entries.get(name) else panic("a planner checks every action's name when it's made")
}

pub fn Actions.disruption(self, name: Str) -> Int { @entry(name).disruption }

// Whether doing `action` does the job of `other`. Every action covers itself.
pub fn Actions.covers(self, action: Str, other: Str) -> Bool {
  action == other or (@entries.get(action) is some(entry) and entry.covered.has(other))
}

// What a component needs once this action is done to one that it depends on. An action spreads all
// that the ones it covers do, or dropping a covered action would leave the dependents stale.
pub fn Actions.strongest_spreads(self, name: Str) -> List<Text> {
  claim every spread in result { @spreads(name, spread) }
  claim every spread in result {
    every other: Text {
      if @spreads(name, other) and @covers(other, spread) { other == spread }
    }
  }

  claim every need: Text {
    if @spreads(name, need) {
      any spread in result { @covers(spread, need) }
    }
  }

  @strongest(@entry(name).spreads.keys())
}

// The strongest that `receiver` covers of all that `source` spreads. That may include some that
// `strongest_spreads` leaves out, in favor of a stronger one that `receiver` doesn't cover.
pub fn Actions.strongest_spreads_to(self, source: Str, receiver: Str) -> List<Text> {
  require @has(source)
  claim @are_strongest_spreads_to(source, receiver, result)

  spread = @entry(source).spreads
  @strongest(spread.filter_map(need => if @covers(receiver, need) { need } else { none }))
}

// This table as a plain list, for a plan to carry.
pub fn Actions.expanded(self) -> List<ExpandedAction> {
  @entries.map((name, entry) => ExpandedAction {
    name,
    disruption: entry.disruption,
    covers: entry.covered.keys(),
    spreads: entry.spreads.keys(),
  })
}

// Each action, paired with each of the strongest that it spreads.
pub fn Actions.spreading_pairs(self) -> List<(Text, Text)> {
  claim @can_list_strongest_spreads()
  claim every pair in result { @spreads(pair.0, pair.1) }
  claim every action: Text {
    if @has(action) {
      every spread in @strongest_spreads(action) { result.has((action, spread)) }
    }
  }

  @entries.keys().flat_map(action => @strongest_spreads(action).map(spread => (action, spread)))
}

// Drops repeats and whatever another of `needs` covers, and returns the rest in declared order.
pub fn Actions.strongest(self, needs: [Text]) -> List<Text> {
  claim every need in needs {
    any action in result { @covers(action, need) }
  }

  claim every action in result {
    needs.has(action) and every need in needs {
      if @covers(need, action) { need == action }
    }
  }

  claim @none_covers_another(result)
  claim every j in 0..result.size {
    every i in 0..j { @position(result[i]) <= @position(result[j]) }
  }

  var kept = List<Text>()
  for at, need in needs {
    invariant every done in needs[..at] {
      any action in kept { @covers(action, done) }
    }

    invariant every action in kept { needs.has(action) }
    invariant @none_covers_another(kept)

    if kept.any(action => @covers(action, need)) { continue }
    kept.retain(action => not @covers(need, action))
    kept.push(need)
  }

  prove every action in kept {
    every need in needs {
      if @covers(need, action) { need == action }
    }
  } by {
    // Whichever kept action covers the need covers this one too, so it is this one.
    if kept.first_where(each => @covers(each, need)) is some(cover) {
      prove @covers(cover, action)
      prove cover == action
    }
  }

  kept.sorted_by(action => @entry(action).position)
}

// Since an action covers itself, this also rules out repeats.
pub spec fn Actions.none_covers_another(self, names: [Text]) -> Bool {
  every i in 0..names.size {
    every j in 0..names.size { i == j or not @covers(names[i], names[j]) }
  }
}

// Whether the action, or one that it covers, was declared to spread `other`.
pub spec fn Actions.spreads(self, action: Str, other: Str) -> Bool {
  @entries.get(action) is some(entry) and entry.spreads.has(other)
}

// `source` spreads the need and `receiver` covers it, and no other such action covers it.
pub spec fn Actions.is_strongest_spread_to(self, source: Str, receiver: Str, need: Str) -> Bool {
  @spreads(source, need) and @covers(receiver, need) and every other: Text {
    if @spreads(source, other) and @covers(receiver, other) and @covers(other, need) {
      other == need
    }
  }
}

// Each of these is handed over, and they cover all that `source` spreads and `receiver` covers.
pub spec fn Actions.are_strongest_spreads_to(
  self,
  source: Str,
  receiver: Str,
  needs: [Text],
) -> Bool {
  (every need in needs { @is_strongest_spread_to(source, receiver, need) }) and every other: Text {
    if @spreads(source, other) and @covers(receiver, other) {
      any need in needs { @covers(need, other) }
    }
  }
}

// A proof can only use the claims of `strongest_spreads` where it's known not to panic. That isn't
// proved from the tables. It's known once `spreading_pairs` has called it for every action.
pub spec fn Actions.can_list_strongest_spreads(self) -> Bool {
  every action: Text {
    if @has(action) { @strongest_spreads(action) returns _ }
  }
}

// Where the action was declared.
pub spec fn Actions.position(self, name: Str) -> Int { @entries.get(name)?.position else -1 }

// The tables have the declared actions and no others.
pub spec fn Actions.is_built_from(self, declared: [Action]) -> Bool {
  (every position, action in declared { @describes(action, position) }) and every name: Text {
    if @has(name) {
      any action in declared { action.name == name }
    }
  }
}

// The action covers and spreads what it's declared to, directly or through those that it covers,
// and nothing more. None of those covers it in turn, so only one set of tables fits a policy.
spec fn Actions.describes(self, action: Action, position: Int) -> Bool {
  @entries.get(action.name) is some(entry)
    and entry.position == position
    and entry.disruption == action.disruption
    and (every weaker in action.covers { @has(weaker) and not @covers(weaker, action.name) })
    and (every other: Text {
      @covers(action.name, other)
        == (other == action.name or any weaker in action.covers { @covers(weaker, other) })
    })
    and every other: Text {
      @spreads(action.name, other)
        == (action.spreads.has(other) or any weaker in action.covers { @spreads(weaker, other) })
    }
}

pub proof fn stronger_does_no_less(actions: Actions, stronger: Str, action: Str) {
  require actions.has(action), actions.covers(stronger, action)
  claim actions.has(stronger) and actions.disruption(stronger) >= actions.disruption(action)
  claim every weaker: Text {
    if actions.covers(action, weaker) { actions.covers(stronger, weaker) }
  }

  claim every spread: Text {
    if actions.spreads(action, spread) { actions.spreads(stronger, spread) }
  }
}

pub proof fn covers_one_way(actions: Actions, declared: [Action], a: Str, b: Str) {
  require actions.is_built_from(declared), actions.covers(a, b), actions.covers(b, a)
  claim a == b

  // Otherwise `a` would cover `b` through a weaker action, which would then cover `a`.
  if a != b and declared.find_where(each => each.name == a) is some(at) {
    prove actions.describes(declared[at], at)
    if declared[at].covers.first_where(each => actions.covers(each, b)) is some(weaker) {
      stronger_does_no_less(actions, weaker, b)
    }
  }
}
