// Lists enough of a link's ties to join all that it ties. There are too many to list them all,
// since a link can tie every two changes of a batch.

part ties_proofs

import ./components { Components }

// Where a selected change is: its component, and the names that it has to share. A list of spots
// has an item for each change of a batch, which is none if that change isn't selected.
pub data Spot { component: Text, shared: List<Text> }

// The indexes of two changes in a batch.
pub type Tie = (Size, Size)

// Joins any two changes that are at the same spot.
pub fn ties_within(spots: [Spot?]) -> List<Tie> {
  claim every tie in result { tie.0 != tie.1 and share_a_spot(spots, tie.0, tie.1) }

  // A split that keeps the listed ties keeps all the others too.
  claim every sides: List<Size> {
    every a in 0..spots.size {
      every b in 0..spots.size {
        if keeps(sides, result) and share_a_spot(spots, a, b) { sides.get(a) == sides.get(b) }
      }
    }
  }

  leaders = Leaders.new(spots)
  var ties = List<Tie>()
  for at, spot in spots {
    invariant every done in 0..at {
      if leaders.of(spots[done]) is some(leader) { leader == done or ties.has((leader, done)) }
    }

    if leaders.of(spot) is some(leader) and leader != at { ties.push((leader, at)) }
  }

  ties
}

// Joins each upstream change to each downstream one that's on a direct dependent, and shares its
// names.
pub fn ties_across(upstream: [Spot?], downstream: [Spot?], components: Components) -> List<Tie> {
  claim every tie in result { are_across(upstream, downstream, components, tie.0, tie.1) }
  claim every sides: List<Size> {
    every a in 0..upstream.size {
      every b in 0..downstream.size {
        if keeps(sides, result) and are_across(upstream, downstream, components, a, b) {
          sides.get(a) == sides.get(b)
        }
      }
    }
  }

  // Bridges tie the leaders of neighboring spots. Any other change then needs just one tie.
  above = Leaders.new(upstream)
  below = Leaders.new(downstream)
  bridges = ties_between_leaders(above, below, components)
  from_above = above.ties_of_followers(upstream, bridges)
  from_below = below.ties_of_followers(downstream, flipped(bridges))
  prove every tie in bridges { are_across(upstream, downstream, components, tie.0, tie.1) } by {
    bridge_is_across(above, below, upstream, downstream, components, tie)
  }

  prove every tie in from_above { are_across(upstream, downstream, components, tie.0, tie.1) }
  prove every tie in from_below { are_across(upstream, downstream, components, tie.1, tie.0) }
  prove every a in 0..upstream.size {
    every b in 0..downstream.size {
      if are_across(upstream, downstream, components, a, b) {
        above.of(upstream[a]) is some(from)
          and below.of(downstream[b]) is some(to)
          and bridges.has((from, to))
      }
    }
  }

  bridges + from_above + flipped(from_below)
}

fn flipped(ties: [Tie]) -> List<Tie> {
  claim every tie in ties { result.has((tie.1, tie.0)) }
  claim every tie in result { ties.has((tie.1, tie.0)) }
  claim every sides: List<Size> { keeps(sides, result) == keeps(sides, ties) }

  ties.map(tie => (tie.1, tie.0))
}

// One change for each spot, which stands for all that are there. It goes by component, and then by
// shared names.
type Leaders { by_component: Map<Text, Map<List<Text>, Size>> }

fn Leaders.new(spots: [Spot?]) -> Leaders {
  claim result.is_built_from(spots)

  var leaders = Leaders { by_component: Map() }
  for at, each in spots {
    invariant leaders.is_built_from(spots[..at])

    if each is some(spot) {
      leaders.by_component.get_or_insert(spot.component, Map())[spot.shared] = at
    }
  }

  leaders
}

fn Leaders.of(self, selected: Spot?) -> Size? {
  spot = try selected
  try (try @by_component.get(spot.component)).get(spot.shared)
}

fn ties_between_leaders(above: Leaders, below: Leaders, components: Components) -> List<Tie> {
  claim every tie in result { is_bridge(above, below, components, tie) }
  claim every name: Text {
    every dependency: Text {
      if components.depends_on(name, dependency) {
        has_bridges(result, above, below, dependency, name)
      }
    }
  }

  var ties = List<Tie>()
  for name, own in below.by_component {
    invariant every tie in ties { is_bridge(above, below, components, tie) }
    invariant every done: Text {
      every dependency: Text {
        if not _rest.has(done) and components.depends_on(done, dependency) {
          has_bridges(ties, above, below, dependency, done)
        }
      }
    }

    spec before = ties
    dependent = components.get(name) else panic("the batch has been checked")
    for at, dependency in dependent.depends_on {
      invariant every tie in ties { is_bridge(above, below, components, tie) }
      invariant every tie in before { ties.has(tie) }
      invariant every done in dependent.depends_on[..at] {
        has_bridges(ties, above, below, done, name)
      }

      if above.by_component.get(dependency) is some(theirs) {
        ties.append(ties_by_names(theirs, own))
      }
    }
  }

  ties
}

// It goes through the smaller side, or a component with many hosts and many neighbors would cost
// the product of the two.
fn ties_by_names(above: Map<List<Text>, Size>, below: Map<List<Text>, Size>) -> List<Tie> {
  claim every tie: Tie { result.has(tie) == share_names(above, below, tie) }

  if above.size <= below.size {
    above.filter_map((shared, leader) => (leader, try below.get(shared)))
  } else {
    below.filter_map((shared, leader) => (try above.get(shared), leader))
  }
}

// Each of `bridges` starts at a leader. This ties each change to one that its leader is tied to.
fn Leaders.ties_of_followers(self, spots: [Spot?], bridges: [Tie]) -> List<Tie> {
  claim every tie in result {
    tie.0 < spots.size and @of(spots[tie.0]) is some(leader) and bridges.has((leader, tie.1))
  }

  claim every sides: List<Size> {
    if keeps(sides, bridges) and keeps(sides, result) {
      every at, spot in spots {
        every bridge in bridges {
          if @of(spot) == bridge.0 { sides.get(at) == sides.get(bridge.0) }
        }
      }
    }
  }

  partners = Map.of_pairs(bridges)
  var ties = List<Tie>()
  for at, spot in spots {
    if @of(spot) is some(leader) and partners.get(leader) is some(partner) {
      ties.push((at, partner))
    }
  }

  ties
}

// The claims above are written in terms of these definitions.

// `sides` has a number for each change, and both ends of each tie have the same one.
pub spec fn keeps(sides: [Size], ties: [Tie]) -> Bool {
  every tie in ties { sides.get(tie.0) == sides.get(tie.1) }
}

pub spec fn share_a_spot(spots: [Spot?], a: Int, b: Int) -> Bool {
  0 <= a < spots.size and 0 <= b < spots.size and spots[a] is not none and spots[a] == spots[b]
}

pub spec fn are_across(
  upstream: [Spot?],
  downstream: [Spot?],
  components: Components,
  a: Int,
  b: Int,
) -> Bool {
  0 <= a < upstream.size
    and 0 <= b < downstream.size
    and upstream[a] is some(from)
    and downstream[b] is some(to)
    and is_next_to(from, to, components)
}

spec fn is_next_to(from: Spot, to: Spot, components: Components) -> Bool {
  from.shared == to.shared and components.depends_on(to.component, from.component)
}

// Every spot has a leader, and every leader is at its own spot.
spec fn Leaders.is_built_from(self, spots: [Spot?]) -> Bool {
  (every spot in spots { spot is none or @of(spot) is not none }) and every spot: Spot {
    if @of(spot) is some(leader) { leader < spots.size and spots[leader] == spot }
  }
}

spec fn share_names(above: Map<List<Text>, Size>, below: Map<List<Text>, Size>, tie: Tie) -> Bool {
  any shared: List<Text> { above.get(shared) == tie.0 and below.get(shared) == tie.1 }
}

// The tie goes from a leader to one on a direct dependent that shares its names.
spec fn is_bridge(above: Leaders, below: Leaders, components: Components, tie: Tie) -> Bool {
  any dependency, theirs in above.by_component {
    any name, own in below.by_component {
      components.depends_on(name, dependency) and share_names(theirs, own, tie)
    }
  }
}

spec fn has_bridges(ties: [Tie], above: Leaders, below: Leaders, from: Str, to: Str) -> Bool {
  if above.by_component.get(from) is some(theirs) and below.by_component.get(to) is some(own) {
    every shared: List<Text> {
      if theirs.get(shared) is some(a) and own.get(shared) is some(b) { ties.has((a, b)) }
    }
  } else {
    true
  }
}
