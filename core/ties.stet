// Lists enough of a link's ties to join all that it ties. There are too many to list them all,
// since a link can tie every two changes of a batch.

import ./components { Components }

// Where a selected change is: its component, and the names that it has to share. A list of spots
// has an item for each change of a batch, which is none if that change isn't selected.
pub data Spot { component: Text, shared: List<Text> }

// The indexes of two changes in a batch.
pub type Tie = (Size, Size)

// Joins any two changes that are at the same spot.
pub fn ties_within(spots: [Spot?]) -> List<Tie> {
  leaders = Leaders.new(spots)
  var ties = List<Tie>()
  for at, spot in spots {
    if leaders.of(spot) is some(leader) and leader != at { ties.push((leader, at)) }
  }

  ties
}

// Joins each upstream change to each downstream one that's on a direct dependent, and shares its
// names.
pub fn ties_across(upstream: [Spot?], downstream: [Spot?], components: Components) -> List<Tie> {
  above = Leaders.new(upstream)
  below = Leaders.new(downstream)
  bridges = ties_between_leaders(above, below, components)
  bridges
    + above.ties_of_followers(upstream, bridges)
    + flipped(below.ties_of_followers(downstream, flipped(bridges)))
}

fn flipped(ties: [Tie]) -> List<Tie> { ties.map(tie => (tie.1, tie.0)) }

// One change for each spot, which stands for all that are there. It goes by component, and then by
// shared names.
type Leaders { by_component: Map<Text, Map<List<Text>, Size>> }

fn Leaders.new(spots: [Spot?]) -> Leaders {
  var leaders = Leaders { by_component: Map() }
  for at, each in spots {
    if each is some(spot) {
      leaders.by_component.get_or_insert(spot.component, Map())[spot.shared] = at
    }
  }

  leaders
}

fn Leaders.of(self, selected: Spot?) -> Size? {
  spot = try selected
  try (try @by_component.get(spot.component)).get(spot.shared)
}

fn ties_between_leaders(above: Leaders, below: Leaders, components: Components) -> List<Tie> {
  var ties = List<Tie>()
  for name, own in below.by_component {
    dependent = components.get(name) else panic("the batch has been checked")
    for dependency in dependent.depends_on {
      if above.by_component.get(dependency) is some(theirs) {
        ties.append(ties_by_names(theirs, own))
      }
    }
  }

  ties
}

// It goes through the smaller side, or a component with many hosts and many neighbors would cost
// the product of the two.
fn ties_by_names(above: Map<List<Text>, Size>, below: Map<List<Text>, Size>) -> List<Tie> {
  if above.size <= below.size {
    above.filter_map((shared, leader) => (leader, try below.get(shared)))
  } else {
    below.filter_map((shared, leader) => (try above.get(shared), leader))
  }
}

// Each of `bridges` starts at a leader. This ties each change to one that its leader is tied to.
fn Leaders.ties_of_followers(self, spots: [Spot?], bridges: [Tie]) -> List<Tie> {
  partners = Map.of_pairs(bridges)
  var ties = List<Tie>()
  for at, spot in spots {
    if @of(spot) is some(leader) and partners.get(leader) is some(partner) {
      ties.push((at, partner))
    }
  }

  ties
}
