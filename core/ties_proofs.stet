// The lemmas behind the claims in ties.stet.

part of ties

proof fn bridge_is_across(
  above: Leaders,
  below: Leaders,
  upstream: [Spot?],
  downstream: [Spot?],
  components: Components,
  tie: Tie,
) {
  require above.is_built_from(upstream), below.is_built_from(downstream)
  require is_bridge(above, below, components, tie)
  claim are_across(upstream, downstream, components, tie.0, tie.1)

  leaders_are_at_their_spots(above, upstream)
  leaders_are_at_their_spots(below, downstream)
}

proof fn leaders_are_at_their_spots(leaders: Leaders, spots: [Spot?]) {
  require leaders.is_built_from(spots)
  claim every component, own in leaders.by_component {
    every shared, leader in own {
      leader < spots.size
        and spots[leader] is some(spot)
        and spot.component == component
        and spot.shared == shared
    }
  } by {
    prove leaders.of(Spot { component, shared }) == leader
  }
}
