// Relates the tables that links.stet builds to what was declared.

part of links

spec fn Candidate.is_built_from(self, components: Components, change: Change) -> Bool {
  identical(@change, change) and components.get(change.component)?.kind == @kind
}

spec fn are_built_from(candidates: [Candidate], components: Components, batch: [Change]) -> Bool {
  candidates.size == batch.size
    and every at, each in candidates { each.is_built_from(components, batch[at]) }
}

spec fn are_parsed_from(selectors: [Selector], members: [Member]) -> Bool {
  selectors.size == members.size
    and every at, each in selectors { identical(each.member, members[at]) }
}

spec fn Link.puts_at(self, change: Change, spot: Spot) -> Bool {
  0 <= @shared_names <= path_names(change.path).size
    and spot.shared == path_names(change.path)[..@shared_names]
    and spot.component == if @reach is :system { "" } else { change.component }
}

// Every change is on the same side as the first of its set.
spec fn keeps_sets(sides: [Size], joined: UnionFind) -> Bool {
  every at: Size { sides.get(at) == sides.get(joined.smallest_in_set(at)) }
}

// Each number below `count` has one of those as the first of its set, and the others are alone.
spec fn joins_only(joined: UnionFind, count: Int) -> Bool {
  every at: Size {
    first = joined.smallest_in_set(at)
    if at < count {
      0 <= first < count and joined.smallest_in_set(first) == first
    } else {
      first == at
    }
  }
}

// The labels keep every tie, so they show that changes with different labels can be parted.
proof fn labels_are_groups(
  links: [Link],
  components: Components,
  batch: [Change],
  joined: UnionFind,
  labels: List<Size>,
) {
  require labels.size == batch.size, labels.size <= Size.max_items()
  require every at, label in labels { label == joined.smallest_in_set(at) }
  require keeps_sets(labels, joined)
  require every sides: List<Size> {
    keeps_sets(sides, joined) == every link in links { link.is_kept(components, batch, sides) }
  }

  claim every a in 0..batch.size {
    every b in 0..batch.size {
      (labels[a] == labels[b]) == are_grouped(links, components, batch, a, b)
    }
  }
}

// A change that's tied to no other can be put on a side of its own.
pub proof fn untied_is_alone(links: [Link], components: Components, batch: [Change], at: Size) {
  require at < batch.size <= Size.max_items(), is_untied(links, components, batch, at)
  claim every other in 0..batch.size {
    are_grouped(links, components, batch, at, other) == (other == at)
  } by {
    unfold are_grouped(links, components, batch, at, other)
  }

  sides = only_at(at, batch.size)
  prove every link in links { link.is_kept(components, batch, sides) }
}

spec fn only_at(at: Int, count: Int) -> [Size] {
  decreases count
  claim result.size == max(count, 0)
  claim every other, side in result {
    side == if other == at { 1 } else { 0 }
  }

  if count <= 0 { return [] }
  only_at(at, count - 1) + [if count - 1 == at { 1 } else { 0 }]
}

// A tie reads only the kinds and dependencies of components.
pub proof fn groups_ignore_draining(
  links: [Link],
  before: Components,
  after: Components,
  batch: [Change],
  a: Int,
  b: Int,
) {
  require before.is_like(after)
  claim are_grouped(links, before, batch, a, b) == are_grouped(links, after, batch, a, b)
}
