// Which changes belong together, so that a split mustn't part them.

part links_proofs

import graph { UnionFind }
import ./changes { Change }
import ./components { Components }
import ./errors { SetupError }
import ./paths { path_matches, path_names, split_path }
import ./scopes { Scope }
import ./ties { Spot, Tie, are_across, keeps, share_a_spot, ties_across, ties_within }
import ./values { are_same }

// Ties changes that its members select. Tied changes go now together, or are deferred together.
pub data Link {
  // What a deferred change calls this link.
  name: Text,
  members: List<Member>,
  reach: Reach = :component,
  // Two changes are tied only if their paths have at least this many names, and begin with the same
  // ones.
  shared_names: Int = 0,
}

// A member selects a change that meets all of its conditions.
pub data Member {
  // A pattern, such as "hosts.*.cert" or "tls.**".
  path: Text,
  // Patterns for paths that the member leaves out.
  except: List<Text> = [],
  // Limits the member to components of this kind.
  kind: Text? = none,
  // Limits the member to the component of this name.
  component: Text? = none,
}

// Which of the selected changes a link ties.
pub type Reach =
  // Any two on the same component.
  | component
  // Any two, on whatever components.
  | system
  // One that the first member selects, and one that a later member selects on a direct dependent.
  | dependents

// A change with its path split and its component's kind looked up, which is done once for all
// links.
type Candidate {
  component: Text,
  kind: Text,
  names: List<Text>,
  is_changed: Bool,
  change: ProofOnly<Change>,
}
  claim @component == @change.component and @names == path_names(@change.path)
  claim @is_changed == not are_same(@change.before, @change.after)

fn Candidate.new(change: Change, components: Components) -> Candidate {
  claim result.is_built_from(components, change)

  component = components.get(change.component) else panic("the batch has been checked")
  Candidate {
    component: change.component,
    kind: component.kind,
    names: split_path(change.path),
    is_changed: not change.before.is_same_as(change.after),
    change: proof_only(change),
  }
}

// A member with its patterns parsed.
type Selector { member: Member, scope: Scope }
  claim @scope.is_parsed_from(@member.path, @member.except, @member.kind)

fn Selector.new(member: Member) -> Selector {
  claim identical(result.member, member)

  Selector { member, scope: Scope.new(member.path, member.except, member.kind) }
}

fn Selector.selects(self, candidate: Candidate) -> Bool {
  claim result == @member.selects(candidate.change, candidate.kind)

  if @member.component is some(wanted) and wanted != candidate.component { return false }
  @scope.has(candidate.names, candidate.kind)
}

// A link with its members parsed.
type Linker { link: Link, selectors: List<Selector> }
  claim are_parsed_from(@selectors, @link.members)

fn Linker.new(link: Link) -> Linker {
  claim identical(result.link, link)

  var selectors = List<Selector>()
  for member in link.members { selectors.push(Selector.new(member)) }
  Linker { link, selectors }
}

fn Linker.ties(
  self,
  candidates: [Candidate],
  components: Components,
  batch: ProofOnly<[Change]>,
) -> List<Tie> {
  proved require are_built_from(candidates, components, batch)
  claim every tie in result { tie.0 < batch.size and tie.1 < batch.size }

  // A split that keeps these ties keeps all of the link's, and the other way round.
  claim every sides: List<Size> {
    keeps(sides, result) == @link.is_kept(components, batch, sides)
  }

  match @link.reach {
    :component | :system => {
      spots = candidates.map(each => @spot(@selectors, each))

      prove every a in 0..batch.size {
        every b in 0..batch.size {
          share_a_spot(spots, a, b) == are_tied(@link, components, batch[a], batch[b])
        }
      }

      ties_within(spots)
    }
    :dependents => {
      first = @selectors[..1]
      later = @selectors[1..]
      upstream = candidates.map(each => @spot(first, each))
      downstream = candidates.map(each => @spot(later, each))

      prove every a in 0..batch.size {
        every b in 0..batch.size {
          are_across(upstream, downstream, components, a, b)
            == are_tied(@link, components, batch[a], batch[b])
        }
      }

      ties_across(upstream, downstream, components)
    }
  }
}

// Returns none if the link can't tie the change by way of these members.
fn Linker.spot(self, selectors: [Selector], candidate: Candidate) -> Spot? {
  claim (result is not none)
    == (candidate.is_changed
      and candidate.names.size >= @link.shared_names
      and any selector in selectors { selector.member.selects(candidate.change, candidate.kind) })
  claim if result is some(spot) { @link.puts_at(candidate.change, spot) }

  if not candidate.is_changed or candidate.names.size < @link.shared_names { return none }
  if not selectors.any(selector => selector.selects(candidate)) { return none }

  // To a link that reaches the system, all components are one.
  component = if @link.reach is :system { "" } else { candidate.component }
  Spot { component, shared: candidate.names[..@link.shared_names] }
}

// The changes of a batch that ties join, directly or in a chain.
pub data Groups {
  // For each change, its group's label, which is the index of the group's first change.
  labels: List<Size>,
  // For each group of two or more, the links that tie two of its changes, in declared order.
  link_names: Map<Size, List<Text>>,
}

pub type Links { linkers: List<Linker> }

pub fn Links.new(links: [Link], components: Components) -> Links {
  claim succeeds == every at, link in links {
    link.is_usable(components) and every earlier in links[..at] { earlier.name != link.name }
  }

  claim if succeeds { identical(result.declared(), links) }

  var names = Set<Text>()
  for link in links {
    if not names.put(link.name) { fail SetupError.duplicate_link(link.name) }
    link.check(components)
  }

  Links { linkers: links.map(link => Linker.new(link)) }
}

pub fn Links.groups(self, batch: [Change], components: Components) -> Groups {
  claim result.labels.size == batch.size
  claim every a in 0..batch.size {
    every b in 0..batch.size {
      (result.labels[a] == result.labels[b]) == are_grouped(@declared(), components, batch, a, b)
    }
  }

  // Without links, no path has to be read.
  if @linkers.is_empty() {
    return Groups { labels: List.filled_by(batch.size, at => at), link_names: Map() }
  }

  // Later links may still merge groups, so `touched` has, for each link, a change from each of the
  // groups in which it ties something.
  candidates = batch.map(change => Candidate.new(change, components))
  var joined = UnionFind.new(), touched = List<List<Size>>()
  for at, linker in @linkers {
    // The sets are the groups that the links so far would make.
    invariant every sides: List<Size> {
      keeps_sets(sides, joined)
        == every done in @linkers[..at] { done.link.is_kept(components, batch, sides) }
    }

    ties = linker.ties(candidates, components, proof_only(batch))
    touched.push(join_all(edit joined, ties, proof_only(batch.size)))
  }

  labels = joined.labels(batch.size)
  proof labels_are_groups(@declared(), components, batch, joined, labels)
  Groups { labels, link_names: @names_by_group(labels, touched) }
}

// Returns one change from each of the sets that the ties end up in.
fn join_all(edit joined: UnionFind, ties: [Tie], count: ProofOnly<Size>) -> List<Size> {
  proved require joins_only(joined, count), every tie in ties { tie.0 < count and tie.1 < count }
  claim joins_only(joined, count)
  claim every sides: List<Size> {
    keeps_sets(sides, joined) == (keeps_sets(sides, old joined) and keeps(sides, ties))
  }

  for at, (a, b) in ties {
    invariant joins_only(joined, count)
    invariant every sides: List<Size> {
      keeps_sets(sides, joined) == (keeps_sets(sides, old joined) and keeps(sides, ties[..at]))
    }

    _ = joined.union(a, b)
  }

  Set.of(ties.map(tie => joined.find(tie.0))).keys()
}

fn Links.names_by_group(self, labels: [Size], touched: [List<Size>]) -> Map<Size, List<Text>> {
  var names = Map<Size, List<Text>>()
  for at, linker in @linkers {
    for label in Set.of(touched[at].map(index => labels[index])) {
      names.get_or_insert(label, []).push(linker.link.name)
    }
  }

  names
}

fn Link.check(self, components: Components) {
  claim succeeds == @is_usable(components)

  if @members.is_empty() { fail SetupError.no_members(@name) }
  if @reach is :dependents and @members.size == 1 { fail SetupError.no_dependent_member(@name) }
  if @shared_names < 0 { fail SetupError.negative_shared_names(@name) }
  for member in @members {
    if member.component is some(name) and components.get(name) is none {
      fail SetupError.unknown_component(name)
    }
  }
}

// The claims above are written in terms of these definitions, which read only what was declared.

pub spec fn Links.declared(self) -> [Link] { @linkers.map(linker => linker.link) }

// Two changes are in one group if there's no way to part them without breaking a tie.
pub spec fn are_grouped(
  links: [Link],
  components: Components,
  batch: [Change],
  a: Int,
  b: Int,
) -> Bool {
  opaque
  every sides: List<Size> {
    if sides.size == batch.size and every link in links { link.is_kept(components, batch, sides) } {
      sides.get(a) == sides.get(b)
    }
  }
}

pub spec fn is_untied(links: [Link], components: Components, batch: [Change], at: Int) -> Bool {
  0 <= at < batch.size and every link in links {
    every other, change in batch {
      other == at
        or not (are_tied(link, components, batch[at], change)
          or are_tied(link, components, change, batch[at]))
    }
  }
}

// `sides` has a number for each change, and any two that the link ties have the same one.
spec fn Link.is_kept(self, components: Components, batch: [Change], sides: [Size]) -> Bool {
  every a in 0..batch.size {
    every b in 0..batch.size {
      if are_tied(self, components, batch[a], batch[b]) { sides.get(a) == sides.get(b) }
    }
  }
}

pub spec fn are_tied(link: Link, components: Components, a: Change, b: Change) -> Bool {
  opaque
  if are_same(a.before, a.after) or are_same(b.before, b.after) { return false }
  begin_alike(path_names(a.path), path_names(b.path), link.shared_names) and match link.reach {
    :component => a.component == b.component
      and is_selected(link.members, components, a)
      and is_selected(link.members, components, b)
    :system => is_selected(link.members, components, a) and is_selected(link.members, components, b)
    :dependents => components.depends_on(b.component, a.component)
      and link.members.size > 0
      and is_selected(link.members[..1], components, a)
      and is_selected(link.members[1..], components, b)
  }
}

spec fn begin_alike(a: [[u8]], b: [[u8]], count: Int) -> Bool {
  0 <= count <= min(a.size, b.size) and a[..count] == b[..count]
}

spec fn is_selected(members: [Member], components: Components, change: Change) -> Bool {
  components.get(change.component) is some(component)
    and any member in members { member.selects(change, component.kind) }
}

spec fn Member.selects(self, change: Change, kind: Str) -> Bool {
  opaque
  (@component is none or @component == change.component)
    and (@kind is none or @kind == kind)
    and path_matches(@path, change.path)
    and every pattern in @except { not path_matches(pattern, change.path) }
}

spec fn Link.is_usable(self, components: Components) -> Bool {
  @members.size >= (if @reach is :dependents { 2 } else { 1 })
    and @shared_names >= 0
    and every member in @members {
      if member.component is some(name) { components.get(name) is not none }
    }
}
