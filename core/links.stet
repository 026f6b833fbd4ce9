// Which changes belong together, so that a split mustn't part them.

import graph { UnionFind }
import ./changes { Change }
import ./components { Components }
import ./errors { SetupError }
import ./paths { Pattern, path_matches, path_names, split_path }
import ./ties { Spot, Tie, ties_across, ties_within }
import ./values { are_same }

// Ties changes that its members select. Tied changes go now together, or are deferred together.
pub data Link {
  // What a deferred change calls this link.
  name: Text,
  members: List<Member>,
  reach: Reach = :component,
  // Two changes are tied only if their paths have at least this many names, and begin with the same
  // ones.
  shared_names: Int = 0,
}

// A member selects a change that meets all of its conditions.
pub data Member {
  // A pattern, such as "hosts.*.cert" or "tls.**".
  path: Text,
  // Patterns for paths that the member leaves out.
  except: List<Text> = [],
  // Limits the member to components of this kind.
  kind: Text? = none,
  // Limits the member to the component of this name.
  component: Text? = none,
}

// Which of the selected changes a link ties.
pub type Reach =
  // Any two on the same component.
  | component
  // Any two, on whatever components.
  | system
  // One that the first member selects, and one that a later member selects on a direct dependent.
  | dependents

// A change with its path split and its component's kind looked up, which is done once for all
// links.
type Candidate { component: Text, kind: Text, names: List<Text>, is_changed: Bool }

fn Candidate.new(change: Change, components: Components) -> Candidate {
  component = components.get(change.component) else panic("the batch has been checked")
  Candidate {
    component: change.component,
    kind: component.kind,
    names: split_path(change.path),
    is_changed: not change.before.is_same_as(change.after),
  }
}

// A member with its patterns parsed.
type Selector { member: Member, path: Pattern, except: List<Pattern> }

fn Selector.new(member: Member) -> Selector {
  Selector {
    member,
    path: Pattern.new(member.path),
    except: member.except.map(pattern => Pattern.new(pattern)),
  }
}

fn Selector.selects(self, candidate: Candidate) -> Bool {
  if @member.component is some(wanted) and wanted != candidate.component { return false }
  if @member.kind is some(wanted) and wanted != candidate.kind { return false }
  @path.matches(candidate.names) and not @except.any(pattern => pattern.matches(candidate.names))
}

// A link with its members parsed.
type Linker { link: Link, selectors: List<Selector> }

fn Linker.new(link: Link) -> Linker {
  Linker { link, selectors: link.members.map(member => Selector.new(member)) }
}

fn Linker.ties(self, candidates: [Candidate], components: Components) -> List<Tie> {
  match @link.reach {
    :component | :system => ties_within(candidates.map(each => @spot(@selectors, each)))
    :dependents => {
      upstream = candidates.map(each => @spot(@selectors[..1], each))
      downstream = candidates.map(each => @spot(@selectors[1..], each))
      ties_across(upstream, downstream, components)
    }
  }
}

// Returns none if the link can't tie the change by way of these members.
fn Linker.spot(self, selectors: [Selector], candidate: Candidate) -> Spot? {
  if not candidate.is_changed or candidate.names.size < @link.shared_names { return none }
  if not selectors.any(selector => selector.selects(candidate)) { return none }

  // To a link that reaches the system, all components are one.
  component = if @link.reach is :system { "" } else { candidate.component }
  Spot { component, shared: candidate.names[..@link.shared_names] }
}

// The changes of a batch that ties join, directly or in a chain.
pub data Groups {
  // For each change, its group's label, which is the index of the group's first change.
  labels: List<Size>,
  // For each group of two or more, the links that tie two of its changes, in declared order.
  link_names: Map<Size, List<Text>>,
}

pub type Links { linkers: List<Linker> }

pub fn Links.new(links: [Link], components: Components) -> Links {
  claim succeeds == every at, link in links {
    link.is_usable(components) and every earlier in links[..at] { earlier.name != link.name }
  }

  var names = Set<Text>()
  for link in links {
    if not names.put(link.name) { fail SetupError.duplicate_link(link.name) }
    link.check(components)
  }

  Links { linkers: links.map(link => Linker.new(link)) }
}

pub fn Links.groups(self, batch: [Change], components: Components) -> Groups {
  // Without links, no path has to be read.
  if @linkers.is_empty() {
    return Groups { labels: List.filled_by(batch.size, at => at), link_names: Map() }
  }

  // Later links may still merge groups, so `touched` has, for each link, a change from each of the
  // groups in which it ties something.
  candidates = batch.map(change => Candidate.new(change, components))
  var joined = UnionFind.new(), touched = List<List<Size>>()
  for linker in @linkers {
    ties = linker.ties(candidates, components)
    for (a, b) in ties { _ = joined.union(a, b) }
    touched.push(Set.of(ties.map(tie => joined.find(tie.0))).keys())
  }

  labels = joined.labels(batch.size)
  Groups { labels, link_names: @names_by_group(labels, touched) }
}

fn Links.names_by_group(self, labels: [Size], touched: [List<Size>]) -> Map<Size, List<Text>> {
  var names = Map<Size, List<Text>>()
  for at, linker in @linkers {
    for label in Set.of(touched[at].map(index => labels[index])) {
      names.get_or_insert(label, []).push(linker.link.name)
    }
  }

  names
}

fn Link.check(self, components: Components) {
  claim succeeds == @is_usable(components)

  if @members.is_empty() { fail SetupError.no_members(@name) }
  if @reach is :dependents and @members.size == 1 { fail SetupError.no_dependent_member(@name) }
  if @shared_names < 0 { fail SetupError.negative_shared_names(@name) }
  for member in @members {
    if member.component is some(name) and components.get(name) is none {
      fail SetupError.unknown_component(name)
    }
  }
}

// The claims above are written in terms of these definitions, which read only what was declared.

pub spec fn Links.declared(self) -> [Link] { @linkers.map(linker => linker.link) }

// Two changes are in one group if there's no way to part them without breaking a tie.
pub spec fn are_grouped(
  links: [Link],
  components: Components,
  batch: [Change],
  a: Int,
  b: Int,
) -> Bool {
  every sides: List<Size> {
    if sides.size == batch.size and every link in links { link.is_kept(components, batch, sides) } {
      sides.get(a) == sides.get(b)
    }
  }
}

// `sides` has a number for each change, and any two that the link ties have the same one.
spec fn Link.is_kept(self, components: Components, batch: [Change], sides: [Size]) -> Bool {
  every a in 0..batch.size {
    every b in 0..batch.size {
      if are_tied(self, components, batch[a], batch[b]) { sides.get(a) == sides.get(b) }
    }
  }
}

pub spec fn are_tied(link: Link, components: Components, a: Change, b: Change) -> Bool {
  if are_same(a.before, a.after) or are_same(b.before, b.after) { return false }
  begin_alike(path_names(a.path), path_names(b.path), link.shared_names) and match link.reach {
    :component => a.component == b.component
      and is_selected(link.members, components, a)
      and is_selected(link.members, components, b)
    :system => is_selected(link.members, components, a) and is_selected(link.members, components, b)
    :dependents => components.depends_on(b.component, a.component)
      and link.members.size > 0
      and is_selected(link.members[..1], components, a)
      and is_selected(link.members[1..], components, b)
  }
}

spec fn begin_alike(a: [[u8]], b: [[u8]], count: Int) -> Bool {
  0 <= count <= min(a.size, b.size) and a[..count] == b[..count]
}

spec fn is_selected(members: [Member], components: Components, change: Change) -> Bool {
  any member in members { member.selects(components, change) }
}

spec fn Member.selects(self, components: Components, change: Change) -> Bool {
  components.get(change.component) is some(component)
    and (@component is none or @component == change.component)
    and (@kind is none or @kind == component.kind)
    and path_matches(@path, change.path)
    and every pattern in @except { not path_matches(pattern, change.path) }
}

spec fn Link.is_usable(self, components: Components) -> Bool {
  @members.size >= (if @reach is :dependents { 2 } else { 1 })
    and @shared_names >= 0
    and every member in @members {
      if member.component is some(name) { components.get(name) is not none }
    }
}
