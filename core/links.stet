// Which changes belong together, so that a split mustn't part them.

import ./components { Components }
import ./errors { SetupError }

// Ties changes that its members select. Tied changes go now together, or are deferred together.
pub data Link {
  // What a deferred change calls this link.
  name: Text,
  members: List<Member>,
  reach: Reach = :component,
  // Two changes are tied only if their paths have at least this many names, and begin with the same
  // ones.
  shared_names: Int = 0,
}

// A member selects a change that meets all of its conditions.
pub data Member {
  // A pattern, such as "hosts.*.cert" or "tls.**".
  path: Text,
  // Patterns for paths that the member leaves out.
  except: List<Text> = [],
  // Limits the member to components of this kind.
  kind: Text? = none,
  // Limits the member to the component of this name.
  component: Text? = none,
}

// Which of the selected changes a link ties.
pub type Reach =
  // Any two on the same component.
  | component
  // Any two, on whatever components.
  | system
  // One that the first member selects, and one that a later member selects on a direct dependent.
  | dependents

pub type Links { links: List<Link> }

pub fn Links.new(links: [Link], components: Components) -> Links {
  claim succeeds == every at, link in links {
    link.is_usable(components) and every earlier in links[..at] { earlier.name != link.name }
  }

  var names = Set<Text>()
  for link in links {
    if not names.put(link.name) { fail SetupError.duplicate_link(link.name) }
    link.check(components)
  }

  Links { links }
}

fn Link.check(self, components: Components) {
  claim succeeds == @is_usable(components)

  if @members.is_empty() { fail SetupError.no_members(@name) }
  if @reach is :dependents and @members.size == 1 { fail SetupError.no_dependent_member(@name) }
  if @shared_names < 0 { fail SetupError.negative_shared_names(@name) }
  for member in @members {
    if member.component is some(name) and components.get(name) is none {
      fail SetupError.unknown_component(name)
    }
  }
}

// The claims above are written in terms of these definitions, which read only what was declared.

spec fn Link.is_usable(self, components: Components) -> Bool {
  @members.size >= (if @reach is :dependents { 2 } else { 1 })
    and @shared_names >= 0
    and every member in @members {
      if member.component is some(name) { components.get(name) is not none }
    }
}
