import ./components { Component }
import /tests/helpers { change, link_of }

// Each field is a component and a path, as in "api port".
fn groups_of(links: [Link], fields: [Str]) -> Groups {
  components = Components.new([
    Component { name: "db", kind: "database" },
    Component { name: "api", depends_on: ["db"] },
    Component { name: "jobs", depends_on: ["db"] },
  ])

  batch = fields.map(field => {
    (component, path) = field.cut(' ')
    change(component, path else "")
  })

  Links.new(links, components).groups(batch, components)
}

test "an untied change is a group of one, which names no link" {
  links: List<Link> = each([], [link_of("twice", ["a", "*"])])
  expect groups_of(links, ["db a", "api a"]) == Groups { labels: [0, 1], link_names: Map() }
  expect groups_of(links, []) == Groups { labels: [], link_names: Map() }
}

test "a group names each link that ties two of its changes, even one that joins nothing new" {
  links = [
    link_of("last two", ["c", "d"]),
    link_of("just one", ["a"]),
    link_of("first two", ["a", "b"]),
    link_of("middle", ["b", "c"]),
    link_of("ends", ["a", "d"]),
  ]

  groups = groups_of(links, ["db a", "db b", "db c", "db d", "api a", "api d"])
  expect groups.labels == [0, 0, 0, 0, 4, 4]
  expect groups.link_names[0] == ["last two", "first two", "middle", "ends"]
  expect groups.link_names[4] == ["ends"]
}

test "dependents are joined only through a change on their dependency" {
  links = [link_of("ports", ["port.*", "upstream", "backup"], :dependents)]
  fields = ["api upstream", "api backup", "jobs upstream", "db port.a", "db port.b"]
  expect groups_of(links, fields[..3]).labels == [0, 1, 2]
  expect groups_of(links, fields[3..]).labels == [0, 1]
  expect groups_of(links, fields).labels == [0, 0, 0, 0, 0]
}

test "a member with an empty kind only selects on components that have no kind" {
  link = Link { name: "plain", members: [Member { path: "a", kind: "" }], reach: :system }
  expect groups_of([link], ["db a", "api a", "jobs a"]).labels == [0, 1, 1]
}

test "shared names are compared name by name, and may be the whole path" {
  fields = [`db a\.b.c`, `api a.b\.c`, `jobs a\.b.c`, "db a", "api a"]
  all = link_of("all", ["**"], :system)
  expect groups_of([Link { ..all, shared_names: 2 }], fields).labels == [0, 1, 0, 3, 4]
  expect groups_of([Link { ..all, shared_names: Int.max_value() }], fields).labels
    == [0, 1, 2, 3, 4]
}
