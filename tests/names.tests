// Names that have dots and backslashes in them.

import impact { BatchError, Cause, Rule, path_of }
import ./helpers { change, deferred_lines, lone_db, outline, rule_of }
import ./shop { shop }

fn by_default(index: Size) -> Cause { Cause { needs: "restart", origin: :change(index, :default) } }

test "a rule matches a name that has a dot in it" {
  planner = lone_db([
    Rule { name: "hosts", path: "hosts.**", needs: ["reload"] },
    Rule { name: "ports", path: "hosts.*.port", needs: ["replace"] },
  ])

  moved = change("db", `hosts.a\.com.port`)
  expect "{planner.plan([moved])}".lines() == [
    "1. replace db",
    `   db hosts.a\.com.port: 1 -> 2 needs reload (rule: hosts)`,
    `   db hosts.a\.com.port: 1 -> 2 needs replace (rule: ports)`,
  ]

  split = planner.plan_within([moved], 2)
  expect split.now.steps == []
  expect deferred_lines(split)
    == [`db hosts.a\.com.port: 1 -> 2 needs replace of db (disruption 3)`]

  expect outline(planner.plan([change("db", "hosts.a.com.port")])) == ["reload db"]
}

test "an exception can have a dot within a name" {
  planner =
    lone_db([Rule { name: "files", path: "files.*", except: [`files.*\.key`], needs: ["reload"] }])

  expect outline(planner.plan([change("db", `files.app\.conf`)])) == ["reload db"]

  plan = planner.plan([change("db", `files.tls\.key`)])
  expect outline(plan) == ["restart db"] and plan.steps[0].causes == [by_default(0)]
}

test "an escaped dot or backslash is one character" {
  planner = lone_db([
    Rule { name: "one name", path: "a?b", needs: ["reload"] },
    Rule { name: "two names", path: `a\\.b`, needs: ["replace"] },
  ])

  expect outline(planner.plan([change("db", each(`a\.b`, `a\b`, `a\\b`))])) == ["reload db"]
  expect outline(planner.plan([change("db", `a\\.b`)])) == ["replace db"]

  plan = planner.plan([change("db", "a.b")])
  expect outline(plan) == ["restart db"] and plan.steps[0].causes == [by_default(0)]
}

// The plan for a change to this path, if the pattern needs a restart and all of `dirs` a reload.
fn plan_for_dir(pattern: Str, path: Str) -> List<Text> {
  rules = [rule_of("dirs.*", "reload"), rule_of(pattern, "restart")]
  outline(lone_db(rules, "replace").plan([change("db", path)]))
}

test "a pattern's backslash stands for itself before an ordinary character" {
  pattern = each(`dirs.C:\tmp`, `dirs.C:\\tmp`, `dirs.C:\t*`, `dirs.C:\\*`)
  expect plan_for_dir(pattern, each(`dirs.C:\tmp`, `dirs.C:\\tmp`)) == ["restart db"]
  expect plan_for_dir(pattern, "dirs.C:tmp") == ["reload db"]
}

test "a pattern's backslash makes a star literal" {
  expect plan_for_dir(`dirs.C:\*`, `dirs.C:\tmp`) == ["reload db"]
  expect plan_for_dir(`dirs.C:\*`, "dirs.C:*") == ["restart db"]
}

test "an exception's backslash stands for itself too" {
  harmless = Rule { name: "dirs.*", path: "dirs.*", except: [`dirs.C:\tmp`], needs: [] }
  planner = lone_db([harmless], "replace")
  expect planner.plan([change("db", "dirs.C:tmp")]).steps == []

  plan = planner.plan([change("db", `dirs.C:\tmp`)])
  expect outline(plan) == ["replace db"]
  expect plan.steps[0].causes == [Cause { needs: "replace", origin: :change(0, :default) }]
}

test "a field is changed twice however its paths are spelled" {
  (first, second) =
    each((`dirs.C:\tmp`, `dirs.C:\\tmp`), (`dirs.C:\\tmp`, `dirs.C:\tmp`), (`a\`, `a\\`))

  batch = [change("db", first), change("db", second)]
  twice = BatchError.changed_twice("db", second)
  expect lone_db([]).plan(batch) fails twice
  expect lone_db([]).plan_within(batch, each(0, 3)) fails twice
  expect "{twice}" == "db {second} is changed twice in one batch"

  // On two components they're two fields, and each keeps its spelling.
  apart = [change("db", first), change("web", second)]
  expect shop().plan(apart).changes == apart
  expect shop().plan_within(apart, 0).deferred.map(deferred => deferred.change) == apart
}

test "a name with a dot in it isn't the same field as two names" {
  plan = lone_db([]).plan([change("db", "a.b"), change("db", `a\.b`)])
  expect outline(plan) == ["restart db"] and plan.steps[0].causes == [by_default(0), by_default(1)]
}

test "a path is made from names by escaping every dot and backslash, and nothing else" {
  expect path_of(["hosts", "a.com", "port"]) == `hosts.a\.com.port`
  expect path_of([`a\`, "b"]) == `a\\.b`
  expect path_of(["*"]) == "*"
  expect path_of([`C:\tmp`, "", `\.é?`]) == `C:\\tmp..\\\.é?`
  expect path_of([]) == "" and path_of([""]) == "" and path_of(["", ""]) == "."
}
