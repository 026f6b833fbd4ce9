# Reviews
The bugs from the reviews at 55cba37 and 8c7c957 are fixed, and the owner has settled their other points. README.md and NOTES.md say what holds today.

## 2027-01-08, at 55cba37
One minor bug, in how a plan explains a step. I found no wrong step, wrong split or panic.

### What I tried
All of it went through a caller in another project.
- 40,000 random systems against a new model, comparing steps, their order, the changes that they list, splits, blockers, link names and `changes_behind`. They had drained components, links of every reach, many ties, repeated list items, the largest and smallest Ints as disruptions and limits, NaNs, infinities and numbers near 2^53 and 2^63. Paths and patterns mixed wildcards, backslashes, empty names, line breaks and emoji.
- README.md's three examples, cycles, unknown, empty and repeated names, one field in two spellings, and control characters in a printed value.
- Large inputs: 50,000 dependents or dependencies of one component, a cycle of 200,000, 1,000 actions, 5,000 links over 100,000 changes, patterns built to backtrack, and densely linked tiers. The slowest call took under 4 s.

### Bugs
**1. Minor: a step can lose a cause, and `changes_behind` a change, when another change joins the batch.** The steps themselves are right.

`api` depends on `db`. The rules are that `cert` needs reload, `port` needs restart and `schema` needs reindex. The default is restart.

| Action | Disruption | Covers | Spreads |
|-|-|-|-|
| reload | 1 | | reload |
| restart | 2 | reload | restart |
| reindex | 2 | reload | |

Plan db `cert`, api `schema` and db `port`, in that order, each from 1 to 2.

The right answer: the step "reindex api" lists the reload that spreads from db, and its `changes_behind` has change 0, the cert. README.md says that an action also spreads whatever the ones that it covers do, and that a change leads to a step if it "needs something that the step does, directly or by what its own action spreads". NOTES.md says that the plan gives every cause (rule 5), and that "if two steps on a component both cover what a cause needs, both list it".

What it did: `changes_behind(2)` is `[1]`, and the plan is:
```text
1. restart db
   db cert: 1 -> 2 needs reload (rule: cert)
   db port: 1 -> 2 needs restart (rule: port)
2. restart api
   restart spreads from step 1 (restart db)
3. reindex api
   api schema: 1 -> 2 needs reindex (rule: schema)
```
Without db `port`, "reindex api" does list "reload spreads from step 1 (reload db)", and its `changes_behind` is `[0, 1]`.

### For the owner to decide
I saw each of these, and an owner could have wanted it.
1. **A change to a drained component can still be deferred,** though the ticket says that it goes now. If replace spreads restart, a drained db's `disk` is deferred under a limit of 1, for the restart of a live api. If a `:system` link ties the disks, a drained standby's waits for the live db's. These are the open questions in NOTES.md.
2. **A pattern with a lone backslash doesn't match the path that's spelled the same.** With the rules `dirs.*` needs reload and `dirs.C:\tmp` needs replace, a change to `dirs.C:\tmp` gets only a reload, and goes now under a limit of 1. A link's member `C:\tls.*` likewise ties nothing, so a cert goes without its key. README.md does say that `\` escapes in a pattern, but nothing warns of the slip.
3. **Removing a field can be milder than shrinking it.** With a harmless rule for `**`, and a `:down` rule by which `disk.size` needs replace, going from 100 to absent plans nothing. README.md advises a `:removed` rule too.
4. **Two rules may have the same name,** so "(rule: x)" needn't say which one applied. README.md says that `Planner.new` fails for "a repeated or unknown name", without excepting rules.
5. **A `:dependents` link between densely connected tiers takes a lot of memory.** Take 200 proxies that each depend on 200 apis, with changes to 250 hosts on each, tied by `shared_names: 1`. Splitting those 100,000 changes took 0.9 s and 690 MB. With 1,000 of each and 50 hosts, it took 3.3 s and 3 GB. The other large inputs took about 150 MB at most.

## 2027-01-08, second review, at 8c7c957
One minor bug, in speed. I found no wrong step, wrong split or panic. The code hasn't changed since the review above, so its bug is still open.

### What I tried
I looked where that review didn't, again from a caller in another project.
- The ticket's promise to programs that drain nothing, against the package at 37ac5c6. On 20,000 random systems with links and many ties, the plans, splits and `changes_behind` were the same byte for byte. Six large inputs took about as long.
- The same systems, drained at random, with one argument changed at a time: planning each part of a split again, reversing the batch and removing the links. The two parts' plans had every step of the whole plan between them. Without links, draining other components never changed which of several equal actions was reported.
- The gaps that README.md and NOTES.md name, a `:custom` order with units, a field inside another, and values of the wrong type.
- Use as a dependency: comparing plans and splits, one planner in 200 tasks, and `stet release` of the caller.
- Other large inputs: `changes_behind` for every step, thousands of wildcard rules, long scales and lists, a link for each of 20,000 components, actions that all spread each other, and many paths that are nearly alike.

### Bugs
**1. Minor: asking which changes are behind each step of a large plan takes minutes, even with one change.**

The only action is restart, which spreads restart and is the default. There are no rules. 25,000 shards depend on `db`, `router` depends on all the shards, and 25,000 clients depend on `router`. That's about as many components as README.md's "Speed" has. Plan db `port` from 1 to 2, and call `changes_behind` for each of the 50,002 steps, as a report or an audit log would.

The right answer: `[0]` for each step, in seconds at most. Making the plan takes 39 ms, and printing it with every cause takes 27 ms. README.md warns of no such cost, and offers no other call for the job.

What it did: it took 167 s. With 5,000 shards and 5,000 clients it took 4.3 s. One change at the start of a chain of 50,000 components took 313 s. No single call that I timed on these took over 11 ms.

### For the owner to decide
I saw each of these, and an owner could have wanted it. Reload, restart and replace have disruptions 1, 2 and 3, and each covers the one before. The default is replace, and the limit is 1.
1. **A value of the wrong type slips past a list without warning.** With a harmless rule for `port` whose `after` is `:none_of([:int(443)])`, going from `"80"` to `"443"` plans nothing. With `**` needs reload, and `tls` needs replace when `after` is `:one_of([:bool(false)])`, going from `"true"` to `"false"` gets only a reload, and goes now. Settings that come from environment variables are all texts. A bound that can't compare its values is assumed to apply, and says so, but a list never is.
2. **A misspelled `kind` turns off a rule or a link without warning.** The component's kind is `database`. With `**` needs reload, and `disk` needs replace for the kind `Database`, a change to `disk` gets only a reload. A link whose member has that kind lets `tls.cert` go now and defers `tls.key`. NOTES.md allows an unused kind on purpose, though a member's unknown `component` is refused.
3. **A pattern that's made by `path_of` can match other fields.** A harmless rule for `path_of(["hosts", "*.example.com", "cert"])`, the wildcard host's own certificate, also makes a change to `pay.example.com`'s plan nothing. README.md warns of this, but the package has no call that makes a literal pattern.
4. **A field and the fields inside it are unrelated.** With `**` needs reload and `disk.size` needs replace, removing all of `disk` in one change gets only a reload, as NOTES.md says. A batch that removes `disk` and also changes `disk.size` is accepted. If only `tls` has a rule, for reload, then turning `tls: true` into `tls.mode: "strict"` removes the old setting now and defers the new one, unless a link ties them.
5. **Components that are brought forward go in the order of `depends_on`, and not as declared.** Declare `web`, `db` and `cache` in that order, where `web` depends on `["cache", "db"]`. Changing just `db` and `cache` puts cache's step first. NOTES.md's "Components keep their declared order, except that a dependency is brought forward" could be read as promising db first. The tests expect today's order.
6. **README.md's half second for 500 rules depends on the patterns.** With 500 rules like `**.*_f7`, and 100,000 paths like `a.b.c.d1.x_f7`, `plan` took 13 s and `plan_within` 21 s. With 5,000 such rules, I stopped `plan` after 100 s. A `:dependents` link for each pair in a chain of 20,000 components took 30 s to split 40,000 changes.
7. **A caller can't print a whole `Step`, `Cause`, `Peak` or `Split`, or derive JSON for a record that holds a `Change`.** The compiler refuses both, so the caller has to write out the fields. Plans, changes and deferred changes do print.
