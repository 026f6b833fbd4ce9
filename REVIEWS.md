# Reviews

## 2027-01-08, at 55cba37
One minor bug, in how a plan explains a step. I found no wrong step, wrong split or panic.

### What I tried
All of it went through a caller in another project.
- 40,000 random systems against a new model, comparing steps, their order, the changes that they list, splits, blockers, link names and `changes_behind`. They had drained components, links of every reach, many ties, repeated list items, the largest and smallest Ints as disruptions and limits, NaNs, infinities and numbers near 2^53 and 2^63. Paths and patterns mixed wildcards, backslashes, empty names, line breaks and emoji.
- README.md's three examples, cycles, unknown, empty and repeated names, one field in two spellings, and control characters in a printed value.
- Large inputs: 50,000 dependents or dependencies of one component, a cycle of 200,000, 1,000 actions, 5,000 links over 100,000 changes, patterns built to backtrack, and densely linked tiers. The slowest call took under 4 s.

### Bugs
**1. Minor: a step can lose a cause, and `changes_behind` a change, when another change joins the batch.** The steps themselves are right.

`api` depends on `db`. The rules are that `cert` needs reload, `port` needs restart and `schema` needs reindex. The default is restart.

| Action | Disruption | Covers | Spreads |
|-|-|-|-|
| reload | 1 | | reload |
| restart | 2 | reload | restart |
| reindex | 2 | reload | |

Plan db `cert`, api `schema` and db `port`, in that order, each from 1 to 2.

The right answer: the step "reindex api" lists the reload that spreads from db, and its `changes_behind` has change 0, the cert. README.md says that an action also spreads whatever the ones that it covers do, and that a change leads to a step if it "needs something that the step does, directly or by what its own action spreads". NOTES.md says that the plan gives every cause (rule 5), and that "if two steps on a component both cover what a cause needs, both list it".

What it did: `changes_behind(2)` is `[1]`, and the plan is:
```text
1. restart db
   db cert: 1 -> 2 needs reload (rule: cert)
   db port: 1 -> 2 needs restart (rule: port)
2. restart api
   restart spreads from step 1 (restart db)
3. reindex api
   api schema: 1 -> 2 needs reindex (rule: schema)
```
Without db `port`, "reindex api" does list "reload spreads from step 1 (reload db)", and its `changes_behind` is `[0, 1]`.

### For the owner to decide
I saw each of these, and an owner could have wanted it.
1. **A change to a drained component can still be deferred,** though the ticket says that it goes now. If replace spreads restart, a drained db's `disk` is deferred under a limit of 1, for the restart of a live api. If a `:system` link ties the disks, a drained standby's waits for the live db's. These are the open questions in NOTES.md.
2. **A pattern with a lone backslash doesn't match the path that's spelled the same.** With the rules `dirs.*` needs reload and `dirs.C:\tmp` needs replace, a change to `dirs.C:\tmp` gets only a reload, and goes now under a limit of 1. A link's member `C:\tls.*` likewise ties nothing, so a cert goes without its key. README.md does say that `\` escapes in a pattern, but nothing warns of the slip.
3. **Removing a field can be milder than shrinking it.** With a harmless rule for `**`, and a `:down` rule by which `disk.size` needs replace, going from 100 to absent plans nothing. README.md advises a `:removed` rule too.
4. **Two rules may have the same name,** so "(rule: x)" needn't say which one applied. README.md says that `Planner.new` fails for "a repeated or unknown name", without excepting rules.
5. **A `:dependents` link between densely connected tiers takes a lot of memory.** Take 200 proxies that each depend on 200 apis, with changes to 250 hosts on each, tied by `shared_names: 1`. Splitting those 100,000 changes took 0.9 s and 690 MB. With 1,000 of each and 50 hosts, it took 3.3 s and 3 GB. The other large inputs took about 150 MB at most.
