// Why each step lists the right causes, and why later steps don't spoil that.

part of scheduling

spec fn SpreadCache.is_right(self, actions: Actions) -> Bool {
  every pair, needs in @answers { actions.are_strongest_spreads_to(pair.0, pair.1, needs) }
}

spec fn comes_from(causes: [Cause], index: Int) -> Bool {
  any cause in causes { cause.origin is :step(from) and from == index }
}

// The causes are just the strongest of what some of the `earlier` steps spread.
spec fn is_inherited(actions: Actions, causes: [Cause], earlier: [Step]) -> Bool {
  every cause in causes {
    cause.origin is :step(index)
      and index < earlier.size
      and actions.strongest_spreads(earlier[index].action) returns _
      and actions.strongest_spreads(earlier[index].action).has(cause.needs)
      and every needs in actions.strongest_spreads(earlier[index].action) {
        causes.has(Cause { needs, origin: cause.origin })
      }
  }
}

// The step lists what it covers of `own`, and of all that the steps it inherits from spread. It
// lists nothing else.
spec fn lists_its_causes(
  actions: Actions,
  step: Step,
  own: [Cause],
  inherited: [Cause],
  earlier: [Step],
) -> Bool {
  (every cause in own {
    if actions.covers(step.action, cause.needs) { step.causes.has(cause) }
  })
    and (every index, source in earlier {
      if comes_from(inherited, index) {
        lists_what_spreads(actions, step.causes, step.action, index, source.action)
      }
    })
    and every cause in step.causes {
      actions.covers(step.action, cause.needs)
        and (own.has(cause)
          or (cause.origin is :step(index)
            and index < earlier.size
            and comes_from(inherited, index)
            and actions.is_strongest_spread_to(earlier[index].action, step.action, cause.needs)))
    }
}

// Nothing else that its source spreads covers one of the strongest, so only it can stand for
// itself.
proof fn strongest_is_listed(
  actions: Actions,
  step: Step,
  own: [Cause],
  inherited: [Cause],
  earlier: [Step],
  cause: Cause,
) {
  require is_inherited(actions, inherited, earlier),
    lists_its_causes(actions, step, own, inherited, earlier)
  require inherited.has(cause), actions.covers(step.action, cause.needs)
  claim step.causes.has(cause)
}

proof fn keeps_every_spread_cause(
  actions: Actions,
  components: Components,
  steps: [Step],
  added: [Step],
) {
  require has_every_spread_cause(actions, components, steps)
  require every step in steps + added {
    every other in added { not components.depends_on(step.component, other.component) }
  }

  require every step in added {
    every index, earlier in steps {
      if components.depends_on(step.component, earlier.component) {
        lists_what_spreads(actions, step.causes, step.action, index, earlier.action)
      }
    }
  }

  claim has_every_spread_cause(actions, components, steps + added)
}

proof fn stays_kept_up(actions: Actions, steps: [Step], added: [Step], done: Component) {
  require is_kept_up(actions, steps, done), steps.size + added.size <= Size.largest()
  require every step in added {
    step.component != done.name and not done.depends_on.has(step.component)
  }

  claim is_kept_up(actions, steps + added, done)
}

proof fn becomes_kept_up(
  actions: Actions,
  steps: [Step],
  added: [Step],
  next: Component,
  causes: [Cause],
) {
  require steps.size + added.size <= Size.largest()
  require every step in steps { step.component != next.name }
  require every step in added { not next.depends_on.has(step.component) }
  require every index, step in steps {
    if next.depends_on.has(step.component) {
      every needs in actions.strongest_spreads(step.action) {
        causes.has(Cause { needs, origin: :step(index) })
      }
    }
  }

  require every cause in causes { is_met(actions, added, next.name, cause) }
  claim is_kept_up(actions, steps + added, next)
}
