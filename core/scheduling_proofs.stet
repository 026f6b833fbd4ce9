// Why each step lists the right causes, and why later steps don't spoil that.

part of scheduling

spec fn Source.is_right(self, actions: Actions) -> Bool {
  actions.strongest_spreads(@action) returns _
    and @strongest_spreads == actions.strongest_spreads(@action)
}

// Each step that spreads anything is among the sources on its component.
spec fn has_every_source(
  actions: Actions,
  spreading: Map<Text, List<Source>>,
  steps: [Step],
) -> Bool {
  every index, step in steps {
    actions.strongest_spreads(step.action).is_empty()
      or any source in sources_at(spreading, step.component) { source.index == index }
  }
}

spec fn has_only_real_sources(
  actions: Actions,
  spreading: Map<Text, List<Source>>,
  steps: [Step],
) -> Bool {
  every name: Text {
    every source in sources_at(spreading, name) {
      source.index < steps.size
        and steps[source.index].component == name
        and steps[source.index].action == source.action
        and source.is_right(actions)
    }
  }
}

// The causes have what the action covers of `own`, and of all that the sources spread. They have
// nothing else.
spec fn are_causes_for(
  actions: Actions,
  action: Str,
  own: [Cause],
  sources: [read Source],
  causes: [Cause],
) -> Bool {
  (every cause in own {
    if actions.covers(action, cause.needs) { causes.has(cause) }
  })
    and (every source in sources {
      lists_what_spreads(actions, causes, action, source.index, source.action)
    })
    and every cause in causes {
      actions.covers(action, cause.needs)
        and (own.has(cause) or any source in sources {
          cause.origin == :step(source.index)
            and actions.is_strongest_spread_to(source.action, action, cause.needs)
        })
    }
}

// Nothing else that its source spreads covers one of the strongest, so only it can stand for
// itself.
proof fn strongest_is_listed(actions: Actions, step: Step, source: Source, needs: Str) {
  require source.is_right(actions), source.strongest_spreads.has(needs)
  require lists_what_spreads(actions, step.causes, step.action, source.index, source.action)
  require actions.covers(step.action, needs)
  claim step.causes.has(Cause { needs, origin: :step(source.index) })
}

proof fn keeps_every_spread_cause(
  actions: Actions,
  components: Components,
  steps: [Step],
  added: [Step],
) {
  require has_every_spread_cause(actions, components, steps)
  require every step in steps + added {
    every other in added { not components.depends_on(step.component, other.component) }
  }

  require every step in added {
    every index, earlier in steps {
      if components.depends_on(step.component, earlier.component) {
        lists_what_spreads(actions, step.causes, step.action, index, earlier.action)
      }
    }
  }

  claim has_every_spread_cause(actions, components, steps + added)
}

proof fn stays_kept_up(actions: Actions, steps: [Step], added: [Step], done: Component) {
  require is_kept_up(actions, steps, done), steps.size + added.size <= Size.largest()
  require every step in added {
    step.component != done.name and not done.depends_on.has(step.component)
  }

  claim is_kept_up(actions, steps + added, done)
}

proof fn becomes_kept_up(actions: Actions, steps: [Step], added: [Step], next: Component) {
  require steps.size + added.size <= Size.largest()
  require every step in steps { step.component != next.name }
  require every step in added { not next.depends_on.has(step.component) }
  require every index, step in steps {
    if next.depends_on.has(step.component) {
      every needs in actions.strongest_spreads(step.action) {
        is_met(actions, added, next.name, Cause { needs, origin: :step(index) })
      }
    }
  }

  claim is_kept_up(actions, steps + added, next)
}
