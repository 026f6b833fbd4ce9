// Turns what each component needs into steps, and spreads those to its dependents.

import ./actions { Actions }
import ./components { Components }
import ./plans { Cause, Step }

// `needed` has the causes that each component's own changes give it.
pub fn schedule(
  actions: Actions,
  components: Components,
  needed: Map<Text, List<Cause>>,
) -> List<Step> {
  // Dependencies come first, so one pass is enough. `passed_on` has the causes that each finished
  // component gives to its dependents.
  var steps = List<Step>(), passed_on = Map<Text, List<Cause>>()
  for component in components.ordered {
    var causes = causes_at(needed, component.name)
    for dependency in component.depends_on { causes.append(causes_at(passed_on, dependency)) }

    for step in steps_for(actions, component.name, causes) {
      for needs in actions.spreads(step.action) {
        passed_on.get_or_insert(component.name, []).push(Cause { needs, origin: :step(steps.size) })
      }

      steps.push(step)
    }
  }

  steps
}

fn causes_at(causes: Map<Text, List<Cause>>, component: Str) -> List<Cause> {
  causes.get(component) else []
}

// The fewest steps on one component that take care of all these causes.
fn steps_for(actions: Actions, component: Str, causes: [Cause]) -> List<Step> {
  actions.strongest(causes.map(cause => cause.needs)).map(action => Step {
    component,
    action,
    disruption: actions.disruption(action),
    causes: causes.filter(cause => actions.covers(action, cause.needs)),
  })
}
