// Turns what each component needs into steps.

import ./actions { Actions }
import ./components { Components }
import ./plans { Cause, Step }

// `needed` has the causes that each component's own changes give it.
pub fn schedule(
  actions: Actions,
  components: Components,
  needed: Map<Text, List<Cause>>,
) -> List<Step> {
  var steps = List<Step>()
  for component in components.ordered {
    causes = needed.get(component.name) else continue
    steps.append(steps_for(actions, component.name, causes))
  }

  steps
}

// The fewest steps on one component that take care of all these causes.
fn steps_for(actions: Actions, component: Str, causes: [Cause]) -> List<Step> {
  actions.strongest(causes.map(cause => cause.needs)).map(action => Step {
    component,
    action,
    disruption: actions.disruption(action),
    causes: causes.filter(cause => actions.covers(action, cause.needs)),
  })
}
