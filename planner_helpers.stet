// The stages of `plan` and `plan_within`: checking a batch, planning it and dividing it.

part of impact

fn Planner.check(self, batch: [Change]) fails BatchError {
  claim succeeds == @is_valid(batch)

  var fields = Set<(Text, List<Text>)>()
  for at, change in batch {
    invariant @is_valid(batch[..at])

    // The set has the fields of the changes so far, and no others.
    invariant every done in batch[..at] {
      any field in fields {
        field.0 == done.component and field.1 == path_names(done.path)
      }
    }

    invariant every field in fields {
      any done in batch[..at] {
        field.0 == done.component and field.1 == path_names(done.path)
      }
    }

    if @components.get(change.component) is none { fail :unknown_component(change.component) }
    if not fields.put((change.component, split_path(change.path))) {
      fail :changed_twice(change.component, change.path)
    }
  }
}

fn Planner.plan_checked(self, take batch: List<Change>) -> Plan {
  proved require every change in batch { @components.get(change.component) is not none }
  claim identical(result.changes, old batch) and @is_sound(result)

  steps = schedule(@actions, @components, @causes_by_component(batch))
  Plan { changes: batch, steps, policy_actions: @actions.expanded() }
}

fn Planner.divide_checked(self, batch: [Change], limit: Int) -> Parts {
  claim @has_all_that_go_now(batch, limit, result.fitting)
  claim @has_all_that_wait(batch, limit, result.deferred)
  claim every change in result.fitting {
    @fits(change, limit) and any given in batch { identical(given, change) }
  }

  groups = @links.groups(batch, @components)
  own_peaks = batch.map(change => @peak(change))
  parts = divide(batch, own_peaks, groups, limit)
  proof division_is_right(self, batch, own_peaks, groups.labels, limit, parts)
  parts
}

// Returns none if the change needs no action on any component in service.
fn Planner.peak(self, change: Change) -> Peak? {
  claim every limit: Int {
    @fits(change, limit) == not (result is some(peak) and peak.disruption > limit)
  }

  claim if result is some(peak) { @brings_about(change, peak) }

  demands = @demands(change)
  var worst: Peak? = none
  for at, demand in demands {
    // `worst` is the highest peak of the demands so far.
    invariant every done in demands[..at] {
      @peaks.height(@actions, change.component, done.action)
        <= (worst?.disruption else Int.min_value())
    }

    invariant if worst is some(found) {
      @brings_about(change, found) and any done in demands[..at] {
        @peaks.height(@actions, change.component, done.action) == found.disruption
      }
    }

    peak = @peaks.of(@actions, change.component, demand.action) else continue
    if worst is some(highest) and highest.disruption >= peak.disruption { continue }
    worst = peak
  }

  worst
}

fn Planner.demands(self, change: Change) -> List<rules.Demand> {
  claim every demand: rules.Demand { result.has(demand) == @calls_for(change, demand) }

  component = @components.get(change.component) else panic("the batch has been checked")
  @rules.demands(change, component.kind)
}

fn Planner.causes_by_component(self, batch: [Change]) -> Map<Text, List<Cause>> {
  claim @has_causes_of(result, batch)
  claim every name: Text {
    every cause in causes_at(result, name) { @is_demanded_by(batch, name, cause) }
  }

  var needed = Map<Text, List<Cause>>()
  for index, change in batch {
    invariant @has_causes_of(needed, batch[..index])

    demands = @demands(change)
    for at, demand in demands {
      invariant @has_causes_of(needed, batch[..index])
      invariant every done in demands[..at] {
        causes_at(needed, change.component).has(cause_of(done, index))
      }

      cause = Cause { needs: demand.action, origin: :change(index, demand.reason) }
      needed.get_or_insert(change.component, []).push(cause)
    }
  }

  needed
}
