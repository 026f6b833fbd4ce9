// Divides a batch into the groups that fit under a limit, and those that don't.

import ./changes { Change }
import ./links { Groups }
import ./peaks { Peak }
import ./plans { Blocker, Deferred }

pub data Parts { fitting: List<Change>, deferred: List<Deferred> }

// `peaks` has each change's own worst action, or none if it needs none on a component in service.
pub fn divide(batch: [Change], peaks: [Peak?], groups: Groups, limit: Int) -> Parts {
  proved require peaks.size == batch.size, groups.labels.size == batch.size
  claim result.divides(batch, peaks, groups.labels, limit, batch.size)

  worst_of = worst_over_limit(peaks, groups.labels, limit)
  var blockers = Map<Size, Frozen<Blocker>>()
  var fitting = List<Change>(), deferred = List<Deferred>()
  for at, change in batch {
    invariant Parts { fitting, deferred }.divides(batch, peaks, groups.labels, limit, at)
    invariant every known, blocker in blockers {
      known < worst_of.size
        and worst_of[known] is some(worst)
        and worst < batch.size
        and identical(blocker.change, batch[worst])
    }

    label = groups.labels[at]
    worst = worst_of[label] else {
      fitting.push(change)
      continue
    }

    peak = peaks[worst] else panic("it's over the limit")
    if peaks[at] is some(own) and own.disruption == peak.disruption {
      deferred.push(Deferred { change, peak: own })
    } else {
      blocker = blockers.get_or_insert_by(label, () => {
        Frozen.of(Blocker { change: batch[worst], links: groups.link_names[label] })
      })

      deferred.push(Deferred { change, peak, waits_for: blocker })
    }
  }

  Parts { fitting, deferred }
}

// At the label of each group that doesn't fit, the index of its most disruptive change, which is
// the earliest among equals.
fn worst_over_limit(peaks: [Peak?], labels: [Size], limit: Int) -> List<Size?> {
  proved require peaks.size == labels.size
  claim has_worst(result, peaks, labels, limit, peaks.size)

  var worst_of: List<Size?> = List.filled(labels.size, none)
  for at, each in peaks {
    // The answer is right for the changes so far.
    invariant has_worst(worst_of, peaks, labels, limit, at)

    peak = each else continue
    if peak.disruption <= limit { continue }
    if worst_of[labels[at]] is some(worst)
        and peaks[worst] is some(highest)
        and highest.disruption >= peak.disruption {
      continue
    }

    worst_of[labels[at]] = at
  }

  worst_of
}

// The claims above are written in terms of these definitions.

// The parts have the first `count` changes between them, in the batch's order.
pub spec fn Parts.divides(
  self,
  batch: [Change],
  peaks: [Peak?],
  labels: [Size],
  limit: Int,
  count: Int,
) -> Bool {
  now = range_list(0, count).filter(at => group_fits(peaks, labels, at, limit))
  later = range_list(0, count).filter(at => not group_fits(peaks, labels, at, limit))
  count <= batch.size
    and @fitting.size == now.size
    and @deferred.size == later.size
    and (every place, at in now { identical(@fitting[place], batch[at]) })
    and every place, at in later {
      @deferred[place].peak.disruption > limit
        and explains(@deferred[place], batch, peaks, labels, at)
    }
}

pub spec fn is_over(peaks: [Peak?], at: Int, limit: Int) -> Bool {
  0 <= at < peaks.size and peaks[at] is some(peak) and peak.disruption > limit
}

pub spec fn group_fits(peaks: [Peak?], labels: [Size], at: Int, limit: Int) -> Bool {
  every other, label in labels { labels.get(at) != label or not is_over(peaks, other, limit) }
}

pub spec fn explains(
  deferred: Deferred,
  batch: [Change],
  peaks: [Peak?],
  labels: [Size],
  at: Int,
) -> Bool {
  0 <= at < batch.size
    and peaks.size == batch.size
    and labels.size == batch.size
    and identical(deferred.change, batch[at])
    and group_fits(peaks, labels, at, deferred.peak.disruption)
    and if deferred.waits_for is some(blocker) {
      not is_over(peaks, at, deferred.peak.disruption - 1) and any worst in 0..batch.size {
        identical(blocker.change, batch[worst])
          and peaks[worst] == deferred.peak
          and is_worst(peaks, labels, labels[at], worst, batch.size)
      }
    } else {
      peaks[at] == deferred.peak
    }
}

// Of the group's changes among the first `count`, none is more disruptive, and earlier ones are
// less.
spec fn is_worst(peaks: [Peak?], labels: [Size], label: Int, worst: Int, count: Int) -> Bool {
  0 <= worst < count <= min(peaks.size, labels.size)
    and labels[worst] == label
    and peaks[worst] is some(peak)
    and every other in 0..count {
      if labels[other] == label and peaks[other] is some(own) {
        own.disruption < peak.disruption or (own.disruption == peak.disruption and other >= worst)
      }
    }
}

spec fn has_worst(
  worst_of: [Size?],
  peaks: [Peak?],
  labels: [Size],
  limit: Int,
  count: Int,
) -> Bool {
  count <= labels.size and worst_of.size == labels.size and every label, found in worst_of {
    if found is some(worst) {
      is_over(peaks, worst, limit) and is_worst(peaks, labels, label, worst, count)
    } else {
      every at in 0..count { labels[at] != label or not is_over(peaks, at, limit) }
    }
  }
}
