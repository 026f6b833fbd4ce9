// Divides a batch into the groups that fit under a limit, and those that don't.

import ./changes { Change }
import ./links { Groups }
import ./peaks { Peak }
import ./plans { Blocker, Deferred }

pub data Parts { fitting: List<Change>, deferred: List<Deferred> }

// `peaks` has each change's own worst action, or none if it needs no action.
pub fn divide(batch: [Change], peaks: [Peak?], groups: Groups, limit: Int) -> Parts {
  worst_of = worst_over_limit(peaks, groups.labels, limit)
  var blockers = Map<Size, Frozen<Blocker>>()
  var fitting = List<Change>(), deferred = List<Deferred>()
  for at, change in batch {
    label = groups.labels[at]
    worst = worst_of[label] else {
      fitting.push(change)
      continue
    }

    peak = peaks[worst] else panic("it's over the limit")
    if peaks[at] is some(own) and own.disruption == peak.disruption {
      deferred.push(Deferred { change, peak: own })
    } else {
      blocker = blockers.get_or_insert_by(label, () => {
        Frozen.of(Blocker { change: batch[worst], links: groups.link_names[label] })
      })

      deferred.push(Deferred { change, peak, waits_for: blocker })
    }
  }

  Parts { fitting, deferred }
}

// At the label of each group that doesn't fit, the index of its most disruptive change, which is
// the earliest among equals.
fn worst_over_limit(peaks: [Peak?], labels: [Size], limit: Int) -> List<Size?> {
  var worst_of: List<Size?> = List.filled(labels.size, none)
  for at, each in peaks {
    peak = each else continue
    if peak.disruption <= limit { continue }
    if worst_of[labels[at]] is some(worst)
        and peaks[worst] is some(highest)
        and highest.disruption >= peak.disruption {
      continue
    }

    worst_of[labels[at]] = at
  }

  worst_of
}
