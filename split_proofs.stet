// Carries what `divide` claims about labels and peaks over to groups and what their changes need.

part of impact

spec fn Planner.has_labels(self, batch: [Change], labels: [Size]) -> Bool {
  labels.size == batch.size and every a in 0..batch.size {
    every b in 0..batch.size { (labels[a] == labels[b]) == @groups_together(batch, a, b) }
  }
}

spec fn Planner.has_peaks(self, batch: [Change], own_peaks: [Peak?]) -> Bool {
  own_peaks.size == batch.size and every at, change in batch {
    (every limit: Int { @fits(change, limit) == not is_over(own_peaks, at, limit) })
      and if own_peaks[at] is some(peak) { @brings_about(change, peak) } else { true }
  }
}

proof fn division_is_right(
  planner: Planner,
  batch: [Change],
  own_peaks: [Peak?],
  labels: [Size],
  limit: Int,
  parts: Parts,
) {
  require planner.has_labels(batch, labels), planner.has_peaks(batch, own_peaks)
  require parts.divides(batch, own_peaks, labels, limit, batch.size)
  require Int.min_value() <= limit <= Int.max_value()
  claim planner.has_all_that_go_now(batch, limit, parts.fitting)
  claim planner.has_all_that_wait(batch, limit, parts.deferred)
  claim every change in parts.fitting {
    planner.fits(change, limit) and any given in batch { identical(given, change) }
  }

  prove every at in 0..batch.size {
    every other: Int {
      planner.goes_now(batch, at, other) == group_fits(own_peaks, labels, at, other)
    }
  }

  filters_agree(planner, batch, own_peaks, labels, limit, batch.size)
  prove every at in 0..batch.size {
    every deferred in parts.deferred {
      if deferred.peak.disruption > limit and explains(deferred, batch, own_peaks, labels, at) {
        planner.is_held_back(batch, at, deferred, limit)
      }
    }
  }
}

proof fn filters_agree(
  planner: Planner,
  batch: [Change],
  own_peaks: [Peak?],
  labels: [Size],
  limit: Int,
  count: Int,
) {
  require every at in 0..count {
    planner.goes_now(batch, at, limit) == group_fits(own_peaks, labels, at, limit)
  }

  decreases count
  claim range_list(0, count).filter(at => planner.goes_now(batch, at, limit))
    == range_list(0, count).filter(at => group_fits(own_peaks, labels, at, limit))
  claim range_list(0, count).filter(at => not planner.goes_now(batch, at, limit))
    == range_list(0, count).filter(at => not group_fits(own_peaks, labels, at, limit))

  if count > 0 {
    filters_agree(planner, batch, own_peaks, labels, limit, count - 1)
  }
}
