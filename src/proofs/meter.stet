// Why what has been measured stays right as more sound comes.
part of meter

proof fn later_sound_changes_no_peak(
  samples: [i16],
  later: [i16],
  reach: Reach,
  from: Int,
  to: Int,
) {
  require to <= reach + level_count_of(samples, reach)
  claim peak(samples + later, reach, from, to) == peak(samples, reach, from, to)
  decreases to - reach

  if to > max(from, reach) {
    later_sound_changes_no_peak(samples, later, reach, from, to - 1)
  }
}

pub proof fn later_sound_changes_nothing(
  meter: Meter,
  dots: [Dot],
  samples: [i16],
  later: [i16],
  reach: Reach,
) {
  require meter.has_heard(samples, reach),
    meter.starts.now == reach + level_count_of(samples, reach)
  require every dot in dots { dot.end() <= meter.starts.now }
  claim meter.has_heard(samples + later, reach)
  claim metered(dots, samples + later, reach) == metered(dots, samples, reach)

  // Each peak is of levels that the earlier samples had already settled.
  later_sound_changes_no_peak(samples, later, reach, meter.starts.group, meter.starts.now)
  later_sound_changes_no_peak(samples, later, reach, meter.starts.cycle, meter.starts.now)
}
