// Why what has been measured stays right as more sound comes.
part of meter

proof fn later_sound_changes_no_peak(
  samples: [i16],
  later: [i16],
  cutoff: Cutoff,
  from: Int,
  to: Int,
) {
  require 0 <= from, to <= level_count_of(samples, cutoff)
  claim peak(samples + later, cutoff, from, to) == peak(samples, cutoff, from, to)
  decreases to - from

  if to > from {
    later_sound_changes_no_peak(samples, later, cutoff, from, to - 1)
    high_pass.later_sound_changes_no_level(samples, later, cutoff, to - 1)
  }
}

pub proof fn later_sound_changes_nothing(
  meter: Meter,
  dots: [Dot],
  samples: [i16],
  later: [i16],
  cutoff: Cutoff,
) {
  require meter.has_heard(samples, cutoff), meter.starts.now == level_count_of(samples, cutoff)
  require every dot in dots { dot.end() <= meter.starts.now }
  claim meter.has_heard(samples + later, cutoff)
  claim metered(dots, samples + later, cutoff) == metered(dots, samples, cutoff)

  // Each peak is of levels that the earlier samples had already settled.
  later_sound_changes_no_peak(samples, later, cutoff, meter.starts.group, meter.starts.now)
  later_sound_changes_no_peak(samples, later, cutoff, meter.starts.cycle, meter.starts.now)
}
