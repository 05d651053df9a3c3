// Why what has been measured stays right as more sound comes.
part of meter

proof fn later_sound_changes_no_peak(
  samples: [i16],
  later: [i16],
  reach: Reach,
  from: Int,
  to: Int,
) {
  require to <= reach + level_count_of(samples, reach)
  claim peak(samples + later, reach, from, to) == peak(samples, reach, from, to)
  decreases to - reach

  if to > max(from, reach) {
    later_sound_changes_no_peak(samples, later, reach, from, to - 1)
  }
}

pub proof fn later_sound_changes_nothing(
  meter: Meter,
  dots: [Dot],
  samples: [i16],
  later: [i16],
  reach: Reach,
) {
  require meter.has_heard(samples, reach),
    meter.starts.now == reach + level_count_of(samples, reach)
  require every dot in dots { dot.end() <= meter.starts.now }
  claim meter.has_heard(samples + later, reach)
  claim metered(dots, samples + later, reach) == metered(dots, samples, reach)

  later_sound_changes_no_peak(samples, later, reach, meter.starts.group, meter.starts.now)
  later_sound_changes_no_peak(samples, later, reach, meter.starts.cycle, meter.starts.now)
  prove every dot in dots {
    peak(samples + later, reach, dot.start, dot.end()) == peak(samples, reach, dot.start, dot.end())
  } by {
    later_sound_changes_no_peak(samples, later, reach, dot.start, dot.end())
  }
}

// `levels` are those from `now` on, and `latest` is the loudest of them.
proof fn peak_carries_on(
  samples: [i16],
  reach: Reach,
  from: Int,
  now: Int,
  levels: [Loudness],
  latest: Loudness,
) {
  require max(from, reach) <= now
  require every i, level in levels { level == loudness_at(samples, reach, now + i) }
  require every level in levels { level <= latest }
  require latest == 0 or levels.has(latest)
  claim peak(samples, reach, from, now + levels.size)
    == max(peak(samples, reach, from, now), latest)

  prove every time in now..now + levels.size {
    loudness_at(samples, reach, time) == levels[time - now]
  }
}
