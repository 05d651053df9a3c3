// Measures how loud each dot is, though it may have begun in an earlier block.
import cpu/simd512
import ./cutoff { Cutoff }
import ./detector { Detector }
import ./dots { Dot, Starts }
import ./high_pass { Loudness, level_count_of, loudness_at }

part proofs/meter

pub data MeteredDot { dot: Dot, loudness: Loudness }

// The definition of how loud the sound is between two times: its level that's furthest below zero.
pub spec fn peak(samples: [i16], cutoff: Cutoff, from: Int, to: Int) -> Loudness {
  claim every time in from..to { loudness_at(samples, cutoff, time) <= result }
  claim result == 0 or any time in from..to { loudness_at(samples, cutoff, time) == result }
  decreases to - from

  if to <= from { return 0 }
  max(peak(samples, cutoff, from, to - 1), loudness_at(samples, cutoff, to - 1))
}

pub spec fn metered(dots: [Dot], samples: [i16], cutoff: Cutoff) -> [MeteredDot] {
  dots.map(dot => MeteredDot { dot, loudness: peak(samples, cutoff, dot.start, dot.end()) })
}

pub spec fn dots_of(metered_dots: [MeteredDot]) -> [Dot] { metered_dots.map(each => each.dot) }

// Earlier blocks' levels are gone, so it keeps their peak since each time that a dot could start.
pub type Meter { pub readonly starts: Starts, since_group: Loudness = 0, since_cycle: Loudness = 0 }

pub fn Meter.new() -> Meter { Meter { starts: Starts { group: 0, cycle: 0, now: 0 } } }

// It has the peaks of these samples.
pub spec fn Meter.has_heard(self, samples: [i16], cutoff: Cutoff) -> Bool {
  @since_group == peak(samples, cutoff, @starts.group, @starts.now)
    and @since_cycle == peak(samples, cutoff, @starts.cycle, @starts.now)
}

// Measures the dots that ended in the detector's latest block, and moves on to the next `starts`.
pub simd fn Meter.add_block(
  edit self,
  detector: Detector,
  dots: [Dot],
  starts: Starts,
  edit out: [MeteredDot],
) {
  spec samples = detector.filter.heard
  spec cutoff = detector.filter.cutoff
  proved require @has_heard(detector.filter.heard, detector.filter.cutoff) and out.size == dots.size
  proved require @starts.now == detector.block_start() and starts.now == detector.now
  proved require every dot in dots {
    @starts.allow(dot.start) and @starts.now <= dot.end() <= starts.now
  }

  proved require @starts.allow(starts.group) and @starts.allow(starts.cycle)
  proved require detector.has_loudness() or (dots.is_empty() and not starts.are_under_way())
  claim out == metered(dots, samples, cutoff)
  claim @starts == starts and @has_heard(samples, cutoff)
  claim never panics

  simd512.enable()
  for i, dot in dots {
    out[i] = MeteredDot { dot, loudness: @peak_between(detector, dot.start, dot.end()) }
  }

  self = Meter {
    starts,
    since_group: @peak_between(detector, starts.group, starts.now),
    since_cycle: @peak_between(detector, starts.cycle, starts.now),
  }
}

inline fn Meter.peak_between(self, detector: Detector, from: Size, to: Int) -> Loudness {
  spec samples = detector.filter.heard
  spec cutoff = detector.filter.cutoff
  proved require @has_heard(detector.filter.heard, detector.filter.cutoff)
  proved require @starts.now == detector.block_start() and @starts.allow(from)
  proved require max(from, @starts.now) <= to <= detector.now
  proved require detector.has_loudness() or from == to
  claim result == peak(samples, cutoff, from, to)

  now = @starts.now
  levels = detector.latest_loudness()[max(from, now) - now..to - now]
  latest = loudest_of(levels)
  if from >= now { return latest }
  max(if from == @starts.group { @since_group } else { @since_cycle }, latest)
}

// A dot is only a few rows long, so it's quicker to overlap the last than to end one at a time.
inline fn loudest_of(levels: [Loudness]) -> Loudness {
  claim every level in levels { level <= result }
  claim result == 0 or levels.has(result)

  if levels.size < 16 { return levels.max() else 0 }

  var row = [Loudness(0); 16]
  last = levels[levels.size - 16..]
  for k in 0..16 { row[k] = last[k] }
  for i in 0..levels.size / 16 {
    invariant every j in 0..16 * i { levels[j] <= row[j % 16] }
    invariant every k in 0..16 { last[k] <= row[k] }

    for k in 0..16 { row[k] = max(row[k], levels[16 * i + k]) }
  }

  var loudest: Loudness = 0
  for k in 0..16 {
    invariant (every j in 0..k { row[j] <= loudest }) and (loudest == 0 or levels.has(loudest))

    loudest = max(loudest, row[k])
  }

  loudest
}
