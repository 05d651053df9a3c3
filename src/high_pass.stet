// Takes out insects, birds, wind and a constant offset, which would otherwise carry a call away
// from zero.
//
// From each sample it subtracts a weighted mean of a window that's centered there. That delays no
// frequency more than another, so it doesn't bend a sweep. To need no division or rounding, each
// level that comes out is multiplied by the weights' `unit`. What's kept of a level is how it
// compares with zero and the threshold, for the scan, and its loudness.
import masks
import cpu/simd512
import ./crossings { Signs, max_block }
import ./cutoff { Cutoff, Weight, unit }

part proofs/high_pass

// How far below zero a 16-bit sample has to go for its cycle to count.
pub type Amplitude = Int where 0 <= it <= 32_767

// How far a level is below zero, which is the side that the threshold goes by. Crests don't count,
// since a dot begins with one, and that may be the last of a louder sound. Like a level, it's
// multiplied by `unit`.
pub type Loudness = Size

// A midpoint comes from this many levels on each side of it.
const margin = 4

// Whole batches, for a block's levels and its margins.
const levels_room = max_block + 64

type Level = Int where -(1 << 53) <= it <= 1 << 53

// It has room to be added to another.
type Sample = i32 where -32_768 <= it <= 32_767

// A recording's first sample stands for all those before it.
spec fn sample_at(samples: [i16], time: Int) -> i16 { samples.get(max(time, 0)) else 0 }

// The part of a level that's from the samples up to `distance` away.
spec fn level_within(samples: [i16], cutoff: Cutoff, time: Int, distance: Int) -> Int {
  claim result.abs() <= max(distance, 0) * (1 << 37)

  if not (1 <= distance <= cutoff.reach()) { return 0 }
  sides = Int(sample_at(samples, time - distance)) + sample_at(samples, time + distance)
  level_within(samples, cutoff, time, distance - 1)
    + cutoff.weight(distance) * (2 * Int(sample_at(samples, time)) - sides)
}

// The definition of a level, in exact numbers.
pub spec fn level(samples: [i16], cutoff: Cutoff, time: Int) -> Int {
  level_within(samples, cutoff, time, cutoff.reach())
}

pub spec fn loudness_at(samples: [i16], cutoff: Cutoff, time: Int) -> Loudness {
  max(-level(samples, cutoff, time), 0)
}

// 64 times the sound halfway from the level before. Near half the sample rate, two levels can lie
// on each side of a trough and show a fifth of its depth. This shows over half, at 0.44 of the
// rate.
spec fn midpoint(samples: [i16], cutoff: Cutoff, time: Int) -> Int {
  40 * (level(samples, cutoff, time - 1) + level(samples, cutoff, time))
    - 11 * (level(samples, cutoff, time - 2) + level(samples, cutoff, time + 1))
    + 4 * (level(samples, cutoff, time - 3) + level(samples, cutoff, time + 2))
    - (level(samples, cutoff, time - 4) + level(samples, cutoff, time + 3))
}

// A level arms the scan if it's negative, and it or its midpoint goes past the threshold.
pub spec fn is_arming(samples: [i16], cutoff: Cutoff, threshold: Amplitude, time: Int) -> Bool {
  level(samples, cutoff, time) < -threshold * unit
    or (level(samples, cutoff, time) < 0
      and midpoint(samples, cutoff, time) < -64 * threshold * unit)
}

// How many samples a level has to wait for, after its own.
pub spec fn delay_of(cutoff: Cutoff) -> Int { cutoff.reach() + margin }

// A level for each sample that has waited long enough.
pub spec fn level_count_of(samples: [i16], cutoff: Cutoff) -> Int {
  max(samples.size - delay_of(cutoff), 0)
}

pub spec fn samples_of(sound: [u8]) -> [i16] {
  range_list(0, sound.size / 2).map(i => i16.wrap(sound.le16(2 * i) else 0))
}

pub type Filter {
  pub readonly cutoff: Cutoff,
  pub readonly threshold: Amplitude,
  // The first is for the samples on each side of the center.
  weights: List<Weight>,
  // The sum of their sizes, whatever their signs.
  total_weight: Int,
  // The windows of the block's levels and those in its margins, which overlap.
  samples: List<Sample>,
  // How many of those are in use. At first it's those that are before the recording.
  filled: Size,
  // The samples in use are all within these.
  lowest: Sample = 0,
  highest: Sample = 0,
  pub readonly heard: ProofOnly<List<i16>> = proof_only([]),
}
  claim @weights.size == @cutoff.reach()
    and every i, weight in @weights { weight == @cutoff.weight(i + 1) }
  claim @total_weight == @weights.sum(weight => Int(weight).abs())
  claim @samples.size == 2 * @weights.size + levels_room and @filled <= 2 * @delay() + max_block
  claim every i in 0..@filled { @lowest <= @samples[i] <= @highest }
  // It holds the end of all that it has heard.
  claim min(@heard.size, @delay()) <= @filled - @delay() <= @heard.size
  claim every i in 0..@filled { @samples[i] == sample_at(@heard, @heard.size - @filled + i) }

pub fn Filter.new(cutoff: Cutoff, threshold: Amplitude) -> Filter {
  weights = List.filled_by(cutoff.reach(), i => cutoff.weight(i + 1))
  Filter {
    cutoff,
    threshold,
    total_weight: weights.sum(weight => Int(weight).abs()),
    weights,
    samples: List.filled(2 * cutoff.reach() + levels_room, Sample(0)),
    filled: cutoff.reach() + margin,
  }
}

pub fn Filter.delay(self) -> Size { @weights.size + margin }

pub fn Filter.level_count(self) -> Size { max(@filled - 2 * @delay(), 0) }

// The latest sample, if there has been one.
pub fn Filter.latest(self) -> i16? {
  claim result == @heard.last()

  if @filled > @delay() { i16(@samples[@filled - 1]) } else { none }
}

// The time of the block's first level.
pub spec fn Filter.block_start(self) -> Int { @heard.size + @delay() - @filled }

pub spec fn Filter.level_at(self, at: Int) -> Int { level(@heard, @cutoff, @block_start() + at) }

pub spec fn Filter.is_arming_at(self, at: Int) -> Bool {
  is_arming(@heard, @cutoff, @threshold, @block_start() + at)
}

// Moves on to the next block, which is 16-bit little-endian samples.
pub simd fn Filter.load(edit self, sound: [u8]) {
  require sound.size <= 2 * max_block, sound.size % 2 == 0
  claim @heard == old @heard + samples_of(sound)
  claim @block_start() == level_count_of(old @heard, @cutoff)
  claim never panics

  is_first = @latest() is none and not sound.is_empty()
  kept = min(@filled, 2 * @delay())
  @samples.copy_items(@filled - kept, 0, kept)
  @filled = kept + sound.size / 2

  edit added = @samples[kept..@filled]
  for i in 0..added.size {
    invariant every j in 0..i { added[j] == samples_of(sound)[j] }

    added[i] = i32(i16.wrap(sound.load_le16(2 * i)))
  }

  if is_first { @samples[..kept].fill(@samples[kept]) }

  var lowest = @samples[0], highest = @samples[0]
  for sample in @samples[..@filled] {
    lowest = min(lowest, sample)
    highest = max(highest, sample)
  }

  (@lowest, @highest) = (lowest, highest)
  @heard = proof_only(@heard + samples_of(sound))
}

fn Filter.floor(self) -> Int { -@threshold * unit }

// If this is true, no level in the block arms the scan. That's because a level is a weighted sum of
// its center's differences from the rest of its window, and the sizes of a midpoint's weights add
// up to 112.
pub fn Filter.is_quiet(self) -> Bool {
  claim if result {
    every at in 0..@level_count() { not @is_arming_at(at) }
  }

  prove every at in -margin..@level_count() + margin {
    if @level_count() > 0 {
      @level_at(at).abs() <= 2 * @total_weight * Int(@highest - @lowest)
    }
  } by {
    if @level_count() > 0 { level_is_bounded(self, at, @weights.size) }
  }

  -112 * 2 * @total_weight * Int(@highest - @lowest) >= 64 * @floor()
}

// Past the block's end, the signs are those that change nothing.
pub spec fn Filter.has_signs(self, signs: Signs) -> Bool {
  every at in 0..max_block {
    signs.is_arming(at) == (at < @level_count() and @is_arming_at(at))
      and signs.is_negative(at) == (at >= @level_count() or @level_at(at) < 0)
  }
}

// The first `count` are right, as far as the block goes.
pub spec fn Filter.has_measured(self, loudness: [Loudness; max_block], count: Int) -> Bool {
  every at in 0..min(count, @level_count()) { loudness[at] == max(-@level_at(at), 0) }
}

// Compares each of the block's levels with zero and the threshold, and writes its loudness.
pub simd fn Filter.compare(self, edit signs: Signs, edit loudness: [Loudness; max_block]) {
  claim @has_signs(signs) and @has_measured(loudness, max_block)
  claim never panics

  simd512.enable()  // This only adds a version for processors that have AVX-512.
  var levels = [Level(0); levels_room]
  for batch in 0..(@level_count() + 2 * margin).ceil_div(64) {
    invariant @has_levels(levels, 64 * batch)

    found = @levels_from(64 * batch)
    for k in 0..64 { levels[64 * batch + k] = found[k] }
  }

  floor = @floor()
  for batch in 0..@level_count().ceil_div(64) {
    invariant @has_compared(signs, batch) and @has_measured(loudness, 64 * batch)

    around = levels[64 * batch..][..64 + 2 * margin]
    own = around[margin..]
    var midpoints = [0; 64]
    for k in 0..64 {
      midpoints[k] = 40 * (around[k + 3] + around[k + 4])
        - 11 * (around[k + 2] + around[k + 5])
        + 4 * (around[k + 1] + around[k + 6])
        - (around[k] + around[k + 7])
    }

    for k in 0..64 { loudness[64 * batch + k] = max(-own[k], 0) }
    signs.negative[batch] = masks.bitmask_x64(k => own[k] < 0)
    signs.arming[batch] =
      masks.bitmask_x64(k => own[k] < 0 and min(64 * own[k], midpoints[k]) < 64 * floor)
  }

  signs.end_at(@level_count())
}

// Works out a batch of levels at once. Nothing wraps, but guards would be slow.
inline fn Filter.levels_from(self, at: Size) -> [Int; 64] {
  proved require at + 64 <= levels_room
  claim every k in 0..64 { result[k].abs() <= 1 << 53 }
  claim every k in 0..64 {
    if @has_window(at + k) { result[k] == @level_at(at + k - margin) }
  }

  center = at + @weights.size
  var doubled = [i32(0); 64], levels = [0; 64]
  for k, sample in @samples[center..][..64] { doubled[k] = 2 * sample }
  for i, weight in @weights {
    invariant every k in 0..64 { levels[k].abs() <= i * (1 << 37) }
    invariant every k in 0..64 {
      if @has_window(at + k) {
        levels[k] == level_within(@heard, @cutoff, @block_start() + at + k - margin, i)
      }
    }

    (before, after) = (@samples[center - 1 - i..][..64], @samples[center + 1 + i..][..64])
    for k in 0..64 {
      levels[k] = levels[k] +% Int(weight) *% Int(doubled[k] -% before[k] -% after[k])
    }
  }

  levels
}
