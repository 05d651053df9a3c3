// Takes out wind, hum and a constant offset, which would otherwise carry a call away from zero.
//
// From each sample it subtracts the mean of a window that's centered there. That delays no
// frequency more than another, so it doesn't bend a sweep. To need no division or rounding, each
// level that comes out is multiplied by the window's width. What's kept of a level is how it
// compares with zero and the threshold, for the scan, and its loudness.
import masks
import cpu/simd512
import ./crossings { Signs, batches_per_block, max_block }

part proofs/high_pass

const max_reach = 2_000
const max_width = 2 * max_reach + 1

// How many samples the window covers on each side of its center.
pub type Reach = Int where 1 <= it <= max_reach

// How far below zero a 16-bit sample has to go for its cycle to count.
pub type Amplitude = Int where 0 <= it <= 32_767

// How far a level is below zero, which is the side that the threshold goes by. Crests don't count,
// since a dot begins with one, and that may be the last of a louder sound. Like a level, it's
// multiplied by the window's width.
pub type Loudness = u32

spec fn window_sum(samples: [i16], first: Int, width: Int) -> Int {
  if 0 <= first <= first + width <= samples.size { samples[first..first + width].sum() } else { 0 }
}

// The definition of a level, in exact numbers, for the window that begins at `first`.
pub spec fn level(samples: [i16], reach: Int, first: Int) -> Int {
  (samples.get(first + reach) else 0) * (2 * reach + 1) - window_sum(samples, first, 2 * reach + 1)
}

// The loudness of the level for the sample at `time`.
pub spec fn loudness_at(samples: [i16], reach: Reach, time: Int) -> Loudness {
  u32(max(-level(samples, reach, time - reach), 0))
}

// A level for each window that the samples fill.
pub spec fn level_count_of(samples: [i16], reach: Int) -> Int { max(samples.size - 2 * reach, 0) }

pub spec fn samples_of(sound: [u8]) -> [i16] {
  range_list(0, sound.size / 2).map(i => i16.wrap(sound.le16(2 * i) else 0))
}

pub type Filter {
  pub readonly reach: Reach,
  pub readonly threshold: Amplitude,
  // The window before the block's first, and then the sample that enters each of the block's.
  samples: [i16; max_width + max_block] = [0; max_width + max_block],
  // How many of those are in use. A recording has no window before its first, so a 0 fills it out.
  filled: Int = 1,
  // The samples in use are all within these.
  lowest: i16 = 0,
  highest: i16 = 0,
  pub readonly heard: ProofOnly<List<i16>> = proof_only([]),
} where 1 <= filled <= 2 * reach + 1 + max_block
  claim every i in 0..@filled { @lowest <= @samples[i] <= @highest }
  // It holds the end of all that it has heard.
  claim min(@heard.size + 1, 2 * @reach + 1) <= @filled <= @heard.size + 1
  claim every i in 1..@filled { @samples[i] == @heard[@heard.size - @filled + i] }

pub fn Filter.new(reach: Reach, threshold: Amplitude) -> Filter { Filter { reach, threshold } }

// What a level is multiplied by.
fn Filter.width(self) -> Int { 2 * @reach + 1 }

// The block has a level for each window that it completes. So a recording's first level is for the
// sample at `reach`.
pub fn Filter.level_count(self) -> Size { max(@filled - @width(), 0) }

// The latest sample, if there has been one.
pub fn Filter.latest(self) -> i16? {
  claim result == @heard.last()

  if @filled > 1 { @samples[@filled - 1] } else { none }
}

pub spec fn Filter.level_at(self, at: Int) -> Int { level(@samples, @reach, at + 1) }

// The block's levels are those of the whole recording, from this one on.
pub spec fn Filter.has_levels_from(self, first: Int) -> Bool {
  first + @level_count() == level_count_of(@heard, @reach)
    and every at in 0..@level_count() { @level_at(at) == level(@heard, @reach, first + at) }
}

// Moves on to the next block, which is 16-bit little-endian samples.
pub simd fn Filter.load(edit self, sound: [u8]) {
  require sound.size <= 2 * max_block, sound.size % 2 == 0
  claim @heard == old @heard + samples_of(sound)
  claim @has_levels_from(level_count_of(old @heard, @reach))
  claim never panics

  simd512.enable()  // This only adds a version for processors that have AVX-512.
  kept = min(@filled, @width())
  @samples.copy_items(@filled - kept, 0, kept)
  @filled = kept + sound.size / 2

  var lowest = i16.max_value(), highest = i16.min_value()
  edit added = @samples[kept..@filled]
  for i in 0..added.size {
    invariant every j in 0..i {
      lowest <= added[j] <= highest and added[j] == samples_of(sound)[j]
    }

    sample = i16.wrap(sound.load_le16(2 * i))
    added[i] = sample
    lowest = min(lowest, sample)
    highest = max(highest, sample)
  }

  // Whole rows are quicker, and a few samples too many can only loosen the bound.
  for sample in @samples[..kept.round_up(32)] {
    lowest = min(lowest, sample)
    highest = max(highest, sample)
  }

  (@lowest, @highest) = (lowest, highest)
  @heard = proof_only(@heard + samples_of(sound))
  proof block_ends_the_recording(self)
}

fn Filter.range(self) -> Int { Int(@highest) - @lowest }

fn Filter.midpoint(self) -> Int { @lowest + @range() / 2 }

// A level below this arms the scan.
pub fn Filter.floor(self) -> Int { -@threshold * @width() }

// If this is true, no level in the block arms the scan. That's because a level is the sum of its
// center's differences from the rest of its window.
pub fn Filter.is_quiet(self) -> Bool {
  claim if result {
    every at in 0..@level_count() { @level_at(at) >= @floor() }
  }

  prove every at in 0..@level_count() { @level_at(at) >= -2 * @reach * @range() } by {
    level_is_bounded(self, at)
  }

  -2 * @reach * @range() >= @floor()
}

// Hiss can be filtered in 16 bits, where twice as many samples go in a vector.
fn Filter.is_narrow(self) -> Bool {
  @range().ceil_div(2) * @width() <= i16.max_value() and @floor() > i16.min_value()
}

// Past the block's end, the signs are those that change nothing.
pub spec fn Filter.has_signs(self, signs: Signs) -> Bool {
  every at in 0..max_block {
    signs.is_arming(at) == (at < @level_count() and @level_at(at) < @floor())
      and signs.is_negative(at) == (at >= @level_count() or @level_at(at) < 0)
  }
}

// The first `count` are right, as far as the block goes.
pub spec fn Filter.has_measured(self, loudness: [Loudness; max_block], count: Int) -> Bool {
  every at in 0..min(count, @level_count()) { loudness[at] == max(-@level_at(at), 0) }
}

// Compares each of the block's levels with zero and the threshold, and writes its loudness.
pub fn Filter.compare(self, edit signs: Signs, edit loudness: [Loudness; max_block]) {
  claim @has_signs(signs) and @has_measured(loudness, max_block)
  claim never panics

  if @is_narrow() {
    @compare_narrow(edit signs, edit loudness)
  } else {
    @compare_wide(edit signs, edit loudness)
  }

  signs.end_at(@level_count())
}

// Works on a row of windows at once. Each one's sum is that of the window a row before, plus the
// changes between them, which are added up by doubling so that no lane waits for its neighbor.
//
// Measured from the middle of the block's range, a window's sum fits in 16 bits and so does its
// scaled center, so both are exact even if they wrap on the way. Their difference may saturate,
// which leaves it on the same side of zero and of the floor. A loudness has no sign, and fits.
simd fn Filter.compare_narrow(self, edit signs: Signs, edit loudness: [Loudness; max_block]) {
  proved require @is_narrow()
  claim @has_compared(signs, batches_per_block) and @has_measured(loudness, max_block)
  claim never panics

  (width, floor) = (@width(), i16(@floor()))
  middle = i16.wrap(@midpoint() * width)
  var sums = [i16.wrap(@sum_before_block()) -% middle; 32], earlier = [[i16(0); 32]; 5]
  for batch in 0..@level_count().ceil_div(64) {
    invariant @has_narrow_row(64 * batch, middle, sums, earlier) and @has_compared(signs, batch)
    invariant @has_measured(loudness, 64 * batch)

    var levels = [[i16(0); 32]; 2]
    for row in 0..2 {
      invariant every k in 0..min(32 * row, @level_count() - 64 * batch) {
        levels[k / 32][k % 32] == @level_at(64 * batch + k).clamp(-32_768, 32_767)
      }

      at = 64 * batch + 32 * row
      @next_narrow_row(at, middle, edit sums, edit earlier)
      levels[row] = @narrow_levels(at, middle, sums, edit loudness)
    }

    signs.arming[batch] = masks.bitmask_x64(k => levels[k / 32][k % 32] < floor)
    signs.negative[batch] = masks.bitmask_x64(k => levels[k / 32][k % 32] < 0)
  }
}

inline fn Filter.next_narrow_row(
  self,
  at: Size,
  middle: i16,
  edit sums: [i16; 32],
  edit earlier: [[i16; 32]; 5],
) {
  proved require at + 32 <= max_block, @has_narrow_row(at, middle, sums, earlier)
  claim @has_narrow_row(at + 32, middle, sums, earlier)

  width = @width()
  var changes = [i16(0); 32]
  for k in 0..32 {
    proof window_slides(self, at + k)
    changes[k] = @samples[at + width + k] -% @samples[at + k]
  }

  for step in 0..5 {
    invariant every k in 0..32 { changes[k] == low_16(@change_at(at + 1 + k, 1 << step)) }

    behind = delayed(edit earlier[step], changes, 1 << step)

    // Adding the change over the windows just before doubles how many each lane covers.
    prove every k in 0..32 {
      behind[k] == low_16(@change_at(at + 1 + k - (1 << step), 1 << step))
    }

    add_narrow(edit changes, behind)
  }

  add_narrow(edit sums, changes)
}

inline fn add_narrow(edit row: [i16; 32], other: [i16; 32]) {
  claim every k in 0..32 { row[k] == low_16((old row)[k] + other[k]) }

  for k in 0..32 { row[k] = row[k] +% other[k] }
}

inline fn Filter.narrow_levels(
  self,
  at: Size,
  middle: i16,
  sums: [i16; 32],
  edit loudness: [Loudness; max_block],
) -> [i16; 32] {
  proved require at + 32 <= max_block, @is_narrow(), middle == low_16(@midpoint() * @width())
  proved require every k in 0..32 { sums[k] == low_16(@sum_at(at + 1 + k) - middle) }
  proved require @has_measured(loudness, at)
  claim @has_measured(loudness, at + 32)
  claim every k in 0..min(32, @level_count() - at) {
    result[k] == @level_at(at + k).clamp(-32_768, 32_767)
  }

  var levels = [i16(0); 32], depths = [u16(0); 32]
  for k in 0..32 {
    proof if at + k < @level_count() { narrow_level_is_exact(self, at + k, middle, sums[k]) }
    center = @samples[at + @reach + 1 + k] *% i16(@width()) -% middle
    levels[k] = center.saturating_sub(sums[k])
    depths[k] = u16.wrap(max(center, sums[k]) -% center)
  }

  for k in 0..32 { loudness[at + k] = depths[k] }

  levels
}

// The same in 32 bits, where every level fits. Nothing wraps, but guards would be slow.
simd fn Filter.compare_wide(self, edit signs: Signs, edit loudness: [Loudness; max_block]) {
  claim @has_compared(signs, batches_per_block) and @has_measured(loudness, max_block)
  claim never panics

  floor = i32(@floor())
  var sums = [@sum_before_block(); 16], earlier = [[i32(0); 16]; 4]
  for batch in 0..@level_count().ceil_div(64) {
    invariant @has_wide_row(64 * batch, sums, earlier) and @has_compared(signs, batch)

    var arming: u64 = 0, negative: u64 = 0
    for row in 0..4 {
      invariant @has_measured(loudness, 64 * batch + 16 * row)
      invariant every k in 0..64 {
        has_bit(arming, k) == (k < 16 * row and @level_at(64 * batch + k) < floor)
          and has_bit(negative, k) == (k < 16 * row and @level_at(64 * batch + k) < 0)
      }

      at = 64 * batch + 16 * row
      @next_wide_row(at, edit sums, edit earlier)
      levels = @wide_levels(at, sums)
      for k in 0..16 { loudness[at + k] = u32.wrap(max(0 -% levels[k], 0)) }
      arming = with_row(arming, masks.bitmask_x16(k => levels[k] < floor), row)
      negative = with_row(negative, masks.bitmask_x16(k => levels[k] < 0), row)
    }

    (signs.arming[batch], signs.negative[batch]) = (arming, negative)
  }
}

inline fn Filter.next_wide_row(self, at: Size, edit sums: [i32; 16], edit earlier: [[i32; 16]; 4]) {
  proved require at + 16 <= max_block, @has_wide_row(at, sums, earlier)
  claim @has_wide_row(at + 16, sums, earlier)

  proof sums_fit(self)
  width = @width()
  var changes = [i32(0); 16]
  for k in 0..16 {
    changes[k] = i32(@samples[at + width + k]) - i32(@samples[at + k])
  }

  for step in 0..4 {
    invariant every k in 0..16 { changes[k] == @change_at(at + 1 + k, 1 << step) }
    invariant every other in 0..4 {
      every k in 0..16 {
        earlier[other][k] == @change_at(at + k + if other < step { 1 } else { -15 }, 1 << other)
      }
    }

    behind = delayed(edit earlier[step], changes, 1 << step)
    add_wide(edit changes, behind)
  }

  add_wide(edit sums, changes)
}

inline fn add_wide(edit row: [i32; 16], other: [i32; 16]) {
  proved require every k in 0..16 { -(1 << 30) <= row[k] + other[k] <= 1 << 30 }
  claim every k in 0..16 { row[k] == (old row)[k] + other[k] }

  for k in 0..16 { row[k] = row[k] +% other[k] }
}

inline fn Filter.wide_levels(self, at: Size, sums: [i32; 16]) -> [i32; 16] {
  proved require at + 16 <= max_block, every k in 0..16 { sums[k] == @sum_at(at + 1 + k) }
  claim every k in 0..16 { result[k] == @level_at(at + k) }

  proof sums_fit(self)
  var levels = [i32(0); 16]
  for k in 0..16 {
    levels[k] = i32(@samples[at + @reach + 1 + k]) *% i32(@width()) -% sums[k]
  }

  levels
}

inline fn with_row(mask: u64, bits: u16, row: Int) -> u64 {
  require 0 <= row < 4
  claim every k in 0..64 {
    has_bit(result, k) == (has_bit(mask, k) or has_bit(bits, k - 16 * row))
  } by bits

  mask | u64(bits) << (16 * row)
}

inline fn Filter.sum_before_block(self) -> i32 {
  claim result == @sum_at(0)

  var sum: i32 = 0
  for sample in @samples[..@width()] { sum += sample }

  sum
}

// Takes the next row of a series, and returns the row that begins `by` items before it.
inline fn delayed<T: Plain + Equal, n>(edit earlier: [T; n], row: [T; n], by: Size) -> [T; n] {
  require by <= n
  claim earlier == row
  claim every k in 0..n {
    result[k] == if k >= by { row[k - by] } else { (old earlier)[n + k - by] }
  }

  var behind = row
  for k in 0..n {
    behind[k] = if k >= by { row[k - by] } else { earlier[n + k - by] }
  }

  earlier = row
  behind
}
