// Takes out wind, hum and a constant offset, which would otherwise carry a call away from zero.
//
// From each sample it subtracts the mean of a window that's centered there. That delays no
// frequency more than another, so it doesn't bend a sweep. To need no division or rounding, each
// level that comes out is multiplied by the window's width. The scan only asks how a level compares
// with zero and the threshold, so that's all that is kept.
import masks
import cpu/simd512
import ./crossings { Signs, max_block }

const max_reach = 2_000
const max_width = 2 * max_reach + 1

// How many samples the window covers on each side of its center.
pub type Reach = Int where 1 <= it <= max_reach

// How far below zero a 16-bit sample has to go for its cycle to count.
pub type Amplitude = Int where 0 <= it <= 32_767

pub type Filter {
  pub readonly reach: Reach,
  threshold: Amplitude,
  // The window before the block's first, and then the sample that enters each of the block's.
  samples: [i16; max_width + max_block] = [0; max_width + max_block],
  // How many of those are in use. A recording has no window before its first, so a 0 fills it out.
  filled: Int = 1,
  // The samples in use are all within these.
  lowest: i16 = 0,
  highest: i16 = 0,
} where 1 <= filled <= 2 * reach + 1 + max_block

pub fn Filter.new(reach: Reach, threshold: Amplitude) -> Filter { Filter { reach, threshold } }

// What a level is multiplied by.
fn Filter.width(self) -> Int { 2 * @reach + 1 }

// The block has a level for each window that it completes. So a recording's first level is for the
// sample at `reach`.
pub fn Filter.level_count(self) -> Size { max(@filled - @width(), 0) }

// Moves on to the next block, which is 16-bit little-endian samples.
pub simd fn Filter.load(edit self, sound: [u8]) {
  require sound.size <= 2 * max_block, sound.size % 2 == 0

  simd512.enable()  // This only adds a version for processors that have AVX-512.
  kept = min(@filled, @width())
  @samples.copy_items(@filled - kept, 0, kept)
  @filled = kept + sound.size / 2

  var lowest = i16.max_value(), highest = i16.min_value()
  edit added = @samples[kept..@filled]
  for i in 0..added.size {
    sample = i16.wrap(sound.load_le16(2 * i))
    added[i] = sample
    lowest = min(lowest, sample)
    highest = max(highest, sample)
  }

  // Whole rows are quicker, and a few samples too many can only loosen the bound.
  for sample in @samples[..kept.round_up(32)] {
    lowest = min(lowest, sample)
    highest = max(highest, sample)
  }

  (@lowest, @highest) = (lowest, highest)
}

fn Filter.range(self) -> Int { Int(@highest) - @lowest }

// A level below this arms the scan.
fn Filter.floor(self) -> Int { -@threshold * @width() }

// If this is true, no level in the block arms the scan. That's because a level is the sum of its
// center's differences from the rest of its window.
pub fn Filter.is_quiet(self) -> Bool { -2 * @reach * @range() >= @floor() }

// Compares each of the block's levels with zero and the threshold.
pub fn Filter.compare(self, edit signs: Signs) {
  // Hiss can be filtered in 16 bits, where twice as many samples go in a vector.
  if @range().ceil_div(2) * @width() <= i16.max_value() and @floor() > i16.min_value() {
    @compare_narrow(edit signs)
  } else {
    @compare_wide(edit signs)
  }

  signs.end_at(@level_count())
}

// Works on a row of windows at once. Each one's sum is that of the window a row before, plus the
// changes between them, which are added up by doubling so that no lane waits for its neighbor.
//
// Measured from the middle of the block's range, a window's sum fits in 16 bits and so does its
// scaled center, so both are exact even if they wrap on the way. Their difference may saturate,
// which leaves it on the same side of zero and of the floor.
simd fn Filter.compare_narrow(self, edit signs: Signs) {
  (reach, width, floor) = (@reach, @width(), i16(@floor()))
  middle = i16.wrap((@lowest + @range() / 2) * width)
  var sums = [i16.wrap(@sum_before_block()) -% middle; 32], earlier = [[i16(0); 32]; 5]
  for batch in 0..@level_count().ceil_div(64) {
    var levels = [[i16(0); 32]; 2]
    for row in 0..2 {
      at = 64 * batch + 32 * row
      var changes = [i16(0); 32]
      for k in 0..32 { changes[k] = @samples[at + width + k] -% @samples[at + k] }
      for step in 0..5 {
        behind = delayed(edit earlier[step], changes, 1 << step)
        for k in 0..32 { changes[k] = changes[k] +% behind[k] }
      }

      for k in 0..32 { sums[k] = sums[k] +% changes[k] }
      for k in 0..32 {
        center = @samples[at + reach + 1 + k] *% i16(width) -% middle
        levels[row][k] = center.saturating_sub(sums[k])
      }
    }

    signs.arming[batch] = masks.bitmask_x64(k => levels[k / 32][k % 32] < floor)
    signs.negative[batch] = masks.bitmask_x64(k => levels[k / 32][k % 32] < 0)
  }
}

// The same in 32 bits, where every level fits. Nothing wraps, but guards would be slow.
simd fn Filter.compare_wide(self, edit signs: Signs) {
  (reach, width, floor) = (@reach, @width(), i32(@floor()))
  var sums = [@sum_before_block(); 16], earlier = [[i32(0); 16]; 4]
  for batch in 0..@level_count().ceil_div(64) {
    var arming: u64 = 0, negative: u64 = 0
    for row in 0..4 {
      at = 64 * batch + 16 * row
      var changes = [i32(0); 16], levels = [i32(0); 16]
      for k in 0..16 {
        changes[k] = i32(@samples[at + width + k]) - i32(@samples[at + k])
      }

      for step in 0..4 {
        behind = delayed(edit earlier[step], changes, 1 << step)
        for k in 0..16 { changes[k] = changes[k] +% behind[k] }
      }

      for k in 0..16 { sums[k] = sums[k] +% changes[k] }
      for k in 0..16 {
        levels[k] = i32(@samples[at + reach + 1 + k]) *% i32(width) -% sums[k]
      }

      arming |= u64(masks.bitmask_x16(k => levels[k] < floor)) << (16 * row)
      negative |= u64(masks.bitmask_x16(k => levels[k] < 0)) << (16 * row)
    }

    (signs.arming[batch], signs.negative[batch]) = (arming, negative)
  }
}

inline fn Filter.sum_before_block(self) -> i32 {
  var sum: i32 = 0
  for sample in @samples[..@width()] { sum += sample }
  sum
}

// Takes the next row of a series, and returns the row that begins `by` items before it.
inline fn delayed<T: Plain, n>(edit earlier: [T; n], row: [T; n], by: Size) -> [T; n] {
  require by <= n

  var behind = row
  for k in 0..n {
    behind[k] = if k >= by { row[k - by] } else { earlier[n + k - by] }
  }

  earlier = row
  behind
}
