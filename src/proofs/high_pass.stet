// Why the filter's wrapping lanes give the signs of the exact levels.
part of high_pass

proof fn block_ends_the_recording(filter: Filter) {
  spec first = level_count_of(filter.heard, filter.reach) - filter.level_count()
  claim every at in 0..filter.level_count() {
    filter.level_at(at) == level(filter.heard, filter.reach, first + at)
  }
}

// The sum of the window that begins at `first`. Those before the block all count as its first.
spec fn Filter.sum_at(self, first: Int) -> Int {
  opaque
  window_sum(@samples, first.clamp(0, max_block), @width())
}

// How much that sum has changed over the last `count` windows.
spec fn Filter.change_at(self, first: Int, count: Int) -> Int {
  @sum_at(first) - @sum_at(first - count)
}

proof fn window_slides(filter: Filter, at: Int) {
  require 0 <= at < max_block
  claim filter.change_at(at + 1, 1) == filter.samples[at + filter.width()] - filter.samples[at]
}

proof fn sum_is_bounded(samples: [i16], first: Int, width: Int, low: Int, high: Int) {
  require 0 <= first, 0 <= width, first + width <= samples.size
  require every i in first..first + width { low <= samples[i] <= high }
  claim low * width <= window_sum(samples, first, width) <= high * width

  if width > 0 { sum_is_bounded(samples, first, width - 1, low, high) }
}

proof fn level_is_bounded(filter: Filter, at: Int) {
  require 0 <= at < filter.level_count()
  claim filter.level_at(at) >= -2 * filter.reach * filter.range()

  (samples, reach, first) = (filter.samples, filter.reach, at + 1)
  sum_is_bounded(samples, first, reach, filter.lowest, filter.highest)
  sum_is_bounded(samples, first + reach + 1, reach, filter.lowest, filter.highest)
}

// What's left of a number that wraps.
spec fn low_16(exact: Int) -> Int { (exact + 32_768).floor_mod(1 << 16) - 32_768 }

proof fn narrow_level_is_exact(filter: Filter, at: Int, middle: i16, sum: i16) {
  require 0 <= at < filter.level_count(), filter.is_narrow()
  require middle == low_16(filter.midpoint() * filter.width())
  require sum == low_16(filter.sum_at(at + 1) - middle)
  claim Int(filter.samples[at + filter.reach + 1] *% i16(filter.width()) -% middle) - sum
    == filter.level_at(at)

  (width, midpoint, half) = (filter.width(), filter.midpoint(), filter.range().ceil_div(2))
  sum_is_bounded(filter.samples, at + 1, width, midpoint - half, midpoint + half)
  prove sum == filter.sum_at(at + 1) - midpoint * width
}

proof fn sums_fit(filter: Filter) {
  claim every first: Int { -(1 << 27) <= filter.sum_at(first) <= 1 << 27 }
}

// The lanes hold the sums of the row of windows that ends with the one at `last`, and each doubling
// step remembers what it was given for that row.
spec fn Filter.has_narrow_row(
  self,
  last: Int,
  middle: i16,
  sums: [i16; 32],
  earlier: [[i16; 32]; 5],
) -> Bool {
  (every k in 0..32 { sums[k] == low_16(@sum_at(last - 31 + k) - middle) }) and every step in 0..5 {
    every k in 0..32 {
      earlier[step][k] == low_16(@change_at(last - 31 + k, 1 << step))
    }
  }
}

spec fn Filter.has_wide_row(self, last: Int, sums: [i32; 16], earlier: [[i32; 16]; 4]) -> Bool {
  (every k in 0..16 { sums[k] == @sum_at(last - 15 + k) }) and every step in 0..4 {
    every k in 0..16 { earlier[step][k] == @change_at(last - 15 + k, 1 << step) }
  }
}

// The masks of the first `batches` are right for each of the block's levels.
spec fn Filter.has_compared(self, signs: Signs, batches: Int) -> Bool {
  every at in 0..min(64 * batches, @level_count()) {
    signs.is_arming(at) == (@level_at(at) < @floor())
      and signs.is_negative(at) == (@level_at(at) < 0)
  }
}
