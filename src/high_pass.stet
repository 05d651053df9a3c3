// Takes out wind, hum and a constant offset, which would otherwise carry a call away from zero.
//
// From each sample it subtracts the mean of a window that's centered there. That delays no
// frequency more than another, so it doesn't bend a sweep. To need no division or rounding, each
// level that comes out is multiplied by the window's width.
import ./crossings { max_block }

const max_reach = 2_000
const max_width = 2 * max_reach + 1

// How many samples the window covers on each side of its center.
pub type Reach = Int where 1 <= it <= max_reach

pub type Filter {
  pub readonly reach: Reach,
  // Running totals of the samples. They wrap, which leaves the difference of two of them exact.
  totals: [i32; max_width + max_block] = [0; max_width + max_block],
  // How many totals are left from earlier blocks.
  kept: Int = 1,
} where 1 <= kept <= 2 * reach + 1

pub fn Filter.new(reach: Reach) -> Filter { Filter { reach } }

// What a level is multiplied by.
pub fn Filter.width(self) -> Int { 2 * @reach + 1 }

// Writes a level for each window that these samples complete, and returns how many. So a
// recording's first level is for the sample at `reach`.
pub simd fn Filter.apply(edit self, samples: [i16], edit levels: [i32]) -> Size {
  require samples.size <= max_block, samples.size <= levels.size
  claim result <= samples.size

  width = @width()
  filled = @kept + samples.size

  // An i32 here would be widened again after each sum, which slows this loop.
  var total = Int(@totals[@kept - 1])
  edit added = @totals[@kept..filled]
  for i, sample in samples {
    total = total +% Int(sample)
    added[i] = i32.wrap(total)
  }

  count = max(filled - width, 0)
  before_window = @totals[..count]
  before_center = @totals[@reach..@reach + count]
  after_center = @totals[@reach + 1..@reach + 1 + count]
  after_window = @totals[width..width + count]
  for i in 0..count {
    center = after_center[i] -% before_center[i]
    levels[i] = center *% i32(width) -% (after_window[i] -% before_window[i])
  }

  @kept = filled - count
  @totals.copy_items(count, 0, @kept)
  count
}
