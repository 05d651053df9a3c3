// Finds the rising zero crossings of a signal.
//
// A level below `-threshold` *arms* the scan, and the next level at or above zero is a crossing.
// So hiss around zero makes no crossings, yet each one is timed at zero and not at the threshold,
// where its time would depend on how loud the call is.
import masks

pub const max_block = 4096

// A position in a block.
pub type Offset = u16
pub type Threshold = i32 where it >= 0

// The definition of a crossing. Writes their positions to the start of `offsets`, and returns how
// many there are. `is_armed` carries the scan from one block to the next.
fn plain_scan(
  levels: [i32],
  threshold: Threshold,
  edit is_armed: Bool,
  edit offsets: [Offset],
) -> Size {
  require levels.size <= max_block, levels.size <= offsets.size

  var count: Size = 0
  for at in 0..levels.size {
    if levels[at] < -threshold {
      is_armed = true
    } else if is_armed and levels[at] >= 0 {
      is_armed = false
      offsets[count] = u16(at)
      count += 1
    }
  }

  count
}

// Does what `plain_scan` does, 64 levels at a time.
pub simd fn scan(
  levels: [i32],
  threshold: Threshold,
  edit is_armed: Bool,
  edit offsets: [Offset],
) -> Size {
  require levels.size <= max_block, levels.size <= offsets.size
  tested claim same as plain_scan

  var count: Size = 0, at: Size = 0
  while at + 64 <= levels.size {
    batch = levels[at..at + 64]
    arming = masks.bitmask_x64(k => batch[k] < -threshold)
    negative = masks.bitmask_x64(k => batch[k] < 0)
    armed = armed_before(arming, negative, is_armed)

    var found = armed & ~negative
    while found != 0 {
      offsets[count] = u16(at + masks.first_set_bit(found))
      count += 1
      found = masks.clear_first_set_bit(found)
    }

    is_armed = (arming | (armed & negative)) >> 63 == 1
    at += 64
  }

  for rest in at..levels.size {
    if levels[rest] < -threshold {
      is_armed = true
    } else if is_armed and levels[rest] >= 0 {
      is_armed = false
      offsets[count] = u16(rest)
      count += 1
    }
  }

  count
}

// Bit k says whether the scan is armed when it comes to level k. Being armed travels as the carry
// of an addition does: an arming level starts it, a negative one passes it on, and others end it.
inline fn armed_before(arming: u64, negative: u64, is_armed: Bool) -> u64 {
  carry: u64 = if is_armed { 1 } else { 0 }
  (arming +% negative +% carry) ^ arming ^ negative
}
