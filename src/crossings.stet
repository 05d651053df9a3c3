// Finds the rising zero crossings of a signal.
//
// A level below `-threshold` *arms* the scan, and the next level at or above zero is a crossing.
// So hiss around zero makes no crossings, yet each one is timed at zero and not at the threshold,
// where its time would depend on how loud the call is.
import masks

pub const max_block = 4096

// A position in a block.
pub type Offset = u16
pub type Threshold = i32 where it >= 0

// The definition of a crossing. Writes their positions to the start of `offsets`, and returns how
// many there are. `is_armed` carries the scan from one block to the next.
fn plain_scan(
  levels: [i32],
  threshold: Threshold,
  edit is_armed: Bool,
  edit offsets: [Offset],
) -> Size {
  require levels.size <= max_block, levels.size <= offsets.size

  var count: Size = 0
  for at in 0..levels.size {
    if levels[at] < -threshold {
      is_armed = true
    } else if is_armed and levels[at] >= 0 {
      is_armed = false
      offsets[count] = u16(at)
      count += 1
    }
  }

  count
}

// Does what `plain_scan` does, 64 levels at a time.
pub simd fn scan(
  levels: [i32],
  threshold: Threshold,
  edit is_armed: Bool,
  edit offsets: [Offset],
) -> Size {
  require levels.size <= max_block, levels.size <= offsets.size
  claim same as plain_scan
  claim never allocates
  claim never frees

  var count: Size = 0, at: Size = 0
  while at + 64 <= levels.size {
    invariant count <= at <= levels.size
    invariant count == plain_scan.after(at).count and offsets == plain_scan.after(at).offsets
    invariant is_armed == plain_scan.after(at).is_armed

    batch = levels[at..at + 64]
    arming = masks.bitmask_x64(k => batch[k] < -threshold)
    negative = masks.bitmask_x64(k => batch[k] < 0)
    armed = armed_before(arming, negative, is_armed)
    prove every i in at..at + 64 { plain_scan.after(i).is_armed == has_bit(armed, i - at) }

    var found = armed & ~negative
    spec var from = 0
    while found != 0 {
      invariant 0 <= from <= 64 and count <= at + from
      invariant every k in 0..64 {
        has_bit(found, k) == (k >= from and has_bit(armed, k) and levels[at + k] >= 0)
      }

      invariant count == plain_scan.after(at + from).count
      invariant offsets == plain_scan.after(at + from).offsets

      lane = masks.first_set_bit(found)
      prove every i in at + from..=at + lane {
        plain_scan.after(i).count == count and plain_scan.after(i).offsets == offsets
      }

      offsets[count] = u16(at + lane)
      count += 1
      found = masks.clear_first_set_bit(found)
      spec from = lane + 1
    }

    prove every i in at + from..=at + 64 {
      plain_scan.after(i).count == count and plain_scan.after(i).offsets == offsets
    }

    is_armed = batch[63] < -threshold or (batch[63] < 0 and armed >> 63 == 1)
    at += 64
  }

  for rest in at..levels.size {
    invariant count <= rest
    invariant count == plain_scan.after(rest).count and offsets == plain_scan.after(rest).offsets
    invariant is_armed == plain_scan.after(rest).is_armed

    if levels[rest] < -threshold {
      is_armed = true
    } else if is_armed and levels[rest] >= 0 {
      is_armed = false
      offsets[count] = u16(rest)
      count += 1
    }
  }

  count
}

// Bit k says whether the scan is armed when it comes to level k. Being armed travels as the carry
// of an addition does: an arming level starts it, a negative one passes it on, and others end it.
inline fn armed_before(arming: u64, negative: u64, is_armed: Bool) -> u64 {
  claim has_bit(result, 0) == is_armed by bits
  claim every k in 0..63 {
    has_bit(result, k + 1)
      == if has_bit(arming, k) == has_bit(negative, k) {
        has_bit(arming, k)
      } else {
        has_bit(result, k)
      }
  } by bits

  carry: u64 = if is_armed { 1 } else { 0 }
  (arming +% negative +% carry) ^ arming ^ negative
}
