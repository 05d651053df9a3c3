// Finds the rising zero crossings of a signal.
//
// A level below `-threshold` *arms* the scan, and the next level at or above zero is a crossing.
// So hiss around zero makes no crossings, yet each one is timed at zero and not at the threshold,
// where its time would depend on how loud the call is.
import masks

// A *batch* is 64 levels.
pub const batches_per_block = 64
pub const max_block = 64 * batches_per_block

// A position in a block.
pub type Offset = u16

// Room for a crossing at every other level, and for a row that's written past the last.
pub const offsets_room = max_block / 2 + 8

// A block's levels, as a bit each. One that's negative and not arming changes nothing in a scan.
pub data Signs {
  arming: [u64; batches_per_block] = [0; batches_per_block],
  negative: [u64; batches_per_block] = [0; batches_per_block],
}

// Fills out a short block with levels that change nothing.
pub inline fn Signs.end_at(edit self, count: Size) {
  for batch in count / 64..batches_per_block {
    unused = u64.max_value() <<% max(count - 64 * batch, 0)
    @arming[batch] &= ~unused
    @negative[batch] |= unused
  }
}

fn is_set(mask: u64, bit: masks.Lane64) -> Bool { (mask >> bit) & 1 == 1 }

// The definition of a crossing. Writes their positions to the start of `offsets`, and returns how
// many there are. It clears the next eight, which `scan` writes on. `is_armed` carries the scan
// from one block to the next.
fn plain_scan(signs: Signs, edit is_armed: Bool, edit offsets: [Offset; offsets_room]) -> Size {
  var count: Size = 0
  for at in 0..max_block {
    if is_set(signs.arming[at / 64], at % 64) {
      is_armed = true
    } else if is_armed and not is_set(signs.negative[at / 64], at % 64) {
      is_armed = false
      offsets[count] = u16(at)
      count += 1
    }
  }

  offsets[count..count + 8].fill(0)
  count
}

// Does what `plain_scan` does, a batch at a time.
pub simd fn scan(signs: Signs, edit is_armed: Bool, edit offsets: [Offset; offsets_room]) -> Size {
  tested claim same as plain_scan
  claim never allocates
  claim never frees

  // A whole batch acts like one level: it arms the scan, changes nothing, or leaves it unarmed.
  arms = masks.bitmask_x64(batch => ends_armed(signs.arming[batch], signs.negative[batch], false))
  keeps = masks.bitmask_x64(batch => ends_armed(signs.arming[batch], signs.negative[batch], true))
  starts_armed = armed_before(arms, keeps, is_armed)
  is_armed = ends_armed(arms, keeps, is_armed)

  var count: Size = 0
  var busy = starts_armed | masks.bitmask_x64(batch => signs.arming[batch] != 0)
  while busy != 0 {
    batch = masks.first_set_bit(busy)
    negative = signs.negative[batch] | signs.arming[batch]
    armed = armed_before(signs.arming[batch], negative, is_set(starts_armed, batch))
    count = list_bits(armed & ~negative, 64 * batch, edit offsets, count)
    busy = masks.clear_first_set_bit(busy)
  }

  offsets[count..count + 8].fill(0)
  count
}

// Whether the scan is armed after a batch. The last level that changes anything decides, and the
// mask that has that level is the greater number.
inline fn ends_armed(arming: u64, negative: u64, is_armed: Bool) -> Bool {
  disarming = ~(negative | arming)
  if is_armed { arming >= disarming } else { arming > disarming }
}

// Bit k says whether the scan is armed when it comes to level k. Being armed travels as the carry
// of an addition does: an arming level starts it, a negative one passes it on, and others end it.
inline fn armed_before(arming: u64, negative: u64, is_armed: Bool) -> u64 {
  claim has_bit(result, 0) == is_armed by bits
  claim every k in 0..63 {
    has_bit(result, k + 1)
      == if has_bit(arming, k) == has_bit(negative, k) {
        has_bit(arming, k)
      } else {
        has_bit(result, k)
      }
  } by bits

  carry: u64 = if is_armed { 1 } else { 0 }
  (arming +% negative +% carry) ^ arming ^ negative
}

// Crossings are never side by side, so those in this many levels fit in a row of eight.
const piece_bits = 11

// The positions of the first eight bits that are set in each piece of a batch.
const bit_positions = list_bit_positions()

fn list_bit_positions() -> [[u8; 8]; 1 << piece_bits] {
  var positions = [[u8(0); 8]; 1 << piece_bits]
  for piece, edit row in positions {
    var rest = u64(piece)
    for edit position in row {
      position = u8(masks.first_set_bit(rest))
      rest = masks.clear_first_set_bit(rest)
    }
  }

  positions
}

// Writes an offset for each of a batch's crossings from `count` on, and returns the new count. It
// writes whole rows, since in hiss a branch for each crossing can't be predicted.
inline fn list_bits(
  found: u64,
  start: Size,
  edit offsets: [Offset; offsets_room],
  count: Size,
) -> Size {
  require start < max_block

  var end = count, starts = [u16(start); 8]
  for i in 0..6 {
    piece = Int((found >> (piece_bits * i)) % (1 << piece_bits))
    var row = [u16(0); 8]
    for k in 0..8 { row[k] = starts[k] +% u16(bit_positions[piece][k]) }
    offsets[end..end + 8].copy_from(row)
    for k in 0..8 { starts[k] = starts[k] +% piece_bits }
    end += piece.count_ones()
  }

  end
}
