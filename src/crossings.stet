// Finds the rising zero crossings of a signal.
//
// A trough below `-threshold` *arms* the scan, and the next level at or above zero is a crossing.
// So hiss around zero makes no crossings, yet each one is timed at zero and not at the threshold,
// where its time would depend on how loud the call is.
import masks

part proofs/crossings

// A *batch* is 64 levels.
pub const batches_per_block = 64
pub const max_block = 64 * batches_per_block

// A position in a block.
pub type Offset = u16

// Room for a crossing at every other level, and for a row that's written past the last.
pub const offsets_room = max_block / 2 + 8

// A block's levels, as a bit each. One that's negative and not arming changes nothing in a scan.
pub data Signs {
  arming: [u64; batches_per_block] = [0; batches_per_block],
  negative: [u64; batches_per_block] = [0; batches_per_block],
}

// Fills out a short block with levels that change nothing.
pub inline fn Signs.end_at(edit self, count: Size) {
  claim every at in 0..max_block {
    @is_arming(at) == (at < count and (old self).is_arming(at))
      and @is_negative(at) == (at >= count or (old self).is_negative(at))
  }

  for batch in count / 64..batches_per_block {
    invariant every at in 0..max_block {
      is_unused = count <= at < 64 * batch
      @is_arming(at) == (not is_unused and (old self).is_arming(at))
        and @is_negative(at) == (is_unused or (old self).is_negative(at))
    }

    unused = u64.max_value() <<% max(count - 64 * batch, 0)
    prove every k in 0..64 { has_bit(unused, k) == (64 * batch + k >= count) }
    @arming[batch] &= ~unused
    @negative[batch] |= unused
  }
}

fn is_set(mask: u64, bit: masks.Lane64) -> Bool { (mask >> bit) & 1 == 1 }

pub spec fn Signs.is_arming(self, at: Int) -> Bool {
  0 <= at < max_block and has_bit(@arming[at / 64], at % 64)
}

pub spec fn Signs.is_negative(self, at: Int) -> Bool {
  0 <= at < max_block and has_bit(@negative[at / 64], at % 64)
}

// Whether the scan is armed when it comes to a level.
pub spec fn Signs.is_armed_at(self, was_armed: Bool, at: Int) -> Bool {
  if at <= 0 { return was_armed }
  @is_arming(at - 1) or (@is_negative(at - 1) and @is_armed_at(was_armed, at - 1))
}

pub spec fn Signs.is_crossing(self, was_armed: Bool, at: Int) -> Bool {
  @is_armed_at(was_armed, at) and not @is_arming(at) and not @is_negative(at)
}

// The positions of the crossings before `end`. There's at most one for every other level.
pub spec fn Signs.crossings(self, was_armed: Bool, end: Int) -> List<Int> {
  claim if end >= 0 {
    2 * result.size + Int(@is_armed_at(was_armed, end)) <= end + 1
  }

  if end <= 0 { return [] }
  before = @crossings(was_armed, end - 1)
  if @is_crossing(was_armed, end - 1) { before + [end - 1] } else { before }
}

// When a block's crossings are, if offset 0 is at `now`.
pub spec fn times_of(now: Int, offsets: [Offset]) -> [Int] { offsets.map(offset => now + offset) }

pub spec fn begins_with(offsets: [Offset], positions: [Int]) -> Bool {
  positions.size <= offsets.size and every i in 0..positions.size { offsets[i] == positions[i] }
}

// The definition of a crossing. Writes their positions to the start of `offsets`, and returns how
// many there are. It clears the next eight, which `scan` writes on. `is_armed` carries the scan
// from one block to the next.
fn plain_scan(signs: Signs, edit is_armed: Bool, edit offsets: [Offset; offsets_room]) -> Size {
  spec all = signs.crossings(old is_armed, max_block)
  claim result == all.size and begins_with(offsets, all)
  claim is_armed == signs.is_armed_at(old is_armed, max_block)
  claim every i in result..offsets_room {
    offsets[i] == if i < result + 8 { 0 } else { (old offsets)[i] }
  }

  var count: Size = 0
  for at in 0..max_block {
    invariant is_armed == signs.is_armed_at(old is_armed, at)
    invariant count == signs.crossings(old is_armed, at).size

    if is_set(signs.arming[at / 64], at % 64) {
      is_armed = true
    } else if is_armed and not is_set(signs.negative[at / 64], at % 64) {
      is_armed = false
      offsets[count] = u16(at)
      count += 1
    }
  }

  offsets[count..count + 8].fill(0)
  count
}

// Does what `plain_scan` does, a batch at a time.
pub simd fn scan(signs: Signs, edit is_armed: Bool, edit offsets: [Offset; offsets_room]) -> Size {
  spec all = signs.crossings(old is_armed, max_block)
  claim result == all.size and begins_with(offsets, all)
  claim is_armed == signs.is_armed_at(old is_armed, max_block)
  claim same as plain_scan
  claim never panics
  claim never allocates
  claim never frees

  // A whole batch acts like one level: it arms the scan, changes nothing, or leaves it unarmed.
  arms = masks.bitmask_x64(batch => ends_armed(signs.arming[batch], signs.negative[batch], false))
  keeps = masks.bitmask_x64(batch => ends_armed(signs.arming[batch], signs.negative[batch], true))
  starts_armed = armed_before(arms, keeps, is_armed)
  proof block_is_followed(signs, is_armed, arms, keeps)
  is_armed = ends_armed(arms, keeps, is_armed)

  var count: Size = 0
  var busy = starts_armed | masks.bitmask_x64(batch => signs.arming[batch] != 0)
  spec var done = 0
  while busy != 0 {
    invariant every k in 0..64 {
      has_bit(busy, k) == (k >= done and (has_bit(starts_armed, k) or signs.arming[k] != 0))
    }

    invariant count == signs.crossings(old is_armed, 64 * done).size
    invariant begins_with(offsets, signs.crossings(old is_armed, 64 * done))
    invariant every i in count + 8..offsets_room { offsets[i] == (old offsets)[i] }
    decreases 64 - done

    batch = masks.first_set_bit(busy)
    negative = signs.negative[batch] | signs.arming[batch]
    armed = armed_before(signs.arming[batch], negative, is_set(starts_armed, batch))
    proof idle_batches_add_nothing(signs, old is_armed, done, batch)
    proof found_are_crossings(signs, old is_armed, batch, armed)
    count = list_bits(armed & ~negative, 64 * batch, edit offsets, count)
    busy = masks.clear_first_set_bit(busy)
    spec done = batch + 1
  }

  proof idle_batches_add_nothing(signs, old is_armed, done, 64)
  offsets[count..count + 8].fill(0)
  count
}

// Whether the scan is armed after a batch. The last level that changes anything decides, and the
// mask that has that level is the greater number.
inline fn ends_armed(arming: u64, negative: u64, is_armed: Bool) -> Bool {
  disarming = ~(negative | arming)
  if is_armed { arming >= disarming } else { arming > disarming }
}

// Bit k says whether the scan is armed when it comes to level k. Being armed travels as the carry
// of an addition does: an arming level starts it, a negative one passes it on, and others end it.
inline fn armed_before(arming: u64, negative: u64, is_armed: Bool) -> u64 {
  claim has_bit(result, 0) == is_armed by bits
  claim is_carried(arming, negative, result) by bits

  carry: u64 = if is_armed { 1 } else { 0 }
  (arming +% negative +% carry) ^ arming ^ negative
}

spec fn is_carried(arming: u64, negative: u64, armed: u64) -> Bool {
  every k in 0..63 {
    has_bit(armed, k + 1)
      == if has_bit(arming, k) == has_bit(negative, k) {
        has_bit(arming, k)
      } else {
        has_bit(armed, k)
      }
  }
}

// Crossings are never side by side, so those in this many levels fit in a row of eight.
const piece_bits = 11

// The positions of the first eight bits that are set in each piece of a batch.
type BitPositions { rows: [[u8; 8]; 1 << piece_bits] }
  claim every piece in 0..1 << piece_bits { is_row_of(u64(piece), @rows[piece]) }

const bit_positions = list_bit_positions() else panic("each row lists its piece's bits")

fn list_bit_positions() -> BitPositions? {
  var rows = [[u8(0); 8]; 1 << piece_bits]
  for piece, edit row in rows {
    var rest = u64(piece)
    for edit position in row {
      position = u8(masks.first_set_bit(rest))
      rest = masks.clear_first_set_bit(rest)
    }
  }

  for piece, row in rows {
    if not check_row(u64(piece), row) { return none }
  }

  BitPositions { rows }
}

// Writes an offset for each of a batch's crossings from `count` on, and returns the new count. It
// writes whole rows, since in hiss a branch for each crossing can't be predicted.
inline fn list_bits(
  found: u64,
  start: Size,
  edit offsets: [Offset; offsets_room],
  count: Size,
) -> Size {
  require start < max_block
  spec bits = set_bits(found, start, 64)
  proved require has_no_neighbors(found), count + bits.size + 8 <= offsets_room
  claim result == count + bits.size
  claim every i in count..result { offsets[i] == bits[i - count] }
  claim every i in 0..offsets_room {
    if i < count or i >= result + 8 { offsets[i] == (old offsets)[i] }
  }

  claim never panics

  var end = count, starts = [u16(start); 8]
  for i in 0..6 {
    spec listed = set_bits(found, start, piece_bits * i)

    invariant every k in 0..8 { starts[k] == start + piece_bits * i }
    invariant end == count + listed.size
    invariant every j in count..end { offsets[j] == listed[j - count] }

    piece = Int((found >> (piece_bits * i)) % (1 << piece_bits))
    proof piece_has_its_bits(found, i)
    proof piece_is_next(found, start, piece_bits * i, u64(piece), piece_bits)
    proof few_bits_are_set(u64(piece), 0, piece_bits)
    proof set_bits_grow(found, start, piece_bits * (i + 1), 66)
    prove is_row_of(u64(piece), bit_positions.rows[piece])
    var row = [u16(0); 8]
    for k in 0..8 { row[k] = starts[k] +% u16(bit_positions.rows[piece][k]) }
    offsets[end..end + 8].copy_from(row)
    for k in 0..8 { starts[k] = starts[k] +% piece_bits }
    end += piece.count_ones()
  }

  end
}
