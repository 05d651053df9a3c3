// Why `scan` finds what `plain_scan` does.
part of crossings

// The positions of the bits that are set among a mask's lowest `count`, where bit 0 is at `start`.
spec fn set_bits(mask: u64, start: Int, count: Int) -> List<Int> {
  if count <= 0 { return [] }
  before = set_bits(mask, start, count - 1)
  if has_bit(mask, count - 1) { before + [start + count - 1] } else { before }
}

spec fn has_no_neighbors(mask: u64) -> Bool {
  every k in 1..64 { not (has_bit(mask, k - 1) and has_bit(mask, k)) }
}

proof fn few_bits_are_set(mask: u64, start: Int, count: Int) {
  require has_no_neighbors(mask), count >= 0
  claim 2 * set_bits(mask, start, count).size <= count + Int(has_bit(mask, count - 1))

  if count > 0 { few_bits_are_set(mask, start, count - 1) }
}

proof fn set_bits_grow(mask: u64, start: Int, from: Int, to: Int) {
  require from <= to
  claim set_bits(mask, start, from).size <= set_bits(mask, start, to).size
  decreases to - from

  if from < to { set_bits_grow(mask, start, from, to - 1) }
}

// A piece's bits carry on the list of those below it.
proof fn piece_is_next(mask: u64, start: Int, from: Int, piece: u64, count: Int) {
  require 0 <= from, 0 <= count
  require every k in 0..count { has_bit(piece, k) == has_bit(mask, from + k) }
  claim set_bits(mask, start, from + count)
    == set_bits(mask, start, from) + set_bits(piece, 0, count).map(k => start + from + k)

  if count > 0 { piece_is_next(mask, start, from, piece, count - 1) }
}

proof fn piece_has_its_bits(mask: u64, i: Int) {
  require 0 <= i < 6
  claim every k in 0..11 {
    has_bit((mask >> (piece_bits * i)) % (1 << piece_bits), k) == has_bit(mask, piece_bits * i + k)
  } by bits

  claim every k in 11..64 {
    not has_bit((mask >> (piece_bits * i)) % (1 << piece_bits), k)
  } by bits
}

spec fn is_row_of(piece: u64, row: [u8; 8]) -> Bool {
  bits = set_bits(piece, 0, piece_bits)
  piece.count_ones() == bits.size and every k in 0..min(bits.size, 8) { row[k] == bits[k] }
}

// The build runs this on each row of `bit_positions`.
fn check_row(piece: u64, row: [u8; 8]) -> Bool {
  claim if result { is_row_of(piece, row) }

  var count: Size = 0
  for bit in 0..piece_bits {
    invariant count == set_bits(piece, 0, bit).size
    invariant every k in 0..min(count, 8) { row[k] == set_bits(piece, 0, bit)[k] }

    if not is_set(piece, bit) { continue }
    if count < 8 and row[count] != bit { return false }
    count += 1
  }

  count == piece.count_ones()
}

// A batch's mask from `armed_before` follows the plain scan through the batch.
proof fn batch_is_followed(signs: Signs, was_armed: Bool, batch: Int, armed: u64, count: Int) {
  require 0 <= batch < batches_per_block, 0 <= count < 64
  require has_bit(armed, 0) == signs.is_armed_at(was_armed, 64 * batch)
  require is_carried(signs.arming[batch], signs.negative[batch] | signs.arming[batch], armed)
  claim has_bit(armed, count) == signs.is_armed_at(was_armed, 64 * batch + count)

  if count > 0 { batch_is_followed(signs, was_armed, batch, armed, count - 1) }
}

proof fn last_level_decides(arming: u64, negative: u64, is_armed: Bool) {
  claim ends_armed(arming, negative, is_armed)
    == (has_bit(arming, 63)
      or has_bit(negative, 63)
        and has_bit(armed_before(arming, negative | arming, is_armed), 63)) by bits
}

proof fn batch_ends_armed(signs: Signs, was_armed: Bool, batch: Int) {
  require 0 <= batch < batches_per_block
  claim signs.is_armed_at(was_armed, 64 * batch + 64) == ends_armed(
    signs.arming[batch],
    signs.negative[batch],
    signs.is_armed_at(was_armed, 64 * batch),
  )

  (arming, negative) = (signs.arming[batch], signs.negative[batch])
  is_armed = signs.is_armed_at(was_armed, 64 * batch)
  batch_is_followed(signs, was_armed, batch, armed_before(arming, negative | arming, is_armed), 63)
  last_level_decides(arming, negative, is_armed)
}

// The masks that sum up the batches follow the plain scan through the block.
proof fn block_is_followed(signs: Signs, was_armed: Bool, arms: u64, keeps: u64) {
  require every batch in 0..64 {
    has_bit(arms, batch) == ends_armed(signs.arming[batch], signs.negative[batch], false)
      and has_bit(keeps, batch) == ends_armed(signs.arming[batch], signs.negative[batch], true)
  }

  claim every batch in 0..64 {
    has_bit(armed_before(arms, keeps, was_armed), batch) == signs.is_armed_at(was_armed, 64 * batch)
  }

  claim ends_armed(arms, keeps, was_armed) == signs.is_armed_at(was_armed, max_block)

  armed = armed_before(arms, keeps, was_armed)
  prove every batch in 0..64 {
    has_bit(armed, batch) == signs.is_armed_at(was_armed, 64 * batch)
  } by {
    if batch > 0 { batch_ends_armed(signs, was_armed, batch - 1) }
  }

  same_bits(keeps | arms, keeps)
  batch_ends_armed(signs, was_armed, 63)
  last_level_decides(arms, keeps, was_armed)
}

proof fn same_bits(a: u64, b: u64) {
  require every k in 0..64 { has_bit(a, k) == has_bit(b, k) }
  claim a == b by bits
}

// A mask with a bit for each of a batch's crossings.
spec fn marks_crossings(found: u64, signs: Signs, was_armed: Bool, batch: Int) -> Bool {
  every k in 0..64 {
    has_bit(found, k) == signs.is_crossing(was_armed, 64 * batch + k)
  }
}

proof fn found_are_crossings(signs: Signs, was_armed: Bool, batch: Int, armed: u64) {
  require 0 <= batch < batches_per_block
  require has_bit(armed, 0) == signs.is_armed_at(was_armed, 64 * batch)
  require is_carried(signs.arming[batch], signs.negative[batch] | signs.arming[batch], armed)

  spec found = armed & ~(signs.negative[batch] | signs.arming[batch])
  claim has_no_neighbors(found)
  claim signs.crossings(was_armed, 64 * batch + 64)
    == signs.crossings(was_armed, 64 * batch) + set_bits(found, 64 * batch, 64)

  prove every k in 0..64 {
    has_bit(found, k) == signs.is_crossing(was_armed, 64 * batch + k)
  } by {
    batch_is_followed(signs, was_armed, batch, armed, k)
  }

  batch_is_listed(signs, was_armed, batch, found, 64)
}

proof fn batch_is_listed(signs: Signs, was_armed: Bool, batch: Int, found: u64, count: Int) {
  require 0 <= batch < batches_per_block, 0 <= count <= 64
  require marks_crossings(found, signs, was_armed, batch)
  claim signs.crossings(was_armed, 64 * batch + count)
    == signs.crossings(was_armed, 64 * batch) + set_bits(found, 64 * batch, count)

  if count > 0 { batch_is_listed(signs, was_armed, batch, found, count - 1) }
}

// Batches that start unarmed, and have nothing to arm them, have no crossings.
proof fn idle_batches_add_nothing(signs: Signs, was_armed: Bool, from: Int, to: Int) {
  require 0 <= from <= to <= batches_per_block
  require every batch in from..to {
    signs.arming[batch] == 0 and not signs.is_armed_at(was_armed, 64 * batch)
  }

  claim signs.crossings(was_armed, 64 * to) == signs.crossings(was_armed, 64 * from)

  if from < to {
    idle_batches_add_nothing(signs, was_armed, from, to - 1)
    prove every at in 64 * (to - 1)..=64 * to {
      not signs.is_armed_at(was_armed, at)
        and signs.crossings(was_armed, at) == signs.crossings(was_armed, 64 * (to - 1))
    }
  }
}
