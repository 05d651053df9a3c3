fn signs_of(levels: [i32], threshold: i32) -> Signs {
  var signs = Signs {}
  for at, level in levels {
    if level < -threshold { signs.arming[at / 64] |= u64(1) << (at % 64) }
    if level < 0 { signs.negative[at / 64] |= u64(1) << (at % 64) }
  }

  signs.end_at(levels.size)
  signs
}

fn crossings_of(levels: [i32], threshold: i32) -> List<Offset> {
  var is_armed = false, offsets = [u16(0); offsets_room]
  count = scan(signs_of(levels, threshold), edit is_armed, edit offsets)
  offsets[..count]
}

test "a crossing is the first level at or above zero after a trough" {
  expect crossings_of([5, -11, -3, 0, 7, -11, 20], 10) == [3, 6]
}

test "hiss within the threshold makes no crossings" {
  expect crossings_of(List.filled_by(200, i => if i % 2 == 0 { i32(-10) } else { 10 }), 10) == []
}

test "a trough is remembered across batches" {
  var levels = List.filled(200, i32(-1))
  levels[each(0, 63, 64, 127)] = -11
  rise = each(128, 191, 192, 199)
  levels[rise] = 0
  expect crossings_of(levels, 10) == [u16(rise)]
}

test "a short block ends as its last level left it" {
  size = each(1, 63, 64, 65, 4_095, 4_096)
  var levels = List.filled(size, i32(5)), is_armed = false, offsets = [u16(0); offsets_room]
  levels[size - 1] = -11
  expect scan(signs_of(levels, 10), edit is_armed, edit offsets) == 0 and is_armed
}

test "a full block at half the sample rate crosses at every other level" {
  levels =
    List.filled_by(max_block, i => if i % 2 == 0 { i32.min_value() } else { i32.max_value() })
  expect crossings_of(levels, 10) == List.filled_by(max_block / 2, i => u16(2 * i + 1))
}

// The levels on each side of each comparison, for a threshold of 10.
table Level | value: i32 {
  arming    | -11
  threshold | -10
  negative  | -1
  zero      | 0
  positive  | 11
}

test "the fast scan agrees with the plain one" (runs: List<(Level, u8)>, starts_armed: Bool) {
  var levels = List<i32>()
  for (level, length) in runs {
    levels.grow_by(1 + if length < 240 { Int(length) % 40 } else { Int(length) }, level.value)
  }

  levels.truncate(max_block)

  signs = signs_of(levels, 10)
  var fast = [u16(0); offsets_room], is_fast_armed = starts_armed
  var plain = [u16(0); offsets_room], is_plain_armed = starts_armed
  count = scan(signs, edit is_fast_armed, edit fast)
  expect count == plain_scan(signs, edit is_plain_armed, edit plain)
  expect fast == plain and is_fast_armed == is_plain_armed
}
