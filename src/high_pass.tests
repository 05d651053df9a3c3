fn filtered(samples: [i16], reach: Reach, block_size: Int) -> List<Int> {
  var filter = Filter(reach), levels = [i32(0); max_block], all = List<Int>()
  for block in samples.chunks(block_size) {
    count = filter.apply(block, edit levels)
    for level in levels[..count] { all.push(level) }
  }

  all
}

// Works in exact numbers, and adds up every window afresh.
fn plain_filtered(samples: [i16], reach: Int) -> List<Int> {
  var all = List<Int>()
  for center in reach..samples.size - reach {
    all.push(samples[center - reach..center + reach + 1].sum(other => Int(samples[center]) - other))
  }

  all
}

test "a constant offset and a steady drift are taken out" {
  expect filtered(List.filled_by(9, i => i16(1000 + 7 * i)), 2, 4) == [0, 0, 0, 0, 0]
}

test "matches the plain filter, however the samples are cut up" (
  samples: List<i16>,
  reach: u8,
  block_size: u8,
) {
  expect filtered(samples, 1 + reach % 8, 1 + Int(block_size))
    == plain_filtered(samples, 1 + reach % 8)
}

test "the widest window is exact at full scale, while the totals wrap" {
  var samples = List.filled(80_000, i16.min_value())
  samples[65_536] = i16.max_value()
  levels = filtered(samples, max_reach, max_block)
  expect levels.size == 76_000
  expect levels[63_535..63_538] == [-65_535, 4_000 * 65_535, -65_535]
  expect levels.sum() == 0
}
