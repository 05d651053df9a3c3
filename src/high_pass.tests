import random
import ./sounds { raw_bytes }

// All that's kept of a level.
data Reading { is_negative: Bool, is_arming: Bool, loudness: Int }

fn filtered(samples: [i16], reach: Reach, threshold: Amplitude, block_size: Int) -> List<Reading> {
  var filter = Filter(reach, threshold), all = List<Reading>()
  var signs = Signs {}, loudness = [u32(0); max_block]
  for block in raw_bytes(samples).chunks(2 * block_size) {
    filter.load(block)
    filter.compare(edit signs, edit loudness)
    expect not filter.is_quiet() or signs.arming.all(batch => batch == 0)
    for at in 0..filter.level_count() {
      all.push(Reading {
        is_negative: (signs.negative[at / 64] >> (at % 64)) & 1 == 1,
        is_arming: (signs.arming[at / 64] >> (at % 64)) & 1 == 1,
        loudness: loudness[at],
      })
    }
  }

  all
}

fn reading_of(level: Int, reach: Int, threshold: Int) -> Reading {
  Reading {
    is_negative: level < 0,
    is_arming: level < -threshold * (2 * reach + 1),
    loudness: max(-level, 0),
  }
}

// Works in exact numbers, and adds up every window afresh.
fn plain_filtered(samples: [i16], reach: Int, threshold: Int) -> List<Reading> {
  var all = List<Reading>()
  for center in reach..samples.size - reach {
    level = samples[center - reach..center + reach + 1].sum(other => Int(samples[center]) - other)
    all.push(reading_of(level, reach, threshold))
  }

  all
}

test "a constant offset and a steady drift are taken out" {
  slope = each(7, -7, 3_000, -3_000)
  expect filtered(List.filled_by(9, i => i16(1000 + slope * i)), 2, 0, 4)
    == List.filled(5, reading_of(0, 2, 0))
}

test "matches the plain filter, however the samples are cut up" (
  samples: List<i16>,
  reach: u8,
  threshold: Amplitude,
  block_size: u8,
) {
  expect filtered(samples, 1 + reach % 8, threshold, 1 + Int(block_size))
    == plain_filtered(samples, 1 + reach % 8, threshold)
}

test "matches the plain filter on hiss of any loudness, around any offset" (seed: u32) {
  var rng = random.new(Int(seed))
  reach = 1 + rng.below(40)
  range = 1 + rng.below(2 << rng.below(15))
  lowest = rng.below(65_536 - range) - 32_768
  samples = List.filled_by(300, _ => i16(lowest + rng.below(range + 1)))
  threshold = rng.below(range)
  expect filtered(samples, reach, threshold, 1 + rng.below(300))
    == plain_filtered(samples, reach, threshold)
}

test "the largest levels are exact on each side of the limits of 16 bits" {
  reach = each(1, 12, 15)  // A width of 31 divides 32,767.
  width = 2 * reach + 1
  range = 2 * (32_767 / width) + each(-1..=2)
  threshold = each(0, 32_767 / width, 32_767 / width + 1, range - range.ceil_div(width))
  lowest = each(-32_768, -range / 2, 32_767 - range)
  samples =
    List.filled_by(160, i => i16(if (i < 80) == (i % 80 == 40) { lowest + range } else { lowest }))
  expect filtered(samples, reach, threshold, 80) == plain_filtered(samples, reach, threshold)
}

test "a block is quiet until its deepest possible level arms the scan" {
  for (dip, is_quiet) in [(-104, true), (-105, false)] {
    var samples = List.filled(50, i16(0)), filter = Filter(12, 100)
    samples[25] = i16(dip)
    filter.load(raw_bytes(samples))
    expect filter.is_quiet() == is_quiet
    expect plain_filtered(samples, 12, 100).any(level => level.is_arming) != is_quiet
  }
}

test "the widest window is exact at full scale" {
  var samples = List.filled(80_000, i16.min_value())
  samples[65_536] = i16.max_value()

  // The levels around the spike are -65,535, which is between these thresholds.
  threshold = each(16, 17)
  var expected = List.filled(76_000, reading_of(0, max_reach, threshold))
  expected[61_536..65_537].fill(reading_of(-65_535, max_reach, threshold))
  expected[63_536] = reading_of(65_535 * 2 * max_reach, max_reach, threshold)
  expect filtered(samples, max_reach, threshold, max_block) == expected
}
