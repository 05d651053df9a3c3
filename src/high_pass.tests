import random
import ./sounds { plain_readings, raw_bytes }

const usual = Cutoff { rate: 384_000, lowest: 8_000 }

// All that's kept of a level.
data Reading { is_negative: Bool, is_arming: Bool, loudness: Int }

fn filtered(
  samples: [i16],
  cutoff: Cutoff,
  threshold: Amplitude,
  block_size: Int,
) -> List<Reading> {
  var filter = Filter(cutoff, threshold), all = List<Reading>()
  var signs = Signs {}, loudness = [Loudness(0); max_block]
  tail = List.filled(filter.delay(), samples.last() else 0)
  for block in raw_bytes(samples + tail).chunks(2 * block_size) {
    filter.load(block)
    filter.compare(edit signs, edit loudness)
    expect not filter.is_quiet() or signs.arming.all(batch => batch == 0)
    for at in 0..filter.level_count() {
      all.push(Reading {
        is_negative: (signs.negative[at / 64] >> (at % 64)) & 1 == 1,
        is_arming: (signs.arming[at / 64] >> (at % 64)) & 1 == 1,
        loudness: loudness[at],
      })
    }
  }

  all
}

fn plain_filtered(samples: [i16], cutoff: Cutoff, threshold: Int) -> List<Reading> {
  plain_readings(samples, cutoff, threshold).map(plain => Reading {
    is_negative: plain.level < 0,
    is_arming: plain.is_arming,
    loudness: max(-plain.level, 0),
  })
}

const zero = Reading { is_negative: false, is_arming: false, loudness: 0 }

test "a constant offset is taken out from end to end, and a steady drift between the ends" {
  expect filtered(List.filled(9, each(i16(20_560), -32_768)), usual, 0, 4) == List.filled(9, zero)

  slope = each(7, -7, 700, -700)
  drift = List.filled_by(45, i => i16(1000 + slope * i))
  expect filtered(drift, Cutoff { rate: 40_000, lowest: 12_000 }, 0, 4)[20..25]
    == List.filled(5, zero)
}

test "matches the plain filter, however the samples are cut up" (
  samples: List<i16>,
  lowest: u8,
  threshold: Amplitude,
  block_size: u8,
) {
  cutoff = Cutoff { rate: 16_000, lowest: 1_000 * (1 + Int(lowest) % 8) }
  expect filtered(samples, cutoff, threshold, 1 + Int(block_size))
    == plain_filtered(samples, cutoff, threshold)
}

test "matches the plain filter on hiss of any loudness, around any offset" (seed: u32) {
  var rng = random.new(Int(seed))
  cutoff = Cutoff { rate: 192_000, lowest: 8_000 + rng.below(88_001) }
  range = 1 + rng.below(2 << rng.below(15))
  lowest = rng.below(65_536 - range) - 32_768
  samples = List.filled_by(300, _ => i16(lowest + rng.below(range + 1)))
  threshold = rng.below(2 * range).clamp(0, 32_767)
  expect filtered(samples, cutoff, threshold, 1 + rng.below(300))
    == plain_filtered(samples, cutoff, threshold)
}

// A window in which every sample takes the center's level as far down as it can.
fn deepest_window(cutoff: Cutoff, low: i16, high: i16) -> List<i16> {
  after = List.filled_by(cutoff.reach(), i => if cutoff.weight(i + 1) > 0 { high } else { low })
  after.reversed() + [low] + after
}

test "the largest levels are exact" {
  cutoff = each(usual, Cutoff { rate: 16_000, lowest: 8_000 })
  (low, high) = each((i16(-32_768), i16(32_767)), (32_767, -32_768))
  threshold = each(0, 32_767)
  samples = deepest_window(cutoff, low, high)
  expect filtered(samples, cutoff, threshold, 80) == plain_filtered(samples, cutoff, threshold)
}

test "a block of faint hiss is quiet, but none whose deepest possible level arms the scan" {
  for range in 0..=200 by 5 {
    samples = deepest_window(usual, 0, i16(range))
    var filter = Filter(usual, 100)
    filter.load(raw_bytes(samples + List.filled(margin, samples[0])))
    arms = plain_readings(samples, usual, 100)[usual.reach()].is_arming
    if arms or range == 200 { expect arms and not filter.is_quiet() }
    if range <= 20 { expect filter.is_quiet() }
  }
}

test "the widest window is exact at full scale" {
  cutoff = Cutoff { rate: 8_000_000, lowest: 1_000 }
  samples = deepest_window(cutoff, i16.min_value(), i16.max_value())[35_900..36_100]
  expect filtered(samples, cutoff, 100, max_block) == plain_filtered(samples, cutoff, 100)
}
