import random

// The share of a tone that gets through the filter.
fn gain(cutoff: Cutoff, hertz: F64) -> F64 {
  var sum = 0.0
  for distance in 1..=cutoff.reach() {
    turn = 2.0 * pi * hertz * F64(distance) / F64(cutoff.rate)
    sum += F64(cutoff.weight(distance)) * (2.0 - 2.0 * turn.cos())
  }

  sum / F64(unit)
}

// `share` picks a tone in each band, which is at the slope's edge if that's 0.
fn expect_slope(cutoff: Cutoff, share: F64) {
  (lowest, highest) = (F64(cutoff.lowest), F64(cutoff.rate) / 2.0)
  edge = min(1.2 * lowest, highest)
  expect gain(cutoff, 0.8 * lowest * (1.0 - share)).abs() < 1.0 / 300.0
  expect gain(cutoff, lowest) > 0.49
  expect (gain(cutoff, edge + (highest - edge) * share.powi(4)) - 1.0).abs() < 0.01
}

test "it stops four fifths of the lowest frequency, and passes a fifth above it" (seed: u32) {
  var rng = random.new(Int(seed))
  rate = 8_000 + rng.below(8_000 << rng.below(8))
  cutoff = Cutoff { rate, lowest: 1_000 + rng.below((rate / 2 - 1_000) >> rng.below(7)) }
  for share in [0.0, 0.1 * rng.float(), rng.float(), 1.0] { expect_slope(cutoff, share) }
}

test "it has that slope at the limits of the options" {
  (rate, lowest) = each((8_000, 1_000), (8_000, 4_000), (8_000_000, 1_000), (8_000_000, 4_000_000))
  expect_slope(Cutoff { rate, lowest }, each(0.0, 0.03, 0.3, 1.0))
}
