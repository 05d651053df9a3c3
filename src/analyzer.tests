import math
import random
import ./frequency { hertz }
import ./shape { Shape }
import ./sounds { Chirp, plain_readings, raw_bytes, recording, steady }

const usual = Tuning { threshold: 100, lowest: 8_000, echo_micros: 30_000 }
const pipistrelle = Chirp { at: 2.0, length: 5.0, from: 70.0, to: 45.0 }

data Found { dots: List<MeteredDot> = [], calls: List<Call> = [] }

fn Found.gather(edit self, edit analyzer: Analyzer) {
  @dots.extend(analyzer.metered_dots[..analyzer.dot_count])
  while analyzer.next_call() is some(call) { @calls.push(call) }
}

fn analyze(samples: [i16], rate: Rate, block_size: Int, tuning: Tuning) -> Found {
  var analyzer = Analyzer(rate, tuning), found = Found {}
  for block in raw_bytes(samples).chunks(2 * block_size) {
    analyzer.add_block(block)
    found.gather(edit analyzer)
  }

  while analyzer.wind_down() { found.gather(edit analyzer) }
  found
}

fn calls_in(
  samples: [i16],
  rate: Rate,
  block_size: Int = max_block,
  tuning: Tuning = usual,
) -> List<Call> {
  analyze(samples, rate, block_size, tuning).calls
}

// A call may lose up to a dot at each end, and a span may be off by a sample.
fn expect_match(call: Call, chirp: Chirp, rate: Rate) {
  per_ms = F64(rate) / 1000.0
  sweep = (chirp.to - chirp.from).abs() / chirp.length
  for (time, span, true_time, true_khz) in [
    (call.pulse.start, call.pulse.first, chirp.at, chirp.from),
    (call.pulse.end, call.pulse.last, chirp.at + chirp.length, chirp.to),
  ] {
    dot_ms = 8.0 / true_khz
    expect (F64(time) / per_ms - true_time).abs() <= 0.1 + dot_ms
    expect (F64(hertz(span, rate)) / 1000.0 - true_khz).abs()
      <= sweep * (0.1 + 1.5 * dot_ms) + true_khz / F64(span)
  }
}

fn only_call(samples: [i16], rate: Rate) -> Call {
  calls = calls_in(samples, rate)
  expect calls.size == 1
  calls[0]
}

test "each kind of call is measured at each usual rate" {
  rate = each(256_000, 384_000, 500_000)
  chirp = each(
    pipistrelle,
    Chirp { at: 1.0, length: 3.0, from: 100.0, to: 30.0 },
    Chirp { at: 1.0, length: 15.0, from: 22.0, to: 18.0 },
    Chirp { at: 1.0, length: 15.0, from: 110.0, to: 110.0 },
    Chirp { at: 1.0, length: 4.0, from: 30.0, to: 60.0 },
  )

  call = only_call(recording(rate, 18.0, [chirp], hiss: 50), rate)
  expect_match(call, chirp, rate)
  expect call.harmonics == 0 and call.echoes == 0
}

test "a greater horseshoe bat is measured by its flat part, and not by its ends" {
  rate = each(256_000, 384_000, 500_000)

  // It rises from 68 to 82 kHz in 2 ms, stays there for 40 ms, and falls back in 2 ms.
  var samples = List.filled(100, i16(0)), cycles = 0.0
  for i in 0..44 * rate / 1_000 {
    ms = 1000.0 * F64(i) / F64(rate)
    cycles += min(82.0, 68.0 + 7.0 * min(ms, 44.0 - ms)) * 1000.0 / F64(rate)
    samples.push(i16((10_000.0 * (math.tau * cycles).sin()).to_int_clamped(-32_768, 32_767)))
  }

  pulse = only_call(samples, rate).pulse
  shape = Shape.of(pulse, rate)
  expect hertz(pulse.first, rate) < 72_000 and hertz(pulse.last, rate) < 72_000
  expect (Int(shape.char_hz) - 82_000).abs() < 100 and shape.flat_micros > 20_000
}

test "a call is found under loud wind, and in hiss above the threshold" {
  wind = Chirp { at: 0.0, length: 10.0, from: 0.3, to: 0.3, amplitude: 20_000.0 }
  expect_match(
    only_call(recording(384_000, 10.0, [pipistrelle, wind], hiss: 1_000), 384_000),
    pipistrelle,
    384_000,
  )
}

test "hiss alone makes no calls" {
  rate = each(192_000, 384_000)
  expect calls_in(recording(rate, 200.0, [], hiss: each(150, 20_000)), rate) == []
}

test "a call with its harmonic and two walls is one call" {
  first_delay = each(1.5, 3.0, 6.0, 12.0)
  echoes = [
    pipistrelle.echo(first_delay),
    pipistrelle.echo(28.0),
    pipistrelle.harmonic().echo(18.0),
  ]
  call =
    only_call(recording(384_000, 36.0, [pipistrelle, pipistrelle.harmonic()] + echoes), 384_000)
  expect call.echoes == 2 and call.harmonics == 1
  expect_match(call, pipistrelle, 384_000)
}

test "a harmonic that shows before, inside and after its call leaves one call" {
  whole = Chirp { at: 1.0, length: 10.0, from: 70.0, to: 30.0 }
  early = Chirp { at: 3.0, length: 2.0, from: 62.0, to: 54.0 }
  late = Chirp { at: 7.0, length: 2.0, from: 46.0, to: 38.0 }
  call = only_call(recording(384_000, 12.0, [whole.harmonic(), early, late]), 384_000)
  expect call.harmonics == 1 and call.echoes == 0  // The harmonic is followed as one pulse.
  expect_match(call, Chirp { at: 3.0, length: 6.0, from: 62.0, to: 38.0 }, 384_000)
}

fn loud_calls(calls: [Call], amplitude: Int) -> List<Call> {
  calls.filter(call => call.pulse.loudness > amplitude * cutoff.unit)
}

test "a faint cricket or whine doesn't hide a bat" {
  (call, khz) = each(
    (Chirp { at: 0.0, length: 5.0, from: 75.0, to: 46.0 }, 25.0),
    (Chirp { at: 0.0, length: 10.0, from: 55.0, to: 26.0 }, 14.0),
  )
  bat = List.filled_by(10, i => Chirp { ..call, at: 10.0 + 85.0 * F64(i) })
  chirp = Chirp { at: 0.0, length: 18.0, from: khz, to: khz, amplitude: 600.0 }
  insect = each(List.filled_by(19, i => Chirp { ..chirp, at: 45.0 * F64(i) }), [
    Chirp { ..chirp, length: 850.0 },
  ])

  calls = loud_calls(calls_in(recording(384_000, 850.0, bat + insect), 384_000), 2_400)
  expect calls.size == 10
  for i, found in calls { expect_match(found, bat[i], 384_000) }
}

test "a whine isn't made loud by a call that begins or ends in one of its cycles" {
  (call, khz) = each(
    (Chirp { at: 0.0, length: 5.0, from: 75.0, to: 46.0 }, 25.0),
    (Chirp { at: 0.0, length: 10.0, from: 55.0, to: 26.0 }, 14.0),
  )

  // The call begins at each point in one of the whine's dots.
  moved = Chirp { ..call, at: 2.0 + 8.0 / khz * F64(each(0..100)) / 100.0 }
  whine = Chirp { at: 0.0, length: 16.0, from: khz, to: khz, amplitude: 600.0 }
  found = only_call(recording(384_000, 16.0, [moved, whine]), 384_000)
  expect found.harmonics == 2 and hertz(found.pulse.longest, 384_000) > 25_500
}

// Any nearer to the call, and the insect could run on from it as one pulse.
test "a call is found over any faint insect that's well below it" (seed: u32) {
  var rng = random.new(Int(seed))
  call = Chirp { ..pipistrelle, at: 6.0 + rng.float(), to: 40.0 + 20.0 * rng.float() }
  khz = call.to * (0.35 + 0.2 * rng.float())
  insect = Chirp {
    at: 12.0 * rng.float(),
    length: 1.0 + 14.0 * rng.float(),
    from: khz,
    to: khz,
    amplitude: 200.0 + 400.0 * rng.float(),
  }

  samples = recording(384_000, 18.0, [call, insect])
  calls = loud_calls(calls_in(samples, 384_000), 8_000)
  expect calls.size == 1

  // The insect can move a crossing where the call fades, so this goes by the dots that were made.
  own = plain_dots(samples, 384_000, usual)
    .map(each => each.dot)
    .filter(dot => hertz(dot.span, 384_000) > 36_000)
  pulse = calls[0].pulse
  expect own.first() == Dot { start: pulse.start, span: pulse.first }
  expect own.last() == Dot { start: pulse.end - pulse.last, span: pulse.last }
}

test "a tone is heard whole if it's above the lowest frequency, and not at all below it" (
  seed: u32,
) {
  var rng = random.new(Int(seed))
  rate = 96_000 + rng.below(400_000)
  tuning = Tuning { ..usual, lowest: 8_000 + rng.below(rate * 2 / 5 - 8_000) }

  // Each is a sample and a half away from the span of eight cycles at that frequency.
  span = 8.0 * F64(rate) / F64(tuning.lowest)
  for (tone_span, count) in [(span - 1.5, 1), (span + 1.5, 0)] {
    khz = 8.0 * F64(rate) / tone_span / 1000.0
    tone = Chirp { at: 1.0, length: 6.0, from: khz, to: khz }
    calls = calls_in(recording(rate, 8.0, [tone], hiss: 50), rate, max_block, tuning)
    expect calls.size == count
    for call in calls {
      for (time, true_ms) in [(Int(call.pulse.start), 1.0), (call.pulse.end, 7.0)] {
        expect (1000.0 * F64(time) / F64(rate) - true_ms).abs() <= 0.1 + 8.0 / khz
      }
    }
  }
}

// The call is reported alone and whole, at its own frequency. Its fades may be lost, and a dot at
// each end, and a span may be off by a sample or by a fiftieth.
fn expect_whole(calls: [Call], chirp: Chirp, rate: Rate) {
  expect calls.size == 1
  (pulse, per_ms) = (calls[0].pulse, F64(rate) / 1000.0)
  expect (F64(pulse.start) / per_ms - chirp.at).abs() <= chirp.fade + 8.0 / chirp.from
  expect (F64(pulse.end) / per_ms - chirp.at - chirp.length).abs() <= chirp.fade + 8.0 / chirp.to

  // The filter's slope takes out the lower side of a fade, so a dot in one can read higher.
  share = if pulse.shortest == pulse.first or pulse.shortest == pulse.last { 0.96 } else { 0.98 }
  expect F64(pulse.shortest) >= share * 8.0 * per_ms / max(chirp.from, chirp.to) - 1.0

  // A dot can reach past the call, to a crossing in the hiss or in the filter's ringing.
  overhang = max(F64(pulse.end) - (chirp.at + chirp.length) * per_ms, 0.0)
    + max(chirp.at * per_ms - F64(pulse.start), 0.0)
  expect F64(pulse.longest) <= 1.02 * 8.0 * per_ms / min(chirp.from, chirp.to) + 1.0 + overhang
}

// Each chirp comes ten times, at a phase of its own, and the first is the call.
fn expect_ten_calls(chirps: [Chirp], rate: Rate, lowest: Lowest, hiss: Int) {
  var rng = random.new(1)
  for _ in 0..10 {
    drawn = chirps.map(chirp => Chirp { ..chirp, phase: rng.float() })
    length = 1.0 + (chirps.map(chirp => chirp.at + chirp.length).max() else 0.0)
    samples = recording(rate, length, drawn, hiss)
    expect_whole(calls_in(samples, rate, max_block, Tuning { ..usual, lowest }), chirps[0], rate)
  }
}

test "a pipistrelle is heard over a louder cricket or bird below the lowest frequency" {
  (lowest, khz, amplitude) =
    each((15_000, 12.0, 5_000.0), (8_000, 5.0, 8_000.0), (15_000, 12.0, 8_000.0))
  call = Chirp { ..pipistrelle, amplitude: 1_000.0, fade: 0.5 }
  expect_ten_calls([call, steady(0.0, 10.0, khz, amplitude)], 384_000, lowest, 35)
}

test "a noctule isn't replaced by its harmonic when the lowest frequency is raised" {
  call = Chirp { ..steady(1.0, 20.0, 20.0, 8_000.0), to: 18.0 }
  expect_ten_calls([call, call.harmonic(0.4)], 384_000, each(8_000, 15_000), 35)
}

test "a faint lesser horseshoe bat is one whole call, even near half the sample rate" {
  expect_ten_calls([steady(1.0, 45.0, 110.0, 400.0)], each(250_000, 384_000), 8_000, 35)
}

test "a greater horseshoe bat is one whole call near a third of the sample rate" {
  expect_ten_calls([steady(1.0, 50.0, each(83.2, 83.31), 500.0)], 250_000, 8_000, 52)
}

test "a loud call at a quarter of the sample rate is whole, though it crosses zero at a sample" {
  call = steady(1.0, 50.0, 96.0, 8_000.0)
  expect_whole(calls_in(recording(384_000, 52.0, [call], hiss: 52), 384_000), call, 384_000)
}

// Half of the draws are at one end or the other, where a limit is hardest to keep.
fn any_between(edit rng: random.Rng, low: F64, high: F64) -> F64 {
  low + (high - low) * (2.0 * rng.float() - 0.5).clamp(0.0, 1.0)
}

// A steady or falling call, within these frequencies.
fn any_call(edit rng: random.Rng, low: F64, high: F64, amplitude: F64) -> Chirp {
  to = any_between(edit rng, low, high)
  from = any_between(edit rng, to, min(high, 1.5 * to))
  Chirp { at: 1.0, length: 3.0 + 40.0 / to, from, to, amplitude, phase: rng.float(), fade: 0.5 }
}

test "no tone well below the lowest frequency hides a call a tenth as loud, or is a call itself" (
  seed: u32,
) {
  var rng = random.new(Int(seed))
  rate = 96_000 + rng.below(404_001)
  tuning = Tuning { ..usual, lowest: 5_000 + rng.below(rate / 5 - 5_000) }
  khz = F64(tuning.lowest) / 1000.0
  amplitude = any_between(edit rng, 400.0, 2_900.0)
  call = any_call(edit rng, 1.05 * khz, 0.44 * F64(rate) / 1000.0, amplitude)
  length = call.length + 2.0
  tone = Chirp {
    ..steady(-1.0, length + 2.0, any_between(edit rng, 0.05, 0.8 * khz), 10.0 * amplitude),
    phase: rng.float(),
  }

  both = recording(rate, length, [call, tone], hiss: 10)
  expect_whole(calls_in(both, rate, max_block, tuning), call, rate)
  expect calls_in(recording(rate, length, [tone], hiss: 10), rate, max_block, tuning) == []
}

test "no harmonic up to 0.4 as loud spoils a call that's a fifth above the lowest frequency" (
  seed: u32,
) {
  var rng = random.new(Int(seed))
  rate = 96_000 + rng.below(404_001)
  tuning = Tuning { ..usual, lowest: 5_000 + rng.below(rate / 6 - 5_000) }
  khz = F64(tuning.lowest) / 1000.0
  amplitude = any_between(edit rng, 1_000.0, 20_000.0)
  call = any_call(edit rng, 1.2 * khz, 0.23 * F64(rate) / 1000.0, amplitude)
  harmonic = call.harmonic(any_between(edit rng, 0.2, 0.4), rng.float())
  samples = recording(rate, call.length + 2.0, [call, harmonic], hiss: 10)
  expect_whole(calls_in(samples, rate, max_block, tuning), call, rate)
}

test "a steady call is whole at four times the threshold, and isn't heard below it" (seed: u32) {
  var rng = random.new(Int(seed))
  rate = 96_000 + rng.below(404_001)
  khz = any_between(edit rng, 0.1, 0.44) * F64(rate) / 1000.0
  tuning = Tuning {
    ..usual,
    threshold: 100 + rng.below(2_000),
    lowest: any_between(edit rng, 5_000.0, 900.0 * khz).to_int_clamped(),
  }

  length = any_between(edit rng, 6.0, 12.0)
  call = Chirp { ..steady(1.0, length, khz, 4.0 * F64(tuning.threshold)), phase: rng.float() }
  expect_whole(calls_in(recording(rate, length + 2.0, [call]), rate, max_block, tuning), call, rate)

  faint = Chirp { ..call, amplitude: 0.95 * F64(tuning.threshold) }
  expect calls_in(recording(rate, length + 2.0, [faint]), rate, max_block, tuning) == []
}

test "a steady call in hiss is whole at any phase, where its cycle is nearly whole samples" (
  seed: u32,
) {
  var rng = random.new(Int(seed))
  rate = 192_000 + rng.below(308_001)
  cycle = [3.0, 4.0, 3.0, 4.0, 2.5, 5.0, 6.0][rng.below(7)]
  khz = F64(rate) / 1000.0 / (cycle + [0.0, 0.001, 0.03][rng.below(3)] * (rng.float() - 0.5))

  // It starts on a sample, so at a phase of 0 its crossings fall on samples too.
  at = F64(300 + rng.below(12)) * 1000.0 / F64(rate)
  call = Chirp {
    ..steady(at, any_between(edit rng, 2.0, 10.0), khz, any_between(edit rng, 500.0, 8_000.0)),
    phase: any_between(edit rng, 0.0, 1.0),
  }

  expect_whole(calls_in(recording(rate, call.length + 3.0, [call], hiss: 52), rate), call, rate)
}

test "a call that the recording cuts off is still reported" {
  call = only_call(recording(384_000, 4.5, [pipistrelle]), 384_000)
  expect_match(call, Chirp { ..pipistrelle, length: 2.5, to: 57.5 }, 384_000)
}

test "the size of the blocks changes nothing" (drawn: [(u8, u8, u8); 4], block_size: u8) {
  chirps = drawn.map(((at, from, to)) => {
    Chirp { at: F64(at) / 20.0, length: 2.0, from: 15.0 + F64(from % 64), to: 15.0 + F64(to % 64) }
  })

  samples = recording(192_000, 16.0, chirps, hiss: 120)
  tuning = Tuning { ..usual, echo_micros: 3_000 }
  expect calls_in(samples, 192_000, 1 + Int(block_size), tuning)
    == calls_in(samples, 192_000, max_block, tuning)
}

test "no call starts before an earlier horizon, which catches up in silence" (
  drawn: [(u8, u8, u8); 4],
  block_size: u8,
) {
  chirps = drawn.map(((at, from, to)) => {
    Chirp { at: F64(at) / 20.0, length: 2.0, from: 15.0 + F64(from % 64), to: 15.0 + F64(to % 64) }
  })

  samples = recording(192_000, 19.0, chirps)
  var analyzer = Analyzer(192_000, Tuning { ..usual, echo_micros: 3_000 }), horizon = 0
  for block in raw_bytes(samples).chunks(2 + 2 * Int(block_size)) {
    analyzer.add_block(block)
    while analyzer.next_call() is some(call) { expect call.pulse.start >= horizon }
    expect analyzer.horizon() >= horizon
    horizon = analyzer.horizon()
  }

  expect horizon == samples.size - usual.cutoff(192_000).reach() - 4
}

fn are_alike(cycles: [Int]) -> Bool {
  cycles.all(a => cycles.all(b => (a - b).abs() <= 1 + min(a, b) / 4))
}

// Each cycle is within a sample of one length, and those that are over and under take turns.
fn keep_a_beat(cycles: [Int]) -> Bool {
  cycles.any(cycle => [cycle - 1, cycle, cycle + 1].any(beat => {
    var odd = cycles.filter(other => other != beat)
    count = odd.size
    odd.dedup()
    odd.size == count and odd.all(other => (other - beat).abs() == 1)
  }))
}

// The dots of a whole recording and their loudness, found a sample at a time and with no blocks.
fn plain_dots(samples: [i16], rate: Rate, tuning: Tuning) -> List<MeteredDot> {
  silence = 1 + rate / tuning.lowest * 5 / 4
  var is_armed = false, found = List<MeteredDot>(), last: Int? = none, cycles = List<Int>()
  readings = plain_readings(samples, Cutoff { rate, lowest: tuning.lowest }, tuning.threshold)
  for at, reading in readings {
    if reading.is_arming { is_armed = true }
    if reading.level < 0 or not is_armed { continue }

    is_armed = false
    cycle = at - (replace(edit last, at) else continue)
    if not are_alike(cycles + [cycle]) and not keep_a_beat(cycles + [cycle]) { cycles.clear() }
    if cycle > silence { cycles.clear() } else { cycles.push(cycle) }
    if cycles.size == 8 {
      span = cycles.sum()
      loudness =
        readings[at - span..at].map(each => -each.level).max() else panic("a dot has levels")
      if 8 * rate / span >= tuning.lowest {
        found.push(MeteredDot {
          dot: Dot { start: at - span, span, wavers: not are_alike(cycles) },
          loudness,
        })
      }

      cycles.clear()
    }
  }

  found
}

test "the dots are those that a plain analysis finds, in silence, hiss and calls" (seed: u32) {
  var rng = random.new(Int(seed)), samples = List<i16>()
  for _ in 0..4 {
    length = 0.1 + 2.0 * rng.float()
    chirp = Chirp {
      at: 0.0,
      length,
      from: 5.0 + 90.0 * rng.float(),
      to: 5.0 + 90.0 * rng.float(),
      amplitude: F64(rng.below(1 << rng.below(16))),
    }

    samples.append(recording(192_000, 1.5 * length, [chirp], hiss: rng.below(1 << rng.below(11))))
  }

  tuning = Tuning { ..usual, threshold: rng.below(200), lowest: 4_000 + rng.below(30_000) }
  expect analyze(samples, 192_000, 1 + rng.below(16 << rng.below(9)), tuning).dots
    == plain_dots(samples, 192_000, tuning)
}

test "a tone that stops in a trough has the same dot in blocks of any size" {
  var samples = List.filled_by(500, i => if i < 350 and i % 40 < 20 { i16(400) } else { -400 })
  samples[345] = -399
  expected = plain_dots(samples, 384_000, usual)
  expect expected.size == 1
  expect analyze(samples, 384_000, each(1..20), usual).dots == expected
}

test "a dot's loudness is right across blocks that have no crossing" {
  // Each cycle is a click, and then a silence that's longer than a block.
  var samples = List.filled(1_000, i16(0))
  for i in 1..25 { samples[40 * i] = -300 }
  samples[40 * each(1..25)] = -900
  expected = plain_dots(samples, 384_000, usual)
  expect expected.size == 2
  expect analyze(samples, 384_000, each(1, 7, 100), usual).dots == expected
}

test "a full-scale tone at half the sample rate fills every buffer" {
  rate = each(16_000, 384_000, 8_000_000)
  samples =
    List.filled_by(3 * max_block, i => if i % 2 == 0 { i16.min_value() } else { i16.max_value() })
  expect hertz(only_call(samples, rate).pulse.first, rate) == rate / 2
}

test "the shortest pulses, packed into the longest echo window, fit" {
  var rng = random.new(2), samples = List<i16>()
  while samples.size < 20_000 {
    half_cycle = 1 + rng.below(4)
    for i in 0..50 * half_cycle {
      samples.push(if i / half_cycle % 2 == 0 { -9_000 } else { 9_000 })
    }
  }

  calls = calls_in(samples, 96_000, max_block, Tuning { ..usual, echo_micros: 100_000 })
  expect calls.sum(call => 1 + call.harmonics + call.echoes) > 50
}
