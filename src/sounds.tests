// Makes the sounds that the tests listen to.
import math { tau }
import random
import ./cutoff { Cutoff, unit }

// Times are in milliseconds, frequencies in kilohertz, and the phase in cycles.
pub data Chirp {
  at: F64,
  length: F64,
  from: F64,
  to: F64,
  amplitude: F64 = 10_000.0,
  phase: F64 = 0.0,
  fade: F64 = 0.1,
}

pub fn steady(at: F64, length: F64, khz: F64, amplitude: F64) -> Chirp {
  Chirp { at, length, from: khz, to: khz, amplitude, fade: 0.5 }
}

pub fn Chirp.echo(self, delay: F64) -> Chirp {
  Chirp { ..self, at: @at + delay, amplitude: @amplitude / 4.0 }
}

pub fn Chirp.harmonic(self, share: F64 = 0.125, phase: F64 = 0.0) -> Chirp {
  Chirp { ..self, from: 2.0 * @from, to: 2.0 * @to, amplitude: @amplitude * share, phase }
}

// Each chirp sweeps in a straight line, and fades in and out.
pub fn recording(rate: Int, length: F64, chirps: [Chirp], hiss: Int = 0) -> List<i16> {
  per_ms = F64(rate) / 1000.0
  var rng = random.new(1)
  var mix = List.filled_by(sample_at(length, rate), _ => F64(rng.below(2 * hiss + 1) - hiss))
  for chirp in chirps {
    (start, end) = (sample_at(chirp.at, rate), sample_at(chirp.at + chirp.length, rate))
    for i in max(start, 0)..min(end, mix.size) {
      t = F64(i) / per_ms - chirp.at
      cycles = chirp.phase + t * (chirp.from + (chirp.to - chirp.from) * t / (2.0 * chirp.length))
      fade = (min(t, chirp.length - t) / chirp.fade).clamp(0.0, 1.0)
      mix[i] += chirp.amplitude * fade * (tau * cycles).sin()
    }
  }

  mix.map(level => i16(level.to_int_clamped(-32_768, 32_767)))
}

fn sample_at(ms: F64, rate: Int) -> Int {
  (ms * F64(rate) / 1000.0).to_int() else panic("a test's times are finite")
}

pub fn raw_bytes(samples: [i16]) -> List<u8> {
  var bytes = List<u8>()
  for sample in samples { bytes.put_le16(u16.wrap(sample)) }
  bytes
}

// A constant level under a sound, which the filter has to take out. The cases in examples.jsonl
// have this one, whose bytes spell "PP", so that their sound can be written as text.
pub const offset = 0x5050

const usual_height = 5_120

// A square wave that first rises at the sample `at`, and makes dots of just these spans.
pub data Burst { at: Int, spans: List<Int>, height: Int = usual_height }

pub fn burst(at: Int, spans: [Int]) -> Burst { Burst { at, spans: copy spans } }

pub fn tone(at: Int, dots: Int, span: Int, height: Int = usual_height) -> Burst {
  Burst { at, spans: List.filled(dots, span), height }
}

// Raw sound, which ends with `silence` samples at the offset.
pub fn sound_of(bursts: [Burst], silence: Int = 30) -> List<u8> {
  var samples = List<i16>()
  for Burst { at, spans, height } in bursts {
    (low, high) = (i16(offset - height), i16(offset + height))
    samples.grow_to(at - 4, offset)
    samples.grow_by(4, low)
    for span in spans {
      for k in 0..8 {
        cycle = span * (k + 1) / 8 - span * k / 8
        samples.grow_by(cycle / 2, high)
        samples.grow_by(cycle - cycle / 2, low)
      }
    }

    samples.grow_by(2, high)
  }

  samples.grow_by(silence, offset)
  raw_bytes(samples)
}

pub data Reading { level: Int, is_arming: Bool }

// Each sample's level, and whether it's in a trough that goes past the threshold there or just
// before.
pub fn plain_readings(samples: [i16], cutoff: Cutoff, threshold: Int) -> List<Reading> {
  levels = plain_levels(samples, cutoff, -4, samples.size + 4)
  List.filled_by(samples.size, at => {
    var midpoint = 0
    for i, weight in [-1, 4, -11, 40, 40, -11, 4, -1] { midpoint += weight * levels[at + i] }
    (level, floor) = (levels[at + 4], -threshold * unit)
    Reading { level, is_arming: level < floor or (level < 0 and midpoint < 64 * floor) }
  })
}

// The filtered sound between two times, with every window added up afresh. The first and last
// samples stand for those beyond them.
fn plain_levels(samples: [i16], cutoff: Cutoff, from: Int, to: Int) -> List<Int> {
  reach = cutoff.reach()
  weights = List.filled_by(reach, i => Int(cutoff.weight(i + 1)))
  window = weights.reversed() + [0] + weights
  padded = List.filled_by(to - from + 2 * reach, i => {
    Int(samples.get((from - reach + i).clamp(0, max(samples.size - 1, 0))) else 0)
  })

  List.filled_by(to - from, at => {
    var level = 0
    for i, weight in window { level += weight * (padded[at + reach] - padded[at + i]) }
    level
  })
}
