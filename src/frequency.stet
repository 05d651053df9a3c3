// Turns the time between crossings into a frequency.
//
// The analysis compares whole numbers of samples throughout, and only what's reported is turned
// into hertz. These ranges are chosen together, so that any span at any rate is a real frequency.

// Samples a second. At the highest, eight cycles of the least `Lowest` make the longest `Span`, and
// at the lowest, that span still reads as 1 Hz.
pub type Rate = Int where 8_000 <= it <= 8_000_000

// The lowest frequency to listen for, in hertz.
pub type Lowest = Int where 1_000 <= it <= 4_000_000

// The samples from one rising crossing to the next. There's a trough between them, so it's never 1.
pub type Cycle = Int where 2 <= it <= max_cycle

// The longest that a steady cycle can be, in a dot of the longest span.
pub const max_cycle = 10_001

// Each frequency is measured over this many cycles: a zero-crossing detector's division ratio.
pub const cycles_per_dot = 8

// The samples that `cycles_per_dot` cycles take. A longer span is a lower frequency.
pub type Span = Int where 2 * cycles_per_dot <= it <= 8_000 * cycles_per_dot

// Rounds down, since rounding to the nearest could pass half of an odd rate.
pub fn hertz(span: Span, rate: Rate) -> Int {
  claim result * span <= cycles_per_dot * rate < (result + 1) * span
  claim result > 0 and 2 * result <= rate

  cycles_per_dot * rate / span
}

expect hertz(64, 384_000) == 48_000
expect hertz(67, 384_000) == 45_850  // It's 45,850.75 before rounding.
expect hertz(16, 44_101) == 22_050
expect hertz(64_000, 8_000) == 1

// The latest that a dot can end.
pub const max_end = (1 << 56) + 64_000

// Dots that touch, and the samples that they take together.
pub data Stretch { dots: Size, samples: Int }
  where 1 <= dots and 2 * cycles_per_dot * dots <= samples <= max_end

// The mean frequency of all its cycles, which is rounded down as a dot's is.
pub fn Stretch.hertz(self, rate: Rate) -> Int {
  claim result * @samples <= cycles_per_dot * @dots * rate < (result + 1) * @samples
  claim 0 <= result and 2 * result <= rate
  claim never panics

  Int(i128(cycles_per_dot * @dots) * rate / @samples)
}

expect Stretch { dots: 2, samples: 135 }.hertz(384_000) == 45_511  // Its dots average 45,513.
expect Stretch { dots: 1 << 52, samples: 1 << 56 }.hertz(7_999_999) == 3_999_999

// The whole samples in a time of up to a minute.
pub fn samples_in(micros: Int, rate: Rate) -> Int {
  require 0 <= micros <= 60_000_000
  claim 0 <= result <= 60 * rate and if micros <= 1_000_000 { result <= rate }

  micros * rate / 1_000_000
}

expect samples_in(500, 384_000) == 192

// The whole microseconds that some samples last.
pub fn micros_in(samples: Int, rate: Rate) -> Int {
  require 0 <= samples <= max_end
  claim result == samples * 1_000_000 / rate and 0 <= result <= 125 * samples
  claim never panics

  samples.mul_div(1_000_000, rate, :floor) else panic("a recording is under 290,000 years long")
}
