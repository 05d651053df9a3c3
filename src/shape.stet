// The measurements that identification keys go by.
import ./frequency { Rate, Span, Stretch, hertz, micros_in }
import ./pulses { Pulse }

const min_flat_micros = 1_000

// The highest, lowest and characteristic frequencies, and how long the flat part lasts.
pub data Shape { max_hz: u32, min_hz: u32, char_hz: u32, flat_micros: Int }
  where 0 < min_hz <= char_hz <= max_hz and flat_micros >= 0

pub fn Shape.of(pulse: Pulse, rate: Rate) -> Shape {
  claim result.max_hz == hertz(pulse.shortest, rate) and result.min_hz == hertz(pulse.longest, rate)
  claim result.flat_micros == pulse.flat.samples * 1_000_000 / rate
  claim result.char_hz
    == if 1_000 * pulse.flat.samples < rate { result.min_hz } else { pulse.flat.hertz(rate) }
  claim result.is_possible_at(rate)
  claim never panics

  proof mean_is_between(pulse.flat, pulse.shortest, pulse.longest, rate)
  min_hz = u32(hertz(pulse.longest, rate))
  flat_micros = micros_in(pulse.flat.samples, rate)
  char_hz = if flat_micros < min_flat_micros { min_hz } else { u32(pulse.flat.hertz(rate)) }
  Shape { max_hz: u32(hertz(pulse.shortest, rate)), min_hz, char_hz, flat_micros }
}

pub fn Shape.is_steep(self) -> Bool { @flat_micros < min_flat_micros }

pub spec fn Shape.is_possible_at(self, rate: Rate) -> Bool {
  0 < @min_hz <= @char_hz <= @max_hz and 2 * @max_hz <= rate
}

proof fn mean_is_between(flat: Stretch, shortest: Span, longest: Span, rate: Rate) {
  require flat.dots * shortest <= flat.samples <= flat.dots * longest
  claim hertz(longest, rate) <= flat.hertz(rate) <= hertz(shortest, rate)

  (low, high) = (hertz(longest, rate), hertz(shortest, rate))
  prove low * flat.samples <= low * longest * flat.dots <= 8 * rate * flat.dots
  prove (high + 1) * flat.samples >= (high + 1) * shortest * flat.dots > 8 * rate * flat.dots
}
