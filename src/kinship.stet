// The rules for folding. Timing and frequency say whether two pulses belong together, and loudness
// can then overrule which of them is the call.
import ./frequency { Rate }
import ./pulses { Pulse }

const harmonic_window_micros = 2_000

// No harmonic or echo is more than this many times as loud as its call.
const max_loudness_ratio = 4

// The longest delay of an echo. The upper limit sizes the fixed buffer of waiting calls.
pub type EchoMicros = Int where 0 <= it <= 100_000

// Both are in samples.
pub data Windows { echo: u32, harmonic: u32 }

pub fn Windows.new(echo_micros: EchoMicros, rate: Rate) -> Windows {
  Windows {
    echo: u32(frequency.samples_in(echo_micros, rate)),
    harmonic: u32(frequency.samples_in(harmonic_window_micros, rate)),
  }
}

// A pulse that starts after this time has nothing to do with the call.
pub fn Windows.last_chance(self, call: Pulse) -> Int { call.end + max(@echo, @harmonic) }

pub type Kinship = echo | harmonic

// True if the pulse's band meets `multiple` times the call's band, widened by a tenth each way.
fn meets_band(call: Pulse, pulse: Pulse, multiple: u8) -> Bool {
  10 * call.shortest <= 11 * Int(multiple) * pulse.longest
    and 10 * call.longest >= 9 * Int(multiple) * pulse.shortest
}

// A long call hides the start of its echo, and then only the two ends show the delay.
fn is_delayed(call: Pulse, pulse: Pulse, windows: Windows) -> Bool {
  pulse.start >= call.start
    and (pulse.start - call.start <= windows.echo or pulse.end - call.end <= windows.echo)
}

// A harmonic shows wherever its call is the weaker of the two, which may be before the call shows.
fn is_alongside(call: Pulse, pulse: Pulse, windows: Windows) -> Bool {
  pulse.start - call.end <= windows.harmonic and call.start - pulse.end <= windows.harmonic
}

// A sweep of an octave meets the band of its own harmonic, so if the harmonic shows first, the
// sweep could pass for its echo. Going a little lower doesn't settle it, since an echo that hides
// the end of a call does that too. But such an echo starts above where the call was cut off, and
// outlasts it.
fn is_fundamental_of(pulse: Pulse, other: Pulse, windows: Windows) -> Bool {
  is_lower = 9 * pulse.longest > 10 * other.longest
  is_octave_lower = 10 * pulse.longest >= 19 * other.longest
  has_overtaken = pulse.first < other.last and pulse.end > other.end
  (is_octave_lower or (is_lower and not has_overtaken))
    and is_alongside(pulse, other, windows)
    and meets_band(pulse, other, 2)
}

// Goes by timing and frequency alone. The echo of a harmonic counts as a harmonic.
pub fn kinship(call: Pulse, pulse: Pulse, windows: Windows) -> Kinship? {
  if is_fundamental_of(pulse, call, windows) { return none }

  delayed = is_delayed(call, pulse, windows)
  if delayed and meets_band(call, pulse, 1) { return :echo }
  if (delayed or is_alongside(call, pulse, windows)) and meets_band(call, pulse, 2) {
    return :harmonic
  }

  none
}

fn is_much_louder(pulse: Pulse, other: Pulse) -> Bool {
  pulse.loudness > max_loudness_ratio * Int(other.loudness)
}

// What a pulse counts as, if the call can take it in. One that would have been the call but for
// being much fainter counts as a harmonic, whatever its band.
pub fn folds_as(call: Pulse, pulse: Pulse, windows: Windows) -> Kinship? {
  if is_much_louder(pulse, call) { return none }
  if kinship(call, pulse, windows) is some(kind) { return kind }
  if is_much_louder(call, pulse) and kinship(pulse, call, windows) is not none { return :harmonic }

  none
}

// The claims below are about what a surveyor would mind, and don't use the rule's helpers.

// Loudness never changes whether two pulses belong together. It only decides which is the call, and
// only if one is more than four times as loud.
pub proof fn loudness_only_picks_the_call(a: Pulse, b: Pulse, windows: Windows) {
  spec are_kin = kinship(a, b, windows) is not none or kinship(b, a, windows) is not none
  claim kinship(a, b, windows)
    == kinship(Pulse { ..a, loudness: 0 }, Pulse { ..b, loudness: 0 }, windows)
  claim if a.loudness > 4 * b.loudness {
    (folds_as(a, b, windows) is not none) == are_kin and folds_as(b, a, windows) is none
  }

  claim if a.loudness <= 4 * b.loudness and b.loudness <= 4 * a.loudness {
    folds_as(a, b, windows) == kinship(a, b, windows)
  }
}

// Any part of a call that comes back off a wall within the window is folded, and so is any part of
// its harmonic.
pub proof fn reflections_are_folded(call: Pulse, pulse: Pulse, windows: Windows) {
  require call.start <= pulse.start, pulse.end <= call.end + windows.echo
  claim if call.shortest <= pulse.shortest and pulse.longest <= call.longest {
    kinship(call, pulse, windows) is some(:echo)
  }

  claim if call.shortest <= 2 * pulse.shortest and 2 * pulse.longest <= call.longest {
    kinship(call, pulse, windows) is not none
  }
}

// Of a call and its harmonic that touch or overlap, it's the harmonic that's folded, whichever of
// them shows first.
pub proof fn harmonics_give_way(call: Pulse, harmonic: Pulse, windows: Windows) {
  require harmonic.start <= call.end, call.start <= harmonic.end
  require call.shortest == 2 * harmonic.shortest, call.longest == 2 * harmonic.longest
  claim kinship(call, harmonic, windows) is not none and kinship(harmonic, call, windows) is none
}

// A bat's next call is safe once both windows have passed.
pub proof fn later_calls_are_spared(call: Pulse, pulse: Pulse, windows: Windows) {
  require pulse.start > call.end + windows.echo, pulse.start > call.end + windows.harmonic
  claim kinship(call, pulse, windows) is none and kinship(pulse, call, windows) is none
}

// A pulse that stays more than a tenth below a call is never folded into it.
pub proof fn lower_calls_are_spared(call: Pulse, pulse: Pulse, windows: Windows) {
  require 9 * pulse.shortest > 10 * call.longest
  claim kinship(call, pulse, windows) is none
}
