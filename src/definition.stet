// A recording's crossings, dots, pulses, calls and passes, as functions of all its samples.
//
// Nothing here is compiled. The analyzer is proved to give these, however its input is cut into
// blocks, so what's proved of them here is true of what it finds.
import ./analyzer { Tuning }
import ./detector
import ./dots { Dot, is_measured }
import ./folding { Tally }
import ./frequency { Rate, hertz }
import ./high_pass
import ./kinship { Windows }
import ./meter { MeteredDot }
import ./passes { Limits, Member }
import ./pulses { Pulse }
import ./summary

// A whole recording, and how it's listened to.
pub spec data Sound { samples: List<i16>, rate: Rate, tuning: Tuning } where tuning.suits(rate)

// The filter looks ahead, so it hears a recording's last sample held until it has passed that.
pub spec fn Sound.heard(self) -> [i16] {
  last = @samples.last() else return []
  @samples + range_list(0, high_pass.delay_of(@tuning.cutoff(@rate))).map(_ => last)
}

pub spec fn Sound.crossings(self) -> [Int] {
  detector.scan_of(@heard(), @tuning.cutoff(@rate), @tuning.threshold).times
}

pub spec fn Sound.dots(self) -> [Dot] {
  dots.division_of(@crossings(), @tuning.longest_span(@rate)).dots
}

pub spec fn Sound.metered_dots(self) -> [MeteredDot] {
  meter.metered(@dots(), @heard(), @tuning.cutoff(@rate))
}

pub spec fn Sound.pulses(self) -> [Pulse] {
  pulses.tracked(@metered_dots(), @rate, @dots().size).ended(@rate).pulses
}

pub spec fn Sound.calls(self) -> [Tally] {
  folding.folded(@pulses(), Windows(@tuning.echo_micros, @rate), @pulses().size)
}

pub spec fn Sound.members(self) -> [Member] { passes.members_of(@calls(), @rate) }

pub spec fn Sound.passes(self, limits: Limits) -> [List<Member>] {
  passes.grouped(@members(), limits)
}

// Every span that becomes a frequency is the whole samples from a crossing to the eighth after it.
// A call's first begins where the call does, and its last ends where the call does.
pub proof fn spans_are_measured(sound: Sound) {
  require sound.heard().size < 1 << 56
  claim every dot in sound.dots() { is_measured(sound.crossings(), dot.start, dot.span) }
  claim every call in sound.calls() {
    is_measured(sound.crossings(), call.pulse.start, call.pulse.first)
      and is_measured(sound.crossings(), call.pulse.end - call.pulse.last, call.pulse.last)
  }

  dots.dots_are_measured(
    sound.crossings(),
    sound.tuning.longest_span(sound.rate),
    sound.crossings().size,
  )
  pulses.pulses_are_made_of_dots(sound.metered_dots(), sound.rate, sound.dots().size)
  folding.calls_come_from_pulses(
    sound.pulses(),
    Windows(sound.tuning.echo_micros, sound.rate),
    sound.pulses().size,
  )
}

// A call's highest and lowest frequencies are those of dots within it. Its flat part is dots within
// it too, and lasts the whole samples from one crossing to another, eight on for each dot.
pub proof fn shapes_are_measured(sound: Sound) {
  require sound.heard().size < 1 << 56
  claim every call in sound.calls() { call.pulse.is_shaped_by(sound.metered_dots()) }
  claim every call in sound.calls() { pulses.is_measured_in(call.pulse.flat, sound.crossings()) }

  dots.dots_are_measured(
    sound.crossings(),
    sound.tuning.longest_span(sound.rate),
    sound.crossings().size,
  )
  pulses.pulses_are_shaped_by_dots(sound.metered_dots(), sound.rate, sound.dots().size)
  folding.calls_come_from_pulses(
    sound.pulses(),
    Windows(sound.tuning.echo_micros, sound.rate),
    sound.pulses().size,
  )
  prove every call in sound.calls() {
    pulses.is_measured_in(call.pulse.flat, sound.crossings())
  } by {
    pulses.flat_part_is_measured(call.pulse, sound.metered_dots(), sound.crossings())
  }
}

// A steady tone that measures no lower than `lowest` gives a dot for every eight cycles.
pub proof fn tones_are_heard(sound: Sound) {
  spec times = sound.crossings()

  require sound.heard().size < 1 << 56, dots.is_tone(sound.crossings())
  require every i in 0..sound.crossings().size - 8 {
    (sound.crossings()[i + 8] - sound.crossings()[i]) * sound.tuning.lowest <= 8 * sound.rate
  }

  claim sound.dots().size == (times.size - 1) / 8

  dots.tones_make_dots(times, sound.tuning.longest_span(sound.rate), times.size - 1)
}

// No dot measures lower than `lowest`.
pub proof fn low_sound_is_ignored(sound: Sound) {
  require sound.heard().size < 1 << 56
  claim every dot in sound.dots() { hertz(dot.span, sound.rate) >= sound.tuning.lowest }

  dots.dots_are_measured(
    sound.crossings(),
    sound.tuning.longest_span(sound.rate),
    sound.crossings().size,
  )
}

// The calls, with their harmonics and echoes, add up to the pulses.
pub proof fn pulses_are_accounted_for(sound: Sound) {
  claim sound.calls().sum(call => 1 + call.harmonics + call.echoes) == sound.pulses().size

  folding.pulses_are_counted_once(
    sound.pulses(),
    Windows(sound.tuning.echo_micros, sound.rate),
    sound.pulses().size,
  )
}

// A pass holds only reported calls, so no harmonic or echo, and its frequencies are at most half
// the rate. `Analyzer.next_call` shows that calls are in order, and `Shape` that frequencies are.
pub proof fn passes_are_made_of_calls(sound: Sound, limits: Limits) {
  require folding.start_apart(sound.calls(), 1)
  claim every pass in sound.passes(limits) {
    every member in pass {
      any call in sound.calls() { member == Member.of(call.pulse, sound.rate) }
    }
  }

  claim every pass in sound.passes(limits) { 2 * summary.figures_of(pass).max_hz <= sound.rate }

  passes.passes_are_bounded(sound.members(), limits)
  prove every pass in sound.passes(limits) {
    2 * summary.figures_of(pass).max_hz <= sound.rate
  } by {
    summary.highest_is_possible(pass, sound.rate)
  }
}
