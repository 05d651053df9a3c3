// Joins dots into *pulses*: stretches of sound that follow one line of frequency.
//
// Dots that touch make a *run*. A short run is noise, and a longer one starts a pulse or resumes
// one. Two pulses are open at once, since a harmonic or an echo often shows through a dip in the
// middle of a call, and the call then carries on.
import ./dots { Dot }
import ./frequency { Rate, Span }

const min_run_dots = 3
const min_run_micros = 500
const max_dropout_micros = 1_000
const max_sweep_gap_micros = 3_000

// The spans are those of its first and last dots, and of its highest and lowest in frequency.
pub data Pulse { start: Size, end: Int, first: Span, last: Span, shortest: Span, longest: Span }
  where start < end <= 1 << 57 and shortest <= longest

fn Pulse.of(dot: Dot) -> Pulse {
  span = dot.span
  Pulse { start: dot.start, end: dot.end(), first: span, last: span, shortest: span, longest: span }
}

fn Pulse.joined(self, later: Pulse) -> Pulse {
  require @end <= later.start

  Pulse {
    ..self,
    end: later.end,
    last: later.last,
    shortest: min(@shortest, later.shortest),
    longest: max(@longest, later.longest),
  }
}

// How far a span may be off while its frequency stays the same.
fn wobble(span: Span) -> Int { 1 + span / 16 }

fn Pulse.has_fallen(self) -> Bool { @last > @shortest + wobble(@shortest) }

// True if the two are nearer than a harmonic is to its call.
fn is_within_a_step(a: Span, b: Span) -> Bool { 4 * a < 7 * b and 4 * b < 7 * a }

// A falling sweep that jumps back up has been overtaken by its echo.
fn Pulse.is_extended_by(self, dot: Dot) -> Bool {
  is_overtaken = @has_fallen() and dot.span < @longest - 2 * wobble(@longest)
  dot.start == @end and is_within_a_step(@last, dot.span) and not is_overtaken
}

// A falling sweep may resume lower down after a longer gap, since no echo is lower than its call.
fn Pulse.is_resumed_by(self, run: Pulse, rate: Rate) -> Bool {
  if run.start < @end or not is_within_a_step(@last, run.first) { return false }
  if run.first < @last - wobble(@last) { return false }

  is_sweeping_on = @has_fallen() and run.first > @longest + wobble(@longest)
  max_gap_micros = if is_sweeping_on { max_sweep_gap_micros } else { max_dropout_micros }
  run.start - @end <= frequency.samples_in(max_gap_micros, rate)
}

type Run { pulse: Pulse, dots: Size }

pub type Tracker { rate: Rate, run: Run? = none, older: Pulse? = none, newer: Pulse? = none }

pub fn Tracker.new(rate: Rate) -> Tracker { Tracker { rate } }

// Takes the next dot, and returns a pulse if that finishes one. Pulses come out in the order that
// they started.
pub fn Tracker.add(edit self, dot: Dot) -> Pulse? {
  if @run is some(run) and run.pulse.is_extended_by(dot) {
    @run = Run { pulse: run.pulse.joined(Pulse.of(dot)), dots: run.dots + 1 }
    return none
  }

  finished = @end_run()
  @run = Run { pulse: Pulse.of(dot), dots: 1 }
  finished
}

// Returns the next pulse that's finished, given that no more dots will start before `dot_horizon`.
pub fn Tracker.next_finished(edit self, dot_horizon: Int) -> Pulse? {
  if @run is some(run) and run.pulse.end < dot_horizon {
    if @end_run() is some(finished) { return finished }
  }

  older = try @older
  next_run = @run?.pulse.start else dot_horizon
  if next_run <= older.end + frequency.samples_in(max_sweep_gap_micros, @rate) { return none }
  replace(edit @older, @newer.take())
}

// The earliest that a pulse still to come can start.
pub fn Tracker.horizon(self, dot_horizon: Int) -> Int {
  @older?.start else @run?.pulse.start else dot_horizon
}

// Returns the older pulse, if it has to make room.
fn Tracker.end_run(edit self) -> Pulse? {
  Run { pulse, dots } = try @run.take()
  if dots < min_run_dots or pulse.end - pulse.start < frequency.samples_in(min_run_micros, @rate) {
    return none
  }

  if @older is some(older) and older.is_resumed_by(pulse, @rate) {
    @older = older.joined(pulse)
  } else if @newer is some(newer) and newer.is_resumed_by(pulse, @rate) {
    @newer = newer.joined(pulse)
  } else if @older is none {
    @older = pulse
  } else if replace(edit @newer, pulse) is some(newer) {
    return replace(edit @older, newer)
  }

  none
}
