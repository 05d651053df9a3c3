// Joins dots into *pulses*: sounds that each follow one line of frequency.
//
// Dots that touch make a *run*. A short run is noise, and a longer one starts a pulse or resumes
// one. Two pulses are open at once, since a harmonic or an echo often shows through a dip in the
// middle of a call, and the call then carries on.
//
// A run's dots make *stretches* of nearly one frequency. The longest is a pulse's flat part.
import ./dots { Dot }
import ./frequency { Rate, Span, Stretch, max_end }
import ./high_pass { Loudness }
import ./meter { MeteredDot }

part proofs/pulses

const min_run_dots = 3
const min_run_micros = 500
const max_dropout_micros = 1_000
const max_sweep_gap_micros = 3_000

// The spans are those of its first and last dots, and of its highest and lowest in frequency. Its
// loudness is that of its loudest dot, and `flat` is its longest stretch, or the latest of those.
pub data Pulse {
  start: Size,
  end: Int,
  first: Span,
  last: Span,
  shortest: Span,
  longest: Span,
  loudness: Loudness,
  flat: Stretch,
} where start < end <= max_end and shortest <= longest and is_between(flat, shortest, longest)

// The mean of its dots' spans lies between these two.
fn is_between(stretch: Stretch, shortest: Span, longest: Span) -> Bool {
  i128(stretch.dots) * shortest <= stretch.samples <= i128(stretch.dots) * longest
}

fn Pulse.of(metered: MeteredDot) -> Pulse {
  (dot, span) = (metered.dot, metered.dot.span)
  Pulse {
    start: dot.start,
    end: dot.end(),
    first: span,
    last: span,
    shortest: span,
    longest: span,
    loudness: metered.loudness,
    flat: Stretch { dots: 1, samples: span },
  }
}

fn Pulse.joined(self, later: Pulse) -> Pulse {
  require @end <= later.start

  Pulse {
    ..self,
    end: later.end,
    last: later.last,
    shortest: min(@shortest, later.shortest),
    longest: max(@longest, later.longest),
    loudness: max(@loudness, later.loudness),
    flat: longer(@flat, later.flat),
  }
}

fn longer(earlier: Stretch, later: Stretch) -> Stretch {
  if later.samples >= earlier.samples { later } else { earlier }
}

// How far a span may be off while its frequency stays the same.
fn wobble(span: Span) -> Int { 1 + span / 16 }

fn Pulse.has_fallen(self) -> Bool { @last > @shortest + wobble(@shortest) }

// True if the two are nearer than a harmonic is to its call.
fn is_within_a_step(a: Span, b: Span) -> Bool { 4 * a < 7 * b and 4 * b < 7 * a }

// A falling sweep that jumps back up has been overtaken by its echo.
fn Pulse.is_extended_by(self, dot: Dot) -> Bool {
  is_overtaken = @has_fallen() and dot.span < @longest - 2 * wobble(@longest)
  dot.start == @end and is_within_a_step(@last, dot.span) and not is_overtaken
}

// A falling sweep may resume lower down after a longer gap, since no echo is lower than its call.
fn Pulse.is_resumed_by(self, run: Pulse, rate: Rate) -> Bool {
  if run.start < @end or not is_within_a_step(@last, run.first) { return false }
  if run.first < @last - wobble(@last) { return false }

  is_sweeping_on = @has_fallen() and run.first > @longest + wobble(@longest)
  max_gap_micros = if is_sweeping_on { max_sweep_gap_micros } else { max_dropout_micros }
  run.start - @end <= frequency.samples_in(max_gap_micros, rate)
}

// `stretch` is its latest, which began with a dot of `stretch_span`. `wavers` is its latest dot's.
pub type Run { pulse: Pulse, dots: Size, stretch: Stretch, stretch_span: Span, wavers: Bool }
  claim 16 * @dots <= @pulse.end - @pulse.start
  claim @stretch.samples <= @pulse.end - @pulse.start
  claim is_between(@stretch, @pulse.shortest, @pulse.longest)

fn Run.of(metered: MeteredDot) -> Run {
  pulse = Pulse.of(metered)
  Run {
    pulse,
    dots: 1,
    stretch: pulse.flat,
    stretch_span: metered.dot.span,
    wavers: metered.dot.wavers,
  }
}

// Hiss makes dots that waver too, but only a steady call makes them beside others of their own
// frequency, which are within a sample of one span.
fn Run.is_extended_by(self, dot: Dot) -> Bool {
  is_stray = (@wavers or dot.wavers) and (dot.span - @pulse.last).abs() > 2
  @pulse.is_extended_by(dot) and not is_stray
}

fn joins_stretch(span: Span, first: Span) -> Bool { (span - first).abs() <= 1 + first / 32 }

fn Run.extended(self, metered: MeteredDot) -> Run {
  require metered.dot.start == @pulse.end

  span = metered.dot.span
  (stretch, stretch_span) = if joins_stretch(span, @stretch_span) {
    (Stretch { dots: @stretch.dots + 1, samples: @stretch.samples + span }, @stretch_span)
  } else {
    (Stretch { dots: 1, samples: span }, span)
  }

  pulse = Pulse { ..@pulse.joined(Pulse.of(metered)), flat: longer(@pulse.flat, stretch) }
  Run { pulse, dots: @dots + 1, stretch, stretch_span, wavers: metered.dot.wavers }
}

fn Run.is_noise(self, rate: Rate) -> Bool {
  @dots < min_run_dots or @pulse.end - @pulse.start < frequency.samples_in(min_run_micros, rate)
}

// The definition of a recording's pulses keeps all of them, and never looks at the clock.
pub spec data Tracking { pulses: List<Pulse>, run: Run? }

// A run that has ended resumes one of the last two pulses, or starts another.
pub spec fn Tracking.ended(self, rate: Rate) -> Tracking {
  run = @run else return self
  (older, newer) = (@pulses.size - 2, @pulses.size - 1)
  pulses = if run.is_noise(rate) {
    @pulses
  } else if older >= 0 and @pulses[older].is_resumed_by(run.pulse, rate) {
    @pulses.with_item_at(older, @pulses[older].joined(run.pulse))
  } else if newer >= 0 and @pulses[newer].is_resumed_by(run.pulse, rate) {
    @pulses.with_item_at(newer, @pulses[newer].joined(run.pulse))
  } else {
    @pulses + [run.pulse]
  }

  Tracking { pulses, run: none }
}

pub spec fn Tracking.with_dot(self, metered: MeteredDot, rate: Rate) -> Tracking {
  if @run is some(run) and run.is_extended_by(metered.dot) {
    Tracking { ..self, run: run.extended(metered) }
  } else {
    Tracking { ..@ended(rate), run: Run.of(metered) }
  }
}

// What the first `count` dots make.
pub spec fn tracked(dots: [MeteredDot], rate: Rate, count: Int) -> Tracking {
  if count <= 0 or count > dots.size { return Tracking { pulses: [], run: none } }
  tracked(dots, rate, count - 1).with_dot(dots[count - 1], rate)
}

// The fewest samples that a pulse can last.
pub spec fn min_length(rate: Rate) -> Int {
  max(16 * min_run_dots, rate * min_run_micros / 1_000_000)
}

// Pulses start `gap` or more apart, and no more than two are ever under way.
pub spec fn are_spaced(pulses: [Pulse], gap: Int) -> Bool {
  every j in 0..pulses.size {
    every i in 0..j {
      pulses[i].start + gap <= pulses[j].start and (j == i + 1 or pulses[i].end <= pulses[j].start)
    }
  }
}

pub type Tracker {
  pub readonly rate: Rate,
  run: Run? = none,
  older: Pulse? = none,
  newer: Pulse? = none,
  // The pulses that it has returned.
  pub readonly given: ProofOnly<List<Pulse>> = proof_only([]),
  // No more dots will start before this time.
  pub readonly dots_from: ProofOnly<Int> = proof_only(0),
}
  claim @older is not none or @newer is none
  claim if @run is some(run) { run.pulse.end <= @dots_from }
  claim are_spaced(@tracking().pulses, min_length(@rate))
  claim every pulse in @tracking().pulses {
    pulse.start + min_length(@rate) <= pulse.end <= @next_run()
  }
  // One of the last two pulses is only given up once no run can resume it.
  claim every i in max(@tracking().pulses.size - 2, 0)..@given.size {
    @given[i].end + frequency.samples_in(max_sweep_gap_micros, @rate) < @next_run()
  }

pub fn Tracker.new(rate: Rate) -> Tracker {
  claim result.tracking() == Tracking { pulses: [], run: none }
  claim result.rate == rate
    and result.given == []
    and result.dots_from == 0
    and result.earliest() == 0

  Tracker { rate }
}

pub spec fn listed(pulse: Pulse?) -> [Pulse] {
  if pulse is some(only) { [only] } else { [] }
}

pub spec fn Tracker.tracking(self) -> Tracking {
  Tracking { pulses: @given + listed(@older) + listed(@newer), run: @run }
}

spec fn Tracker.next_run(self) -> Int {
  if @run is some(run) { run.pulse.start } else { @dots_from }
}

// The earliest that a pulse still to come can start.
pub spec fn Tracker.earliest(self) -> Int {
  if @older is some(older) { older.start } else { @next_run() }
}

// The most pulses that it could give without more dots.
pub spec fn Tracker.open_count(self) -> Int {
  Int(@run is not none) + Int(@older is not none) + Int(@newer is not none)
}

// From what it was, it has given just this pulse, which started no earlier than it had promised.
pub spec fn Tracker.has_given(self, was: Tracker, pulse: Pulse?) -> Bool {
  @rate == was.rate
    and @given == was.given + listed(pulse)
    and was.earliest() <= @earliest()
    and if pulse is some(given) { was.earliest() <= given.start <= @earliest() }
}

// Takes the next dot, and returns a pulse if that finishes one. Pulses come out in the order that
// they started.
pub fn Tracker.add(edit self, metered: MeteredDot) -> Pulse? {
  proved require metered.dot.start >= @dots_from
  claim @tracking() == (old self).tracking().with_dot(metered, @rate)
  claim @has_given(old self, result) and @dots_from == metered.dot.end()
  claim @open_count() + Int(result is not none) <= (old self).open_count() + 1
  claim never panics

  if @run is some(run) and run.is_extended_by(metered.dot) {
    @dots_from = proof_only(metered.dot.end())
    @run = run.extended(metered)
    return none
  }

  finished = @end_run()
  @dots_from = proof_only(metered.dot.end())
  @run = Run.of(metered)
  finished
}

// Returns the next pulse that's finished, given that no more dots will start before `dot_horizon`.
pub fn Tracker.next_finished(edit self, dot_horizon: Int) -> Pulse? {
  proved require dot_horizon >= @dots_from
  claim (old self).tracking().is_kept_as(@tracking(), dot_horizon, @rate)
  claim @has_given(old self, result) and @dots_from == dot_horizon
  claim @open_count() + Int(result is not none) <= (old self).open_count()

  // At the end of a recording, it gives them all.
  claim if result is none and dot_horizon == Int.max_value() {
    @tracking() == Tracking { pulses: @given, run: none }
  }

  claim never panics

  @dots_from = proof_only(dot_horizon)
  if @run is some(run) and run.pulse.end < dot_horizon {
    if @end_run() is some(finished) { return finished }
  }

  older = try @older
  next_run = @run?.pulse.start else dot_horizon
  if next_run <= older.end + frequency.samples_in(max_sweep_gap_micros, @rate) { return none }
  @given = proof_only(@given + [older])
  replace(edit @older, @newer.take())
}

// The earliest that a pulse still to come can start.
pub fn Tracker.horizon(self, dot_horizon: Int) -> Int {
  claim if dot_horizon == @dots_from { result == @earliest() }

  @older?.start else @run?.pulse.start else dot_horizon
}

// Returns the older pulse, if it has to make room.
fn Tracker.end_run(edit self) -> Pulse? {
  claim @tracking() == (old self).tracking().ended(@rate)
  claim @has_given(old self, result) and @dots_from == old @dots_from
  claim @open_count() + Int(result is not none) <= (old self).open_count()
  claim never panics

  run = try @run.take()
  if run.is_noise(@rate) { return none }

  pulse = run.pulse
  if @older is some(older) and older.is_resumed_by(pulse, @rate) {
    @older = older.joined(pulse)
  } else if @newer is some(newer) and newer.is_resumed_by(pulse, @rate) {
    @newer = newer.joined(pulse)
  } else if @older is none {
    @older = pulse
  } else if replace(edit @newer, pulse) is some(newer) {
    @given = proof_only(@given + listed(@older))
    return replace(edit @older, newer)
  }

  none
}
