// Finds a recording's calls a few dots at a time, by joining them into pulses and folding those.
import ./dots
import ./folding { Call, Folder, Tally, folded, start_apart }
import ./frequency { Rate }
import ./kinship { EchoMicros, Windows }
import ./meter { MeteredDot }
import ./pulses { Pulse, Tracker, are_spaced, min_length, tracked }

part proofs/calls

// The most calls that can still be waiting once `next_call` has returned none.
pub const max_left_waiting = 208

pub type CallFinder {
  pub readonly tracker: Tracker,
  pub readonly folder: Folder,
  // No more pulses will start before this time.
  horizon: Int = 0,
  // The dots that it has been given.
  pub readonly dots: ProofOnly<List<MeteredDot>> = proof_only([]),
}
  claim @horizon == @tracker.earliest() and are_in_step(@tracker, @folder)
  claim follows(@tracker, @dots, @dots.size)
  // At the end of a recording, every pulse has been handed on.
  claim if @tracker.dots_from == Int.max_value() {
    @horizon == Int.max_value()
      and @tracker.given == tracked(@dots, @tracker.rate, @dots.size).ended(@tracker.rate).pulses
  }

// The tracker has the pulses that the definition makes of the first `count` dots.
spec fn follows(tracker: Tracker, dots: [MeteredDot], count: Int) -> Bool {
  tracked(dots, tracker.rate, count).is_kept_as(tracker.tracking(), tracker.dots_from, tracker.rate)
}

pub fn CallFinder.new(rate: Rate, echo_micros: EchoMicros) -> CallFinder {
  claim result.dots == [] and result.tracker.rate == rate and result.tracker.dots_from == 0
  claim result.folder.windows == Windows(echo_micros, rate)
  claim result.folder.size == 0 and result.folder.reported == [] and result.call_horizon() == 0

  CallFinder { tracker: Tracker(rate), folder: Folder(Windows(echo_micros, rate)) }
}

// Takes the next dots, given that no more will start before `dot_horizon`.
pub fn CallFinder.add(edit self, added: [MeteredDot], dot_horizon: Int) {
  proved require dots.are_between(meter.dots_of(added), @tracker.dots_from, dot_horizon)
  proved require @folder.size + @tracker.open_count() + added.size <= folding.capacity
  claim @dots == old @dots + added and @tracker.dots_from == dot_horizon
  claim @tracker.rate == old @tracker.rate and @folder.windows == old @folder.windows
  claim @folder.reported == old @folder.reported
  claim @call_horizon() >= (old self).call_horizon()
  claim never panics

  spec from = @call_horizon()
  proof first_call_is_earliest(@tracker, @folder)
  proof pulses.later_dots_change_nothing(@dots, added, @tracker.rate, @dots.size)
  @dots = proof_only(@dots + added)
  for i, dot in added {
    invariant @tracker.rate == old @tracker.rate and follows(@tracker, @dots, old @dots.size + i)
    invariant @tracker.dots_from
      == if i == 0 { old @tracker.dots_from } else { added[i - 1].dot.end() }
    invariant are_in_step(@tracker, @folder)
    invariant @folder.windows == old @folder.windows and @folder.reported == old @folder.reported
    invariant @folder.waits_from(from) and @tracker.earliest() >= from
    invariant @folder.size + @tracker.open_count() + added.size - i <= folding.capacity

    proof given_pulses_are_few(@tracker)
    if @tracker.add(dot) is some(pulse) { @folder.add(pulse) }
  }

  while @tracker.next_finished(dot_horizon) is some(pulse) {
    invariant @tracker.rate == old @tracker.rate and follows(@tracker, @dots, @dots.size)
    invariant @tracker.dots_from <= dot_horizon and are_in_step(@tracker, @folder)
    invariant @folder.windows == old @folder.windows and @folder.reported == old @folder.reported
    invariant @folder.waits_from(from) and @tracker.earliest() >= from
    invariant @folder.size + @tracker.open_count() <= folding.capacity
    decreases @tracker.open_count()

    proof given_pulses_are_few(@tracker)
    @folder.add(pulse)
  }

  @horizon = @tracker.horizon(dot_horizon)
}

// Returns the next call that can gain no more harmonics or echoes.
pub fn CallFinder.next_call(edit self) -> Call? {
  claim @dots == old @dots and @tracker == old @tracker
  claim @folder.windows == old @folder.windows
  claim @folder.reported
    == old @folder.reported + if result is some(call) { [call.tally()] } else { [] }
  claim start_apart(@folder.reported, 1)
  claim @call_horizon() >= (old self).call_horizon()
  claim if result is some(call) { call.pulse.start == (old self).call_horizon() }
  claim if result is none and @tracker.dots_from == Int.max_value() {
    @call_horizon() == Int.max_value()
  }

  claim if result is none { @folder.size <= max_left_waiting }
  claim if result is none and @tracker.dots_from == Int.max_value() {
    all = tracked(@dots, @tracker.rate, @dots.size).ended(@tracker.rate).pulses
    @folder.reported == folded(all, @folder.windows, all.size)
  }

  claim never panics

  proof first_call_is_earliest(@tracker, @folder)
  call = @folder.next_finished(@horizon)
  proof calls_are_in_order(@tracker, @folder)
  proof if call is none { few_calls_wait(@tracker, @folder) }
  call
}

// The earliest that a call still to be returned can start.
pub fn CallFinder.call_horizon(self) -> Int { @folder.first_start() else @horizon }
