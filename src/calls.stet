// Finds a recording's calls a few dots at a time, by joining them into pulses and folding those.
import ./dots { Dot }
import ./folding { Call, Folder }
import ./frequency { Rate }
import ./kinship { EchoMicros, Windows }
import ./pulses { Tracker, Tracking, tracked }

pub type CallFinder {
  pub readonly tracker: Tracker,
  pub readonly folder: Folder,
  // No more pulses will start before this time.
  horizon: Int = 0,
  // The dots that it has been given.
  pub readonly dots: ProofOnly<List<Dot>> = proof_only([]),
}
  claim @horizon == @tracker.earliest()
  claim follows(@tracker, @dots, @dots.size)

// The tracker has the pulses that the definition makes of the first `count` dots.
spec fn follows(tracker: Tracker, dots: [Dot], count: Int) -> Bool {
  tracked(dots, tracker.rate, count).is_kept_as(tracker.tracking(), tracker.dots_from, tracker.rate)
}

pub fn CallFinder.new(rate: Rate, echo_micros: EchoMicros) -> CallFinder {
  claim result.dots == [] and result.tracker.rate == rate and result.tracker.dots_from == 0

  CallFinder { tracker: Tracker(rate), folder: Folder(Windows(echo_micros, rate)) }
}

// Takes the next dots, given that no more will start before `dot_horizon`.
pub fn CallFinder.add(edit self, added: [Dot], dot_horizon: Int) {
  proved require dots.are_between(added, @tracker.dots_from, dot_horizon)
  claim @dots == old @dots + added and @tracker.dots_from == dot_horizon
  claim @tracker.rate == old @tracker.rate

  // At the end of a recording, every pulse has been handed on.
  claim if dot_horizon == Int.max_value() {
    @tracker.given == tracked(@dots, @tracker.rate, @dots.size).ended(@tracker.rate).pulses
  }

  proof pulses.later_dots_change_nothing(@dots, added, @tracker.rate, @dots.size)
  @dots = proof_only(@dots + added)
  for i, dot in added {
    invariant @tracker.rate == old @tracker.rate and follows(@tracker, @dots, old @dots.size + i)
    invariant @tracker.dots_from == if i == 0 { old @tracker.dots_from } else { added[i - 1].end() }

    if @tracker.add(dot) is some(pulse) { @folder.add(pulse) }
  }

  while @tracker.next_finished(dot_horizon) is some(pulse) {
    invariant @tracker.rate == old @tracker.rate and follows(@tracker, @dots, @dots.size)
    invariant @tracker.dots_from <= dot_horizon

    @folder.add(pulse)
  }

  @horizon = @tracker.horizon(dot_horizon)
}

// Returns the next call that can gain no more harmonics or echoes.
pub fn CallFinder.next_call(edit self) -> Call? {
  claim @dots == old @dots and @tracker == old @tracker

  @folder.next_finished(@horizon)
}
