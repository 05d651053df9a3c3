// What's true of the calls that any pulses make, and why it doesn't matter when they're asked for.
part of folding

// Calls that have nothing to do with a pulse are left as they are.
proof fn unrelated_calls_stay(reported: [Tally], waiting: [Tally], pulse: Pulse, windows: Windows) {
  require every call in reported { are_unrelated(call.pulse, pulse, windows) }
  claim folded_in(reported + waiting, pulse, windows)
    == reported + folded_in(waiting, pulse, windows)

  filter_all(reported, call => not is_cause(pulse, call.pulse, windows))
  found = (reported + waiting).find_where(call => is_cause(call.pulse, pulse, windows))
  if waiting.find_where(call => is_cause(call.pulse, pulse, windows)) is some(at) {
    prove found is some(later) and later == reported.size + at
  }
}

proof fn later_pulses_change_nothing(
  pulses: [Pulse],
  later: [Pulse],
  windows: Windows,
  count: Int,
) {
  require count <= pulses.size
  claim folded(pulses + later, windows, count) == folded(pulses, windows, count)

  if count > 0 {
    later_pulses_change_nothing(pulses, later, windows, count - 1)
  }
}

proof fn pulse_is_counted(calls: [Tally], pulse: Pulse, windows: Windows) {
  claim total(folded_in(calls, pulse, windows)) == total(calls) + 1
}

proof fn calls_are_kept_or_absorbed(calls: [Tally], pulse: Pulse, windows: Windows) {
  claim total(spared_by(pulse, calls, windows)) + total(caused_by(pulse, calls, windows))
    == total(calls)
}

// The definition, taken a waiting call at a time from the last, as `add` takes it.
proof fn call_is_kept_or_absorbed(calls: [Tally], at: Int, pulse: Pulse, windows: Windows) {
  require 0 <= at < calls.size

  spec is_absorbed = is_cause(pulse, calls[at].pulse, windows)
  claim spared_by(pulse, calls[at..], windows)
    == (if is_absorbed { [] } else { [calls[at]] }) + spared_by(pulse, calls[at + 1..], windows)
  claim total(caused_by(pulse, calls[at..], windows))
    == (if is_absorbed { calls[at].pulse_count() } else { 0 })
      + total(caused_by(pulse, calls[at + 1..], windows))
}

pub proof fn calls_come_from_pulses(pulses: [Pulse], windows: Windows, count: Int) {
  require 0 <= count <= pulses.size
  claim every call in folded(pulses, windows, count) {
    any i in 0..count { call.pulse == pulses[i] }
  }

  if count > 0 { calls_come_from_pulses(pulses, windows, count - 1) }
}

proof fn spared_calls_stay_apart(calls: [Tally], pulse: Pulse, windows: Windows, gap: Int) {
  require start_apart(calls, gap)
  claim start_apart(spared_by(pulse, calls, windows), gap)
}

proof fn call_stays(calls: [Tally], at: Int, pulse: Pulse, windows: Windows) {
  require 0 <= at < calls.size, not is_cause(pulse, calls[at].pulse, windows)
  claim any call in folded_in(calls, pulse, windows) { call.pulse == calls[at].pulse }
}

proof fn uncaused_pulses_are_calls(pulses: [Pulse], windows: Windows, count: Int, at: Int) {
  require 0 <= at < count <= pulses.size
  require every i, other in pulses { i == at or not is_cause(other, pulses[at], windows) }
  claim any call in folded(pulses, windows, count) { call.pulse == pulses[at] }

  before = folded(pulses, windows, count - 1)
  if count == at + 1 {
    calls_come_from_pulses(pulses, windows, at)
  } else {
    uncaused_pulses_are_calls(pulses, windows, count - 1, at)
    if before.find_where(call => call.pulse == pulses[at]) is some(i) {
      call_stays(before, i, pulses[count - 1], windows)
    }
  }
}

proof fn part_is_within_total(calls: [Tally], at: Int, pulse: Pulse, windows: Windows) {
  require 0 <= at < calls.size, every call in calls { call.harmonics >= 0 and call.echoes >= 0 }
  claim calls[at].pulse_count() <= total(calls)
  claim total(caused_by(pulse, calls[at..], windows)) <= total(calls)

  calls_are_kept_or_absorbed(calls[at..], pulse, windows)
}

proof fn counts_are_bounded(folder: Folder) {
  claim total(folder.tallies()) <= folder.taken.size

  pulses_are_counted_once(folder.taken, folder.windows, folder.taken.size)
}

proof fn spared_calls_stay_unrelated(calls: [Tally], pulse: Pulse, windows: Windows) {
  require are_all_unrelated(calls, windows)
  claim are_all_unrelated(spared_by(pulse, calls, windows), windows)
}
