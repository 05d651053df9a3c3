// Why the waiting calls always have room, and their counts never overflow.
part of calls

// The folder has taken just what the tracker has given, and has given up no call too soon.
spec fn are_in_step(tracker: Tracker, folder: Folder) -> Bool {
  folder.taken == tracker.given
    and folder.horizon <= tracker.earliest()
    and (every pulse in tracker.given { pulse.start <= tracker.earliest() })
    and 10 * max(folder.windows.echo, folder.windows.harmonic) <= tracker.rate
}

proof fn pulses_are_few(pulses: [Pulse], gap: Int, at: Int) {
  require are_spaced(pulses, gap), gap >= 2, 0 <= at < pulses.size
  claim 2 * at <= pulses[at].start

  if at > 0 { pulses_are_few(pulses, gap, at - 1) }
}

proof fn given_pulses_are_few(tracker: Tracker) {
  claim tracker.given.size < 1 << 56

  all = tracker.tracking().pulses
  if all.size > 0 { pulses_are_few(all, min_length(tracker.rate), all.size - 1) }
}

proof fn calls_spread_out(calls: [Tally], gap: Int, from: Int, to: Int) {
  require start_apart(calls, gap), 0 <= from <= to < calls.size
  claim calls[from].pulse.start + (to - from) * gap <= calls[to].pulse.start

  if from < to { calls_spread_out(calls, gap, from, to - 1) }
}

proof fn third_pulse_comes_after(pulses: [Pulse], gap: Int, a: Pulse, b: Pulse, c: Pulse) {
  require are_spaced(pulses, gap), gap > 0, pulses.has(a), pulses.has(b), pulses.has(c)
  require a.start < b.start < c.start
  claim a.end <= c.start
}

// While the first call waits, those behind it began within its window, but for one that may have
// begun before it ended. The longest window is under 205 of the shortest pulses.
proof fn few_calls_wait(tracker: Tracker, folder: Folder) {
  require are_in_step(tracker, folder)
  require folder.size == 0
    or folder.windows.last_chance(folder.tallies()[0].pulse) >= tracker.earliest()
  claim folder.size <= max_left_waiting

  (gap, waiting, first) = (min_length(tracker.rate), folder.tallies(), folder.reported.size)
  calls = folded(folder.taken, folder.windows, folder.taken.size)
  folding.calls_are_pulses(folder.taken, folder.windows, folder.taken.size, gap)
  if folder.size > 2 {
    third_pulse_comes_after(
      folder.taken,
      gap,
      calls[first].pulse,
      calls[first + 1].pulse,
      calls[first + 2].pulse,
    )
    calls_spread_out(calls, gap, first + 2, calls.size - 1)
    prove 10 * (folder.size - 3) * gap <= tracker.rate <= 2_050 * gap
  }
}

proof fn calls_are_in_order(tracker: Tracker, folder: Folder) {
  require are_in_step(tracker, folder)
  claim start_apart(folder.reported, 1)

  folding.calls_are_pulses(folder.taken, folder.windows, folder.taken.size, 1)
}

proof fn first_call_is_earliest(tracker: Tracker, folder: Folder) {
  require are_in_step(tracker, folder)
  claim if folder.first_start() is some(first) {
    folder.waits_from(first) and first <= tracker.earliest()
  }

  folding.calls_are_pulses(folder.taken, folder.windows, folder.taken.size, 1)
}
