// Folds harmonics and echoes into their calls, and holds each call until no more can come.
import ./frequency { Stretch }
import ./kinship { Windows, folds_as, kinship }
import ./pulses { Pulse, are_spaced }

part proofs/folding

// Room for the calls in the longest echo window, and for those that one block adds.
pub const capacity = 512

// An accepted pulse, and how many others were folded into it.
pub data Call { pulse: Pulse, harmonics: Size = 0, echoes: Size = 0 }

spec fn are_unrelated(a: Pulse, b: Pulse, windows: Windows) -> Bool {
  kinship(a, b, windows) is none and kinship(b, a, windows) is none
}

// A Call, with no limit on its counts.
pub spec data Tally { pulse: Pulse, harmonics: Int, echoes: Int }

pub spec fn Call.tally(self) -> Tally {
  Tally { pulse: @pulse, harmonics: @harmonics, echoes: @echoes }
}

spec fn Tally.pulse_count(self) -> Int { 1 + @harmonics + @echoes }

// How many pulses the calls account for.
pub spec fn total(calls: [Tally]) -> Int { calls.sum(call => call.pulse_count()) }

// The pulse can be put down to the call, as its harmonic or echo, or as a much fainter relative.
spec fn is_cause(call: Pulse, pulse: Pulse, windows: Windows) -> Bool {
  folds_as(call, pulse, windows) is not none
}

spec fn caused_by(pulse: Pulse, calls: [Tally], windows: Windows) -> [Tally] {
  calls.filter(call => is_cause(pulse, call.pulse, windows))
}

spec fn spared_by(pulse: Pulse, calls: [Tally], windows: Windows) -> [Tally] {
  calls.filter(call => not is_cause(pulse, call.pulse, windows))
}

// A pulse is counted for the earliest call that caused it. If none did, it's a call, and takes in
// any that it caused.
spec fn folded_in(calls: [Tally], pulse: Pulse, windows: Windows) -> [Tally] {
  at = calls.find_where(call => is_cause(call.pulse, pulse, windows)) else {
    harmonics = total(caused_by(pulse, calls, windows))
    return spared_by(pulse, calls, windows) + [Tally { pulse, harmonics, echoes: 0 }]
  }

  call = calls[at]
  calls.with_item_at(
    at,
    if folds_as(call.pulse, pulse, windows) is some(:echo) {
      Tally { ..call, echoes: call.echoes + 1 }
    } else {
      Tally { ..call, harmonics: call.harmonics + 1 }
    },
  )
}

// The definition of the calls that the first `count` pulses make. It keeps all of them, and never
// looks at the clock.
pub spec fn folded(pulses: [Pulse], windows: Windows, count: Int) -> [Tally] {
  claim every call in result { call.harmonics >= 0 and call.echoes >= 0 }

  if count <= 0 or count > pulses.size { return [] }
  folded_in(folded(pulses, windows, count - 1), pulses[count - 1], windows)
}

// Each pulse is counted once, as a call, a harmonic or an echo.
pub proof fn pulses_are_counted_once(pulses: [Pulse], windows: Windows, count: Int) {
  require 0 <= count <= pulses.size
  claim total(folded(pulses, windows, count)) == count

  if count > 0 {
    pulses_are_counted_once(pulses, windows, count - 1)
    pulse_is_counted(folded(pulses, windows, count - 1), pulses[count - 1], windows)
  }
}

// Each call is one of the pulses, and they come in order, so none is reported twice.
pub proof fn calls_are_pulses(pulses: [Pulse], windows: Windows, count: Int, gap: Int) {
  require 0 <= count <= pulses.size, are_spaced(pulses, gap)

  spec calls = folded(pulses, windows, count)
  claim every call in calls {
    any i in 0..count { call.pulse == pulses[i] }
  }

  claim start_apart(calls, gap)

  calls_come_from_pulses(pulses, windows, count)
  if count > 0 {
    calls_are_pulses(pulses, windows, count - 1, gap)
    spared_calls_stay_apart(folded(pulses, windows, count - 1), pulses[count - 1], windows, gap)
  }
}

pub spec fn start_apart(calls: [Tally], gap: Int) -> Bool {
  every j in 0..calls.size {
    every i in 0..j { calls[i].pulse.start + gap <= calls[j].pulse.start }
  }
}

// None of the calls is a harmonic or an echo of another.
pub proof fn calls_are_unrelated(pulses: [Pulse], windows: Windows, count: Int) {
  claim are_all_unrelated(folded(pulses, windows, count), windows)

  if 0 < count <= pulses.size {
    calls_are_unrelated(pulses, windows, count - 1)
    spared_calls_stay_unrelated(folded(pulses, windows, count - 1), pulses[count - 1], windows)
  }
}

pub spec fn are_all_unrelated(calls: [Tally], windows: Windows) -> Bool {
  every j in 0..calls.size {
    every i in 0..j { are_unrelated(calls[i].pulse, calls[j].pulse, windows) }
  }
}

// No call is lost: a pulse that's no harmonic or echo of any other is a call in the end, unless it
// belongs with one that's more than four times as loud.
pub proof fn lone_pulses_are_calls(pulses: [Pulse], windows: Windows, count: Int, at: Int) {
  require 0 <= at < count <= pulses.size
  require every i, other in pulses {
    i == at
      or are_unrelated(other, pulses[at], windows)
      or (kinship(other, pulses[at], windows) is none and other.loudness <= 4 * pulses[at].loudness)
  }

  claim any call in folded(pulses, windows, count) { call.pulse == pulses[at] }

  uncaused_pulses_are_calls(pulses, windows, count, at)
}

// Nothing faint can hide a call: a pulse that's more than four times as loud as every pulse that it
// belongs with is a call in the end.
pub proof fn loud_pulses_are_calls(pulses: [Pulse], windows: Windows, count: Int, at: Int) {
  require 0 <= at < count <= pulses.size
  require every i, other in pulses {
    i == at or are_unrelated(other, pulses[at], windows) or pulses[at].loudness > 4 * other.loudness
  }

  claim any call in folded(pulses, windows, count) { call.pulse == pulses[at] }

  uncaused_pulses_are_calls(pulses, windows, count, at)
}

pub type Folder {
  pub readonly windows: Windows,
  // The first `size` are waiting, in the order that they started.
  waiting: [Call; capacity],
  pub readonly size: Size = 0,
  // No more pulses will start before this time.
  pub readonly horizon: Int = 0,
  // The pulses that it has been given, and the calls that it has returned.
  pub readonly taken: ProofOnly<List<Pulse>> = proof_only([]),
  pub readonly reported: ProofOnly<List<Tally>> = proof_only([]),
} where size <= capacity
  claim every i in 0..@size {
    every j in 0..i {
      are_unrelated(@waiting[i].pulse, @waiting[j].pulse, @windows)
    }
  }
  claim every call in @reported {
    every i in 0..@size { are_unrelated(call.pulse, @waiting[i].pulse, @windows) }
  }
  claim every call in @reported { @windows.last_chance(call.pulse) < @horizon }
  claim @reported + @tallies() == folded(@taken, @windows, @taken.size)

pub spec fn tallies_of(calls: [Call]) -> [Tally] { calls.map(call => call.tally()) }

// The calls that are waiting.
pub spec fn Folder.tallies(self) -> [Tally] { tallies_of(@waiting[..@size]) }

// None of them started before this time.
pub spec fn Folder.waits_from(self, time: Int) -> Bool {
  every i in 0..@size { @waiting[i].pulse.start >= time }
}

pub fn Folder.new(windows: Windows) -> Folder {
  claim result.windows == windows and result.size == 0 and result.horizon == 0
  claim result.taken == [] and result.reported == []

  unused = Pulse {
    start: 0,
    end: 1,
    first: 16,
    last: 16,
    shortest: 16,
    longest: 16,
    loudness: 0,
    flat: Stretch { dots: 1, samples: 16 },
  }

  Folder { windows, waiting: [Call { pulse: unused }; capacity] }
}

// Takes the next pulse. If several calls could have caused it, the earliest gets it.
pub fn Folder.add(edit self, pulse: Pulse) {
  require pulse.start >= @horizon
  proved require @size < capacity, @taken.size < 1 << 56
  claim never panics
  claim @reported == old @reported and @windows == old @windows and @horizon == old @horizon
  claim @taken == old @taken + [pulse] and @size <= old @size + 1

  claim every time: Int {
    if (old self).waits_from(time) and pulse.start >= time { @waits_from(time) }
  }

  // A pulse that no waiting call caused is accepted.
  claim if every i in 0..old @size { folds_as((old @waiting)[i].pulse, pulse, @windows) is none } {
    @size > 0 and @waiting[@size - 1].pulse == pulse
  }

  spec before = @tallies()
  proof later_pulses_change_nothing(@taken, [pulse], @windows, @taken.size)
  proof counts_are_bounded(self)
  proof unrelated_calls_stay(@reported, before, pulse, @windows)
  @taken = proof_only(@taken + [pulse])
  for i in 0..@size {
    proof part_is_within_total(before, i, pulse, @windows)
    prove @waiting[i].tally() == before[i]
    match folds_as(@waiting[i].pulse, pulse, @windows) else continue {
      :echo => @waiting[i].echoes += 1
      :harmonic => @waiting[i].harmonics += 1
    }

    prove before.find_where(call => is_cause(call.pulse, pulse, @windows)) == i
    prove @tallies() == folded_in(before, pulse, @windows)
    return
  }

  // A harmonic or a faint sound that showed before its call has been taken for a call until now.
  var call = Call { pulse }
  for i in reverse 0..@size {
    invariant every j in 0..@size { folds_as(@waiting[j].pulse, pulse, @windows) is none }
    invariant every j in i..@size { folds_as(pulse, @waiting[j].pulse, @windows) is none }
    invariant every time: Int {
      if (old self).waits_from(time) { @waits_from(time) }
    }

    invariant @tallies() == before[..i] + spared_by(pulse, before[i..], @windows)
    invariant call.harmonics == total(caused_by(pulse, before[i..], @windows))

    proof call_is_kept_or_absorbed(before, i, pulse, @windows)
    proof part_is_within_total(before, i, pulse, @windows)
    earlier = @waiting[i]
    prove earlier.tally() == before[i]
    if folds_as(pulse, earlier.pulse, @windows) is not none {
      call.harmonics += 1 + earlier.harmonics + earlier.echoes
      remove(edit @waiting, edit @size, i)
    }
  }

  @waiting[@size] = call
  @size += 1
  prove @tallies() == folded_in(before, pulse, @windows)
}

// Returns the next call that's complete, given that no more pulses will start before `horizon`.
pub fn Folder.next_finished(edit self, horizon: Int) -> Call? {
  claim @windows == old @windows and @taken == old @taken and @horizon == max(old @horizon, horizon)
  claim @reported
    == if result is some(call) { old @reported + [call.tally()] } else { old @reported }

  // No reported call is a harmonic or an echo of another.
  claim if result is some(call) {
    every earlier in old @reported { are_unrelated(earlier.pulse, call.pulse, @windows) }
  }

  // The first call is given up as soon as its windows have passed.
  claim if old @size > 0 and @windows.last_chance((old @waiting)[0].pulse) < horizon {
    result == (old @waiting)[0]
  }

  claim if result is none {
    @size == 0 or @windows.last_chance(@tallies()[0].pulse) >= @horizon
  }

  claim @size == old @size - Int(result is not none)
  claim if result is some(call) { call.pulse.start == (old self).first_start() }
  claim every time: Int {
    if (old self).waits_from(time) { @waits_from(time) }
  }

  claim never panics

  @horizon = max(@horizon, horizon)
  if @size == 0 or @windows.last_chance(@waiting[0].pulse) >= @horizon { return none }

  call = @waiting[0]
  remove(edit @waiting, edit @size, 0)
  @reported = proof_only(@reported + [call.tally()])
  call
}

// When the first of the waiting calls started.
pub fn Folder.first_start(self) -> Size? {
  if @size > 0 { @waiting[0].pulse.start } else { none }
}

fn remove(edit calls: [Call; capacity], edit size: Size, at: Size) {
  require at < size <= capacity
  claim size == old size - 1
  claim every i in 0..size {
    calls[i] == (old calls)[if i < at { i } else { i + 1 }]
  }

  claim tallies_of(calls[..size]) == tallies_of((old calls)[..old size]).without(at)

  calls.copy_items(at + 1, at, size - at - 1)
  size -= 1
}
