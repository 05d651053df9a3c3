// Folds harmonics and echoes into their calls, and holds each call until no more can come.
import ./kinship { Windows, kinship }
import ./pulses { Pulse }

// Pulses start at least half a millisecond and 48 samples apart. So the longest echo window holds
// about 200 of them, and one block adds under 90.
const capacity = 512

// An accepted pulse, and how many others were folded into it.
pub data Call { pulse: Pulse, harmonics: Size = 0, echoes: Size = 0 }

spec fn are_unrelated(a: Pulse, b: Pulse, windows: Windows) -> Bool {
  kinship(a, b, windows) is none and kinship(b, a, windows) is none
}

pub type Folder {
  pub readonly windows: Windows,
  // The first `size` are waiting, in the order that they started.
  waiting: [Call; capacity],
  size: Size = 0,
  // No more pulses will start before this time.
  horizon: Int = 0,
  reported: ProofOnly<List<Pulse>> = proof_only([]),
} where size <= capacity
  claim every i in 0..@size {
    every j in 0..i {
      are_unrelated(@waiting[i].pulse, @waiting[j].pulse, @windows)
    }
  }
  claim every call in @reported {
    every i in 0..@size { are_unrelated(call, @waiting[i].pulse, @windows) }
  }
  claim every call in @reported { @windows.last_chance(call) < @horizon }

pub fn Folder.new(windows: Windows) -> Folder {
  unused = Pulse { start: 0, end: 1, first: 16, last: 16, shortest: 16, longest: 16 }
  Folder { windows, waiting: [Call { pulse: unused }; capacity] }
}

// Takes the next pulse. If several calls could have caused it, the earliest gets it.
pub fn Folder.add(edit self, pulse: Pulse) {
  require pulse.start >= @horizon
  claim @reported == old @reported and @windows == old @windows

  // A pulse that no waiting call caused is accepted.
  claim if every i in 0..old @size { kinship((old @waiting)[i].pulse, pulse, @windows) is none } {
    @size > 0 and @waiting[@size - 1].pulse == pulse
  }

  for i in 0..@size {
    match kinship(@waiting[i].pulse, pulse, @windows) else continue {
      :echo => @waiting[i].echoes += 1
      :harmonic => @waiting[i].harmonics += 1
    }

    return
  }

  // A harmonic that showed before its call has been taken for a call until now.
  var call = Call { pulse }
  for i in reverse 0..@size {
    invariant every j in 0..@size { kinship(@waiting[j].pulse, pulse, @windows) is none }
    invariant every j in i..@size { kinship(pulse, @waiting[j].pulse, @windows) is none }

    earlier = @waiting[i]
    if kinship(pulse, earlier.pulse, @windows) is not none {
      call.harmonics += 1 + earlier.harmonics + earlier.echoes
      @remove(i)
    }
  }

  if @size == capacity {
    panic("no more calls can wait than fit in the echo window and a block")
  }

  @waiting[@size] = call
  @size += 1
}

// Returns the next call that's complete, given that no more pulses will start before `horizon`.
pub fn Folder.next_finished(edit self, horizon: Int) -> Call? {
  claim @windows == old @windows
  claim @reported == if result is some(call) { old @reported + [call.pulse] } else { old @reported }

  // No reported call is a harmonic or an echo of another.
  claim if result is some(call) {
    every earlier in old @reported { are_unrelated(earlier, call.pulse, @windows) }
  }

  // The first call is given up as soon as its windows have passed.
  claim if old @size > 0 and @windows.last_chance((old @waiting)[0].pulse) < horizon {
    result == (old @waiting)[0]
  }

  @horizon = max(@horizon, horizon)
  if @size == 0 or @windows.last_chance(@waiting[0].pulse) >= @horizon { return none }

  call = @waiting[0]
  @remove(0)
  @reported = proof_only(@reported + [call.pulse])
  call
}

fn Folder.remove(edit self, at: Size) {
  require at < @size

  @waiting.copy_items(at + 1, at, @size - at - 1)
  @size -= 1
}
