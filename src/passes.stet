// Groups calls into *passes*, and holds each pass until no more calls can join it.
import ./frequency { Rate, max_end, samples_in }
import ./pulses { Pulse }
import ./shape { Shape }

pub type PassMicros = Int where 0 <= it <= 60_000_000

// How long after a pass's latest call another may start, and how long after its first.
pub data Timing { gap_micros: PassMicros, length_micros: PassMicros }

// The same two, in samples.
pub data Limits { gap: u32, length: u32 }

pub fn Limits.new(timing: Timing, rate: Rate) -> Limits {
  Limits {
    gap: u32(samples_in(timing.gap_micros, rate)),
    length: u32(samples_in(timing.length_micros, rate)),
  }
}

// What a pass keeps of each of its calls.
pub data Member { start: Size, end: Int, shape: Shape } where start < end <= max_end

pub fn Member.of(call: Pulse, rate: Rate) -> Member {
  Member { start: call.start, end: call.end, shape: Shape.of(call, rate) }
}

// A call that starts after this time can't join the pass.
fn Limits.last_chance(self, pass: [Member]) -> Int {
  require pass.size > 0

  min(pass[pass.size - 1].start + @gap, pass[0].start + @length)
}

// How far the call's frequency is from that of the pass's latest call, if it fits the pass.
fn distance(pass: [Member], call: Member, limits: Limits) -> Int? {
  require pass.size > 0

  if call.start > limits.last_chance(pass) { return none }

  latest = pass[pass.size - 1].shape
  apart = (Int(call.shape.char_hz) - latest.char_hz).abs()
  is_alike = 10 * apart <= latest.char_hz or (latest.is_steep() and call.shape.is_steep())
  if is_alike { apart } else { none }
}

// Finds the nearest pass that the call fits, or the earliest of those.
fn nearest(passes: [List<Member>], call: Member, limits: Limits) -> Size? {
  var best: Size? = none, least = 0
  for i, pass in passes {
    apart = distance(pass, call, limits) else continue
    if best is none or apart < least {
      best = i
      least = apart
    }
  }

  best
}

// It only holds calls from the last `limits.length` samples, so its memory doesn't grow.
pub type Grouper {
  pub readonly limits: Limits,
  // In the order that they began.
  waiting: List<List<Member>> = [],
}

pub fn Grouper.new(limits: Limits) -> Grouper { Grouper { limits } }

// Takes the next call.
pub fn Grouper.add(edit self, call: Member) {
  if nearest(@waiting, call, @limits) is some(at) {
    @waiting[at].push(call)
  } else {
    @waiting.push([call])
  }
}

// Returns the passes that are complete and wait for no earlier one, given that no more calls will
// start before `horizon`.
pub fn Grouper.take_finished(edit self, horizon: Int) -> List<List<Member>> {
  count = @waiting.find_where(pass => @limits.last_chance(pass) >= horizon) else @waiting.size
  if count == 0 { return [] }

  rest = @waiting.split_off(count)
  replace(edit @waiting, rest)
}
