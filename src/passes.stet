// Groups calls into *passes*, and holds each pass until no more calls can join it.
import ./folding { Tally }
import ./frequency { Rate, max_end, samples_in }
import ./pulses { Pulse }
import ./shape { Shape }

part proofs/passes

pub type PassMicros = Int where 0 <= it <= 60_000_000

// How long after a pass's latest call another may start, and how long after its first.
pub data Timing { gap_micros: PassMicros, length_micros: PassMicros }

// The same two, in samples.
pub data Limits { gap: u32, length: u32 }

pub fn Limits.new(timing: Timing, rate: Rate) -> Limits {
  Limits {
    gap: u32(samples_in(timing.gap_micros, rate)),
    length: u32(samples_in(timing.length_micros, rate)),
  }
}

// What a pass keeps of each of its calls.
pub data Member { start: Size, end: Int, shape: Shape } where start < end <= max_end

pub fn Member.of(call: Pulse, rate: Rate) -> Member {
  Member { start: call.start, end: call.end, shape: Shape.of(call, rate) }
}

pub spec fn members_of(calls: [Tally], rate: Rate) -> [Member] {
  calls.map(call => Member.of(call.pulse, rate))
}

// How far a call's characteristic frequency is from that of the pass's latest call.
spec fn hertz_apart(pass: [Member], call: Member) -> Int {
  latest = pass.last() else return 0
  max(call.shape.char_hz - latest.shape.char_hz, latest.shape.char_hz - call.shape.char_hz)
}

spec fn is_in_time(pass: [Member], start: Int, limits: Limits) -> Bool {
  pass.size > 0
    and start - pass[pass.size - 1].start <= limits.gap
    and start - pass[0].start <= limits.length
}

spec fn fits(pass: [Member], call: Member, limits: Limits) -> Bool {
  latest = pass.last() else return false
  are_steep = latest.shape.flat_micros < 1_000 and call.shape.flat_micros < 1_000
  is_in_time(pass, call.start, limits)
    and (10 * hertz_apart(pass, call) <= latest.shape.char_hz or are_steep)
}

// The nearest of the first `count` passes that the call fits, or the earliest of those. It's none
// just if the call fits none.
spec fn is_choice(
  choice: Int?,
  passes: [List<Member>],
  count: Int,
  call: Member,
  limits: Limits,
) -> Bool {
  require count <= passes.size

  at = choice else return every i in 0..count { not fits(passes[i], call, limits) }
  0 <= at < count and fits(passes[at], call, limits) and every i in 0..count {
    if fits(passes[i], call, limits) {
      hertz_apart(passes[at], call) < hertz_apart(passes[i], call)
        or (hertz_apart(passes[at], call) == hertz_apart(passes[i], call) and at <= i)
    }
  }
}

spec fn chosen(passes: [List<Member>], count: Int, call: Member, limits: Limits) -> Int? {
  require count <= passes.size
  claim is_choice(result, passes, count, call, limits)

  if count <= 0 { return none }
  (before, last) = (chosen(passes, count - 1, call, limits), count - 1)
  if not fits(passes[last], call, limits) { return before }
  at = before else return last
  if hertz_apart(passes[last], call) < hertz_apart(passes[at], call) { last } else { at }
}

spec fn joined(passes: [List<Member>], call: Member, limits: Limits) -> [List<Member>] {
  at = chosen(passes, passes.size, call, limits) else return passes + [[call]]
  passes.with_item_at(at, passes[at] + [call])
}

// The definition of the passes that some calls make. It keeps all of them, and never looks at the
// clock.
pub spec fn grouped(calls: [Member], limits: Limits) -> [List<Member>] {
  call = calls.last() else return []
  joined(grouped(calls[..calls.size - 1], limits), call, limits)
}

// A call is in the passes as often as it's among the calls, so none is lost, doubled or made up.
pub proof fn calls_are_grouped_once(calls: [Member], limits: Limits, call: Member) {
  claim grouped(calls, limits).sum(pass => pass.count(each => each == call))
    == calls.count(each => each == call)

  if calls.last() is some(last) {
    calls_are_grouped_once(calls[..calls.size - 1], limits, call)
    call_is_joined_once(grouped(calls[..calls.size - 1], limits), last, limits, call)
  }
}

// No pass is empty or holds anything but these calls. None outlasts its length or bridges a longer
// silence than its gap, and they come in the order that they began.
pub proof fn passes_are_bounded(calls: [Member], limits: Limits) {
  require calls.is_empty() or is_pass(calls)

  spec passes = grouped(calls, limits)
  claim every pass in passes {
    is_pass(pass) and every call in pass { calls.has(call) }
  }

  claim every pass in passes {
    every i in 1..pass.size {
      pass[i].start <= pass[i - 1].start + limits.gap
        and pass[i].start <= pass[0].start + limits.length
    }
  }

  claim every j in 0..passes.size {
    every i in 0..j { passes[i][0].start <= passes[j][0].start }
  }

  if calls.size > 0 { passes_are_bounded(calls[..calls.size - 1], limits) }
}

// It has calls, and they're in order.
pub spec fn is_pass(pass: [Member]) -> Bool {
  pass.size > 0 and every j in 0..pass.size {
    every i in 0..j { pass[i].start <= pass[j].start }
  }
}

// A call that starts after this time can't join the pass.
fn Limits.last_chance(self, pass: [Member]) -> Int {
  require pass.size > 0

  min(pass[pass.size - 1].start + @gap, pass[0].start + @length)
}

// How far the call's frequency is from that of the pass's latest call, if it fits the pass.
fn distance(pass: [Member], call: Member, limits: Limits) -> Int? {
  require pass.size > 0
  claim result == if fits(pass, call, limits) { hertz_apart(pass, call) } else { none }
  claim never panics

  if call.start > limits.last_chance(pass) { return none }

  latest = pass[pass.size - 1].shape
  apart = (Int(call.shape.char_hz) - latest.char_hz).abs()
  is_alike = 10 * apart <= latest.char_hz or (latest.is_steep() and call.shape.is_steep())
  if is_alike { apart } else { none }
}

// Finds the nearest pass that the call fits, or the earliest of those.
fn nearest(passes: [List<Member>], call: Member, limits: Limits) -> Size? {
  proved require every pass in passes { pass.size > 0 }
  claim is_choice(result, passes, passes.size, call, limits)
  claim never panics

  var best: Size? = none, least = 0
  for i, pass in passes {
    // It has the definition's choice among the passes so far.
    invariant is_choice(best, passes, i, call, limits)
    invariant if best is some(at) { least == hertz_apart(passes[at], call) }

    apart = distance(pass, call, limits) else continue
    if best is none or apart < least {
      best = i
      least = apart
    }
  }

  best
}

pub type Grouper {
  pub readonly limits: Limits,
  // In the order that they began.
  pub readonly waiting: List<List<Member>> = [],
  // The calls that it has been given, and the passes that it has returned.
  pub readonly taken: ProofOnly<List<Member>> = proof_only([]),
  pub readonly given: ProofOnly<List<List<Member>>> = proof_only([]),
  // No more calls will start before this time.
  pub readonly horizon: ProofOnly<Int> = proof_only(0),
}
  claim @given + @waiting == grouped(@taken, @limits)
  claim every pass in @given { not is_in_time(pass, @horizon, @limits) }
  claim every pass in @waiting { is_pass(pass) and pass[pass.size - 1].start <= @horizon }
  claim every j in 0..@waiting.size {
    every i in 0..j { @waiting[i][0].start <= @waiting[j][0].start }
  }

// It keeps nothing back, unless a call is still in time for the first pass that it keeps. So
// however long a feed runs, it only holds the calls of one pass's length.
pub spec fn Grouper.is_up_to_date(self) -> Bool {
  (if @waiting.first() is some(first) { is_in_time(first, @horizon, @limits) })
    and every pass in @waiting {
      every call in pass { @horizon - @limits.length <= call.start <= @horizon }
    }
}

pub fn Grouper.new(limits: Limits) -> Grouper {
  claim result.limits == limits
    and result.taken == []
    and result.given == []
    and result.horizon == 0

  Grouper { limits }
}

// Takes the next call.
pub fn Grouper.add(edit self, call: Member) {
  proved require call.start >= @horizon
  claim @taken == old @taken + [call] and @horizon == call.start
  claim @given == old @given and @limits == old @limits
  claim never panics

  // The call is too late for the passes that were given up, so only those that wait matter.
  proof closed_passes_stay(@given, @waiting, call, @limits)
  @taken = proof_only(@taken + [call])
  @horizon = proof_only(call.start)
  if nearest(@waiting, call, @limits) is some(at) {
    @waiting[at].push(call)
  } else {
    @waiting.push([call])
  }
}

// Returns the passes that are complete and wait for no earlier one, given that no more calls will
// start before `horizon`.
pub fn Grouper.take_finished(edit self, horizon: Int) -> List<List<Member>> {
  proved require horizon >= @horizon
  claim @given == old @given + result and every pass in result { is_pass(pass) }
  claim @taken == old @taken and @limits == old @limits and @horizon == horizon
  claim @is_up_to_date()
  claim never panics

  @horizon = proof_only(horizon)
  count = @waiting.find_where(pass => @limits.last_chance(pass) >= horizon) else @waiting.size
  if count == 0 { return [] }

  @given = proof_only(@given + @waiting[..count])
  rest = @waiting.split_off(count)
  replace(edit @waiting, rest)
}
