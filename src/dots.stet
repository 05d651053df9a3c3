// Groups crossings into *dots*, the points of a zero-crossing view. A dot is eight cycles in a row
// of nearly one length, which noise seldom makes.
//
// Where a tone's cycle is whole samples, a sample can fall on every crossing, and then hiss decides
// which crossings are a sample late. Cycles of 3 or 4 are too short for that to leave them alike,
// so they make a dot if they keep that *beat*. Such a dot *wavers*.
import ./crossings { Offset, times_of }
import ./frequency { Cycle, Span, cycles_per_dot, max_cycle }

part proofs/dots

// Times are counted in samples from the start of the recording.
pub data Dot { start: Size, span: Span, wavers: Bool = false }

pub fn Dot.end(self) -> Int { @start + @span }

// The least and the most that a group's crossings are behind a beat that begins with its first.
type Lag { least: i32 = 0, most: i32 = 0 }

fn Lag.with(self, lag: i32) -> Lag { Lag { least: min(@least, lag), most: max(@most, lag) } }

fn Lag.keeps_beat(self) -> Bool { Int(@most) - @least <= 1 }

// The cycles that may make a dot.
type Group {
  start: Size,
  cycles: Int,
  span: Int,
  shortest: Cycle,
  longest: Cycle,
  threes: Lag,
  fours: Lag,
} where 1 <= cycles <= cycles_per_dot and 2 * cycles <= span <= max_cycle * cycles

fn Group.of(start: Size, cycle: Cycle) -> Group {
  Group {
    start,
    cycles: 1,
    span: cycle,
    shortest: cycle,
    longest: cycle,
    threes: Lag {}.with(i32(cycle - 3)),
    fours: Lag {}.with(i32(cycle - 4)),
  }
}

fn Group.with(self, cycle: Cycle) -> Group {
  require @cycles < cycles_per_dot

  (cycles, span) = (@cycles + 1, @span + cycle)
  Group {
    start: @start,
    cycles,
    span,
    shortest: min(@shortest, cycle),
    longest: max(@longest, cycle),
    threes: @threes.with(i32(span - 3 * cycles)),
    fours: @fours.with(i32(span - 4 * cycles)),
  }
}

// Allows a quarter for the sweep, and one sample since crossings fall between samples.
fn Group.is_alike(self) -> Bool { @longest - @shortest <= 1 + @shortest / 4 }

fn Group.is_steady(self) -> Bool { @is_alike() or @threes.keeps_beat() or @fours.keeps_beat() }

pub type Divider {
  // Eight cycles that take longer are too low in frequency to make a dot.
  pub readonly longest_span: Span,
  pub readonly last_crossing: Size? = none,
  group: Group? = none,
}
  claim if @group is some(group) {
    group.cycles < cycles_per_dot
      and @last_crossing is some(last)
      and last == group.start + group.span
  }

pub fn Divider.new(longest_span: Span) -> Divider { Divider { longest_span } }

// No dot has a longer cycle, so a longer wait for the next crossing is a silence.
fn Divider.longest_cycle(self) -> Cycle {
  mean = @longest_span / cycles_per_dot
  mean + 1 + mean / 4
}

// Takes the next crossing, and returns the dot that it completes.
fn Divider.add(edit self, at: Size) -> Dot? {
  require if @last_crossing is some(last) { last + 2 <= at }
  claim @last_crossing == at
  claim never panics

  before = @group.take()
  previous = try replace(edit @last_crossing, at)
  cycle = at - previous
  if cycle > @longest_cycle() { return none }

  group = before.map(earlier => earlier.with(cycle))
  if group is some(grown) and grown.is_steady() {
    if grown.cycles < cycles_per_dot {
      @group = grown
    } else if grown.span <= @longest_span {
      return Dot { start: grown.start, span: grown.span, wavers: not grown.is_alike() }
    }
  } else {
    @group = Group.of(previous, cycle)
  }

  none
}

// `add`, for claims to call.
fn Divider.step(self, at: Size) -> (Divider, Dot?) {
  require if @last_crossing is some(last) { last + 2 <= at }

  var next = self
  dot = next.add(at)
  (next, dot)
}

// Crossings come in order, and have a trough between them.
pub spec fn Divider.can_take(self, times: [Int]) -> Bool {
  (every time in times { 0 <= time <= 1 << 56 })
    and (every i in 1..times.size { times[i - 1] + 2 <= times[i] })
    and if @last_crossing is some(last) and times.size > 0 { last + 2 <= times[0] }
}

pub spec data Division { divider: Divider, dots: List<Dot> }

// What comes of adding the first `count` of these crossings one by one.
pub spec fn Divider.after(self, times: [Int], count: Int) -> Division {
  claim result.divider.longest_span == @longest_span
  claim if @can_take(times) and 0 < count <= times.size {
    result.divider.last_crossing is some(last) and last == times[count - 1]
  }

  claim 8 * result.dots.size + result.divider.grouped_cycles() <= max(count, 0) + @grouped_cycles()

  if count <= 0 { return Division { divider: self, dots: [] } }
  before = @after(times, count - 1)
  at = times.get(count - 1) else return before
  if not before.divider.can_take([at]) { return before }
  (divider, dot) = before.divider.step(at)
  Division { divider, dots: if dot is some(made) { before.dots + [made] } else { before.dots } }
}

// The definition of a recording's dots, from all of its crossings.
pub spec fn division_of(times: [Int], longest_span: Span) -> Division {
  Divider(longest_span).after(times, times.size)
}

// A crossing is at `start`, and the eighth after it is `span` samples later.
pub spec fn is_measured(times: [Int], start: Int, span: Int) -> Bool {
  any i in 0..times.size - 8 { times[i] == start and times[i + 8] == start + span }
}

// Every dot is the time between two of the crossings, and none is too low.
pub proof fn dots_are_measured(times: [Int], longest_span: Span, count: Int) {
  require Divider(longest_span).can_take(times), 0 <= count <= times.size
  claim every dot in Divider(longest_span).after(times, count).dots {
    is_measured(times, dot.start, dot.span) and dot.span <= longest_span
  }

  if count > 1 {
    dots_are_measured(times, longest_span, count - 1)
    takes_a_step(Divider(longest_span), times, count - 2)
  }
}

// The crossings have eight cycles or more between them, all of nearly one length.
pub spec fn is_tone(times: [Int]) -> Bool {
  times.size > cycles_per_dot and every i in 1..times.size {
    every j in 1..times.size {
      is_steady_pair(times[i] - times[i - 1], times[j] - times[j - 1])
    }
  }
}

// A steady tone isn't missed: it gives a dot for every eight cycles.
pub proof fn tones_make_dots(times: [Int], longest_span: Span, cycles: Int) {
  require Divider(longest_span).can_take(times), is_tone(times), 0 <= cycles < times.size
  require every i in 0..times.size - 8 { times[i + 8] - times[i] <= longest_span }

  spec division = Divider(longest_span).after(times, cycles + 1)
  claim division.dots.size == cycles / 8 and division.divider.grouped_cycles() == cycles % 8

  if cycles > 0 {
    tones_make_dots(times, longest_span, cycles - 1)
    tone_has_no_silence(Divider(longest_span), times)
    takes_a_step(Divider(longest_span), times, cycles - 1)
  }
}

// From the one crossing to the other, they're within a sample of being `beat` samples apart.
pub spec fn keep_beat(times: [Int], beat: Int, from: Int, to: Int) -> Bool {
  0 <= from and to < times.size and every i in from..=to {
    every j in from..=to { (times[j] - beat * j) - (times[i] - beat * i) <= 1 }
  }
}

// A tone whose cycle is whole samples isn't missed, though any of its crossings is a sample late.
pub proof fn late_crossings_make_dots(times: [Int], beat: Int, longest_span: Span, cycles: Int) {
  require Divider(longest_span).can_take(times), 0 <= cycles < times.size
  require keep_beat(times, beat, 0, times.size - 1), 2 <= beat, 8 * beat + 1 <= longest_span

  spec division = Divider(longest_span).after(times, cycles + 1)
  claim division.dots.size == cycles / 8 and division.divider.grouped_cycles() == cycles % 8

  if cycles > 0 {
    late_crossings_make_dots(times, beat, longest_span, cycles - 1)
    beat_is_steady(Divider(longest_span), times, beat, (cycles - 1) / 8 * 8, cycles)
    takes_a_step(Divider(longest_span), times, cycles - 1)
  }
}

// Takes a block's crossings. Writes the dots that they complete to the start of `dots`, and returns
// how many there are. `now` is the time of offset 0.
pub fn divide(edit divider: Divider, now: Size, offsets: [Offset], edit dots: [Dot]) -> Size {
  spec times = times_of(now, offsets)
  spec all = (old divider).after(times, times.size)
  proved require divider.can_take(times_of(now, offsets))
  proved require divider.after(times_of(now, offsets), offsets.size).dots.size <= dots.size
  claim divider == all.divider and result == all.dots.size and dots[..result] == all.dots
  claim never panics

  var count: Size = 0
  for i, offset in offsets {
    spec so_far = (old divider).after(times, i)

    invariant divider == so_far.divider and count == so_far.dots.size
    invariant count <= dots.size and dots[..count] == so_far.dots

    proof dots_only_grow(old divider, times, i + 1, times.size)
    dot = divider.add(now + offset) else continue
    dots[count] = dot
    count += 1
  }

  count
}

spec fn Divider.grouped_cycles(self) -> Int { @group?.cycles else 0 }

// The earliest that a dot still to come can start, once every crossing before `now` is added.
pub fn Divider.horizon(self, now: Size) -> Size {
  last = @last_crossing else return now
  if now - last > @longest_cycle() { now } else { @group?.start else last }
}

// A dot that's still to come starts at one of these times, or after `now`. It's either the group
// that's being gathered, or one that begins with the latest cycle if that turns out to be unsteady.
pub data Starts { group: Size, cycle: Size, now: Size } where group <= cycle <= now

pub spec fn Starts.allow(self, time: Int) -> Bool {
  time == @group or time == @cycle or time >= @now
}

// True if a dot may have started already.
pub fn Starts.are_under_way(self) -> Bool { @group < @now }

// Every crossing before `now` has to have been added.
pub fn Divider.starts(self, now: Size) -> Starts {
  proved require if @last_crossing is some(last) { last <= now }

  group = @horizon(now)
  Starts { group, cycle: max(group, @last_crossing else now), now }
}

// The dots follow one another, and lie between the two times.
pub spec fn are_between(dots: [Dot], from: Int, to: Int) -> Bool {
  from <= to
    and (every dot in dots { from <= dot.start and dot.end() <= to })
    and every i in 1..dots.size { dots[i - 1].end() <= dots[i].start }
}

// The dots that are made from `now` until `later` lie between the horizons of those times.
pub proof fn horizon_is_kept(divider: Divider, times: [Int], count: Int, now: Size, later: Size) {
  require divider.can_take(times), 0 <= count <= times.size, now <= later
  require if divider.last_crossing is some(last) { last <= now }
  require every i in 0..count { now <= times[i] <= later }

  spec division = divider.after(times, count)
  claim are_between(division.dots, divider.horizon(now), division.divider.horizon(later))

  if count > 0 {
    horizon_is_kept(divider, times, count - 1, now, times[count - 1])
  }
}

// Those dots start where `starts` allowed, and so will any that are under way after them.
pub proof fn starts_are_kept(divider: Divider, times: [Int], count: Int, now: Size, later: Size) {
  require divider.can_take(times), 0 <= count <= times.size, now <= later
  require if divider.last_crossing is some(last) { last <= now }
  require every i in 0..count { now <= times[i] <= later }

  spec division = divider.after(times, count)
  claim if division.divider.last_crossing is some(last) { last <= later }
  claim every dot in division.dots {
    divider.starts(now).allow(dot.start) and now <= dot.end() <= later
  }

  claim divider.starts(now).allow(division.divider.starts(later).group)
  claim divider.starts(now).allow(division.divider.starts(later).cycle)

  if count > 0 {
    starts_are_kept(divider, times, count - 1, now, times[count - 1])
  }
}
