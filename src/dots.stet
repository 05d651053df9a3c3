// Groups crossings into *dots*, the points of a zero-crossing view. A dot is eight cycles in a row
// of nearly one length, which noise seldom makes.
import masks
import ./crossings { Offset, times_of }
import ./frequency { Cycle, Span, cycles_per_dot, max_cycle }

part proofs/dots

// Times are counted in samples from the start of the recording.
pub data Dot { start: Size, span: Span }

pub fn Dot.end(self) -> Int { @start + @span }

// The cycles of a dot that isn't complete.
type Group { start: Size, cycles: Int, span: Int, shortest: Cycle, longest: Cycle }
  where 1 <= cycles < cycles_per_dot and 2 * cycles <= span <= max_cycle * cycles

pub type Divider {
  // Eight cycles that take longer are too low in frequency to make a dot.
  pub readonly longest_span: Span,
  pub readonly last_crossing: Size? = none,
  group: Group? = none,
}
  claim if @group is some(group) {
    @last_crossing is some(last) and last == group.start + group.span
  }

pub fn Divider.new(longest_span: Span) -> Divider { Divider { longest_span } }

// Allows a quarter for the sweep, and one sample since crossings fall between samples. A missed
// crossing doubles a cycle, and never passes.
fn is_steady(shortest: Cycle, longest: Cycle) -> Bool { longest - shortest <= 1 + shortest / 4 }

// No dot has a longer cycle, so a longer wait for the next crossing is a silence.
fn Divider.longest_cycle(self) -> Cycle {
  mean = @longest_span / cycles_per_dot
  mean + 1 + mean / 4
}

// Takes the next crossing, and returns the dot that it completes.
fn Divider.add(edit self, at: Size) -> Dot? {
  require if @last_crossing is some(last) { last + 2 <= at }
  claim @last_crossing == at
  claim never panics

  before = @group.take()
  previous = try replace(edit @last_crossing, at)
  cycle = at - previous
  if cycle > @longest_cycle() { return none }

  if before is some(group) {
    shortest = min(group.shortest, cycle)
    longest = max(group.longest, cycle)
    if is_steady(shortest, longest) {
      span = group.span + cycle
      if group.cycles + 1 == cycles_per_dot {
        return if span <= @longest_span { Dot { start: group.start, span } } else { none }
      }

      @group = Group { start: group.start, cycles: group.cycles + 1, span, shortest, longest }
      return none
    }
  }

  @group = Group { start: previous, cycles: 1, span: cycle, shortest: cycle, longest: cycle }
  none
}

// `add`, for claims to call.
fn Divider.step(self, at: Size) -> (Divider, Dot?) {
  require if @last_crossing is some(last) { last + 2 <= at }

  var next = self
  dot = next.add(at)
  (next, dot)
}

// Crossings come in order, and have a trough between them.
pub spec fn Divider.can_take(self, times: [Int]) -> Bool {
  (every time in times { 0 <= time <= 1 << 56 })
    and (every i in 1..times.size { times[i - 1] + 2 <= times[i] })
    and if @last_crossing is some(last) and times.size > 0 { last + 2 <= times[0] }
}

pub spec data Division { divider: Divider, dots: List<Dot> }

// What comes of adding the first `count` of these crossings one by one.
pub spec fn Divider.after(self, times: [Int], count: Int) -> Division {
  claim result.divider.longest_span == @longest_span
  claim if @can_take(times) and 0 < count <= times.size {
    result.divider.last_crossing is some(last) and last == times[count - 1]
  }

  claim 8 * result.dots.size + result.divider.grouped_cycles() <= max(count, 0) + @grouped_cycles()

  if count <= 0 { return Division { divider: self, dots: [] } }
  before = @after(times, count - 1)
  at = times.get(count - 1) else return before
  if not before.divider.can_take([at]) { return before }
  (divider, dot) = before.divider.step(at)
  Division { divider, dots: if dot is some(made) { before.dots + [made] } else { before.dots } }
}

// The definition of a recording's dots, from all of its crossings.
pub spec fn division_of(times: [Int], longest_span: Span) -> Division {
  Divider(longest_span).after(times, times.size)
}

// A crossing is at `start`, and the eighth after it is `span` samples later.
pub spec fn is_measured(times: [Int], start: Int, span: Int) -> Bool {
  any i in 0..times.size - 8 { times[i] == start and times[i + 8] == start + span }
}

// Every dot is the time between two of the crossings, and none is too low.
pub proof fn dots_are_measured(times: [Int], longest_span: Span, count: Int) {
  require Divider(longest_span).can_take(times), 0 <= count <= times.size
  claim every dot in Divider(longest_span).after(times, count).dots {
    is_measured(times, dot.start, dot.span) and dot.span <= longest_span
  }

  if count > 1 {
    dots_are_measured(times, longest_span, count - 1)
    takes_a_step(Divider(longest_span), times, count - 2)
  }
}

// The crossings have eight cycles or more between them, all of nearly one length.
pub spec fn is_tone(times: [Int]) -> Bool {
  times.size > cycles_per_dot and every i in 1..times.size {
    every j in 1..times.size {
      is_steady_pair(times[i] - times[i - 1], times[j] - times[j - 1])
    }
  }
}

// A steady tone isn't missed: it gives a dot for every eight cycles.
pub proof fn tones_make_dots(times: [Int], longest_span: Span, cycles: Int) {
  require Divider(longest_span).can_take(times), is_tone(times), 0 <= cycles < times.size
  require every i in 0..times.size - 8 { times[i + 8] - times[i] <= longest_span }

  spec division = Divider(longest_span).after(times, cycles + 1)
  claim division.dots.size == cycles / 8 and division.divider.grouped_cycles() == cycles % 8

  if cycles > 0 {
    tones_make_dots(times, longest_span, cycles - 1)
    tone_has_no_silence(Divider(longest_span), times)
    takes_a_step(Divider(longest_span), times, cycles - 1)
  }
}

// From the one crossing to the other, they're within a sample of being `beat` samples apart.
pub spec fn keep_beat(times: [Int], beat: Int, from: Int, to: Int) -> Bool {
  0 <= from and to < times.size and every i in from..=to {
    every j in from..=to { (times[j] - beat * j) - (times[i] - beat * i) <= 1 }
  }
}

// A tone whose cycle is whole samples isn't missed, though any of its crossings is a sample late.
pub proof fn late_crossings_make_dots(times: [Int], beat: Int, longest_span: Span, cycles: Int) {
  require Divider(longest_span).can_take(times), 0 <= cycles < times.size
  require keep_beat(times, beat, 0, times.size - 1), 2 <= beat, 8 * beat + 1 <= longest_span

  spec division = Divider(longest_span).after(times, cycles + 1)
  claim division.dots.size == cycles / 8 and division.divider.grouped_cycles() == cycles % 8

  if cycles > 0 {
    late_crossings_make_dots(times, beat, longest_span, cycles - 1)
    takes_a_step(Divider(longest_span), times, cycles - 1)
  }
}

// Takes a block's crossings one by one. Writes the dots that they complete to the start of `dots`,
// and returns how many there are. `now` is the time of offset 0.
fn plain_divide(edit divider: Divider, now: Size, offsets: [Offset], edit dots: [Dot]) -> Size {
  spec times = times_of(now, offsets)
  spec all = (old divider).after(times, times.size)
  proved require divider.can_take(times_of(now, offsets))
  claim divider == all.divider and result == all.dots.size and are_written(dots, old dots, all.dots)

  var count: Size = 0
  for i, offset in offsets {
    spec so_far = (old divider).after(times, i)

    invariant divider == so_far.divider and count == so_far.dots.size
    invariant are_written(dots, old dots, so_far.dots)

    dot = divider.add(now + offset) else continue
    dots[count] = dot
    count += 1
  }

  count
}

// Does what `plain_divide` does, but takes a dot at a time, and passes over noise.
pub simd fn divide(edit divider: Divider, now: Size, offsets: [Offset], edit dots: [Dot]) -> Size {
  spec times = times_of(now, offsets)
  spec all = (old divider).after(times, times.size)
  proved require divider.can_take(times_of(now, offsets))
  proved require divider.after(times_of(now, offsets), offsets.size).dots.size <= dots.size
  claim divider == all.divider and result == all.dots.size and dots[..result] == all.dots
  claim same as plain_divide
  claim never panics

  spec first = divider

  // A group that began in an earlier block has to end first.
  var count: Size = 0, added: Size = 0
  while divider.grouped_cycles() >= added {
    invariant added <= offsets.size and divider == first.after(times, added).divider
    invariant count == first.after(times, added).dots.size
    invariant are_written(dots, old dots, first.after(times, added).dots)
    decreases offsets.size - added

    if added == offsets.size { return count }
    added += 1
    proof dots_only_grow(first, times, added, times.size)
    dot = divider.add(now + offsets[added - 1]) else continue
    dots[count] = dot
    count += 1
  }

  // From here on, a group begins at the crossing `at`, and nothing before that matters.
  var at = added - 1 - divider.grouped_cycles()
  proof group_has_a_beginning(first, times, added - 1)
  prove are_rising(offsets) by {
    prove every i in 1..offsets.size { times[i - 1] + 2 <= times[i] }
  }

  while at + cycles_per_dot < offsets.size {
    invariant first.begins_group(times, at) and count == first.dots_at(times, at).size
    invariant are_written(dots, old dots, first.dots_at(times, at))
    decreases offsets.size - at

    ahead = offsets[at..at + cycles_per_dot + 1]
    cycles = steady_cycles(ahead, divider.longest_cycle())
    proof cycles_are_the_same(now, offsets, divider.longest_cycle(), at, cycles)
    if cycles == cycles_per_dot {
      span = Int(ahead[cycles_per_dot]) - ahead[0]
      proof eight_cycles_make_a_dot(first, times, at)
      proof dots_only_grow(first, times, at + cycles_per_dot + 1, times.size)
      if span <= divider.longest_span {
        dots[count] = Dot { start: now + ahead[0], span }
        count += 1
      }

      at += cycles_per_dot
    } else {
      proof unsteady_cycle_begins_a_group(first, times, at, cycles)
      from = at + max(cycles, 1)
      at = skip_noise(offsets, from)
      proof noise_can_be_skipped(first, now, offsets, from, at)
    }
  }

  // The rest are too few for a dot, until the next block.
  divider = Divider(divider.longest_span)
  prove divider.can_take(times[at..])
  for i, offset in offsets[at..] {
    invariant divider == Divider(first.longest_span).after(times[at..], i).divider

    _ = divider.add(now + offset)
  }

  proof if at + 1 < times.size { new_divider_catches_up(first, times, at, times.size - at) }
  count
}

fn Divider.grouped_cycles(self) -> Int { @group?.cycles else 0 }

// How many cycles a group would gather if it began at the first of these crossings.
inline fn steady_cycles(offsets: [Offset], longest_cycle: Cycle) -> Int {
  require offsets.size == cycles_per_dot + 1
  proved require are_rising(offsets)
  claim 0 <= result <= cycles_per_dot and begins_steadily(offsets, longest_cycle, result)
  claim result == cycles_per_dot or not begins_steadily(offsets, longest_cycle, result + 1)
  claim never panics

  // The offsets only rise, so this doesn't wrap.
  var cycles = [u16(0); cycles_per_dot]
  for k in 0..cycles_per_dot { cycles[k] = offsets[k + 1] -% offsets[k] }

  // In a call it's nearly always all of them, which one test can tell.
  var least = u16.max_value(), most: u16 = 0
  prove every k in 0..cycles_per_dot { cycles[k] == offsets[k + 1] - offsets[k] }
  for k in 0..cycles_per_dot {
    invariant every j in 0..k { least <= cycles[j] }
    invariant if k == 0 {
      least == u16.max_value()
    } else {
      any j in 0..k { least == cycles[j] }
    }

    least = min(least, cycles[k])
  }

  for k in 0..cycles_per_dot {
    invariant every j in 0..k { most >= cycles[j] }
    invariant if k == 0 {
      most == 0
    } else {
      any j in 0..k { most == cycles[j] }
    }

    most = max(most, cycles[k])
  }

  if most <= longest_cycle and is_steady(least, most) { return cycles_per_dot }

  var shortest = longest_cycle, longest = 2
  for i in 0..cycles_per_dot - 1 {
    invariant is_steady(shortest, longest) and every j in 0..i { shortest <= cycles[j] <= longest }
    invariant if i == 0 {
      shortest == longest_cycle
    } else {
      any j in 0..i { shortest == cycles[j] }
    }

    invariant if i == 0 {
      longest == 2
    } else {
      any j in 0..i { longest == cycles[j] }
    }

    cycle = Int(cycles[i])
    shortest = min(shortest, cycle)
    longest = max(longest, cycle)
    if cycle > longest_cycle or not is_steady(shortest, longest) { return i }
  }

  cycles_per_dot - 1
}

// Returns a crossing that begins a group, given that `from` does, with no dot between the two.
//
// Two cycles in a row that aren't steady together never share a group. So the second of them begins
// one, whatever came before, and a dot needs seven steady pairs in a row.
inline fn skip_noise(offsets: [Offset], from: Size) -> Size {
  proved require are_rising(offsets)
  claim result == from or (from < result and is_jump(offsets, result - 1))
  claim every at in from..result { is_noise(offsets, at) }
  claim never panics
  claim terminates

  last_batch = offsets.size - pair_batch
  if last_batch < 0 or from + 2 >= offsets.size { return from }

  var at = from
  loop {
    invariant from <= at < offsets.size - 2
      and every earlier in from..at { is_noise(offsets, earlier) }
    decreases offsets.size - at

    batch = min(at, last_batch)
    pairs = unsteady_pairs(offsets[batch..batch + pair_batch])
    ruled_out = any_of_seven(pairs, at - batch)
    proof noise_is_ruled_out(offsets, pairs, batch, at, ruled_out)

    // The last six bits haven't seen all seven of their pairs.
    skipped = masks.first_set_bit(~ruled_out)
    if skipped < 58 or batch == last_batch { return at + skipped }
    at += 58
  }
}

// Bit k is set if one of the seven from `from + k` on is.
inline fn any_of_seven(mask: u64, from: masks.Lane64) -> u64 {
  claim every k in 0..64 { has_bit(result, k) == has_one_of_seven(mask, from + k) }

  var spread = mask >> from
  spread |= spread >> 1
  spread |= spread >> 2
  spread |= spread >> 3
  spread
}

// The crossings that 64 pairs of cycles take.
const pair_batch = 66

// Bit k is set if the two cycles after crossing k aren't steady together. The offsets only rise, so
// nothing here wraps.
inline fn unsteady_pairs(offsets: [Offset]) -> u64 {
  require offsets.size == pair_batch
  proved require are_rising(offsets)
  claim every k in 0..64 { has_bit(result, k) == is_jump(offsets, k) }

  var excess = [u16(0); 64], allowed = [u16(0); 64]
  for k in 0..64 {
    first = offsets[k + 1] -% offsets[k]
    second = offsets[k + 2] -% offsets[k + 1]
    excess[k] = max(first, second) -% min(first, second)
    allowed[k] = 1 + min(first, second) / 4
  }

  masks.bitmask_x64(k => excess[k] > allowed[k])
}

// The earliest that a dot still to come can start, once every crossing before `now` is added.
pub fn Divider.horizon(self, now: Size) -> Size {
  last = @last_crossing else return now
  if now - last > @longest_cycle() { now } else { @group?.start else last }
}

// A dot that's still to come starts at one of these times, or after `now`. It's either the group
// that's being gathered, or one that begins with the latest cycle if that turns out to be unsteady.
pub data Starts { group: Size, cycle: Size, now: Size } where group <= cycle <= now

pub spec fn Starts.allow(self, time: Int) -> Bool {
  time == @group or time == @cycle or time >= @now
}

// True if a dot may have started already.
pub fn Starts.are_under_way(self) -> Bool { @group < @now }

// Every crossing before `now` has to have been added.
pub fn Divider.starts(self, now: Size) -> Starts {
  proved require if @last_crossing is some(last) { last <= now }

  group = @horizon(now)
  Starts { group, cycle: max(group, @last_crossing else now), now }
}

// The dots follow one another, and lie between the two times.
pub spec fn are_between(dots: [Dot], from: Int, to: Int) -> Bool {
  from <= to
    and (every dot in dots { from <= dot.start and dot.end() <= to })
    and every i in 1..dots.size { dots[i - 1].end() <= dots[i].start }
}

// The dots that are made from `now` until `later` lie between the horizons of those times.
pub proof fn horizon_is_kept(divider: Divider, times: [Int], count: Int, now: Size, later: Size) {
  require divider.can_take(times), 0 <= count <= times.size, now <= later
  require if divider.last_crossing is some(last) { last <= now }
  require every i in 0..count { now <= times[i] <= later }

  spec division = divider.after(times, count)
  claim are_between(division.dots, divider.horizon(now), division.divider.horizon(later))

  if count > 0 {
    horizon_is_kept(divider, times, count - 1, now, times[count - 1])
  }
}

// Those dots start where `starts` allowed, and so will any that are under way after them.
pub proof fn starts_are_kept(divider: Divider, times: [Int], count: Int, now: Size, later: Size) {
  require divider.can_take(times), 0 <= count <= times.size, now <= later
  require if divider.last_crossing is some(last) { last <= now }
  require every i in 0..count { now <= times[i] <= later }

  spec division = divider.after(times, count)
  claim if division.divider.last_crossing is some(last) { last <= later }
  claim every dot in division.dots {
    divider.starts(now).allow(dot.start) and now <= dot.end() <= later
  }

  claim divider.starts(now).allow(division.divider.starts(later).group)
  claim divider.starts(now).allow(division.divider.starts(later).cycle)

  if count > 0 {
    starts_are_kept(divider, times, count - 1, now, times[count - 1])
  }
}
