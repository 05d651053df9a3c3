// Groups crossings into *dots*, the points of a zero-crossing view. A dot is eight cycles in a row
// of nearly one length, which noise seldom makes.
import masks
import ./crossings { Offset }
import ./frequency { Cycle, Span, cycles_per_dot }

// Times are counted in samples from the start of the recording.
pub data Dot { start: Size, span: Span }

pub fn Dot.end(self) -> Int { @start + @span }

// The cycles of a dot that isn't complete.
type Group { start: Size, cycles: Int, span: Int, shortest: Cycle, longest: Cycle }
  where 1 <= cycles < cycles_per_dot and 2 * cycles <= span <= 8_000 * cycles

pub type Divider {
  // A longer wait for the next crossing is a silence.
  longest_cycle: Cycle,
  pub readonly last_crossing: Size? = none,
  group: Group? = none,
}

pub fn Divider.new(longest_cycle: Cycle) -> Divider { Divider { longest_cycle } }

// Allows a quarter for the sweep, and one sample since crossings fall between samples. A missed
// crossing doubles a cycle, and never passes.
fn is_steady(shortest: Cycle, longest: Cycle) -> Bool { longest - shortest <= 1 + shortest / 4 }

// Takes the next crossing, and returns the dot that it completes.
fn Divider.add(edit self, at: Size) -> Dot? {
  require if @last_crossing is some(last) { last + 2 <= at }
  claim @last_crossing == at

  before = @group.take()
  previous = try replace(edit @last_crossing, at)
  cycle = at - previous
  if cycle > @longest_cycle { return none }

  if before is some(group) {
    shortest = min(group.shortest, cycle)
    longest = max(group.longest, cycle)
    if is_steady(shortest, longest) {
      span = group.span + cycle
      if group.cycles + 1 == cycles_per_dot { return Dot { start: group.start, span } }
      @group = Group { start: group.start, cycles: group.cycles + 1, span, shortest, longest }
      return none
    }
  }

  @group = Group { start: previous, cycles: 1, span: cycle, shortest: cycle, longest: cycle }
  none
}

// Takes a block's crossings one by one. Writes the dots that they complete to the start of `dots`,
// and returns how many there are. `now` is the time of offset 0.
fn plain_divide(edit divider: Divider, now: Size, offsets: [Offset], edit dots: [Dot]) -> Size {
  var count: Size = 0
  for offset in offsets {
    dot = divider.add(now + offset) else continue
    dots[count] = dot
    count += 1
  }

  count
}

// Does what `plain_divide` does, but takes a dot at a time, and passes over noise.
pub simd fn divide(edit divider: Divider, now: Size, offsets: [Offset], edit dots: [Dot]) -> Size {
  tested claim same as plain_divide

  // A group that began in an earlier block has to end first.
  var count: Size = 0, added: Size = 0
  while divider.grouped_cycles() >= added {
    if added == offsets.size { return count }
    added += 1
    dot = divider.add(now + offsets[added - 1]) else continue
    dots[count] = dot
    count += 1
  }

  // From here on, a group begins at the crossing `at`, and nothing before that matters.
  var at = added - 1 - divider.grouped_cycles()
  while at + cycles_per_dot < offsets.size {
    ahead = offsets[at..at + cycles_per_dot + 1]
    cycles = steady_cycles(ahead, divider.longest_cycle)
    if cycles == cycles_per_dot {
      dots[count] = Dot { start: now + ahead[0], span: Int(ahead[cycles_per_dot]) - ahead[0] }
      count += 1
      at += cycles_per_dot
    } else {
      at = skip_noise(offsets, at + max(cycles, 1))
    }
  }

  // The rest are too few for a dot, until the next block.
  divider = Divider(divider.longest_cycle)
  for offset in offsets[at..] { _ = divider.add(now + offset) }
  count
}

fn Divider.grouped_cycles(self) -> Int { @group?.cycles else 0 }

// How many cycles a group would gather if it began at the first of these crossings.
inline fn steady_cycles(offsets: [Offset], longest_cycle: Cycle) -> Int {
  require offsets.size == cycles_per_dot + 1

  // The offsets only rise, so this doesn't wrap.
  var cycles = [u16(0); cycles_per_dot]
  for k in 0..cycles_per_dot { cycles[k] = offsets[k + 1] -% offsets[k] }

  // In a call it's nearly always all of them, which one test can tell.
  var least = u16.max_value(), most: u16 = 0
  for k in 0..cycles_per_dot { least = min(least, cycles[k]) }
  for k in 0..cycles_per_dot { most = max(most, cycles[k]) }
  if most <= longest_cycle and is_steady(least, most) { return cycles_per_dot }

  var shortest = longest_cycle, longest = 2
  for i in 0..cycles_per_dot - 1 {
    cycle = Int(cycles[i])
    shortest = min(shortest, cycle)
    longest = max(longest, cycle)
    if cycle > longest_cycle or not is_steady(shortest, longest) { return i }
  }

  cycles_per_dot - 1
}

// Returns a crossing that begins a group, given that `from` does, with no dot between the two.
//
// Two cycles in a row that aren't steady together never share a group. So the second of them begins
// one, whatever came before, and a dot needs seven steady pairs in a row.
inline fn skip_noise(offsets: [Offset], from: Size) -> Size {
  last_batch = offsets.size - pair_batch
  if last_batch < 0 or from + 2 >= offsets.size { return from }

  var at = from
  loop {
    batch = min(at, last_batch)
    var ruled_out = unsteady_pairs(offsets[batch..batch + pair_batch]) >> (at - batch)
    ruled_out |= ruled_out >> 1
    ruled_out |= ruled_out >> 2
    ruled_out |= ruled_out >> 3

    // The last six bits haven't seen all seven of their pairs.
    skipped = masks.first_set_bit(~ruled_out)
    if skipped < 58 or batch == last_batch { return at + skipped }
    at += 58
  }
}

// The crossings that 64 pairs of cycles take.
const pair_batch = 66

// Bit k is set if the two cycles after crossing k aren't steady together. The offsets only rise, so
// nothing here wraps.
inline fn unsteady_pairs(offsets: [Offset]) -> u64 {
  require offsets.size == pair_batch

  var excess = [u16(0); 64], allowed = [u16(0); 64]
  for k in 0..64 {
    first = offsets[k + 1] -% offsets[k]
    second = offsets[k + 2] -% offsets[k + 1]
    excess[k] = max(first, second) -% min(first, second)
    allowed[k] = 1 + min(first, second) / 4
  }

  masks.bitmask_x64(k => excess[k] > allowed[k])
}

// The earliest that a dot still to come can start, once every crossing before `now` is added.
pub fn Divider.horizon(self, now: Size) -> Size {
  last = @last_crossing else return now
  if now - last > @longest_cycle { now } else { @group?.start else last }
}
