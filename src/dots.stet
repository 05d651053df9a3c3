// Groups crossings into *dots*, the points of a zero-crossing view. A dot is eight cycles in a row
// of nearly one length, which noise seldom makes.
import ./frequency { Cycle, Span, cycles_per_dot }

// Times are counted in samples from the start of the recording.
pub data Dot { start: Size, span: Span }

pub fn Dot.end(self) -> Int { @start + @span }

// The cycles of a dot that isn't complete.
type Group { start: Size, cycles: Int, span: Int, shortest: Cycle, longest: Cycle }
  where 1 <= cycles < cycles_per_dot and 2 * cycles <= span <= 8_000 * cycles

pub type Divider {
  // A longer wait for the next crossing is a silence.
  longest_cycle: Cycle,
  pub readonly last_crossing: Size? = none,
  group: Group? = none,
}

pub fn Divider.new(longest_cycle: Cycle) -> Divider { Divider { longest_cycle } }

// Allows a quarter for the sweep, and one sample since crossings fall between samples. A missed
// crossing doubles a cycle, and never passes.
fn is_steady(shortest: Cycle, longest: Cycle) -> Bool { longest - shortest <= 1 + shortest / 4 }

// Takes the next crossing, and returns the dot that it completes.
pub fn Divider.add(edit self, at: Size) -> Dot? {
  require if @last_crossing is some(last) { last + 2 <= at }
  claim @last_crossing == at

  before = @group.take()
  previous = try replace(edit @last_crossing, at)
  cycle = at - previous
  if cycle > @longest_cycle { return none }

  if before is some(group) {
    shortest = min(group.shortest, cycle)
    longest = max(group.longest, cycle)
    if is_steady(shortest, longest) {
      span = group.span + cycle
      if group.cycles + 1 == cycles_per_dot { return Dot { start: group.start, span } }
      @group = Group { start: group.start, cycles: group.cycles + 1, span, shortest, longest }
      return none
    }
  }

  @group = Group { start: previous, cycles: 1, span: cycle, shortest: cycle, longest: cycle }
  none
}

// The earliest that a dot still to come can start, once every crossing before `now` is added.
pub fn Divider.horizon(self, now: Size) -> Size {
  last = @last_crossing else return now
  if now - last > @longest_cycle { now } else { @group?.start else last }
}
