// What the dots are that the divider makes, and why blocks don't change them.
part of dots

// Whether the cycles between two crossings could share a group.
spec fn are_steady(times: [Int], longest_cycle: Int, from: Int, to: Int) -> Bool {
  0 <= from <= to < times.size
    and (every i in from..to { times[i + 1] - times[i] <= longest_cycle })
    and (are_alike(times, from, to)
      or keep_beat(times, 3, from, to)
      or keep_beat(times, 4, from, to))
}

spec fn are_alike(times: [Int], from: Int, to: Int) -> Bool {
  0 <= from and to < times.size and every i in from..to {
    every j in from..to {
      is_steady_pair(times[i + 1] - times[i], times[j + 1] - times[j])
    }
  }
}

spec fn is_steady_pair(a: Int, b: Int) -> Bool { b - a <= 1 + a / 4 and a - b <= 1 + b / 4 }

spec fn lag_at(times: [Int], beat: Int, from: Int, at: Int) -> Int {
  require 0 <= from <= at < times.size

  (times[at] - beat * at) - (times[from] - beat * from)
}

// It's the lag of the crossings from the one to the other.
spec fn Lag.is_of(self, times: [Int], beat: Int, from: Int, to: Int) -> Bool {
  0 <= from <= to < times.size
    and (every i in from..=to { @least <= lag_at(times, beat, from, i) <= @most })
    and (any i in from..=to { lag_at(times, beat, from, i) == @least })
    and (any i in from..=to { lag_at(times, beat, from, i) == @most })
}

// The group is the cycles that end at this crossing.
spec fn Group.ends_at(self, times: [Int], longest_cycle: Int, at: Int) -> Bool {
  from = at - @cycles
  0 <= from
    and at < times.size
    and @start == times[from]
    and @span == times[at] - times[from]
    and @longest <= longest_cycle
    and @threes.is_of(times, 3, from, at)
    and @fours.is_of(times, 4, from, at)
    and (every i in from..at { @shortest <= times[i + 1] - times[i] <= @longest })
    and (any i in from..at { times[i + 1] - times[i] == @shortest })
    and (any i in from..at { times[i + 1] - times[i] == @longest })
}

// How many cycles the divider has grouped once it has taken a crossing.
spec fn Divider.grouped_at(self, times: [Int], at: Int) -> Int {
  @after(times, at + 1).divider.grouped_cycles()
}

spec fn Divider.dots_at(self, times: [Int], at: Int) -> [Dot] { @after(times, at + 1).dots }

proof fn group_is_the_latest_cycles(divider: Divider, times: [Int], at: Int) {
  require divider.can_take(times), 0 <= at < times.size
  claim if divider.after(times, at + 1).divider.group is some(group) and group.cycles <= at {
    group.ends_at(times, divider.longest_cycle(), at) and group.is_steady()
  }

  if at > 0 { group_is_the_latest_cycles(divider, times, at - 1) }
}

// A group knows whether its cycles are steady.
proof fn group_is_judged(group: Group, times: [Int], longest_cycle: Int, at: Int) {
  require group.ends_at(times, longest_cycle, at)
  claim group.is_alike() == are_alike(times, at - group.cycles, at)
  claim group.threes.keeps_beat() == keep_beat(times, 3, at - group.cycles, at)
  claim group.fours.keeps_beat() == keep_beat(times, 4, at - group.cycles, at)
  claim group.is_steady() == are_steady(times, longest_cycle, at - group.cycles, at)
}

proof fn group_grows(group: Group, times: [Int], longest_cycle: Cycle, at: Int) {
  require group.ends_at(times, longest_cycle, at), group.cycles < cycles_per_dot
  require at + 1 < times.size, 2 <= times[at + 1] - times[at] <= longest_cycle
  claim group.with(times[at + 1] - times[at]).ends_at(times, longest_cycle, at + 1)
}

// What a crossing does to a group that began at one of these times.
proof fn takes_a_step(divider: Divider, times: [Int], at: Int) {
  require divider.can_take(times), 0 <= at < times.size - 1, divider.grouped_at(times, at) <= at

  spec cycles = divider.grouped_at(times, at)
  spec grows = are_steady(times, divider.longest_cycle(), at - cycles, at + 1)
  claim are_steady(times, divider.longest_cycle(), at - cycles, at)
  claim divider.grouped_at(times, at + 1)
    == if grows {
      (cycles + 1) % cycles_per_dot
    } else {
      Int(times[at + 1] - times[at] <= divider.longest_cycle())
    }

  claim if grows
      and cycles == cycles_per_dot - 1
      and times[at + 1] - times[at - cycles] <= divider.longest_span {
    divider.dots_at(times, at + 1).last() is some(dot)
      and dot.start == times[at - cycles]
      and dot.end() == times[at + 1]
      and divider.dots_at(times, at + 1) == divider.dots_at(times, at) + [dot]
  } else {
    divider.dots_at(times, at + 1) == divider.dots_at(times, at)
  }

  group_is_the_latest_cycles(divider, times, at)
  cycle = times[at + 1] - times[at]
  if divider.after(times, at + 1).divider.group is some(group) {
    group_is_judged(group, times, divider.longest_cycle(), at)
    if cycle <= divider.longest_cycle() {
      group_grows(group, times, divider.longest_cycle(), at)
      group_is_judged(group.with(cycle), times, divider.longest_cycle(), at + 1)
    }
  }
}

// Crossings that keep any beat are steady.
proof fn beat_is_steady(divider: Divider, times: [Int], beat: Int, from: Int, to: Int) {
  require divider.can_take(times), keep_beat(times, beat, 0, times.size - 1)
  require 2 <= beat, 8 * beat + 1 <= divider.longest_span, 0 <= from <= to < times.size
  claim are_steady(times, divider.longest_cycle(), from, to)
  claim times[to] - times[from] <= beat * (to - from) + 1

  prove every i in from..to { beat - 1 <= times[i + 1] - times[i] <= beat + 1 }

  // On the other beats, a sample either way leaves the cycles alike.
  prove if beat != 3 and beat != 4 { are_alike(times, from, to) }
}

// One of a dot's cycles is no longer than their mean, and the others are steady beside it.
proof fn tone_has_no_silence(divider: Divider, times: [Int]) {
  require is_tone(times), times[cycles_per_dot] - times[0] <= divider.longest_span
  claim are_steady(times, divider.longest_cycle(), 0, times.size - 1)

  prove any i in 1..=8 { times[i] - times[i - 1] <= divider.longest_span / 8 }
}

proof fn dots_only_grow(divider: Divider, times: [Int], count: Int, later: Int) {
  require count <= later
  claim divider.after(times, count).dots.size <= divider.after(times, later).dots.size
  decreases later - count

  if count < later { dots_only_grow(divider, times, count, later - 1) }
}

// Dividing a block's crossings carries on the division of those before it.
pub proof fn division_carries_on(times: [Int], later: [Int], longest_span: Span, count: Int) {
  require 0 <= count <= later.size

  spec before = division_of(times, longest_span)
  spec added = before.divider.after(later, count)
  spec whole = Divider(longest_span).after(times + later, times.size + count)
  claim whole.divider == added.divider and whole.dots == before.dots + added.dots

  if count > 0 { division_carries_on(times, later, longest_span, count - 1) }
}
