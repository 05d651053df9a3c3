// Why `divide` makes the dots that `plain_divide` does, and what those dots are.
part of dots

// Whether the cycles between two crossings could share a group.
spec fn are_steady(times: [Int], longest_cycle: Int, from: Int, to: Int) -> Bool {
  0 <= from <= to < times.size
    and (every i in from..to { times[i + 1] - times[i] <= longest_cycle })
    and every i in from..to {
      every j in from..to {
        is_steady_pair(times[i + 1] - times[i], times[j + 1] - times[j])
      }
    }
}

spec fn is_steady_pair(a: Int, b: Int) -> Bool { b - a <= 1 + a / 4 and a - b <= 1 + b / 4 }

// The group is the cycles that end at this crossing.
spec fn Group.ends_at(self, times: [Int], longest_cycle: Int, at: Int) -> Bool {
  from = at - @cycles
  0 <= from
    and at < times.size
    and @start == times[from]
    and @span == times[at] - times[from]
    and @longest <= longest_cycle
    and is_steady(@shortest, @longest)
    and (every i in from..at { @shortest <= times[i + 1] - times[i] <= @longest })
    and (any i in from..at { times[i + 1] - times[i] == @shortest })
    and (any i in from..at { times[i + 1] - times[i] == @longest })
}

// How many cycles the plain divider has grouped once it has taken a crossing.
spec fn Divider.grouped_at(self, times: [Int], at: Int) -> Int {
  @after(times, at + 1).divider.grouped_cycles()
}

spec fn Divider.dots_at(self, times: [Int], at: Int) -> [Dot] { @after(times, at + 1).dots }

proof fn group_is_the_latest_cycles(divider: Divider, times: [Int], at: Int) {
  require divider.can_take(times), 0 <= at < times.size
  claim if divider.after(times, at + 1).divider.group is some(group) and group.cycles <= at {
    group.ends_at(times, divider.longest_cycle(), at)
  }

  if at > 0 { group_is_the_latest_cycles(divider, times, at - 1) }
}

// What a crossing does to a group that began at one of these times.
proof fn takes_a_step(divider: Divider, times: [Int], at: Int) {
  require divider.can_take(times), 0 <= at < times.size - 1, divider.grouped_at(times, at) <= at

  spec cycles = divider.grouped_at(times, at)
  spec grows = are_steady(times, divider.longest_cycle(), at - cycles, at + 1)
  claim are_steady(times, divider.longest_cycle(), at - cycles, at)
  claim divider.grouped_at(times, at + 1)
    == if grows {
      (cycles + 1) % cycles_per_dot
    } else {
      Int(times[at + 1] - times[at] <= divider.longest_cycle())
    }

  claim if grows
      and cycles == cycles_per_dot - 1
      and times[at + 1] - times[at - cycles] <= divider.longest_span {
    divider.dots_at(times, at + 1).last() is some(dot)
      and dot.start == times[at - cycles]
      and dot.end() == times[at + 1]
      and divider.dots_at(times, at + 1) == divider.dots_at(times, at) + [dot]
  } else {
    divider.dots_at(times, at + 1) == divider.dots_at(times, at)
  }

  group_is_the_latest_cycles(divider, times, at)
}

// No group reaches across this crossing, so a new divider could start there.
spec fn Divider.begins_group(self, times: [Int], at: Int) -> Bool {
  0 <= at < times.size
    and (@grouped_at(times, at) == 0
      or at + 1 < times.size
        and (@grouped_at(times, at + 1) == 1 or times[at + 1] - times[at] > @longest_cycle()))
}

proof fn takes_a_first_step(divider: Divider, times: [Int], at: Int) {
  require divider.can_take(times), divider.begins_group(times, at), at + 1 < times.size
  claim divider.grouped_at(times, at + 1)
    == Int(times[at + 1] - times[at] <= divider.longest_cycle())
  claim divider.dots_at(times, at + 1) == divider.dots_at(times, at)
}

proof fn group_has_a_beginning(divider: Divider, times: [Int], at: Int) {
  require divider.can_take(times), 0 <= at < times.size, divider.grouped_at(times, at) <= at

  spec from = at - divider.grouped_at(times, at)
  claim divider.begins_group(times, from)
  claim divider.dots_at(times, from) == divider.dots_at(times, at)

  if divider.grouped_at(times, at) > 1 { group_has_a_beginning(divider, times, at - 1) }
}

proof fn steady_cycles_are_grouped(divider: Divider, times: [Int], from: Int, to: Int) {
  require divider.can_take(times), divider.begins_group(times, from)
  require from < to < from + cycles_per_dot, are_steady(times, divider.longest_cycle(), from, to)
  claim divider.grouped_at(times, to) == to - from
  claim divider.dots_at(times, to) == divider.dots_at(times, from)

  if to > from + 1 {
    steady_cycles_are_grouped(divider, times, from, to - 1)
    takes_a_step(divider, times, to - 1)
  }
}

proof fn eight_cycles_make_a_dot(divider: Divider, times: [Int], from: Int) {
  require divider.can_take(times), divider.begins_group(times, from)
  require are_steady(times, divider.longest_cycle(), from, from + cycles_per_dot)

  spec span = times[from + cycles_per_dot] - times[from]
  claim divider.begins_group(times, from + cycles_per_dot)
  claim span >= 2 * cycles_per_dot
  claim divider.dots_at(times, from + cycles_per_dot)
    == divider.dots_at(times, from)
      + if span <= divider.longest_span { [Dot { start: times[from], span }] } else { [] }

  steady_cycles_are_grouped(divider, times, from, from + cycles_per_dot - 1)
  takes_a_step(divider, times, from + cycles_per_dot - 1)
}

proof fn unsteady_cycle_begins_a_group(divider: Divider, times: [Int], from: Int, cycles: Int) {
  require divider.can_take(times), divider.begins_group(times, from)
  require 0 <= cycles < cycles_per_dot, from + cycles_per_dot < times.size
  require are_steady(times, divider.longest_cycle(), from, from + cycles)
  require not are_steady(times, divider.longest_cycle(), from, from + cycles + 1)
  claim divider.begins_group(times, from + max(cycles, 1))
  claim divider.dots_at(times, from + max(cycles, 1)) == divider.dots_at(times, from)

  if cycles > 0 {
    steady_cycles_are_grouped(divider, times, from, from + cycles)
    takes_a_step(divider, times, from + cycles)
  }
}

// One of a dot's cycles is no longer than their mean, and the others are steady beside it.
proof fn tone_has_no_silence(divider: Divider, times: [Int]) {
  require is_tone(times), times[cycles_per_dot] - times[0] <= divider.longest_span
  claim are_steady(times, divider.longest_cycle(), 0, times.size - 1)

  prove any i in 1..=8 { times[i] - times[i - 1] <= divider.longest_span / 8 }
}

// The first `cycles` could share a group.
spec fn begins_steadily(offsets: [Offset], longest_cycle: Int, cycles: Int) -> Bool {
  0 <= cycles < offsets.size
    and (every i in 0..cycles { offsets[i + 1] - offsets[i] <= longest_cycle })
    and every i in 0..cycles {
      every j in 0..cycles {
        is_steady_pair(offsets[i + 1] - offsets[i], offsets[j + 1] - offsets[j])
      }
    }
}

proof fn cycles_are_the_same(
  now: Int,
  offsets: [Offset],
  longest_cycle: Int,
  at: Int,
  cycles: Int,
) {
  require 0 <= at < offsets.size - cycles_per_dot, 0 <= cycles <= cycles_per_dot

  spec ahead = offsets[at..at + cycles_per_dot + 1]
  claim every count in cycles..=min(cycles + 1, cycles_per_dot) {
    begins_steadily(ahead, longest_cycle, count)
      == are_steady(times_of(now, offsets), longest_cycle, at, at + count)
  }
}

// The two cycles after this crossing aren't steady together.
spec fn is_jump(offsets: [Offset], at: Int) -> Bool {
  0 <= at < offsets.size - 2
    and not is_steady_pair(offsets[at + 1] - offsets[at], offsets[at + 2] - offsets[at + 1])
}

// A jump stops a dot from starting at this crossing.
spec fn is_noise(offsets: [Offset], at: Int) -> Bool {
  any jump in at..at + cycles_per_dot - 1 { is_jump(offsets, jump) }
}

spec fn are_rising(offsets: [Offset]) -> Bool {
  every i in 1..offsets.size { offsets[i - 1] + 2 <= offsets[i] }
}

spec fn has_one_of_seven(mask: u64, from: Int) -> Bool {
  has_bit(mask, from)
    or has_bit(mask, from + 1)
    or has_bit(mask, from + 2)
    or has_bit(mask, from + 3)
    or has_bit(mask, from + 4)
    or has_bit(mask, from + 5)
    or has_bit(mask, from + 6)
}

proof fn noise_is_ruled_out(offsets: [Offset], pairs: u64, batch: Int, at: Int, ruled_out: u64) {
  require 0 <= batch <= at, every k in 0..64 { has_bit(pairs, k) == is_jump(offsets, batch + k) }
  require every k in 0..64 {
    has_bit(ruled_out, k) == has_one_of_seven(pairs, at - batch + k)
  }

  claim every noise in at..at + 64 {
    if has_bit(ruled_out, noise - at) { is_noise(offsets, noise) }
  }

  claim every k in 0..64 {
    if has_bit(ruled_out, k) and not has_bit(ruled_out, k + 1) { is_jump(offsets, at + k) }
  }

  claim if is_noise(offsets, at - 1)
      and not has_bit(ruled_out, 0)
      and (at == batch or batch + pair_batch == offsets.size) {
    is_jump(offsets, at - 1)
  }
}

proof fn noise_makes_no_dots(divider: Divider, now: Int, offsets: [Offset], from: Int, to: Int) {
  spec times = times_of(now, offsets)

  require divider.can_take(times_of(now, offsets)),
    divider.begins_group(times_of(now, offsets), from)
  require from < to < offsets.size, every at in from..to - 1 { is_noise(offsets, at) }

  claim divider.grouped_at(times, to) <= to - from
  claim divider.dots_at(times, to) == divider.dots_at(times, from)

  if to > from + 1 {
    noise_makes_no_dots(divider, now, offsets, from, to - 1)
    takes_a_step(divider, times, to - 1)
    prove if to - cycles_per_dot >= from {
      not are_steady(times, divider.longest_cycle(), to - cycles_per_dot, to)
    } by {
      prove is_noise(offsets, to - cycles_per_dot)
    }
  }
}

proof fn noise_can_be_skipped(divider: Divider, now: Int, offsets: [Offset], from: Int, to: Int) {
  spec times = times_of(now, offsets)

  require divider.can_take(times_of(now, offsets)),
    divider.begins_group(times_of(now, offsets), from)
  require to == from or (from < to and is_jump(offsets, to - 1))
  require every at in from..to { is_noise(offsets, at) }

  claim divider.begins_group(times, to)
  claim divider.dots_at(times, to) == divider.dots_at(times, from)

  if from < to {
    noise_makes_no_dots(divider, now, offsets, from, to)
    takes_a_step(divider, times, to)
  }
}

// A new divider that starts where a group begins has caught up by the next crossing, and it needs
// eight more for a dot.
proof fn new_divider_catches_up(divider: Divider, times: [Int], from: Int, count: Int) {
  require divider.can_take(times), divider.begins_group(times, from)
  require 2 <= count <= cycles_per_dot, from + count <= times.size

  spec fresh = Divider(divider.longest_span).after(times[from..], count).divider
  claim fresh == divider.after(times, from + count).divider and fresh.grouped_cycles() < count
  claim divider.after(times, from + count).dots == divider.dots_at(times, from)

  if count == 2 {
    takes_a_first_step(divider, times, from)
    prove Divider(divider.longest_span).after(times[from..], 1).divider.group is none
  } else {
    new_divider_catches_up(divider, times, from, count - 1)
  }
}

proof fn dots_only_grow(divider: Divider, times: [Int], count: Int, later: Int) {
  require count <= later
  claim divider.after(times, count).dots.size <= divider.after(times, later).dots.size
  decreases later - count

  if count < later { dots_only_grow(divider, times, count, later - 1) }
}

// `dots` is what it was at first, but for the dots that have been made.
spec fn are_written(dots: [Dot], at_first: [Dot], made: [Dot]) -> Bool {
  made.size <= dots.size == at_first.size and every i in 0..dots.size {
    dots[i] == if i < made.size { made[i] } else { at_first[i] }
  }
}

// Dividing a block's crossings carries on the division of those before it.
pub proof fn division_carries_on(times: [Int], later: [Int], longest_span: Span, count: Int) {
  require 0 <= count <= later.size

  spec before = division_of(times, longest_span)
  spec added = before.divider.after(later, count)
  spec whole = Divider(longest_span).after(times + later, times.size + count)
  claim whole.divider == added.divider and whole.dots == before.dots + added.dots

  if count > 0 { division_carries_on(times, later, longest_span, count - 1) }
}
