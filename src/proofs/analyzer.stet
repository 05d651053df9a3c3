// Why each stage of the analysis is given what it needs.
part of analyzer

proof fn block_can_be_divided(before: Detector, after: Detector, times: [Int], divider: Divider) {
  require after.times() == before.times() + times
  require divider == dots.division_of(before.times(), divider.longest_span).divider
  claim divider.can_take(times)
  claim if divider.last_crossing is some(last) { last <= before.now }
}

// The last `size` samples repeat the one before them.
spec fn has_tail(heard: [i16], size: Int) -> Bool {
  size == 0
    or (0 < size < heard.size
      and every i in heard.size - size - 1..heard.size { heard[i] == heard[heard.size - 1] })
}
