const limits = Limits { gap: 100, length: 250 }

fn flat(start: Int, hertz: Int) -> Member {
  shape = Shape { max_hz: 200_000, min_hz: u32(hertz), char_hz: u32(hertz), flat_micros: 1_000 }
  Member { start, end: start + 1, shape }
}

fn steep(start: Int, hertz: Int) -> Member {
  call = flat(start, hertz)
  Member { ..call, shape: Shape { ..call.shape, flat_micros: 999 } }
}

// It asks for finished passes as often as it can.
fn passes_of(calls: [Member]) -> List<List<Member>> {
  var grouper = Grouper(limits), passes = List<List<Member>>()
  for call in calls {
    passes.append(grouper.take_finished(call.start))
    grouper.add(call)
  }

  passes + grouper.take_finished(Int.max_value())
}

fn starts_of(calls: [Member]) -> List<List<Int>> {
  passes_of(calls).map(pass => pass.map(call => Int(call.start)))
}

test "a call joins within the gap of the latest call, and the length of the first" {
  expect starts_of([0, 100, 201].map(at => flat(at, 40_000))) == [[0, 100], [201]]
  expect starts_of([0, 100, 200, 250, 251].map(at => flat(at, 40_000)))
    == [[0, 100, 200, 250], [251]]
}

test "a call joins within a tenth of the latest call's frequency" {
  expect starts_of([flat(0, 40_000), flat(1, each(36_000, 44_000))]) == [[0, 1]]
  expect starts_of([flat(0, 40_000), flat(1, each(35_999, 44_001))]) == [[0], [1]]
  expect starts_of([flat(0, 40_000), flat(1, 44_000), flat(2, 48_400)]) == [[0, 1, 2]]
}

test "steep calls go together at any frequency, but with a flat one only if it's near" {
  expect starts_of([steep(0, 20_000), flat(1, 60_000), steep(2, 90_000), steep(3, 61_000)])
    == [[0, 2], [1, 3]]
}

test "a call joins the nearest pass, or on a tie the one that began first" {
  two = [flat(0, 46_000), flat(1, 40_000), flat(2, 46_000), flat(3, 40_000)]
  expect starts_of(two + [flat(4, 42_999)]) == [[0, 2], [1, 3, 4]]
  expect starts_of(two + [flat(4, 43_000)]) == [[0, 2, 4], [1, 3]]
}

test "a pass is given up once no call could join it or an earlier pass" {
  var grouper = Grouper(limits)
  for call in [flat(0, 40_000), flat(10, 20_000), flat(90, 40_000), flat(150, 80_000)] {
    grouper.add(call)
  }

  expect grouper.take_finished(190) == []
  expect grouper.take_finished(191).map(pass => pass[0].start) == [0, 10]
  expect grouper.take_finished(250) == []
  expect grouper.take_finished(251) == [[flat(150, 80_000)]]
}

test "a time is cut down to whole samples" {
  expect Limits(Timing { gap_micros: 1_000, length_micros: 0 }, 44_100)
    == Limits { gap: 44, length: 0 }
  expect Limits(Timing { gap_micros: 60_000_000, length_micros: 60_000_000 }, 8_000_000)
    == Limits { gap: 480_000_000, length: 480_000_000 }
}

test "every call is in just one pass, and the passes are in order" (drawn: List<(u8, u8, Bool)>) {
  var calls = List<Member>(), at = 0
  for (gap, pitch, is_steep) in drawn {
    at += 1 + gap % 110
    hertz = 36_000 + 2_000 * Int(pitch % 8)
    calls.push(if is_steep { steep(at, hertz) } else { flat(at, hertz) })
  }

  passes = passes_of(calls)
  expect passes.join([]).sorted_by(call => call.start) == calls
  expect passes.map(pass => pass[0].start).is_sorted()

  // Asking only at the end changes nothing.
  var grouper = Grouper(limits)
  for call in calls { grouper.add(call) }
  expect grouper.take_finished(Int.max_value()) == passes
}
