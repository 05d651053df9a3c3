// Returns the dots of crossings that begin at sample 100, and are these lengths apart.
fn dots_of(cycles: [Int]) -> List<Dot> {
  var divider = Divider(48), at = 100, dots = List<Dot>()
  _ = divider.add(at)
  for cycle in cycles {
    at += cycle
    if divider.add(at) is some(dot) { dots.push(dot) }
  }

  dots
}

test "every eight cycles make a dot" {
  expect dots_of(List.filled(7, 8)) == []
  expect dots_of(List.filled_by(20, i => 8 + i % 2))
    == [Dot { start: 100, span: 68 }, Dot { start: 168, span: 68 }]
}

test "a missed crossing starts the dot again" {
  cycle = each(2, 3, 8, 24)
  expect dots_of([cycle, cycle, 2 * cycle] + List.filled(8, cycle))
    == [Dot { start: 100 + 4 * cycle, span: 8 * cycle }]
}

test "a sound below the lowest frequency makes no dots" {
  expect dots_of(List.filled(8, 48)) == [Dot { start: 100, span: 384 }]
  expect dots_of(List.filled(8, 49)) == []
}

test "a dot is the time between two crossings eight apart, and never starts before a horizon" (
  jitters: List<u8>,
) {
  var divider = Divider(7), at = 0, horizon = 0, times = List<Int>()
  for jitter in jitters {
    for _ in 0..1 + jitter / 16 {
      at += 2 + jitter % 8
      horizon = max(horizon, divider.horizon(at))
      times.push(at)
      if divider.add(at) is some(dot) {
        expect dot.start == times[times.size - 9] and dot.end() == at
        expect dot.start >= horizon
      }
    }
  }
}

test "a silence moves the horizon up to now" {
  var divider = Divider(48)
  for at in [100, 110, 120] { _ = divider.add(at) }
  expect divider.horizon(168) == 100
  expect divider.horizon(169) == 169
}
