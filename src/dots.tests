import random

fn dots_in_block(edit divider: Divider, now: Size, times: [Int]) -> List<Dot> {
  var dots = List.filled(times.size / 8 + 1, Dot { start: 0, span: 16 })
  count = divide(edit divider, now, times.map(time => u16(time - now)), edit dots)
  dots[..count]
}

// Returns the dots of crossings that begin at sample 100, and are these lengths apart.
fn dots_of(cycles: [Int]) -> List<Dot> {
  var divider = Divider(384)
  dots_in_block(edit divider, 100, List.filled_by(cycles.size + 1, i => 100 + cycles[..i].sum()))
}

test "every eight cycles make a dot" {
  expect dots_of(List.filled(7, 8)) == []
  expect dots_of(List.filled_by(20, i => 8 + i % 2))
    == [Dot { start: 100, span: 68 }, Dot { start: 168, span: 68 }]
}

test "a lone dot is found wherever it lies in noise" {
  noise = List.filled_by(140, i => if i % 2 == 0 { 2 } else { 5 })
  at = each(0..=noise.size)
  expect dots_of(noise[..at] + List.filled(8, 12) + noise[at..])
    == [Dot { start: 100 + noise[..at].sum(), span: 96 }]
}

test "a missed crossing starts the dot again" {
  // Cycles of 4 and 2 keep a beat of 3, so there it starts again a cycle later.
  (cycle, later) = each((2, 1), (3, 0), (8, 0), (24, 0))
  expect dots_of([cycle, cycle, 2 * cycle] + List.filled(8 + later, cycle))
    == [Dot { start: 100 + (4 + later) * cycle, span: 8 * cycle }]
}

test "short cycles make a dot that wavers if they keep a beat, and none if they drift off it" {
  beat = each(3, 4)
  expect dots_of([0, 1, -1, 1, 0, 0, -1, 1].map(late => beat + late))
    == [Dot { start: 100, span: 8 * beat + 1, wavers: true }]
  expect dots_of([0, 1, -1, 1, 0, 1, -1, -1].map(late => beat + late)) == []
}

test "a sound below the lowest frequency makes no dots" {
  expect dots_of(List.filled(8, 48)) == [Dot { start: 100, span: 384 }]
  expect dots_of(List.filled(8, 49)) == []

  // It's all eight that count, and not each cycle.
  expect dots_of(List.filled_by(8, i => 47 + i % 2 * 2)) == [Dot { start: 100, span: 384 }]
  expect dots_of(List.filled(7, 48) + [49]) == []
}

test "a dot is the time between two crossings eight apart, and never starts before a horizon" (
  jitters: List<u8>,
) {
  var divider = Divider(56), at = 0, horizon = 0, times = List<Int>()
  for jitter in jitters {
    for _ in 0..1 + jitter / 16 {
      at += 2 + jitter % 8
      horizon = max(horizon, divider.horizon(at))
      times.push(at)
      if divider.add(at) is some(dot) {
        expect dot.start == times[times.size - 9] and dot.end() == at
        expect dot.start >= horizon
      }
    }
  }
}

test "a silence moves the horizon up to now" {
  var divider = Divider(384)
  for at in [100, 110, 120] { _ = divider.add(at) }
  expect divider.horizon(181) == 100
  expect divider.horizon(182) == 182
}

// The crossings of steady tones, unsteady ones and noise in turn. Some are too low to make dots.
fn any_crossings(edit rng: random.Rng, size: Size) -> List<Int> {
  var times = List<Int>(), at = 0
  while times.size < size {
    shortest = 2 + rng.below(if rng.below(4) == 0 { 64 } else { 8 })
    most_alike = 1 + shortest / 4
    spread = [0, 1, most_alike, most_alike + 1, 11][rng.below(5)]
    for _ in 0..1 + rng.below(if spread > most_alike { 150 } else { 20 }) {
      at += shortest + rng.below(spread + 1)
      times.push(at)
    }
  }

  times
}

test "a block's crossings make the dots that they do one by one" (seed: u32) {
  var rng = random.new(Int(seed)), by_blocks = Divider(384), singly = Divider(384)
  block_size = 1 + rng.below(crossings.max_block >> rng.below(12))
  for times in any_crossings(edit rng, 800).chunks_by(time => time / block_size) {
    expect dots_in_block(edit by_blocks, times[0].round_down(block_size), times)
      == times.filter_map(time => singly.add(time))
    expect by_blocks == singly
  }
}
