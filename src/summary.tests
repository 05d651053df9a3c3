fn call(start: Int, end: Int, khz: (u32, u32, u32), flat_micros: Int) -> Member {
  shape = Shape {
    min_hz: 1_000 * khz.0,
    char_hz: 1_000 * khz.1,
    max_hz: 1_000 * khz.2,
    flat_micros,
  }

  Member { start, end, shape }
}

test "a lone call is its own summary, with no interval" {
  only = call(10, 40, (30, 40, 50), 1_500)
  expect Summary.of([only])
    == Summary { start: 10, length: 30, calls: 1, shape: only.shape, duration: 30, interval: none }
}

test "each median is taken by itself, and the length runs to the latest end of any call" {
  pass = [
    call(100, 130, (31, 44, 50), 4_000),
    call(200, 220, (34, 41, 52), 3_000),
    call(500, 900, (32, 43, 53), 1_000),
    call(700, 710, (33, 42, 51), 2_000),
  ]
  expect Summary.of(pass) == Summary {
    start: 100,
    length: 800,
    calls: 4,
    shape: Shape { max_hz: 51_000, min_hz: 32_000, char_hz: 42_000, flat_micros: 2_000 },
    duration: 20,
    interval: 200,
  }

  expect Summary.of(pass[..3]).interval == 100
}
