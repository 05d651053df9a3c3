import ./frequency { Stretch }

// A sweep between spans of 16 and 64, with this flat part.
fn shape_with(dots: Int, samples: Int, rate: Rate) -> Shape {
  flat = Stretch { dots, samples }
  Shape.of(
    Pulse { start: 0, end: 900, first: 20, last: 60, shortest: 16, longest: 64, loudness: 1, flat },
    rate,
  )
}

test "a call is steep if its flat part is under a millisecond, and then goes by its lowest dot" {
  expect shape_with(5, 200, 200_000)
    == Shape { max_hz: 100_000, min_hz: 25_000, char_hz: 40_000, flat_micros: 1_000 }
  expect shape_with(5, 199, 200_000)
    == Shape { max_hz: 100_000, min_hz: 25_000, char_hz: 25_000, flat_micros: 995 }
}

test "a millisecond isn't rounded to whole samples" {
  expect shape_with(2, 44, 44_100).char_hz == 5_512
  expect shape_with(2, 45, 44_100).char_hz == 15_680
}
