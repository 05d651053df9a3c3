// At this rate a sample is a microsecond, and a span of 200 is 40 kHz.
const rate = 1_000_000

// Each burst is a gap, and then dots that touch, with these spans.
fn dots_of(bursts: [(Int, List<Int>)]) -> List<MeteredDot> {
  var dots = List<MeteredDot>(), at = 0
  for (gap, spans) in bursts {
    at += gap
    for span in spans {
      dots.push(MeteredDot { dot: Dot { start: at, span }, loudness: 1_000 })
      at += span
    }
  }

  dots
}

fn pulses_of(bursts: [(Int, List<Int>)]) -> List<Pulse> { pulses_in(dots_of(bursts)) }

fn pulses_in(dots: [MeteredDot]) -> List<Pulse> {
  var tracker = Tracker(rate), pulses = List<Pulse>()
  for dot in dots {
    if tracker.add(dot) is some(pulse) { pulses.push(pulse) }
  }

  while tracker.next_finished(Int.max_value()) is some(pulse) { pulses.push(pulse) }
  pulses
}

fn first_and_last(bursts: [(Int, List<Int>)]) -> List<(Int, Int)> {
  pulses_of(bursts).map(pulse => (Int(pulse.first), Int(pulse.last)))
}

test "a pulse has its times, its first and last spans, and its extremes" {
  expect pulses_of([(50, [120, 100, 160, 200, 195])]) == [
    Pulse {
      start: 50,
      end: 825,
      first: 120,
      last: 195,
      shortest: 100,
      longest: 200,
      loudness: 1_000,
      flat: Stretch { dots: 2, samples: 395 },
    },
  ]
}

test "a pulse is as loud as its loudest dot, whatever shows through a gap in it" {
  // A call, its harmonic, a dot of noise, and the rest of the call.
  var dots = dots_of([
    (0, [160, 180, 200]),
    (10, [102, 105, 110, 115, 120]),
    (10, [50]),
    (10, [250, 270, 290]),
  ])
  dots[each(0, 1, 2, 9, 10, 11)].loudness = 2_000
  dots[5].loudness = 3_000
  dots[8].loudness = 4_000
  expect pulses_in(dots).map(pulse => pulse.loudness) == [2_000, 3_000]
}

test "a run of under three dots or half a millisecond is noise" {
  expect pulses_of([(0, [400, 400]), (1, [166, 166, 167])]) == []
  expect first_and_last([(0, [166, 167, 167])]) == [(166, 167)]
}

test "a dot that wavers only joins dots within two samples of its own span" {
  for (span, count) in [(29, 0), (30, 1), (34, 1), (35, 0)] {
    var dots = dots_of([(0, List.filled(8, 32) + [span] + List.filled(8, 32))])
    expect pulses_in(dots).size == 1

    dots[each(7, 8, 9)].dot.wavers = true
    expect pulses_in(dots).size == count
  }
}

test "a steady pulse survives a dropout of a millisecond" {
  expect first_and_last([(0, [200, 200, 200]), (1_000, [201, 201, 201])]) == [(200, 201)]
  expect pulses_of([(0, [200, 200, 200]), (1_001, [201, 201, 201])]).size == 2
}

test "a falling sweep resumes lower down within three milliseconds" {
  expect first_and_last([(0, [160, 180, 200]), (3_000, [260, 280, 300])]) == [(160, 300)]
  expect pulses_of([(0, [160, 180, 200]), (3_001, [260, 280, 300])]).size == 2
  expect pulses_of([(0, [200, 200, 200]), (2_000, [260, 280, 300])]).size == 2
}

test "an echo that overtakes a sweep is another pulse" {
  expect first_and_last([(0, [160, 180, 200]), (each(0, 100), [165, 180, 200])])
    == [(160, 200), (165, 200)]
}

test "a harmonic that touches its call is another pulse" {
  expect first_and_last([(0, List.filled(6, 100) + [200, 200, 200] + List.filled(6, 100))]).first()
    == (100, 100)
  expect first_and_last([(0, List.filled(6, 100) + [200, 200, 200])]) == [(100, 100), (200, 200)]
}

test "a call carries on after its harmonic shows through" {
  expect first_and_last([
    (0, [160, 180, 200]),
    (10, [102, 105, 110, 115, 120]),
    (10, [250, 270, 290]),
  ]) == [(160, 290), (102, 120)]
}

test "asking early changes no pulse, and none starts before a horizon" (drawn: List<(u8, u8, u8)>) {
  bursts = drawn.map(((gap, span, count)) => {
    (Int(gap % 16) * 250, List.filled_by(count % 8, i => 100 + Int(span) + i * Int(count / 16)))
  })

  var tracker = Tracker(rate), pulses = List<Pulse>(), horizons: List<(Int, Int)> = []
  for metered in dots_of(bursts) {
    while tracker.next_finished(metered.dot.start) is some(pulse) { pulses.push(pulse) }
    horizons.push((pulses.size, tracker.horizon(metered.dot.start)))
    if tracker.add(metered) is some(pulse) { pulses.push(pulse) }
  }

  while tracker.next_finished(Int.max_value()) is some(pulse) { pulses.push(pulse) }
  expect pulses == pulses_of(bursts)
  expect pulses.map(pulse => pulse.start).is_sorted()
  for (seen, horizon) in horizons { expect pulses[seen..].all(pulse => pulse.start >= horizon) }
}

// The dots and the samples in the flat part of each pulse.
fn flat_parts(bursts: [(Int, List<Int>)]) -> List<(Int, Int)> {
  pulses_of(bursts).map(pulse => (Int(pulse.flat.dots), pulse.flat.samples))
}

test "a stretch stays within a sample and a 32nd of its first dot, on either side" {
  expect flat_parts([(0, [160, 166, 154, 160])]) == [(4, 640)]
  expect flat_parts([(0, [160, 160, 160, each(153, 167)])]) == [(3, 480)]
  expect flat_parts([(0, [159, 159, 159, 165])]) == [(3, 477)]

  // It can't creep away a step at a time.
  expect flat_parts([(0, [160, 163, 166, 169, 172])]) == [(3, 489)]
}

test "the flat part is the stretch that lasts longest, or the latest of those" {
  expect flat_parts([(0, [150, 150, 150, 230, 230])]) == [(2, 460)]
  expect flat_parts([(0, [150, 150, 150, 150, 200, 200, 200])]) == [(3, 600)]
  expect flat_parts([(0, [150, 150, 150, 151, 200, 200, 200])]) == [(4, 601)]
  expect flat_parts([(0, [150, 150, 150, 150]), (10, [200, 200, 200])]) == [(3, 600)]
}

test "a stretch ends where its pulse breaks off, even if that resumes at once" {
  expect flat_parts([(0, [200, 200, 200, 200]), (1, [200, 200, 200])]) == [(4, 800)]

  // The dot of 173 is where an echo would have overtaken the sweep.
  expect flat_parts([(0, [160, 200, 175, 175, 173, 173, 173])]) == [(3, 519)]
}

test "the flat part is the one that a plain reading of the dots finds" (drawn: List<(u8, u8)>) {
  // The spans wander, but never far enough to start another pulse.
  bursts = drawn.map(((count, step)) => {
    (10, List.filled_by(3 + count % 16, i => 200 + (Int(count) + i * i * step) % 14))
  })

  var stretches = List<List<Int>>()
  for (_, spans) in bursts {
    stretches.push([spans[0]])
    for span in spans[1..] {
      edit latest = stretches[stretches.size - 1]
      if 32 * (span - latest[0]).abs() <= 32 + latest[0] {
        latest.push(span)
      } else {
        stretches.push([span])
      }
    }
  }

  longest = stretches.sorted_by(spans => spans.sum()).last_items(1)
  expect flat_parts(bursts) == longest.map(spans => (Int(spans.size), spans.sum()))
}
