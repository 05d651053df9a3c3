const windows = Windows(30_000, 1_000_000)

// A steady pulse. A sample is a microsecond, so a span of 200 is 40 kHz.
fn tone(start: Int, end: Int, span: Int, loudness: u32 = 1_000) -> Pulse {
  flat = Stretch { dots: 1, samples: span }
  Pulse { start, end, first: span, last: span, shortest: span, longest: span, loudness, flat }
}

fn calls_of(pulses: [Pulse]) -> List<Call> {
  var folder = Folder(windows), calls = List<Call>()
  for pulse in pulses {
    while folder.next_finished(pulse.start) is some(call) { calls.push(call) }
    folder.add(pulse)
  }

  while folder.next_finished(Int.max_value()) is some(call) { calls.push(call) }
  calls
}

test "a call with a harmonic and an echo is one call" {
  call = tone(0, 5_000, 200)
  expect calls_of([call, tone(5_000, 6_000, 100), tone(12_000, 17_000, 200)])
    == [Call { pulse: call, harmonics: 1, echoes: 1 }]
}

test "a harmonic that shows first is folded into the call that follows it" {
  call = tone(2_000, 7_000, 200)
  expect calls_of([tone(0, 1_500, 100), call]) == [Call { pulse: call, harmonics: 1 }]
}

test "each of two bats keeps its own echo" {
  high = tone(0, 5_000, 150)
  low = tone(8_000, 13_000, 220)
  expect calls_of([high, low, tone(15_000, 19_000, 150), tone(20_000, 25_000, 220)])
    == [Call { pulse: high, echoes: 1 }, Call { pulse: low, echoes: 1 }]
}

test "an echo doesn't hold the window open" {
  pulses = List.filled_by(4, i => tone(20_000 * i, 20_000 * i + 3_000, 200))
  expect calls_of(pulses)
    == [Call { pulse: pulses[0], echoes: 1 }, Call { pulse: pulses[2], echoes: 1 }]
}

test "a pulse has to be more than four times as loud to become the call" {
  first = tone(0, 5_000, 200, 100)
  (just, over) = (tone(9_000, 14_000, 200, 400), tone(9_000, 14_000, 200, 401))
  expect calls_of([first, just]) == [Call { pulse: first, echoes: 1 }]
  expect calls_of([first, over]) == [Call { pulse: over, harmonics: 1 }]
}

test "a fundamental that comes last has to be a quarter as loud to become the call" {
  first = tone(0, 5_000, 100, 400)
  (just, under) = (tone(6_000, 9_000, 200, 100), tone(6_000, 9_000, 200, 99))
  expect calls_of([first, just]) == [Call { pulse: just, harmonics: 1 }]
  expect calls_of([first, under]) == [Call { pulse: first, harmonics: 1 }]
}

test "a loud call can still be folded, with what it took in" {
  call = tone(9_000, 14_000, 200, 5_000)
  expect calls_of([tone(0, 2_000, 100, 100), tone(4_000, 8_000, 100, 9_000), call])
    == [Call { pulse: call, harmonics: 2 }]
}

test "a faint pulse doesn't give way to another call's echo" {
  (call, faint) = (tone(0, 5_000, 200, 9_000), tone(10_000, 19_000, 400, 100))
  expect calls_of([call, faint, tone(20_000, 25_000, 200, 3_000)])
    == [Call { pulse: call, echoes: 1 }, Call { pulse: faint }]
}

test "a call waits until its window has passed" {
  var folder = Folder(windows)
  folder.add(tone(0, 5_000, 200))
  expect folder.next_finished(35_000) is none
  expect folder.next_finished(35_001) == Call { pulse: tone(0, 5_000, 200) }
}

// They come thick and fast, in a few bands, and many are just four times as loud as another.
fn any_pulses(drawn: [(u8, u8, u8, u8)]) -> List<Pulse> {
  var pulses = List<Pulse>(), at = 0
  for (gap, length, pitch, volume) in drawn {
    start = at + Int(gap % 16) * if gap < 200 { 200 } else { 3_000 }
    at = start + 500 + Int(length) * 20
    pulses.push(
      tone(
        start,
        at,
        [50, 100, 140, 200, 215, 400][pitch % 6],
        [u32(100), 400, 401, 1_600, 9_000][volume % 5],
      )
    )
  }

  pulses
}

fn belong_together(a: Pulse, b: Pulse) -> Bool {
  a != b and (kinship(a, b, windows) else kinship(b, a, windows)) is not none
}

test "a pulse that's over four times as loud as all that it belongs with is a call" (
  drawn: List<(u8, u8, u8, u8)>,
) {
  pulses = any_pulses(drawn)
  calls = calls_of(pulses)
  for pulse in pulses {
    if pulses.all(
      other => not belong_together(pulse, other) or pulse.loudness > 4 * other.loudness
    ) {
      expect calls.any(call => call.pulse == pulse)
    }
  }
}

test "every pulse is counted once, and no call is kin to another" (drawn: List<(u8, u8, u8, u8)>) {
  pulses = any_pulses(drawn)
  calls = calls_of(pulses)
  expect calls.sum(call => 1 + call.harmonics + call.echoes) == pulses.size
  expect calls.map(call => call.pulse.start).is_sorted()
  for call in calls {
    expect pulses.has(call.pulse)
    expect calls.all(other => other == call or kinship(call.pulse, other.pulse, windows) is none)
  }
}
