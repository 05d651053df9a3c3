const windows = Windows(30_000, 1_000_000)

// A steady pulse. A sample is a microsecond, so a span of 200 is 40 kHz.
fn tone(start: Int, end: Int, span: Int) -> Pulse {
  Pulse {
    start,
    end,
    first: span,
    last: span,
    shortest: span,
    longest: span,
    loudness: 1_000,
    flat: frequency.Stretch { dots: 1, samples: span },
  }
}

fn sweep(start: Int, end: Int, first: Int, last: Int) -> Pulse {
  Pulse { ..tone(start, end, first), last, longest: last }
}

fn to_a_short_call(pulse: Pulse) -> Kinship? { kinship(tone(10_000, 15_000, 198), pulse, windows) }

test "an echo is within a tenth of the call's band" {
  expect to_a_short_call(tone(20_000, 25_000, each(180, 198, 220))) == :echo
  expect to_a_short_call(tone(20_000, 25_000, each(179, 221))) is none
}

test "a harmonic is within a tenth of twice the call's band" {
  expect to_a_short_call(tone(20_000, 25_000, each(90, 99, 110))) == :harmonic
  expect to_a_short_call(tone(20_000, 25_000, each(89, 111))) is none
}

test "an echo starts within the window of the call's start, or ends within that of its end" {
  expect to_a_short_call(tone(40_000, 90_000, 198)) == :echo
  expect to_a_short_call(tone(40_001, 45_000, 198)) == :echo
  expect to_a_short_call(tone(40_001, 45_001, 198)) is none
}

test "a harmonic may come just before its call, but an echo can't" {
  expect to_a_short_call(tone(7_000, 8_000, 99)) == :harmonic
  expect to_a_short_call(tone(7_000, 7_999, 99)) is none
  expect to_a_short_call(tone(7_000, 9_999, 198)) is none
}

test "harmonics are folded even with no echo window" {
  no_echoes = Windows(0, 1_000_000)
  expect kinship(tone(0, 5_000, 200), tone(7_000, 9_000, 100), no_echoes) == :harmonic
  expect kinship(tone(0, 5_000, 200), tone(7_001, 9_000, 100), no_echoes) is none
}

test "a horseshoe bat's long calls aren't echoes of each other" {
  expect kinship(tone(0, 50_000, 73), tone(70_000, 120_000, 73), windows) is none
}

test "a sweep of an octave isn't an echo of its own harmonic" {
  harmonic = sweep(0, 10_000, 57, 133)
  call = sweep(2_000, 8_000, 129, 210)
  expect kinship(harmonic, call, windows) is none
  expect kinship(call, harmonic, windows) == :harmonic
}

test "a sweep of an octave isn't a harmonic of its own echo" {
  call = sweep(0, 3_000, 89, 266)
  echo = sweep(3_100, 4_000, 178, 266)
  expect kinship(call, echo, windows) == :echo
}

test "a sweep isn't a harmonic of an echo that hid its end" {
  call = sweep(0, 2_400, 84, 182)
  echo = sweep(2_700, 4_300, 125, 252)
  expect kinship(call, echo, windows) == :echo
}
