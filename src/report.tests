import ./pulses { Pulse }

fn sweep(start: Int, length: Int, first: Int, last: Int) -> Call {
  Call {
    pulse: Pulse {
      start,
      end: start + length,
      first,
      last,
      shortest: min(first, last),
      longest: max(first, last),
      loudness: 1_000,
      flat: frequency.Stretch { dots: 1, samples: last },
    },
  }
}

fn Report.call_line(edit self, call: Call) -> Text {
  var line = List<u8>()
  @add_call(edit line, call)
  expect line.pop() == '\n'
  line.utf8_lossy()
}

test "a line has a call's measurements, and the interval since the one before" {
  var report = Report("a.wav", 384_000)
  expect report.call_line(Call { ..sweep(3_840, 1_920, 48, 64), harmonics: 1, echoes: 2 })
    == "a.wav,0.010000,64.000,48.000,-3.200,5.000,,1,2,64.000,48.000,48.000,0.166"
  expect report.call_line(sweep(38_401, 1_000, 68, 67))
    == "a.wav,0.100002,45.176,45.850,0.258,2.604,90.002,0,0,45.850,45.176,45.176,0.174"
  expect report.call_line(sweep(76_801, 1_000, 67, 68))
    == "a.wav,0.200002,45.850,45.176,-0.258,2.604,100.000,0,0,45.850,45.176,45.176,0.177"
}

test "a year into a feed at the highest rate, times are still exact" {
  var report = Report("-", 8_000_000)
  expect report.call_line(sweep(31_536_000 * 8_000_000 + 8, 4_000, 16, 64_000))
    == "-,31536000.000001,4000.000,1.000,-7998.000,0.500,,0,0,4000.000,1.000,1.000,8.000"
}

test "a name is quoted if it has to be" {
  var report = Report("north, \"B\".wav", 384_000)
  expect report.call_line(sweep(0, 384, 64, 64))
    == `"north, ""B"".wav",0.000000,48.000,48.000,0.000,1.000,,0,0,48.000,48.000,48.000,0.166`
}

test "a pass's line has its numbers as a call's does, and no interval for a lone call" {
  shape = Shape { max_hz: 71_441, min_hz: 45_176, char_hz: 46_000, flat_micros: 1_005 }
  pass = Summary {
    start: 384_001,
    length: 5_760_001,
    calls: 177,
    shape,
    duration: 1_921,
    interval: 32_641,
  }

  var out = List<u8>(), report = Report("a.wav", 384_000)
  report.add_pass(edit out, pass)
  report.add_pass(edit out, Summary { ..pass, length: 1_921, calls: 1, interval: none })
  expect out.utf8_lossy().lines() == [
    "a.wav,1.000002,15000.002,177,71.441,45.176,46.000,1.005,5.002,85.002",
    "a.wav,1.000002,5.002,1,71.441,45.176,46.000,1.005,5.002,",
  ]
}

type Thousandths = Decimal(3)
type Millionths = Decimal(6)

test "a number is written as a Decimal writes it" (count: i32) {
  var out = List<u8>()
  add_thousandths(edit out, count)
  expect out.utf8_lossy() == Thousandths.units(count).text()
}

test "a dot's line is the one that Decimals and exact arithmetic make" (
  seconds: u32,
  samples: u32,
  span: frequency.Span,
  rate: Rate,
) {
  start = Int(seconds) * rate + samples
  time = Millionths.units(Int(i128(start) * 1_000_000 / rate))
  var out = List<u8>(), report = Report("a.wav", rate)
  report.add_dot(edit out, start, span)
  expect out.utf8_lossy() == "a.wav,{time},{Thousandths.units(8 * rate / span)}\n"
}

test "a line's time doesn't depend on the line before" (times: List<u16>) {
  var report = Report("a", 8_000)
  for time in times {
    var out = List<u8>()
    report.add_dot(edit out, Int(time) / 4 * 1_000, 16)
    expect out.utf8_lossy() == "a,{Millionths.units(Int(time) / 4 * 125_000)},4.000\n"
  }
}
