// Measures calls in a surveyor's units, and writes them and their dots as lines of CSV.
import csv
import ./dots { Dot }
import ./folding { Call }
import ./frequency { Rate, hertz }

pub const call_header =
  "file,time_s,start_khz,end_khz,slope_khz_per_ms,duration_ms,interval_ms,harmonics,echoes"

pub const dot_header = "file,time_s,khz"

// The report on one recording.
pub type Report {
  name_cell: Text,
  rate: Rate,
  previous_start: Size? = none,
  // The time of the latest line's whole second, and what every line in that second begins with.
  second_start: Size = 0,
  line_start: Text,
}

pub fn Report.new(name: Str, rate: Rate) -> Report {
  var row = ""
  csv.add_exact_row(edit row, [name], ',', :lf)
  name_cell = row.trim_suffix("\n")
  Report { name_cell, rate, line_start: "{name_cell},0." }
}

// Adds a line to `out`. Takes the calls in order, since an interval runs from the start of the one
// before.
pub fn Report.add_call(edit self, edit out: List<u8>, call: Call) {
  pulse = call.pulse
  start_hz = hertz(pulse.first, @rate)
  end_hz = hertz(pulse.last, @rate)
  duration = pulse.end - pulse.start
  hz_per_ms = (end_hz - start_hz) * @rate / duration / 1_000

  @begin_line(edit out, pulse.start)
  for count in [start_hz, end_hz, hz_per_ms, @micros(duration)] {
    add_thousandths(edit out, count)
    out.push(',')
  }

  if replace(edit @previous_start, pulse.start) is some(previous) {
    add_thousandths(edit out, @micros(pulse.start - previous))
  }

  out.extend(",{call.harmonics},{call.echoes}\n")
}

// Adds a line to `out`.
pub inline fn Report.add_dot(edit self, edit out: List<u8>, dot: Dot) {
  @begin_line(edit out, dot.start)
  add_thousandths(edit out, hertz(dot.span, @rate))
  out.push('\n')
}

// Adds the cells for the file and the time in seconds.
inline fn Report.begin_line(edit self, edit out: List<u8>, time: Size) {
  if not (0 <= time - @second_start < @rate) { @move_to_second(time / @rate) }
  micros = (time - @second_start) * 1_000_000 / @rate
  out.extend(@line_start)
  out.put_le64(digits(micros / 1_000) | digits(micros % 1_000) << 24 | u64(',') << 48)
  out.truncate(out.size - 1)
}

fn Report.move_to_second(edit self, second: Size) {
  @second_start = second * @rate
  @line_start = "{@name_cell},{second}."
}

inline fn add_thousandths(edit out: List<u8>, count: Int) {
  if count < 0 { out.push('-') }
  (whole, fraction) = (count.abs() / 1_000, count.abs() % 1_000)
  if whole >= 1_000 { out.extend_number(whole / 1_000, 10) }

  zeros = Int(whole < 100) + Int(whole < 10)
  out.put_le64((digits(whole % 1_000) | u64('.') << 24 | digits(fraction) << 32) >> (8 * zeros))
  out.truncate(out.size - 1 - zeros)
}

const digit_table = List.filled_by(1_000, n => u32("{n.zero_pad(3)}".bytes.load_le64_padded()))

// Three digits, with the first in the lowest byte.
inline fn digits(n: Int) -> u64 { digit_table[n] }

fn Report.micros(self, samples: Size) -> Int {
  samples.mul_div(1_000_000, @rate, :floor) else panic("a recording is under 290,000 years long")
}
