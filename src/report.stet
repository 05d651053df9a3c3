// Measures calls in a surveyor's units, and writes calls, dots and passes as lines of CSV.
import csv
import ./dots { Dot }
import ./folding { Call, Tally }
import ./frequency { Rate, Span, hertz, micros_in }
import ./shape { Shape }
import ./summary { Figures, Summary }

part proofs/report

pub const call_header =
  "file,time_s,start_khz,end_khz,slope_khz_per_ms,duration_ms,interval_ms,harmonics,echoes"
    + ",max_khz,min_khz,char_khz,flat_ms"

pub const dot_header = "file,time_s,khz"

pub const pass_header =
  "file,time_s,length_ms,calls,max_khz,min_khz,char_khz,flat_ms,duration_ms,interval_ms"

// A count of thousandths, such as -3.200.
spec fn thousandths(count: Int) -> [u8] {
  size = max(count, -count)
  (if count < 0 { ['-'] } else { [] })
    + decimal(size / 1_000)
    + ['.']
    + zero_padded(size % 1_000, 3)
}

// A frequency in kilohertz, to the hertz.
spec fn khz(span: Span, rate: Rate) -> [u8] { thousandths(hertz(span, rate)) }

// The cells for the file and the time in seconds.
spec fn first_cells(name_cell: [u8], rate: Rate, time: Size) -> [u8] {
  name_cell
    + [',']
    + decimal(time / rate)
    + ['.']
    + zero_padded(time % rate * 1_000_000 / rate, 6)
    + [',']
}

spec fn shape_cells(max_hz: Int, min_hz: Int, char_hz: Int, flat_micros: Int) -> [u8] {
  opaque
  thousandths(max_hz)
    + [',']
    + thousandths(min_hz)
    + [',']
    + thousandths(char_hz)
    + [',']
    + thousandths(flat_micros)
}

pub spec fn line_of_dot(name_cell: [u8], rate: Rate, start: Size, span: Span) -> [u8] {
  opaque
  first_cells(name_cell, rate, start) + khz(span, rate) + ['\n']
}

// `previous` is when the call before it started.
pub spec fn line_of_call(name_cell: [u8], rate: Rate, call: Tally, previous: Size?) -> [u8] {
  opaque
  shape = Shape.of(call.pulse, rate)
  call_cells(name_cell, rate, call, previous)
    + shape_cells(shape.max_hz, shape.min_hz, shape.char_hz, shape.flat_micros)
    + ['\n']
}

// The cells that come before a call's shape.
spec fn call_cells(name_cell: [u8], rate: Rate, call: Tally, previous: Size?) -> [u8] {
  opaque
  pulse = call.pulse
  duration = pulse.end - pulse.start
  slope = (hertz(pulse.last, rate) - hertz(pulse.first, rate)) * rate / duration / 1_000
  first_cells(name_cell, rate, pulse.start)
    + khz(pulse.first, rate)
    + [',']
    + khz(pulse.last, rate)
    + [',']
    + thousandths(slope)
    + [',']
    + thousandths(duration * 1_000_000 / rate)
    + [',']
    + (if previous is some(start) {
      thousandths((pulse.start - start) * 1_000_000 / rate)
    } else {
      []
    })
    + [',']
    + signed_decimal(call.harmonics)
    + [',']
    + signed_decimal(call.echoes)
    + [',']
}

pub spec fn line_of_pass(name_cell: [u8], rate: Rate, pass: Figures) -> [u8] {
  opaque
  first_cells(name_cell, rate, pass.start)
    + thousandths(pass.length * 1_000_000 / rate)
    + [',']
    + signed_decimal(pass.calls)
    + [',']
    + shape_cells(pass.max_hz, pass.min_hz, pass.char_hz, pass.flat_micros)
    + [',']
    + thousandths(pass.duration * 1_000_000 / rate)
    + [',']
    + (if pass.interval is some(interval) { thousandths(interval * 1_000_000 / rate) } else { [] })
    + ['\n']
}

pub spec fn lines_of_passes(name_cell: [u8], rate: Rate, passes: [Figures]) -> [u8] {
  passes.flat_map(pass => line_of_pass(name_cell, rate, pass))
}

pub spec fn lines_of_dots(name_cell: [u8], rate: Rate, dots: [Dot]) -> [u8] {
  dots.flat_map(dot => line_of_dot(name_cell, rate, dot.start, dot.span))
}

pub spec fn lines_of_calls(name_cell: [u8], rate: Rate, calls: [Tally]) -> [u8] {
  call = calls.last() else return []
  before = calls[..calls.size - 1]
  lines_of_calls(name_cell, rate, before) + line_of_call(name_cell, rate, call, last_start(before))
}

pub spec fn last_start(calls: [Tally]) -> Size? { calls.last()?.pulse.start }

// The report on one recording.
pub type Report {
  pub readonly name_cell: Text,
  pub readonly rate: Rate,
  pub readonly previous_start: Size? = none,
  // The time of the latest line's whole second, and what every line in that second begins with.
  second_start: Size = 0,
  line_start: Text,
}
  claim @second_start % @rate == 0
  claim @line_start.bytes == @name_cell.bytes + [','] + decimal(@second_start / @rate) + ['.']

// A name, quoted if it has to be.
pub fn cell_of(name: Str) -> Text {
  var row = ""
  csv.add_exact_row(edit row, [name], ',', :lf)
  row.trim_suffix("\n")
}

pub fn Report.new(name: Str, rate: Rate) -> Report {
  claim result.name_cell == cell_of(name) and result.rate == rate and result.previous_start is none

  name_cell = cell_of(name)
  Report { name_cell, rate, line_start: "{name_cell},0." }
}

// Adds a line to `out`. Takes the calls in order, since an interval runs from the start of the one
// before.
pub fn Report.add_call(edit self, edit out: List<u8>, call: Call) {
  proved require if @previous_start is some(previous) { previous <= call.pulse.start }
  claim never panics
  claim out == old out + line_of_call(@name_cell, @rate, call.tally(), old @previous_start)
  claim @previous_start == call.pulse.start

  pulse = call.pulse
  start_hz = hertz(pulse.first, @rate)
  end_hz = hertz(pulse.last, @rate)
  duration = pulse.end - pulse.start
  hz_per_ms = (end_hz - start_hz) * @rate / duration / 1_000

  @begin_line(edit out, pulse.start)
  add_cell(edit out, start_hz)
  add_cell(edit out, end_hz)
  add_cell(edit out, hz_per_ms)
  add_cell(edit out, micros_in(duration, @rate))
  if replace(edit @previous_start, pulse.start) is some(previous) {
    add_thousandths(edit out, micros_in(pulse.start - previous, @rate))
  }

  out.extend(",{call.harmonics},{call.echoes},")
  prove out == old out + call_cells(@name_cell, @rate, call.tally(), old @previous_start)
  add_shape(edit out, Shape.of(pulse, @rate))
  out.push('\n')
}

// Adds a line to `out`.
pub fn Report.add_pass(edit self, edit out: List<u8>, pass: Summary) {
  claim never panics
  claim out == old out + line_of_pass(@name_cell, @rate, pass.figures())

  @begin_line(edit out, pass.start)
  add_cell(edit out, micros_in(pass.length, @rate))
  out.extend("{pass.calls},")
  add_shape(edit out, pass.shape)
  out.push(',')
  add_cell(edit out, micros_in(pass.duration, @rate))
  if pass.interval is some(interval) { add_thousandths(edit out, micros_in(interval, @rate)) }
  out.push('\n')
}

// Adds a line to `out`.
pub inline fn Report.add_dot(edit self, edit out: List<u8>, start: Size, span: Span) {
  claim never panics
  claim out == old out + line_of_dot(@name_cell, @rate, start, span)

  @begin_line(edit out, start)
  add_thousandths(edit out, hertz(span, @rate))
  out.push('\n')
}

inline fn Report.begin_line(edit self, edit out: List<u8>, time: Size) {
  claim out == old out + first_cells(@name_cell, @rate, time)

  if not (0 <= time - @second_start < @rate) { @move_to_second(time / @rate) }
  micros = (time - @second_start) * 1_000_000 / @rate
  prove @second_start / @rate == time / @rate and time - @second_start == time % @rate
  proof time_is_packed(micros, digits(micros / 1_000), digits(micros % 1_000))
  out.extend(@line_start)
  out.put_le64(digits(micros / 1_000) | digits(micros % 1_000) << 24 | u64(',') << 48)
  out.truncate(out.size - 1)
}

fn Report.move_to_second(edit self, second: Size) {
  claim @second_start == second * @rate

  @second_start = second * @rate
  @line_start = "{@name_cell},{second}."
}

fn add_shape(edit out: List<u8>, shape: Shape) {
  claim out == old out + shape_cells(shape.max_hz, shape.min_hz, shape.char_hz, shape.flat_micros)

  add_cell(edit out, shape.max_hz)
  add_cell(edit out, shape.min_hz)
  add_cell(edit out, shape.char_hz)
  add_thousandths(edit out, shape.flat_micros)
}

fn add_cell(edit out: List<u8>, count: Int) {
  claim out == old out + thousandths(count) + [',']

  add_thousandths(edit out, count)
  out.push(',')
}

inline fn add_thousandths(edit out: List<u8>, count: Int) {
  claim out == old out + thousandths(count)

  if count < 0 { out.push('-') }
  (whole, fraction) = (count.abs() / 1_000, count.abs() % 1_000)
  if whole >= 1_000 { out.extend_number(whole / 1_000, 10) }

  zeros = Int(whole < 100) + Int(whole < 10)
  proof number_is_packed(whole, fraction, digits(whole % 1_000), digits(fraction))
  out.put_le64((digits(whole % 1_000) | u64('.') << 24 | digits(fraction) << 32) >> (8 * zeros))
  out.truncate(out.size - 1 - zeros)
}

type DigitTable { words: [u32; 1_000] }
  claim every n in 0..1_000 { holds_digits(@words[n], n) }

const digit_table = list_digits()

fn list_digits() -> DigitTable {
  var words = [u32(0); 1_000]
  for n in 0..1_000 {
    words[n] = u32(0x30_3030 + n / 100 + 0x100 * (n / 10 % 10) + 0x1_0000 * (n % 10))
  }

  DigitTable { words }
}

// Three digits, with the first in the lowest byte.
inline fn digits(n: Int) -> u64 {
  require 0 <= n < 1_000
  claim holds_digits(result, n)

  digit_table.words[n]
}
