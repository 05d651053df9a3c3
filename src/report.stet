// Measures calls in a surveyor's units, and writes them and their dots as lines of CSV.
import csv
import ./dots { Dot }
import ./folding { Call }
import ./frequency { Rate, hertz }

pub const call_header =
  "file,time_s,start_khz,end_khz,slope_khz_per_ms,duration_ms,interval_ms,harmonics,echoes"

pub const dot_header = "file,time_s,khz"

type Thousandths = Decimal(3)
type Millionths = Decimal(6)

// The report on one recording.
pub type Report { name_cell: Text, rate: Rate, previous_start: Size? = none }

pub fn Report.new(name: Str, rate: Rate) -> Report {
  var row = ""
  csv.add_exact_row(edit row, [name], ',', :lf)
  Report { name_cell: row.trim_suffix("\n"), rate }
}

// Takes the calls in order, since an interval runs from the start of the one before.
pub fn Report.call_line(edit self, call: Call) -> Text {
  pulse = call.pulse
  start_hz = hertz(pulse.first, @rate)
  end_hz = hertz(pulse.last, @rate)
  duration = pulse.end - pulse.start
  hz_per_ms = (end_hz - start_hz) * @rate / duration / 1_000
  previous = replace(edit @previous_start, pulse.start)

  cells: List<Text> = [
    @name_cell,
    @seconds(pulse.start),
    thousandths(start_hz),
    thousandths(end_hz),
    thousandths(hz_per_ms),
    @milliseconds(duration),
    if previous is some(start) { @milliseconds(pulse.start - start) } else { "" },
    "{call.harmonics}",
    "{call.echoes}",
  ]

  cells.join(",")
}

pub fn Report.dot_line(self, dot: Dot) -> Text {
  "{@name_cell},{@seconds(dot.start)},{thousandths(hertz(dot.span, @rate))}"
}

fn thousandths(count: Int) -> Text { Thousandths.units(count).text() }
fn Report.seconds(self, samples: Size) -> Text { Millionths.units(@micros(samples)).text() }
fn Report.milliseconds(self, samples: Size) -> Text { thousandths(@micros(samples)) }

fn Report.micros(self, samples: Size) -> Int {
  samples.mul_div(1_000_000, @rate, :floor) else panic("a recording is under 290,000 years long")
}
