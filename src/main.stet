// The command: reads each recording in turn, and prints its calls as they're found.
import cli
import io
import system
import ./analyzer { Analyzer, Tuning }
import ./frequency { Lowest, Rate }
import ./high_pass { Amplitude }
import ./pcm { Channel }
import ./recording { Damage, Recording }
import ./report { Report }
import ./wav

type EchoWindow = Duration where 0ms <= it <= 100ms, "has to be from 0ms to 100ms"

// Measures the bat calls in ultrasonic recordings, and prints them as CSV.
data Options {
  files: List<cli.FileOrDash>,     // recordings to read (standard input if there are none)
  dots: Bool,                      // print the zero-crossing view, and not the calls
  raw: Bool,                       // read bare 16-bit little-endian samples, and not WAV
  rate: Rate?,                     // the true sample rate, for raw or time-expanded sound
  channel: Channel = 1,            // the channel to analyze
  threshold: Amplitude = 100,      // ignore sound that's no louder than this, out of 32767
  lowest: Lowest = 8_000,          // ignore sound below this frequency
  echo_window: EchoWindow = 30ms,  // fold echoes that are delayed by up to this long
} where not raw or rate is not none, "--raw needs --rate"

Options is cli.Cli {
  files as "FILE", rate as "--rate HZ", lowest as "--lowest HZ", echo_window as "--echo-window TIME"
}

fn Options.tuning(self) -> Tuning {
  Tuning { threshold: @threshold, lowest: @lowest, echo_micros: @echo_window.micros() }
}

// A sound recording that the options don't fit.
type Mismatch { message: Text }

// The calls are taken even if they aren't shown, to make room for more.
fn print_findings(
  edit analyzer: Analyzer,
  edit report: Report,
  edit lines: List<u8>,
  shows_dots: Bool,
) {
  lines.clear()
  while analyzer.next_call() is some(call) {
    if not shows_dots { report.add_call(edit lines, call) }
  }

  if shows_dots {
    for dot in analyzer.latest_dots() { report.add_dot(edit lines, dot) }
  }

  if not lines.is_empty() { Stdout.write(lines) }
}

fn open(path: Path?, options: Options) -> Recording {
  input = io.reader_or_stdin(path)
  recording = if options.raw and options.rate is some(rate) {
    Recording.raw(input, rate)
  } else {
    Recording.wav(input, options.rate)
  }

  if options.channel > recording.layout.channels {
    fail Mismatch { message: "there's no channel {options.channel}" }
  }

  rate = recording.layout.rate
  if not options.tuning().suits(rate) {
    fail Mismatch { message: "--lowest is more than half the sample rate of {rate} Hz" }
  }

  recording
}

fn analyze(name: Str, path: Path?, options: Options) {
  var recording = open(path, options)
  rate = recording.layout.rate
  var analyzer = Analyzer(rate, options.tuning()), report = Report(name, rate), lines = List<u8>()
  recording.each_block(options.channel, sound => {
    analyzer.add_block(sound)
    print_findings(edit analyzer, edit report, edit lines, options.dots)
  }) catch e {
    // The calls before the damage are still good.
    analyzer.finish()
    print_findings(edit analyzer, edit report, edit lines, options.dots)
    fail e
  }

  analyzer.finish()
  print_findings(edit analyzer, edit report, edit lines, options.dots)
}

// Returns the exit code, after saying what went wrong, if anything did.
fn analyze_or_explain(name: Str, path: Path?, options: Options) -> u8 {
  analyze(name, path, options) catch failure {
    message: Text = match failure {
      io.Error(e) => e.unquoted()
      wav.Problem(problem) => "{name}: {problem.message}"
      Damage(damage) => "{name}: {damage.message}"
      Mismatch(mismatch) => "{name}: {mismatch.message}"
    }

    return io.report(1, "batzc: {system.unquoted_line(message)}")
  }

  0
}

fn main() -> u8 {
  options = cli.read<Options>("batzc") catch e { return cli.report(e) }
  Console.print(if options.dots { report.dot_header } else { report.call_header })
  if options.files.is_empty() { return analyze_or_explain("-", none, options) }

  var exit_code: u8 = 0
  for file in options.files {
    exit_code = max(exit_code, analyze_or_explain(file.text(), file.path(), options))
  }

  exit_code
}
