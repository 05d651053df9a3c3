// The command: analyzes files side by side and feeds as they arrive, and prints calls in order.
import cli
import cores
import io
import system
import ./analyzer { Analyzer, Tuning }
import ./findings { Findings, LineBuffer }
import ./frequency { Lowest, Rate }
import ./high_pass { Amplitude }
import ./pcm { Channel }
import ./recording { Damage, Recording }
import ./report
import ./wav

// The most that a file may hold while it waits for its turn to print: 16,000 calls, or about
// 500,000 dots. One that has more is read again in its turn.
const max_held_bytes = 1 << 20

type EchoWindow = Duration where 0ms <= it <= 100ms, "has to be from 0ms to 100ms"

// Measures the bat calls in ultrasonic recordings, and prints them as CSV.
data Options {
  files: List<cli.FileOrDash>,     // recordings to read (standard input if there are none)
  dots: Bool,                      // print the zero-crossing view, and not the calls
  raw: Bool,                       // read bare 16-bit little-endian samples, and not WAV
  rate: Rate?,                     // the true sample rate, for raw or time-expanded sound
  channel: Channel = 1,            // the channel to analyze
  threshold: Amplitude = 100,      // ignore sound that's no louder than this, out of 32767
  lowest: Lowest = 8_000,          // ignore sound below this frequency
  echo_window: EchoWindow = 30ms,  // fold echoes that are delayed by up to this long
} where not raw or rate is not none, "--raw needs --rate"

Options is cli.Cli {
  files as "FILE", rate as "--rate HZ", lowest as "--lowest HZ", echo_window as "--echo-window TIME"
}

fn Options.tuning(self) -> Tuning {
  Tuning { threshold: @threshold, lowest: @lowest, echo_micros: @echo_window.micros() }
}

// A sound recording that the options don't fit.
type Mismatch { message: Text }

fn open(path: Path?, options: Options) -> Recording {
  input = io.reader_or_stdin(path)
  recording = if options.raw and options.rate is some(rate) {
    Recording.raw(input, rate)
  } else {
    Recording.wav(input, options.rate)
  }

  if options.channel > recording.layout.channels {
    fail Mismatch { message: "there's no channel {options.channel}" }
  }

  rate = recording.layout.rate
  if not options.tuning().suits(rate) {
    fail Mismatch { message: "--lowest is more than half the sample rate of {rate} Hz" }
  }

  recording
}

// Passes the findings to `handle` after each block, and at the end.
fn analyze<E>(
  edit recording: Recording,
  options: Options,
  edit findings: Findings,
  handle: fn(edit Findings) fails E,
) {
  var analyzer = Analyzer(recording.layout.rate, options.tuning())
  {
    while recording.advance(options.channel) {
      invariant analyzer.has_room() and not analyzer.is_finished()

      analyzer.add_block(recording.block())
      findings.gather(edit analyzer)
      handle(edit findings)
    }
  } catch e {
    // The calls before the damage are still good.
    analyzer.finish()
    findings.gather(edit analyzer)
    handle(edit findings)
    fail e
  }

  analyzer.finish()
  findings.gather(edit analyzer)
  handle(edit findings)
}

// Prints findings as they come. Returns the exit code, after reporting any problem.
fn analyze_in_turn(name: Str, path: Path?, options: Options) -> u8 {
  {
    var recording = open(path, options), lines = LineBuffer()
    var findings = Findings(name, recording.layout.rate, options.dots)
    analyze(edit recording, options, edit findings, (edit found) => found.print(edit lines))
  } catch failure {
    message: Text = match failure {
      io.Error(e) => e.unquoted()
      wav.Problem(problem) => "{name}: {problem.message}"
      Damage(damage) => "{name}: {damage.message}"
      Mismatch(mismatch) => "{name}: {mismatch.message}"
    }

    return io.report(1, "batzc: {system.unquoted_line(message)}")
  }

  0
}

type TooMuchToHold {}

// Returns none if the file has to wait for its turn, because it has too much to hold or a problem
// to report.
fn analyze_ahead(file: cli.FileOrDash, options: Options, max_held: Size) -> Findings? {
  {
    var recording = open(file.path(), options)
    var findings = Findings(file.text(), recording.layout.rate, options.dots)
    analyze(edit recording, options, edit findings, (edit found) => {
      if found.size() > max_held { fail TooMuchToHold {} }
    })

    findings
  } catch _ {
    none
  }
}

// Analyzes files on every core, and prints what `analyze_in_turn` would for each of them.
fn analyze_together(files: [cli.FileOrDash], options: Options, max_held: Size) -> u8 {
  printer = cores.fold(
    files,
    :in_order,
    Printer {},
    file => analyze_ahead(file, options, max_held),
    (edit printer, take ahead) => {
      file = files[printer.next]
      printer.next += 1
      if edit ahead is some(findings) {
        findings.print(edit printer.lines)
      } else {
        printer.exit_code =
          max(printer.exit_code, analyze_in_turn(file.text(), file.path(), options))
      }
    },
  )

  printer.exit_code
}

type Printer { next: Size = 0, lines: LineBuffer = LineBuffer(), exit_code: u8 = 0 }

// Anything else may be live, and can't be read twice.
fn is_regular(file: cli.FileOrDash) -> Bool {
  stat = io.stat(file.path() else return false) catch _ { none }
  stat?.kind is some(:file)
}

fn run(max_held: Size) -> u8 {
  options = cli.read<Options>("batzc") catch e { return cli.report(e) }
  Console.print(if options.dots { report.dot_header } else { report.call_header })
  if options.files.is_empty() { return analyze_in_turn("-", none, options) }

  // A file isn't looked at until any feed before it has ended, since it may not be complete yet.
  var exit_code: u8 = 0, rest = options.files[..]
  while rest.first() is some(first) {
    count = max(rest.find_where(file => not is_regular(file)) else rest.size, 1)
    exit_code = max(
      exit_code,
      if count == 1 {
        analyze_in_turn(first.text(), first.path(), options)
      } else {
        analyze_together(rest[..count], options, max_held)
      },
    )

    rest = rest[count..]
  }

  exit_code
}

fn main() -> u8 { run(max_held_bytes) }
