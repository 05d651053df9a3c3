// The command: analyzes files side by side and feeds as they arrive, and prints calls in order.
import cli
import cores
import io
import system
import ./analyzer { Analyzer, Tuning }
import ./definition { Sound }
import ./detector
import ./findings { Findings, LineBuffer, View, line_of_name, written }
import ./frequency { Lowest, Rate }
import ./high_pass { Amplitude }
import ./passes { Limits, Timing }
import ./pcm { Channel }
import ./recording { Damage, Recording }
import ./report
import ./summary
import ./wav

// The most that a file may hold while it waits for its turn to print: 12,000 calls, or about
// 500,000 dots. One that has more is read again in its turn.
const max_held_bytes = 1 << 20

type EchoWindow = Duration where 0ms <= it <= 100ms, "has to be from 0ms to 100ms"
type PassTime = Duration where 0ms <= it <= 60s, "has to be from 0ms to 60s"

// Measures the bat calls in ultrasonic recordings, and prints them as CSV.
data Options {
  files: List<cli.FileOrDash>,     // recordings to read (standard input if there are none)
  dots: Bool,                      // print the zero-crossing view, and not the calls
  passes: Bool,                    // print a line for each pass, and not for each call
  noise_files: Bool,               // print the name of each recording that has no calls
  raw: Bool,                       // read bare 16-bit little-endian samples, and not WAV
  rate: Rate?,                     // the true sample rate, for raw or time-expanded sound
  channel: Channel = 1,            // the channel to analyze
  threshold: Amplitude = 100,      // ignore sound that's no louder than this, out of 32767
  lowest: Lowest = 8_000,          // ignore sound below this frequency
  echo_window: EchoWindow = 30ms,  // fold echoes that are delayed by up to this long
  pass_gap: PassTime = 1s,         // the longest from one call of a pass to the next
  pass_length: PassTime = 15s,     // the longest from a pass's first call to its last
}
  where not (noise_files and (dots or passes)),
    "--noise-files can't be used with --dots or --passes",
    not (noise_files and files.any(file => file.text().has('\n'))),
    "--noise-files can't list a name that holds a line feed",
    not raw or rate is not none, "--raw needs --rate",
    not (passes and dots), "--passes can't be used with --dots"

Options is cli.Cli {
  files as "FILE",
  rate as "--rate HZ",
  lowest as "--lowest HZ",
  echo_window as "--echo-window TIME",
  pass_gap as "--pass-gap TIME",
  pass_length as "--pass-length TIME"
}

fn Options.tuning(self) -> Tuning {
  Tuning { threshold: @threshold, lowest: @lowest, echo_micros: @echo_window.micros() }
}

fn Options.timing(self) -> Timing {
  Timing { gap_micros: @pass_gap.micros(), length_micros: @pass_length.micros() }
}

fn Options.view(self) -> View {
  if @dots {
    :dots
  } else if @passes {
    :passes
  } else if @noise_files {
    :noise_files
  } else {
    :calls
  }
}

// The options don't fit a recording, though there may be nothing wrong with it.
type Mismatch { message: Text }

spec fn Options.fit(self, recording: Recording) -> Bool {
  @channel <= recording.layout.channels and @tuning().suits(recording.layout.rate)
}

// The sound in some of a recording's bytes.
spec fn Options.sound_in(self, recording: Recording, bytes: [u8]) -> Sound {
  require @fit(recording)

  Sound {
    samples: recording.layout.samples(bytes, @channel),
    rate: recording.layout.rate,
    tuning: @tuning(),
  }
}

// What a sound should print, by the definitions.
spec fn Options.lines_of(self, name: Str, name_cell: [u8], sound: Sound) -> [u8] {
  if @dots {
    report.lines_of_dots(name_cell, sound.rate, sound.dots())
  } else if @passes {
    passes = sound.passes(Limits(@timing(), sound.rate))
    report.lines_of_passes(name_cell, sound.rate, summary.figures_of_each(passes))
  } else if @noise_files {
    if sound.calls() == [] { line_of_name(name) } else { [] }
  } else {
    report.lines_of_calls(name_cell, sound.rate, sound.calls())
  }
}

// The recording is good, and these are its lines. That's for whatever its input holds, so how the
// input arrived can't matter.
spec fn Options.are_all_lines(
  self,
  recording: Recording,
  name: Str,
  name_cell: [u8],
  lines: [u8],
) -> Bool {
  @fit(recording) and every contents: List<u8> {
    if io.holds(recording.name(), contents) {
      recording.is_good_in(contents, @channel)
        and lines == @lines_of(name, name_cell, @sound_in(recording, recording.data_in(contents)))
    }
  }
}

fn open(path: Path?, options: Options) -> Recording {
  claim if succeeds { options.fit(result) and result.passed == [] }
  claim if succeeds and path is some(named) { result.name() == named.display() }
  claim if succeeds and options.raw {
    result.start == 0
      and result.data_size is none
      and result.layout.is_plain()
      and result.layout.rate == options.rate
  }

  input = io.reader_or_stdin(path)
  recording = if options.raw and options.rate is some(rate) {
    Recording.raw(input, rate)
  } else {
    Recording.wav(input, options.rate)
  }

  if options.channel > recording.layout.channels {
    fail Mismatch { message: "there's no channel {options.channel}" }
  }

  rate = recording.layout.rate
  if not options.tuning().suits(rate) {
    fail Mismatch { message: "--lowest is more than half the sample rate of {rate} Hz" }
  }

  recording
}

// Findings are printed as they come, or held up to a number of bytes.
type Delivery = print(LineBuffer) | hold(Size)

type TooMuchToHold {}

fn Delivery.handle(edit self, edit findings: Findings) {
  claim (self is :print(_)) == (old self is :print(_)) and findings.is_like(old findings)
  claim findings.all_dots() == (old findings).all_dots()
    and findings.all_calls() == (old findings).all_calls()
  claim findings.all_passes() == (old findings).all_passes()
    and findings.grouper == old findings.grouper
    and findings.has_call == old findings.has_call
  claim (old findings).printed_lines() + written() == findings.printed_lines()
  claim if self is :print(_) {
    succeeds and findings.printed_lines() == findings.lines()
  } else {
    written() == []
  }

  match edit self {
    :print(lines) => findings.print(edit lines)
    :hold(max_held) => if findings.size() > max_held { fail TooMuchToHold {} }
  }
}

// Delivers the findings after each block, and at the end.
fn analyze(
  edit recording: Recording,
  options: Options,
  edit findings: Findings,
  take delivery: Delivery,
) {
  proved require options.fit(recording), recording.passed == [], findings.is_new()
  proved require findings.view == options.view(), findings.report.rate == recording.layout.rate
  proved require findings.grouper.limits == Limits(options.timing(), recording.layout.rate)
  claim recording.is_like(old recording) and findings.is_like(old findings)
  claim written() == findings.printed_lines()
  claim if old delivery is :print(_) {
    written() == findings.lines() and not fails TooMuchToHold(_)
  } else {
    written() == []
  }

  claim if succeeds {
    options.are_all_lines(
      old recording,
      findings.name,
      findings.report.name_cell,
      findings.lines() + findings.listing(),
    )
  }

  claim never panics except [detector.clock_runs_out]

  // A recording is only said to have damage that it has, and its calls until then are still given.
  claim every contents: List<u8> {
    if fails Damage(damage) and io.holds(recording.name(), contents) {
      recording.shows(damage, contents, options.channel)
    }
  }

  claim if fails Damage(_) {
    findings.are_of(options.sound_in(recording, recording.passed))
  }

  var analyzer = Analyzer(recording.layout.rate, options.tuning())
  {
    while recording.advance(options.channel) {
      invariant analyzer.has_room() and analyzer.is_listening()
      invariant recording.is_like(old recording) and findings.is_like(old findings)
      invariant recording.has_checked(options.channel)
      invariant analyzer.sound() == options.sound_in(recording, recording.passed)
      invariant findings.has_caught_up_with(analyzer)
      invariant (delivery is :print(_)) == (old delivery is :print(_))
      invariant written() == findings.printed_lines() and (delivery is :print(_) or written() == [])
      invariant every contents: List<u8> {
        if io.holds(recording.name(), contents) { recording.has_come_from(contents) }
      }

      analyzer.add_block(recording.block())
      findings.gather(edit analyzer)
      delivery.handle(edit findings)
    }
  } catch e {
    // The calls before the damage are still good.
    finish(edit analyzer, edit findings)
    delivery.handle(edit findings)
    fail e
  }

  finish(edit analyzer, edit findings)
  delivery.handle(edit findings)
}

// Analyzes the end of a recording, and gathers all that's left.
fn finish(edit analyzer: Analyzer, edit findings: Findings) {
  proved require analyzer.has_room(),
    not analyzer.is_finished,
    findings.has_caught_up_with(analyzer)
  claim findings.are_of((old analyzer).sound())
  claim findings.is_like(old findings)
    and findings.printed_lines() == (old findings).printed_lines()
  claim never panics except [detector.clock_runs_out]

  while analyzer.wind_down() {
    invariant analyzer.has_room() and findings.has_caught_up_with(analyzer)
    invariant analyzer.sound() == (old analyzer).sound()
    invariant if analyzer.is_finished { findings.are_of(analyzer.sound()) }

    findings.gather(edit analyzer)
  }
}

// Prints findings as they come. Returns the exit code, after reporting any problem.
fn analyze_in_turn(name: Str, path: Path?, options: Options) -> u8 {
  claim if result == 0 {
    any open(opened, _) returned recording {
      opened == path and options.are_all_lines(recording, name, report.cell_of(name), written())
    }
  }

  claim if result == 0 { Recording.close returned _ }
  claim result == 0 or (result == 1 and io.report called)
  claim never fails

  // A recording that gives an error is never listed.
  claim if options.noise_files and result != 0 { written() == [] }

  {
    var recording = open(path, options)
    var findings = Findings(name, recording.layout.rate, options.view(), options.timing())
    analyze(edit recording, options, edit findings, :print(LineBuffer()))
    recording.close()
    findings.list_if_noise()
  } catch failure {
    message: Text = match failure {
      io.Error(e) => e.unquoted()
      wav.Problem(problem) => "{name}: {problem.message}"
      Damage(damage) => "{name}: {damage.message}"
      Mismatch(mismatch) => "{name}: {mismatch.message}"
      TooMuchToHold(_) => panic("what's printed isn't held")
    }

    return io.report(1, "batzc: {system.unquoted_line(message)}")
  }

  0
}

// Returns none if the file has to wait for its turn, because it has too much to hold or a problem
// to report.
fn analyze_ahead(file: cli.FileOrDash, options: Options, max_held: Size) -> Findings? {
  claim written() == []
  claim if result is not none { Recording.close returned _ }
  claim if result is some(findings) {
    findings.name == file.text() and findings.report.name_cell == report.cell_of(file.text())
  }

  claim if result is some(findings) {
    findings.printed_lines() == [] and any open(opened, _) returned recording {
      opened == file.path()
        and options.are_all_lines(
          recording,
          file.text(),
          report.cell_of(file.text()),
          findings.lines() + findings.listing(),
        )
    }
  }

  {
    var recording = open(file.path(), options)
    var findings = Findings(file.text(), recording.layout.rate, options.view(), options.timing())
    analyze(edit recording, options, edit findings, :hold(max_held))
    recording.close()
    findings
  } catch _ {
    none
  }
}

spec fn has_had_turn(file: cli.FileOrDash) -> Bool {
  (any Printer.take_turn(_, taken, _, _) returned _ { taken == file })
    or any analyze_in_turn(name, path, _) returned _ { name == file.text() and path == file.path() }
}

// A problem that's met ahead of a file's turn is met again in its turn.
spec fn has_had_no_problem() -> Bool {
  every analyze_in_turn(_, _, _) returned code { code == 0 }
}

// Analyzes files on every core, and prints what `analyze_in_turn` would for each of them.
fn analyze_together(files: [cli.FileOrDash], options: Options, max_held: Size) -> u8 {
  claim if succeeds {
    every file in files { has_had_turn(file) }
  }

  claim (result == 0) == has_had_no_problem()

  // What was held is printed whole, in the turn of the file that it came from.
  claim if succeeds {
    every Printer.take_turn(_, file, ahead, _) returned _ {
      if ahead is some(findings) {
        findings.printed_lines() == []
          and findings.name == file.text()
          and findings.report.name_cell == report.cell_of(file.text())
      }
    }
  }

  printer = cores.fold(
    files,
    :in_order,
    Printer {},
    file => analyze_ahead(file, options, max_held),
    (edit printer, take ahead) => printer.take_turn(files[printer.next], ahead, options),
  )

  printer.exit_code
}

type Printer { next: Size = 0, lines: LineBuffer = LineBuffer(), exit_code: u8 = 0 }

// Prints what was found in a file ahead of its turn, or else analyzes it now.
fn Printer.take_turn(edit self, file: cli.FileOrDash, take ahead: Findings?, options: Options) {
  claim @next == old @next + 1
  claim if old ahead is some(findings) {
    findings.printed_lines() + written() == findings.lines() + findings.listing()
      and @exit_code == old @exit_code
      and analyze_in_turn never called
  } else {
    analyze_in_turn.calls.size == 1 and every analyze_in_turn(name, path, _) returned code {
      name == file.text() and path == file.path() and @exit_code == max(old @exit_code, code)
    }
  }

  @next += 1
  if edit ahead is some(findings) {
    findings.print(edit @lines)
    findings.list_if_noise()
  } else {
    @exit_code = max(@exit_code, analyze_in_turn(file.text(), file.path(), options))
  }
}

// Anything else may be live, and can't be read twice.
fn is_regular(file: cli.FileOrDash) -> Bool {
  stat = io.stat(file.path() else return false) catch _ { none }
  stat?.kind is some(:file)
}

fn analyze_files(options: Options, max_held: Size) -> u8 {
  // A file's problem always shows in the exit code, and doesn't stop the others being read.
  claim (result == 0) == has_had_no_problem()
  claim every file in options.files { has_had_turn(file) }
  claim never fails

  // A file isn't looked at until any feed before it has ended, since it may not be complete yet.
  var exit_code: u8 = 0, rest = options.files[..]
  while rest.first() is some(first) {
    // The exit code speaks for all the files so far.
    invariant (exit_code == 0) == has_had_no_problem()

    count = max(rest.find_where(file => not is_regular(file)) else rest.size, 1)
    exit_code = max(
      exit_code,
      if count == 1 {
        analyze_in_turn(first.text(), first.path(), options)
      } else {
        analyze_together(rest[..count], options, max_held)
      },
    )

    rest = rest[count..]
  }

  exit_code
}

fn run(max_held: Size) -> u8 {
  claim if result == 0 { has_had_no_problem() }
  claim after cli.read<Options>(_, _, _, _, _) returned options {
    if options.files.is_empty() {
      analyze_in_turn called
    } else {
      every file in options.files { has_had_turn(file) }
    }
  }

  options = cli.read<Options>("batzc") catch e { return cli.report(e) }
  if options.view().header is some(header) { Console.print(header) }
  if options.files.is_empty() {
    analyze_in_turn("-", none, options)
  } else {
    analyze_files(options, max_held)
  }
}

fn main() -> u8 { run(max_held_bytes) }
