// Runs the real main on a simulated machine. Here are the helpers for that, and the tests of how
// several files are read. The command's other tests are in scenes/, with a file for each subject.
import system { FakeDisk, FakeEnv, FakeLog, FakeStdout }
import server/scenarios { CommandResult, becomes_true, run_command, start_command, write_file }
import ./sounds { Burst, Chirp, raw_bytes, sound_of, tone }
import ./wavs { Format, Wav }

pub const header =
  "file,time_s,start_khz,end_khz,slope_khz_per_ms,duration_ms,interval_ms,harmonics,echoes"
    + ",max_khz,min_khz,char_khz,flat_ms\n"

pub const pass_header =
  "file,time_s,length_ms,calls,max_khz,min_khz,char_khz,flat_ms,duration_ms,interval_ms\n"

pub const cut_short = "the recording is cut short"
pub const no_samples = "the recording has no samples"
pub const counts_none = "the WAV header counts no samples"
pub const not_a_number = "a sample is not a number"

pub const runs_on =
  "there's more after the samples that the WAV header counts, and it wasn't analyzed"

pub const bad_header = "the WAV header is damaged"
pub const not_wav = "this isn't a WAV file (for bare samples, use --raw)"

// Two calls 40 ms apart, at 192 kHz. The first has an echo.
pub fn bat_pass() -> List<i16> {
  call = Chirp { at: 1.0, length: 4.0, from: 48.0, to: 24.0 }
  sounds.recording(192_000, 46.0, [call, call.echo(10.0), Chirp { ..call, at: 41.0 }])
}

// Its longest stretch has spans of 57 and 59.
const sweep_shape = "48.000,26.947,26.947,0.604"

pub fn first_line(name: Str) -> Text {
  "{name},0.001026,48.000,26.947,-5.701,3.692,,0,1,{sweep_shape}\n"
}

// What `bat_pass` prints.
pub fn lines(name: Str) -> Text {
  "{first_line(name)}{name},0.041026,48.000,26.947,-5.701,3.692,40.000,0,0,{sweep_shape}\n"
}

pub fn one_call() -> List<u8> { sound_of([tone(40, 5, 32)]) }

pub fn stillness() -> List<u8> { sound_of([], 128) }

// Two pairs of dots, which are too few to make a call.
pub fn rustle() -> List<u8> { sound_of([tone(40, 2, 32), tone(400, 2, 40)]) }

pub fn bat_wav(data_size: Int? = none) -> Wav { Wav { sound: raw_bytes(bat_pass()), data_size } }

// At this rate, a dot of 32 samples is at 49.152 kHz.
pub fn wav_of(sound: [u8]) -> Wav { Wav { format: Format { rate: 196_608 }, sound } }

// Two calls of one length, which `wav_of` puts at 49.152 and 32.768 kHz.
pub fn high_call() -> List<u8> { sound_of([tone(32, 6, 32)]) }

pub fn low_call() -> List<u8> { sound_of([tone(48, 4, 48)], 14) }

pub fn high_line(name: Str) -> Text {
  "{name},0.000162,49.152,49.152,0.000,0.976,,0,0,49.152,49.152,49.152,0.976\n"
}

// Runs a scene on a machine where a.raw holds `bat_pass`.
pub fn with_tool(scene: fn()) {
  scenarios.run(main, autostart: false, () => {
    write_file("a.raw", raw_bytes(bat_pass()))
    scene()
  })
}

// Pipes the bursts in at 200 kHz, where a sample is 5 microseconds.
pub fn expect_lines(bursts: [Burst], options: Str, first: Str, rest: [Str]) {
  with_tool(() => {
    expect run_command("--raw --rate 200000 {options}", input: sound_of(bursts))
      == CommandResult { stdout: first + rest.map(line => "-,{line}\n").join("") }
  })
}

// Runs a recording in each way that it can be read: from a pipe, as a lone file in its turn, and as
// two files, which are read ahead of their turns. `check` gets the names that each run was given.
pub fn run_each_way(bytes: [u8], options: Str, check: fn([Str], CommandResult)) {
  write_file("a.wav", bytes)
  for names in ["-", "a.wav", "a.wav a.wav"] {
    input = if names == "-" { bytes } else { [] }
    check(names.words().list(), run_command("{options} {names}", input: input))
  }
}

pub fn errors(names: [Str], problem: Str) -> Text {
  names.map(name => "batzc: {name}: {problem}\n").join("")
}

// However it's read, it gives the calls of `bat_pass` or none, and just this problem.
pub fn expect_wav(bytes: [u8], options: Str, has_calls: Bool, problem: Str = "") {
  run_each_way(bytes, options, (names, outcome) => {
    expect outcome == CommandResult {
      exit_code: if problem == "" { 0 } else { 1 },
      stdout: if has_calls { header + names.map(name => lines(name)).join("") } else { header },
      stderr: if problem == "" { "" } else { errors(names, problem) },
    }
  })
}

// However it's read, it gives just this problem, whatever its lines are.
pub fn expect_problem(bytes: [u8], options: Str, problem: Str) {
  run_each_way(bytes, options, (names, outcome) => {
    expect outcome.exit_code == 1 and outcome.stderr == errors(names, problem)
  })
}

test "a file that can't be read doesn't stop the others" with scenarios {
  with_tool(() => {
    write_file("cut.raw", raw_bytes(bat_pass()) + [u8(0)])
    expect run_command("--raw --rate 192000 gone.raw cut.raw a.raw") == CommandResult {
      exit_code: 1,
      stdout: header + lines("cut.raw") + lines("a.raw"),
      stderr: "batzc: gone.raw: no such file or folder\nbatzc: cut.raw: {cut_short}\n",
    }
  })
}

test "files print together what they print alone, however little each may hold" with scenarios {
  max_held = each(0, 100, max_held_bytes)
  options =
    each("--raw --rate 192000", "--raw --rate 192000 --dots", "--raw --rate 192000 --passes")
  names = ["a.raw", "quiet.raw", "cut.raw", "one.raw", "-", "one.raw", "gone.raw", "a.raw", "a.raw"]
  sound = raw_bytes(bat_pass())
  scenarios.run(() => run(max_held), autostart: false, () => {
    write_file("a.raw", sound)
    write_file("one.raw", sound[..3_000])
    write_file("cut.raw", sound[..3_001])
    write_file("quiet.raw", List.filled(500, u8(0)))

    var expected = CommandResult { exit_code: 1, stdout: run_command(options).stdout }
    for name in names {
      alone = run_command("{options} {name}", input: sound)
      expected.stdout += alone.stdout.cut('\n').1 else ""
      expected.stderr += alone.stderr
    }

    expect run_command("{options} {names.join(" ")}", input: sound) == expected
  })
}

test "files that come after a live feed are read once it has ended" with scenarios {
  with_tool(() => {
    write_file("later.raw", "")
    process = start_command("--raw --rate 192000 a.raw a.raw - later.raw a.raw")
    before = header + lines("a.raw") + lines("a.raw")
    expect becomes_true(1s, () => process.stdout() == before)

    write_file("later.raw", raw_bytes(bat_pass()))
    process.type_bytes([0, 0])
    process.close_input()
    expect process.wait_for_exit(1s) == 0
    expect process.stdout() == before + lines("later.raw") + lines("a.raw")
  })
}

test "a reader that goes away ends the tool with 141" with scenarios {
  with_tool(() => {
    process = start_command("--raw --rate 192000 a.raw")
    process.close_output()
    expect process.wait_for_exit(1m) == 141
  })
}

// This isn't a scene, where a fault may also lose the output that it looks at.
test "on a failing disk, each file gives all its calls or is named in an error"
    with Fs, Disk, FileInfo, FileControl = FakeDisk.new(),
      Stdout, Console = FakeStdout.new(),
      Log = FakeLog.new(),
      Env = FakeEnv.new() {
  names = ["a.wav", "b.wav", "c.wav"][..each(1, 3)]
  for name in names {
    Fs.files[name] = bat_wav().bytes()
    Env.arguments.push(name)
  }

  exit_code = simulate(only: [:error, :slow], () => main())

  // A file that fails partway has given the calls that came before.
  var rest = Stdout.out.utf8_lossy().strip_prefix(header) else panic("the header comes first")
  var failures = 0
  for name in names {
    has_failed = Log.lines.any(line => line.starts_with("batzc: {name}: "))
    printed = rest.lines().filter(line => line.starts_with(name)).map(line => "{line}\n").join("")
    expect rest.starts_with(printed) and (has_failed or printed == lines(name))
    rest = rest[printed.size..]
    failures += Int(has_failed)
  }

  expect rest == "" and Log.lines.size == failures and exit_code == min(failures, 1)
}

test "on a failing disk, a file is listed only if it's quiet and was read to its end"
    with Fs, Disk, FileInfo, FileControl = FakeDisk.new(),
      Stdout, Console = FakeStdout.new(),
      Log = FakeLog.new(),
      Env = FakeEnv.new() {
  names = ["still.wav", "bat.wav", "wind.wav"][..each(1, 3)]
  Env.arguments.push("--noise-files")
  for name in names {
    Fs.files[name] = (if name == "bat.wav" { bat_wav() } else { wav_of(rustle()) }).bytes()
    Env.arguments.push(name)
  }

  exit_code = simulate(only: [:error, :slow], () => main())

  read = names.filter(name => not Log.lines.any(line => line.starts_with("batzc: {name}: ")))
  expect Stdout.out.utf8_lossy().lines() == read.filter(name => name != "bat.wav")
  expect Log.lines.size == names.size - read.size and exit_code == min(Log.lines.size, 1)
}
