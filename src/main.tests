// Runs the real main on a simulated machine. Here are the helpers for that, and the tests of how
// several files are read. The command's other tests are in scenes/, with a file for each subject.
import system { FakeDisk, FakeEnv, FakeLog, FakeStdout }
import server/scenarios { CommandResult, becomes_true, run_command, start_command, write_file }
import ./sounds { Burst, Chirp, raw_bytes, recording, sound_of, steady, tone }
import ./wavs { Format, Wav, chunk, riff }

pub const header =
  "file,time_s,start_khz,end_khz,slope_khz_per_ms,duration_ms,interval_ms,harmonics,echoes"
    + ",max_khz,min_khz,char_khz,flat_ms\n"

pub const pass_header =
  "file,time_s,length_ms,calls,max_khz,min_khz,char_khz,flat_ms,duration_ms,interval_ms\n"

pub const cut_short = "the recording is cut short"
pub const no_samples = "the recording has no samples"
pub const counts_none = "the WAV header counts no samples"
pub const not_a_number = "a sample is not a number"

pub const runs_on =
  "there's more after the samples that the WAV header counts, and it wasn't analyzed"

pub const bad_header = "the WAV header is damaged"
pub const not_wav = "this isn't a WAV file (for bare samples, use --raw)"

// Two calls 40 ms apart, at 192 kHz. The first has an echo.
pub fn bat_pass() -> List<i16> {
  call = Chirp { at: 1.0, length: 4.0, from: 48.0, to: 24.0 }
  sounds.recording(192_000, 46.0, [call, call.echo(10.0), Chirp { ..call, at: 41.0 }])
}

// Its longest stretch has spans of 57 and 59.
const sweep_shape = "48.000,26.947,26.947,0.604"

pub fn first_line(name: Str) -> Text {
  "{name},0.001026,48.000,26.947,-5.701,3.692,,0,1,{sweep_shape}\n"
}

// What `bat_pass` prints.
pub fn lines(name: Str) -> Text {
  "{first_line(name)}{name},0.041026,48.000,26.947,-5.701,3.692,40.000,0,0,{sweep_shape}\n"
}

pub fn bat_wav(data_size: Int? = none) -> Wav { Wav { sound: raw_bytes(bat_pass()), data_size } }

// At this rate, a dot of 32 samples is at 49.152 kHz.
pub fn wav_of(sound: [u8]) -> Wav { Wav { format: Format { rate: 196_608 }, sound } }

// Runs a scene on a machine where a.raw holds `bat_pass`.
pub fn with_tool(scene: fn()) {
  scenarios.run(main, autostart: false, () => {
    write_file("a.raw", raw_bytes(bat_pass()))
    scene()
  })
}

// Pipes the bursts in at 200 kHz, where a sample is 5 microseconds.
pub fn expect_lines(bursts: [Burst], options: Str, first: Str, rest: [Str]) {
  with_tool(() => {
    expect run_command("--raw --rate 200000 {options}", input: sound_of(bursts))
      == CommandResult { stdout: first + rest.map(line => "-,{line}\n").join("") }
  })
}

// Runs a recording in each way that it can be read: from a pipe, as a lone file in its turn, and as
// two files, which are read ahead of their turns. `check` gets the names that each run was given.
pub fn run_each_way(bytes: [u8], options: Str, check: fn([Str], CommandResult)) {
  write_file("a.wav", bytes)
  for names in ["-", "a.wav", "a.wav a.wav"] {
    input = if names == "-" { bytes } else { [] }
    check(names.words().list(), run_command("{options} {names}", input: input))
  }
}

pub fn errors(names: [Str], problem: Str) -> Text {
  names.map(name => "batzc: {name}: {problem}\n").join("")
}

// However it's read, it gives the calls of `bat_pass` or none, and just this problem.
pub fn expect_wav(bytes: [u8], options: Str, has_calls: Bool, problem: Str = "") {
  run_each_way(bytes, options, (names, outcome) => {
    expect outcome == CommandResult {
      exit_code: if problem == "" { 0 } else { 1 },
      stdout: if has_calls { header + names.map(name => lines(name)).join("") } else { header },
      stderr: if problem == "" { "" } else { errors(names, problem) },
    }
  })
}

// However it's read, it gives just this problem, whatever its lines are.
pub fn expect_problem(bytes: [u8], options: Str, problem: Str) {
  run_each_way(bytes, options, (names, outcome) => {
    expect outcome.exit_code == 1 and outcome.stderr == errors(names, problem)
  })
}

test "a file that can't be read doesn't stop the others" with scenarios {
  with_tool(() => {
    write_file("cut.raw", raw_bytes(bat_pass()) + [u8(0)])
    expect run_command("--raw --rate 192000 gone.raw cut.raw a.raw") == CommandResult {
      exit_code: 1,
      stdout: header + lines("cut.raw") + lines("a.raw"),
      stderr: "batzc: gone.raw: no such file or folder\nbatzc: cut.raw: {cut_short}\n",
    }
  })
}

test "files print together what they print alone, however little each may hold" with scenarios {
  max_held = each(0, 100, max_held_bytes)
  options =
    each("--raw --rate 192000", "--raw --rate 192000 --dots", "--raw --rate 192000 --passes")
  names = ["a.raw", "quiet.raw", "cut.raw", "one.raw", "-", "one.raw", "gone.raw", "a.raw", "a.raw"]
  sound = raw_bytes(bat_pass())
  scenarios.run(() => run(max_held), autostart: false, () => {
    write_file("a.raw", sound)
    write_file("one.raw", sound[..3_000])
    write_file("cut.raw", sound[..3_001])
    write_file("quiet.raw", List.filled(500, u8(0)))

    var expected = CommandResult { exit_code: 1, stdout: run_command(options).stdout }
    for name in names {
      alone = run_command("{options} {name}", input: sound)
      expected.stdout += alone.stdout.cut('\n').1 else ""
      expected.stderr += alone.stderr
    }

    expect run_command("{options} {names.join(" ")}", input: sound) == expected
  })
}

test "files that come after a live feed are read once it has ended" with scenarios {
  with_tool(() => {
    write_file("later.raw", "")
    process = start_command("--raw --rate 192000 a.raw a.raw - later.raw a.raw")
    before = header + lines("a.raw") + lines("a.raw")
    expect becomes_true(1s, () => process.stdout() == before)

    write_file("later.raw", raw_bytes(bat_pass()))
    process.type_bytes([0, 0])
    process.close_input()
    expect process.wait_for_exit(1s) == 0
    expect process.stdout() == before + lines("later.raw") + lines("a.raw")
  })
}

test "a reader that goes away ends the tool with 141" with scenarios {
  with_tool(() => {
    process = start_command("--raw --rate 192000 a.raw")
    process.close_output()
    expect process.wait_for_exit(1m) == 141
  })
}

// This isn't a scene, where a fault may also lose the output that it looks at.
test "on a failing disk, each file gives all its calls or is named in an error"
    with Fs, Disk, FileInfo, FileControl = FakeDisk.new(),
      Stdout, Console = FakeStdout.new(),
      Log = FakeLog.new(),
      Env = FakeEnv.new() {
  names = ["a.wav", "b.wav", "c.wav"][..each(1, 3)]
  for name in names {
    Fs.files[name] = bat_wav().bytes()
    Env.arguments.push(name)
  }

  exit_code = simulate(only: [:error, :slow], () => main())

  // A file that fails partway has given the calls that came before.
  var rest = Stdout.out.utf8_lossy().strip_prefix(header) else panic("the header comes first")
  var failures = 0
  for name in names {
    has_failed = Log.lines.any(line => line.starts_with("batzc: {name}: "))
    printed = rest.lines().filter(line => line.starts_with(name)).map(line => "{line}\n").join("")
    expect rest.starts_with(printed) and (has_failed or printed == lines(name))
    rest = rest[printed.size..]
    failures += Int(has_failed)
  }

  expect rest == "" and Log.lines.size == failures and exit_code == min(failures, 1)
}

const list_noise = "--raw --rate 200000 --noise-files"

fn one_call() -> List<u8> { sound_of([tone(40, 5, 32)]) }

fn stillness() -> List<u8> { sound_of([], 128) }

// Two pairs of dots, which are too few to make a call.
fn rustle() -> List<u8> { sound_of([tone(40, 2, 32), tone(400, 2, 40)]) }

test "--noise-files lists the recordings that have no call, with no header" with scenarios {
  with_tool(() => {
    write_file("2130.wav", wav_of(sound_of([tone(40, 5, 32)], 54)).bytes())
    write_file("2131.wav", wav_of(stillness()).bytes())
    write_file("2132.wav", wav_of(sound_of([tone(40, 5, 32)], 54)).bytes())
    expect run_command("--noise-files 2130.wav 2131.wav 2132.wav")
      == CommandResult { stdout: "2131.wav\n" }
  })
}

test "noise files are listed just as they were named, and stray dots are no call" with scenarios {
  with_tool(() => {
    write_file("pond, east.raw", stillness())
    write_file("bat.raw", one_call())
    write_file("night/a.raw", rustle())
    expect run_command("--raw --rate 200000 --dots night/a.raw").stdout.lines().size == 1 + 4
    expect run_command("{list_noise} 'pond, east.raw' bat.raw night/a.raw 'pond, east.raw'")
      == CommandResult { stdout: "pond, east.raw\nnight/a.raw\npond, east.raw\n" }
    expect run_command("{list_noise} ./night//a.raw")
      == CommandResult { stdout: "./night//a.raw\n" }
  })
}

test "the other options decide which files are noise" with scenarios {
  names = "cricket.raw faint.raw bat.raw"
  with_tool(() => {
    write_file("cricket.raw", sound_of([tone(40, 4, 112)]))
    write_file("faint.raw", sound_of([tone(40, 5, 32, 512)]))
    write_file("bat.raw", one_call())
    expect run_command("{list_noise} {names}") == CommandResult {}
    expect run_command("{list_noise} --lowest 20000 --threshold 1000 {names}")
      == CommandResult { stdout: "faint.raw\n" }

    // That cricket is a square wave, whose overtone is a call. A pure one has none.
    write_sound("cricket.raw", 200_000, 2.6, [steady(0.2, 2.2, 14.3, 5_120.0)])
    expect run_command("{list_noise} {names}") == CommandResult {}
    expect run_command("{list_noise} --lowest 20000 --threshold 1000 {names}")
      == CommandResult { stdout: "cricket.raw\nfaint.raw\n" }
  })
}

test "standard input is listed as -, once it has ended" with scenarios {
  with_tool(() => {
    expect run_command(list_noise, input: rustle()) == CommandResult { stdout: "-\n" }
    expect run_command(list_noise, input: one_call()) == CommandResult {}

    write_file("still.raw", stillness())
    process = start_command("{list_noise} still.raw - still.raw")
    process.type_bytes(rustle())
    scenarios.wait(1s)
    expect process.stdout() == "still.raw\n"

    process.close_input()
    expect process.wait_for_exit(1s) == 0 and process.stdout() == "still.raw\n-\nstill.raw\n"
  })
}

test "--noise-files is refused with --dots, --passes or a line feed in a name" with scenarios {
  with_tool(() => {
    write_file("still.raw", stillness())
    for options in [
      "{list_noise} --passes still.raw",
      "--raw --rate 200000 --dots --noise-files still.raw",
      "{list_noise} --dots --passes still.raw",
      "{list_noise} still.raw 'two\nlines.raw'",
    ] {
      refusal = run_command(options)
      expect refusal.exit_code == 2 and refusal.stdout == ""
      expect refusal.stderr.contains("--noise-files")
    }

    write_file("two\nlines.raw", stillness())
    expect run_command("--raw --rate 200000 'two\nlines.raw'") == CommandResult { stdout: header }
  })
}

test "a recording that gives an error is never listed, from a pipe, in its turn or ahead"
    with scenarios {
  with_tool(() => {
    write_file("still.wav", wav_of(stillness()).bytes())
    for (bytes, problem) in [
      (Wav { sound: stillness(), data_size: 4_096 }.bytes(), cut_short),
      (bat_wav(20_000).bytes(), cut_short),
      (wav_of([]).bytes(), no_samples),
      (Wav { after: chunk("guan", "note") }.bytes(), counts_none),
      (Wav.of_floats([0, 0x7fc0_0000, 0]).bytes(), not_a_number),
      (bat_wav(100).bytes(), runs_on),  // Its calls come after the samples that its header counts.
      (wav_of(stillness()).bytes() + bat_wav().bytes(), runs_on),
      (bat_wav().bytes() + bat_wav().bytes(), runs_on),
      (riff(chunk("fmt ", Format {}.bytes())), bad_header),
      (
        Wav { format: Format { rate: 8_000 }, sound: stillness() }.bytes(),
        "--lowest is more than half the sample rate of 8000 Hz",
      ),
    ] {
      write_file("a.wav", bytes)
      expect run_command("--noise-files a.wav - still.wav a.wav still.wav", input: bytes)
        == CommandResult {
          exit_code: 1,
          stdout: "still.wav\nstill.wav\n",
          stderr: errors(["a.wav", "-", "a.wav"], problem),
        }
    }
  })
}

type Trigger = missing | empty | heard(dots: u8, is_faint: Bool, is_cut: Bool)

// A sound has up to five dots, and it takes four to make a call.
fn Trigger.bytes(self) -> List<u8>? {
  match self {
    :missing => none
    :empty => List<u8>()
    :heard(dots, is_faint, is_cut) => {
      sound = tone(40, Int(dots % 6), 32, if is_faint { 512 } else { 5_120 })
      sound_of([sound]) + List.filled(Int(is_cut), u8(0))
    }
  }
}

test "a recording is listed just if it gives no line and no error without --noise-files" (
  triggers: [Trigger; 4],
  stdin_at: u8,
  is_deaf: Bool,
) with scenarios {
  options = "--raw --rate 200000 --threshold {if is_deaf { 1_000 } else { 100 }}"
  with_tool(() => {
    var names = List<Text>(), input = List<u8>(), expected = CommandResult {}
    for i, trigger in triggers {
      name = if i == Int(stdin_at % 8) { "-" } else { "{i}.raw" }
      if trigger.bytes() is some(bytes) {
        if name == "-" { input = bytes } else { write_file(name, bytes) }
      }

      alone = run_command("{options} {name}", input: input)
      if alone == CommandResult { stdout: header } { expected.stdout += "{name}\n" }
      expected.stderr += alone.stderr
      expected.exit_code = max(expected.exit_code, alone.exit_code)
      names.push(name)
    }

    expect run_command("{options} --noise-files {names.join(" ")}", input: input) == expected
  })
}

test "on a failing disk, a file is listed only if it's quiet and was read to its end"
    with Fs, Disk, FileInfo, FileControl = FakeDisk.new(),
      Stdout, Console = FakeStdout.new(),
      Log = FakeLog.new(),
      Env = FakeEnv.new() {
  names = ["still.wav", "bat.wav", "wind.wav"][..each(1, 3)]
  Env.arguments.push("--noise-files")
  for name in names {
    Fs.files[name] = if name == "bat.wav" { bat_wav().bytes() } else { wav_of(rustle()).bytes() }
    Env.arguments.push(name)
  }

  exit_code = simulate(only: [:error, :slow], () => main())

  read = names.filter(name => not Log.lines.any(line => line.starts_with("batzc: {name}: ")))
  expect Stdout.out.utf8_lossy().lines() == read.filter(name => name != "bat.wav")
  expect Log.lines.size == names.size - read.size and exit_code == min(Log.lines.size, 1)
}

test "a WAV with a data size of 0 isn't listed for its loose tag, or after a loss of power"
    with scenarios {
  with_tool(() => {
    write_file("tagged.wav", wav_of([]).bytes() + concat(["TAGSite 4", [u8(0); 119]]))
    write_file("lost power.wav", wav_of([]).bytes() + sound_of([], 64))
    write_file("quiet.wav", wav_of(stillness()).bytes())
    expect run_command("--noise-files tagged.wav 'lost power.wav' quiet.wav") == CommandResult {
      exit_code: 1,
      stdout: "quiet.wav\n",
      stderr: "batzc: tagged.wav: {counts_none}\nbatzc: lost power.wav: {counts_none}\n",
    }
  })
}

fn write_sound(name: Str, rate: Int, length: F64, chirps: [Chirp], hiss: Int = 0) {
  write_file(
    name,
    raw_bytes(sounds.recording(rate, length, chirps, hiss).map(x => x + sounds.offset)),
  )
}

test "a bat isn't listed for a louder cricket or bird below --lowest, which is listed alone"
    with scenarios {
  (options, low) =
    each(("--lowest 15000", steady(0.0, 6.0, 12.0, 9_000.0)), ("", steady(0.0, 6.0, 5.0, 10_000.0)))
  bat = Chirp { ..steady(1.5, 3.0, 60.0, 1_000.0), to: 45.0 }
  with_tool(() => {
    write_sound("both.raw", 192_000, 6.0, [bat, low])
    write_sound("low.raw", 192_000, 6.0, [low])
    expect run_command(
      "--raw --rate 192000 --noise-files --threshold 200 {options} both.raw low.raw"
    ) == CommandResult { stdout: "low.raw\n" }
  })
}

test "a noctule with a strong harmonic isn't listed when --lowest is raised" with scenarios {
  noctule = Chirp { ..steady(0.5, 6.0, 18.5, 8_000.0), to: 18.0 }
  with_tool(() => {
    write_sound("noctule.raw", 192_000, 7.0, [noctule, noctule.harmonic(0.4, each(0.0, 0.5))])
    expect run_command("--raw --rate 192000 --noise-files --lowest 15000 noctule.raw")
      == CommandResult {}
  })
}

test "a lesser horseshoe bat at four times the threshold isn't listed, but a faint one is"
    with scenarios {
  call = Chirp { ..steady(0.5, 4.0, 110.0, 4_050.0), phase: each(0.0, 0.01, 0.02, 0.03) }
  with_tool(() => {
    write_sound("horseshoe.raw", 250_000, 5.0, [call])
    write_sound("faint.raw", 250_000, 3.0, [steady(0.5, 2.0, 110.0, 500.0)])
    expect run_command("--raw --rate 250000 --noise-files --threshold 1000 horseshoe.raw faint.raw")
      == CommandResult { stdout: "faint.raw\n" }
  })
}

test "a call at a quarter or a third of the rate isn't listed, though its samples fall on its zeros"
    with scenarios {
  (rate, khz, phase) = each((192_000, 48.0, 0.0), (250_000, 250.0 / 3.0, 1.0 / 3.0))
  with_tool(() => {
    write_sound("bat.raw", rate, 5.0, [Chirp { ..steady(0.5, 4.0, khz, 8_000.0), phase }], 48)
    expect run_command("--raw --rate {rate} --noise-files bat.raw") == CommandResult {}
  })
}
