// Runs the real main on a simulated machine. Here are the helpers for that, and the tests of how
// several files are read. The command's other tests are in scenes/, with a file for each subject.
import random
import system { FakeDisk, FakeEnv, FakeLog, FakeStdout }
import server/scenarios { CommandResult, becomes_true, run_command, start_command, write_file }
import ./sounds { Burst, Chirp, raw_bytes, recording, sound_of, steady, tone }
import ./wavs {
  Format, Wav, all_ones, chunk, extensible_stereo, extensible_tag, riff, stereo_frames,
}

pub const header =
  "file,time_s,start_khz,end_khz,slope_khz_per_ms,duration_ms,interval_ms,harmonics,echoes"
    + ",max_khz,min_khz,char_khz,flat_ms\n"

pub const pass_header =
  "file,time_s,length_ms,calls,max_khz,min_khz,char_khz,flat_ms,duration_ms,interval_ms\n"

pub const cut_short = "the recording is cut short"
pub const no_samples = "the recording has no samples"
pub const counts_none = "the WAV header counts no samples"
pub const not_a_number = "a sample is not a number"

pub const runs_on =
  "there's more after the samples that the WAV header counts, and it wasn't analyzed"

pub const bad_header = "the WAV header is damaged"
pub const not_wav = "this isn't a WAV file (for bare samples, use --raw)"

// Two calls 40 ms apart, at 192 kHz. The first has an echo.
pub fn bat_pass() -> List<i16> {
  call = Chirp { at: 1.0, length: 4.0, from: 48.0, to: 24.0 }
  sounds.recording(192_000, 46.0, [call, call.echo(10.0), Chirp { ..call, at: 41.0 }])
}

// Its longest stretch has spans of 57 and 59.
const sweep_shape = "48.000,26.947,26.947,0.604"

pub fn first_line(name: Str) -> Text {
  "{name},0.001026,48.000,26.947,-5.701,3.692,,0,1,{sweep_shape}\n"
}

// What `bat_pass` prints.
pub fn lines(name: Str) -> Text {
  "{first_line(name)}{name},0.041026,48.000,26.947,-5.701,3.692,40.000,0,0,{sweep_shape}\n"
}

pub fn bat_wav(data_size: Int? = none) -> Wav { Wav { sound: raw_bytes(bat_pass()), data_size } }

// At this rate, a dot of 32 samples is at 49.152 kHz.
pub fn wav_of(sound: [u8]) -> Wav { Wav { format: Format { rate: 196_608 }, sound } }

// Runs a scene on a machine where a.raw holds `bat_pass`.
pub fn with_tool(scene: fn()) {
  scenarios.run(main, autostart: false, () => {
    write_file("a.raw", raw_bytes(bat_pass()))
    scene()
  })
}

// Pipes the bursts in at 200 kHz, where a sample is 5 microseconds.
pub fn expect_lines(bursts: [Burst], options: Str, first: Str, rest: [Str]) {
  with_tool(() => {
    expect run_command("--raw --rate 200000 {options}", input: sound_of(bursts))
      == CommandResult { stdout: first + rest.map(line => "-,{line}\n").join("") }
  })
}

// Runs a recording in each way that it can be read: from a pipe, as a lone file in its turn, and as
// two files, which are read ahead of their turns. `check` gets the names that each run was given.
pub fn run_each_way(bytes: [u8], options: Str, check: fn([Str], CommandResult)) {
  write_file("a.wav", bytes)
  for names in ["-", "a.wav", "a.wav a.wav"] {
    input = if names == "-" { bytes } else { [] }
    check(names.words().list(), run_command("{options} {names}", input: input))
  }
}

pub fn errors(names: [Str], problem: Str) -> Text {
  names.map(name => "batzc: {name}: {problem}\n").join("")
}

// However it's read, it gives the calls of `bat_pass` or none, and just this problem.
pub fn expect_wav(bytes: [u8], options: Str, has_calls: Bool, problem: Str = "") {
  run_each_way(bytes, options, (names, outcome) => {
    expect outcome == CommandResult {
      exit_code: if problem == "" { 0 } else { 1 },
      stdout: if has_calls { header + names.map(name => lines(name)).join("") } else { header },
      stderr: if problem == "" { "" } else { errors(names, problem) },
    }
  })
}

// However it's read, it gives just this problem, whatever its lines are.
pub fn expect_problem(bytes: [u8], options: Str, problem: Str) {
  run_each_way(bytes, options, (names, outcome) => {
    expect outcome.exit_code == 1 and outcome.stderr == errors(names, problem)
  })
}

test "a file that can't be read doesn't stop the others" with scenarios {
  with_tool(() => {
    write_file("cut.raw", raw_bytes(bat_pass()) + [u8(0)])
    expect run_command("--raw --rate 192000 gone.raw cut.raw a.raw") == CommandResult {
      exit_code: 1,
      stdout: header + lines("cut.raw") + lines("a.raw"),
      stderr: "batzc: gone.raw: no such file or folder\nbatzc: cut.raw: {cut_short}\n",
    }
  })
}

test "files print together what they print alone, however little each may hold" with scenarios {
  max_held = each(0, 100, max_held_bytes)
  options =
    each("--raw --rate 192000", "--raw --rate 192000 --dots", "--raw --rate 192000 --passes")
  names = ["a.raw", "quiet.raw", "cut.raw", "one.raw", "-", "one.raw", "gone.raw", "a.raw", "a.raw"]
  sound = raw_bytes(bat_pass())
  scenarios.run(() => run(max_held), autostart: false, () => {
    write_file("a.raw", sound)
    write_file("one.raw", sound[..3_000])
    write_file("cut.raw", sound[..3_001])
    write_file("quiet.raw", List.filled(500, u8(0)))

    var expected = CommandResult { exit_code: 1, stdout: run_command(options).stdout }
    for name in names {
      alone = run_command("{options} {name}", input: sound)
      expected.stdout += alone.stdout.cut('\n').1 else ""
      expected.stderr += alone.stderr
    }

    expect run_command("{options} {names.join(" ")}", input: sound) == expected
  })
}

test "files that come after a live feed are read once it has ended" with scenarios {
  with_tool(() => {
    write_file("later.raw", "")
    process = start_command("--raw --rate 192000 a.raw a.raw - later.raw a.raw")
    before = header + lines("a.raw") + lines("a.raw")
    expect becomes_true(1s, () => process.stdout() == before)

    write_file("later.raw", raw_bytes(bat_pass()))
    process.type_bytes([0, 0])
    process.close_input()
    expect process.wait_for_exit(1s) == 0
    expect process.stdout() == before + lines("later.raw") + lines("a.raw")
  })
}

test "a reader that goes away ends the tool with 141" with scenarios {
  with_tool(() => {
    process = start_command("--raw --rate 192000 a.raw")
    process.close_output()
    expect process.wait_for_exit(1m) == 141
  })
}

// The bat is in the second channel, and the first is silent.
fn stereo_bat_wav() -> Wav {
  bat = raw_bytes(bat_pass())
  Wav { format: extensible_stereo, sound: stereo_frames(List.filled(bat.size, u8(0)), bat) }
}

test "a WAV file's other chunks aren't taken for sound" with scenarios {
  sound = raw_bytes(bat_pass())
  bytes = Wav { sound, before: chunk("LIST", "odd"), after: chunk("guan", sound) }.bytes()
  with_tool(() => expect_wav(bytes, "", true))
}

test "one channel of an extensible 24-bit file is analyzed" with scenarios {
  bytes = stereo_bat_wav().bytes()
  with_tool(() => {
    expect_wav(bytes, "--channel 2", true)
    expect_wav(bytes, "", false)
    expect_wav(bytes, "--channel 3", false, "there's no channel 3")
  })
}

test "a file of floats is analyzed" with scenarios {
  bytes = Wav.of_floats(bat_pass().map(sample => (F32(sample) / 32_768.0).bits())).bytes()
  with_tool(() => expect_wav(bytes, "", true))
}

test "--rate restores a time-expanded recording" with scenarios {
  bytes = Wav { ..bat_wav(), format: Format { rate: each(19_200, 0) } }.bytes()
  with_tool(() => expect_wav(bytes, "--rate 192000", true))
}

test "a WAV file that doesn't know its size is read to its end" with scenarios {
  with_tool(() => {
    expect_wav(bat_wav(0).bytes(), "", true, counts_none)
    expect_wav(bat_wav(all_ones).bytes(), "", true)
    expect run_command("", input: bat_wav(0x7fff_f000).bytes())
      == CommandResult { stdout: header + lines("-") }
  })
}

test "an RF64 file has its size in another chunk" with scenarios {
  sound = raw_bytes(bat_pass())
  rf64 = Wav { sound, data_size: all_ones, rf64_size: sound.size }
  with_tool(() => {
    expect_wav(Wav { ..rf64, after: chunk("guan", sound) }.bytes(), "", true)
    expect_wav(Wav { ..rf64, data_size: 0 }.bytes(), "", true)
    expect_wav(Wav { ..rf64, rf64_size: 0 }.bytes(), "", true)
    expect_wav(Wav { ..rf64, rf64_size: 1 << 35 }.bytes(), "", true, cut_short)
  })
}

test "a WAV file that's cut short gives its calls, and an error" with scenarios {
  with_tool(() => expect_wav(bat_wav(each(20_000, 17_663)).bytes(), "", true, cut_short))
}

test "a 3 GB file that's cut short is an error from a pipe too" with scenarios {
  with_tool(() => expect_wav(bat_wav(3_000_000_000).bytes(), "", true, cut_short))
}

test "a WAV file that's short of its size is an error, unless that's a stand-in near 2 or 4 GB" (
  megabytes: u16,
) with scenarios {
  size = (1 + Int(megabytes) * 1_001 % 4_096) << 20
  if size % (1 << 31) == 0 { return }
  with_tool(() => expect_wav(bat_wav(size).bytes(), "", true, cut_short))
}

test "a recording with no samples is an error, and the next is still read" with scenarios {
  sound = sound_of([tone(34, 6, 32, 10_240)])
  with_tool(() => {
    write_file("dead.wav", wav_of([]).bytes())
    write_file("good.wav", wav_of(sound).bytes())
    expect run_command("dead.wav good.wav") == CommandResult {
      exit_code: 1,
      stdout: header
        + "good.wav,0.000172,49.152,49.152,0.000,0.976,,0,0,49.152,49.152,49.152,0.976\n",
      stderr: "batzc: dead.wav: {no_samples}\n",
    }

    expect run_command("--raw --rate 200000")
      == CommandResult { exit_code: 1, stdout: header, stderr: "batzc: -: {no_samples}\n" }
  })
}

test "no kind of recording passes without samples" with scenarios {
  (tag, bits) = each((u16(1), u16(16)), (1, 24), (3, 32))
  format = Format { channels: each(1, 2), bits, tag }
  options = each("", "--dots")
  with_tool(() => {
    expect_problem([], "--raw --rate 192000 {options}", no_samples)
    for data_size in [0, all_ones] {
      expect_problem(Wav { format, data_size }.bytes(), options, no_samples)
    }

    expect_problem(Wav { data_size: all_ones, rf64_size: 0 }.bytes(), options, no_samples)

    // A recording that has another error gets that one.
    expect_problem([0], "--raw --rate 192000 {options}", cut_short)
    expect_problem(Wav { format, data_size: 24 }.bytes(), options, cut_short)
    expect_problem(Wav { format }.bytes(), "--channel 3 {options}", "there's no channel 3")
  })
}

test "samples that are all zero are a quiet night" with scenarios {
  silence = List.filled(each(2, 64), u8(0))
  bytes = Wav { sound: silence, data_size: each(silence.size, all_ones) }.bytes()
  with_tool(() => expect_wav(bytes, "", false))
}

test "a float that isn't a number is an error, after the calls that follow it" with scenarios {
  var bits =
    List.filled_by(256, i => if 32 <= i < 224 and i % 4 >= 2 { F32(0.5).bits() } else { 0 })
  bits[8] = 0x7fbf_c300
  with_tool(() => {
    write_file("float.wav", Wav.of_floats(bits, 196_608).bytes())
    expect run_command("float.wav") == CommandResult {
      exit_code: 1,
      stdout: header
        + "float.wav,0.000172,49.152,49.152,0.000,0.813,,0,0,49.152,49.152,49.152,0.813\n",
      stderr: "batzc: float.wav: {not_a_number}\n",
    }

    expect_wav(Wav.of_floats(List.filled(100, 0x7fc0_0000)).bytes(), "", false, not_a_number)
  })
}

test "any NaN or infinity in the channel is one error, and changes no line" (seed: u32)
    with scenarios {
  var rng = random.new(Int(seed))
  channel = rng.below(2)
  options = "--channel {1 + channel} {["", "--dots"][rng.below(2)]}"

  // Each is a float, and a number that's analyzed as the same sample.
  sign = u32(rng.below(2)) << 31
  (bad, like) = if rng.below(2) == 0 {
    (sign | 0x7f80_0000, sign | 0x7f7f_ffff)
  } else {
    (sign | 0x7f80_0000 | u32(1 + rng.below(0x7f_ffff)), u32(0))
  }

  // There's more than a block of sound, and the other channel is all bad.
  sound = bat_pass()[..4_500]
  var bits = List.filled_by(2 * sound.size, i => if i % 2 == channel {
    (F32(sound[i / 2]) / 32_768.0).bits()
  } else {
    bad
  })

  at = 2 * [0, sound.size - 1, rng.below(sound.size)][rng.below(3)] + channel
  bits[at] = like
  good = Wav.of_floats(bits, channels: 2).bytes()
  bits[at] = bad
  bytes = Wav.of_floats(bits, channels: 2).bytes()
  with_tool(() => {
    expected = run_command(options, input: good)
    expect expected.exit_code == 0 and expected.stdout.lines().size > 1
    expect run_command(options, input: bytes).stdout == expected.stdout
    expect_problem(bytes, options, not_a_number)
  })
}

test "sound past a data size that's too small is an error, and not a quiet night" with scenarios {
  with_tool(() => expect_wav(bat_wav(100).bytes(), "", false, runs_on))
}

test "a second WAV file that's joined to the first is an error" with scenarios {
  with_tool(() => expect_wav(bat_wav().bytes() + bat_wav().bytes(), "", true, runs_on))
}

type Extra = notes(u8) | unpadded_notes(u8) | zeros(u8) | bare_sound | data_chunk | second_wav

fn Extra.bytes(self) -> List<u8> {
  match self {
    :notes(size) => chunk("guan", List.filled(size, u8('a')))
    :unpadded_notes(size) => Extra.notes(size).bytes()[..8 + Int(size)]
    :zeros(size) => List.filled(size, u8(0))
    :bare_sound => raw_bytes(bat_pass())
    :data_chunk => chunk("data", raw_bytes(bat_pass()))
    :second_wav => bat_wav().bytes()
  }
}

test "metadata after an empty data chunk isn't taken for samples" (sizes: (u8, u8?), zeros: u8)
    with scenarios {
  notes = [some(sizes.0), sizes.1]
    .filter_map(size => size)
    .map(size => Extra.notes(size).bytes())
    .join([])
  trailer = notes + List.filled(2 * Int(zeros % 4), u8(0))
  sizeless = Wav { data_size: all_ones, after: trailer }
  with_tool(() => {
    expect_problem(wav_of([]).bytes() + trailer, "", counts_none)
    expect_problem(sizeless.bytes(), "", no_samples)
    expect_problem(Wav { ..sizeless, rf64_size: 0 }.bytes(), "--dots", no_samples)

    // Sound that only begins like a chunk is still sound, and so is any raw feed.
    for after in [trailer + [u8(1), 0], copy notes[..notes.size - 2]] {
      expect run_command("", input: Wav { ..sizeless, after }.bytes()).exit_code == 0
    }

    expect run_command("--raw --rate 192000", input: trailer).exit_code == 0
  })
}

test "a WAV file passes only if all of its calls were given, whatever its size says or follows it" (
  wrong_size: u16?,
  extras: (Extra?, Extra?),
) with scenarios {
  var bytes = bat_wav(wrong_size.map(size => 1 + Int(size) % 18_000)).bytes(), call_count = 2
  for extra in [extras.0, extras.1].filter_map(extra => extra) {
    bytes.append(extra.bytes())
    if extra is :bare_sound | :data_chunk | :second_wav { call_count += 2 }
  }

  with_tool(() => {
    run_each_way(bytes, "", (names, outcome) => {
      if outcome.exit_code == 0 {
        expect outcome.stdout.lines().size == 1 + names.size * call_count
      }

      if wrong_size is none and call_count == 2 { expect outcome.exit_code == 0 }
    })
  })
}

test "what can't be analyzed is refused, with the reason" with scenarios {
  sound: List<u8> = [0, 0]
  data = chunk("data", sound)
  format = Format {}.bytes()
  with_tool(() => {
    for (bytes, problem) in [
      (List<u8>(), not_wav),
      (chunk("RIFF", "AVI "), not_wav),
      (riff(data), bad_header),
      (riff(chunk("fmt ", format)), bad_header),
      (riff(chunk("fmt ", format[..format.size - 2]) + data), bad_header),
      (Wav { format: Format { channels: 0 }, sound }.bytes(), bad_header),
      (Wav { format: Format { tag: extensible_tag }, sound }.bytes(), bad_header),
      (riff(chunk("junk", [], all_ones) + data), bad_header),
      (
        Wav { format: Format { rate: 0 }, sound }.bytes(),
        "the sample rate isn't from 8000 to 8000000 Hz",
      ),
      (
        Wav { format: Format { bits: 8 }, sound }.bytes(),
        "the samples aren't 16, 24 or 32-bit integers, or 32-bit floats",
      ),
    ] {
      expect_wav(bytes, "", false, problem)
    }

    expect run_command("--raw a.raw").exit_code == 2
  })
}

test "a damaged header is read or refused, and a truncated file is always refused" (
  position: u8,
  new_byte: u8?,
) with scenarios {
  var bytes = Wav { sound: List.filled(8, u8(0)) }.bytes()
  at = Int(position) % bytes.size
  if new_byte is some(byte) { bytes[at] = byte } else { bytes.truncate(at) }
  with_tool(() => {
    outcome = run_command("", input: bytes)
    is_refused = new_byte is none or outcome.stderr != ""
    expect outcome.stdout == header and outcome.exit_code == Int(is_refused)
  })
}

// Every kind of chunk, and 24-bit stereo frames with the sound in the second channel.
fn elaborate_wav() -> Wav {
  stereo = stereo_bat_wav()
  Wav {
    ..stereo,
    data_size: all_ones,
    rf64_size: stereo.sound.size,
    before: chunk("LIST", "odd"),
    after: chunk("guan", stereo.sound[..6_000]),
  }
}

test "a WAV header may arrive in pieces of any size" with scenarios {
  piece_size = each(1, 5, 13)
  bytes = elaborate_wav().bytes()
  slow_size = elaborate_wav().header_size() + 34  // This ends inside the sixth frame.
  with_tool(() => {
    process = start_command("--channel 2")
    for piece in bytes[..slow_size].chunks(piece_size) {
      process.type_bytes(piece)
      scenarios.wait(1ms)
    }

    process.type_bytes(bytes[slow_size..])
    process.close_input()
    expect process.wait_for_exit(1s) == 0
    expect process.stdout() == header + lines("-")
  })
}

test "a WAV file that ends anywhere in its header is refused, in turn or ahead" with scenarios {
  bytes = elaborate_wav().bytes()
  header_size = elaborate_wav().header_size()
  with_tool(() => {
    write_file("quiet.wav", Wav { sound: [0, 0] }.bytes())
    for size in 0..=header_size {
      problem = if size < riff([]).size {
        not_wav
      } else if size < header_size {
        bad_header
      } else {
        cut_short
      }

      write_file("cut.wav", bytes[..size])
      expect run_command("quiet.wav cut.wav quiet.wav -", input: bytes[..size]) == CommandResult {
        exit_code: 1,
        stdout: header,
        stderr: "batzc: cut.wav: {problem}\nbatzc: -: {problem}\n",
      }
    }
  })
}

// This isn't a scene, where a fault may also lose the output that it looks at.
test "on a failing disk, each file gives all its calls or is named in an error"
    with Fs, Disk, FileInfo, FileControl = FakeDisk.new(),
      Stdout, Console = FakeStdout.new(),
      Log = FakeLog.new(),
      Env = FakeEnv.new() {
  names = ["a.wav", "b.wav", "c.wav"][..each(1, 3)]
  for name in names {
    Fs.files[name] = bat_wav().bytes()
    Env.arguments.push(name)
  }

  exit_code = simulate(only: [:error, :slow], () => main())

  // A file that fails partway has given the calls that came before.
  var rest = Stdout.out.utf8_lossy().strip_prefix(header) else panic("the header comes first")
  var failures = 0
  for name in names {
    has_failed = Log.lines.any(line => line.starts_with("batzc: {name}: "))
    printed = rest.lines().filter(line => line.starts_with(name)).map(line => "{line}\n").join("")
    expect rest.starts_with(printed) and (has_failed or printed == lines(name))
    rest = rest[printed.size..]
    failures += Int(has_failed)
  }

  expect rest == "" and Log.lines.size == failures and exit_code == min(failures, 1)
}

const list_noise = "--raw --rate 200000 --noise-files"

fn one_call() -> List<u8> { sound_of([tone(40, 5, 32)]) }

fn stillness() -> List<u8> { sound_of([], 128) }

// Two pairs of dots, which are too few to make a call.
fn rustle() -> List<u8> { sound_of([tone(40, 2, 32), tone(400, 2, 40)]) }

test "--noise-files lists the recordings that have no call, with no header" with scenarios {
  with_tool(() => {
    write_file("2130.wav", wav_of(sound_of([tone(40, 5, 32)], 54)).bytes())
    write_file("2131.wav", wav_of(stillness()).bytes())
    write_file("2132.wav", wav_of(sound_of([tone(40, 5, 32)], 54)).bytes())
    expect run_command("--noise-files 2130.wav 2131.wav 2132.wav")
      == CommandResult { stdout: "2131.wav\n" }
  })
}

test "noise files are listed just as they were named, and stray dots are no call" with scenarios {
  with_tool(() => {
    write_file("pond, east.raw", stillness())
    write_file("bat.raw", one_call())
    write_file("night/a.raw", rustle())
    expect run_command("--raw --rate 200000 --dots night/a.raw").stdout.lines().size == 1 + 4
    expect run_command("{list_noise} 'pond, east.raw' bat.raw night/a.raw 'pond, east.raw'")
      == CommandResult { stdout: "pond, east.raw\nnight/a.raw\npond, east.raw\n" }
    expect run_command("{list_noise} ./night//a.raw")
      == CommandResult { stdout: "./night//a.raw\n" }
  })
}

test "the other options decide which files are noise" with scenarios {
  names = "cricket.raw faint.raw bat.raw"
  with_tool(() => {
    write_file("cricket.raw", sound_of([tone(40, 4, 112)]))
    write_file("faint.raw", sound_of([tone(40, 5, 32, 512)]))
    write_file("bat.raw", one_call())
    expect run_command("{list_noise} {names}") == CommandResult {}
    expect run_command("{list_noise} --lowest 20000 --threshold 1000 {names}")
      == CommandResult { stdout: "faint.raw\n" }

    // That cricket is a square wave, whose overtone is a call. A pure one has none.
    write_sound("cricket.raw", 200_000, 2.6, [steady(0.2, 2.2, 14.3, 5_120.0)])
    expect run_command("{list_noise} {names}") == CommandResult {}
    expect run_command("{list_noise} --lowest 20000 --threshold 1000 {names}")
      == CommandResult { stdout: "cricket.raw\nfaint.raw\n" }
  })
}

test "standard input is listed as -, once it has ended" with scenarios {
  with_tool(() => {
    expect run_command(list_noise, input: rustle()) == CommandResult { stdout: "-\n" }
    expect run_command(list_noise, input: one_call()) == CommandResult {}

    write_file("still.raw", stillness())
    process = start_command("{list_noise} still.raw - still.raw")
    process.type_bytes(rustle())
    scenarios.wait(1s)
    expect process.stdout() == "still.raw\n"

    process.close_input()
    expect process.wait_for_exit(1s) == 0 and process.stdout() == "still.raw\n-\nstill.raw\n"
  })
}

test "--noise-files is refused with --dots, --passes or a line feed in a name" with scenarios {
  with_tool(() => {
    write_file("still.raw", stillness())
    for options in [
      "{list_noise} --passes still.raw",
      "--raw --rate 200000 --dots --noise-files still.raw",
      "{list_noise} --dots --passes still.raw",
      "{list_noise} still.raw 'two\nlines.raw'",
    ] {
      refusal = run_command(options)
      expect refusal.exit_code == 2 and refusal.stdout == ""
      expect refusal.stderr.contains("--noise-files")
    }

    write_file("two\nlines.raw", stillness())
    expect run_command("--raw --rate 200000 'two\nlines.raw'") == CommandResult { stdout: header }
  })
}

test "a recording that gives an error is never listed, from a pipe, in its turn or ahead"
    with scenarios {
  with_tool(() => {
    write_file("still.wav", wav_of(stillness()).bytes())
    for (bytes, problem) in [
      (Wav { sound: stillness(), data_size: 4_096 }.bytes(), cut_short),
      (bat_wav(20_000).bytes(), cut_short),
      (wav_of([]).bytes(), no_samples),
      (Wav { after: chunk("guan", "note") }.bytes(), counts_none),
      (Wav.of_floats([0, 0x7fc0_0000, 0]).bytes(), not_a_number),
      (bat_wav(100).bytes(), runs_on),  // Its calls come after the samples that its header counts.
      (wav_of(stillness()).bytes() + bat_wav().bytes(), runs_on),
      (bat_wav().bytes() + bat_wav().bytes(), runs_on),
      (riff(chunk("fmt ", Format {}.bytes())), bad_header),
      (
        Wav { format: Format { rate: 8_000 }, sound: stillness() }.bytes(),
        "--lowest is more than half the sample rate of 8000 Hz",
      ),
    ] {
      write_file("a.wav", bytes)
      expect run_command("--noise-files a.wav - still.wav a.wav still.wav", input: bytes)
        == CommandResult {
          exit_code: 1,
          stdout: "still.wav\nstill.wav\n",
          stderr: errors(["a.wav", "-", "a.wav"], problem),
        }
    }
  })
}

type Trigger = missing | empty | heard(dots: u8, is_faint: Bool, is_cut: Bool)

// A sound has up to five dots, and it takes four to make a call.
fn Trigger.bytes(self) -> List<u8>? {
  match self {
    :missing => none
    :empty => List<u8>()
    :heard(dots, is_faint, is_cut) => {
      sound = tone(40, Int(dots % 6), 32, if is_faint { 512 } else { 5_120 })
      sound_of([sound]) + List.filled(Int(is_cut), u8(0))
    }
  }
}

test "a recording is listed just if it gives no line and no error without --noise-files" (
  triggers: [Trigger; 4],
  stdin_at: u8,
  is_deaf: Bool,
) with scenarios {
  options = "--raw --rate 200000 --threshold {if is_deaf { 1_000 } else { 100 }}"
  with_tool(() => {
    var names = List<Text>(), input = List<u8>(), expected = CommandResult {}
    for i, trigger in triggers {
      name = if i == Int(stdin_at % 8) { "-" } else { "{i}.raw" }
      if trigger.bytes() is some(bytes) {
        if name == "-" { input = bytes } else { write_file(name, bytes) }
      }

      alone = run_command("{options} {name}", input: input)
      if alone == CommandResult { stdout: header } { expected.stdout += "{name}\n" }
      expected.stderr += alone.stderr
      expected.exit_code = max(expected.exit_code, alone.exit_code)
      names.push(name)
    }

    expect run_command("{options} --noise-files {names.join(" ")}", input: input) == expected
  })
}

test "on a failing disk, a file is listed only if it's quiet and was read to its end"
    with Fs, Disk, FileInfo, FileControl = FakeDisk.new(),
      Stdout, Console = FakeStdout.new(),
      Log = FakeLog.new(),
      Env = FakeEnv.new() {
  names = ["still.wav", "bat.wav", "wind.wav"][..each(1, 3)]
  Env.arguments.push("--noise-files")
  for name in names {
    Fs.files[name] = if name == "bat.wav" { bat_wav().bytes() } else { wav_of(rustle()).bytes() }
    Env.arguments.push(name)
  }

  exit_code = simulate(only: [:error, :slow], () => main())

  read = names.filter(name => not Log.lines.any(line => line.starts_with("batzc: {name}: ")))
  expect Stdout.out.utf8_lossy().lines() == read.filter(name => name != "bat.wav")
  expect Log.lines.size == names.size - read.size and exit_code == min(Log.lines.size, 1)
}

test "a WAV with a data size of 0 isn't listed for its loose tag, or after a loss of power"
    with scenarios {
  with_tool(() => {
    write_file("tagged.wav", wav_of([]).bytes() + concat(["TAGSite 4", [u8(0); 119]]))
    write_file("lost power.wav", wav_of([]).bytes() + sound_of([], 64))
    write_file("quiet.wav", wav_of(stillness()).bytes())
    expect run_command("--noise-files tagged.wav 'lost power.wav' quiet.wav") == CommandResult {
      exit_code: 1,
      stdout: "quiet.wav\n",
      stderr: "batzc: tagged.wav: {counts_none}\nbatzc: lost power.wav: {counts_none}\n",
    }
  })
}

test "what follows a data size of 0 gives its calls, and then the error" with scenarios {
  with_tool(() => {
    expect run_command("", input: wav_of([]).bytes() + sound_of([tone(64, 6, 32)], 60))
      == CommandResult {
        exit_code: 1,
        stdout: header + "-,0.000325,49.152,49.152,0.000,0.976,,0,0,49.152,49.152,49.152,0.976\n",
        stderr: "batzc: -: {counts_none}\n",
      }
  })
}

test "no WAV whose header counts no samples exits with 0, or is listed" (
  extra: Extra?,
  rest: List<u8>,
  is_rf64: Bool,
  view: View,
) with scenarios {
  start = if is_rf64 { Wav { rf64_size: 0 } } else { wav_of([]) }
  bytes = start.bytes() + (extra.map(some_extra => some_extra.bytes()) else []) + rest
  option = match view {
    :calls => ""
    :dots => "--dots"
    :passes => "--passes"
    :noise_files => "--noise-files"
  }

  with_tool(() => {
    run_each_way(bytes, option, (names, outcome) => {
      expect outcome.exit_code == 1 and outcome.stderr.count("no samples") == names.size
      if view is :noise_files { expect outcome.stdout == "" }
    })
  })
}

fn write_sound(name: Str, rate: Int, length: F64, chirps: [Chirp], hiss: Int = 0) {
  write_file(
    name,
    raw_bytes(sounds.recording(rate, length, chirps, hiss).map(x => x + sounds.offset)),
  )
}

test "a bat isn't listed for a louder cricket or bird below --lowest, which is listed alone"
    with scenarios {
  (options, low) =
    each(("--lowest 15000", steady(0.0, 6.0, 12.0, 9_000.0)), ("", steady(0.0, 6.0, 5.0, 10_000.0)))
  bat = Chirp { ..steady(1.5, 3.0, 60.0, 1_000.0), to: 45.0 }
  with_tool(() => {
    write_sound("both.raw", 192_000, 6.0, [bat, low])
    write_sound("low.raw", 192_000, 6.0, [low])
    expect run_command(
      "--raw --rate 192000 --noise-files --threshold 200 {options} both.raw low.raw"
    ) == CommandResult { stdout: "low.raw\n" }
  })
}

test "a noctule with a strong harmonic isn't listed when --lowest is raised" with scenarios {
  noctule = Chirp { ..steady(0.5, 6.0, 18.5, 8_000.0), to: 18.0 }
  with_tool(() => {
    write_sound("noctule.raw", 192_000, 7.0, [noctule, noctule.harmonic(0.4, each(0.0, 0.5))])
    expect run_command("--raw --rate 192000 --noise-files --lowest 15000 noctule.raw")
      == CommandResult {}
  })
}

test "a lesser horseshoe bat at four times the threshold isn't listed, but a faint one is"
    with scenarios {
  call = Chirp { ..steady(0.5, 4.0, 110.0, 4_050.0), phase: each(0.0, 0.01, 0.02, 0.03) }
  with_tool(() => {
    write_sound("horseshoe.raw", 250_000, 5.0, [call])
    write_sound("faint.raw", 250_000, 3.0, [steady(0.5, 2.0, 110.0, 500.0)])
    expect run_command("--raw --rate 250000 --noise-files --threshold 1000 horseshoe.raw faint.raw")
      == CommandResult { stdout: "faint.raw\n" }
  })
}

test "a call at a quarter or a third of the rate isn't listed, though its samples fall on its zeros"
    with scenarios {
  (rate, khz, phase) = each((192_000, 48.0, 0.0), (250_000, 250.0 / 3.0, 1.0 / 3.0))
  with_tool(() => {
    write_sound("bat.raw", rate, 5.0, [Chirp { ..steady(0.5, 4.0, khz, 8_000.0), phase }], 48)
    expect run_command("--raw --rate {rate} --noise-files bat.raw") == CommandResult {}
  })
}
