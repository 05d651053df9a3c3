// What the command lists with --noise-files.
import server/scenarios { CommandResult, run_command, start_command, write_file }
import ../main {
  bad_header, bat_wav, counts_none, cut_short, errors, header, no_samples, not_a_number, one_call,
  runs_on, rustle, stillness, wav_of, with_tool,
}
import ../sounds { Chirp, raw_bytes, sound_of, steady, tone }
import ../wavs { Format, Wav, chunk, riff }

const list_noise = "--raw --rate 200000 --noise-files"

fn write_sound(name: Str, rate: Int, length: F64, chirps: [Chirp], hiss: Int = 0) {
  write_file(
    name,
    raw_bytes(sounds.recording(rate, length, chirps, hiss).map(x => x + sounds.offset)),
  )
}

test "--noise-files lists the recordings that have no call, with no header" with scenarios {
  with_tool(() => {
    write_file("2130.wav", wav_of(sound_of([tone(40, 5, 32)], 54)).bytes())
    write_file("2131.wav", wav_of(stillness()).bytes())
    write_file("2132.wav", wav_of(sound_of([tone(40, 5, 32)], 54)).bytes())
    expect run_command("--noise-files 2130.wav 2131.wav 2132.wav")
      == CommandResult { stdout: "2131.wav\n" }
  })
}

test "noise files are listed just as they were named, and stray dots are no call" with scenarios {
  with_tool(() => {
    write_file("pond, east.raw", stillness())
    write_file("bat.raw", one_call())
    write_file("night/a.raw", rustle())
    expect run_command("--raw --rate 200000 --dots night/a.raw").stdout.lines().size == 1 + 4
    expect run_command("{list_noise} 'pond, east.raw' bat.raw night/a.raw 'pond, east.raw'")
      == CommandResult { stdout: "pond, east.raw\nnight/a.raw\npond, east.raw\n" }
    expect run_command("{list_noise} ./night//a.raw")
      == CommandResult { stdout: "./night//a.raw\n" }
  })
}

test "standard input is listed as -, once it has ended" with scenarios {
  with_tool(() => {
    expect run_command(list_noise, input: rustle()) == CommandResult { stdout: "-\n" }
    expect run_command(list_noise, input: one_call()) == CommandResult {}

    write_file("still.raw", stillness())
    process = start_command("{list_noise} still.raw - still.raw")
    process.type_bytes(rustle())
    scenarios.wait(1s)
    expect process.stdout() == "still.raw\n"

    process.close_input()
    expect process.wait_for_exit(1s) == 0 and process.stdout() == "still.raw\n-\nstill.raw\n"
  })
}

test "the other options decide which files are noise" with scenarios {
  names = "cricket.raw faint.raw bat.raw"
  with_tool(() => {
    write_file("cricket.raw", sound_of([tone(40, 4, 112)]))
    write_file("faint.raw", sound_of([tone(40, 5, 32, 512)]))
    write_file("bat.raw", one_call())
    expect run_command("{list_noise} {names}") == CommandResult {}
    expect run_command("{list_noise} --lowest 20000 --threshold 1000 {names}")
      == CommandResult { stdout: "faint.raw\n" }

    // That cricket is a square wave, whose overtone is a call. A pure one has none.
    write_sound("cricket.raw", 200_000, 2.6, [steady(0.2, 2.2, 14.3, 5_120.0)])
    expect run_command("{list_noise} {names}") == CommandResult {}
    expect run_command("{list_noise} --lowest 20000 --threshold 1000 {names}")
      == CommandResult { stdout: "cricket.raw\nfaint.raw\n" }
  })
}

test "--noise-files is refused with --dots, --passes or a line feed in a name" with scenarios {
  with_tool(() => {
    write_file("still.raw", stillness())
    for options in [
      "{list_noise} --passes still.raw",
      "--raw --rate 200000 --dots --noise-files still.raw",
      "{list_noise} --dots --passes still.raw",
      "{list_noise} still.raw 'two\nlines.raw'",
    ] {
      refusal = run_command(options)
      expect refusal.exit_code == 2 and refusal.stdout == ""
      expect refusal.stderr.contains("--noise-files")
    }

    write_file("two\nlines.raw", stillness())
    expect run_command("--raw --rate 200000 'two\nlines.raw'") == CommandResult { stdout: header }
  })
}

type Trigger = missing | empty | heard(dots: u8, is_faint: Bool, is_cut: Bool)

// A sound has up to five dots, and it takes four to make a call.
fn Trigger.bytes(self) -> List<u8>? {
  match self {
    :missing => none
    :empty => List<u8>()
    :heard(dots, is_faint, is_cut) => {
      sound = tone(40, Int(dots % 6), 32, if is_faint { 512 } else { 5_120 })
      sound_of([sound]) + List.filled(Int(is_cut), u8(0))
    }
  }
}

test "a recording is listed just if it gives no line and no error without --noise-files" (
  triggers: [Trigger; 4],
  stdin_at: u8,
  is_deaf: Bool,
) with scenarios {
  options = "--raw --rate 200000 --threshold {if is_deaf { 1_000 } else { 100 }}"
  with_tool(() => {
    var names = List<Text>(), input = List<u8>(), expected = CommandResult {}
    for i, trigger in triggers {
      name = if i == Int(stdin_at % 8) { "-" } else { "{i}.raw" }
      if trigger.bytes() is some(bytes) {
        if name == "-" { input = bytes } else { write_file(name, bytes) }
      }

      alone = run_command("{options} {name}", input: input)
      if alone == CommandResult { stdout: header } { expected.stdout += "{name}\n" }
      expected.stderr += alone.stderr
      expected.exit_code = max(expected.exit_code, alone.exit_code)
      names.push(name)
    }

    expect run_command("{options} --noise-files {names.join(" ")}", input: input) == expected
  })
}

test "a recording that gives an error is never listed, from a pipe, in its turn or ahead"
    with scenarios {
  with_tool(() => {
    write_file("still.wav", wav_of(stillness()).bytes())
    for (bytes, problem) in [
      (Wav { sound: stillness(), data_size: 4_096 }.bytes(), cut_short),
      (bat_wav(20_000).bytes(), cut_short),
      (wav_of([]).bytes(), no_samples),
      (Wav { after: chunk("guan", "note") }.bytes(), counts_none),
      (Wav.of_floats([0, 0x7fc0_0000, 0]).bytes(), not_a_number),
      (bat_wav(100).bytes(), runs_on),  // Its calls come after the samples that its header counts.
      (wav_of(stillness()).bytes() + bat_wav().bytes(), runs_on),
      (bat_wav().bytes() + bat_wav().bytes(), runs_on),
      (riff(chunk("fmt ", Format {}.bytes())), bad_header),
      (
        Wav { format: Format { rate: 8_000 }, sound: stillness() }.bytes(),
        "--lowest is more than half the sample rate of 8000 Hz",
      ),
    ] {
      write_file("a.wav", bytes)
      expect run_command("--noise-files a.wav - still.wav a.wav still.wav", input: bytes)
        == CommandResult {
          exit_code: 1,
          stdout: "still.wav\nstill.wav\n",
          stderr: errors(["a.wav", "-", "a.wav"], problem),
        }
    }
  })
}

test "a WAV with a data size of 0 isn't listed for its loose tag, or after a loss of power"
    with scenarios {
  with_tool(() => {
    write_file("tagged.wav", wav_of([]).bytes() + concat(["TAGSite 4", [u8(0); 119]]))
    write_file("lost power.wav", wav_of([]).bytes() + sound_of([], 64))
    write_file("quiet.wav", wav_of(stillness()).bytes())
    expect run_command("--noise-files tagged.wav 'lost power.wav' quiet.wav") == CommandResult {
      exit_code: 1,
      stdout: "quiet.wav\n",
      stderr: "batzc: tagged.wav: {counts_none}\nbatzc: lost power.wav: {counts_none}\n",
    }
  })
}

test "a bat isn't listed for a louder cricket or bird below --lowest, which is listed alone"
    with scenarios {
  (options, low) =
    each(("--lowest 15000", steady(0.0, 6.0, 12.0, 9_000.0)), ("", steady(0.0, 6.0, 5.0, 10_000.0)))
  bat = Chirp { ..steady(1.5, 3.0, 60.0, 1_000.0), to: 45.0 }
  with_tool(() => {
    write_sound("both.raw", 192_000, 6.0, [bat, low])
    write_sound("low.raw", 192_000, 6.0, [low])
    expect run_command(
      "--raw --rate 192000 --noise-files --threshold 200 {options} both.raw low.raw"
    ) == CommandResult { stdout: "low.raw\n" }
  })
}

test "a noctule with a strong harmonic isn't listed when --lowest is raised" with scenarios {
  noctule = Chirp { ..steady(0.5, 6.0, 18.5, 8_000.0), to: 18.0 }
  with_tool(() => {
    write_sound("noctule.raw", 192_000, 7.0, [noctule, noctule.harmonic(0.4, each(0.0, 0.5))])
    expect run_command("--raw --rate 192000 --noise-files --lowest 15000 noctule.raw")
      == CommandResult {}
  })
}

test "a lesser horseshoe bat at four times the threshold isn't listed, but a faint one is"
    with scenarios {
  call = Chirp { ..steady(0.5, 4.0, 110.0, 4_050.0), phase: each(0.0, 0.01, 0.02, 0.03) }
  with_tool(() => {
    write_sound("horseshoe.raw", 250_000, 5.0, [call])
    write_sound("faint.raw", 250_000, 3.0, [steady(0.5, 2.0, 110.0, 500.0)])
    expect run_command("--raw --rate 250000 --noise-files --threshold 1000 horseshoe.raw faint.raw")
      == CommandResult { stdout: "faint.raw\n" }
  })
}

test "a call at a quarter or a third of the rate isn't listed, though its samples fall on its zeros"
    with scenarios {
  (rate, khz, phase) = each((192_000, 48.0, 0.0), (250_000, 250.0 / 3.0, 1.0 / 3.0))
  with_tool(() => {
    write_sound("bat.raw", rate, 5.0, [Chirp { ..steady(0.5, 4.0, khz, 8_000.0), phase }], 48)
    expect run_command("--raw --rate {rate} --noise-files bat.raw") == CommandResult {}
  })
}
