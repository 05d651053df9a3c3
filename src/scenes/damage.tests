// A damaged recording never passes for a quiet night.
import random
import server/scenarios { CommandResult, run_command, write_file }
import ../findings { View }
import ../main {
  bat_pass, bat_wav, counts_none, cut_short, errors, expect_problem, expect_wav, header, high_call,
  high_line, low_call, no_samples, not_a_number, run_each_way, runs_on, wav_of, with_tool,
}
import ../sounds { raw_bytes, sound_of, tone }
import ../wavs { Format, Wav, all_ones, chunk }

// What may follow a WAV's data chunk.
type Extra = notes(u8) | unpadded_notes(u8) | zeros(u8) | bare_sound | data_chunk | second_wav

fn Extra.bytes(self) -> List<u8> {
  match self {
    :notes(size) => chunk("guan", List.filled(size, u8('a')))
    :unpadded_notes(size) => Extra.notes(size).bytes()[..8 + Int(size)]
    :zeros(size) => List.filled(size, u8(0))
    :bare_sound => raw_bytes(bat_pass())
    :data_chunk => chunk("data", raw_bytes(bat_pass()))
    :second_wav => bat_wav().bytes()
  }
}

test "a WAV file that's cut short gives its calls, and an error" with scenarios {
  with_tool(() => expect_wav(bat_wav(each(20_000, 17_663)).bytes(), "", true, cut_short))
}

test "a 3 GB file that's cut short is an error from a pipe too" with scenarios {
  with_tool(() => expect_wav(bat_wav(3_000_000_000).bytes(), "", true, cut_short))
}

test "a WAV file that's short of its size is an error, unless that's a stand-in near 2 or 4 GB" (
  megabytes: u16,
) with scenarios {
  size = (1 + Int(megabytes) * 1_001 % 4_096) << 20
  if size % (1 << 31) == 0 { return }
  with_tool(() => expect_wav(bat_wav(size).bytes(), "", true, cut_short))
}

test "a recording with no samples is an error, and the next is still read" with scenarios {
  sound = sound_of([tone(34, 6, 32, 10_240)])
  with_tool(() => {
    write_file("dead.wav", wav_of([]).bytes())
    write_file("good.wav", wav_of(sound).bytes())
    expect run_command("dead.wav good.wav") == CommandResult {
      exit_code: 1,
      stdout: header
        + "good.wav,0.000172,49.152,49.152,0.000,0.976,,0,0,49.152,49.152,49.152,0.976\n",
      stderr: "batzc: dead.wav: {no_samples}\n",
    }

    expect run_command("--raw --rate 200000")
      == CommandResult { exit_code: 1, stdout: header, stderr: "batzc: -: {no_samples}\n" }
  })
}

test "no kind of recording passes without samples" with scenarios {
  (tag, bits) = each((u16(1), u16(16)), (1, 24), (3, 32))
  format = Format { channels: each(1, 2), bits, tag }
  options = each("", "--dots")
  with_tool(() => {
    expect_problem([], "--raw --rate 192000 {options}", no_samples)
    for data_size in [0, all_ones] {
      expect_problem(Wav { format, data_size }.bytes(), options, no_samples)
    }

    expect_problem(Wav { data_size: all_ones, rf64_size: 0 }.bytes(), options, no_samples)

    // A recording that has another error gets that one.
    expect_problem([0], "--raw --rate 192000 {options}", cut_short)
    expect_problem(Wav { format, data_size: 24 }.bytes(), options, cut_short)
    expect_problem(Wav { format }.bytes(), "--channel 3 {options}", "there's no channel 3")
  })
}

test "metadata after an empty data chunk isn't taken for samples" (sizes: (u8, u8?), zeros: u8)
    with scenarios {
  notes = [some(sizes.0), sizes.1]
    .filter_map(size => size)
    .map(size => Extra.notes(size).bytes())
    .join([])
  trailer = notes + List.filled(2 * Int(zeros % 4), u8(0))
  sizeless = Wav { data_size: all_ones, after: trailer }
  with_tool(() => {
    expect_problem(wav_of([]).bytes() + trailer, "", counts_none)
    expect_problem(sizeless.bytes(), "", no_samples)
    expect_problem(Wav { ..sizeless, rf64_size: 0 }.bytes(), "--dots", no_samples)

    // Sound that only begins like a chunk is still sound, and so is any raw feed.
    for after in [trailer + [u8(1), 0], copy notes[..notes.size - 2]] {
      expect run_command("", input: Wav { ..sizeless, after }.bytes()).exit_code == 0
    }

    expect run_command("--raw --rate 192000", input: trailer).exit_code == 0
  })
}

test "samples that are all zero are a quiet night" with scenarios {
  silence = List.filled(each(2, 64), u8(0))
  bytes = Wav { sound: silence, data_size: each(silence.size, all_ones) }.bytes()
  with_tool(() => expect_wav(bytes, "", false))
}

test "what follows a data size of 0 gives its calls, and then the error" with scenarios {
  with_tool(() => {
    expect run_command("", input: wav_of([]).bytes() + sound_of([tone(64, 6, 32)], 60))
      == CommandResult {
        exit_code: 1,
        stdout: header + "-,0.000325,49.152,49.152,0.000,0.976,,0,0,49.152,49.152,49.152,0.976\n",
        stderr: "batzc: -: {counts_none}\n",
      }
  })
}

test "no WAV whose header counts no samples exits with 0, or is listed" (
  extra: Extra?,
  rest: List<u8>,
  is_rf64: Bool,
  view: View,
) with scenarios {
  start = if is_rf64 { Wav { rf64_size: 0 } } else { wav_of([]) }
  bytes = start.bytes() + (extra.map(some_extra => some_extra.bytes()) else []) + rest
  option = match view {
    :calls => ""
    :dots => "--dots"
    :passes => "--passes"
    :noise_files => "--noise-files"
  }

  with_tool(() => {
    run_each_way(bytes, option, (names, outcome) => {
      expect outcome.exit_code == 1 and outcome.stderr.count("no samples") == names.size
      if view is :noise_files { expect outcome.stdout == "" }
    })
  })
}

test "a float that isn't a number is an error, after the calls that follow it" with scenarios {
  var bits =
    List.filled_by(256, i => if 32 <= i < 224 and i % 4 >= 2 { F32(0.5).bits() } else { 0 })
  bits[8] = 0x7fbf_c300
  with_tool(() => {
    write_file("float.wav", Wav.of_floats(bits, 196_608).bytes())
    expect run_command("float.wav") == CommandResult {
      exit_code: 1,
      stdout: header
        + "float.wav,0.000172,49.152,49.152,0.000,0.813,,0,0,49.152,49.152,49.152,0.813\n",
      stderr: "batzc: float.wav: {not_a_number}\n",
    }

    expect_wav(Wav.of_floats(List.filled(100, 0x7fc0_0000)).bytes(), "", false, not_a_number)
  })
}

test "any NaN or infinity in the channel is one error, and changes no line" (seed: u32)
    with scenarios {
  var rng = random.new(Int(seed))
  channel = rng.below(2)
  options = "--channel {1 + channel} {["", "--dots"][rng.below(2)]}"

  // Each is a float, and a number that's analyzed as the same sample.
  sign = u32(rng.below(2)) << 31
  (bad, like) = if rng.below(2) == 0 {
    (sign | 0x7f80_0000, sign | 0x7f7f_ffff)
  } else {
    (sign | 0x7f80_0000 | u32(1 + rng.below(0x7f_ffff)), u32(0))
  }

  // There's more than a block of sound, and the other channel is all bad.
  sound = bat_pass()[..4_500]
  var bits = List.filled_by(2 * sound.size, i => if i % 2 == channel {
    (F32(sound[i / 2]) / 32_768.0).bits()
  } else {
    bad
  })

  at = 2 * [0, sound.size - 1, rng.below(sound.size)][rng.below(3)] + channel
  bits[at] = like
  good = Wav.of_floats(bits, channels: 2).bytes()
  bits[at] = bad
  bytes = Wav.of_floats(bits, channels: 2).bytes()
  with_tool(() => {
    expected = run_command(options, input: good)
    expect expected.exit_code == 0 and expected.stdout.lines().size > 1
    expect run_command(options, input: bytes).stdout == expected.stdout
    expect_problem(bytes, options, not_a_number)
  })
}

test "sound past a data size that's too small is an error, and not a quiet night" with scenarios {
  with_tool(() => expect_wav(bat_wav(100).bytes(), "", false, runs_on))
}

test "a second WAV file that's joined to the first is an error" with scenarios {
  with_tool(() => {
    expect_wav(bat_wav().bytes() + bat_wav().bytes(), "", true, runs_on)
    expect run_command("", input: wav_of(high_call()).bytes() + wav_of(low_call()).bytes())
      == CommandResult {
        exit_code: 1,
        stdout: header + high_line("-"),
        stderr: errors(["-"], runs_on),
      }
  })
}

test "a WAV file passes only if all of its calls were given, whatever its size says or follows it" (
  wrong_size: u16?,
  extras: (Extra?, Extra?),
) with scenarios {
  var bytes = bat_wav(wrong_size.map(size => 1 + Int(size) % 18_000)).bytes(), call_count = 2
  for extra in [extras.0, extras.1].filter_map(extra => extra) {
    bytes.append(extra.bytes())
    if extra is :bare_sound | :data_chunk | :second_wav { call_count += 2 }
  }

  with_tool(() => {
    run_each_way(bytes, "", (names, outcome) => {
      if outcome.exit_code == 0 {
        expect outcome.stdout.lines().size == 1 + names.size * call_count
      }

      if wrong_size is none and call_count == 2 { expect outcome.exit_code == 0 }
    })
  })
}

test "a recording with several kinds of damage gets one error" with scenarios {
  nan = Wav.of_floats([0x7fc0_0000])
  (uncounted, sizeless) = (Wav { data_size: 0 }.bytes(), Wav { data_size: all_ones }.bytes())
  notes = chunk("guan", nan.sound)
  stray: List<u8> = [1]
  with_tool(() => {
    for (bytes, problem) in [
      (uncounted, no_samples),
      (uncounted + stray, counts_none),
      (uncounted + notes, counts_none),
      (Wav { ..nan, data_size: 0 }.bytes(), counts_none),
      (Wav { ..nan, data_size: 0 }.bytes() + stray, counts_none),
      (Wav { data_size: 2 }.bytes(), cut_short),
      (sizeless + stray, cut_short),
      (sizeless + notes + stray, cut_short),
      (Wav { ..nan, data_size: 3 }.bytes(), cut_short),
      (Wav { ..nan, data_size: 8 }.bytes(), cut_short),
      (Wav { ..nan, data_size: all_ones }.bytes() + stray, cut_short),
      (nan.bytes() + stray, not_a_number),
      (Wav { format: nan.format, data_size: all_ones }.bytes() + notes, not_a_number),
    ] {
      expect_wav(bytes, "", false, problem)
    }
  })
}
