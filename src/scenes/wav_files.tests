// The kinds of WAV file that are read, and the headers that are refused.
import server/scenarios { CommandResult, run_command, start_command, write_file }
import ../main {
  bad_header, bat_pass, bat_wav, counts_none, cut_short, errors, expect_wav, header, high_call,
  high_line, lines, low_call, not_wav, stillness, wav_of, with_tool,
}
import ../sounds { raw_bytes, sound_of, tone }
import ../wavs {
  Format, Wav, all_ones, chunk, extensible_stereo, extensible_tag, riff, stereo_frames,
}

// The bat is in the second channel, and the first is silent.
fn stereo_bat_wav() -> Wav {
  bat = raw_bytes(bat_pass())
  Wav { format: extensible_stereo, sound: stereo_frames(List.filled(bat.size, u8(0)), bat) }
}

// Every kind of chunk, and 24-bit stereo frames with the sound in the second channel.
fn elaborate_wav() -> Wav {
  stereo = stereo_bat_wav()
  Wav {
    ..stereo,
    data_size: all_ones,
    rf64_size: stereo.sound.size,
    before: chunk("LIST", "odd"),
    after: chunk("guan", stereo.sound[..6_000]),
  }
}

test "a WAV file's other chunks aren't taken for sound" with scenarios {
  sound = raw_bytes(bat_pass())
  bytes = Wav { sound, before: chunk("LIST", "odd"), after: chunk("guan", sound) }.bytes()
  with_tool(() => expect_wav(bytes, "", true))
}

test "a name is quoted if it has to be, and a call in a chunk of metadata isn't heard"
    with scenarios {
  wav = Wav {
    ..wav_of(high_call()),
    before: chunk("LIST", "odd"),
    after: chunk("guan", low_call()),
  }

  with_tool(() => {
    write_file(`pond, "east".wav`, wav.bytes())
    expect run_command(`'pond, "east".wav'`)
      == CommandResult { stdout: header + high_line(`"pond, ""east"".wav"`) }
  })
}

test "one channel of an extensible 24-bit file is analyzed" with scenarios {
  bytes = stereo_bat_wav().bytes()
  with_tool(() => {
    expect_wav(bytes, "--channel 2", true)
    expect_wav(bytes, "", false)
    expect_wav(bytes, "--channel 3", false, "there's no channel 3")
  })
}

test "--channel picks one of two calls, and is an error for a file that lacks it" with scenarios {
  stereo = Wav {
    format: Format { rate: 196_608, channels: 2, bits: 24 },
    sound: stereo_frames(low_call(), high_call()),
  }

  with_tool(() => {
    write_file("mono.wav", wav_of(low_call()).bytes())
    write_file("stereo.wav", stereo.bytes())
    expect run_command("--channel 2 mono.wav stereo.wav") == CommandResult {
      exit_code: 1,
      stdout: header + high_line("stereo.wav"),
      stderr: errors(["mono.wav"], "there's no channel 2"),
    }
  })
}

test "a file of floats is analyzed" with scenarios {
  bytes = Wav.of_floats(bat_pass().map(sample => (F32(sample) / 32_768.0).bits())).bytes()
  with_tool(() => expect_wav(bytes, "", true))
}

test "--rate restores a time-expanded recording" with scenarios {
  bytes = Wav { ..bat_wav(), format: Format { rate: each(19_200, 0) } }.bytes()
  with_tool(() => expect_wav(bytes, "--rate 192000", true))
}

test "a time-expanded recording at a low rate needs --rate, and isn't listed without it"
    with scenarios {
  slow = Wav { format: Format { rate: 12_288 }, sound: sound_of([tone(40, 5, 40)], 14) }
  with_tool(() => {
    write_file("slow.wav", slow.bytes())
    write_file("quiet.wav", wav_of(stillness()).bytes())
    line = "slow.wav,0.000325,24.576,24.576,0.000,1.627,,0,0,24.576,24.576,24.576,1.627\n"
    expect run_command("--rate 122880 slow.wav") == CommandResult { stdout: header + line }
    expect run_command("--noise-files slow.wav gone.wav quiet.wav") == CommandResult {
      exit_code: 1,
      stdout: "quiet.wav\n",
      stderr: errors(["slow.wav"], "--lowest is more than half the sample rate of 12288 Hz")
        + errors(["gone.wav"], "no such file or folder"),
    }
  })
}

test "a WAV file that doesn't know its size is read to its end" with scenarios {
  with_tool(() => {
    expect_wav(bat_wav(0).bytes(), "", true, counts_none)
    expect_wav(bat_wav(all_ones).bytes(), "", true)
    expect run_command("", input: bat_wav(0x7fff_f000).bytes())
      == CommandResult { stdout: header + lines("-") }
  })
}

test "an RF64 file has its size in another chunk" with scenarios {
  sound = raw_bytes(bat_pass())
  rf64 = Wav { sound, data_size: all_ones, rf64_size: sound.size }
  with_tool(() => {
    expect_wav(Wav { ..rf64, after: chunk("guan", sound) }.bytes(), "", true)
    expect_wav(Wav { ..rf64, data_size: 0 }.bytes(), "", true)
    expect_wav(Wav { ..rf64, rf64_size: 0 }.bytes(), "", true)
    expect_wav(Wav { ..rf64, rf64_size: 1 << 35 }.bytes(), "", true, cut_short)
  })
}

test "an RF64 file's samples end at its real size, even if its data size is 0" with scenarios {
  sound = high_call()
  wav = Wav {
    ..wav_of(sound),
    data_size: 0,
    rf64_size: sound.size,
    after: chunk("guan", low_call()),
  }

  with_tool(() => {
    write_file("big.wav", wav.bytes())
    expect run_command("big.wav -", input: wav.bytes())
      == CommandResult { stdout: header + high_line("big.wav") + high_line("-") }
  })
}

test "a WAV header may arrive in pieces of any size" with scenarios {
  piece_size = each(1, 5, 13)
  bytes = elaborate_wav().bytes()
  slow_size = elaborate_wav().header_size() + 34  // This ends inside the sixth frame.
  with_tool(() => {
    process = start_command("--channel 2")
    for piece in bytes[..slow_size].chunks(piece_size) {
      process.type_bytes(piece)
      scenarios.wait(1ms)
    }

    process.type_bytes(bytes[slow_size..])
    process.close_input()
    expect process.wait_for_exit(1s) == 0
    expect process.stdout() == header + lines("-")
  })
}

test "a piped WAV's last call is printed once all its samples are in, though the pipe stays open"
    with scenarios {
  with_tool(() => {
    process = start_command("")
    process.type_bytes(bat_wav().bytes())
    expect scenarios.becomes_true(1s, () => process.stdout() == header + lines("-"))
  })
}

test "what can't be analyzed is refused, with the reason" with scenarios {
  sound: List<u8> = [0, 0]
  data = chunk("data", sound)
  format = Format {}.bytes()
  with_tool(() => {
    for (bytes, problem) in [
      (List<u8>(), not_wav),
      (chunk("RIFF", "AVI "), not_wav),
      (riff(data), bad_header),
      (riff(chunk("fmt ", format)), bad_header),
      (riff(chunk("fmt ", format[..format.size - 2]) + data), bad_header),
      (Wav { format: Format { channels: 0 }, sound }.bytes(), bad_header),
      (Wav { format: Format { tag: extensible_tag }, sound }.bytes(), bad_header),
      (riff(chunk("junk", [], all_ones) + data), bad_header),
      (
        Wav { format: Format { rate: 0 }, sound }.bytes(),
        "the sample rate isn't from 8000 to 8000000 Hz",
      ),
      (
        Wav { format: Format { bits: 8 }, sound }.bytes(),
        "the samples aren't 16, 24 or 32-bit integers, or 32-bit floats",
      ),
    ] {
      expect_wav(bytes, "", false, problem)
    }

    expect run_command("--raw a.raw").exit_code == 2
  })
}

test "a damaged header is read or refused, and a truncated file is always refused" (
  position: u8,
  new_byte: u8?,
) with scenarios {
  var bytes = Wav { sound: List.filled(8, u8(0)) }.bytes()
  at = Int(position) % bytes.size
  if new_byte is some(byte) { bytes[at] = byte } else { bytes.truncate(at) }
  with_tool(() => {
    outcome = run_command("", input: bytes)
    is_refused = new_byte is none or outcome.stderr != ""
    expect outcome.stdout == header and outcome.exit_code == Int(is_refused)
  })
}

test "a WAV file that ends anywhere in its header is refused, in turn or ahead" with scenarios {
  bytes = elaborate_wav().bytes()
  header_size = elaborate_wav().header_size()
  with_tool(() => {
    write_file("quiet.wav", Wav { sound: [0, 0] }.bytes())
    for size in 0..=header_size {
      problem = if size < riff([]).size {
        not_wav
      } else if size < header_size {
        bad_header
      } else {
        cut_short
      }

      write_file("cut.wav", bytes[..size])
      expect run_command("quiet.wav cut.wav quiet.wav -", input: bytes[..size]) == CommandResult {
        exit_code: 1,
        stdout: header,
        stderr: "batzc: cut.wav: {problem}\nbatzc: -: {problem}\n",
      }
    }
  })
}
