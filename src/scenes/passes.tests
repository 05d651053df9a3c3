// What the command prints with --passes.
import server/scenarios { CommandResult, becomes_true, run_command, start_command, write_file }
import ../main { cut_short, expect_lines, header, lines, pass_header, wav_of, with_tool }
import ../sounds { burst, sound_of, tone }
import ../wavs { Wav }

test "a pass has the medians of its calls, and ends a sample past --pass-gap" with scenarios {
  bursts = [
    burst(40, [36, 40, 40, 40, 40, 40]),
    burst(840, [32, 41, 41, 41, 41, 41, 41, 41, 41, 50]),
    tone(1_840, 7, 39),
    burst(2_440, [35, 42, 42, 42, 42, 42, 42, 48]),
    tone(3_441, 5, 40),
  ]
  expect_lines(bursts, "--passes --echo-window 0ms --pass-gap 5ms", pass_header, [
    "0.000200,13.675,4,44.444,33.333,39.024,1.260,1.365,4.000",
    "0.017205,1.000,1,40.000,40.000,40.000,1.000,1.000,",
  ])
}

test "two species at once make two passes, and an echo is in neither" with scenarios {
  bursts = [
    tone(40, 5, 40),
    tone(540, 6, 39, 2_048),
    tone(1_040, 7, 32),
    tone(1_540, 6, 40),
    tone(2_040, 8, 32),
    tone(2_640, 7, 40),
  ]
  expect_lines(bursts, "--passes --echo-window 3ms", pass_header, [
    "0.000200,14.400,3,40.000,40.000,40.000,1.200,1.200,5.500",
    "0.005200,6.280,2,50.000,50.000,50.000,1.120,1.120,5.000",
  ])
}

test "a call joins the pass whose latest call is nearest" with scenarios {
  bursts = [
    tone(40, 5, 40),
    burst(540, [33, 33, 33, 33, 34, 34]),
    burst(1_040, [36, 36, 36, 36, 36, 36, 36, 37, 37, 37, 37]),
    tone(1_740, 6, 34),
    tone(2_240, 5, 41),
  ]
  expect_lines(bursts, "--passes --echo-window 0ms", pass_header, [
    "0.000200,7.000,2,40.000,40.000,40.000,1.000,1.000,5.000",
    "0.002700,7.020,2,47.058,47.058,47.058,1.000,1.000,6.000",
    "0.011200,1.025,1,39.024,39.024,39.024,1.025,1.025,",
  ])
}

test "steep calls share a pass, until --pass-length" with scenarios {
  bursts = [
    burst(40, [40, 48, 56, 64]),
    tone(740, 8, 26),
    burst(1_440, [36, 40, 44, 48]),
    burst(2_240, [48, 56, 68, 80]),
    burst(3_040, [40, 48, 56, 64]),
  ]
  expect_lines(bursts, "--passes --echo-window 0ms --pass-length 11ms", pass_header, [
    "0.000200,12.260,3,40.000,25.000,25.000,0.320,1.040,4.000",
    "0.003700,1.040,1,61.538,61.538,61.538,1.040,1.040,",
    "0.015200,1.040,1,40.000,25.000,25.000,0.320,1.040,",
  ])
}

test "by default, calls a second apart share a pass for 15 seconds" with scenarios {
  calls = List.filled_by(17, i => tone(40 + 8_000 * i, 3, 32)) + [tone(40 + 8_000 * 17 + 1, 3, 32)]
  with_tool(() => {
    outcome = run_command("--raw --rate 8000 --lowest 1000 --passes", input: sound_of(calls))
    expect outcome.stdout.lines()[1..] == [
      "-,0.005000,15012.000,16,2.000,2.000,2.000,12.000,12.000,1000.000",
      "-,16.005000,12.000,1,2.000,2.000,2.000,12.000,12.000,",
      "-,17.005125,12.000,1,2.000,2.000,2.000,12.000,12.000,",
    ]
  })
}

test "a damaged recording gives its passes and its error, and no pass spans two" with scenarios {
  cut = sound_of([tone(48, 7, 32), tone(560, 8, 32)])
  with_tool(() => {
    write_file("cut.wav", Wav { ..wav_of(cut), data_size: 4_096 }.bytes())
    write_file("good.wav", wav_of(sound_of([tone(48, 7, 32)], 110)).bytes())
    expect run_command("--passes --echo-window 0ms cut.wav good.wav") == CommandResult {
      exit_code: 1,
      stdout: pass_header
        + "cut.wav,0.000244,3.906,2,49.152,49.152,49.152,1.139,1.139,2.604\n"
        + "good.wav,0.000244,1.139,1,49.152,49.152,49.152,1.139,1.139,\n",
      stderr: "batzc: cut.wav: {cut_short}\n",
    }
  })
}

test "a live pass is printed once no call can join it or an earlier pass, though silence follows"
    with scenarios {
  // Calls may join the first pass until the sample 3,040, and the second until 2,540.
  feed = sound_of([tone(40, 5, 40), tone(540, 7, 32), tone(1_040, 5, 40)], 4_000)
  with_tool(() => {
    process = start_command("--raw --rate 200000 --passes --echo-window 0ms --pass-gap 10ms")
    process.type_bytes(feed[..2 * 3_157])  // The filter is 117 samples behind.
    scenarios.wait(1s)
    expect process.stdout() == pass_header

    process.type_bytes(feed[2 * 3_157..2 * 3_158])
    expected = pass_header
      + "-,0.000200,6.000,2,40.000,40.000,40.000,1.000,1.000,5.000\n"
      + "-,0.002700,1.120,1,50.000,50.000,50.000,1.120,1.120,\n"
    expect becomes_true(1s, () => process.stdout() == expected)

    process.close_input()
    expect process.wait_for_exit(1s) == 0 and process.stdout() == expected
  })
}

test "a live pass waits for a call that began in time, however long that takes to be reported"
    with scenarios {
  // The second call begins at the last moment, lasts 20 ms, and then waits for echoes.
  feed = sound_of([tone(40, 5, 40), tone(2_040, 100, 40)], 3_000)
  piece_size = each(101, 2_000)
  with_tool(() => {
    process = start_command("--raw --rate 200000 --passes --echo-window 5ms --pass-gap 10ms")
    for piece in feed.chunks(piece_size) {
      process.type_bytes(piece)
      scenarios.wait(1ms)
    }

    expect process.stdout()
      == pass_header + "-,0.000200,30.000,2,40.000,40.000,40.000,1.000,1.000,10.000\n"
  })
}

test "the times for passes take 0ms to 60s, and do nothing without --passes" with scenarios {
  with_tool(() => {
    for (gap, length, count) in [("0ms", "60s", 2), ("60s", "0ms", 2), ("60s", "60s", 1)] {
      command = "--raw --rate 192000 a.raw --pass-gap {gap} --pass-length {length}"
      expect run_command(command) == CommandResult { stdout: header + lines("a.raw") }
      expect run_command("{command} --passes").stdout.lines().size == 1 + count
    }
  })
}

test "a wrong option for passes is named" with scenarios {
  with_tool(() => {
    for (options, name) in [
      ("--passes --dots", "--passes"),
      ("--passes --pass-gap 60001ms", "--pass-gap"),
      ("--pass-gap -1ms", "--pass-gap"),
      ("--pass-length 60001ms", "--pass-length"),
      ("--passes --pass-length -1ms", "--pass-length"),
    ] {
      refusal = run_command("--raw --rate 200000 {options}", input: sound_of([tone(40, 5, 40)]))
      expect refusal.exit_code == 2 and refusal.stdout == "" and refusal.stderr.contains(name)
    }
  })
}
