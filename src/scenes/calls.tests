// What the command prints for calls and dots.
import server/scenarios { CommandResult, becomes_true, run_command, start_command }
import ../main { bat_pass, cut_short, errors, expect_lines, first_line, header, lines, with_tool }
import ../sounds { burst, raw_bytes, sound_of, tone }

test "each file's calls are timed from its own start" with scenarios {
  with_tool(() => {
    expect run_command("--raw --rate 192000 a.raw -", input: raw_bytes(bat_pass()))
      == CommandResult { stdout: header + lines("a.raw") + lines("-") }
    expect run_command("--raw --rate 192000", input: [u8(0), 0]) == CommandResult { stdout: header }
  })
}

test "a recording is analyzed to its very end, even if that's cut short" with scenarios {
  sound = sound_of([tone(40, 5, 32)], 0)
  line = "-,0.000200,50.000,50.000,0.000,0.800,,0,0,50.000,50.000,50.000,0.800\n"
  with_tool(() => {
    expect run_command("--raw --rate 200000", input: sound).stdout == header + line
    expect run_command("--raw --rate 200000", input: sound + [u8(0)])
      == CommandResult { exit_code: 1, stdout: header + line, stderr: errors(["-"], cut_short) }
  })
}

test "a live feed's call is printed while the feed is still open" with scenarios {
  with_tool(() => {
    feed = raw_bytes(bat_pass())
    process = start_command("--raw --rate 192000")
    process.type_bytes(feed[..14_001])  // This ends inside a sample, 31 ms after the first call.
    expect becomes_true(1s, () => process.stdout() == header + first_line("-"))

    process.type_bytes(feed[14_001..])
    process.close_input()
    expect process.wait_for_exit(1s) == 0
    expect process.stdout() == header + lines("-")
  })
}

test "a call's shape comes from its own dots, and not from its echo's" with scenarios {
  call = burst(40, [40, 36, 32, 33, 32, 32, 33, 32, 32, 34, 35, 40])
  expect_lines([call, tone(900, 10, 30, 2_048)], "", header, [
    "0.000200,40.000,40.000,0.000,2.055,,0,1,50.000,40.000,49.230,1.300",
  ])
}

test "a tie takes the later stretch, a steep call goes by its lowest dot, and a gap ends a stretch"
    with scenarios {
  bursts = [
    burst(40, [40, 40, 40, 40, 40, 50, 50, 50, 50, 56]),
    burst(1_040, [40, 40, 40, 40, 39, 48]),
    tone(1_840, 4, 40),
    tone(2_100, 4, 40),
  ]
  expect_lines(bursts, "--echo-window 0ms", header, [
    "0.000200,40.000,28.571,-5.012,2.280,,0,0,40.000,28.571,32.000,1.000",
    "0.005200,40.000,33.333,-5.398,1.235,5.000,0,0,41.025,33.333,33.333,0.995",
    "0.009200,40.000,40.000,0.000,2.100,4.000,0,0,40.000,40.000,40.000,0.800",
  ])
}

test "a faint pulse gives way to a loud one an octave up, whichever came first" with scenarios {
  (bursts, time) = each(
    ([tone(44, 6, 64, 256), tone(742, 12, 32, 10_240)], "0.003710"),
    ([tone(42, 12, 32, 10_240), tone(684, 6, 64, 256)], "0.000210"),
  )
  expect_lines(bursts, "", header, [
    "{time},50.000,50.000,0.000,1.920,,1,0,50.000,50.000,50.000,1.920",
  ])
}

test "a pulse three times as loud is still an echo, but one six times as loud is the call"
    with scenarios {
  bursts = [
    tone(42, 6, 32, 1_024),
    tone(642, 6, 32, 3_072),
    tone(2_042, 6, 32, 1_024),
    tone(2_642, 6, 32, 6_144),
  ]
  expect_lines(bursts, "--echo-window 5ms", header, [
    "0.000210,50.000,50.000,0.000,0.960,,0,1,50.000,50.000,50.000,0.960",
    "0.013210,50.000,50.000,0.000,0.960,13.000,1,0,50.000,50.000,50.000,0.960",
  ])
}

test "a loud call takes over what a faint one had taken in, and has windows of its own"
    with scenarios {
  bursts = [
    tone(48, 3, 128, 256),
    tone(1_322, 6, 32, 256),
    tone(1_822, 6, 32, 512),
    tone(2_322, 6, 32, 10_240),
    tone(2_822, 6, 32, 768),
  ]
  expect_lines(bursts, "--echo-window 6ms", header, [
    "0.000240,12.500,12.500,0.000,1.920,,0,0,12.500,12.500,12.500,1.920",
    "0.011610,50.000,50.000,0.000,0.960,11.370,2,1,50.000,50.000,50.000,0.960",
  ])
}

test "--dots prints a time and a frequency for every eight cycles, echoes and all" with scenarios {
  with_tool(() => {
    dots = run_command("--raw --rate 192000 --dots a.raw").stdout
    expect dots.starts_with("file,time_s,khz\na.raw,0.001026,48.000\n")
    expect dots.ends_with("\na.raw,0.044421,26.947\n")

    // Each sweep has 144 cycles, and the first ends at its first crossing.
    expect dots.lines().size == 1 + 3 * 17
  })
}

test "--dots shows a sweep's dots, and those that are too few to make a call" with scenarios {
  bursts = [burst(40, [32, 32, 36, 40]), tone(500, 2, 48, 2_048)]
  expect_lines(bursts, "--dots", "file,time_s,khz\n", [
    "0.000200,50.000",
    "0.000360,50.000",
    "0.000520,44.444",
    "0.000700,40.000",
    "0.002500,33.333",
    "0.002740,33.333",
  ])
}
