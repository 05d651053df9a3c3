// These tests run the real main on a simulated machine.
import server/scenarios { CommandResult, becomes_true, run_command, start_command, write_file }
import ./sounds { Chirp, raw_bytes }

const header =
  "file,time_s,start_khz,end_khz,slope_khz_per_ms,duration_ms,interval_ms,harmonics,echoes\n"

// Two calls 40 ms apart, at 192 kHz. The first has an echo.
fn bat_pass() -> List<i16> {
  call = Chirp { at: 1.0, length: 4.0, from: 48.0, to: 24.0 }
  sounds.recording(192_000, 46.0, [call, call.echo(10.0), Chirp { ..call, at: 41.0 }])
}

fn first_line(name: Str) -> Text { "{name},0.001005,48.000,24.774,-5.806,4.000,,0,1\n" }

fn lines(name: Str) -> Text {
  "{first_line(name)}{name},0.041005,48.000,24.774,-5.806,4.000,40.000,0,0\n"
}

fn with_tool(scene: fn()) {
  scenarios.run(main, autostart: false, () => {
    write_file("a.raw", raw_bytes(bat_pass()))
    scene()
  })
}

test "each file's calls are timed from its own start" with scenarios {
  with_tool(() => {
    expect run_command("--rate 192000 a.raw -", input: raw_bytes(bat_pass()))
      == CommandResult { stdout: header + lines("a.raw") + lines("-") }
    expect run_command("--rate 192000") == CommandResult { stdout: header }
  })
}

test "a live feed's call is printed while the feed is still open" with scenarios {
  with_tool(() => {
    feed = raw_bytes(bat_pass())
    process = start_command("--rate 192000")
    process.type_bytes(feed[..14_001])  // This ends inside a sample, 31 ms after the first call.
    expect becomes_true(1s, () => process.stdout() == header + first_line("-"))

    process.type_bytes(feed[14_001..])
    process.close_input()
    expect process.wait_for_exit(1s) == 0
    expect process.stdout() == header + lines("-")
  })
}

test "the options tune the analysis" with scenarios {
  with_tool(() => {
    expect run_command("--rate 192000 a.raw --threshold 20000").stdout == header
    expect run_command("--rate 192000 a.raw --lowest 60000").stdout == header
    expect run_command("--rate 192000 a.raw --echo-window 5ms").stdout.lines().size == 4
    expect run_command("--rate 192000 a.raw --echo-window 100ms").stdout.lines().size == 2
  })
}

test "a file that can't be read doesn't stop the others" with scenarios {
  with_tool(() => {
    write_file("cut.raw", raw_bytes(bat_pass()) + [u8(0)])
    expect run_command("--rate 192000 gone.raw cut.raw a.raw") == CommandResult {
      exit_code: 1,
      stdout: header + lines("cut.raw") + lines("a.raw"),
      stderr: "batzc: gone.raw: no such file or folder\nbatzc: cut.raw: the recording is cut short\n",
    }
  })
}

test "a rate that's too low to hold a call is an error, and not a quiet night" with scenarios {
  with_tool(() => {
    expect run_command("--rate 8000 a.raw") == CommandResult {
      exit_code: 1,
      stdout: header,
      stderr: "batzc: a.raw: --lowest is more than half the sample rate of 8000 Hz\n",
    }
  })
}

test "options out of range are refused" with scenarios {
  with_tool(() => {
    for option in ["--rate 0", "--threshold 32768", "--lowest 999", "--echo-window 101ms"] {
      refusal = run_command("--rate 192000 a.raw {option}")
      expect refusal.exit_code == 2 and refusal.stdout == ""
    }
  })
}

test "a reader that goes away ends the tool with 141" with scenarios {
  with_tool(() => {
    process = start_command("--rate 192000 a.raw")
    process.close_output()
    expect process.wait_for_exit(1m) == 141
  })
}
