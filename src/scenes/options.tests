// The options that tune the analysis, and what is refused.
import server/scenarios { CommandResult, run_command }
import ../main { header, with_tool }

test "the options tune the analysis" with scenarios {
  with_tool(() => {
    expect run_command("--raw --rate 192000 a.raw --threshold 20000").stdout == header
    expect run_command("--raw --rate 192000 a.raw --lowest 60000").stdout == header
    expect run_command("--raw --rate 192000 a.raw --echo-window 5ms").stdout.lines().size == 4
    expect run_command("--raw --rate 192000 a.raw --echo-window 100ms").stdout.lines().size == 2
  })
}

test "a call that stays above --lowest is measured to its end" with scenarios {
  // Its last dot is at 25.6 kHz, where some cycles take seven samples and some take eight.
  with_tool(() => {
    expect run_command("--raw --rate 192000 a.raw --lowest 24500").stdout.lines()[1..] == [
      "a.raw,0.001020,46.545,25.600,-5.222,4.010,,0,1,46.545,25.600,25.600,0.885",
      "a.raw,0.041020,46.545,25.600,-5.222,4.010,40.000,0,0,46.545,25.600,25.600,0.885",
    ]
  })
}

test "a rate that's too low to hold a call is an error, and not a quiet night" with scenarios {
  with_tool(() => {
    expect run_command("--raw --rate 8000 a.raw") == CommandResult {
      exit_code: 1,
      stdout: header,
      stderr: "batzc: a.raw: --lowest is more than half the sample rate of 8000 Hz\n",
    }
  })
}

test "options out of range are refused" with scenarios {
  with_tool(() => {
    for option in ["--rate 0", "--threshold 32768", "--lowest 999", "--echo-window 101ms"] {
      refusal = run_command("--raw --rate 192000 a.raw {option}")
      expect refusal.exit_code == 2 and refusal.stdout == ""
    }
  })
}
