#!/usr/bin/env python3
# Feeds the built program through a real pipe, and waits for each line before sending the next.
import os, signal, subprocess
from sounds import RATE, STEADY_CALL, silence

signal.alarm(60)  # A call that's held back would otherwise hang this script.
feed = silence(RATE // 200) + STEADY_CALL + silence(RATE // 25)

tool = subprocess.Popen(
    [os.environ["PROGRAM"], "--raw", "--rate", str(RATE)],
    stdin=subprocess.PIPE,
    stdout=subprocess.PIPE,
)
assert tool.stdout.readline().startswith(b"file,time_s,")
for n in range(20):
    tool.stdin.write(feed)
    tool.stdin.flush()
    _, time, start, end, slope, duration, interval, *_ = tool.stdout.readline().decode().split(",")
    assert abs(float(time) - (0.005 + 0.05 * n)) < 0.0001, time
    assert (start, end, slope) == ("48.000", "48.000", "0.000"), (start, end, slope)
    assert 4.8 <= float(duration) <= 5.0, duration
    assert interval == ("50.000" if n else ""), interval

tool.stdin.close()
assert tool.stdout.read() == b""
assert tool.wait() == 0

# Three calls make a pass, and then only silence follows.
tool = subprocess.Popen(
    [os.environ["PROGRAM"], "--raw", "--rate", str(RATE), "--passes"],
    stdin=subprocess.PIPE,
    stdout=subprocess.PIPE,
)
assert tool.stdout.readline().startswith(b"file,time_s,length_ms,")
for n in range(5):
    tool.stdin.write(3 * feed + silence(RATE))
    tool.stdin.flush()
    _, time, _, calls, _, _, char, _, _, interval = tool.stdout.readline().decode().split(",")
    assert abs(float(time) - (0.005 + 1.15 * n)) < 0.0001, time
    assert (calls, char, interval) == ("3", "48.000", "50.000\n"), (calls, char, interval)

tool.stdin.close()
assert tool.stdout.read() == b""
assert tool.wait() == 0
