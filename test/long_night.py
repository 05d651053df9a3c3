#!/usr/bin/env python3
# Pipes a calling bat through the built program, as one WAV stream, and checks every call.
# The arguments are how many minutes, and then any --passes. slow/whole_night.sh gives 12 hours.
import os, random, subprocess, sys, threading
from sounds import ALL_ONES, RATE, add_sweep, pack, wav_header

minutes = int(sys.argv[1]) if len(sys.argv) > 1 else 5
options = sys.argv[2:]

# A tenth of a second: hiss, and a 5 ms sweep from 70 to 45 kHz with its harmonic and two echoes.
random.seed(1)
mix = [random.gauss(500, 30) for _ in range(RATE // 10)]
for at_ms, amplitude in [(10, 12_000), (18, 3_000), (32, 1_500)]:
    add_sweep(mix, at_ms, amplitude)
second = pack(mix) * 10

tool = subprocess.Popen(
    [os.environ["PROGRAM"], *options], stdin=subprocess.PIPE, stdout=subprocess.PIPE
)


def record():
    tool.stdin.write(wav_header(ALL_ONES))
    for _ in range(60 * minutes):
        tool.stdin.write(second)
    tool.stdin.close()


threading.Thread(target=record, daemon=True).start()
assert tool.stdout.readline().startswith(b"file,time_s,")
count = 0
for line in tool.stdout:
    if options:
        _, time, _, calls, high, low, char, _, _, interval = line.decode().strip().split(",")
        assert abs(float(time) - (0.01 + count / 10)) < 0.0001, line
        assert int(calls) == min(151, 600 * minutes - count) and interval == "100.000", line
        assert abs(float(high) - 70) < 2 and abs(float(low) - 45) < 2 and char == low, line
        count += int(calls)
        continue

    _, time, start, end, slope, duration, interval, harmonics, echoes, *shape = line.decode().split(",")
    assert abs(float(time) - (0.01 + count / 10)) < 0.0001, line
    assert abs(float(start) - 70) < 2 and abs(float(end) - 45) < 2, line
    assert abs(float(slope) + 5) < 0.5 and abs(float(duration) - 5) < 0.25, line
    assert interval == ("100.000" if count else ""), line
    assert (int(harmonics), int(echoes)) == (0, 2), line
    assert shape[:3] == [start, end, end] and 0 < float(shape[3]) < 1, line
    count += 1

assert tool.wait() == 0
assert count == 600 * minutes, count
