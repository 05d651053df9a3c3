#!/usr/bin/env python3
# Pipes a calling bat through the built program, as one WAV stream, and checks every call. The bat
# calls for five minutes, and after a silence it's back for one more, an hour into the stream.
import argparse, os, random, subprocess, threading
from sounds import ALL_ONES, RATE, add_sweep, pack, wav_header

parser = argparse.ArgumentParser()
parser.add_argument("--minutes", type=int, help="have the bat call this long, with no silence")
parser.add_argument("--passes", action="store_true", help="check passes, and not calls")
options = parser.parse_args()

# The seconds in which the bat calls.
visits = [range(60 * options.minutes)] if options.minutes else [range(300), range(3_600, 3_660)]

# A tenth of a second of a visit has hiss, and a call with two echoes.
random.seed(1)
offset = 500
mix = [random.gauss(offset, 30) for _ in range(RATE // 10)]
for at_ms, amplitude in [(10, 12_000), (18, 3_000), (32, 1_500)]:
    add_sweep(mix, at_ms, amplitude)
calling, still = pack(mix) * 10, pack([offset]) * RATE


def record(feed):
    feed.write(wav_header(ALL_ONES))
    for second in range(visits[-1].stop):
        feed.write(calling if any(second in visit for visit in visits) else still)
    feed.close()


# The tenths of a second that each have one of a visit's calls.
def tenths(visit):
    return range(10 * visit.start, 10 * visit.stop)


def check_calls(lines):
    previous = None
    for line, tenth in zip(lines, [t for visit in visits for t in tenths(visit)], strict=True):
        _, time, start, end, slope, duration, interval, harmonics, echoes, *shape = line
        assert abs(float(time) - (0.01 + tenth / 10)) < 0.0001, line
        assert abs(float(start) - 70) < 2 and abs(float(end) - 45) < 2, line
        assert abs(float(slope) + 5) < 0.5 and abs(float(duration) - 5) < 0.25, line
        assert interval == ("" if previous is None else f"{100 * (tenth - previous)}.000"), line
        assert (int(harmonics), int(echoes)) == (0, 2), line
        assert shape[:3] == [start, end, end] and 0 < float(shape[3]) < 1, line
        previous = tenth


def check_passes(lines):
    most = 151  # The first and last of these calls are the default --pass-length apart.
    passes = [calls[i : i + most] for calls in map(tenths, visits) for i in range(0, len(calls), most)]
    for line, calls in zip(lines, passes, strict=True):
        _, time, _, count, high, low, char, _, _, interval = line
        assert abs(float(time) - (0.01 + calls[0] / 10)) < 0.0001, line
        assert int(count) == len(calls) and interval == "100.000", line
        assert abs(float(high) - 70) < 2 and abs(float(low) - 45) < 2 and char == low, line


arguments, check = (["--passes"], check_passes) if options.passes else ([], check_calls)
tool = subprocess.Popen(
    [os.environ["PROGRAM"], *arguments], stdin=subprocess.PIPE, stdout=subprocess.PIPE
)
threading.Thread(target=record, args=[tool.stdin], daemon=True).start()
assert tool.stdout.readline().startswith(b"file,time_s,")
check(line.decode().strip().split(",") for line in tool.stdout)
assert tool.wait() == 0
