#!/usr/bin/env python3
# Groups the built program's calls as a surveyor would by hand, and expects --passes to agree, from a
# file and from a pipe. Then it runs a crowd of calls through the longest pass that's allowed.
import os, random, signal, subprocess, tempfile
from collections import namedtuple
from statistics import median_low
from sounds import pack

signal.alarm(120)
random.seed(1)

# At this rate a sample is 5 microseconds, so the times on a call's line are exact.
command = [os.environ["PROGRAM"], "--raw", "--rate", "200000", "--echo-window", "0ms"]

Call = namedtuple("Call", "start duration max min char flat")


def burst(spans, silence):
    samples = [-5_000] * 4
    for span in spans:
        for k in range(8):
            cycle = span * (k + 1) // 8 - span * k // 8
            samples += [5_000] * (cycle // 2) + [-5_000] * (cycle - cycle // 2)
    samples += [5_000] * 2 + [0] * silence
    return pack(samples)


# Each line's numbers, counted in their last digits.
def run(options, sound=b""):
    lines = subprocess.check_output(command + options, input=sound).decode().splitlines()[1:]
    return [[int(c.replace(".", "")) if c else None for c in line.split(",")[1:]] for line in lines]


def fits(calls, call, gap, length):
    latest = calls[-1]
    return (
        call.start - latest.start <= gap
        and call.start - calls[0].start <= length
        and (10 * abs(call.char - latest.char) <= latest.char or max(call.flat, latest.flat) < 1_000)
    )


def summary(calls):
    start = calls[0].start
    columns = zip(*[(call.max, call.min, call.char, call.flat, call.duration) for call in calls])
    intervals = [b.start - a.start for a, b in zip(calls, calls[1:])]
    length = max(call.start + call.duration for call in calls) - start
    interval = median_low(intervals) if intervals else None
    return [start, length, len(calls), *map(median_low, columns), interval]


def by_hand(lines, gap, length):
    passes = []
    for line in lines:
        call = Call(line[0], line[4], *line[8:])
        assert 0 < call.min <= call.char <= call.max <= 100_000, line
        fitting = [calls for calls in passes if fits(calls, call, gap, length)]
        if fitting:
            min(fitting, key=lambda calls: abs(calls[-1].char - call.char)).append(call)
        else:
            passes.append([call])
    return [summary(calls) for calls in passes]


def any_call():
    first, step = random.randrange(20, 60), random.choice([0, 0, 0.3, 4])
    spans = [first + int(step * i) for i in range(random.randrange(4, 14))]
    return burst(spans, random.choice([5, 100, 700, 2_000]))


with tempfile.NamedTemporaryFile() as file:
    sound = b"".join(any_call() for _ in range(2_000))
    file.write(sound)
    file.flush()
    lines = run([], sound)
    assert len(lines) > 1_000
    for gap, length in [(0, 0), (5, 60_000), (20, 50), (60_000, 30), (100, 1_000), (60_000, 60_000)]:
        options = ["--passes", "--pass-gap", f"{gap}ms", "--pass-length", f"{length}ms"]
        expected = by_hand(lines, 1_000 * gap, 1_000 * length)
        assert run(options, sound) == expected, options
        assert run(options + [file.name, file.name]) == 2 * expected, options

# One bat keeps the first pass open for a minute, while thousands of lone calls wait behind it.
bat = burst([26] * 8, 10)
crowd = b"".join(bat + burst([span] * 5, 10) for span in [70, 90]) * 11_000
passes = run(["--passes", "--pass-gap", "5ms", "--pass-length", "60s"], crowd)
assert sum(line[2] for line in passes) == len(run([], crowd))
assert passes[0][1] > 59_990_000 and len(passes) > 15_000, (passes[0], len(passes))
