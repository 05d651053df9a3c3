#!/usr/bin/env python3
# The filter takes longer as the rate rises and --lowest falls. One core has to keep up with a feed
# at 500 kHz by default, and the widest filter has to reach a call at a recording's very end.
import os, random, resource, signal, subprocess
from sounds import silence, tone

signal.alarm(120)
random.seed(1)


def calls_in(sound, *options):
    command = [os.environ["PROGRAM"], "--raw", *options]
    return subprocess.check_output(command, input=sound).decode().splitlines()[1:]


seconds = 20
assert calls_in(random.randbytes(2 * 500_000 * seconds), "--rate", "500000") == []
usage = resource.getrusage(resource.RUSAGE_CHILDREN)
assert usage.ru_utime + usage.ru_stime < seconds, usage

# This call lasts 2 ms, and that filter looks 4.5 ms ahead, which is many blocks.
sound = silence(80_000) + tone(16_000, 160)
[line] = calls_in(sound, "--rate", "8000000", "--lowest", "1000")
_, time, _, _, _, duration, *_, char, _ = line.split(",")
assert abs(float(time) - 0.01) < 0.0001 and 1.8 < float(duration) <= 2, line
assert abs(float(char) - 50) < 0.1, line
