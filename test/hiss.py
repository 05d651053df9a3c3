#!/usr/bin/env python3
# Runs minutes of white hiss through the built program, and expects no calls. It's likeliest to make
# them at the lowest rate, where the shortest pulse takes the fewest cycles.
import os, random, signal, subprocess

signal.alarm(300)
random.seed(1)

for rate, seconds in [(192_000, 150), (250_000, 30), (500_000, 10)]:
    for bits in [9, 10, 16]:  # The faintest is under three times the threshold.
        sound = bytearray(b"".join(random.randbytes(2 * rate) for _ in range(seconds)))
        high = bytes((byte % (1 << bits - 8) - (1 << bits - 9)) % 256 for byte in range(256))
        sound[1::2] = sound[1::2].translate(high)
        command = [os.environ["PROGRAM"], "--raw", "--rate", str(rate)]
        lines = subprocess.check_output(command, input=sound).splitlines()
        assert lines[1:] == [], (rate, bits, lines)
