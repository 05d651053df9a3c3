# Makes the sounds that the scripts listen to, as 16-bit samples of one channel.
import math, struct

RATE = 384_000

# What a writer puts in a WAV header for a size that it doesn't know.
ALL_ONES = 0xFFFF_FFFF


def pack(samples):
    return struct.pack(f"<{len(samples)}h", *map(round, samples))


def silence(count):
    return bytes(2 * count)


# A loud sine wave. Its length, its cycle and how far into a cycle it starts are all in samples.
def tone(count, cycle, start=0):
    return pack([9000 * math.sin(2 * math.pi * (start + i) / cycle) for i in range(count)])


# At RATE, this is 5 ms at 48 kHz. No sample falls on a crossing, so every dot reads the same.
STEADY_CALL = tone(RATE // 200, 8, 0.5)


# Adds a sweep from 70 to 45 kHz in 5 ms, with a faint harmonic, to samples at RATE.
def add_sweep(samples, at_ms, amplitude):
    per_ms = RATE // 1000
    for i in range(5 * per_ms):
        ms = i / per_ms
        phase = 2 * math.pi * ms * (70 - 2.5 * ms)
        fade = min(1, 10 * ms, 10 * (5 - ms))
        wave = math.sin(phase) + 0.1 * math.sin(2 * phase)
        samples[at_ms * per_ms + i] += amplitude * fade * wave


def wav_header(data_size):
    return (
        struct.pack("<4sI4s", b"RIFF", min(36 + data_size, ALL_ONES), b"WAVE")
        + struct.pack("<4sIHHIIHH", b"fmt ", 16, 1, 1, RATE, 2 * RATE, 2, 16)
        + struct.pack("<4sI", b"data", data_size)
    )


def write(name, sound):
    with open(name, "wb") as file:
        file.write(sound)
