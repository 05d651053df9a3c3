# Writes the made-up recordings that README.md uses into example/.
import os, random
from sounds import RATE, add_sweep, pack, wav_header, write


# A second of faint hiss, with a call and its echo at each of these milliseconds.
def recording(calls):
    samples = [80 * (random.random() - 0.5) for _ in range(RATE)]
    for at_ms in calls:
        add_sweep(samples, at_ms, 12_000)
        add_sweep(samples, at_ms + 8, 3_000)
    return wav_header(2 * len(samples)) + pack(samples)


random.seed(1)
os.makedirs("example", exist_ok=True)
write("example/2130.wav", recording([100, 185, 270]))
write("example/2131.wav", recording([]))
