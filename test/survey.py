#!/usr/bin/env python3
# Runs a survey's files through the built program at once, on real cores, and expects what they give
# one at a time, with each error in its place.
import os, random, signal, subprocess, tempfile, threading
from sounds import pack, tone, write

signal.alarm(120)
program = os.path.abspath(os.environ["PROGRAM"])
random.seed(1)


def call(cycle):
    return tone(2_000, cycle) + pack([random.randint(-200, 200) for _ in range(20_000)])


def command(options, names):
    return [program, "--raw", "--rate", "384000", *options, *names]


def run(options, names, stdout=subprocess.PIPE):
    if "feed" in names:
        threading.Thread(target=write, args=("feed", feed), daemon=True).start()
    return subprocess.run(command(options, names), stdout=stdout, stderr=subprocess.STDOUT)


with tempfile.TemporaryDirectory() as folder:
    os.chdir(folder)
    sounds = {f"bat{n}": call(5 + n) * random.choice([1, 10, 100]) for n in range(10)}
    sounds["quiet"] = bytes(1_000)
    sounds["empty"] = b""
    sounds["cut"] = call(8) * 3 + b"\0"
    sounds["whine"] = pack([9000, -9000]) * 5_000_000  # Its dots are too many to hold.
    for name, sound in sounds.items():
        write(name, sound)
    feed = call(9) * 5
    os.mkfifo("feed")

    bats = [f"bat{random.randrange(10)}" for _ in range(60)]
    names = bats[:20] + ["whine", "quiet", "empty", "cut"] + bats[20:40] + ["feed", "gone"] + bats[40:]
    for options in [[], ["--dots"], ["--passes"]]:
        alone = {name: run(options, [name]).stdout.split(b"\n", 1) for name in set(names)}
        assert all(lines or name == "quiet" for name, (_, lines) in alone.items())
        together = run(options, names)
        assert together.returncode == 1
        assert together.stdout == alone["quiet"][0] + b"\n" + b"".join(alone[n][1] for n in names)

    tool = subprocess.Popen(command(["--dots"], bats), stdout=subprocess.PIPE)
    tool.stdout.read(100_000)
    tool.stdout.close()
    assert tool.wait() in (141, -signal.SIGPIPE)  # A shell shows both as 141.
