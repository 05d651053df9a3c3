#!/usr/bin/env python3
# Has the built program list a card's noise files, and clears them away as README.md shows. Just the
# bats and the damaged files have to be left, whatever bytes their names hold.
import os, random, signal, subprocess, tempfile
from sounds import pack, tone, write

signal.alarm(120)
program = os.path.abspath(os.environ["PROGRAM"])
command = [program, "--raw", "--rate", "384000", "--noise-files", "--"]
random.seed(1)

hiss = pack([random.randint(-200, 200) for _ in range(5_000)])
call = tone(2_000, 8)

with tempfile.TemporaryDirectory() as folder:
    os.chdir(folder)
    sounds = {b"%04d" % n: random.choice([hiss, hiss, call + hiss, hiss + call]) for n in range(3_000)}
    for name in [b'pond, "east"', b" it's\t", b"back\\slash", b"return\r", b"-n", "café".encode()]:
        sounds[name] = hiss

    # The first isn't UTF-8. The others are what it could be mistaken for, once it's made into text.
    sounds[b"caf\xe9"] = hiss
    sounds["caf\U0010fee9".encode()] = sounds["caf\ufffd".encode()] = call
    sounds["quiet\U0010fee9".encode()] = hiss
    sounds[b"empty"] = b""
    sounds[b"cut"] = hiss + b"\0"
    for name, sound in sounds.items():
        write(name, sound)

    names = random.sample(list(sounds), len(sounds))
    noise = [name for name in names if sounds[name] == hiss]
    listing = subprocess.run(command + names, capture_output=True)
    assert listing.stdout == b"".join(name + b"\n" for name in noise)
    assert listing.returncode == 1 and len(listing.stderr.splitlines()) == 2, listing.stderr

    # A feed is listed when it ends, though the next hasn't begun.
    os.mkfifo("feed")
    tool = subprocess.Popen(command + ["-", "feed"], stdin=subprocess.PIPE, stdout=subprocess.PIPE)
    tool.stdin.write(hiss)
    tool.stdin.close()
    assert tool.stdout.readline() == b"-\n"
    write("feed", hiss)
    assert tool.stdout.read() == b"feed\n" and tool.wait() == 0
    os.remove("feed")

    os.mkdir("noise")
    subprocess.run(["xargs", "-r", "-d", r"\n", "mv", "-t", "noise", "--"], input=listing.stdout, check=True)
    assert set(os.listdir(b"noise")) == set(noise)
    assert set(os.listdir(b".")) == set(names) - set(noise) | {b"noise"}
