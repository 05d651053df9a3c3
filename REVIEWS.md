# Reviews
Since these were written, bugs 1, 2 and 4 of the review at 02a5414 have been fixed, and so have bugs
1 and 4 of the one at 6c5f2bf. A WAV with a data size of 0 is now always an error. The other findings
stand, though the filter has changed, so their examples may give other numbers.

## 2027-01-07, at 02a5414
This one looked where the review below didn't: insects and birds under `--lowest`, whines, two bats
at once, harmonics with `--lowest` raised, and faint calls near half the sample rate. I found nothing
wrong with feeding buzzes, clipped calls, hooked calls, up to 16,383 channels, the units of options,
the order of lines and errors, or standard input as a socket, a non-blocking pipe or a file that's
partly read. Nothing panicked or was slow. All the sound was made up.

### Bugs, worst first
`mix.py`, below, writes a second of raw sound in which each voice comes ten times. Analyze it with
`batzc --raw --rate RATE`. `PIP` stands for a pipistrelle's `10:75 12:48 17:46`, and `SHOE` for a
lesser horseshoe bat's `10:96 12:110 53:110 55:94`.

**1. A louder sound below `--lowest` hides a bat, and `--noise-files` then lists the recording.**
`mix.py 384000 20 "1000 0 PIP" "5000 0 0:12 60:12"` is a bat at ten times the threshold, during the
chirps of a 12 kHz cricket. With `--lowest 15000`, as in README.md's example of clearing a card, it
should give the ten calls that the bat gives alone, since README.md says that sound below `--lowest`
is ignored. It gives **no calls, and is listed** with exit code 0. `--lowest 30000` gives all ten.
- So is the bat with `"3000 0 0:25 60:25"` and `--lowest 30000`, or with a bird's `"8000 0 0:5 60:5"`
  and the default options.
- With no hiss and the 12 kHz cricket at 8000, there are two calls at **24 kHz**, which neither made.

**2. A call above about 0.4 of the sample rate is doubled or lost, at up to six times the
threshold.** `mix.py 250000 20 "400 0 SHOE"` should give ten calls of 45 ms at 110 kHz, as it does at
a rate of 384000. It gives **20 calls**, in a pass at **95 kHz** with calls of 1 ms. It gives 20 at a
rate of 256000 too. Unlike the earlier review's bug 1, it needs no hiss and no exact frequency: I
saw it from 104 to 114 kHz, and with an 82 kHz call at a rate of 192000. At a loudness of 1000 it's
right. `mix.py 250000 0 "200 0 SHOE"` gives none and is listed, though it gives ten at 384000.

**3. A call just above the threshold can be reported at a half or a third of its frequency.**
`mix.py 384000 10 "130 0 10:96 12:109.7 53:109.7 55:94"` should give calls at 110 kHz, or none. It
gives 17 calls, and `--passes` has ten of them at **54.857 kHz**, which reads as a soprano
pipistrelle. `mix.py 250000 0 "120 0 SHOE"` gives 16 calls, all from **30 to 46 kHz**. I saw it only
at up to twice the threshold, and more hiss makes it rarer.

**4. Raising `--lowest` toward a call lets its harmonic replace it.**
`mix.py 384000 20 "8000 .4 10:20 30:18"` is a loud noctule with a harmonic 0.4 as loud, and by default
gives ten calls near 19 kHz. It should with `--lowest 15000` too, which is below all of the call. It
gives **eight**, three of them cut short, and one is the harmonic, at **37.399 kHz** and in a pass of
its own. SPEC.md says that a harmonic is folded into its call. I saw none of this at 0.2 or less.

**5. The `file` column changes a name that isn't UTF-8.** Analyze a bat in `$'caf\xe9.wav'`. The
column should name that file, as `--noise-files` does. It has the bytes `f4 8f bb a9` in place of
`e9`, which names no file, so checking a folder against the column takes it for a noise file.

### For the owner to decide
- **A whine needn't be near a call to run on from it**, though README.md's limit says "near". It can
  be as low as 26 kHz for a 46 kHz bat. `mix.py 384000 20 "10000 0 PIP" "600 0 0:28 100:28"` gives
  five calls of 100 ms, with a `char_khz` of 28. With a chirp, `"600 0 12:28 30:28"`, all ten read 28.
- **Two species' calls become one** if the lower starts within 3 ms of a sweep's end, by NOTES.md's
  rule for gaps. `mix.py 384000 20 "8000 0 PIP" "8000 0 19:33 22:27 31:25"` has 20 calls that never
  overlap. It gives ten, from 73 to 25 kHz, with nothing counted as folded.
- **A call that falls and quickly rises again loses its second half**, as a social call might.
  `mix.py 384000 20 "8000 0 10:45 14:18 18:40"` has calls of 8 ms, which read as under 5 ms and an echo.
- **`--raw` takes a WAV for bare samples with no warning**, so a 24-bit recording of a bat gives no
  calls, and is listed as noise.

### mix.py
Its arguments are the rate, the hiss's standard deviation and the voices. A voice is a loudness, its
harmonic's share of that, and the `ms:kHz` points that it passes through.

    import math, random, struct, sys
    rate, hiss = int(sys.argv[1]), float(sys.argv[2])
    random.seed(1)
    sound = [random.gauss(0, hiss) for _ in range(rate)]
    for voice in sys.argv[3:]:
        loud, harmonic, *points = voice.split()
        points = [tuple(map(float, point.split(":"))) for point in points]
        for start in range(0, rate, rate // 10):
            phase, shift = random.uniform(0, 7), random.uniform(0, 7)
            for (t0, f0), (t1, f1) in zip(points, points[1:]):
                for i in range(int(t0 * rate / 1000), int(t1 * rate / 1000)):
                    t = i * 1000 / rate
                    fade = min(1, 2 * (t - points[0][0]), 2 * (points[-1][0] - t))
                    wave = math.sin(phase) + float(harmonic) * math.sin(2 * phase + shift)
                    sound[start + i] += float(loud) * fade * wave
                    phase += 2000 * math.pi * (f0 + (f1 - f0) * (t - t0) / (t1 - t0)) / rate
    sys.stdout.buffer.write(struct.pack(f"<{rate}h", *map(round, sound)))

## 2027-01-07, at 6c5f2bf
I tried about 12,000 made-up calls of 14 shapes with hiss, harmonics and echoes, and hiss alone at
seven rates. I also tried odd and damaged WAVs from files and pipes, a 5 GB RF64, odd names, links,
standard input named twice, a file cut or replaced while it was read, a full output, a stalled
reader with 20,000 files, an interrupted feed and the limits of the options. Nothing panicked or was
slow, and the list of noise files had just the names of the files that were read.

### Bugs, worst first
`make.py`, at the end, writes two seconds of raw sound with ten equal calls. Analyze it with
`batzc --raw --rate RATE`.

**1. With a little hiss, a steady call near a third or a quarter of the sample rate is doubled, cut
short or lost.** A greater horseshoe bat at 83.3 kHz on a 250 kHz recorder is such a call.
- `make.py 250000 50 83310 83310 500 30 0 0` has ten calls of 50 ms, no echoes, and hiss well under
  the threshold. It should give ten lines of about 50 ms with no echoes, as it does at 83200 Hz or
  at a rate of 256000. It gives **18 calls**, the first with `duration_ms` 13.252 and 2 `echoes`,
  and `--passes` counts 18 too. README.md allows two for one only where echoes break a call up.
- `make.py 384000 50 96000 96000 8000 30 0 0` has ten loud calls, and gives **none**, so
  `--noise-files` lists it. At 96100 Hz it gives all ten. `make.py 192000 8 48000 48000 8000 30 0 0`
  gives two, of 0.5 ms each.
- It takes a call that's steady within some tens of hertz of that frequency. The last two inputs
  have the worst phase. With a random one, 15 of 200 calls at 48 kHz (rate 192000, loudness 500) were
  lost, and none at loudness 8000.

**2. A sweep that its echo overlaps can be folded, as a harmonic, into the echo's tail.**
`make.py 384000 6 90000 25000 8000 0 2 0.5` has sweeps from 90 to 25 kHz, each with one echo 2 ms
later and half as loud. The first line should start at 0.010 s and 90 kHz, as it does with no echo,
since SPEC.md folds an echo into the call that caused it. It starts at **0.015807 s and 48.761 kHz**,
lasts 2.153 ms, and has 1 harmonic and no echo, though the sound has no harmonic. All ten are alike.
This was rare, and I saw it only with echoes at least 0.45 as loud as the call.

**3. Raising `--lowest` makes calls out of plain hiss.** `make.py 96000 1 0 0 0 1000 0 0` is only
white hiss, and should give no calls. By default it gives none, but with `--lowest 15000`, as in
README.md's example, it gives **32 calls** in two seconds, and `--noise-files` no longer lists it.
`make.py 192000 1 0 0 0 1000 0 0` with `--lowest 30000` gives 5. The same hiss gave 5 or 6 a minute
at 250 and 256 kHz with `--lowest 40000`, and none at 384 or 500 kHz.

**4. A WAV with no samples passes for a quiet night if a loose tag follows it.** Take a 44-byte
header with a data size of 0, and add a 128-byte ID3v1 tag (`TAGSite 4`, and then zeros). It should
give an error and exit with 1, by rule 7 and by README.md's limit on loose tags. It **exits with 0**,
and `--noise-files` lists it, from a file or a pipe. So does one that's followed by an ID3v2 tag, a
GUANO chunk that's cut short, or a second empty WAV.

**5. An RF64 with no real size is refused if that's written as all ones.** Take a good recording
with all ones for the data size in both `data` and `ds64`. NOTES.md says that it's read to its end,
as it is with 0 in `ds64`. It gives "the WAV header is damaged", and no calls.

### For the owner to decide
These follow the rules as they're written. I saw each, and each could hurt a survey.
- **`--noise-files` can list a recording of a bat**, with no warning, in more ways than README.md
  gives. One is a time-expanded WAV that's run without `--rate`. Another is a loud call of under 24
  cycles or 0.5 ms, such as 1 ms from 26 to 18 kHz. A third is a float WAV held past full scale.
- **It can list a damaged recording.** A WAV whose recorder lost power, and left a size of 0, is
  listed with exit code 0. So is one that's cut short of a size near 2 GB, if it's piped in.
- **A cricket still hides a bat that's up to four times as loud.** With the ticket's cricket
  (25 kHz, loudness 600), one of ten pipistrelle calls of loudness 2,000 was reported, and the rest
  counted as the cricket's harmonics. `--lowest 30000` gives all ten. README.md's limits omit this.
- **Echoes split sweeps too**, and not just long horseshoe calls.
  `make.py 384000 15 60000 20000 8000 0 4 0.7` gives 20 calls, and two passes at 56 and 21 kHz, which
  read as two species. A sweep of only 4 ms split once, with two echoes half as loud.
- **Ctrl-C on a live `--passes` feed drops the passes that are under way.** After 50 calls in four
  seconds, only the header had been printed.
- **Joined WAVs are read at the first one's rate**, if it gives no size. After an empty 192 kHz WAV
  in one pipe, a 45 kHz bat at 384 kHz read 22.9 kHz, with exit code 0.

### make.py
Its arguments are the rate, a call's milliseconds, first and last hertz and loudness, the hiss's
standard deviation, and an echo's delay in milliseconds and share of the call's loudness.

    import math, random, struct, sys
    rate, ms, hz0, hz1, loud, hiss, delay, echo = map(float, sys.argv[1:])
    def call(t):
        if not 0 <= t < ms / 1000: return 0
        fade = min(1, t * 2000, (ms / 1000 - t) * 2000)
        return loud * fade * math.sin(2 * math.pi * t * (hz0 + (hz1 - hz0) * t * 500 / ms))
    random.seed(1)
    for i in range(int(2 * rate)):
        t = i / rate % 0.2 - 0.01
        x = call(t) + echo * call(t - delay / 1000) + random.gauss(0, hiss)
        sys.stdout.buffer.write(struct.pack("<h", round(x)))
