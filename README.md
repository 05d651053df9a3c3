# batzc

A zero-crossing analyzer for bat surveys. It reads full-spectrum recordings or a live feed, and
prints each call's start and end frequency, slope, duration and interval as CSV. Harmonics and
echoes are folded into the call that caused them.

Build it with `stet release -o out/batzc`, and put out/ on your PATH.

    $ batzc night/*.wav
    file,time_s,start_khz,end_khz,slope_khz_per_ms,duration_ms,interval_ms,harmonics,echoes
    night/2130.wav,0.010052,71.441,45.176,-3.256,8.065,,0,1
    night/2130.wav,0.095039,73.142,45.176,-4.813,5.809,84.986,0,2
    ...

    $ batzc --dots night/2130.wav                 # the zero-crossing view, to plot
    $ cat feed.raw | batzc --raw --rate 384000    # a live feed, with your detector in place of cat

It reads WAV and RF64 (16, 24 or 32-bit integers, or 32-bit floats) from files or a pipe, and with
`--raw`, bare 16-bit little-endian samples. Rates are from 8 kHz to 8 MHz.

Files are analyzed on every core, and printed in the order that you name them. Set `STET_CORES` to
use fewer. On four cores with AVX-512, a 12-hour night of 15-second files at 384 kHz, already in the
system's cache, took about 3 seconds and 7 MB of memory. Piped in as one feed it took about 12
seconds, which is nearly all the pipe's own time, and 2 MB.

| Option | Default | |
|-|-|-|
| `--threshold N` | 100 | Ignores sound that's no louder than this, out of 32767 |
| `--lowest HZ` | 8000 | Ignores sound below this frequency. Raise it to leave out insects |
| `--echo-window TIME` | 30ms | The longest delay of an echo, up to 100ms. **Calls that come faster than this are folded too, so use about 3ms for a feeding buzz** |
| `--rate HZ` | the file's | The true sample rate, for raw or time-expanded sound |
| `--channel N` | 1 | The channel to analyze |

It exits with 0 if all was read, with 1 if a recording couldn't be (the others still are), with
2 for a wrong option, and with 101 if its output was lost. A recording with no samples, or with a
float that's NaN or infinite, is an error and not a quiet night.

## What the numbers mean
Eight steady cycles make a *dot*. Its frequency is 8 × the sample rate ÷ the whole samples that
they take, **rounded down to a whole hertz**. So at 384 kHz, readings near 45 kHz are 0.7 kHz apart.

A call's start and end frequencies are those of its first and last dots. Its slope is their
difference divided by its duration, and is negative for a falling sweep. Its interval is from the
start of the file's previous call to its own start. Times and slopes are cut off at the last digit
shown. `harmonics` and `echoes` count the pulses that were folded into it.

A pulse is an **echo** if its band of frequencies comes within a tenth of the call's, and it starts
within the echo window of the call's start, or ends within that of its end. It's a **harmonic** if
its band comes within a tenth of twice the call's, and it's timed as an echo is, or lies within 2 ms
of the call on either side.

Harmonics and echoes are faint. So if one of two such pulses is **more than four times as loud** as
the other, it's the call, whichever came first. A faint pulse that gives way like this counts among
the call's `harmonics`, with all that it had taken in. A pulse's loudness is the peak of the
filtered sound in its dots, on the scale of `--threshold`. NOTES.md has the exact measure and the
finer rules.

## Limits
- A whine near a call's own frequency can run on from it as one pulse, which spoils the call's
  measurements and can take in the next call. Raising `--threshold` above the whine helps.
- A call that starts or stops with no fade can make the insect beside it measure as loud, and so be
  folded into it. Raising `--threshold` helps there too.
- A long call that its echoes break up may be reported as two, since joining it would also join real
  horseshoe calls.
- Floats past full scale are clipped, as a 16-bit recorder would clip them, so strong wind can hide
  calls.
- The defaults haven't met field recordings.
- A loose tag after a WAV's last chunk is an error.

## What's proved, and what's tested
src/definition.stet defines a recording's crossings, dots, loudness, pulses and calls from all of
its samples, one step at a time and with no blocks. The fast code is proved to give just those. The
numbers below are those of the rules in NOTES.md, and `stet prove --list-claims` lists the claims.

Proved, for every input:
1. **Frequencies.** Each is above zero, at most half the sample rate, and rounded as stated above.
   Its span is the whole samples from one of the recording's crossings to the eighth after it. No
   dot is below `--lowest`. A held dot is unpacked as it was packed, and a line's digits spell its
   numbers.
2. **Crossings.** The fast filter and scan find the very crossings that a sample-by-sample scan
   finds in exact numbers. That covers both 16 and 32 bits, and the blocks that are skipped as
   quiet. The fast way of making dots gives the plain way's, and a steady tone's crossings give a
   dot for every eight cycles, unless they measure below `--lowest`.
3. **Folding.** Of a recording's calls, none is a harmonic or an echo of another. By timing and
   frequency, the rule marks any part of a call or its harmonic that returns within the window. It
   doesn't mark a pulse that comes after both windows, or stays more than a tenth below the call.
   Loudness never changes which pulses belong together. It decides which of two is the call just if
   one is more than four times as loud. All this is of pulses as they were measured.
4. **No call is lost.** The calls, with their harmonics and echoes, add up to the pulses, and none
   comes twice. A pulse is reported if it's more than four times as loud as every pulse that it
   belongs with. So is one that's no harmonic or echo of any other, unless it belongs with one
   that's more than four times as loud. A dot's loudness is the deepest of its exact filtered
   samples.
5. **Live feeds.** Decoding and analyzing a block never allocate or free. Reading input, and holding
   and printing what's found, may. The fixed buffers always have room, and nothing from reading a
   block to printing its lines can crash, unless memory runs out or a feed lasts 285 years.
6. **Cutting up.** Given the format and the extent of its samples, the lines for a recording that
   gave no error depend only on its name, its bytes and the options. That's so for a file or a
   pipe, in its turn or ahead of it.
7. **Damage.** A recording gives an error if it ends short of the size in its header or in the
   middle of a sample, has no samples, or has NaN or infinity in the channel that's analyzed.
   Reading its samples gives none of those errors falsely, and the last only once all of them are
   analyzed. Every file that's named has its turn, and the exit code is 0 only if none gave an error
   in its turn. No WAV header makes its reader crash.

Where those proofs stop:
- They begin after the WAV header. What it says of the format and the samples' extent is only
  tested, and so is refusing a damaged one, from a file and from a pipe. It's proved that what
  follows the samples is checked, but only tested that the check notices more sound there. It's
  also only tested that a WAV with no size and nothing but metadata is seen to have no samples.
- The definitions use the program's own rules for steady cycles (`Divider.add`), for what extends or
  resumes a pulse, for a pulse being as loud as its loudest dot, and for harmonics and echoes
  (`kinship` and `folds_as`). They also share its way of turning options into windows, sizing
  frames, scaling floats and quoting names. Beyond what's listed above, that those are the right
  rules is only tested.
- They suppose that a file doesn't change while it's read, and that Stet's `cores.fold` has the
  result of a plain loop. They end where lines are handed to standard output.

Only tested, and on made-up sound, since no field recordings were at hand: how close the
measurements are, that a tone just above `--lowest` gets through the filter, that noise makes no
calls, that a bat is measured as louder than a faint insect beside it, that a live call is printed
without delay, that files print in the order that they're named, what errors say, and what a failing
disk does.
