# batzc

A zero-crossing analyzer for bat surveys. It reads full-spectrum recordings or a live feed, and
prints each call's start and end frequency, slope, duration and interval as CSV. Harmonics and
echoes are folded into the call that caused them.

Build it with `stet release -o out/batzc`, and put out/ on your PATH.

    $ batzc night/*.wav
    file,time_s,start_khz,end_khz,slope_khz_per_ms,duration_ms,interval_ms,harmonics,echoes
    night/2130.wav,0.010052,71.441,45.176,-3.256,8.065,,0,1
    night/2130.wav,0.095039,73.142,45.176,-4.813,5.809,84.986,0,2
    ...

    $ batzc --dots night/2130.wav                 # the zero-crossing view, to plot
    $ cat feed.raw | batzc --raw --rate 384000    # a live feed, with your detector in place of cat

It reads WAV and RF64 (16, 24 or 32-bit integers, or 32-bit floats) from files or a pipe, and with
`--raw`, bare 16-bit little-endian samples. Rates are from 8 kHz to 8 MHz.

Files are analyzed on every core, and printed in the order that you name them. Set `STET_CORES` to
use fewer. On four cores with AVX-512, a 12-hour night of 15-second files at 384 kHz, already in the
system's cache, took about 2 seconds and 6 MB of memory. Piped in as one feed it took about 12
seconds, which is nearly all the pipe's own time, and 2 MB.

| Option | Default | |
|-|-|-|
| `--threshold N` | 100 | Ignores sound that's no louder than this, out of 32767 |
| `--lowest HZ` | 8000 | Ignores sound below this frequency. Raise it to leave out insects |
| `--echo-window TIME` | 30ms | The longest delay of an echo, up to 100ms. **Calls that come faster than this are folded too, so use about 3ms for a feeding buzz** |
| `--rate HZ` | the file's | The true sample rate, for raw or time-expanded sound |
| `--channel N` | 1 | The channel to analyze |

It exits with 0 if all was read, with 1 if a recording couldn't be (the others still are), with
2 for a wrong option, and with 101 if its output was lost.

## What the numbers mean
Eight steady cycles make a *dot*. Its frequency is 8 × the sample rate ÷ the whole samples that
they take, **rounded down to a whole hertz**. So at 384 kHz, readings near 45 kHz are 0.7 kHz apart.

A call's start and end frequencies are those of its first and last dots. Its slope is their
difference divided by its duration, and is negative for a falling sweep. Its interval is from the
start of the file's previous call to its own start. Times and slopes are cut off at the last digit
shown. `harmonics` and `echoes` count the pulses that were folded into it.

A pulse is an **echo** if its band of frequencies comes within a tenth of the call's, and it starts
within the echo window of the call's start, or ends within that of its end. It's a **harmonic** if
its band comes within a tenth of twice the call's, and it's timed as an echo is, or lies within 2 ms
of the call on either side. NOTES.md has the finer rules.

## What's proved, and what's tested
Proved, for every input:
- A dot's frequency is above zero, at most half the sample rate, and rounded as stated above. Calls
  take theirs from dots. Measuring a dot's samples and printing the result are only tested.
- Of the calls that folding lets through for a recording, none is a harmonic or an echo of another.
  That needs pulses to be handed over on time, which is checked on every call. Finding the pulses
  is only tested.
- The rule marks any part of a call or its harmonic that returns within the window. It spares a
  pulse that comes after both windows, or stays more than a tenth below the call. A pulse that it
  doesn't mark is accepted. That it then stays, unless it's a later call's harmonic, is only tested.
- Decoding and analyzing a block never allocate or free. Reading input, and holding and printing
  what's found, may.
- No WAV header makes its reader crash.

Compared with a plain version on generated input, but not proved:
- The fast scan finds the same number of crossings as the sample-by-sample scan, at the same places.
- The fast way of making dots gives the same ones as taking a crossing at a time.
- The filter puts each level on the right side of zero and of the threshold, and a block that it
  skips as quiet has no crossings.

Only tested, and on made-up sound, since no field recordings were at hand: how close the
measurements are, that noise makes no calls, that each pulse is counted once, that the way a feed is
cut up changes nothing, that files print together what they print alone, and how damaged files are
reported. That the fixed buffers have room is tested, and checked as the program runs.
