# batzc

batzc is a command for bat surveyors. It reads a night's ultrasonic recordings, or a detector's live
feed, and prints a line of CSV for each bat call, with the measurements that identification keys
use. It finds a call's frequency by timing where the sound wave crosses zero. A call's harmonics and
echoes are *folded* into it, which means that they're counted on its line and get none of their own,
so that one bat doesn't look like three.

It can also group the calls into passes, or list the recordings that have none. So far it has only
heard made-up sound, so read [Limits](#limits) before you rely on it for a survey.

## Try it
You need Stet to build it, and Python 3 to make the example's recordings. In this folder, run:

    stet release -o out/batzc
    export PATH="$PWD/out:$PATH"

The first command below writes two short recordings into example/. In one a bat calls three times,
each with an echo, and the other has only faint hiss. The second command measures the calls.

    $ python3 test/example_night.py
    $ batzc example/*.wav
    file,time_s,start_khz,end_khz,slope_khz_per_ms,duration_ms,interval_ms,harmonics,echoes,max_khz,min_khz,char_khz,flat_ms
    example/2130.wav,0.100015,69.818,46.545,-4.807,4.841,,0,1,69.818,46.545,46.545,0.872
    example/2130.wav,0.185015,69.818,46.545,-4.807,4.841,85.000,0,1,69.818,46.545,46.545,0.872
    example/2130.wav,0.270015,69.818,46.545,-4.807,4.841,85.000,0,1,69.818,46.545,46.545,0.872

So the first call comes 0.1 seconds in, falls from 69.8 to 46.5 kHz in 4.8 ms, and has one echo.
[What the numbers mean](#what-the-numbers-mean) explains each column.

`--passes` sums up a run of calls in one line, and `--noise-files` names the recordings that have no
calls. `--dots` gives the zero-crossing view itself, as points to plot.

    $ batzc --passes example/*.wav
    file,time_s,length_ms,calls,max_khz,min_khz,char_khz,flat_ms,duration_ms,interval_ms
    example/2130.wav,0.100015,174.841,3,69.818,46.545,46.545,0.872,4.841,85.000
    $ batzc --noise-files example/*.wav
    example/2131.wav
    $ batzc --dots example/2130.wav | head -n 3
    file,time_s,khz
    example/2130.wav,0.100015,69.818
    example/2130.wav,0.100130,68.266

For a live feed, pipe the sound in, and each call is printed as it's found. Here `tail` stands in
for a detector, by sending a recording's samples without their header.

    $ tail -c +45 example/2130.wav | batzc --raw --rate 384000 | cut -d , -f 1-4
    file,time_s,start_khz,end_khz
    -,0.100015,69.818,46.545
    -,0.185015,69.818,46.545
    -,0.270015,69.818,46.545

## Input, options and errors
It reads WAV and RF64 (16, 24 or 32-bit integers, or 32-bit floats) from files or a pipe, and with
`--raw`, bare 16-bit little-endian samples. Rates are from 8 kHz to 8 MHz.

| Option | Default | |
|-|-|-|
| `--threshold N` | 100 | Ignores sound that's no louder than this, out of 32767 |
| `--lowest HZ` | 8000 | Ignores sound below this frequency. Raise it to leave out insects, but keep it a sixth below the lowest call |
| `--echo-window TIME` | 30ms | The longest delay of an echo, up to 100ms. **Calls that come faster than this are folded too, so use about 3ms for a feeding buzz** |
| `--passes` | | Prints a line for each pass, in place of the calls. It can't be used with `--dots` |
| `--pass-gap TIME` | 1s | The longest from the start of one call of a pass to the next, up to 60s |
| `--pass-length TIME` | 15s | The longest from the start of a pass's first call to that of its last, up to 60s |
| `--noise-files` | | Prints the name of each recording that has no calls, in place of the calls. It can't be used with `--dots` or `--passes` |
| `--rate HZ` | the file's | The true sample rate, for raw or time-expanded sound |
| `--channel N` | 1 | The channel to analyze |

It exits with 0 if all was read, with 1 if a recording couldn't be (the others still are), with
2 for a wrong option, and with 101 if its output was lost. A recording with no samples, or with a
float that's NaN or infinite, is an error and not a quiet night. So is a WAV whose header gives a
data size of 0, as a recorder that lost power leaves, though what follows still gives its calls.

## What the numbers mean
A *crossing* is where the wave rises through zero, and a *cycle* runs from one crossing to the next.
Eight steady cycles make a *dot*. Its frequency is 8 × the sample rate ÷ the whole samples that
they take, **rounded down to a whole hertz**. So at 384 kHz, readings near 45 kHz are 0.7 kHz apart.

A call's start and end frequencies are those of its first and last dots. Its slope is their
difference divided by its duration, and is negative for a falling sweep. Its interval is from the
start of the file's previous call to its own start. Times and slopes are cut off at the last digit
shown. `harmonics` and `echoes` count the pulses that were folded into it.

A call's *shape* comes from its own dots, and never from pulses that were folded into it. `max_khz`
and `min_khz` are those of its highest and lowest dots. Its dots make *stretches*: a dot joins one
if its samples are within one sample plus a 32nd of the stretch's first dot's. Otherwise it starts
another, as it does wherever the call broke off and resumed. `flat_ms` is how long the longest
stretch lasts, and on a tie the latest is taken. `char_khz`, the characteristic frequency, is that
stretch's cycles × the rate ÷ its samples, rounded down to a whole hertz. A call whose `flat_ms` is
under 1 is *steep*, and its `char_khz` is its `min_khz`.

A pulse is an **echo** if its band of frequencies comes within a tenth of the call's, and it starts
within the echo window of the call's start, or ends within that of its end. It's a **harmonic** if
its band comes within a tenth of twice the call's, and it's timed as an echo is, or lies within 2 ms
of the call on either side.

Harmonics and echoes are faint. So if one of two such pulses is **more than four times as loud** as
the other, it's the call, whichever came first. A faint pulse that gives way like this counts among
the call's `harmonics`, with all that it had taken in. A pulse's loudness is the peak of the
filtered sound in its dots, on the scale of `--threshold`. NOTES.md has the exact measure and the
finer rules.

## Insects, birds and harmonics
A tone at or below four fifths of `--lowest` doesn't hide a call, even if it's ten times as loud. A
call that stays a fifth above `--lowest` is reported whole, with a harmonic up to 0.4 as loud. So
`--lowest 15000` suits a 12 kHz cricket and a noctule at 18 kHz. A steady call is whole at up to
0.44 of the sample rate, if it's at least four times `--threshold`.

## Passes
**Passes count activity, and not bats.** Similar bats can share one, and a bat that changes its
calls can make two.

A call fits a pass if it starts within `--pass-gap` of the start of the pass's latest call, and
within `--pass-length` of the start of its first. Its `char_khz` also has to be within a tenth of
the latest call's, unless both are steep. It joins the fitting pass whose latest call is nearest in
`char_khz`, or on a tie the one that began first. If none fits, it begins a pass. So two species at
once make two passes, and a lone call is a pass too.

`time_s` is the first call's start, and `length_ms` runs from there to the latest end of any of its
calls. The five columns after `calls` are their medians. `interval_ms` is the median time between
the starts of the pass's own successive calls, and is empty for a lone call. Of two middle values,
the lower is taken.

Passes print in the order that they began, and never span two recordings. On a live feed, one is
printed once no call still to come could join it or an earlier pass, even if only silence follows.

## Noise files
`--noise-files` lists the recordings that would give no calls with the same other options. It moves
and deletes nothing, so hand the list to a command that does. With GNU's `xargs` and `mv`:

    $ mkdir noise
    $ batzc --noise-files --lowest 15000 example/*.wav | xargs -r -d '\n' mv -t noise --
    $ ls noise
    2131.wav

Names come one to a line, in the order that you gave them and just as you gave them, with no header
and no quotes. So a name that holds a line feed is a wrong option. Standard input is `-`, and is
listed when it ends. An empty list isn't an error.

**A recording that gives an error is never listed**, since what couldn't be read may hold a bat. The
others still are, and the exit code is 1. But a bat's recording can still be listed, in the ways
that come first under Limits, so it's safer to move the files than to delete them.

## Speed
Files are analyzed on every core, and printed in the order that you name them. Set `STET_CORES` to
use fewer. On four cores with AVX-512, a 12-hour night of 15-second files at 384 kHz, already in the
system's cache, took about 2 minutes and 7 MB of memory. Piped in as one feed it took about 10
minutes, and 3 MB. A live feed at 500 kHz takes about 2% of one core, or 3% without AVX-512.

Nearly all of that is the filter, whose time grows as the rate squared ÷ `--lowest`. So doubling
`--lowest` about halves it, and `--lowest 1000` at 500 kHz takes 14% of a core. By default, one core
can't keep up with a feed of more than about 3.5 MHz. A second at 8 MHz takes 4.5 seconds, or 35
with `--lowest 1000`.

## Limits
All of these were found with made-up sound. The defaults haven't met field recordings.

### A bat's recording can be listed as noise
`--noise-files` lists a bat's recording, with no warning, if all of its calls are lost. These are
the known ways:
- The bat is below `--lowest`, under `--threshold` or on another `--channel`. At `--lowest` itself,
  a call has to be twice the threshold.
- Its calls are under 24 cycles or 0.5 ms, such as 1 ms from 26 to 18 kHz.
- A call is above 0.44 of the sample rate, or above about a third of it and under four times the
  threshold. A lower one can be lost too if it's barely over the threshold. Such a call may instead
  come out in pieces, or at a half or a third of its frequency.
- **Hiss hides it, though the hiss is much fainter.** At 384 kHz, hiss with a standard deviation of
  300 had 8 of 12 recordings of a noctule (loudness 1,000) listed as noise.
- A tone drowns it and makes no call itself. That's a louder one between four fifths of `--lowest`
  and `--lowest`, or a lower one that's far over ten times as loud.
- A strong echo breaks it up, or a harmonic that's over 0.4 as loud does. A fainter harmonic can, if
  the call comes within a fifth of `--lowest`.
- A call above 0.4 of the sample rate has another sound beside it that's over a fifth as loud. A
  harmonic that the recorder folds down from above half the rate is another sound, and isn't taken
  for the call's harmonic.
- The sound is clipped, as by strong wind. Floats past full scale are clipped too, as a 16-bit
  recorder would clip them.
- It's read the wrong way: a time-expanded WAV without `--rate`, a wrong `--rate`, or `--raw` on a
  WAV that isn't 16-bit mono. WAVs that are joined after a size of all ones are all read at the
  first one's rate and in its format.
- The bat was in the lost part of a recording whose size isn't known. That's raw sound, or a WAV
  whose size is all ones, or near 2 or 4 GB in a pipe. These are read to their end, and can only be
  seen to be cut short in the middle of a sample.
- An RF64 whose data size is all ones and whose real size is 0 is read to its end in the same way,
  with no error, though a recorder that lost power might leave one.

### Calls can be missed, doubled or measured wrongly
- **A cricket above `--lowest` can take in a bat that's up to four times as loud**, whose calls then
  count as its harmonics. At 384 kHz, chirps at 14 kHz (loudness 1,700) left 2 of 12 serotine calls
  (loudness 6,000), and `--lowest 18000` gave all 12.
- A call that starts or stops with no fade can make an even fainter insect beside it measure as
  loud, and so be folded into it. Raising `--threshold` above the insect helps.
- A whine or a chirp can run on from a call as one pulse, even if it's as low as 26 kHz beside a
  46 kHz bat. That spoils the call's measurements, and can take in the next call. Raising
  `--threshold` helps there too.
- Two species' calls become one if the lower starts within 3 ms of the end of the other's sweep.
- A call that falls and quickly rises again, as a social call might, loses its second half, which
  counts as an echo.
- A call that its echoes break up may be reported as two, since joining it would also join real
  horseshoe calls. That happens to sweeps too, whose two parts can then read as two species.
- Rarely, a sweep is folded into the tail of its own echo, if that overlaps it and is about half as
  loud or more. The call then starts late and low, and counts the sweep as its harmonic.
- A loud call near `--lowest` can ring on in the filter for a few cycles, which makes it read a
  little longer, and its first or last dot a few percent off.
- A steady call whose dots vary by a sample either way, as they can near a third or 0.4 of the
  sample rate, may have too short a `flat_ms`, and so count as steep.

### Other sound can make calls
- **An insect's overtones above `--lowest` can be calls**, though the insect is below it. Its
  recording then isn't listed, and a loud overtone can spoil a bat's call as a whine does.
- Loud hiss at 192 kHz makes a false call every hour or two. It makes far more at lower rates, or
  with `--lowest` raised: at 192 kHz, `--lowest 30000` gave four in a minute.

### Files and feeds
- Ctrl-C on a live `--passes` feed drops the passes that are under way. Ending the feed prints them.
- The `file` column changes a name that isn't UTF-8, so that it no longer names the file.
  `--noise-files` keeps such a name's very bytes.
- An RF64 whose real size is all ones is refused as having a damaged header, and gives no calls.
- A loose tag after a WAV's last chunk is an error.

## What's proved, and what's tested
What's *proved* has been checked by Stet's prover for every possible input. What's *tested* has only
been tried on examples. In short, it's proved that batzc measures, folds and counts sound by its
rules. It's only tested that those rules find bats, and that a WAV's header is read correctly.

src/definition.stet defines a recording's crossings, dots, loudness, pulses, calls and passes from
all of its samples, one step at a time. The program works on a block of samples at once, for speed,
and is proved to give just what those definitions do. The numbers below are those of the rules in
NOTES.md, and `stet prove --list-claims` lists the claims.

**The proofs are about pulses, and not about bats.** A *pulse* is a line of dots, and a *call* is a
pulse that wasn't folded into another. It's only tested that each of a bat's calls makes one pulse,
and that noise makes none. Neither always holds: hiss or an echo can split a call or hide it, and
hiss can make false calls. The known cases are under Limits.

These are proved for every input:
1. **Frequencies.** Each is above zero, at most half the sample rate, and rounded as stated above.
   A dot is measured from one of the recording's crossings to the eighth after it, and none is below
   `--lowest`. A call's highest and lowest frequencies and its flat part come from dots within it.
   On every line, `min_khz` ≤ `char_khz` ≤ `max_khz`, and the digits are those of what was measured.
2. **Crossings.** The fast filter and scan find the very crossings that an exact, sample-by-sample
   scan finds. If those are evenly spaced, and not below `--lowest`, every eight cycles give a dot.
   So they do if a tone's cycle is whole samples and any of its crossings are a sample late, unless
   it's within a reading of `--lowest`.
3. **Folding.** No reported call is a harmonic or an echo of another, as the two were measured. A
   pulse *belongs with* a call if it's a copy of any part of the call, or of its harmonic, that
   returns within the echo window. It isn't the call's echo or harmonic if it stays more than a
   tenth below it, or starts after the call's end by more than both the echo window and 2 ms.
   Loudness only decides which of two such pulses is the call, and only if one is more than four
   times as loud.
4. **No call is lost, once it has made a pulse.** The calls, with their harmonics and echoes, add up
   to the pulses, and none comes twice. A pulse is reported if it's more than four times as loud as
   every pulse that it belongs with. So is one that's no harmonic or echo of any other, unless it
   belongs with one that's more than four times as loud.
5. **Live feeds.** Decoding and analyzing a block never allocate or free. Reading input, and holding,
   grouping and printing what's found, may. The fixed buffers always have room, and nothing from
   reading a block to printing its lines can crash, unless memory runs out or a feed lasts 285
   years. `--passes` holds back no more than one `--pass-length` of calls between blocks.
6. **Files and pipes.** A recording that gives no error gives the same lines from a file as from a
   pipe, however it arrives, as long as its header is read the same way.
7. **Damage.** A recording gives an error if it's cut short, has no samples, or has NaN or infinity
   in the channel that's analyzed. It's cut short if it ends in the middle of a sample, or before
   the size in its header, where that's known. A WAV gives one too if its header was read as
   counting no samples. Every file that's named is tried, and the exit code is 0 only if none gave
   an error. Reading a WAV header can't crash.
8. **Passes.** Every reported call is in exactly one, and nothing else is in any. Each call joins
   the pass that the rule above says, and no pass is printed while a call to come could join it.
   Passes print in the order that they began, each with the count and medians of its own calls.
9. **Noise files.** A recording's name is listed, byte for byte, just if it has no calls and gave no
   error.

This is where those proofs stop:
- **They begin after the WAV header.** Finding the format, and where the samples begin and end, is
  only tested. So is noticing a damaged header, a data size of 0, or more sound after the samples
  that it counts.
- **A WAV whose size isn't known is read to its end**, so it can be cut short unnoticed. That's one
  whose header gives all ones, or about 2 or 4 GB if it's piped in. Whatever follows the header
  is then taken for samples, unless it's all whole chunks of metadata, and that check is only tested.
- **The definitions borrow some of the program's own rules**, so a slip in one would be in both.
  Beyond what's listed above, these are only tested: the filter's weights, which cycles are steady,
  which dots are noise or join into a pulse, a pulse's loudness and shape, what counts as a harmonic
  or an echo, how the options are applied, how samples are sized and scaled, and how names are
  quoted.
- They suppose that a file doesn't change while it's read, and that Stet's `cores.fold` has the
  result of a plain loop. They end where lines are handed to standard output.

These are also only tested, and on made-up sound, since no field recordings were at hand:
- all that's said under "Insects, birds and harmonics", that hiss makes no calls, and that one core
  keeps up with a feed at 500 kHz
- how close the measurements are, that a tone just above `--lowest` gets through the filter, and
  that a bat is measured as louder than a faint insect beside it
- that a good recording is read with no error, what errors say, which one a recording gets if it has
  several, which options are refused together, and what a failing disk does
- that a live call or pass is printed without delay, that files print in the order that they're
  named, and that the list of noise files has no header.

Memory over a night of passes, or of `--noise-files`, was measured by hand, and stays level.

## Working on it
NOTES.md has the rules that a change has to keep. To check one, run `stet prove --thorough` and then
`stet test --thorough --scripts`.

src/main.stet is the command. It has recording.stet read blocks of samples, analyzer.stet turn them
into dots and calls, and findings.stet hold and print those. Each module's tests are beside it, and
its longer proofs are in src/proofs/. The tests in src/main.tests and src/scenes/ run the whole
command on a simulated machine, and the scripts in test/ run the built program. Those in slow/ take
minutes, so run them by hand, with the built program's path in `PROGRAM`.
