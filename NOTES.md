# Notes

## Rules that must always hold
1. Every frequency that I'm shown is above zero and at most half the sample rate. It comes from a
   whole number of samples between crossings, and is rounded once, down to a whole hertz. On every
   line, `min_khz` ≤ `char_khz` ≤ `max_khz`.
2. The fast scan finds the very crossings that a sample-by-sample scan finds.
3. One bat never looks like three: no reported call is a harmonic or an echo of another.
4. No call is lost: a pulse is reported unless it was folded into a call, and then it's counted,
   just once. One that's more than four times as loud as every pulse that it belongs with is
   reported.
5. A live feed can run all night: analyzing a block never allocates or frees, and with `--passes`
   its memory doesn't grow.
6. A recording gives the same lines from a file as from a pipe, however the pipe cuts it up.
7. A damaged recording never passes for a quiet night, and never stops the other files being read.
   One with no samples, with a sample that isn't a number, or with a WAV header that counts no
   samples never exits with 0. Such a header has 0 for its data size, and no real size from RF64.
8. Every reported call is in exactly one pass, and no harmonic or echo is in any.
9. `--noise-files` never lists a recording that has a call, or one that gives an error.
10. Sound well below `--lowest` doesn't hide a bat. A tone at or below four fifths of it, and up to
    ten times as loud as a call, leaves that call reported once, at its own frequency.
11. By default, plain hiss at rates of 192 kHz and up makes no calls, except that a false call every
    hour or two is acceptable in loud hiss at 192 kHz.

## Other rules
### From sound to dots
- Sound below `--lowest` is filtered out before the scan, and a call that's a fifth above it loses
  none of its loudness. The threshold applies after that, to the top 16 bits of each sample, and is
  tested halfway between samples too.
- A recording's first and last samples stand for the sound beyond its ends.
- A dot is dropped just if its own frequency is below `--lowest`, so a sound within one reading of
  that limit may come out in pieces.
- A dot's longest cycle is at most a quarter and one sample longer than its shortest, or else its
  crossings are all within a sample of being 3, or 4, samples apart. A dot of that second kind only
  joins dots within two samples of its own length.
- Up to seven cycles at the end of a call make no dot, so a steep call's end frequency reads high.
- `--dots` shows every dot, including those of echoes, harmonics and noise.

### From dots to calls and passes
- Dots count toward a pulse only if at least three touch, and last at least 0.5 ms.
- A pulse carries on across a gap of 1 ms if it resumes no higher, or 3 ms if it's a falling sweep
  that resumes lower. A jump in frequency of 7 to 4 starts a new pulse, and so does a falling
  sweep's jump back up by an eighth. A pulse that breaks off at a jump, and resumes with no gap at
  all, starts a new stretch there.
- An echo that runs on from its call at the same frequency can't be told from it, and adds to the
  call's duration.
- Where a pulse could be either the echo of an earlier one or its fundamental, it's the fundamental
  if it goes about an octave lower, or goes a tenth lower and didn't overtake it from above.
- A pulse that several calls could take in is counted for the earliest. The echo of a harmonic
  counts as a harmonic. A folded pulse doesn't hold the window open, and takes in no others, so a
  faint sound beside a call's echo is still reported.
- A pulse's loudness is the furthest that the filtered sound goes below zero, which is the side that
  `--threshold` goes by, at any sample from one of its dots' first crossing until just before that
  dot's last. The filtered sound is a 16-bit sample less a weighted mean of the window around it,
  and isn't rounded.
- Loudness is compared two pulses at a time. So a call that's folded after all brings along whatever
  it had taken in, however loud.
- Calls are fitted to passes by their exact starts, in samples, and by `char_khz` as it's shown.
- Each of a pass's medians is taken by itself, so they may come from different calls.

### Files and feeds
- Each file is timed from its own start, and nothing is folded from one file into another.
- Files are read ahead of their turn to print, but never past a pipe or standard input that's named
  before them and hasn't ended.
- A live call is printed once its echo window has passed, and any pulse that began in it has ended.
  A steady tone is one long call, which is printed when it stops. The filter looks about four and a
  half cycles of `--lowest` each way, so a live feed waits that much longer.
- A live pass waits for every sound that began in time to join it, whatever its frequency, until
  that sound is reported, folded or dropped as noise. Time is counted in samples, so a feed that
  stalls holds its passes back.
- `--noise-files` reads each recording to its end, even after a call, so its errors and exit code are
  those of a run without it.

### Sizes and damage
- A WAV whose data size is 0 or all ones is read to its end, unless an RF64 header has the real size.
  So is one whose size is within 64 KB of 2 or 4 GB, if it's piped in or is longer than its header
  says.
- Only zeros and whole chunks of metadata may follow the samples that a WAV header counts. Anything
  else, such as more sound, a second WAV or a loose ID3 tag, is an error.
- A recording that's cut short, or has such an error after its samples, gives its calls first.
- A recording with no samples gets that error only if it has no other to report. Zeros are a quiet
  night. A WAV of unknown size has no samples if only whole chunks of metadata follow its header.
- A float that's NaN is analyzed as silence, and an infinite one as full scale. In the channel
  that's analyzed, either gives one error, after all of the recording's calls.
- A recording whose rate is under twice `--lowest` is an error.
