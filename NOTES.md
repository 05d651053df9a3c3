# Notes

## Open questions
- **Should loudness count when folding?** SPEC.md calls harmonics and echoes faint, but its rule
  names only timing and frequency, so only those decide. The price is that a feeding buzz, or a
  second bat in the same band, is folded as echoes wherever its calls fall inside the echo window.
  The window is an option, and each call says how many pulses were folded into it.

## Rules that must always hold
1. Every frequency that I'm shown is above zero and at most half the sample rate. It comes from a
   whole number of samples between crossings, and is rounded once, down to a whole hertz.
2. The fast scan finds the very crossings that a sample-by-sample scan finds.
3. One bat never looks like three: no reported call is a harmonic or an echo of another.
4. No call is lost: a pulse is reported unless it was folded into a call, and then it's counted.
5. A live feed can run all night: analyzing a block never allocates or frees.
6. A recording gives the same calls from a file as from a pipe, however the pipe cuts it up.
7. A damaged recording never passes for a quiet night, and never stops the other files being read.
