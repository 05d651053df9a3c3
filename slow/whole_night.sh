#!/bin/sh
# Runs a 12-hour night through $PROGRAM, which takes it well past 2^32 samples.
set -e
"$(dirname "$0")/../test/long_night.py" --minutes 720
"$(dirname "$0")/../test/long_night.py" --minutes 720 --passes
