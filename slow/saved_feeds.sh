#!/bin/sh
# Has a saved feed outgrow each size that writers put in a WAV header for want of the real one.
set -e
"$(dirname "$0")/../test/saved_feed.py" 0 7ffff000 7fffffff 80000000 ffffffdb ffffffff
