#!/usr/bin/env python3
# A feed that was saved on its way, as by tee, still has the size that its writer put in for want of
# the real one. Once it outgrows that size, it has to give the same calls as a file and as a feed.
# The arguments are the sizes to try, in hex. slow/saved_feeds.sh gives all the usual ones.
import os, signal, subprocess, sys, tempfile
from sounds import RATE, STEADY_CALL, silence, wav_header

signal.alarm(300)
program = os.environ["PROGRAM"]
call = STEADY_CALL + silence(RATE // 10)

for placeholder in [int(size, 16) for size in sys.argv[1:]] or [0x7FFF_F000]:
    with tempfile.NamedTemporaryFile() as file:
        file.write(wav_header(placeholder) + call)
        file.seek(placeholder // 2 * 2, os.SEEK_CUR)  # This silence takes no disk space.
        file.write(call)
        file.flush()

        with subprocess.Popen(["cat", file.name], stdout=subprocess.PIPE) as cat:
            piped = subprocess.run([program], stdin=cat.stdout, stdout=subprocess.PIPE, text=True)
        assert len(piped.stdout.splitlines()) == 3, piped
        saved = subprocess.run([program, file.name], stdout=subprocess.PIPE, text=True)
        assert saved.stdout.replace(file.name, "-") == piped.stdout, saved

        # A size of 0 gives its calls too, but is an error.
        assert piped.returncode == saved.returncode == (1 if placeholder == 0 else 0), (piped, saved)
