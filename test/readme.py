#!/usr/bin/env python3
# Runs each command that README.md shows after a $, and expects just the lines that it shows.
import os, re, signal, subprocess, tempfile
from pathlib import Path
from textwrap import dedent

signal.alarm(60)
project = Path(__file__).resolve().parent.parent
program = Path(os.environ["PROGRAM"]).resolve()
readme = (project / "README.md").read_text(encoding="utf-8")
examples = re.findall(r"^    \$ (.*)\n((?:    [^$\n].*\n)*)", readme, re.MULTILINE)
assert examples

with tempfile.TemporaryDirectory() as folder:
    os.chdir(folder)
    os.symlink(project / "test", "test")
    os.symlink(program, "batzc")
    os.environ["PATH"] = folder + os.pathsep + os.environ["PATH"]
    for command, shown in examples:
        printed = subprocess.check_output(command, shell=True, text=True, stderr=subprocess.STDOUT)
        assert printed == dedent(shown), (command, printed)
