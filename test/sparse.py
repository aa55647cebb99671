#!/usr/bin/env python3
"""Recuts a sparse recording whose holes are hidden by space that's preallocated past its end."""
import os
import subprocess
import sys

from helpers import figure, save

SIZE = 256 << 20
FILE_SYSTEM_RECORDS = 1 << 20  # The report leaves these out, and st_blocks doesn't.
COMMAND = [os.environ["PROGRAM"], "show.raw", "edits", "--in-memory"]
COMMAND += "--rate 48000 --channels 2 --bits 16".split()


def space_used():
    return os.stat("show.raw").st_blocks * 512


save("edits", b"cut 0 1")
with open("show.raw", "wb") as file:
    file.truncate(SIZE)
if os.system(f"fallocate --keep-size --offset {SIZE} --length {SIZE} show.raw") != 0:
    save(os.environ["SKIP_FILE"], b"this machine can't preallocate")
    sys.exit()

report = subprocess.check_output(COMMAND + ["--dry-run"], text=True)
promised = figure(report, "extra disk space")
before = most = space_used()
process = subprocess.Popen(COMMAND, stdout=subprocess.DEVNULL)
while process.poll() is None:
    most = max(most, space_used())
assert process.returncode == 0
assert most - before <= promised + FILE_SYSTEM_RECORDS, f"took {most - before}, promised {promised}"
