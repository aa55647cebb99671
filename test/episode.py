#!/usr/bin/env python3
"""Recuts twenty minutes of stereo with the built program, and compares it with a fresh render."""
import os
import random
import signal
import subprocess
import time

from helpers import figure, load, save, start_writing

RATE, FRAME, SECONDS = 48_000, 4, 1200
COMMAND = [os.environ["PROGRAM"], "show.raw", "edits"] + "--rate 48000 --channels 2 --bits 16".split()

rng = random.Random(1)
original = b"".join(rng.randbytes(RATE * FRAME) for _ in range(SECONDS))
ad = rng.randbytes(30 * RATE * FRAME)


def frames(start, end):
    return original[start * FRAME : end * FRAME]


def episode():
    """Returns edits that drop a pause from each segment and shuffle them all, and their result."""
    bounds = [0] + sorted(rng.sample(range(1, SECONDS * RATE), 299)) + [SECONDS * RATE]
    segments = list(zip(bounds, bounds[1:]))
    rng.shuffle(segments)
    lines, parts = [], []
    for number, (start, end) in enumerate(segments):
        pause = rng.randrange(start, end)
        pause_end = min(pause + rng.randrange(RATE // 4), end)
        times = 3 if number % 50 == 0 else 1
        lines += [f"move {start}f {end}f to end", f"cut {pause}f {pause_end}f"]
        lines += [f"repeat {start}f {end}f {times} times"]
        parts += [frames(start, pause), frames(pause_end, end)] * times
        if number % 100 == 0:
            lines.append("insert ad.raw at end")
            parts.append(ad)
    return "\n".join(lines), b"".join(parts)


def space_used():
    total = 0
    for name in ["show.raw", "show.raw.spill"]:
        try:
            total += os.stat(name).st_size
        except FileNotFoundError:
            pass
    return total


def start(*options):
    return subprocess.Popen(COMMAND + list(options), stdout=subprocess.PIPE, text=True)


def check(edits, expected, *options, tail=b""):
    save("show.raw", original + tail)
    save("edits", edits.encode())
    report = subprocess.check_output(COMMAND + ["--dry-run", *options], text=True)
    promised = figure(report, "extra disk space")
    parking = promised + figure(report, "memory for parking")
    assert parking - max(len(expected) - len(original), 0) < len(original) / 50, report

    process = start(*options)
    while process.poll() is None:
        assert space_used() <= len(original) + len(tail) + promised
        time.sleep(0.002)
    assert process.returncode == 0 and process.stdout.read() == report
    assert load("show.raw") == expected and not os.path.exists("show.raw.spill")


save("ad.raw", ad)
shuffle = episode()
check(*shuffle)
check(*shuffle, "--in-memory", "--block", "8K", "--batch", "1")
check("cut 1 1.001", frames(0, RATE) + frames(RATE + 48, SECONDS * RATE))

# A recording that stops partway through a frame keeps those bytes, unless its last frame is cut.
check("move 0 10:00 to 19:00", frames(600 * RATE, 1140 * RATE) + frames(0, 600 * RATE)
      + frames(1140 * RATE, SECONDS * RATE) + b"xyz", "--keep-tail", tail=b"xyz")
check("cut 0 1", frames(RATE, SECONDS * RATE) + b"x", "--keep-tail", "--in-memory", tail=b"x")
check("cut 19:00 end", frames(0, 1140 * RATE), "--keep-tail", tail=b"xy")

# Kill the run, and each of its next few resumptions, soon after it starts to write.
save("show.raw", original)
save("edits", shuffle[0].encode())
options = []
for _ in range(8):
    process = start_writing(COMMAND + options)
    time.sleep(rng.random() / 50)
    process.kill()
    process.wait()
    if not os.path.exists("show.raw.spill"):
        break
    options = ["--resume"]
else:
    assert start("--resume").wait() == 0
assert load("show.raw") == shuffle[1]

# With no spill file, a request to stop is ignored.
save("show.raw", original)
process = start_writing(COMMAND + ["--in-memory"])
process.send_signal(signal.SIGTERM)
assert process.wait() == 0 and load("show.raw") == shuffle[1]
