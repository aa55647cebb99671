#!/usr/bin/env python3
"""Fades real files with the built program, and compares them with a fresh render."""
import math
import os
import random
import struct
import subprocess
import time

from helpers import figure, load, save, start_writing

RATE = 48_000
rng = random.Random(1)


def command(*options):
    return [os.environ["PROGRAM"], "show.raw", "edits", "--rate", "48000", "--channels", "2", *options]


def cut_pauses(count, length, longest):
    """Saves a list that cuts this many pauses, and returns the stretches that it leaves."""
    step = length // count
    starts = [i * step + rng.randrange(1, step - longest) for i in range(count)]
    ends = [start + rng.randrange(1, longest) for start in starts]
    save("edits", "".join(f"cut {start}f {end}f\n" for start, end in zip(starts, ends)).encode())
    return list(zip([0] + ends, starts + [length]))


def blend(outgoing, incoming, k, n, encoding, order):
    if encoding == "float":
        layout = ">f" if order == "big" else "<f"
        values = [struct.unpack(layout, sample)[0] for sample in (outgoing, incoming)]
        a, b = (value if math.isfinite(value) else 0.0 for value in values)
        return struct.pack(layout, (a * (n + 1 - k) + b * k) / (n + 1))
    signed = encoding == "signed"
    a, b = (int.from_bytes(sample, order, signed=signed) for sample in (outgoing, incoming))
    nearest = (2 * (a * (n + 1 - k) + b * k) + n + 1) // (2 * (n + 1))
    return nearest.to_bytes(len(outgoing), order, signed=signed)


def render(original, stretches, size, encoding, order):
    def sample(frame, channel):
        at = (2 * frame + channel) * size
        return original[at : at + size]

    result = bytearray().join(original[2 * size * start : 2 * size * end] for start, end in stretches)
    join = 0
    for (start, end), (next_start, next_end) in zip(stretches, stretches[1:]):
        join += end - start
        half = min(480, end - start, next_end - next_start) // 2
        for k, offset in enumerate(range(-half, half), 1):
            for channel in range(2):
                at = (2 * (join + offset) + channel) * size
                pair = sample(end + offset, channel), sample(next_start + offset, channel)
                result[at : at + size] = blend(*pair, k, 2 * half, encoding, order)
    return result


def run_with_kills(options):
    """Kills the run, and each of its next few resumptions, soon after it starts to write."""
    for resume in [[]] + [["--resume"]] * 5:
        process = start_writing(command(*options, *resume))
        time.sleep(rng.random() / 200)
        process.kill()
        assert process.wait() <= 0
        if not os.path.exists("show.raw.spill"):
            return
    subprocess.check_call(command(*options, "--resume"))


for size, encoding, order in [
    (2, "signed", "little"),
    (3, "signed", "big"),
    (4, "float", "little"),
    (4, "float", "big"),
    (5, "unsigned", "big"),
    (6, "signed", "little"),
    (7, "signed", "big"),
    (8, "unsigned", "little"),
]:
    original = rng.randbytes(30 * RATE * 2 * size)
    save("show.raw", original)
    stretches = cut_pauses(100, 30 * RATE, 3000)
    options = ["--bits", str(8 * size), "--fade", "0.01", "--encoding", encoding]
    run_with_kills(options + (["--big-endian"] if order == "big" else []))
    assert load("show.raw") == render(original, stretches, size, encoding, order), options


def extra_space(*options):
    report = subprocess.check_output(command("--bits", "16", "--dry-run", *options), text=True)
    return figure(report, "extra disk space")


# Fading 1,000 pauses in two hours adds at most 8 MB. A dry run needs no audio, so the file is sparse.
os.truncate("show.raw", 7200 * RATE * 4)
for longest in [100, RATE // 10, 2 * RATE]:
    cut_pauses(1000, 7200 * RATE, longest)
    assert extra_space("--fade", "0.01", "--encoding", "signed") - extra_space() <= 8_000_000
