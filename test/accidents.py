#!/usr/bin/env python3
"""Changes real files behind the built program's back, and follows its advice."""
import os
import random
import re
import shutil
import signal
import subprocess

from helpers import load, save

SECOND = 192_000
FORMAT = "--rate 48000 --channels 2 --bits 16".split()

rng = random.Random(1)
original, ad, other = (rng.randbytes(seconds * SECOND) for seconds in [60, 1, 1])


def start(name, *options):
    command = [os.environ["PROGRAM"], name, "edits", *FORMAT, *options]
    return subprocess.Popen(command, stdout=subprocess.DEVNULL, stderr=subprocess.PIPE, text=True)


def finish(process, exit_code, *words):
    process.send_signal(signal.SIGCONT)
    message = process.communicate()[1]
    assert process.returncode == exit_code and all(word in message for word in words), message
    return message


def is_written(second):
    at = second * SECOND
    return load("s.raw", at, 16) != original[at : at + 16]


def stopped_partway(edits, is_partway):
    """Returns a run that's stopped while `is_partway` holds. A run that's too quick is tried again."""
    save("edits", edits.encode())
    save("ad.raw", ad)
    for _ in range(200):
        save("s.raw", original)
        process = start("s.raw")
        while process.poll() is None and not is_partway():
            pass
        process.send_signal(signal.SIGSTOP)
        if process.returncode is None:
            os.waitid(os.P_PID, process.pid, os.WSTOPPED | os.WEXITED | os.WNOWAIT)
            if is_partway():
                return process
        finish(process, 0)
    raise AssertionError("no run could be stopped partway")


def stopped_cut():
    edits = "cut 10 20\ninsert ad.raw at 50"
    return stopped_partway(edits, lambda: is_written(11) and not is_written(29))


def killed_move():
    def is_partway():
        return 3 <= sum(is_written(second) for second in range(0, 60, 3)) <= 15

    process = stopped_partway("move 0 20.3 to end", is_partway)
    process.kill()
    process.wait()


cut = original[: 10 * SECOND] + original[20 * SECOND : 50 * SECOND] + ad + original[50 * SECOND :]
split = 203 * SECOND // 10
moved = original[split:] + original[:split]

# The recording grows.
process = stopped_cut()
save("s.raw", other, "ab")
finish(process, 3, "grown", f"cut it back to {len(original)} bytes")
assert load("s.raw", len(original)) == other
os.truncate("s.raw", len(original))
finish(start("s.raw", "--resume"), 0)
assert load("s.raw") == cut

# A clip is rewritten, and its time is put back.
process = stopped_cut()
before = os.stat("ad.raw")
save("ad.raw", other)
os.utime("ad.raw", ns=(before.st_atime_ns, before.st_mtime_ns))
finish(process, 3, "ad.raw", "changed")
save("ad.raw", ad)
finish(start("s.raw", "--resume"), 0)
assert load("s.raw") == cut

# A clip is deleted.
process = stopped_cut()
os.remove("ad.raw")
finish(process, 0)
assert load("s.raw") == cut

# The recording is renamed, here and after both files have become copies in another folder.
killed_move()
os.mkdir("far")
for name in ["s.raw", "s.raw.spill"]:
    shutil.copy(name, "far")
for folder in [".", "far"]:
    os.rename(f"{folder}/s.raw", f"{folder}/t.raw")
    for options in [[], ["--dry-run"], ["--resume"]]:
        finish(start(f"{folder}/t.raw", *options), 3, "s.raw.spill", f"back to {folder}/s.raw.")
    save(f"{folder}/twin.raw", original)
    finish(start(f"{folder}/twin.raw"), 0)
    os.rename(f"{folder}/t.raw", f"{folder}/s.raw")
    finish(start(f"{folder}/s.raw", "--resume"), 0)
    assert load(f"{folder}/s.raw") == moved

# Parked audio is damaged.
killed_move()
spill = load("s.raw.spill")
save("s.raw.spill", spill[:12_288] + rng.randbytes(len(spill) - 12_288))
message = finish(start("s.raw", "--resume"), 4, "damaged")
mended = bytearray(load("s.raw"))
for times in re.findall(r"0:(\S+) to 0:(\S+)", message):
    first, end = (round((int(time[:2]) * 60 + float(time[3:])) * SECOND) for time in times)
    for at in [*range(first, end - 4096, 4096), max(end - 4096, 0)]:
        assert mended[at : at + 4096] != moved[at : at + 4096], message
    mended[first:end] = moved[first:end]
assert mended == moved and not os.path.exists("s.raw.spill")

# A clip that's in use can be read by another run, but not edited.
process = stopped_cut()
save("edits", b"cut 0 0.5")
finish(start("ad.raw"), 1, "in use")
finish(start("ad.raw", "--dry-run"), 0)

# A recording that's being edited, or is half edited, isn't inserted.
save("edits", b"insert s.raw at 0")
save("t.raw", other)
finish(start("t.raw"), 1, "in use")
process.kill()
process.wait()
finish(start("t.raw"), 1, "s.raw.spill")
assert load("ad.raw") == ad and load("t.raw") == other
os.remove("s.raw.spill")

# Both files are renamed during a run, and the next run takes their names.
first = stopped_cut()
for old, new in [("s.raw", "a.raw"), ("s.raw.spill", "a.raw.spill"), ("ad.raw", "used.raw")]:
    os.rename(old, new)
second = stopped_cut()
finish(first, 0)
finish(second, 0)
finish(start("a.raw", "--resume"), 0)
assert load("a.raw") == load("s.raw") == cut and not os.path.exists("a.raw.spill")

# A spill file is put back after its run has gone further.
killed_move()
backup = load("s.raw.spill")
finish(start("s.raw", "--resume"), 0)
save("s.raw.spill", backup)
finish(start("s.raw", "--resume"), 1, "changed")
assert load("s.raw") == moved
