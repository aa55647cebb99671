"""What the scripts share."""
import os
import subprocess
import time


def save(name, data, mode="wb"):
    with open(name, mode) as file:
        file.write(data)


def load(name, at=0, size=-1):
    with open(name, "rb") as file:
        file.seek(at)
        return file.read(size)


def figure(report, label):
    """Returns the number on a line of the report."""
    lines = dict(line.split(": ") for line in report.splitlines())
    return int(lines[label].split()[0])


def start_writing(command):
    """Starts a run, and returns its process once it has changed show.raw, or has ended."""
    before = os.stat("show.raw").st_mtime_ns
    process = subprocess.Popen(command, stdout=subprocess.DEVNULL)
    while process.poll() is None and os.stat("show.raw").st_mtime_ns == before:
        time.sleep(0.001)
    return process
