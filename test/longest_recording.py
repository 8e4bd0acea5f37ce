#!/usr/bin/env python3
"""Runs the built program on a recording of 24 hours, and on one that's a sample longer."""
import os
import subprocess
from pathlib import Path

from program import launch
from wav_files import wav_header

DAY = 86400 * 8000


def run_on(samples, *arguments, stdout=subprocess.PIPE, silent_ending=0):
    # The samples are a hole in the file. In eight bits, its zeros are as loud as can be.
    Path("day.wav").write_bytes(wav_header(samples))
    os.truncate("day.wav", 44 + samples - silent_ending)
    with open("day.wav", "ab") as recording:
        recording.write(b"\x80" * silent_ending)
    return launch(*arguments, "-", "--recording", "day.wav",
                  script="0 1 Mia: hi\n86399 86400 bye\n", stdout=stdout)


assert run_on(DAY, "sounds").stdout.splitlines() == [
    "0.000 1.000 Mia: hi = HH AY",
    "86399.000 86400.000 Mia: bye = B AY",
    "# 1.000 86398.999 heard, but no word",
]

made = run_on(DAY, "animate", "--svg", "-", "--sheet", "day.csv", "--fps", "2",
              stdout=subprocess.DEVNULL)
assert made.returncode == 0 and len(Path("day.csv").read_text().splitlines()) == 86401 * 2 + 1

# The voice stops halfway through the last word.
followed = run_on(DAY, "animate", "--sheet", "-", "--fps", "4", "--follow-voice",
                  silent_ending=4000)
last_word = [row.split(",")[3] for row in followed.stdout.splitlines() if row.endswith(",bye")]
assert last_word == ["closed", "open", "rest", "rest"]

refused = run_on(DAY + 1, "sounds")
assert (refused.returncode, refused.stdout) == (2, "") and "24 hours" in refused.stderr
