#!/usr/bin/env python3
"""Names one file for two purposes, in every way, and checks that nothing is lost."""
import itertools
import os
from pathlib import Path

from program import launch
from wav_files import write_wav

SCRIPT = "0 0.5 Mia: me\n"
NAMES = ["same", "./same", "symbolic", "hard"]
INPUTS = NAMES + ["-", "/dev/stdin"]
OUTPUTS = NAMES + ["-", "/dev/stdout"]

Path("talk").write_text(SCRIPT)
Path("same").write_text(SCRIPT)
os.symlink("same", "symbolic")
os.link("same", "hard")


def exit_code(*arguments, stdin="same", stdout="same"):
    with open(stdin) as source, open(stdout, "a") as sink:
        return launch(*arguments, stdin=source, stdout=sink).returncode


def animate(*arguments, **streams):
    return exit_code("animate", *arguments, **streams)


def check_refused(*arguments):
    assert animate(*arguments) == 2, arguments
    assert all(Path(name).read_text() == SCRIPT for name in NAMES), arguments


for script, option, output in itertools.product(INPUTS, ("--svg", "--sheet"), OUTPUTS):
    check_refused(script, option, output)
for svg, sheet in itertools.product(OUTPUTS, OUTPUTS):
    check_refused("talk", "--svg", svg, "--sheet", sheet)

# Different files are accepted by any of their names.
for script, output in itertools.product(INPUTS, ("out", "-", "/dev/stdout")):
    Path("out").write_text("")
    assert animate(script, "--svg", "picture", "--sheet", output, stdout="out") == 0
    assert Path("picture").read_text().startswith("<svg"), (script, output)
    assert Path("out").read_text().startswith("frame,"), (script, output)

# A device, such as a terminal, may be both the input and the output. This one has no words.
assert animate("-", "--sheet", "-", stdin=os.devnull, stdout=os.devnull) == 1

# The recording is as safe as the script, and `sounds` won't print into it.
write_wav(bytes(16000), "same", bits=16)
recorded = Path("same").read_bytes()
commands = [("animate", option, output) for option in ("--svg", "--sheet") for output in OUTPUTS]
for recording in INPUTS:
    for command in commands + [("sounds",)]:
        assert exit_code(*command, "talk", "--recording", recording) == 2, (command, recording)
        assert all(Path(name).read_bytes() == recorded for name in NAMES), (command, recording)
    assert animate("talk", "--svg", "-", "--recording", recording, stdout="out") == 0, recording
