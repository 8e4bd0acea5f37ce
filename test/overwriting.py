#!/usr/bin/env python3
"""Names one file for two purposes, in every way, and checks that nothing is lost."""
import itertools
import os
import subprocess
from pathlib import Path

SCRIPT = "0 0.5 Mia: me\n"
NAMES = ["same", "./same", "symbolic", "hard"]
INPUTS = NAMES + ["-", "/dev/stdin"]
OUTPUTS = NAMES + ["-", "/dev/stdout"]

Path("talk").write_text(SCRIPT)
Path("same").write_text(SCRIPT)
os.symlink("same", "symbolic")
os.link("same", "hard")


def animate(*arguments, stdin="same", stdout="same"):
    with open(stdin) as source, open(stdout, "a") as sink:
        command = [os.environ["PROGRAM"], "animate", *arguments]
        return subprocess.run(command, stdin=source, stdout=sink, stderr=subprocess.PIPE).returncode


def check_refused(*arguments):
    assert animate(*arguments) == 2, arguments
    assert all(Path(name).read_text() == SCRIPT for name in NAMES), arguments


for script, option, output in itertools.product(INPUTS, ("--svg", "--sheet"), OUTPUTS):
    check_refused(script, option, output)
for svg, sheet in itertools.product(OUTPUTS, OUTPUTS):
    check_refused("talk", "--svg", svg, "--sheet", sheet)

# Different files are accepted by any of their names.
for script, output in itertools.product(INPUTS, ("out", "-", "/dev/stdout")):
    Path("out").write_text("")
    assert animate(script, "--svg", "picture", "--sheet", output, stdout="out") == 0
    assert Path("picture").read_text().startswith("<svg"), (script, output)
    assert Path("out").read_text().startswith("frame,"), (script, output)

# A device, such as a terminal, may be both the input and the output. This one has no words.
assert animate("-", "--sheet", "-", stdin=os.devnull, stdout=os.devnull) == 1
