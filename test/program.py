"""Runs the built program."""
import os
import subprocess


def launch(*arguments, script=None, stdin=None, stdout=subprocess.PIPE):
    """Returns the finished process, however it exited. Any `script` is its standard input."""
    return subprocess.run(
        [os.environ["PROGRAM"], *map(str, arguments)],
        input=script, stdin=stdin, stdout=stdout, stderr=subprocess.PIPE, encoding="utf-8")


def run(*arguments, script=None):
    """Returns what the program printed. It has to succeed."""
    finished = launch(*arguments, script=script)
    assert finished.returncode == 0, (arguments, finished.returncode, finished.stderr)
    return finished.stdout
