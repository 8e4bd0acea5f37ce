"""Finds and starts Chromium."""
import os
import shutil
import subprocess
import sys
from pathlib import Path


def start(*options, redirections=""):
    """Returns its process, with pipes for its standard input and output, to which a shell first
    applies any `redirections`. If there's no Chromium, this skips the rest of the script."""
    path = shutil.which("chromium")
    if path is None:
        Path(os.environ["SKIP_FILE"]).write_text("Chromium isn't installed")
        sys.exit(0)

    return subprocess.Popen(
        ["sh", "-c", f'exec "$@" {redirections}', "sh", path,
         "--headless", "--no-sandbox", "--disable-gpu", "--disable-background-networking",
         f"--user-data-dir={Path('profile').resolve()}", *options],
        stdin=subprocess.PIPE, stdout=subprocess.PIPE, stderr=subprocess.DEVNULL)


def output_of(*options):
    """Returns what Chromium printed. It has to succeed within two minutes."""
    with start(*options) as process:
        try:
            printed, _ = process.communicate(timeout=120)
        finally:
            process.kill()
    assert process.returncode == 0, (options, process.returncode)
    return printed.decode()
