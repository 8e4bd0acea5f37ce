#!/usr/bin/env python3
"""Has Chromium paint the built program's SVG, and compares the pixels with the sheet."""
import csv
import json
import re
import struct
import zlib
from collections import Counter
from pathlib import Path

import chromium
from program import run

# One face that makes all ten shapes, and speaks for long enough to blink.
SCRIPT = "0.5 4 Mia: all = M AA AH IY AO UW S F L\n"
WIDTH, HEIGHT = 280, 500
INSIDE, TONGUE, LIPS, WHITE = map(bytes.fromhex, ("6b1d2c", "f0838c", "d9646c", "ffffff"))


def paeth(left, above, corner):
    if above == corner:
        return left
    guess = left + above - corner
    return min((left, above, corner), key=lambda near: abs(guess - near))


def read_png(path):
    """Returns the rows of an 8-bit RGB picture."""
    data, at, packed = Path(path).read_bytes(), 8, b""
    width, height, depth, kind = struct.unpack(">IIBB", data[16:26])
    assert (depth, kind) == (8, 2)
    while at < len(data):
        size, name = struct.unpack(">I4s", data[at:at + 8])
        if name == b"IDAT":
            packed += data[at + 8:at + 8 + size]
        at += size + 12

    filtered, stride = zlib.decompress(packed), 3 * width + 1
    rows = [bytes(3 * width + 3)]  # Each row starts with a black pixel, for the filters to read.
    for start in range(0, height * stride, stride):
        method, above = filtered[start], rows[-1]
        row = bytearray(3) + filtered[start + 1:start + stride]
        for at in range(3, len(row)):
            left, up = row[at - 3], above[at]
            if method == 4:
                guess = paeth(left, up, above[at - 3])
            else:
                guess = (0, left, up, (left + up) // 2)[method]
            row[at] = (row[at] + guess) % 256
        rows.append(bytes(row))
    return [row[3:] for row in rows[1:]]


def browse(page, *options):
    Path("page.html").write_text(f"<!doctype html>{page}")
    return chromium.output_of(
        "--hide-scrollbars", "--force-color-profile=srgb", *options, "page.html")


def paint(body, width, height):
    browse(f"<body style='margin:0;width:{width}px'>{body}",
           f"--window-size={width},{height + 200}", "--screenshot=page.png")
    return read_png("page.png")


def colors(rows, x, y, width, height):
    starts = range(3 * x, 3 * (x + width), 3)
    return Counter(row[at:at + 3] for row in rows[y:y + height] for at in starts)


# The chart has five shapes in a row, and each one's drawing is in a box of 100 by 70.
shapes = "rest closed open ajar wide round pucker teeth bite tongue".split()
chart = paint(run("chart"), 950, 760)
on_chart = {
    shape: colors(chart, at % 5 * 190 + 45, at // 5 * 380 + 45, 100, 70)
    for at, shape in enumerate(shapes)
}
for shape in ("rest", "closed"):
    assert all(on_chart[shape][color] == 0 for color in (INSIDE, TONGUE, WHITE)), shape
assert on_chart["closed"][LIPS] > 0 and on_chart["open"][INSIDE] > on_chart["ajar"][INSIDE] > 0

# Paint one frame for each mouth and each kind of eyes, side by side, at the sheet's times.
svg = run("animate", "-", "--svg", "-", "--sheet", "out.csv", "--fps", 25, script=SCRIPT)
rows = list(csv.DictReader(open("out.csv")))
stills = [next(row for row in rows if row["mouth"] == shape) for shape in shapes]
stills += [next(row for row in rows if row["eyes"] == eyes) for eyes in ("open", "half", "shut")]
times = [float(row["seconds"]) for row in stills]
film = paint(f"""<style>svg {{ float: left; width: {WIDTH}px }}</style>{svg * len(stills)}<script>
  onload = () => document.querySelectorAll("svg").forEach((svg, at) => {{
    svg.pauseAnimations()
    svg.setCurrentTime({times}[at])
  }})</script>""", WIDTH * len(stills), HEIGHT)

whites_of_eyes = []
for at, row in enumerate(stills):
    # Only mouths have these colors, so a second one would be counted wherever it was.
    painted = colors(film, at * WIDTH, 0, WIDTH, HEIGHT)
    painted[WHITE] = colors(film, at * WIDTH + 80, 275, 120, 75)[WHITE]  # just the teeth

    # Chromium smooths a few edge pixels differently at different places on a page.
    for color in (INSIDE, TONGUE, LIPS, WHITE):
        expected = on_chart[row["mouth"]][color]
        assert abs(painted[color] - expected) <= expected / 20, (row, color.hex(), painted[color])

    has_balloon = colors(film, at * WIDTH, 30, WIDTH, 55)[WHITE] > 0
    assert has_balloon == (row["word"] != ""), row
    whites_of_eyes.append(colors(film, at * WIDTH + 80, 210, 120, 50)[WHITE])

wide_open, half, shut = whites_of_eyes[-3:]
assert wide_open > half > shut == 0, whites_of_eyes

# Pause on every frame of some fast talk, both at the sheet's time and at the frame's exact start.
talk = "".join(f"{at / 2} {(at + 1) / 2} Mia: so = M AA S IY F\n" for at in range(20))
for fps in (10, 24, 25, 30, 120):
    svg = run("animate", "-", "--svg", "-", "--sheet", "out.csv", "--fps", fps, script=talk)
    rows = list(csv.DictReader(open("out.csv")))
    times = [float(row["seconds"]) for row in rows] + [at / fps for at in range(len(rows))]
    page = browse(f"""{svg}<script>onload = () => setTimeout(() => {{
      const svg = document.querySelector("svg")
      const strip = svg.querySelector(".mouth animateTransform").parentNode
      svg.pauseAnimations()
      document.body.textContent = JSON.stringify({times}.map(time => {{
        svg.setCurrentTime(time)
        return strip.querySelectorAll(":scope > g")[-strip.transform.animVal[0].matrix.f / 100]
          .getAttribute("class")
      }}))
    }}, 500)</script>""", "--virtual-time-budget=5000", "--dump-dom")
    seen = json.loads(re.search("<body>(.*)</body>", page)[1])
    wrong = [time for time, shape, row in zip(times, seen, rows * 2) if shape != row["mouth"]]
    assert len(seen) == len(times) and not wrong, (fps, len(wrong), wrong[:5])
