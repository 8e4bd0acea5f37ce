#!/usr/bin/env python3
"""Reads the built program's SVG, and compares what can be seen on every frame with the sheet."""
import csv
import re
import xml.etree.ElementTree as xml
from decimal import Decimal
from pathlib import Path

from program import run
from svg_reader import SvgReader, tag

WALK = Path(__file__).resolve().parent.parent / "examples" / "walk.txt"
PEN = {
    "stroke": "#33262b",
    "stroke-width": "4",
    "stroke-linecap": "round",
    "stroke-linejoin": "round",
}

# Faces that talk over each other, one that starts at once, and one that never speaks.
QUARREL = """cast Al, Bo, Cy, Di
0 0.4 Al: five
0.4 0.41 up
0.6 1.3 *thumbs*!
3 3.45 more
0.2 0.9 Di: who's
0.9 1.9 laughing?
1.7 2.5 Bo: me
"""


def chart_drawings():
    """Returns the figures that the chart has above each shape's name."""
    chart = xml.fromstring(run("chart"))
    drawings = {}
    for cell in chart.findall("{*}g"):
        drawings[cell.find("{*}text").text] = SvgReader(chart).inside(cell.find("{*}g"))
    return drawings


def timed_words(script, name):
    """Returns the start, end and text of each of the face's words."""
    lines = re.findall(rf"^(\S+) (\S+) {name}: (\S+)", run("sounds", script), re.MULTILINE)
    return sorted((Decimal(start), Decimal(end), text) for start, end, text in lines)


def part(face, name):
    [found] = face.findall(f".//*[@class='{name}']")
    return found


def check_mouth(reader, face, frame, row):
    # On the chart, a drawing's own group has the pen that the picture sets once for everything.
    seen = reader.inside(part(face, "mouth"), frame, style=PEN)
    assert seen == DRAWINGS[row["mouth"]], row


def check_eyes(reader, face, frame, row):
    eyes = part(face, "eyes")
    lids = reader.inside(eyes, frame)
    skin = {"fill": eyes.get("fill")}
    assert lids == reader.inside(part(eyes, row["eyes"]), style=skin), row
    assert bool(lids) == (row["eyes"] != "open"), row
    assert any(lid.tag == "circle" for lid in lids) == (row["eyes"] == "shut"), row

    [brows] = reader.inside(part(face, "brows"), frame)
    assert ("raised" if brows.y < 0 else "level") == row["brows"], row

    pupils = [each for each in reader.inside(part(face, "gaze"), frame) if each.tag == "circle"]
    [x] = {pupil.x for pupil in pupils}
    assert ("left" if x < 0 else "right" if x > 0 else "ahead") == row["gaze"], row
    turn, _ = reader.offset(face.find("{*}g/{*}animateTransform/.."), frame)
    assert (turn < 0, turn > 0) == (x < 0, x > 0), row


def check_words(reader, face, frame, row, words, middle):
    """The balloon has the latest word, and goes half a second after that word ends."""
    begun = [(end, text) for start, end, text in words if start < middle]
    end, text = begun[-1] if begun else (-1, "")
    assert row["word"] == (text if middle <= end else ""), row

    seen = reader.inside(part(face, "words"), frame)
    if middle <= end + Decimal("0.5"):
        assert [figure.tag for figure in seen] == ["path", "text"], row
        assert text.replace("*", "") in seen[1].text.split(), row
    else:
        assert seen == [], row


def check_film(script, names, seconds, fps):
    run("animate", script, "--svg", "out.svg", "--sheet", "out.csv", "--fps", fps)
    rows = list(csv.DictReader(open("out.csv", encoding="utf-8-sig")))
    svg = xml.parse("out.svg").getroot()
    reader = SvgReader(svg, seconds, fps)
    assert [tag(child) for child in svg] == ["clipPath", "rect", "rect", "g"]
    assert svg[-1].attrib == PEN

    faces = svg.findall(".//*[@class='face']")
    assert [face.find("{*}text").text for face in faces] == names
    lefts = [reader.offset(face, 0)[0] - 140 for face in faces]
    assert lefts == list(range(0, int(svg.get("viewBox").split()[2]), 280))

    for name, face in zip(names, faces):
        own = [row for row in rows if row["face"] == name]
        assert [int(row["frame"]) for row in own] == list(range(seconds * fps))
        words = timed_words(script, name)
        for frame, row in enumerate(own):
            assert int(Decimal(row["seconds"]) * fps) == frame
            check_mouth(reader, face, frame, row)
            check_eyes(reader, face, frame, row)
            check_words(reader, face, frame, row, words, Decimal(2 * frame + 1) / (2 * fps))
    return rows


DRAWINGS = chart_drawings()
Path("quarrel.txt").write_text(QUARREL)

checked = []
for fps in (1, 12, 24, 25, 120):
    checked += check_film(WALK, ["Mia", "Ben", "Zoe"], 15, fps)
    checked += check_film("quarrel.txt", ["Al", "Bo", "Cy", "Di"], 4, fps)

assert {row["mouth"] for row in checked} == set(DRAWINGS) and len(DRAWINGS) == 10
assert {row["eyes"] for row in checked} == {"open", "half", "shut"}
