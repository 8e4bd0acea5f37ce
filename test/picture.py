#!/usr/bin/env python3
"""Reads the built program's SVG as a player would, and compares every frame with the sheet."""
import csv
import os
import subprocess
import xml.etree.ElementTree as xml
from decimal import Decimal
from pathlib import Path

SCRIPT = Path(__file__).resolve().parent.parent / "examples" / "walk.txt"


def places(part, fps):
    """Returns the part's moving group, and where it is on each frame."""
    group = part.find(".//{*}animateTransform/..")
    motion = group.find("{*}animateTransform")
    values = [tuple(map(int, value.split())) for value in motion.get("values").split(";")]
    assert motion.get("calcMode") == "discrete" and motion.get("keyTimes") is None
    assert len(values) == int(motion.get("dur").removesuffix("s")) * fps
    return group, values


def drawings_shown(part, fps):
    """Returns the name of the drawing that's in the part's window on each frame."""
    strip, values = places(part, fps)
    shown = []
    for x, y in values:
        [cell] = strip.findall(f"{{*}}g[@transform='translate({-x} {-y})']")
        shown.append(cell.get("class"))
    return shown


for fps in (1, 12, 24, 25, 120):
    arguments = ["animate", SCRIPT, "--svg", "out.svg", "--sheet", "out.csv", "--fps", str(fps)]
    subprocess.run([os.environ["PROGRAM"], *arguments], check=True)
    rows = list(csv.DictReader(open("out.csv", encoding="utf-8-sig")))
    faces = xml.parse("out.svg").findall(".//*[@class='face']")
    assert [face.find("{*}text").text for face in faces] == ["Mia", "Ben", "Zoe"]

    for face in faces:
        own = [row for row in rows if row["face"] == face.find("{*}text").text]
        assert [int(row["frame"]) for row in own] == list(range(15 * fps))
        assert all(int(Decimal(row["seconds"]) * fps) == int(row["frame"]) for row in own)
        [mouth] = face.findall(".//*[@class='mouth']")
        assert drawings_shown(mouth, fps) == [row["mouth"] for row in own]
        assert all(len(cell) > 0 for cell in mouth.findall(".//{*}g[@class]"))
        assert drawings_shown(face.find(".//*[@class='eyes']"), fps) == [row["eyes"] for row in own]
        _, brows = places(face.find(".//*[@class='brows']"), fps)
        assert ["raised" if y < 0 else "level" for _, y in brows] == [row["brows"] for row in own]
        _, pupils = places(face.find(".//*[@class='gaze']"), fps)
        gazes = ["left" if x < 0 else "right" if x > 0 else "ahead" for x, _ in pupils]
        assert gazes == [row["gaze"] for row in own]
