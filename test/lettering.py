#!/usr/bin/env python3
"""Has Chromium measure the words in each balloon, and the name under each face."""
import os
import subprocess

from devtools import Browser

# How far the text may reach to either side. A balloon's outline is 3 wide, and 134 from its middle.
HALF_WIDTHS = {"balloon": 132.5, "face": 140}

MEASURE = """Array.from(document.querySelectorAll("text"), text => {
  const { x, width } = text.getBBox()
  const size = parseFloat(getComputedStyle(text).fontSize)
  return { text: text.textContent, place: text.parentNode.classList[0], x, width, size }
})"""


def show(browser, turns):
    """Opens a film in which each name says its phrase, and returns what's written in it."""
    script = "".join(f"{at / 100} {(at + 1) / 100} {name}: {word} = AA\n"
                     for name, phrase in turns for at, word in enumerate(phrase.split()))
    subprocess.run([os.environ["PROGRAM"], "animate", "-", "--svg", "film.svg", "--fps", "1"],
                   input=script.encode(), check=True)
    browser.open("film.svg")
    return browser.evaluate(MEASURE)


def check_whole(turns, seen):
    assert [each["text"] for each in seen if each["place"] == "face"] == [name for name, _ in turns]
    assert (" ".join(each["text"] for each in seen if each["place"] == "balloon")
            == " ".join(phrase for _, phrase in turns))
    wrong = [each for each in seen if each["width"] == 0
             or max(-each["x"], each["x"] + each["width"]) > HALF_WIDTHS[each["place"]]]
    assert not wrong, (len(wrong), len(seen), wrong[:3])


with Browser() as browser:
    shouting = [("GRANDMA WOODHOUSE", "HOW MUCH HOMEWORK NOW?"), ("COMMANDER MCDONOUGH", "NONE!")]
    check_whole(shouting, show(browser, shouting))
