#!/usr/bin/env python3
"""Has Chromium measure the words in each balloon, and the name under each face."""
import random
import string

from devtools import Browser
from program import run

# How far the text may reach to either side. A balloon's outline is 3 wide, and 134 from its middle.
HALF_WIDTHS = {"balloon": 132.5, "face": 140}

# The three that are left out would be read as part of a script's line, or as stress.
ASCII = [chr(code) for code in range(33, 127) if chr(code) not in "#:*"]
OTHERS = [*"ŴÆŒæßǄШЩЮжΩωسשא漢한ｗ—…‰‱⟶ᙱ𝕸🙂", "W\u0302", "🇬🇧", "👨\u200d👩\u200d👧", "1\ufe0f\u20e3"]

MEASURE = """Array.from(document.querySelectorAll("text"), text => {
  const { x, width } = text.getBBox()
  const size = parseFloat(getComputedStyle(text).fontSize)
  return { text: text.textContent, place: text.parentNode.classList[0], x, width, size }
})"""
UNSQUEEZE = 'document.querySelectorAll("text").forEach(text => text.removeAttribute("textLength"))'


def show(browser, turns):
    """Opens a film in which each name says its phrase, and returns what's written in it."""
    script = "".join(f"{at / 100} {(at + 1) / 100} {name}: {word} = AA\n"
                     for name, phrase in turns for at, word in enumerate(phrase.split()))
    run("animate", "-", "--svg", "film.svg", "--fps", 1, script=script)
    browser.open("film.svg")

    # Shrunk to fit the window, this many faces would have letters too small to measure.
    browser.evaluate('document.documentElement.removeAttribute("viewBox")')
    return browser.evaluate(MEASURE)


def check_whole(turns, seen):
    assert [each["text"] for each in seen if each["place"] == "face"] == [name for name, _ in turns]
    assert (" ".join(each["text"] for each in seen if each["place"] == "balloon")
            == " ".join(phrase for _, phrase in turns))
    wrong = [each for each in seen if each["width"] == 0
             or max(-each["x"], each["x"] + each["width"]) > HALF_WIDTHS[each["place"]]]
    assert not wrong, (len(wrong), len(seen), wrong[:3])


def drawn_turns(alphabet):
    """Returns each letter repeated to many lengths, and then mixtures, as names and as phrases."""
    rng = random.Random(1)
    texts = [letter * count for letter in alphabet for count in (2, 5, 8, 11, 14, 18, 22, 45, 500)]
    for _ in range(300):
        letters = rng.sample(alphabet, 3)
        words = ["".join(rng.choices(letters, k=rng.randint(1, 9))) for _ in range(3)]
        texts.append(" ".join(words[:rng.randint(1, 3)]))

    # Without their numbers, names that differ only in case would be one face.
    return [(f"{text} {at}", text) for at, text in enumerate(texts)]


with Browser() as browser:
    shouting = [("GRANDMA WOODHOUSE", "HOW MUCH HOMEWORK NOW?"), ("COMMANDER MCDONOUGH", "NONE!")]
    check_whole(shouting, show(browser, shouting))

    turns = drawn_turns(ASCII + OTHERS)
    check_whole(turns, show(browser, turns))

    # Another machine's font may be wider.
    turns = drawn_turns(string.ascii_letters)
    show(browser, turns)
    browser.evaluate('document.documentElement.style.fontFamily = "DejaVu Sans, sans-serif"')
    check_whole(turns, browser.evaluate(MEASURE))

    # Ordinary text isn't made smaller, squeezed or stretched.
    seen = show(browser, [
        ("Mia", "How much homework now?"),
        ("Grandma Woodhouse", "Good morning, Ben!"),
        ("Commander McDonough", "“Don’t—we're home…”"),
        ("MR OWL", "STOP THAT!"),
        ("Zoë Müller-Lefèvre", "antidisestablishmentarianism"),
        ("Александра", "你好"),
    ])
    browser.evaluate(UNSQUEEZE)
    for each, natural in zip(seen, browser.evaluate(MEASURE)):
        assert each["size"] == min(22, 420 // len(each["text"])), each
        assert abs(each["width"] / natural["width"] - 1) < 0.02, (each, natural)
