#!/usr/bin/env python3
"""Moves about in a film with sound in Chromium, by the bar and the arrow keys."""
from devtools import Browser
from screening import Film, chatter
from wav_files import write_wav


def check_keys(browser, film):
    for key, time in (("Left", 0), ("Right", 2), ("Right", 4), ("Left", 2)):
        browser.press(f"Arrow{key}")
        film.check_paused_at(time)
        assert film.look()["clock"] == f"0:0{time} / 1:20"
    browser.press("ArrowRight", modifiers=2)  # with Ctrl
    film.check_paused_at(2)

    browser.click(film.point("track", 79 / 80))
    for key, time in (("Right", 80), ("Right", 80), ("Left", 78)):
        browser.press(f"Arrow{key}")
        film.check_paused_at(time)


def check_paused_dragging(browser, film):
    browser.mouse("mousePressed", film.point("track", 0.25))
    film.check_paused_at(20)
    for across, time in ((-0.2, 0), (1.2, 80), (0.125, 10)):
        x, y = film.point("track", across)
        browser.mouse("mouseMoved", (x, y - 200))
        film.check_paused_at(time)
    browser.mouse("mouseReleased", (x, y - 200))
    browser.mouse("mouseMoved", film.point("track"), button="none")
    film.check_paused_at(10)


def check_moving_as_it_plays(browser, film):
    browser.press(" ")
    browser.click(film.point("track"))
    browser.press("ArrowRight")
    assert film.look()["time"] >= 42
    film.watch(until=42.3)

    # This drag touches the end and comes back.
    browser.mouse("mousePressed", film.point("track"))
    browser.mouse("mouseMoved", film.point("track", 1.1))
    film.check_stops_at_end()
    for kind in ("mouseMoved", "mouseReleased"):
        browser.mouse(kind, film.point("track", 0.25))
    assert 20 <= film.look()["time"] < 40
    film.watch(until=20.3)

    browser.click(film.point("track", 1.01))
    film.check_stops_at_end()
    assert film.look()["clock"] == "1:20 / 1:20"
    browser.click(film.point("button"))
    assert film.look()["time"] < 20
    film.watch(until=0.2)


def check_layout(browser, faces):
    """The window is 1280 by 720."""
    film = Film(browser, chatter(0, 3, faces))
    track, knob, button, clock = map(film.box, ("track", "knob", "button", "clock"))
    stage = browser.evaluate(
        "document.querySelector(':root > rect').getBoundingClientRect().toJSON()")
    for box in (track, knob, button, clock):
        assert stage["bottom"] <= box["top"] and box["bottom"] <= 720, box
        assert stage["left"] <= box["left"] and box["right"] <= stage["right"], box
    assert knob["bottom"] < min(button["top"], clock["top"]) and button["right"] < clock["left"]
    assert button["height"] >= 60 and clock["height"] >= 30 and track["width"] >= 250


write_wav(bytes([128]) * 80 * 8000)
with Browser() as chromium:
    talk = Film(chromium, chatter(0, 79))
    check_keys(chromium, talk)
    check_paused_dragging(chromium, talk)
    check_moving_as_it_plays(chromium, talk)
    check_layout(chromium, faces=1)
    check_layout(chromium, faces=6)
