#!/usr/bin/env python3
"""Plays films with sound in Chromium, and compares what's painted with the sheet."""
import struct

from devtools import Browser
from screening import Film, chatter
from wav_files import write_wav

# Gives the latest value that the browser has played on each channel.
LISTEN = """
const context = new AudioContext()
const splitter = context.createMediaElementSource(audio).connect(context.createChannelSplitter(2))
const ears = [0, 1].map(channel => splitter.connect(context.createAnalyser(), channel))
const hears = (...values) => values.every((value, channel) => {
  const played = new Float32Array(1)
  ears[channel].getFloatTimeDomainData(played)
  return Math.abs(played[0] - value) < 0.01
})
"""


def check_playing(browser):
    write_wav(bytes([128]) * 16001)
    film = Film(browser, chatter(0, 2))
    film.check_paused_at(0)

    browser.click(film.point("button"))
    film.watch(until=0.4)
    browser.press(" ")
    assert film.look()["paused"]
    browser.press(" ", autoRepeat=True)
    assert film.look()["paused"]

    browser.press(" ")
    assert film.look()["time"] >= 0.4
    film.watch(until=3)
    film.check_stops_at_end()

    browser.press(" ")
    assert film.look()["time"] < 2
    film.watch(until=0.2)
    browser.click(film.point("button"))
    assert film.look()["paused"]


def check_encodings(browser):
    """Each recording stays at a half on the left, and at minus a quarter on any right."""
    for code, bits, rate, sample in (
        (1, 8, 8000, bytes([192])),
        (1, 16, 11025, struct.pack("<hh", 2**14, -2**13)),
        (1, 24, 96000, bytes.fromhex("000040 0000e0")),
        (1, 32, 48000, struct.pack("<ii", 2**30, -2**29)),
        (3, 32, 192000, struct.pack("<ff", 0.5, -0.25)),
    ):
        channels = len(sample) * 8 // bits
        write_wav(sample * (3 * rate + 1), rate=rate, channels=channels, bits=bits, code=code)
        Film(browser, chatter(0, 1))
        browser.click((1, 1))  # A page may only make sound once it has been touched.
        browser.evaluate(LISTEN)
        browser.press(" ")
        browser.wait_until(f"hears(...{[0.5, -0.25][:channels]})")
        browser.evaluate("audio.currentTime = 2.9")
        browser.wait_until("audio.currentTime > 3.5")
        assert browser.evaluate("hears(0, 0)"), bits


def check_five_minutes(browser):
    """Each second has its own value, so what's heard says how far the sound has really come."""
    seconds = (struct.pack("<hh", second % 16 * 2048, second // 16 * 1024) for second in range(300))
    write_wav(b"".join(sample * 44100 for sample in seconds), rate=44100, channels=2, bits=16)
    film = Film(browser, chatter(0, 299, faces=6))
    film.check_paused_at(0)
    browser.click((1, 1))
    browser.evaluate(LISTEN)
    browser.press(" ")
    for second in (150, 17, 298):
        browser.evaluate(f"audio.currentTime = {second}")
        values = second % 16 / 16, second // 16 / 32
        browser.wait_until(f"Math.floor(audio.currentTime) === {second} && hears{values}")
        film.watch(until=second + 0.5)
    film.check_stops_at_end()


def check_frame_starts(browser):
    """Chromium reports the start of frame 193 as nearly two microseconds earlier."""
    write_wav(bytes([128]) * 9 * 8000)
    film = Film(browser, chatter(0, 9))
    film.check_frames(at for at in range(1, 9 * 24) if film.sheet[at] != film.sheet[at - 1])


def check_long_film(browser):
    write_wav(bytes([128]) * 3603 * 8000)
    film = Film(browser, chatter(0, 2, faces=1) + chatter(3600, 3602, faces=1), fps=25)
    film.check_frames([*range(50), *range(3600 * 25, 3602 * 25)])
    assert film.look()["clock"] == "1:00:01 / 1:00:03"
    assert film.box("clock")["right"] < film.box("bar")["right"]


def check_refused_sound(browser):
    """This is the error that Chromium gives for a sound that's too large."""
    write_wav(bytes([128]) * 8000)
    Film(browser, chatter(0, 1))
    browser.evaluate("audio.src = 'data:audio/wav,'")
    browser.wait_until("look().clock === `Can't play`")
    browser.press(" ")
    assert browser.evaluate("nextPainting()")["paused"]


with Browser() as chromium:
    check_playing(chromium)
    check_encodings(chromium)
    check_five_minutes(chromium)
    check_frame_starts(chromium)
    check_long_film(chromium)
    check_refused_sound(chromium)
