"""Makes a film with sound, opens it in a browser, and reads back what that shows."""
import csv

from program import run

# Reads each face's pose from where its parts are, along with the time that the sound has reached.
PROBE = """
const audio = document.querySelector("audio")
function shift(face, name) {
  const group = face.querySelector(`.${name} animateTransform`).parentNode
  const { e, f } = group.parentNode.getCTM().inverse().multiply(group.getCTM())
  return { cells: group.querySelectorAll(":scope > g"), x: Math.round(e), y: Math.round(f) }
}
const cell = ({ cells, y }) => cells[-y / 100].getAttribute("class")
const box = name => document.querySelector(`.${name}`).getBoundingClientRect().toJSON()
const look = () => ({
  time: audio.currentTime,
  paused: audio.paused,
  clock: document.querySelector(".clock").textContent,
  knob: (box("knob").x + box("knob").width / 2 - box("track").x) / box("track").width,
  icons: ["play", "pause"].filter(name => box(name).width > 0),
  poses: Array.from(document.querySelectorAll(".face"), face => [
    cell(shift(face, "mouth")),
    cell(shift(face, "eyes")),
    shift(face, "brows").y < 0 ? "raised" : "level",
    ["left", "ahead", "right"][Math.sign(shift(face, "gaze").x) + 1],
  ].join()),
})
async function posesAt(time) {
  audio.currentTime = time
  await new Promise(resolve => audio.addEventListener("seeked", resolve, { once: true }))
  return (await nextPainting()).poses
}
async function nextPainting() {
  const asked = audio.currentTime
  await new Promise(requestAnimationFrame)
  return { asked, ...look() }
}
"""


def chatter(start, end, faces=2):
    """Returns a script in which the faces take turns, and a mouth changes every few frames."""
    return "".join(f"{at / 2} {(at + 1) / 2} Face {at % faces}: so = M AA S IY F\n"
                   for at in range(2 * start, 2 * end))


class Film:
    """The film of this script and voices.wav, open in the browser."""

    def __init__(self, browser, script, fps=24):
        run("animate", "-", "--recording", "voices.wav", "--fps", fps,
            "--svg", "film.svg", "--sheet", "film.csv", script=script)
        self.browser, self.fps, self.sheet = browser, fps, {}
        for row in csv.DictReader(open("film.csv")):
            pose = ",".join(row[part] for part in ("mouth", "eyes", "brows", "gaze"))
            self.sheet.setdefault(int(row["frame"]), []).append(pose)
        self.seconds = len(self.sheet) // fps

        browser.open("film.svg")
        browser.evaluate(PROBE)
        browser.wait_until("audio.readyState === audio.HAVE_ENOUGH_DATA")
        assert browser.evaluate("audio.duration") == self.seconds

    def frame_at(self, time):
        """Chromium may report a time as a few microseconds less than it was given."""
        return min((round(time * 10**6) + 5) * self.fps // 10**6, len(self.sheet) - 1)

    def look(self):
        """Checks what's about to be painted against the sheet, and returns it."""
        seen = self.browser.evaluate("nextPainting()")

        # While it plays, the sound moves on between our asking and our looking.
        frames = range(self.frame_at(seen["asked"]), self.frame_at(seen["time"]) + 1)
        assert seen["poses"] in [self.sheet[frame] for frame in frames], (seen, frames)
        assert seen["icons"] == ["play" if seen["paused"] else "pause"], seen
        return seen

    def watch(self, until):
        """Checks what's painted as the film plays on to this time."""
        for _ in range(3600):
            seen = self.look()
            if seen["time"] >= until:
                return
            assert not seen["paused"], seen
        raise AssertionError(f"the sound is stuck: {seen}")

    def check_paused_at(self, time):
        for _ in range(5):
            seen = self.look()
            assert seen["paused"] and round(seen["time"], 3) == time, (seen, time)
            assert abs(seen["knob"] - time / self.seconds) < 0.001, seen

    def check_frames(self, frames):
        """Moves the paused sound to the exact start of each of these frames."""
        for frame in frames:
            assert self.browser.evaluate(f"posesAt({frame / self.fps})") == self.sheet[frame], frame

    def check_stops_at_end(self):
        self.browser.wait_until("audio.paused")
        self.check_paused_at(self.seconds)

    def box(self, name):
        return self.browser.evaluate(f"box('{name}')")

    def point(self, name, across=0.5):
        box = self.box(name)
        return box["x"] + across * box["width"], box["y"] + box["height"] / 2
