"""Works out what the program's SVG shows on a frame. It refuses any part of SVG that it can't read,
so that nothing is hidden, moved or revealed without its knowing."""
import functools
import re
from typing import NamedTuple

STYLES = {"fill", "stroke", "stroke-width", "stroke-linecap", "stroke-linejoin"}
FIGURES = {"path", "circle", "ellipse", "rect", "text"}
MARGIN = 3  # half the widest stroke, rounded up


class Figure(NamedTuple):
    """A figure that can be seen, and where its origin is."""
    tag: str
    attributes: dict
    text: str
    x: int
    y: int


def tag(element):
    return element.tag.split("}")[1]


def numbers(text):
    return [int(number) for number in re.findall(r"-?\d+", text)]


@functools.cache
def heights(figure):
    """Returns a top and a bottom that the figure stays between."""
    get = lambda name: int(figure.get(name, 0))
    if tag(figure) == "text":
        return get("y") - get("font-size"), get("y") + get("font-size")
    if tag(figure) == "rect":
        return get("y"), get("y") + get("height")
    if tag(figure) != "path":
        radius = get("r") + get("ry")
        return get("cy") - radius, get("cy") + radius

    ys = []
    for command, text in re.findall(r"([A-Za-z])([^A-Za-z]*)", figure.get("d")):
        values = numbers(text)
        assert command in "MLHVQCSAZ", command
        if command == "A":
            ys += [values[-1] - 2 * values[1], values[-1] + 2 * values[1]]
        elif command == "V":
            ys += values
        elif command != "H":
            ys += values[1::2]
    return min(ys), max(ys)


class SvgReader:
    def __init__(self, svg, seconds=1, fps=1):
        self.windows = {f"url(#{clip.get('id')})": clip for clip in svg.findall("{*}clipPath")}
        self.places = {}
        for group in svg.findall(".//{*}animateTransform/.."):
            [motion] = group.findall("{*}animateTransform")
            settings = dict(motion.attrib)
            self.places[group] = [numbers(value) for value in settings.pop("values").split(";")]
            assert len(self.places[group]) == seconds * fps
            assert settings == {
                "attributeName": "transform",
                "type": "translate",
                "calcMode": "discrete",
                "begin": "-0.001s",
                "dur": f"{seconds}s",
                "repeatCount": "indefinite",
            }

            # A viewer that can't animate has to show the first frame.
            assert numbers(group.get("transform")) == self.places[group][0]

    def window(self, group, y):
        """Returns the top and bottom of the group's window, which has to be as wide as a face."""
        [rect] = self.windows[group.get("clip-path")]
        assert (tag(rect), rect.get("x"), rect.get("width")) == ("rect", "-140", "280")
        return [y + edge for edge in heights(rect)]

    def inside(self, group, frame=0, x=0, y=0, style={}, windows=()):
        """Returns the figures in the group that can be seen. None may be partly cut off."""
        assert set(group.attrib) <= STYLES | {"class", "transform", "clip-path"}, group.attrib
        style = style | {name: value for name, value in group.items() if name in STYLES}
        if group.get("clip-path"):
            windows += (self.window(group, y),)

        seen = []
        for child in group:
            if tag(child) == "g":
                right, down = self.offset(child, frame)
                seen += self.inside(child, frame, x + right, y + down, style, windows)
            elif tag(child) != "animateTransform":
                assert tag(child) in FIGURES and len(child) == 0, child
                top, bottom = y + heights(child)[0] - MARGIN, y + heights(child)[1] + MARGIN
                if all(low <= top and bottom <= high for low, high in windows):
                    seen.append(Figure(tag(child), style | child.attrib, child.text, x, y))
                else:
                    assert any(bottom <= low or high <= top for low, high in windows), child.attrib
        return seen

    def offset(self, group, frame):
        if group in self.places:
            return self.places[group][frame]
        transform = group.get("transform", "translate(0 0)")
        assert re.fullmatch(r"translate\(-?\d+ -?\d+\)", transform), transform
        return numbers(transform)
