"""Works out where each line of text and each shape of a page is drawn."""
import math
import re
import unicodedata
from typing import NamedTuple

from reading import SVG

# Helvetica's real widths, in thousandths of the font's size. Arial and Liberation Sans share them.
WIDTHS = {
    "normal": {
        191: "'", 222: "ijl", 278: " ,.:Ift", 333: "()-r", 500: "Jcksvxyz",
        556: "#0123456789?Labdeghnopqu", 584: "=>", 611: "FTZ", 667: "ABEKPSVXY", 722: "CDHNRUw",
        778: "GOQ", 833: "Mm", 944: "W"},
    "bold": {
        238: "'", 278: " ,.Iijl", 333: "()-:ft", 389: "r", 500: "z", 556: "#0123456789Jaceksvxy",
        584: "=>", 611: "?FLTZbdghnopqu", 667: "EPSVXY", 722: "ABCDHKNRU", 778: "GOQw", 833: "M",
        889: "m", 944: "W"},
}
WIDTH_OF = {(weight, letter): width / 1000
            for weight, widths in WIDTHS.items() for width, letters in widths.items() for letter in letters}
ASCENT, DESCENT = 0.73, 0.21


class Box(NamedTuple):
    left: float
    top: float
    right: float
    bottom: float

    def meets(self, other):
        return (self.left < other.right and other.left < self.right
                and self.top < other.bottom and other.top < self.bottom)

    def holds(self, other):
        return (self.left <= other.left and other.right <= self.right
                and self.top <= other.top and other.bottom <= self.bottom)


class Outline(NamedTuple):
    box: Box
    words: str | None  # none for a shape
    color: str | None


def around(points, border=0):
    xs, ys = zip(*points)
    return Box(min(xs) - border, min(ys) - border, max(xs) + border, max(ys) + border)


def numbers(text):
    return [float(each) for each in re.findall(r"-?[\d.]+", text)]


def outlines(element, place=lambda point: point, stroke=0):
    """Yields all that the element draws, in order. `place` takes its parent's points to the page."""
    for kind, values in re.findall(r"(\w+)\(([^)]*)\)", element.get("transform", "")):
        place = transformed(place, kind, *numbers(values))
    if element.get("stroke") or element.get("stroke-width"):
        stroke = float(element.get("stroke-width", stroke or 1))

    if element.tag == SVG + "g":
        for child in element:
            yield from outlines(child, place, stroke)
    else:
        scale = math.dist(place((0, 0)), place((1, 0)))
        for points in pieces(element):
            yield Outline(around(map(place, points), stroke * scale / 2), element.text, element.get("fill"))


def transformed(place, kind, *values):
    match kind, values:
        case "translate", (x, y):
            return lambda point: place((point[0] + x, point[1] + y))
        case "scale", (factor,):
            return lambda point: place((point[0] * factor, point[1] * factor))
        case "rotate", (degrees, x, y):
            cos, sin = math.cos(math.radians(degrees)), math.sin(math.radians(degrees))
            return lambda point: place((x + (point[0] - x) * cos - (point[1] - y) * sin,
                                        y + (point[0] - x) * sin + (point[1] - y) * cos))
    raise ValueError(f"an unknown transform: {kind}")


def pieces(element):
    """Returns some points on the edge of each piece of the element."""
    def get(*names):
        return [float(element.get(name, 0)) for name in names]

    match element.tag.removeprefix(SVG):
        case "text":
            x, y, size = get("x", "y", "font-size")
            width = size * sum(  # An accent adds no width.
                WIDTH_OF[element.get("font-weight"), unicodedata.normalize("NFD", letter)[0]]
                for letter in element.text)
            x -= width * {"start": 0, "middle": 0.5, "end": 1}[element.get("text-anchor")]
            return [corners(x, y - ASCENT * size, width, (ASCENT + DESCENT) * size)]
        case "rect":
            return [corners(*get("x", "y", "width", "height"))]
        case "circle":
            return [ellipse(*get("cx", "cy", "r", "r"))]
        case "ellipse":
            return [ellipse(*get("cx", "cy", "rx", "ry"))]
        case "path":
            return path_pieces(element.get("d"))
    raise ValueError(f"an unknown element: {element.tag}")


def corners(x, y, width, height):
    return [(x, y), (x + width, y), (x, y + height), (x + width, y + height)]


def ellipse(x, y, across, down):
    return [(x + across * math.cos(n * math.tau / 12), y + down * math.sin(n * math.tau / 12)) for n in range(12)]


def path_pieces(path):
    """Each straight line is a piece of its own, but a closed path is one piece."""
    found, x, y = [], 0, 0
    for command, values in re.findall(r"([A-Za-z])([^A-Za-z]*)", path):
        start = x, y
        match command, numbers(values):
            case "M", [x, y]:
                pass
            case "L", [x, y]:
                found.append([start, (x, y)])
            case "H", [x]:
                found.append([start, (x, y)])
            case "V", [y]:
                found.append([start, (x, y)])
            case "a", [radius, _, 0, 0, 1, across, down]:  # the whole of the arc's circle
                inward = math.sqrt(radius ** 2 / (across ** 2 + down ** 2) - 0.25)
                found.append(ellipse(x + across / 2 - down * inward, y + down / 2 + across * inward, radius, radius))
                x, y = x + across, y + down
            case "z", []:
                return [sum(found, [])]
            case _:
                raise ValueError(f"an unknown step in a path: {command}{values}")
    return found
