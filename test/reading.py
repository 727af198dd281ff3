"""Helpers for reading a saved page."""
import itertools
import re

SVG = "{http://www.w3.org/2000/svg}"


def texts(element):
    return [text.text for text in element.iter(SVG + "text")]


def prose(element):
    return " ".join(texts(element))


def items(words):
    return re.split(", | and | or ", words)


def capitalized(words):
    return words[0].upper() + words[1:]


def fur_colors(drawing):
    """The color of a drawn hare, and then that of any patches."""
    return list(dict.fromkeys(part.get("fill") for part in drawing.findall(SVG + "g")))


def position(group):
    return tuple(map(int, re.fullmatch(r"translate\((\d+) (\d+)\)", group.get("transform")).groups()))


def role(frame):
    return {SVG + "circle": "mother", SVG + "rect": "father"}[frame.tag]


def read_litters(lines, names, width):
    """Returns the young of each mother and father. `names` has the hare at each position."""
    litters, bars = {}, []
    for path in lines:
        head, stems = re.fullmatch(r"(M.+H\d+M.+V\d+M.+H\d+)((?:M\d+ \d+V\d+)+)", path.get("d")).groups()
        mother, y, father, middle, top, bottom, left, bar, right = map(int, re.findall(r"\d+", head))
        stems = [tuple(map(int, stem)) for stem in re.findall(r"M(\d+) (\d+)V(\d+)", stems)]
        litters[names[mother, y], names[father, y]] = [names[x, end] for x, _, end in stems]

        # The lines meet, and nobody stands between the parents.
        assert y == top < bottom == bar and left <= middle <= right
        assert all(left <= x <= right and start == bar < end for x, start, end in stems)
        low, high = sorted([mother, father])
        assert low < middle < high and not any(row == y and low < x < high for x, row in names)
        bars.append((bar, left, right))

    # No two litters seem to be one, and no hare covers another.
    for (y, _, right), (next_y, left, _) in itertools.pairwise(sorted(bars)):
        assert y != next_y or right < left
    for (x, y), (other_x, other_y) in itertools.combinations(names, 2):
        assert max(abs(x - other_x), abs(y - other_y)) > width
    return litters
