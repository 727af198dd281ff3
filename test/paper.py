"""Checks how a key is divided into pages."""
import functools
import itertools
import re

from outlines import numbers
from reading import SVG, position, prose, texts

PAPER_HEIGHT = 255  # in millimeters
SMALLEST_SCALE = 0.14  # in millimeters to a unit
MARGIN = 30


def is_answer(section):
    return section[0].tag == SVG + "g"  # It starts with its number in a disk, and the rest are just text.


def check_key(pages, seed):
    """Returns the sections of all the pages, in order."""
    sections, heights = [], []
    for number, page in enumerate(pages, 1):
        heading = f"Key to puzzle {seed}" + (f", page {number} of {len(pages)}" if len(pages) > 1 else "")
        assert page.find(SVG + "title").text == texts(page)[0] == heading

        _, _, width, height = numbers(page.get("viewBox"))
        printed_width, printed_height = (float(page.get(side).removesuffix("mm")) for side in ("width", "height"))
        assert printed_width >= round(width * SMALLEST_SCALE, 1), heading
        assert printed_height >= round(height * SMALLEST_SCALE, 1), heading

        own = page.findall(SVG + "g")
        tops = [position(section)[1] for section in own] + [height - MARGIN]
        own_heights = [bottom - top for top, bottom in itertools.pairwise(tops)]
        room = PAPER_HEIGHT / SMALLEST_SCALE - tops[0] - MARGIN
        if printed_height > PAPER_HEIGHT:
            # It has one answer, which is too tall alone, or it has only the opening or closing words.
            answers = [tall for section, tall in zip(own, own_heights) if is_answer(section)]
            assert len(answers) <= 1 and all(tall > room for tall in answers), (
                f"{heading} is {printed_height} mm tall, with {len(answers)} answers")
        sections += own
        heights += own_heights

    assert re.match("To make this puzzle again: --seed", prose(sections[-1]))
    assert len(pages) <= fewest_pages([heights[0] + heights[1], *heights[2:]], room)  # Two sections open it.
    return sections


def fewest_pages(heights, room):
    """Tries every place for each cut."""
    @functools.cache
    def after(start):
        return min((1 + after(end) for end in range(start + 1, len(heights) + 1)
                    if end == start + 1 or sum(heights[start:end]) <= room), default=0)
    return after(0)
