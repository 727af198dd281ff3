"""Checks that all of a page can be read. Run it with the names of some pages, or call `check`."""
import sys
import xml.etree.ElementTree as ElementTree

from outlines import Box, around, numbers, outlines
from reading import SVG

WHITE = "#ffffff"


def meeting(boxes):
    """Yields the positions of each two boxes that overlap, with the lower position first."""
    reaching = []
    for at in sorted(range(len(boxes)), key=lambda at: boxes[at].top):
        reaching = [other for other in reaching if boxes[other].bottom > boxes[at].top]
        yield from (sorted([at, other]) for other in reaching if boxes[at].meets(boxes[other]))
        reaching.append(at)


def check(page):
    title, paper, *parts = page
    assert (title.tag, paper.tag) == (SVG + "title", SVG + "rect")
    sections = [list(outlines(part)) for part in parts]
    drawn = [each for section in sections for each in section]

    edges = Box(*numbers(page.get("viewBox")))
    for each in drawn:
        assert edges.holds(each.box), f"{title.text}: off the page: {each}"

    # White text is a label on the shape that's drawn just before it, which hides what's below.
    for at, each in enumerate(drawn):
        if each.words and each.color == WHITE:
            ground = drawn[at - 1]
            assert ground.box.holds(each.box) and ground.color not in (None, WHITE), (
                f"{title.text}: a label is off its shape: {each}")

    for below, above in meeting([each.box for each in drawn]):
        below, above = drawn[below], drawn[above]
        assert not (below.words and above.words), f"{title.text}: text overlaps text: {below} {above}"
        assert not below.words, f"{title.text}: a picture covers text: {below} {above}"
        assert not above.words or above.color == WHITE, f"{title.text}: text is on a picture: {below} {above}"

    # Nor does one answer's picture run into the next one's, for example.
    boxes = [around(corner for each in section for corner in (each.box[:2], each.box[2:])) for section in sections]
    for one, other in meeting(boxes):
        raise AssertionError(f"{title.text}: two sections overlap: {boxes[one]} {boxes[other]}")


if __name__ == "__main__":
    for name in sys.argv[1:]:
        check(ElementTree.parse(name).getroot())
