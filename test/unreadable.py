#!/usr/bin/env python3
"""Gives readable.py a page with each kind of flaw, to show that it would notice."""
import xml.etree.ElementTree as ElementTree

import readable


def text(x, y, color="#000000"):
    return (f"<text x='{x}' y='{y}' font-size='10' font-weight='normal' fill='{color}' text-anchor='start'>"
            "Larch</text>")


def verdict(drawing):
    try:
        readable.check(ElementTree.fromstring(
            "<svg xmlns='http://www.w3.org/2000/svg' viewBox='0 0 100 100'>"
            f"<title>Test</title><rect/>{drawing}</svg>"))
    except AssertionError as flaw:
        return str(flaw).split(": ")[1]
    return "readable"


DISK = "<circle cx='50' cy='50' r='20' fill='#b5341f'/>"
for expected, drawing in [
    ("readable", f"<g>{DISK}{text(38, 53, readable.WHITE)}{text(74, 53)}{text(74, 63)}</g>"),
    ("off the page", text(76, 50)),
    ("off the page", text(10, 99)),
    ("off the page", f"<g transform='translate(-31 0)'>{DISK}</g>"),
    ("off the page", f"<g transform='scale(1.5)'>{DISK}</g>"),
    ("text overlaps text", text(10, 50) + text(34, 58)),
    ("a picture covers text", text(10, 50) + DISK),
    ("a picture covers text", text(10, 50) + "<path d='M20 10V90' stroke='#000000'/>"),
    ("a picture covers text", DISK + text(38, 53, readable.WHITE) + DISK),
    ("text is on a picture", DISK + text(10, 50)),
    ("a label is off its shape", DISK + text(50, 53, readable.WHITE)),
    ("two sections overlap", DISK + DISK),
]:
    assert verdict(drawing) == expected, (drawing, verdict(drawing))
