#!/usr/bin/env python3
"""Checks that a seed and its options give the puzzle that they gave in earlier releases.

A teacher may have handed out its sheet, and need its key again. Only the words count, not the layout.
"""
import hashlib

import program
from reading import SVG, prose

# These are from before keys were split. Don't change them to suit the program.
DIGESTS = {
    "--seed 1": "e688b76bbec82104",
    "--seed 1 --masks black>white": "eda8405fc574a66c",
    "--seed 2 --masks black>cream,white>cream --hide 45": "3a4654ce4de73f6f",
    "--seed 3 --generations 6 --questions 12": "34864d8d26955d67",
    "--seed 4 --generations 8 --questions 20": "7bf8996ccae8510c",
}


def digest(options):
    pages = program.parse_pages(program.save(*options.split()))
    words = " ".join(prose(section) for page in pages for section in page.findall(SVG + "g"))
    return hashlib.sha256(words.encode()).hexdigest()[:16]


found = {options: digest(options) for options in DIGESTS}
assert found == DIGESTS, found
