#!/usr/bin/env python3
"""However long a version's name is, every page can be read and the key is split as it should be."""
import collections
import itertools

import paper
import program
import readable
from reading import SVG

NAMES = [joint.join(["moonlit"] * count) for joint in ["", "-", " ", " and "] for count in [3, 9, 14, 40]]
NAMES += ["MOONLIT" * 20, "moonlit " * 300, "moonlit " * 600]
RULES = ["{}#c8d0ff > black", "black > brown > {}#c8d0ff", "{}#c8d0ff, white"]
SETTINGS = ["--questions 4", "--generations 3 --questions 2 --hide 60"]

cases = list(enumerate(itertools.product(NAMES, RULES, SETTINGS)))

# Here a question names a version that no hare shows, so the chart doesn't widen the sheet.
cases.append((27, ("moonlit" * 14, "black > brown > cream > {}#c8d0ff", "--generations 2 --questions 2")))

seen = collections.Counter()
for seed, (name, rules, options) in cases:
    print(seed, name[:40], len(name), rules, options)
    sheet, *key, solved = program.parse_pages(program.save(*program.puzzle_args(rules.format(name), seed, options)))
    for page in sheet, *key, solved:
        readable.check(page)
    paper.check_key(key, seed)
    for page in key:
        has_answer = any(map(paper.is_answer, page.findall(SVG + "g")))
        seen[has_answer, float(page.get("height").removesuffix("mm")) > paper.PAPER_HEIGHT] += 1

# Some answer was too tall alone, and some page had just the opening or closing words.
assert seen[True, True] and seen[False, False], seen
