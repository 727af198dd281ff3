#!/usr/bin/env python3
"""Reads the pages of many plain puzzles as a student would, and checks them by pages.py."""
import itertools

import genes
import pages
import reasons

SETTINGS = ["", "--generations 3 --questions 3 --hide 50", "--generations 6 --questions 10"]
for rules, seed, options in itertools.product(genes.WRITTEN, range(8), SETTINGS):
    pages.check(genes.Gene(rules), seed, options)
for seed in range(30):
    pages.check(genes.invented(seed), seed, SETTINGS[seed % 3])
for questions in range(7, 31):
    pages.check(genes.Gene("black > brown > cream"), questions,
                f"--generations {4 + questions // 4} --questions {questions}")
pages.check(genes.Gene("black > white"), 1, "--hide 0 --questions 3")
pages.check(genes.Gene("black, white"), 1, "--generations 2 --hide 20 --questions 1")

# Every kind of sentence has come up, except the one that only a covered puzzle may need.
assert reasons.seen.keys() == {
    *reasons.REASONS.keys() - {"from_litter"}, "is", "has a copy of", "leaves",
    "example", "No coat is hidden.", "None. The coats settle every pair."}, reasons.seen
