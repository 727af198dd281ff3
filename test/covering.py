#!/usr/bin/env python3
"""Covers as many coats as charts.py's solver says can be spared, and then one too many."""
import glob
import itertools
import os
import pathlib
import random
import shlex

import genes
import pages
import program
import reasons
from reading import prose


def saved_pages():
    return {name: pathlib.Path(name).read_bytes() for name in glob.glob("hares-*")}


def first_unsettled(chart, questions, covered):
    """Returns the number of the first question that the other coats don't settle, if there is one."""
    left = chart.coats.keys() - set(covered)
    return next((number for number, question in enumerate(questions, 1)
                 if len(chart.answers(question, chart.possible(chart.badges[number], left))) > 1), None)


def check(gene, seed, options):
    plain, questions, plain_entries, plain_line = pages.check(gene, seed, options)
    covered, needed = [], None
    for name in random.Random(seed).sample(list(plain.coats), len(plain.coats)):
        if first_unsettled(plain, questions, [*covered, name]):
            needed = name
        else:
            covered.append(name)

    chart, asked, entries, line = pages.check(gene, seed, options, covered)
    assert (asked, chart.badges, chart.litters, chart.sexes) == (questions, plain.badges, plain.litters, plain.sexes)
    assert chart.coats == {name: coat for name, coat in plain.coats.items() if name not in covered}
    for entry, earlier in zip(entries, plain_entries, strict=True):
        assert prose(entry[2]).split(".")[0] == prose(earlier[2]).split(".")[0]
    in_order = ", ".join(name for name in plain.coats if name in covered)
    assert prose(line) == prose(plain_line) + (f" --cover='{in_order}'" if covered else "")

    saved = saved_pages()
    too_many = [*covered, needed]
    ran = program.attempt(*program.puzzle_args(gene.rules, seed, options), *pages.cover_args(too_many), "--replace")
    assert (ran.returncode, ran.stdout) == (2, "") and saved_pages() == saved
    assert f"question {first_unsettled(plain, questions, too_many)}," in ran.stderr, ran.stderr

    remove_pages()
    again = shlex.split(prose(line).removeprefix("To make this puzzle again: "))
    program.run(*again)
    assert saved_pages() == saved
    remove_pages()


def remove_pages():
    for name in glob.glob("hares-*"):
        os.remove(name)


SETTINGS = ["", "--hide 10 --questions 2", "--generations 6 --questions 4 --hide 15"]
for rules, seed in itertools.product(genes.WRITTEN, range(9)):
    check(genes.Gene(rules), seed, SETTINGS[seed % 3])
for seed in range(15):
    check(genes.invented(seed), seed, SETTINGS[seed % 3])

# Some answers needed a litter's young to be weighed together.
assert reasons.seen["from_litter"], reasons.seen
