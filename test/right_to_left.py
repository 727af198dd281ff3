#!/usr/bin/env python3
"""Checks how Chromium draws names that are written from right to left, and that they can be copied."""
import csv
import itertools
import pathlib
import re
import shlex
import unicodedata
import xml.etree.ElementTree as ElementTree

import browser
import charts
import genes
import program

NAMES = [
    ["שחור", "לבן", "חום"],
    ["أسود", "أبيض", "بني فاتح"],
    ["سیاه", "ܚܘܪܐ", "ߝߌߡߊ"],  # Persian, Syriac and N'Ko
    ["אפור 2", "3 אפור", "-כחול-ירוק"],
    ["חום dark", "dark חום", "ash"],
    ["שחור", "2", "3"],
    ["שחור and חום", "לבן", "אפור"],
    ["חום" + " כהה מאוד" * 25, "לבן בהיר", "אפור"],  # This takes several rows.
]
RULES = ["{0} > {1}, {2} > {1}", "{0} > {1} > {2}", "{0},K={1},{2}"]


def check_masking_sentences():
    black, white, brown = "שחור", "לבן", "חום"
    sheet, key, _ = browser.open_pages(
        program.save("--seed", "1", "--masks", f"{black}#111111 > {white}#ffffff, {brown}#884422 > {white}"))
    for page in sheet, key:
        seen = " ".join(map(browser.from_the_left, page["rows"]))
        for name, meaning in (black, "black"), (white, "white"), (brown, "brown"):
            seen = seen.replace(name[::-1], meaning)
        said = re.findall(r"\w+ masks \w+\.", seen)
        assert said == ["black masks white.", "brown masks white."], said


def visible(words):
    return "".join(letter for letter in words if unicodedata.category(letter) != "Cf")


def check_order(page, names):
    """Each row runs from the left, except within a right-to-left name, or the part that's in the row."""
    rows = [visible(letter for letter, _, _ in row) for row in page["rows"]]
    words = " ".join(rows)
    patterns = [name.replace(" and ", "[ -]and[ -]") for name in sorted(names, key=len, reverse=True)
                if any(unicodedata.bidirectional(letter) in ("R", "AL") for letter in name)]
    name_at = {at: found.start() for found in re.finditer("|".join(patterns), words, re.I)
               for at in range(*found.span())}
    assert name_at

    start = 0
    for row, drawn in zip(rows, page["rows"]):
        expected = ""
        for name, places in itertools.groupby(range(start, start + len(row)), name_at.get):
            part = "".join(words[at] for at in places)
            expected += part if name is None else "".join(reversed(re.findall("[A-Za-z]+|[0-9]+|.", part)))
        assert browser.from_the_left(drawn) == expected, ascii((browser.from_the_left(drawn), expected))
        start += len(row) + 1


def check_copies(key, files):
    """The key's last line makes the same pages, and its answers get full marks."""
    paragraphs = [each for page in key for each in page["paragraphs"]]
    saved = [pathlib.Path(name).read_bytes() for name in files]
    again = shlex.split(paragraphs[-1].removeprefix("To make this puzzle again: "))
    assert [pathlib.Path(name).read_bytes() for name in program.save(*again)] == saved

    verdicts = [found.groups() for each in paragraphs
                if (found := re.fullmatch(r"([^.]+\.) Settled by the coats? of ([^.]+\.)", " ".join(each.split())))]
    cells = sum(verdicts, ())
    with open("class.csv", "w", newline="", encoding="utf-8") as file:
        csv.writer(file).writerows(
            [["Name", *cells], ["With", *cells], ["Without", *(cell.removesuffix(".") for cell in cells)]])
    assert program.run(*again, "--mark", "class.csv").startswith("With: 12 of 12\nWithout: 12 of 12\n")
    proofs = program.run(*again, "--proofs")
    assert visible(proofs) == proofs


def check(names, rules, seed):
    gene = genes.Gene(rules.format(*(f"{name}#{color * 6}" for name, color in zip(names, "18e"))))
    print(ascii(gene.rules), seed)
    files = program.save(*program.puzzle_args(gene.rules, seed))
    if " and " not in gene.rules:  # charts.py takes each "and" to part two names.
        charts.read_sheet(ElementTree.fromstring(visible(pathlib.Path(files[0]).read_text("utf-8"))), gene)
    pages = browser.open_pages(files)
    for page in pages:
        check_order(page, names)
    check_copies(pages[1:-1], files)


browser.skip_if_missing()
check_masking_sentences()
for seed, (names, rules) in enumerate(itertools.product(NAMES, RULES)):
    check(names, rules, seed)
