#!/usr/bin/env python3
"""Reads saved puzzles from their pictures, as a student would, and solves them independently."""
import functools
import itertools
import os
import re
import subprocess
import xml.etree.ElementTree as ElementTree

SVG = "{http://www.w3.org/2000/svg}"
FUR = {"black": "#2b2b30", "brown": "#93603a", "cream": "#f6e7bf", "white": "#ffffff"}

# For each set of rules, the coat that each pair should give.
GENES = {
    "black > white": {"BB": "black", "Bw": "black", "ww": "white"},
    "black, white": {"BB": "black", "BW": "black and white", "WW": "white"},
    "black > brown > cream": {
        "BB": "black", "Bb": "black", "Bc": "black", "bb": "brown", "bc": "brown", "cc": "cream",
    },
    "black > cream, white > cream": {
        "BB": "black", "BW": "black and white", "Bc": "black",
        "WW": "white", "Wc": "white", "cc": "cream",
    },
}


def texts(element):
    return [text.text for text in element.iter(SVG + "text")]


def items(words):
    return re.split(", | and | or ", words)


class Chart:
    """The hares on a page, with the family taken from the lines that join them."""

    def __init__(self, page, coat_of):
        self.coat_of, self.coats, self.litters, self.badges, self.sexes = coat_of, {}, {}, {}, {}
        self.names = {}  # by position
        bushes = set()
        for group in page.iter(SVG + "g"):
            if len(group) < 4 or group[0].tag not in (SVG + "circle", SVG + "rect"):
                continue
            if "scale" not in group[1].get("transform", ""):
                continue
            name, *caption = [text.text for text in group.findall(SVG + "text")]
            x, y = re.findall(r"\d+", group.get("transform"))
            self.names[x, y] = name
            self.sexes[name] = "mother" if group[0].tag == SVG + "circle" else "father"
            if caption == ["hidden"]:
                bushes.add(ElementTree.tostring(group[1]))
            else:
                self.coats[name] = " ".join(caption)
                fills = {part.get("fill") for part in group[1].findall(SVG + "g")}
                assert fills == {FUR[color] for color in items(self.coats[name])}, name
            for badge in group.findall(SVG + "g")[1:]:
                self.badges[int(texts(badge)[0])] = name
        assert len(bushes) <= 1, "hidden hares differ, which could give their coats away"

        for path in page.iter(SVG + "path"):
            if couple := re.match(r"M(\d+) (\d+)H(\d+)M", path.get("d")):
                parents = self.names[couple[1], couple[2]], self.names[couple[3], couple[2]]
                assert sorted(self.sexes[name] for name in parents) == ["father", "mother"]
                stems = re.findall(r"M(\d+) \d+V(\d+)", path.get("d"))[1:]
                self.litters[parents] = [self.names[stem] for stem in stems]

    def possible(self, hare, clues):
        """The hare's pairs in the histories that give the coats of `clues`."""
        return {pair for pair in self.coat_of if self.has_history(hare, pair, clues)}

    def has_history(self, pinned, pinned_pair, clues):
        def suits(name, pair):
            return (name != pinned or pair == pinned_pair) and (
                name not in clues or self.coat_of[pair] == self.coats[name])

        def young_of(one, other):
            made = {a + b for a in one for b in other}
            return [pair for pair in self.coat_of if pair in made or pair[::-1] in made]

        @functools.cache
        def works(name, pair):
            if not suits(name, pair):
                return False
            for parents, young in self.litters.items():
                if name in parents:
                    mate = parents[1 - parents.index(name)]
                    return any(
                        suits(mate, other) and all(
                            any(works(each, own) for own in young_of(pair, other)) for each in young)
                        for other in self.coat_of)
            return True

        founder = next(iter(self.litters))[0]
        return any(works(founder, pair) for pair in self.coat_of)

    def answer(self, question, clues):
        name = next(word for word in re.findall(r"[A-Z]\w+(?: \d+)?", question) if word in self.sexes)
        pairs = self.possible(name, clues)
        if question.startswith("Which pair"):
            return name, pairs
        if question.endswith("hidden coat?"):
            assert name not in self.coats
            return name, {self.coat_of[pair].capitalize() for pair in pairs}
        return name, {"Yes" if question[-3] in pair else "No" for pair in pairs}


def check_key(chart, questions, key):
    entries = re.findall(
        r"((?:Which|What|Does) [^?]+\?) ([^.]+)\. Settled by the coats? of ([^.]+)\. (.*?)"
        r"(?=Which |What |Does |To make)", key)
    assert [entry[0] for entry in entries] == questions
    for number, (question, answer, clues, steps) in enumerate(entries, 1):
        clues = items(clues)
        assert all(clue in chart.coats for clue in clues)
        assert chart.answer(question, chart.coats) == (chart.badges[number], {answer}), question
        assert chart.answer(question, clues)[1] == {answer}, question

        name = r"([A-Z]\w+(?: \d+)?)"
        coats = re.findall(name + r" is ([a-z ]+), so s?he is ([^.]+)\.", steps)
        assert sorted((hare, coat) for hare, coat, _ in coats) == sorted(
            (clue, chart.coats[clue]) for clue in clues), steps
        said = [(hare, pairs) for hare, _, pairs in coats]
        said += re.findall("So " + name + r" is ([^.]+)\.", steps)
        said += [each[::-1] for each in re.findall("That leaves ([^.]+) for " + name, steps)]
        for hare, pairs in said:
            assert chart.possible(hare, clues) <= set(items(pairs)), steps
        for young, role, parent in re.findall(name + "'s (mother|father), " + name, steps):
            assert chart.sexes[parent] == role
            assert any(parent in couple and young in litter for couple, litter in chart.litters.items())


def check_solved(chart, page):
    """Each hare has exactly the pairs that the page gives it, below it or in the list."""
    notes = [text.text for text in page.iter(SVG + "text") if text.get("font-size") == "18"]
    listed = dict(zip(chart.sexes, ({note} for note in notes), strict=True))
    section = re.search("Pairs that stay open (.*) Likely is", " ".join(texts(page)))[1]
    for hares, pairs in re.findall(r"([A-Z][^.]*) could be ([^.]+)\.", section):
        listed.update({hare: set(items(pairs)) for hare in items(hares)})
    for (hare, pairs), note in zip(listed.items(), notes):
        assert pairs == chart.possible(hare, chart.coats), hare
        assert all(note[0] in pair + "?" for pair in pairs) and ("?" in note) == (len(pairs) > 1)


def check(rules, seed, options):
    subprocess.run(
        [os.environ["PROGRAM"], "--masks", rules, "--seed", str(seed), *options.split()],
        check=True, stdout=subprocess.DEVNULL)
    sheet, key, solved = (
        ElementTree.parse(f"hares-{seed}-{page}.svg").getroot() for page in ("sheet", "key", "solved"))
    chart = Chart(sheet, GENES[rules])
    questions = re.findall(r"(?:Which|What|Does) [^?]+\?", " ".join(texts(sheet)))
    assert len(questions) == len(chart.badges) > 0
    check_key(chart, questions, " ".join(texts(key)))

    solved_chart = Chart(solved, GENES[rules])
    assert (solved_chart.coats, solved_chart.litters) == (chart.coats, chart.litters)
    check_solved(solved_chart, solved)


SETTINGS = ["", "--generations 3 --questions 3 --hide 50", "--generations 6 --questions 10"]
for rules, seed, options in itertools.product(GENES, range(8), SETTINGS):
    print(rules, seed, options)
    check(rules, seed, options)
