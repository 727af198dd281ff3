#!/usr/bin/env python3
"""Works out --proofs and --mark from the saved pages, by charts.py's solver, and compares them."""
import collections
import csv
import itertools
import os
import random
import re
import time

import charts
import genes
import program
from reading import items, prose

seen = collections.Counter()


def listed(words, conjunction):
    return f" {conjunction} ".join(filter(None, [", ".join(words[:-1]), words[-1]]))


class Question:
    def __init__(self, chart, number, words, key_answer, key_hares):
        self.chart, self.number, self.words, self.hare = chart, number, words, chart.badges[number]
        self.key_answer, self.key_hares = key_answer, key_hares
        self.shown = self.counted(chart.coats)
        [self.answer] = self.answers(self.shown)

    def counted(self, names):
        return [name for name in self.chart.coats if name in names and name != self.hare]

    def answers(self, coats):
        """Those that the coats allow, as the solved page writes and orders them."""
        pairs = self.chart.possible(self.hare, {*coats, self.hare} & self.chart.coats.keys())
        letters = [pair[0] for pair in self.chart.coat_of if pair[0] == pair[1]]
        found = [self.chart.answers(self.words, {pair}).pop()
                 for pair in sorted(pairs, key=lambda pair: [letters.index(each) for each in pair])]
        if not self.words.startswith("Which pair"):
            found = [each.lower().replace(" and ", "-and-") for each in found]
        return list(dict.fromkeys(found))

    def is_settled_by(self, coats):
        return len(self.answers(coats)) == 1

    def proofs(self):
        """A new proof has to be within one of the largest sets that include no earlier one."""
        found, largest = [], [frozenset(self.shown)]
        while len(found) <= 20 and (coats := next(filter(self.is_settled_by, largest), None)):
            for name in self.counted(coats):
                if self.is_settled_by(coats - {name}):
                    coats -= {name}
            found.append(self.counted(coats))
            smaller = {each - {name} for each in largest for name in coats}
            largest = {each for each in {*largest, *smaller} if not coats <= each}
            largest = [each for each in largest if not any(each < other for other in largest)]
        return sorted(found, key=lambda proof: (len(proof), [self.shown.index(name) for name in proof]))

    def reworded(self, rng, answer):
        """One of the ways to write an answer. A pair may have a slash, or be its versions' names."""
        if not self.words.startswith("Which pair"):
            return answer
        letters = rng.sample(answer, 2)
        names = [self.chart.coat_of[2 * letter] for letter in letters]
        return rng.choice(["".join(letters), "/".join(letters), " and ".join(names), "-and-".join(names).upper()])

    def respond(self, rng, proofs):
        """Returns a student's two cells, with the points and the line that they should get."""
        kind = rng.randrange(12)
        if kind == 0:
            return [self.key_answer, self.key_hares], 2, None
        if kind == 1:
            return ["", self.key_hares], 0, "no answer"
        if kind == 2:
            other = self.reworded(rng, rng.choice([each for each in self.answers([]) if each != self.answer]))
            return [other, "Nobody"], 0, f'wrong: "{other}", not {self.answer}'
        if kind == 3:
            return [self.answer, f"{self.key_hares} nObody 2 Eldr"], 1, 'no such hare: "nObody 2"'

        named = rng.choice(proofs)[rng.random() < 0.3:]
        named += rng.choices(rng.choice([list(self.chart.sexes), sum(proofs, [])]), k=rng.randrange(7))
        rng.shuffle(named)
        cells = [self.reworded(rng, self.answer), rng.choice([" ", ",", " AND ", "&", " & "]).join(named).swapcase()]
        coats = self.counted(named)
        if others := [each for each in self.answers(coats) if each != self.answer]:
            return cells, 1, f"not proved: it could also be {listed(others, 'or')}"
        if len(coats) > len(self.counted(items(self.key_hares))) and any(
                self.is_settled_by(set(coats) - set(three)) for three in itertools.combinations(coats, 3)):
            return cells, 1, "padded"
        return cells, 2, None


def check_proofs(args, questions, proofs):
    expected = []
    for question, found in zip(questions, proofs):
        seen[len(found)] += 1
        expected.append(f"{question.number}. {question.words} {question.answer}")
        expected += ["  More than 20 proofs. Use --mark."] if len(found) > 20 else [
            f"  {listed(proof, 'and')}" for proof in found]
    assert program.run(*args, "--proofs").splitlines() == expected, expected


def check_marks(args, questions, proofs, students):
    rng, expected, points = random.Random(" ".join(args)), [], []
    with open("class.csv", "w", newline="", encoding="utf-8-sig") as file:
        writer = csv.writer(file)
        writer.writerow(["Name", *["Answer", "Hares"] * len(questions)])
        for desk in range(students):
            cells, scores, lines = zip(*(each.respond(rng, found) for each, found in zip(questions, proofs)))
            stop = "." * (desk % 2)
            writer.writerow([f"Desk {desk}", *(cell + stop for cell in sum(cells, []))])
            points.append(scores)
            seen.update(str(line).split(":")[0] for line in lines)
            expected.append(f"Desk {desk}: {sum(scores)} of {2 * len(scores)}")
            expected += [f"  {number}. {line}" for number, line in enumerate(lines, 1) if line]
    for number, scores in enumerate(zip(*points), 1):
        expected.append(f"Question {number}: {students - scores.count(0)} of {students} right, {scores.count(2)} proved")

    start = time.monotonic()
    assert program.run(*args, "--mark", "class.csv").splitlines() == expected, expected
    assert time.monotonic() - start < 10


def check(rules, seed, options="", students=12):
    print(rules, seed, options)
    args = program.puzzle_args(rules, seed, options)
    sheet, *key, _ = program.parse_pages(program.save(*args))
    _, _, chart, asked = charts.read_sheet(sheet, genes.Gene(rules))
    verdicts = re.findall(r"\? ([^.?]+)\. Settled by the coats? of ([^.]+)\.", " ".join(map(prose, key)))
    questions = [Question(chart, number, words, *verdict)
                 for number, (words, verdict) in enumerate(zip(asked, verdicts, strict=True), 1)]
    proofs = [question.proofs() for question in questions]
    args.append("--replace")  # It has no effect on these.
    check_proofs(args, questions, proofs)
    check_marks([*args, "--out", "not/there"], questions, proofs, students)
    assert not os.path.exists("not")


check("black > brown > cream", 1, students=150)
for rules, seed in itertools.product(genes.WRITTEN, range(3)):
    check(rules, seed, ["", "--hide 15 --questions 3", "--generations 6"][seed])
for seed in 19, 383:
    check("black, white, cream", seed, "--generations 5 --questions 4 --hide 15")

# The plain key cites Conker's and Jack's coats, and asks about Myrtle.
for names in "Conker,Jack", "Myrtle":
    check("black > brown > cream", 1, f"--cover {names}", students=50)

# Every line has come up, and so have a list of just 20 proofs and one that's longer.
assert seen.keys() >= {"None", "no answer", "wrong", "no such hare", "not proved", "padded", 20, 21}, seen
