#!/usr/bin/env python3
"""Reads saved puzzles from their pictures, as a student would, and solves them independently."""
import functools
import glob
import itertools
import re
import xml.etree.ElementTree as ElementTree

import genes
import paper
import program
import readable
import reasons
from reading import SVG, capitalized, fur_colors, items, position, prose, read_litters, role


def read_sentences(words, gene):
    """Checks that the sentences give the teacher's rules, and returns each version's letter."""
    count, versions, masking, patches = re.fullmatch(
        r"The gene has (\d+) versions \(alleles\): ([^.]+)\.(.*?)"
        r"( When neither of a hare's two versions masks the other, both show as patches\.)?",
        words).groups()
    letters = dict(re.fullmatch(r"(.+) \((\w)\)", each).groups() for each in items(versions))
    assert letters.keys() == gene.fur.keys() and len(set(letters.values())) == int(count) == len(letters)
    for name, letter in letters.items():
        is_masked = any(masked == name for _, masked in gene.masking)
        assert letter == gene.letters[name] if name in gene.letters else letter.islower() == is_masked

    said = []
    for sentence in masking.split(".")[:-1]:
        masker, masked = sentence.strip().split(" masks ")
        said += [(masker.lower(), each) for each in items(masked)]
    assert sorted(said) == sorted(gene.masking), words
    assert bool(patches) == any(
        len(gene.showing(*pair)) == 2 for pair in itertools.combinations(letters, 2)), words
    return letters


def read_legend(legend, gene, letters):
    """Checks that each pair is listed once, under the right coat, and returns each pair's coat."""
    names = {letter: name for name, letter in letters.items()}
    coat_of = {}
    for drawing, coat, pairs in zip(legend[::3], legend[1::3], legend[2::3], strict=True):
        assert coat.text not in coat_of.values()
        assert fur_colors(drawing) == [gene.fur[name] for name in items(coat.text)], coat.text
        for pair in items(pairs.text):
            assert pair not in coat_of and pair[::-1] not in coat_of
            assert sorted(items(coat.text)) == sorted(gene.showing(*map(names.get, pair))), pair
            coat_of[pair] = coat.text
    assert len(coat_of) == len(letters) * (len(letters) + 1) // 2
    return coat_of


class Chart:
    """The hares on a page, with the family taken from the lines that join them."""

    def __init__(self, drawing, gene, coat_of):
        self.gene, self.coat_of, self.coats, self.badges, self.sexes = gene, coat_of, {}, {}, {}
        self.names, bushes = {}, set()  # `names` is by position.
        lines, *hares = drawing.findall(SVG + "g")
        for group in hares:
            name, *caption = [text.text for text in group.findall(SVG + "text")]
            assert name not in self.sexes and position(group) not in self.names
            self.names[position(group)] = name
            self.sexes[name] = role(group[0])
            if caption == ["hidden"]:
                bushes.add((group[0].get("fill"), group[0].get("stroke"), ElementTree.tostring(group[1])))
                assert prose(group[1]) == "?"
            else:
                self.coats[name] = " ".join(caption)
                assert self.coats[name] in coat_of.values()
                self.check_fur(name, group[1])
            for badge in group.findall(SVG + "g")[1:]:
                self.badges[int(prose(badge))] = name
        assert len(bushes) <= 1, "hidden hares differ, which could give their coats away"

        self.litters = read_litters(lines, self.names, width=60)
        assert all([self.sexes[name] for name in couple] == ["mother", "father"] for couple in self.litters)
        self.founder = next(iter(self.litters))[0]
        assert self.branch(self.founder) == self.sexes.keys()

    def hare_above(self, x, y):
        return self.names[max(place for place in self.names if place[0] == x and place[1] < y)]

    def check_fur(self, name, drawing):
        assert fur_colors(drawing) == [self.gene.fur[each] for each in items(self.coats[name])], name

    @functools.cache
    def young_of(self, one, other):
        """The pairs that have one letter from each of these."""
        made = {a + b for a in one for b in other}
        return {pair for pair in self.coat_of if pair in made or pair[::-1] in made}

    def possible(self, hare, clues):
        """The hare's pairs in the histories that give the coats of `clues`."""
        clues = frozenset(clues)
        return {pair for pair in self.coat_of if self.workable(self.founder, (hare, pair), clues)}

    @functools.cache
    def workable(self, name, pin, clues):
        """The hare's pairs that its mate and descendants can go with. `pin` fixes one hare's pair."""
        def own_pairs(hare):
            pairs = [pin[1]] if pin and pin[0] == hare else self.coat_of
            return frozenset(
                pair for pair in pairs if hare not in clues or self.coat_of[pair] == self.coats[hare])

        if not (couple := self.couple_of(name)):
            return own_pairs(name)

        # Leaving the pin out of a branch that it isn't in lets that branch's answer be used again.
        litter = frozenset(
            self.workable(each, pin if pin and pin[0] in self.branch(each) else None, clues)
            for each in self.litters[couple])
        return own_pairs(name) & self.parents_for(litter, own_pairs(couple[1 - couple.index(name)]))

    @functools.cache
    def parents_for(self, litter, mates):
        """The pairs that, with one of `mates`, could give each young hare one of its pairs."""
        return {pair for pair in self.coat_of
                if any(all(self.young_of(pair, mate) & young for young in litter) for mate in mates)}

    def couple_of(self, name):
        return next((couple for couple in self.litters if name in couple), ())

    @functools.cache
    def branch(self, name):
        couple = self.couple_of(name)
        return {name, *couple}.union(*map(self.branch, self.litters.get(couple, [])))

    def answers(self, question, pairs):
        """The answers that these pairs give."""
        if question.startswith("Which pair"):
            return pairs
        if question.endswith("hidden coat?"):
            return {capitalized(self.coat_of[pair]) for pair in pairs}
        return {"Yes" if question[-3] in pair else "No" for pair in pairs}


def check_sheet(sheet, chart, questions, seed):
    """Beyond its rules and its hares, the sheet has only these words, so it gives nothing away."""
    _, introduction, legend, _, _, family, *_ = sheet.findall(SVG + "g")
    assert [part.tag for part in family] == [SVG + "g"] * (1 + len(chart.sexes))
    assert " ".join(prose(part) for part in sheet if part not in (introduction, legend, family)).split() == (
        "The Hares' Hidden Colors Name The family "
        "Circles are females and squares are males. A hare behind a bush is hiding its coat. Questions "
        "Each answer can be proved from the chart. Careful: what is likely in a litter is not proof. "
        + "".join(f"{number} {each} Answer Whose coats prove it? " for number, each in enumerate(questions, 1))
        + f"Puzzle {seed}").split()


def check_options(chart, options, covered):
    words = options.split()
    asked = {"--generations": 4, "--questions": 6, "--hide": 30} | dict(zip(words[::2], map(int, words[1::2])))
    assert len({y for _, y in chart.names}) == asked["--generations"]
    assert len(chart.badges) == asked["--questions"]
    hidden = len(chart.sexes) - len(chart.coats) - len(covered)
    assert abs(100 * hidden - asked["--hide"] * len(chart.sexes)) <= 50


def check_question(chart, letters, hare, question):
    """The question is about the hare that has its number, and that hare's own coat doesn't answer it."""
    assert question in [
        f"Which pair of versions does {hare} have?",
        f"What is {hare}'s hidden coat?",
        *(f"Does {hare} have a copy of {name} ({letter})?" for name, letter in letters.items())]
    assert len(chart.answers(question, chart.possible(hare, {hare} & chart.coats.keys()))) > 1, question


def check_entry(chart, number, question, entry):
    badge, heading, verdict, *paragraphs, picture = entry
    assert (prose(badge), prose(heading)) == (str(number), question)
    hare = chart.badges[number]
    answer, clues = re.fullmatch(r"([^.]+)\. Settled by the coats? of ([^.]+)\.", prose(verdict)).groups()
    clues = items(clues)
    assert all(clue in chart.coats for clue in clues)
    for seen in chart.coats, clues:
        assert chart.answers(question, chart.possible(hare, seen)) == {answer}, question

    reader = reasons.Reader(chart)
    conclusion = reader.follow(" ".join(map(prose, paragraphs)))
    reader.check_conclusion(conclusion, hare, question, answer)
    assert sorted(reader.clues) == sorted(clues), question
    assert chart.answers(question, reader.known[hare]) == {answer}, question
    for relative, pairs in reader.known.items():
        assert pairs == chart.coat_of.keys() or chart.possible(relative, clues) <= pairs, relative
    check_picture(chart, number, picture, reader)


def check_picture(chart, number, picture, reader):
    """It has the births that the reasoning uses, and fills in just the coats that it uses."""
    lines, *hares = picture
    names, filled, marks = {}, [], {}
    for group in hares:
        (frame, *drawing), mark, label = group
        name = names[position(group)] = label.text
        assert role(frame) == chart.sexes[name]
        if drawing:
            chart.check_fur(name, drawing[0])
            filled.append(name)
        if len(mark):
            marks[name] = prose(mark)
    assert sorted(filled) == sorted(reader.clues) and marks == {chart.badges[number]: str(number)}

    litters = {couple: used for couple, young in chart.litters.items()
               if (used := [each for each in young if each in reader.young])}
    assert read_litters(lines, names, width=36) == litters
    assert sorted(group[2].text for group in hares) == sorted(reader.young.union(*litters))


def check_solved(chart, family, lines):
    """The page gives each hare exactly the pairs and the coats that it could have."""
    options = {hare: chart.possible(hare, chart.coats) for hare in chart.sexes}
    for note, (hare, pairs) in zip(family.findall(SVG + "text"), options.items(), strict=True):
        assert chart.hare_above(int(note.get("x")), int(note.get("y"))) == hare
        certain = "".join(set.intersection(*map(set, pairs)))
        assert {note.text} == (pairs if len(pairs) == 1 else {(certain or "?") + "?"}), hare

    hidden, still_open, example = re.fullmatch(
        r"Hidden coats (.+) Pairs that stay open (.+) Likely is not proved "
        r"No answer rests on how many young have a coat\. [^.]+\. ?(.*)", lines).groups()
    assert read_choices(hidden, "No coat is hidden.") == {
        hare: sorted({chart.coat_of[pair].replace(" and ", "-and-") for pair in pairs})
        for hare, pairs in options.items() if hare not in chart.coats}
    assert read_choices(still_open, "None. The coats settle every pair.") == {
        hare: sorted(pairs) for hare, pairs in options.items() if len(pairs) > 1}
    check_example(chart, options, example)


def read_choices(words, if_none):
    """Reads sentences such as "Fern and Hob could be BB or Bc.", and returns each hare's choices."""
    if words == if_none:
        reasons.seen[if_none] += 1
        return {}
    choices = {}
    for sentence in words.removesuffix(".").split(". "):
        hares, verb, listed = re.fullmatch("(.+) (must|could) be (.+)", sentence).groups()
        assert (verb == "must") == (len(items(listed)) == 1), sentence
        for hare in items(hares):
            assert hare not in choices
            choices[hare] = sorted(items(listed))
    return choices


def check_example(chart, options, words):
    """If a parent seems pure from its young, but needn't be, the page names one such."""
    tempting = {}
    for couple, litter in chart.litters.items():
        coats = [chart.coats[young] for young in litter if young in chart.coats]
        for parent in couple:
            pure = [pair for pair in options[parent] if pair[0] == pair[1]]
            if pure and len(options[parent]) > 1 and len(coats) > 1 and set(coats) == {chart.coats.get(parent)}:
                tempting[parent] = pure[0]
    assert bool(words) == bool(tempting), words
    if not words:
        return

    reasons.seen["example"] += 1
    parent, coat, possessive, pure, pronoun, others = re.fullmatch(
        r"For example, (.+) is (.+), and so are all of (her|his) young that we can see\. "
        r"That suggests (\w+), but (she|he) could still be (.+)\.", words).groups()
    assert (coat, pure) == (chart.coats[parent], tempting[parent]), words
    assert sorted(items(others) + [pure]) == sorted(options[parent]), words
    assert {possessive, pronoun} <= reasons.WORDS[chart.sexes[parent]], words


def read_sheet(sheet, gene):
    _, introduction, legend, _, _, family, *_ = sheet.findall(SVG + "g")
    sentences = prose(introduction).removeprefix(
        "Every hare has two copies of the coat gene, one from its mother and one from its father. ")
    letters = read_sentences(sentences, gene)
    coat_of = read_legend(legend, gene, letters)
    chart = Chart(family, gene, coat_of)
    questions = re.findall(r"(?:Which|What|Does) [^?]+\?", prose(sheet))
    return sentences, letters, chart, questions


def cover_args(covered):
    return ["--cover", " ".join(covered)] if covered else []


def check(gene, seed, options, covered=()):
    """Returns the chart, the questions, the key's answers and its last line."""
    print(gene.rules, seed, options, *covered)
    names = program.save(*program.puzzle_args(gene.rules, seed, options), *cover_args(covered))
    assert sorted(names) == sorted(glob.glob(f"hares-{seed}-*"))
    sheet, *key, solved = program.parse_pages(names)
    for page in sheet, *key, solved:
        readable.check(page)

    sentences, letters, chart, questions = read_sheet(sheet, gene)
    coat_of = chart.coat_of
    assert len(questions) == len(chart.badges) == len(set(chart.badges.values())) > 0
    check_sheet(sheet, chart, questions, seed)
    check_options(chart, options, covered)

    keys_sentences, _, *entries, last_line = paper.check_key(key, seed)
    assert prose(keys_sentences) == sentences
    for number, (question, entry) in enumerate(zip(questions, entries, strict=True), 1):
        check_question(chart, letters, chart.badges[number], question)
        check_entry(chart, number, question, entry)

    legend, _, family, *lines = solved.findall(SVG + "g")
    assert read_legend(legend, gene, letters) == coat_of
    solved_chart = Chart(family, gene, coat_of)
    for part in "coats", "litters", "sexes", "badges":
        assert getattr(solved_chart, part) == getattr(chart, part), part
    check_solved(solved_chart, family, " ".join(map(prose, lines)))
    return chart, questions, entries, last_line


def main():
    settings = ["", "--generations 3 --questions 3 --hide 50", "--generations 6 --questions 10"]
    for rules, seed, options in itertools.product(genes.WRITTEN, range(8), settings):
        check(genes.Gene(rules), seed, options)
    for seed in range(30):
        check(genes.invented(seed), seed, settings[seed % 3])
    for questions in range(7, 31):
        check(genes.Gene("black > brown > cream"), questions,
              f"--generations {4 + questions // 4} --questions {questions}")
    check(genes.Gene("black > white"), 1, "--hide 0 --questions 3")
    check(genes.Gene("black, white"), 1, "--generations 2 --hide 20 --questions 1")

    # Every kind of sentence has come up.
    assert reasons.seen.keys() == {
        *reasons.REASONS, "is", "has a copy of", "leaves",
        "example", "No coat is hidden.", "None. The coats settle every pair."}, reasons.seen


if __name__ == "__main__":
    main()
