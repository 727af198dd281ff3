"""Reads a sheet from its picture, as a student would, and solves its chart independently."""
import functools
import itertools
import re
import xml.etree.ElementTree as ElementTree

from reading import SVG, capitalized, fur_colors, items, position, prose, read_litters, role


def read_sentences(words, gene):
    """Checks that the sentences give the teacher's rules, and returns each version's letter."""
    count, versions, masking, patches = re.fullmatch(
        r"The gene has (\d+) versions \(alleles\): ([^.]+)\.(.*?)"
        r"( When neither of a hare's two versions masks the other, both show as patches\.)?",
        words).groups()
    letters = dict(re.fullmatch(r"(.+) \((\w)\)", each).groups() for each in items(versions))
    assert letters.keys() == gene.fur.keys() and len(set(letters.values())) == int(count) == len(letters)
    for name, letter in letters.items():
        is_masked = any(masked == name for _, masked in gene.masking)
        assert letter == gene.letters[name] if name in gene.letters else letter.islower() == is_masked

    said = []
    for sentence in masking.split(".")[:-1]:
        masker, masked = sentence.strip().split(" masks ")
        said += [(masker.lower(), each) for each in items(masked)]
    assert sorted(said) == sorted(gene.masking), words
    assert bool(patches) == any(
        len(gene.showing(*pair)) == 2 for pair in itertools.combinations(letters, 2)), words
    return letters


def read_legend(legend, gene, letters):
    """Checks that each pair is listed once, under the right coat, and returns each pair's coat."""
    names = {letter: name for name, letter in letters.items()}
    coat_of = {}
    for drawing, coat, pairs in zip(legend[::3], legend[1::3], legend[2::3], strict=True):
        assert coat.text not in coat_of.values()
        assert fur_colors(drawing) == [gene.fur[name] for name in items(coat.text)], coat.text
        for pair in items(pairs.text):
            assert pair not in coat_of and pair[::-1] not in coat_of
            assert sorted(items(coat.text)) == sorted(gene.showing(*map(names.get, pair))), pair
            coat_of[pair] = coat.text
    assert len(coat_of) == len(letters) * (len(letters) + 1) // 2
    return coat_of


class Chart:
    """The hares on a page, with the family taken from the lines that join them."""

    def __init__(self, drawing, gene, coat_of):
        self.gene, self.coat_of, self.coats, self.badges, self.sexes = gene, coat_of, {}, {}, {}
        self.names, bushes = {}, set()  # `names` is by position.
        lines, *hares = drawing.findall(SVG + "g")
        for group in hares:
            name, *caption = [text.text for text in group.findall(SVG + "text")]
            assert name not in self.sexes and position(group) not in self.names
            self.names[position(group)] = name
            self.sexes[name] = role(group[0])
            if caption == ["hidden"]:
                bushes.add((group[0].get("fill"), group[0].get("stroke"), ElementTree.tostring(group[1])))
                assert prose(group[1]) == "?"
            else:
                self.coats[name] = " ".join(caption)
                assert self.coats[name] in coat_of.values()
                self.check_fur(name, group[1])
            for badge in group.findall(SVG + "g")[1:]:
                self.badges[int(prose(badge))] = name
        assert len(bushes) <= 1, "hidden hares differ, which could give their coats away"

        self.litters = read_litters(lines, self.names, width=60)
        assert all([self.sexes[name] for name in couple] == ["mother", "father"] for couple in self.litters)
        self.founder = next(iter(self.litters))[0]
        assert self.branch(self.founder) == self.sexes.keys()

    def hare_above(self, x, y):
        return self.names[max(place for place in self.names if place[0] == x and place[1] < y)]

    def check_fur(self, name, drawing):
        assert fur_colors(drawing) == [self.gene.fur[each] for each in items(self.coats[name])], name

    @functools.cache
    def young_of(self, one, other):
        """The pairs that have one letter from each of these."""
        made = {a + b for a in one for b in other}
        return {pair for pair in self.coat_of if pair in made or pair[::-1] in made}

    def possible(self, hare, clues):
        """The hare's pairs in the histories that give the coats of `clues`."""
        clues = frozenset(clues)
        return {pair for pair in self.coat_of if self.workable(self.founder, (hare, pair), clues)}

    @functools.cache
    def workable(self, name, pin, clues):
        """The hare's pairs that its mate and descendants can go with. `pin` fixes one hare's pair."""
        def own_pairs(hare):
            pairs = [pin[1]] if pin and pin[0] == hare else self.coat_of
            return frozenset(
                pair for pair in pairs if hare not in clues or self.coat_of[pair] == self.coats[hare])

        if not (couple := self.couple_of(name)):
            return own_pairs(name)

        # Leaving the pin out of a branch that it isn't in lets that branch's answer be used again.
        litter = frozenset(
            self.workable(each, pin if pin and pin[0] in self.branch(each) else None, clues)
            for each in self.litters[couple])
        return own_pairs(name) & self.parents_for(litter, own_pairs(couple[1 - couple.index(name)]))

    @functools.cache
    def parents_for(self, litter, mates):
        """The pairs that, with one of `mates`, could give each young hare one of its pairs."""
        return {pair for pair in self.coat_of
                if any(all(self.young_of(pair, mate) & young for young in litter) for mate in mates)}

    def couple_of(self, name):
        return next((couple for couple in self.litters if name in couple), ())

    @functools.cache
    def branch(self, name):
        couple = self.couple_of(name)
        return {name, *couple}.union(*map(self.branch, self.litters.get(couple, [])))

    def answers(self, question, pairs):
        """The answers that these pairs give."""
        if question.startswith("Which pair"):
            return pairs
        if question.endswith("hidden coat?"):
            return {capitalized(self.coat_of[pair]) for pair in pairs}
        return {"Yes" if question[-3] in pair else "No" for pair in pairs}


def read_sheet(sheet, gene):
    _, introduction, legend, _, _, family, *_ = sheet.findall(SVG + "g")
    sentences = prose(introduction).removeprefix(
        "Every hare has two copies of the coat gene, one from its mother and one from its father. ")
    letters = read_sentences(sentences, gene)
    coat_of = read_legend(legend, gene, letters)
    chart = Chart(family, gene, coat_of)
    questions = re.findall(r"(?:Which|What|Does) [^?]+\?", prose(sheet))
    return sentences, letters, chart, questions
