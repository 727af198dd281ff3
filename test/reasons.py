"""Follows the key's reasoning, a sentence at a time."""
import collections
import itertools
import re

from reading import items

NAME = r"([A-Z][a-z]+(?: \d+)?)"
LETTERS = r"(\w(?:(?:, | or )\w)*)"
ROLE = "(mother|father)"
WORDS = {"mother": {"she", "her", "daughter"}, "father": {"he", "his", "son"}}

# Each kind of reason, by the method that checks it, whose arguments are the pattern's groups.
REASONS = {
    "coat": NAME + r" is ([^.,]+)",
    "from_parent": rf"{NAME}'s {ROLE}, {NAME}, can only pass on {LETTERS}",
    "from_parents":
        rf"{NAME} got {LETTERS} from (her|his) mother, {NAME}, and {LETTERS} from \3 father, {NAME}",
    "from_young": rf"{NAME} must have passed {LETTERS} to (her|his) (daughter|son) {NAME}",
    "from_young_and_mate": rf"{NAME}'s {ROLE}, {NAME}, can only pass on {LETTERS}, "
                           rf"so \1 got {LETTERS} from (her|his) {ROLE}, {NAME}",
    # This one doesn't say which hare it's about, so it looks ahead to the outcome for that.
    "from_litter": rf"Try each pair that {NAME} could have with each that {NAME} could have, "
                   r"and keep just the matches that could give (both|all of) ([^.]+)"
                   rf"(?=\. (?:So|That leaves [^.]+ for) {NAME})",
}

# What follows each reason: the pairs that are left for one hare.
OUTCOME = (r"(?:(?:, so|\. So) (?P<who>s?he|[A-Z][a-z]+(?: \d+)?) (?P<verb>is|has a copy of) (?P<list>[^.]+)"
           r"|\. That leaves (?P<left>[^.]+) for (?P<whom>[^.]+))\. ?")

# How often each kind of sentence has been read, over all the puzzles.
seen = collections.Counter()


class Reader:
    """Knows only what the sentences so far have shown. Each must say exactly what follows next."""

    def __init__(self, chart):
        self.chart = chart
        self.known = {name: set(chart.coat_of) for name in chart.sexes}
        self.clues, self.young = [], set()  # whose coats and whose births it has used

    def follow(self, words):
        """Reads all the steps, and returns the words after them."""
        for kind, pattern in REASONS.items():
            if step := re.match(pattern + OUTCOME, words):
                reason = step.groups()[:re.compile(pattern).groups]  # The rest are OUTCOME's.
                hare, pairs = getattr(self, kind)(*reason)
                assert self.known[hare] - pairs, f"an idle step: {step[0]}"
                self.known[hare] &= pairs
                assert self.refers_to(step["who"] or step["whom"], hare), step[0]
                said = set(items(step["list"] or step["left"]))
                if step["verb"] == "has a copy of":
                    said = self.having_one_of(said)
                assert said == self.known[hare], step[0]
                seen.update([kind, step["verb"] or "leaves"])
                return self.follow(words[step.end():])
        return words

    def check_conclusion(self, words, hare, question, answer):
        if question.startswith("Which pair"):
            assert words == "", words
            return
        opening, pronoun, rest = re.fullmatch(r"(So|In each case,) (\w+) (.+)\.", words).groups()
        assert (opening == "So") == (len(self.known[hare]) == 1) and self.refers_to(pronoun, hare)
        if question.endswith("hidden coat?"):
            assert rest == f"coat is {answer.lower()}", words
        else:
            assert rest == f"has {'a' if answer == 'Yes' else 'no'} copy of {question[-3]}", words

    # Each of these checks a reason, and returns the hare that it's about and the pairs that it allows.

    def coat(self, hare, coat):
        assert self.chart.coats[hare] == coat
        self.clues.append(hare)
        return hare, {pair for pair, its in self.chart.coat_of.items() if its == coat}

    def from_parent(self, young, role, parent, letters):
        self.check_parent(parent, role, young)
        return young, self.having_one_of(self.copies(parent, letters))

    def from_parents(self, young, eggs, pronoun, mother, sperm, father):
        self.check_parent(mother, "mother", young)
        self.check_parent(father, "father", young)
        assert self.refers_to(pronoun, young)
        return young, self.chart.young_of(self.copies(mother, eggs), self.copies(father, sperm))

    def from_young(self, parent, letters, pronoun, relation, young):
        self.check_parent(parent, self.chart.sexes[parent], young)
        assert self.refers_to(pronoun, parent) and self.refers_to(relation, young)
        return parent, self.having_one_of(self.copies(young, letters))

    def from_young_and_mate(self, young, mates_role, mate, mates_letters, letters, pronoun, role, parent):
        self.check_parent(mate, mates_role, young)
        self.check_parent(parent, role, young)
        assert mate != parent and self.refers_to(pronoun, young)
        from_mate = self.copies(mate, mates_letters)
        rest = {b for pair in self.known[young] for a, b in (pair, pair[::-1]) if a in from_mate}
        assert sorted(items(letters)) == sorted(rest), (young, letters)
        return parent, self.having_one_of(rest)

    def from_litter(self, mother, father, amount, names, member):
        litter = items(names)
        assert len(set(litter)) == len(litter) > 1 and (amount == "both") == (len(litter) == 2)
        for young in litter:
            self.check_parent(mother, "mother", young)
            self.check_parent(father, "father", young)
        pairs = set()
        for hers, his in itertools.product(self.known[mother], self.known[father]):
            born = self.chart.young_of(hers, his)
            if all(born & self.known[young] for young in litter):
                pairs |= {mother: {hers}, father: {his}, **dict.fromkeys(litter, born)}[member]
        return member, pairs

    def check_parent(self, parent, role, young):
        assert self.chart.sexes[parent] == role
        assert young in self.chart.litters[self.chart.couple_of(parent)]
        self.young.add(young)

    def copies(self, hare, letters):
        """Checks that these are all the versions that the hare could have, and returns them."""
        versions = frozenset("".join(self.known[hare]))
        assert sorted(items(letters)) == sorted(versions), (hare, letters)
        return versions

    def having_one_of(self, versions):
        return {pair for pair in self.chart.coat_of if versions & set(pair)}

    def refers_to(self, word, hare):
        return word == hare or word in WORDS[self.chart.sexes[hare]]
