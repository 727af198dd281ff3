"""The genes that the scripts ask for, and what a teacher means by each."""
import itertools
import random

FUR = {"black": "#2b2b30", "brown": "#93603a", "cream": "#f6e7bf", "white": "#ffffff"}

WRITTEN = [
    "black > white",
    "black, white",
    "black > brown > cream",
    "black > cream, white > cream",
    "black > brown, black > white",
    "cream, brown, white, black",
    "brown > cream, white > cream, black > brown, black > white",
    "a=moon lit#c8d0ff > A=dusk#554477, white > blue-gray#667788 > cream",
]

INVENTED = ["ash", "amber", "bark", "blue moon", "dusk", "écru", "off-white", "shade 2"]


class Gene:
    def __init__(self, rules):
        self.rules, self.fur, self.letters, self.masking = rules, {}, {}, set()
        for chain in rules.split(","):
            self.masking |= set(itertools.combinations(map(self.add_version, chain.split(">")), 2))
        for _ in self.fur:
            self.masking |= {(a, d) for a, b in self.masking for c, d in self.masking if b == c}

    def add_version(self, written):
        letter, _, rest = written.strip().rpartition("=")
        name, _, digits = rest.partition("#")
        self.fur[name] = "#" + digits if digits else FUR[name]
        if letter:
            self.letters[name] = letter
        return name

    def showing(self, one, other):
        """The versions that show in the coat of a hare with these two."""
        return {a for a, b in [(one, other), (other, one)] if (b, a) not in self.masking}


def invented(seed):
    """Three to seven versions, with masking rules in any order but no circle."""
    rng = random.Random(seed)
    names = rng.sample(INVENTED, 3 + seed % 5)
    versions = [f"{name}#{rng.randrange(1 << 24):06x}" for name in names]
    chains = [f"{a} > {b}" for a, b in itertools.combinations(versions, 2) if rng.random() < 0.4]
    chains += versions
    rng.shuffle(chains)
    return Gene(", ".join(chains))
