// The coat gene: its versions, which of them mask which, and the coat that two copies give.

// A version's position in its gene's list.
pub type Version = Size

// How a version is written and drawn. The color is in the form #rrggbb. The name is bare, and
// naming.stet writes it for a page.
pub data Label { name: Text, letter: Char, color: Text, is_right_to_left: Bool = false }

// A hare's two copies of the gene. It doesn't record which parent each came from.
pub data Pair { first: Version, second: Version } where first <= second

pub type Coat = plain(Version) | patched(Pair)

// A version is listed before all those that it masks. `masking` has each pair whose first version
// masks its second, so two versions can't mask each other.
pub data Gene { labels: List<Label>, masking: Set<Pair> } where labels.size >= 2

pub fn Pair.new(one: Version, other: Version) -> Pair {
  Pair { first: min(one, other), second: max(one, other) }
}

pub fn Pair.has(self, version: Version) -> Bool { @first == version or @second == version }

pub fn Pair.shares_version(self, other: Pair) -> Bool { other.has(@first) or other.has(@second) }

pub fn Pair.can_come_from(self, mother: Pair, father: Pair) -> Bool {
  claim result == has_one_from_each(self, mother, father)

  (mother.has(@first) and father.has(@second)) or (mother.has(@second) and father.has(@first))
}

pub fn Gene.versions(self) -> List<Version> {
  claim every version: Version { result.has(version) == (version < @labels.size) }

  List.filled_by(@labels.size, version => version)
}

// Returns every pair that a hare could have.
pub fn Gene.pairs(self) -> List<Pair> {
  claim every pair: Pair { result.has(pair) == (pair.second < @labels.size) }

  var pairs = List<Pair>()
  for first in 0..@labels.size {
    for second in first..@labels.size {
      invariant every pair: Pair {
        pairs.has(pair)
          == ((pair.first < first and pair.second < @labels.size)
            or (pair.first == first and pair.second < second))
      }

      pairs.push(Pair { first, second })
    }
  }

  pairs
}

pub fn Gene.coat_of(self, pair: Pair) -> Coat {
  claim every coat: Coat { (result == coat) == gives_coat(self, pair, coat) }

  if pair.first == pair.second or @masking.has(pair) { :plain(pair.first) } else { :patched(pair) }
}

// Returns what the legend shows: each coat that the gene can give, with the pairs that give it.
pub fn Gene.pairs_by_coat(self) -> Map<Coat, List<Pair>> {
  claim every pair: Pair {
    if pair.second < @labels.size { result.has(@coat_of(pair)) }
  }

  claim every coat, pairs in result {
    pairs.size > 0 and every pair: Pair {
      pairs.has(pair) == (pair.second < @labels.size and gives_coat(self, pair, coat))
    }
  }

  all_pairs = @pairs()
  var by_coat = Map<Coat, List<Pair>>()
  for at, pair in all_pairs {
    invariant every done in all_pairs[..at] { by_coat.has(@coat_of(done)) }
    invariant every coat, pairs in by_coat {
      pairs.size > 0 and every each: Pair {
        pairs.has(each) == (all_pairs[..at].has(each) and gives_coat(self, each, coat))
      }
    }

    by_coat.get_or_insert(@coat_of(pair), []).push(pair)
  }

  by_coat
}

// As in "Bb".
pub fn Gene.pair_text(self, pair: Pair) -> Text {
  "{@labels[pair.first].letter}{@labels[pair.second].letter}"
}

// The rule of inheritance: the young hare's pair is made of one of its mother's two copies and one
// of its father's.
pub spec fn has_one_from_each(young: Pair, mother: Pair, father: Pair) -> Bool {
  is_made_of(young, mother.first, father.first)
    or is_made_of(young, mother.first, father.second)
    or is_made_of(young, mother.second, father.first)
    or is_made_of(young, mother.second, father.second)
}

pub spec fn is_made_of(pair: Pair, one: Version, other: Version) -> Bool {
  (pair.first == one and pair.second == other) or (pair.first == other and pair.second == one)
}

// The rule of masking: a coat shows just those of the hare's versions that aren't masked.
pub spec fn gives_coat(gene: Gene, pair: Pair, coat: Coat) -> Bool {
  match coat {
    :plain(shown) => pair.first == shown and (pair.second == shown or gene.masking.has(pair))
    :patched(shown) => shown == pair and pair.first != pair.second and not gene.masking.has(pair)
  }
}
