// Puts the rules and the questions into English.
import unicode
import ./chart { Chart }
import ./direction { opening_mark }
import ./gene { Gene, Pair, Version, hyphenated }
import ./question { Question }

// As in "a, b or c".
pub fn listed(items: [Text], conjunction: Str) -> Text {
  require items.size > 0

  last = items[items.size - 1]
  if items.size == 1 { last } else { "{items[..items.size - 1].join(", ")} {conjunction} {last}" }
}

pub fn pairs_text(coat_gene: Gene, pairs: [Pair]) -> Text {
  listed(pairs.map(pair => coat_gene.pair_text(pair)), "or")
}

pub fn gene_text(coat_gene: Gene) -> Text {
  versions = coat_gene.versions()
  var sentences: List<Text> = [
    "The gene has {versions.size} versions (alleles): {listed(versions.map(each => version_text(coat_gene, each)), "and")}.",
  ]

  for masker in versions {
    masked = versions[masker + 1..].filter(other => coat_gene.masking.has(Pair(masker, other)))
    if masked.is_empty() { continue }
    names = listed(masked.map(other => hyphenated(coat_gene.labels[other].name)), "and")
    sentences.push("{capitalized(hyphenated(coat_gene.labels[masker].name))} masks {names}.")
  }

  if coat_gene.pairs().any(pair => coat_gene.coat_of(pair) is :patched(_)) {
    sentences.push("When neither of a hare's two versions masks the other, both show as patches.")
  }

  sentences.join(" ")
}

pub fn question_text(shown: Chart, asked: Question) -> Text {
  name = shown.family.name(asked.hare)
  match asked.ask {
    :pair => "Which pair of versions does {name} have?"
    :coat => "What is {name}'s hidden coat?"
    :carries(version) => "Does {name} have a copy of {version_text(shown.gene, version)}?"
  }
}

// As in "cream (c)".
fn version_text(coat_gene: Gene, version: Version) -> Text {
  "{coat_gene.labels[version].name} ({coat_gene.labels[version].letter})"
}

pub fn capitalized(words: Str) -> Text {
  if words.strip_prefix(opening_mark) is some(name) { return opening_mark + capitalized(name) }
  first = unicode.first_graphemes(words, 1)
  unicode.upper(first) + words[first.size..]
}
