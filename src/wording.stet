// Puts the rules, the questions and the answers into English.
import ./chart { Chart }
import ./gene { Gene, Pair, Version }
import ./naming { hyphenated }
import ./question { Answer, Question }

// As in "a, b or c".
pub fn listed(items: [Text], conjunction: Str) -> Text {
  require items.size > 0

  last = items[items.size - 1]
  if items.size == 1 { last } else { "{items[..items.size - 1].join(", ")} {conjunction} {last}" }
}

pub fn pairs_text(coat_gene: Gene, pairs: [Pair]) -> Text {
  listed(pairs.map(pair => coat_gene.pair_text(pair)), "or")
}

pub fn gene_text(coat_gene: Gene) -> Text {
  versions = coat_gene.versions()
  var sentences: List<Text> = [
    "The gene has {versions.size} versions (alleles): {listed(versions.map(each => name_and_letter(coat_gene, each)), "and")}.",
  ]

  for masker in versions {
    masked = versions[masker + 1..].filter(other => coat_gene.masking.has(Pair(masker, other)))
    if masked.is_empty() { continue }
    names = listed(masked.map(other => hyphenated(naming.version_text(coat_gene, other))), "and")
    subject = hyphenated(naming.capitalized_version_text(coat_gene, masker))
    sentences.push("{subject} masks {names}.")
  }

  if coat_gene.pairs().any(pair => coat_gene.coat_of(pair) is :patched(_)) {
    sentences.push("When neither of a hare's two versions masks the other, both show as patches.")
  }

  sentences.join(" ")
}

pub fn question_text(shown: Chart, asked: Question) -> Text {
  name = shown.family.name(asked.hare)
  match asked.ask {
    :pair => "Which pair of versions does {name} have?"
    :coat => "What is {name}'s hidden coat?"
    :carries(version) => "Does {name} have a copy of {name_and_letter(shown.gene, version)}?"
  }
}

// On the key, an answer is a sentence of its own, as in "Black and white".
pub fn answer_for_key(coat_gene: Gene, answer: Answer) -> Text {
  match answer {
    :pair(pair) => coat_gene.pair_text(pair)
    :coat(coat) => naming.capitalized_coat_text(coat_gene, coat)
    :carries(true) => "Yes"
    :carries(false) => "No"
  }
}

// In what --proofs and --mark print, it's within a line or a list, as in "black-and-white".
pub fn answer_for_terminal(coat_gene: Gene, answer: Answer) -> Text {
  match answer {
    :pair(pair) => coat_gene.pair_text(pair)
    :coat(coat) => hyphenated(naming.unmarked_coat_text(coat_gene, coat))
    :carries(true) => "yes"
    :carries(false) => "no"
  }
}

// As in "cream (c)".
fn name_and_letter(coat_gene: Gene, version: Version) -> Text {
  "{naming.version_text(coat_gene, version)} ({coat_gene.labels[version].letter})"
}
