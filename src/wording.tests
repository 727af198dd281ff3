import ./masks
import ./samples { tricky_names }

expect gene_text(masks.parse("black > brown > cream"))
  == "The gene has 3 versions (alleles): black (B), brown (b) and cream (c). Black masks brown and cream. Brown masks cream."

expect gene_text(masks.parse("black > cream, white > cream"))
  == "The gene has 3 versions (alleles): black (B), white (W) and cream (c). Black masks cream. White masks cream. When neither of a hare's two versions masks the other, both show as patches."

expect gene_text(masks.parse("red, white"))
  == "The gene has 2 versions (alleles): red (R) and white (W). When neither of a hare's two versions masks the other, both show as patches."

test "a version called black and tan doesn't read as two versions" {
  expect gene_text(masks.parse("agouti > black and tan#553311 > black"))
    .ends_with("Agouti masks black-and-tan and black. Black-and-tan masks black.")
}

// Reads the masking sentences as a student would, for whom each comma and "and" separates two
// names.
fn rules_read_from(words: Str) -> Set<(Text, Text)> {
  var rules = Set<(Text, Text)>()
  for sentence in words.lower_ascii().trim_suffix(".").split_text(". ") {
    if sentence.starts_with("when neither") { continue }
    (maskers, some(masked)) = sentence.cut_text(" masks ") else continue
    for masker in names_in(maskers) {
      for name in names_in(masked) { rules.add((masker, name)) }
    }
  }

  rules
}

fn names_in(words: Str) -> List<Text> {
  words.replace(" and ", ", ").split_text(", ").map(name => name.replace("-", " "))
}

test "the sentences give the teacher's rules, whatever the names" {
  chain = [each(tricky_names), each(tricky_names), each(tricky_names)]
  if Set.of(chain).size < 3 { return }
  parsed = masks.parse(chain.map(name => "{name}#808080").join(" > "))
  names = chain.map(name => name.replace("-", " "))
  expect rules_read_from(gene_text(parsed))
    == Set.of([(names[0], names[1]), (names[0], names[2]), (names[1], names[2])])
}

test "a patched coat is a sentence on the key, and one word with no marks on the terminal" {
  (parsed, answer) = (masks.parse("white, חום#884422"), Answer.coat(:patched(Pair(0, 1))))
  expect answer_for_key(parsed, answer) == "White and \u{2067}חום\u{2069}"
  expect answer_for_terminal(parsed, answer) == "white-and-חום"
}
