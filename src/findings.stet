// The solved page: everything that the coats imply about every hare.
import ./chart { Chart }
import ./family { HareId, Litter }
import ./gene { Pair }
import ./legend
import ./naming { hyphenated }
import ./page { Page }
import ./pedigree
import ./question { Question }
import ./solver
import ./wording { listed, pairs_text }

pub fn svg(shown: Chart, questions: [Question], seed: Int) -> Text {
  options = solver.possible_pairs(shown)
  widest = max(pedigree.least_width(shown), legend.least_width(shown.gene))
  var solved = Page("Puzzle {seed}: all that the coats imply", widest)
  solved.add(legend.draw(shown.gene, solved.room()))
  solved.add_paragraph(
    "Below each hare are its two copies. A question mark is a copy that the coats don't settle."
  )
  notes = options.map(pairs => short_form(shown, pairs))
  solved.add(pedigree.draw(shown, solved.room(), questions.map(asked => asked.hare), notes))

  solved.add_heading("Hidden coats")
  for line in hidden_coats(shown, options) { solved.add_paragraph(line) }
  solved.add_heading("Pairs that stay open")
  for line in open_pairs(shown, options) { solved.add_paragraph(line) }
  solved.add_heading("Likely is not proved")
  solved.add_paragraph(ratio_warning)
  if shown.family.litters().filter_map(litter => temptation(shown, options, litter)).first()
      is some(example) {
    solved.add_paragraph(example)
  }

  solved.svg()
}

const ratio_warning = "No answer rests on how many young have a coat. Each one draws its copies afresh, so a parent can have a version that it never passes on."

// As in "Bc", "B?" or "??".
fn short_form(shown: Chart, pairs: [Pair]) -> Text {
  if pairs is [only] { return shown.gene.pair_text(only) }
  certain = shown.gene.versions().first_where(version => pairs.all(pair => pair.has(version)))
    else return "??"
  "{shown.gene.labels[certain].letter}?"
}

fn hidden_coats(shown: Chart, options: [List<Pair>]) -> List<Text> {
  var hares_by_coats = Map<Text, List<HareId>>()
  for id, coat in shown.coats {
    if coat is not none { continue }
    coats = Set.of(options[id].map(pair => shown.gene.coat_of(pair))).into_list()
    names = coats.map(each => hyphenated(naming.coat_text(shown.gene, each)))
    words = "{if names.size == 1 { "must" } else { "could" }} be {listed(names, "or")}"
    hares_by_coats.get_or_insert(words, []).push(id)
  }

  if hares_by_coats.is_empty() { return ["No coat is hidden."] }
  hares_by_coats.map((words, ids) => "{names_text(shown, ids)} {words}.")
}

fn open_pairs(shown: Chart, options: [List<Pair>]) -> List<Text> {
  var hares_by_pairs = Map<List<Pair>, List<HareId>>()
  for id, pairs in options {
    if pairs.size > 1 { hares_by_pairs.get_or_insert(pairs, []).push(id) }
  }

  if hares_by_pairs.is_empty() { return ["None. The coats settle every pair."] }
  hares_by_pairs.map(
    (pairs, ids) => "{names_text(shown, ids)} could be {pairs_text(shown.gene, pairs)}."
  )
}

// Describes a parent whose young all look like it, so that a student may wrongly call it pure.
fn temptation(shown: Chart, options: [List<Pair>], litter: Litter) -> Text? {
  coats = litter.young.filter_map(id => shown.coats[id])
  if coats.size < 2 or coats.any(coat => coat != coats[0]) { return none }
  :plain(version) = coats[0] else return none
  pure = Pair(version, version)
  parent = try [litter.parents.mother, litter.parents.father].first_where(
    id => shown.coats[id] == coats[0] and options[id].size > 1 and options[id].has(pure)
  )

  sex = shown.family.hares[parent].sex
  others = pairs_text(shown.gene, options[parent].filter(pair => pair != pure))
  "For example, {shown.family.name(parent)} is {naming.coat_text(shown.gene, coats[0])}, and so are all of {sex.possessive} young that we can see. That suggests {shown.gene.pair_text(pure)}, but {sex.subject} could still be {others}."
}

fn names_text(shown: Chart, ids: [HareId]) -> Text {
  listed(ids.map(id => shown.family.name(id)), "and")
}
