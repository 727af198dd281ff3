// Tells a solution in English, with a sentence or two for each step.
import ./chart { Chart }
import ./family { HareId }
import ./gene { Gene, Pair, Version }
import ./naming
import ./reasoning { Move, Solution, having_one_of, nothing_known, other_copies, passable }
import ./wording { listed, pairs_text }

pub fn clues_text(shown: Chart, solution: Solution) -> Text {
  names = solution.clues.sorted().map(id => shown.family.name(id))
  "Settled by the {if names.size == 1 { "coat" } else { "coats" }} of {listed(names, "and")}."
}

pub fn steps_text(shown: Chart, solution: Solution) -> List<Text> {
  var known = nothing_known(shown), lines = List<Text>(), mentioned = Set<HareId>()
  for step in solution.steps {
    name = shown.family.name(step.hare)
    left = pairs_text(shown.gene, step.left)
    outcome = if not mentioned.add(step.hare) {
      ". That leaves {left} for {name}."
    } else if step.move is :coat(_) {
      ", so {shown.family.hares[step.hare].sex.subject} {options_text(shown.gene, step.left)}."
    } else {
      ". So {name} {options_text(shown.gene, step.left)}."
    }

    lines.push(reason(shown, known, step.move) + outcome)
    known[step.hare] = step.left
  }

  if conclusion(shown, solution, known[solution.question.hare]) is some(last) { lines.push(last) }
  lines
}

// As in "is Bb or Bc". A long list is shortened if it's just all the pairs with certain versions.
pub fn options_text(coat_gene: Gene, options: [Pair]) -> Text {
  all_pairs = coat_gene.pairs()
  if options.size > 3 {
    if options.size == all_pairs.size { return "could have any pair" }
    enough = coat_gene.versions()
      .filter(version => having_one_of(all_pairs, [version]).all(pair => options.has(pair)))
    if having_one_of(all_pairs, enough).size == options.size {
      return "has a copy of {letters(coat_gene, enough)}"
    }
  }

  "is {pairs_text(coat_gene, options)}"
}

fn reason(shown: Chart, known: [List<Pair>], move: Move) -> Text {
  hares = shown.family
  subject = move.subject(hares)
  name = hares.name(subject)
  sex = hares.hares[subject].sex
  others = move.sources(hares).map(id => hares.name(id))
  copies = move.sources(hares).map(id => passable(shown.gene, known[id]))
  gifts = copies.map(versions => letters(shown.gene, versions))
  match move {
    :coat(_) =>
      "{name} is {naming.coat_text(shown.gene, shown.coats[subject] else panic("a clue is shown"))}"
    :from_parent(_, parent) => "{name}'s {parent.parent}, {others[0]}, can only pass on {gifts[0]}"
    :from_parents(_) => "{name} got {gifts[0]} from {sex.possessive} mother, {others[0]}, and {gifts[1]} from {sex.possessive} father, {others[1]}"
    :from_young(young, _) => "{name} must have passed {gifts[0]} to {sex.possessive} {hares.hares[young].sex.young} {others[0]}"
    :from_young_and_mate(young, parent) => {
      young_sex = hares.hares[young].sex
      given = letters(shown.gene, other_copies(shown.gene, known[young], copies[1]))
      "{others[0]}'s {parent.opposite().parent}, {others[1]}, can only pass on {gifts[1]}, so {others[0]} got {given} from {young_sex.possessive} {parent.parent}, {name}"
    }
    :from_litter(_, siblings) => {
      litter = siblings.litter(hares)
      (mother, father) = (hares.name(litter.parents.mother), hares.name(litter.parents.father))
      young = listed(litter.young.map(id => hares.name(id)), "and")
      "Try each pair that {mother} could have with each that {father} could have, and keep just the matches that could give {if litter.young.size == 2 { "both" } else { "all of" }} {young}"
    }
  }
}

// A question about a pair needs none, since the last step says it.
fn conclusion(shown: Chart, solution: Solution, options: [Pair]) -> Text? {
  sex = shown.family.hares[solution.question.hare].sex
  opening = if options.size == 1 { "So" } else { "In each case," }
  if solution.answer is :coat(coat) {
    return "{opening} {sex.possessive} coat is {naming.coat_text(shown.gene, coat)}."
  }

  :carries(version) = solution.question.ask else return none
  amount = if solution.answer is :carries(true) { "a" } else { "no" }
  "{opening} {sex.subject} has {amount} copy of {letters(shown.gene, [version])}."
}

fn letters(coat_gene: Gene, versions: [Version]) -> Text {
  listed(versions.map(version => "{coat_gene.labels[version].letter}"), "or")
}
