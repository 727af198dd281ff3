import ./masks
import ./samples { chart_of, family_of }

test "a litter that only suggests a pure parent is called out" {
  shown = chart_of("black > white", [(0, 4)], "black, white, black, black, black, ?")
  options = solver.possible_pairs(shown)
  expect options.map(pairs => short_form(shown, pairs)).join(" ") == "B? ww Bw Bw Bw w?"
  expect hidden_coats(shown, options) == ["Fern could be black or white."]
  expect open_pairs(shown, options) == ["Aster could be BB or Bw.", "Fern could be Bw or ww."]
  expect temptation(shown, options, shown.family.litters()[0])
    == "For example, Aster is black, and so are all of her young that we can see. That suggests BB, but she could still be Bw."
}

test "hidden coats that are settled are named" {
  shown = chart_of("black > white", [(0, 4)], "white, white, white, white, ?, ?")
  options = solver.possible_pairs(shown)
  expect hidden_coats(shown, options) == ["Elder and Fern must be white."]
  expect open_pairs(shown, options) == ["None. The coats settle every pair."]
  expect temptation(shown, options, shown.family.litters()[0]) is none
}

test "a hare with no certain copy gets two question marks" {
  shown = chart_of("black > white", [(0, 1)], "?, ?, black")
  expect solver.possible_pairs(shown).map(pairs => short_form(shown, pairs)).join(" ") == "?? ?? B?"
}

// Reads a sentence about hidden coats as a teacher would, for whom each comma and "or" separates
// two choices.
fn choices_in(sentence: Str) -> List<Text> {
  (_, some(choices)) = sentence.trim_suffix(".").cut_text(" be ") else panic("it has a verb")
  " {choices} ".replace(" or ", " , ").split(',').map(choice => Text(choice.trim()))
}

test "the choices for a hidden coat read back as its coats, whatever names are accepted" {
  words = ["", "black", "or", "OR", "and", "orange", "black-or-tan"]
  name = "{each(words)} {each(words)} {each(words)}"
  parsed = masks.parse("{name}#553311 {each(">", ",")} white") catch _ { return }
  shown = Chart { gene: parsed, family: family_of([(0, 1)]), coats: [none, none, none] }
  coats = parsed.pairs_by_coat().keys().map(coat => hyphenated(naming.coat_text(parsed, coat)))
  expect choices_in(hidden_coats(shown, solver.possible_pairs(shown))[0]) == coats
}
