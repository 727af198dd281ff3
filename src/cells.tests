import ./gene { Pair }
import ./narration
import ./question { Ask }
import ./samples { family_of, tricky_names }

fn accepted(rules: Str, answer: Answer, tried: [Str]) -> List<Str> {
  tried.filter(written => gives_answer(written, masks.parse(rules), answer))
}

expect accepted("black > brown > cream", :pair(Pair(0, 2)), ["Bc", "cB", "bc", "BC", "B c", "Bcc"])
  == ["Bc", "cB"]

const yes_or_no: List<Str> = ["Yes", "YES", "y", "Y", "No", "nO", "n", "N", "ye", "not", "yes no"]

expect accepted("black > white", :carries(true), yes_or_no) == ["Yes", "YES", "y", "Y"]
expect accepted("black > white", :carries(false), yes_or_no) == ["No", "nO", "n", "N"]

test "patches may be in either order, in any case, with or without hyphens" {
  right: List<Str> = ["black and white", "WHITE AND Black", "Black-And-White", "white-and-black"]
  wrong: List<Str> = ["black", "black white", "black-white", "black and black", "BW"]
  expect accepted("black, white", :coat(:patched(Pair(0, 1))), right + wrong) == right
}

expect accepted("black and tan#553311 > white", :coat(:plain(0)), [
  "Black and tan", "black-and-tan", "tan and black",
]) == ["Black and tan", "black-and-tan"]

expect accepted("écru#eeddcc > white", :coat(:plain(0)), ["ÉCRU", "e\u{301}cru", "ecru"])
  == ["ÉCRU", "e\u{301}cru"]

test "the key's words are right for their own answer, and for no other" {
  names = [each(tricky_names), each(tricky_names), each("y", "and", "ßlate", "ışık", "İnci", "2")]
  parsed = masks.parse(names.map(name => "{name}#808080").join(", ")) catch _ { return }
  ask = each(Ask.pair, Ask.coat)
  answers = parsed.pairs().map(pair => ask.answer_for(parsed, pair))
  for answer in answers {
    written = narration.answer_text(parsed, answer)
    expect answers.filter(other => gives_answer(written, parsed, other)) == [answer]
  }
}

// Hare 0 is Aster, 1 is Bramble, 2 is Conker, 3 is Daisy, 26 is Acorn 2 and 27 is Bryony 2.
fn hares_in(written: Str) -> List<HareId> { Register(family_of([(0, 30)])).hares_in(written) }

expect hares_in(each("", ",", "and")).is_empty()
expect hares_in("daisy,ASTER, And Conker Daisy") == [3, 0, 2, 3]
expect hares_in("Acorn 2 Aster and bryony, 2") == [26, 0, 27]

test "the first name that's no hare's is given as it was written" {
  name = each("eldR", "Aster 1", "Aster 2", "Acorn", "Acorn 02", "Acorn 2 2", "Acorn2", "Aster.")
  expect hares_in("Daisy {name} Brambel") fails NoSuchHare { name }
  expect hares_in("2 Aster") fails NoSuchHare { name: "2" }
}
