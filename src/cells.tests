import ./gene { Pair }
import ./question { Ask }
import ./samples { family_of, spellings, tricky_names }
import ./wording
import ./masks

fn accepted(rules: Str, answer: Answer, tried: [Str]) -> List<Str> {
  tried.filter(written => gives_answer(written, masks.parse(rules), answer))
}

expect accepted("black > brown > cream", :pair(Pair(0, 2)), ["Bc", "cB", "bc", "BC", "B c", "Bcc"])
  == ["Bc", "cB"]

test "a pair's letters may have one slash between them, and their case matters" {
  signs = ["B", "b", "c", "C", "/", " ", ""]
  written = each(signs) + each(signs) + each(signs) + each(signs)
  expect gives_answer(written, masks.parse("black > brown > cream"), :pair(Pair(0, 2)))
    == (written is "Bc" | "cB" | "B/c" | "c/B")
}

// What a reader hears, whatever the case and the hyphens.
fn spoken(words: Str) -> Text { words.lower_ascii().replace("-", " ") }

test "two names are right for the pair that they name, unless they could name another" {
  names = [each(tricky_names), each(tricky_names), each(tricky_names)]
  parsed = masks.parse(names.map(name => "{name}#808080").join(" > ")) catch _ { return }
  var readings = List<(Text, Pair)>()
  for one, first in parsed.labels {
    for other, second in parsed.labels {
      for joint in [" and ", "-AND-"] {
        readings.push((first.name + joint + second.name, Pair(one, other)))
      }
    }
  }

  for written in names + readings.map(reading => reading.0) {
    named = Set.of(readings.filter(each => spoken(each.0) == spoken(written)).map(each => each.1))
    right = parsed.pairs().filter(pair => gives_answer(written, parsed, :pair(pair)))
    expect right == if named.size == 1 { named.keys() } else { [] }
  }
}

// This could be black with tan-and-white, or black-and-tan with white.
expect accepted(
  "black > black and tan#553311 > tan and white#ddccbb > white",
  :pair(each(Pair(0, 2), Pair(1, 3))),
  ["black and tan and white"],
).is_empty()

const yes_or_no: List<Str> = ["Yes", "YES", "y", "Y", "No", "nO", "n", "N", "ye", "not", "yes no"]

expect accepted("black > white", :carries(true), yes_or_no) == ["Yes", "YES", "y", "Y"]
expect accepted("black > white", :carries(false), yes_or_no) == ["No", "nO", "n", "N"]

test "patches may be in either order, in any case, with or without hyphens" {
  right: List<Str> = ["black and white", "WHITE AND Black", "Black-And-White", "white-and-black"]
  wrong: List<Str> = ["black", "black white", "black-white", "black and black", "BW"]
  expect accepted("black, white", :coat(:patched(Pair(0, 1))), right + wrong) == right
}

expect accepted("black and tan#553311 > white", :coat(:plain(0)), [
  "Black and tan", "black-and-tan", "tan and black",
]) == ["Black and tan", "black-and-tan"]

test "a coat or a pair is right in every spelling of its names, and in no other name's" {
  same = each(spellings)
  parsed = masks.parse("{each(same)}#808080, white")
  for written in spellings.flat_map(row => row) {
    expect gives_answer(written, parsed, :coat(:plain(0))) == same.has(written)
    expect gives_answer("white and {written}", parsed, :coat(:patched(Pair(0, 1))))
      == same.has(written)
    expect gives_answer("{written} and white", parsed, :pair(Pair(0, 1))) == same.has(written)
  }
}

test "a coat is right in any case, whichever letter it starts with" {
  letters = List
    .filled_by(0x20000, n => u32(n))
    .filter_map(n => Char.of(n))
    .filter(c => unicode.is_letter(c) and (unicode.is_lower(c) or unicode.is_upper(c)))
  for letter in letters {
    parsed = masks.parse("{letter}x#808080 > white")
    name = parsed.labels[0].name
    for written in [
      "{letter}x",
      unicode.upper(name),
      tidied(naming.capitalized_coat_text(parsed, :plain(0))),
      unicode.nfd(name),
    ] {
      expect gives_answer(written, parsed, :coat(:plain(0)))
    }
  }
}

test "the key's words are right for their own answer, and for no other" {
  names = [each(tricky_names), each(tricky_names), each("y", "and", "ßlate", "ışık", "İnci", "2")]
  parsed = masks.parse(names.map(name => "{name}#808080").join(", ")) catch _ { return }
  ask = each(Ask.pair, Ask.coat)
  answers = parsed.pairs().map(pair => ask.answer_for(parsed, pair))
  for answer in answers {
    written = wording.answer_for_key(parsed, answer)
    expect answers.filter(other => gives_answer(written, parsed, other)) == [answer]
  }
}

// Hare 0 is Aster, 1 is Bramble, 2 is Conker, 3 is Daisy, 26 is Acorn 2 and 27 is Bryony 2.
fn hares_in(written: Str) -> List<HareId> { Register(family_of([(0, 30)])).hares_in(written) }

expect hares_in(each("", ",", "and")).is_empty()
expect hares_in("daisy,ASTER, And Conker Daisy") == [3, 0, 2, 3]
expect hares_in("Acorn 2 Aster and bryony, 2") == [26, 0, 27]

test "an ampersand counts as a comma, wherever it is" {
  parts = ["Aster", "Acorn", "2", "and", "&", " ", "."]
  written = each(parts) + each(parts) + each(parts) + each(parts)
  expect names_in(written) == names_in(written.replace("&", ","))
}

test "the first name that's no hare's is given as it was written" {
  name = each("eldR", "Aster 1", "Aster 2", "Acorn", "Acorn 02", "Acorn 2 2", "Acorn2", "Aster.")
  expect hares_in("Daisy {name} Brambel") fails NoSuchHare { name }
  expect hares_in("2 Aster") fails NoSuchHare { name: "2" }
}
