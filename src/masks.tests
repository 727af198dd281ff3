import ./samples { spellings, tricky_names }

fn coats(rules: Str) -> Text {
  parsed = parse(rules)
  parsed.pairs()
    .map(pair => "{parsed.pair_text(pair)} {naming.coat_text(parsed, parsed.coat_of(pair))}")
    .join(", ")
}

expect coats("black > brown") == "BB black, Bb black, bb brown"
expect coats("red, white") == "RR red, RW red and white, WW white"
expect coats("A=agouti > a = black") == "AA agouti, Aa agouti, aa black"

expect coats("brown > cream, Black>BROWN")
  == "BB black, Bb black, Bc black, bb brown, bc brown, cc cream"

test "versions with the same initial get different letters" {
  expect parse("black > brown > blue, b=white").labels.map(label => label.letter)
    == ['B', 'b', 'r', 'l']
}

test "ivory and lilac don't get I and l, which look the same on the page" {
  expect coats("ivory#fffff0 > lilac") == "II ivory, Ii ivory, ii lilac"
}

test "a version can have any name and color" {
  expect parse("Moon  lit #C8D0FF > écru#eeeecc, moon lit > black#000000").labels == [
    Label { name: "moon lit", letter: 'M', color: "#c8d0ff" },
    Label { name: "écru", letter: 'c', color: "#eeeecc" },
    Label { name: "black", letter: 'b', color: "#000000" },
  ]
}

test "mistakes are refused" {
  expect parse("") fails :no_name
  expect parse("black >> white") fails :no_name
  expect parse("black") fails :too_few_versions
  expect parse("white < black") fails :bad_name("white < black")
  expect parse("Bb=black > white") fails :bad_letter("black")
  expect parse("black#00 > white") fails :bad_color("black")
  expect parse("black > plaid") fails :unknown_color("plaid")
  expect parse("B=black > white, K=black") fails :two_letters("black")
  expect parse("black#000000 > white, black#111111") fails :two_colors("black")
  expect parse("B=black > B=brown") fails :shared_letter('B')
  expect parse("I=black > l=brown") fails :alike_letters
  expect parse("black > black, white") fails :masks_itself("black")
  expect parse("black > white > red, red > black") fails :masks_itself("black")
}

test "no two coats can have the same name" {
  expect parse("black, tan, black and tan#553311") fails :shared_name("black and tan")
  expect parse("black, tan, black-and-tan#553311") fails :shared_name("black-and-tan")
  expect parse("tan, black, black and tan#553311") fails :shared_name("black and tan")
  expect parse("hidden#333333 > white") fails :shared_name("hidden")

  // With no patches of black and tan, the name is free.
  expect coats("T=black and tan#553311 > black > tan")
    == "TT black and tan, Tb black and tan, Tt black and tan, bb black, bt black, tt tan"
}

fn is_accepted(names: [Text]) -> Bool {
  _ = parse(names.map(name => "{name}#808080").join(", ")) catch _ { return false }
  true
}

test "a name is refused for or just if that's a word of its own" {
  expect not is_accepted([
    each("black or tan", "Black  OR\tTan", "or", "or tan", "tan or"),
    "white",
  ])
  expect is_accepted([each("black-or-tan", "or-tan", "orange", "color", "ór"), "white"])
}

// A student may name the colors of a patched coat in either order.
test "whether names clash doesn't depend on the order that they're listed in" {
  (one, other, third) = (each(tricky_names), each(tricky_names), each(tricky_names))
  expect is_accepted([one, other, third]) == is_accepted([other, one, third])
  expect is_accepted([one, other, third]) == is_accepted([one, third, other])
}

test "two names are refused just if they're spellings of one" {
  same = each(spellings)
  one = each(same)
  for other in spellings.flat_map(row => row) {
    expect is_accepted([one, other]) == not same.has(other)
    expect is_accepted([one, "tan", "tan and {other}"]) == not same.has(other)
  }
}

test "every letter that looks different can be used, but no more" {
  names = List.filled_by(52, n => "shade {n}#808080")
  expect Set.of(parse(names[..51].join(">")).labels.map(label => label.letter)).size == 51
  expect parse(names.join(">")) fails :out_of_letters
}

// In Helvetica and Arial, a capital I and a small l are the same upright stroke.
fn letters_look_different(parsed: Gene) -> Bool {
  Set.of(parsed.labels.map(label => "{label.letter}".replace("I", "l"))).size == parsed.labels.size
}

test "the letters that the program picks look different, whatever the names" {
  initials = alphabet.char_list()
  separator = each(">", ",")
  for one in initials {
    for other in initials {
      for chosen in ["", "{one}=", "{one}=".upper_ascii()] {
        rules = "{chosen}{one}1#000000 {separator} {other}2#ffffff"
        expect letters_look_different(parse(rules))
      }
    }
  }
}

test "the letters look different however many versions there are" {
  names = List.filled_by(each(2, 12, 27, 40, 51), n => "{n}#808080")
  expect letters_look_different(parse(names.join(each(">", ","))))
}

test "the teacher's own letters are refused just if they look the same" {
  letters = (alphabet + alphabet.upper_ascii()).char_list()
  for one in letters {
    for other in letters {
      rules = "{one}=black > {other}=white"
      if one == other or "{one}{other}" is "Il" | "lI" {
        expect parse(rules) fails _
      } else {
        expect parse(rules).labels.map(label => label.letter) == [one, other]
      }
    }
  }
}

test "any text is read or refused" (rules: Text) {
  _ = parse(rules) catch _ { return }
}

type Shade = black | brown | cream | white | red

fn leads_to(rules: [(Shade, Shade)], from: Str, to: Str, steps: Int) -> Bool {
  steps > 0
    and rules.any(
      ((masker, masked)) => masker.name == from
        and (masked.name == to or leads_to(rules, masked.name, to, steps - 1))
    )
}

test "one version masks another just if a path of rules says so" (drawn: List<(Shade, Shade)>) {
  rules = Set.of(drawn).keys()
  text = (["black, white"] + rules.map(rule => "{rule.0.name} > {rule.1.name}")).join(", ")
  if Shade.all.any(shade => leads_to(rules, shade.name, shade.name, 5)) {
    expect parse(text) fails :masks_itself(_)
    return
  }

  parsed = parse(text)
  for one, masker in parsed.labels {
    for other, masked in parsed.labels {
      is_masked = one != other and parsed.coat_of(Pair(one, other)) == :plain(one)
      expect is_masked == leads_to(rules, masker.name, masked.name, 5)
    }
  }
}
