// Reads the teacher's masking rules, such as "black > brown > cream, white > cream", into a Gene.
import unicode
import ./colors
import ./direction
import ./gene { Coat, Gene, Label, Pair }
import ./naming { hidden_coat_text, hyphenated, is_name_char }

pub type Mistake =
  | no_name
  | bad_name(Text)
  | name_with_or(Text)
  | bad_letter(Text)
  | bad_color(Text)
  | unknown_color(Text)
  | two_letters(Text)
  | two_colors(Text)
  | shared_letter(Char)
  | alike_letters
  | shared_name(Text)
  | alike_names(Text, Text)
  | masks_itself(Text)
  | too_few_versions
  | out_of_letters

pub fn Mistake.message(self) -> Text {
  match self {
    :no_name => "a version's name is missing"
    :bad_name(name) => "\"{name}\" isn't a name. Use letters, digits, spaces and hyphens"
    :name_with_or(name) => "\"{name}\" would read as a choice of coats. Write it without \"or\", or with hyphens, as in black-or-tan"
    :bad_letter(name) => "the letter for {name} has to be one of A to Z or a to z"
    :bad_color(name) => "the color for {name} has to be six hexadecimal digits, as in #c8d0ff"
    :unknown_color(name) => "what color is {name}? Write it as in {name}#c8d0ff, or use one of {colors.names().join(", ")}"
    :two_letters(name) => "{name} has two different letters"
    :two_colors(name) => "{name} has two different colors"
    :shared_letter(letter) => "two versions have the letter {letter}"
    :alike_letters => "a capital I and a small l look the same on the page, so change one of them"
    :shared_name(name) => "\"{name}\" would mean two things on the chart, so rename a version"
    :alike_names(one, other) =>
      "\"{one}\" and \"{other}\" would be marked as the same coat, so rename a version"
    :masks_itself(name) => "the rules go in a circle, so {name} would mask itself"
    :too_few_versions => "a gene needs at least two versions, as in \"black > white\""
    :out_of_letters => "there are more versions than letters to write them with"
  }
}

// What the teacher has said about one version.
data Entry { name: Text, letter: Char?, color: Text? }

const alphabet = "abcdefghijklmnopqrstuvwxyz"

// There's one for each capital and small letter, except that I and l count as one.
const most_versions = 2 * alphabet.size - 1

// Commas separate chains. In a chain, each version masks those after it.
pub fn parse(rules: Str) -> Gene {
  var entries = List<Entry>(), stated = Set<(Size, Size)>()
  for chain in direction.without_marks(rules).split(',') {
    var previous: Size? = none
    for written in chain.split('>') {
      position = merge(edit entries, parse_entry(written))
      if previous is some(masker) { stated.add((masker, position)) }
      previous = position
    }
  }

  if entries.size < 2 { fail Mistake.too_few_versions }
  if entries.size > most_versions { fail Mistake.out_of_letters }
  maskers = all_maskers(entries.size, stated)
  for position, entry in entries {
    if maskers[position].has(position) { fail Mistake.masks_itself(entry.name) }
  }

  // A version has more maskers than any of its maskers has, so this puts it after them.
  order = List.filled_by(entries.size, position => position).sorted_by(at => maskers[at].size)
  var labels = List<Label>(), masking = Set<Pair>(), taken = chosen_letters(entries)
  for second, position in order {
    labels.push(label_for(entries[position], not maskers[position].is_empty(), edit taken))
    for first in 0..second {
      if maskers[position].has(order[first]) { masking.add(Pair { first, second }) }
    }
  }

  parsed = Gene { labels, masking }
  check_coat_names(parsed)
  parsed
}

// A student can't tell a version called "black and tan" from patches of black and of tan, and
// marking can't tell names that have the same key.
fn check_coat_names(parsed: Gene) {
  var taken = Set.of([Text(hidden_coat_text)]), coats_by_key = Map<Text, Coat>()
  for coat, _ in parsed.pairs_by_coat() {
    for name in naming.names_for(parsed, coat) {
      if not taken.add(hyphenated(name)) { fail Mistake.shared_name(name) }
      named = coats_by_key.get_or_insert(naming.spelling_key(name), coat)
      if named != coat {
        fail Mistake.alike_names(naming.unmarked_coat_text(parsed, named), name)
      }
    }
  }
}

// Splits [LETTER=]NAME[#RRGGBB] into its letter, its name and its digits.
pub fn entry_parts(written: Str) -> (Str?, Str, Str?) {
  (head, digits) = written.cut('#')
  (before, after) = head.cut('=')
  letter: Str? = if after is none { none } else { before.trim() }
  (letter, unicode.trim(after else before), digits)
}

fn parse_entry(written: Str) -> Entry {
  (chosen, written_name, digits) = entry_parts(written)
  name = unicode.nfc(unicode.lower(written_name)).words().list().join(" ")
  if name.is_empty() { fail Mistake.no_name }
  if not name.char_list().all(is_name_char) { fail Mistake.bad_name(name) }
  if name.words().has("or") { fail Mistake.name_with_or(name) }

  var entry = Entry { name, letter: none, color: none }
  if chosen is some(letter) {
    if letter.size != 1 or not letter[0].is_letter() { fail Mistake.bad_letter(entry.name) }
    entry.letter = Char(letter[0])
  }

  if digits is some(text) {
    entry.color = colors.from_digits(text.trim()) else fail Mistake.bad_color(entry.name)
  }

  entry
}

// Adds the entry to what's known of its version, and returns that version's position.
fn merge(edit entries: List<Entry>, take entry: Entry) -> Size {
  position = entries.find_where(known => known.name == entry.name) else {
    entries.push(entry)
    return entries.size - 1
  }

  edit known = entries[position]
  if known.letter is none { known.letter = entry.letter }
  if known.color is none { known.color = entry.color }
  if entry.letter is not none and entry.letter != known.letter {
    fail Mistake.two_letters(entry.name)
  }

  if entry.color is not none and entry.color != known.color { fail Mistake.two_colors(entry.name) }

  position
}

// Returns, for each version, those that mask it directly or through others. Each item of `stated`
// is a masker and a version that it masks.
fn all_maskers(count: Size, stated: Set<(Size, Size)>) -> List<Set<Size>> {
  var maskers = List.filled(count, Set<Size>())
  for (masker, masked) in stated { maskers[masked].add(masker) }
  for middle in 0..count {
    above = copy maskers[middle]
    for edit others in maskers {
      if others.has(middle) { others.add_all(above) }
    }
  }

  maskers
}

fn chosen_letters(entries: [Entry]) -> Set<Char> {
  var letters = Set<Char>()
  for letter in entries.filter_map(entry => entry.letter) {
    if letters.has(letter) { fail Mistake.shared_letter(letter) }
    if not is_free(letter, letters) { fail Mistake.alike_letters }
    letters.add(letter)
  }

  letters
}

// The pages' typeface draws a capital I and a small l alike, so a gene can only have one of them.
fn is_free(letter: Char, taken: Set<Char>) -> Bool {
  if letter is 'I' | 'l' {
    not taken.has('I') and not taken.has('l')
  } else {
    not taken.has(letter)
  }
}

fn label_for(entry: Entry, is_masked: Bool, edit taken: Set<Char>) -> Label {
  color = entry.color else colors.named(entry.name) else fail Mistake.unknown_color(entry.name)
  letter = entry.letter else free_letter(entry.name, is_masked, taken)
  taken.add(letter)
  Label {
    name: entry.name,
    letter,
    color,
    is_right_to_left: direction.is_right_to_left(entry.name),
  }
}

// As in a textbook, a version that nothing masks gets a capital, and the others get small letters.
fn free_letter(name: Str, is_masked: Bool, taken: Set<Char>) -> Char {
  small = "{name}{alphabet}"
  capital = small.upper_ascii()
  choices = if is_masked { small + capital } else { capital + small }
  choices.char_list().first_where(c => c is 'a'..='z' | 'A'..='Z' and is_free(c, taken))
    else panic("parse allows no more versions than letters")
}
