// Reads what a student wrote in a cell, or the teacher after --cover.
import unicode
import ./direction
import ./family { Family, HareId }
import ./gene { Gene, Pair }
import ./naming { is_key_of, spelling_key }
import ./question { Answer }

// The name is as the student wrote it.
pub data NoSuchHare { name: Text }

// Each hare's id, by its name's `unicode.name_key`.
pub type Register { ids: Map<Text, HareId> }

// Returns the words with single spaces, and without what copying the key adds: the invisible marks
// around a name, and a full stop.
pub fn tidied(written: Str) -> Text {
  unicode.words(unicode.trim(direction.without_marks(written)).trim_suffix(".")).join(" ")
}

// `written` is already tidied.
pub fn gives_answer(written: Str, coat_gene: Gene, answer: Answer) -> Bool {
  match answer {
    :pair(pair) => gives_letters(written, coat_gene, pair) or gives_names(written, coat_gene, pair)
    :coat(coat) => is_key_of(spelling_key(written), coat_gene, coat)
    :carries(true) => written.lower_ascii() is "yes" | "y"
    :carries(false) => written.lower_ascii() is "no" | "n"
  }
}

fn gives_letters(written: Str, coat_gene: Gene, pair: Pair) -> Bool {
  (one, other) = (coat_gene.labels[pair.first].letter, coat_gene.labels[pair.second].letter)
  ["{one}{other}", "{other}{one}", "{one}/{other}", "{other}/{one}"].any(form => form == written)
}

// The names are written as patches are, whatever coat the pair gives. If some have "and" in them,
// the same words may fit another pair too.
fn gives_names(written: Str, coat_gene: Gene, pair: Pair) -> Bool {
  key = spelling_key(written)
  is_key_of(key, coat_gene, :patched(pair))
    and coat_gene.pairs().count(each => is_key_of(key, coat_gene, :patched(each))) == 1
}

pub fn Register.new(hares: Family) -> Register {
  Register { ids: Map.of(hares.ids(), id => (unicode.name_key(hares.name(id)), id)) }
}

// Fails at the first name that isn't a hare's.
pub fn Register.hares_in(self, written: Str) -> List<HareId> {
  names_in(written).map(name => @ids.get(unicode.name_key(name)) else fail NoSuchHare { name })
}

fn names_in(written: Str) -> List<Text> {
  var names = List<Text>()
  for word in tidied(written).replace(",", " ").replace("&", " ").words() {
    if word.equals_no_case_ascii("and") { continue }
    if word.bytes.all(byte => byte.is_digit()) and not names.is_empty() {
      names[names.size - 1] += " {word}"
    } else {
      names.push(word)
    }
  }

  names
}
