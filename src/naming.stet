// The names of versions and coats: how they're written, and which spellings count as them.
//
// A Gene holds bare names. The marks that keep a right-to-left name in its place are added here, as
// the name is written, so a page takes every name from this module.
import unicode
import ./direction
import ./gene { Coat, Gene, Version }

// What the chart calls a coat that it doesn't show.
pub const hidden_coat_text = "hidden"

pub fn version_text(coat_gene: Gene, version: Version) -> Text {
  direction.isolated(coat_gene.labels[version].name)
}

// As in "black", or "black and white" for patches.
pub fn coat_text(coat_gene: Gene, coat: Coat) -> Text { with_marks(names_in(coat_gene, coat)) }

// As in "Black and white", to start a sentence.
pub fn capitalized_coat_text(coat_gene: Gene, coat: Coat) -> Text {
  names = names_in(coat_gene, coat)
  first = capitalized(names[0])
  with_marks([first[..]] + names[1..])
}

// This is for the terminal, which never gets the marks.
pub fn unmarked_coat_text(coat_gene: Gene, coat: Coat) -> Text {
  names_in(coat_gene, coat).join(" and ")
}

// Writes a coat's or a version's name as in "black-and-white", which stays in one piece in a list.
pub fn hyphenated(name: Str) -> Text { name.replace(" and ", "-and-") }

// A student may give the colors of a patched coat in either order.
pub fn names_for(coat_gene: Gene, coat: Coat) -> Set<Text> {
  var names = Set.of([unmarked_coat_text(coat_gene, coat)])
  if coat is :patched(pair) {
    names.add("{coat_gene.labels[pair.second].name} and {coat_gene.labels[pair.first].name}")
  }

  names
}

// Names have the same key if they differ only in case, in accents on Latin and Greek letters, in
// the dot of an i, or in hyphens around "and". Going by way of capitals makes ı an i.
pub fn spelling_key(name: Str) -> Text {
  var key = "", drops_accents = false
  for c in unicode.nfd(unicode.fold_full(unicode.upper(unicode.nfd(name)))).chars {
    if is_accent(c) {
      if drops_accents { continue }
    } else {
      drops_accents = unicode.script(c) is :latin | :greek
    }

    key.push_char(c)
  }

  hyphenated(key)
}

pub fn is_key_of(key: Str, coat_gene: Gene, coat: Coat) -> Bool {
  names_for(coat_gene, coat).any(name => spelling_key(name) == key)
}

pub fn is_name_char(c: Char) -> Bool {
  unicode.is_letter(c) or is_accent(c) or c is '0'..='9' | ' ' | '-'
}

// This is any sign that combines with the letter before it, in any alphabet.
fn is_accent(c: Char) -> Bool { unicode.category(c).label.starts_with("M") }

// Returns the bare names of the versions that show in the coat.
fn names_in(coat_gene: Gene, coat: Coat) -> List<Str> {
  match coat {
    :plain(version) => [coat_gene.labels[version].name]
    :patched(pair) => [coat_gene.labels[pair.first].name, coat_gene.labels[pair.second].name]
  }
}

fn with_marks(names: [Str]) -> Text { names.map(direction.isolated).join(" and ") }

fn capitalized(name: Str) -> Text {
  first = unicode.first_graphemes(name, 1)
  unicode.upper(first) + name[first.size..]
}
