// The names of versions and coats: how they're written, and which spellings count as them.
//
// A Gene holds bare names. The marks that keep a right-to-left name in its place are added here, as
// the name is written, so a page takes every name from this module.
import unicode
import ./direction
import ./gene { Coat, Gene, Label, Version }

// What the chart calls a coat that it doesn't show.
pub const hidden_coat_text = "hidden"

pub fn version_text(coat_gene: Gene, version: Version) -> Text {
  label = coat_gene.labels[version]
  on_a_page(label, label.name)
}

// This is for the start of a sentence.
pub fn capitalized_version_text(coat_gene: Gene, version: Version) -> Text {
  label = coat_gene.labels[version]
  first = unicode.first_graphemes(label.name, 1)
  on_a_page(label, unicode.upper(first) + label.name[first.size..])
}

fn on_a_page(label: Label, take name: Text) -> Text {
  if label.is_right_to_left { direction.with_marks(name) } else { name }
}

// As in "black", or "black and white" for patches.
pub fn coat_text(coat_gene: Gene, coat: Coat) -> Text {
  match coat {
    :plain(version) => version_text(coat_gene, version)
    :patched(pair) =>
      patches(version_text(coat_gene, pair.first), version_text(coat_gene, pair.second))
  }
}

pub fn capitalized_coat_text(coat_gene: Gene, coat: Coat) -> Text {
  match coat {
    :plain(version) => capitalized_version_text(coat_gene, version)
    :patched(pair) =>
      patches(capitalized_version_text(coat_gene, pair.first), version_text(coat_gene, pair.second))
  }
}

// This is for the terminal and for matching, which never get the marks.
pub fn unmarked_coat_text(coat_gene: Gene, coat: Coat) -> Text {
  match coat {
    :plain(version) => coat_gene.labels[version].name
    :patched(pair) => patches(coat_gene.labels[pair.first].name, coat_gene.labels[pair.second].name)
  }
}

fn patches(one: Str, other: Str) -> Text { "{one} and {other}" }

// Writes a coat's or a version's name as in "black-and-white", which stays in one piece in a list.
pub fn hyphenated(name: Str) -> Text { name.replace(" and ", "-and-") }

// A student may give the colors of a patched coat in either order.
pub fn names_for(coat_gene: Gene, coat: Coat) -> Set<Text> {
  var names = Set.of([unmarked_coat_text(coat_gene, coat)])
  if coat is :patched(pair) {
    names.add(patches(coat_gene.labels[pair.second].name, coat_gene.labels[pair.first].name))
  }

  names
}

// Names have the same key if they differ only in case, in accents on Latin and Greek letters, in
// the dot of an i, or in hyphens around "and". Going by way of capitals makes ı an i.
pub fn spelling_key(name: Str) -> Text {
  var key = "", drops_accents = false
  for c in unicode.nfd(unicode.fold_full(unicode.upper(unicode.nfd(name)))).chars {
    if is_accent(c) {
      if drops_accents { continue }
    } else {
      drops_accents = unicode.script(c) is :latin | :greek
    }

    key.push_char(c)
  }

  hyphenated(key)
}

pub fn is_key_of(key: Str, coat_gene: Gene, coat: Coat) -> Bool {
  names_for(coat_gene, coat).any(name => spelling_key(name) == key)
}

pub fn is_name_char(c: Char) -> Bool {
  unicode.is_letter(c) or is_accent(c) or c is '0'..='9' | ' ' | '-'
}

// This is any sign that combines with the letter before it, in any alphabet.
fn is_accent(c: Char) -> Bool { unicode.category(c).label.starts_with("M") }
