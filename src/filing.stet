// Names a puzzle's files.
import ./wording { listed }

pub data Pages { seed: Int, sheet: Text, key: List<Text>, solved: Text }

// Returns each file's name and contents, with the sheet last.
pub fn Pages.files(self) -> Map<Text, Text> {
  var files = Map<Text, Text>()
  for at, svg in @key { files[@key_name(at + 1)] = svg }
  files[page_name(@seed, "solved")] = @solved
  files[sheet_name(@seed)] = @sheet
  files
}

// A puzzle with this number and a longer key would have a page with this name, and this one
// doesn't.
pub fn Pages.is_surplus(self, name: Str) -> Bool {
  number = name.trim_suffix(".svg").cut_last('-').1?.to_int() else return false
  number > @key.size and name == @key_name(number)
}

// Says which files are for whom.
pub fn Pages.summary(self) -> Text {
  sheet = sheet_name(@seed)
  others = @files().keys().filter(name => name != sheet)
  "For the class: {sheet}\nFor you: {listed(others, "and")}"
}

pub fn sheet_name(seed: Int) -> Text { page_name(seed, "sheet") }

fn page_name(seed: Int, page: Str) -> Text { "hares-{seed}-{page}.svg" }

// `number` counts from 1.
fn Pages.key_name(self, number: Int) -> Text {
  page_name(@seed, if number == 1 { "key" } else { "key-{number}" })
}
