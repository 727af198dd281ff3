// The key's last line, which gives the options that make the same pages again.
import unicode
import ./direction
import ./masks
import ./options { Options, Seed }

// `covered` names the hares that --cover newly hid.
//
// Rules that were accepted have no quote in them. They may start with a hyphen, which is only taken
// after an equals sign.
pub fn text(given: Options, seed: Seed, covered: [Text]) -> Text {
  rules = rules_text(given.masks)
  ending: Text = if covered.is_empty() { "" } else { " --cover='{covered.join(", ")}'" }
  "To make this puzzle again: --seed {seed} --masks='{rules}' --generations {given.generations} --questions {given.questions} --hide {given.hide}{ending}"
}

// The teacher's rules may have spaces that a page can't show, and need some around each sign to let
// a long line wrap.
fn rules_text(rules: Str) -> Text {
  spaced = direction.without_marks(rules).replace(">", " > ").replace(",", ", ")
  chains = unicode.words(spaced).join(" ")
  chains.split(',').map(chain => chain.split('>').map(with_name_isolated).join(">")).join(",")
}

// The name is as the teacher typed it, which may differ from the gene's in its case.
fn with_name_isolated(entry: Str) -> Text {
  (_, name, _) = masks.entry_parts(entry)
  entry.replace(name, direction.isolated(name))
}
