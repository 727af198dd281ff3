// The coat colors that the program knows by name.

const palette: List<(Text, Text)> = [
  ("agouti", "#8f7550"),
  ("amber", "#e0a030"),
  ("black", "#2b2b30"),
  ("blue", "#6683ab"),
  ("brown", "#93603a"),
  ("chinchilla", "#a3a3a8"),
  ("chocolate", "#5f3a25"),
  ("cream", "#f6e7bf"),
  ("fawn", "#d4ae80"),
  ("ginger", "#d9772f"),
  ("gold", "#e6bd3f"),
  ("gray", "#8c9096"),
  ("green", "#5f9e68"),
  ("grey", "#8c9096"),
  ("lilac", "#b7a2cc"),
  ("orange", "#ee8b2d"),
  ("pink", "#f0aebd"),
  ("purple", "#7d54a3"),
  ("red", "#b8432e"),
  ("rust", "#ab5127"),
  ("sandy", "#e2c78d"),
  ("silver", "#c6ccd4"),
  ("tan", "#c49a62"),
  ("white", "#ffffff"),
  ("yellow", "#f3dc5a"),
]

pub fn names() -> List<Text> { palette.map(entry => entry.0) }

// Returns the color as #rrggbb.
pub fn named(name: Str) -> Text? { (try palette.first_where(entry => entry.0 == name)).1 }

// Reads six hexadecimal digits, and returns the color as #rrggbb.
pub fn from_digits(digits: Str) -> Text? {
  if digits.size != 6 or digits.parse_digits(16) is none { return none }
  "#{digits.lower_ascii()}"
}
