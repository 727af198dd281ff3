// The teacher's pages: each answer, the relatives that settle it, and the reasoning.
import markup
import ./chart { Chart }
import ./excerpt
import ./layout
import ./narration
import ./page { Block, Font, Page, accent, body_font, bold_font, moved, small_font }
import ./paging
import ./pedigree
import ./puzzle { Puzzle }
import ./reasoning { Solution }
import ./wording

const answer_font = Font { size: 16, is_bold: true, color: accent }
const indent = 34
const gutter = 20
const least_text_width = 480

const advice =
  "Each picture shows just the coats that its proof uses. A student may find another proof."

// All that the key says and shows, before it's laid out.
data Contents { rules: Text, entries: List<Entry>, last_line: Str }

// One question's words, and the small chart that goes beside them.
data Entry { paragraphs: List<(Font, Text)>, excerpt: Block }

// Blocks that stay together on one page.
type Section = List<Block>

// Returns each page's SVG.
pub fn pages(made: Puzzle, seed: Int, last_line: Str) -> List<Text> {
  contents = Contents {
    rules: wording.gene_text(made.chart.gene),
    entries: entries_of(made),
    last_line,
  }

  // Each page has as much room as this one, whatever its title.
  blank = Page("", contents.least_width())
  sections = contents.laid_out(blank)
  cuts = paging.split(sections.map(section => height_of(section)), blank.height_left())
  count = cuts.size - 1
  List.filled_by(
    count,
    at => page_svg(title(seed, at + 1, count), blank.room(), sections[cuts[at]..cuts[at + 1]]),
  )
}

fn entries_of(made: Puzzle) -> List<Entry> {
  columns = layout.columns(made.chart.family)
  List.filled_by(made.solutions.size, at => Entry {
    paragraphs: answer_paragraphs(made.chart, made.solutions[at]),
    excerpt: excerpt.draw(made.chart, columns, made.solutions[at], at),
  })
}

fn Contents.least_width(self) -> Int {
  var text_width = least_text_width
  for entry in @entries {
    for (font, words) in entry.paragraphs { text_width = max(text_width, font.least_width(words)) }
  }

  max(
    indent + text_width + gutter + @excerpts_width(),
    max(body_font.least_width(@rules), small_font.least_width(@last_line)),
  )
}

// The excerpts share a column at the right.
fn Contents.excerpts_width(self) -> Int {
  @entries.map(entry => entry.excerpt.width).max() else panic("a puzzle has a question")
}

fn Contents.laid_out(self, blank: Page) -> List<Section> {
  opening: Section = [blank.paragraph(@rules), blank.paragraph(advice)]
  closing: Section = [blank.paragraph(@last_line, small_font)]
  excerpts_width = @excerpts_width()
  answers =
    List.filled_by(@entries.size, at => @entries[at].block(at, blank.room(), excerpts_width))
  sections_of(opening, answers, closing, blank.height_left())
}

fn Entry.block(self, position: Size, width: Int, excerpts_width: Int) -> Block {
  var parts: List<Html> = [moved(12, 20, pedigree.badge(position))], bottom = 10
  for (font, words) in @paragraphs {
    text = font.paragraph(words, width - indent - gutter - excerpts_width)
    parts.push(moved(indent, bottom, text.picture))
    bottom += text.height + 2
  }

  parts.push(moved(width - (excerpts_width + @excerpt.width) / 2, 8, @excerpt.picture))
  Block { picture: "{parts}", width, height: max(bottom, @excerpt.height + 8) + 12 }
}

// The opening words stay with the first answer, and the closing words with the last, unless they're
// all that keeps it from fitting the paper.
fn sections_of(opening: Section, answers: [Block], closing: Section, room: Int) -> List<Section> {
  var sections: List<Section> = answers.map(answer => [answer])
  if would_overflow(sections[0], opening, room) {
    sections.insert(0, opening)
  } else {
    sections[0] = opening + [answers[0]]
  }

  last = sections.size - 1
  if would_overflow(sections[last], closing, room) {
    sections.push(closing)
  } else {
    sections[last] += closing
  }

  sections
}

// The section fits as it is, but not with these words.
fn would_overflow(section: Section, words: Section, room: Int) -> Bool {
  height_of(section) <= room < height_of(section) + height_of(words)
}

fn height_of(section: Section) -> Size { section.sum(block => block.height) }

// `number` counts from 1.
fn title(seed: Int, number: Int, count: Int) -> Text {
  numbering = if count == 1 { "" } else { ", page {number} of {count}" }
  "Key to puzzle {seed}{numbering}"
}

fn page_svg(heading: Str, room: Int, sections: [Section]) -> Text {
  var key = Page(heading, room)
  for section in sections {
    for block in section { key.add(block) }
  }

  key.svg()
}

fn answer_paragraphs(shown: Chart, solution: Solution) -> List<(Font, Text)> {
  answer = wording.answer_for_key(shown.gene, solution.answer)
  var paragraphs: List<(Font, Text)> = [
    (bold_font, wording.question_text(shown, solution.question)),
    (answer_font, "{answer}. {narration.clues_text(shown, solution)}"),
  ]

  for words in reasoning_paragraphs(shown, solution) { paragraphs.push((body_font, words)) }
  paragraphs
}

// Each deduction shares a paragraph with the coats that lead up to it.
fn reasoning_paragraphs(shown: Chart, solution: Solution) -> List<Text> {
  var paragraphs = List<Text>()
  for at, line in narration.steps_text(shown, solution) {
    is_new = at == 0 or (at < solution.steps.size and solution.steps[at - 1].move is not :coat(_))
    if is_new { paragraphs.push(line) } else { paragraphs[paragraphs.size - 1] += " {line}" }
  }

  paragraphs
}
