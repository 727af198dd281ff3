// The teacher's pages: each answer, the relatives that settle it, and the reasoning.
import markup
import ./chart { Chart }
import ./excerpt
import ./layout
import ./narration
import ./page { Block, Font, Page, accent, body_font, bold_font, moved, small_font }
import ./paging
import ./pedigree
import ./puzzle { Puzzle }
import ./reasoning { Solution }
import ./wording

const answer_font = Font { size: 16, is_bold: true, color: accent }
const indent = 34
const gutter = 20
const least_text_width = 480

const advice =
  "Each picture shows just the coats that its proof uses. A student may find another proof."

// Blocks that stay together on one page.
type Section = List<Block>

// Returns each page's SVG.
pub fn pages(made: Puzzle, seed: Int, last_line: Str) -> List<Text> {
  shown = made.chart
  columns = layout.columns(shown.family)
  var pictures = List<Block>()
  for at, solution in made.solutions { pictures.push(excerpt.draw(shown, columns, solution, at)) }
  picture_width = pictures.map(picture => picture.width).max() else panic("a puzzle has a question")

  texts = made.solutions.map(solution => answer_paragraphs(shown, solution))
  var text_width = least_text_width
  for paragraphs in texts {
    for (font, words) in paragraphs { text_width = max(text_width, font.least_width(words)) }
  }

  rules = wording.gene_text(shown.gene)
  widest = max(
    indent + text_width + gutter + picture_width,
    max(body_font.least_width(rules), small_font.least_width(last_line)),
  )

  blank = Page("", widest)
  opening: Section = [blank.paragraph(rules), blank.paragraph(advice)]
  closing: Section = [blank.paragraph(last_line, small_font)]
  answers = List.filled_by(
    texts.size,
    at => answer_block(blank, texts[at], at, pictures[at], picture_width),
  )

  sections = sections_of(opening, answers, closing, blank.height_left())
  cuts = paging.split(sections.map(section => height_of(section)), blank.height_left())
  count = cuts.size - 1
  List.filled_by(count, at => {
    numbering = if count == 1 { "" } else { ", page {at + 1} of {count}" }
    var key = Page("Key to puzzle {seed}{numbering}", widest)
    for section in sections[cuts[at]..cuts[at + 1]] {
      for block in section { key.add(block) }
    }

    key.svg()
  })
}

// The opening words stay with the first answer, and the closing words with the last, unless they're
// all that keeps it from fitting the paper.
fn sections_of(opening: Section, answers: [Block], closing: Section, room: Int) -> List<Section> {
  var sections: List<Section> = answers.map(answer => [answer])
  if would_overflow(sections[0], opening, room) {
    sections.insert(0, opening)
  } else {
    sections[0] = opening + [answers[0]]
  }

  last = sections.size - 1
  if would_overflow(sections[last], closing, room) {
    sections.push(closing)
  } else {
    sections[last] += closing
  }

  sections
}

// The section fits as it is, but not with these words.
fn would_overflow(section: Section, words: Section, room: Int) -> Bool {
  height_of(section) <= room < height_of(section) + height_of(words)
}

fn height_of(section: Section) -> Size { section.sum(block => block.height) }

fn answer_block(
  key: Page,
  paragraphs: [(Font, Text)],
  position: Size,
  picture: Block,
  picture_width: Int,
) -> Block {
  var parts: List<Html> = [moved(12, 20, pedigree.badge(position))], bottom = 10
  for (font, words) in paragraphs {
    text = font.paragraph(words, key.room() - indent - gutter - picture_width)
    parts.push(moved(indent, bottom, text.picture))
    bottom += text.height + 2
  }

  parts.push(moved(key.room() - (picture_width + picture.width) / 2, 8, picture.picture))
  Block { picture: "{parts}", width: key.room(), height: max(bottom, picture.height + 8) + 12 }
}

fn answer_paragraphs(shown: Chart, solution: Solution) -> List<(Font, Text)> {
  answer = wording.answer_for_key(shown.gene, solution.answer)
  var paragraphs: List<(Font, Text)> = [
    (bold_font, wording.question_text(shown, solution.question)),
    (answer_font, "{answer}. {narration.clues_text(shown, solution)}"),
  ]

  for words in reasoning_paragraphs(shown, solution) { paragraphs.push((body_font, words)) }
  paragraphs
}

// Each deduction shares a paragraph with the coats that lead up to it.
fn reasoning_paragraphs(shown: Chart, solution: Solution) -> List<Text> {
  var paragraphs = List<Text>()
  for at, line in narration.steps_text(shown, solution) {
    is_new = at == 0 or (at < solution.steps.size and solution.steps[at - 1].move is not :coat(_))
    if is_new { paragraphs.push(line) } else { paragraphs[paragraphs.size - 1] += " {line}" }
  }

  paragraphs
}
