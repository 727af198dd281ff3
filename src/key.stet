// The teacher's page: each answer, the relatives that settle it, and the reasoning.
import markup
import ./chart { Chart }
import ./excerpt { Picture }
import ./layout
import ./narration
import ./page { Font, Page, accent, body_font, bold_font, moved, small_font }
import ./pedigree
import ./puzzle { Puzzle }
import ./reasoning { Solution }
import ./wording

const answer_font = Font { size: 16, is_bold: true, color: accent }
const indent = 34
const gutter = 20
const least_text_width = 480

// `options` is the command line that makes this puzzle again.
pub fn svg(made: Puzzle, seed: Int, options: Str) -> Text {
  shown = made.chart
  columns = layout.columns(shown.family)
  var pictures = List<Picture>()
  for at, solution in made.solutions { pictures.push(excerpt.draw(shown, columns, solution, at)) }
  picture_width = pictures.map(picture => picture.width).max() else panic("a puzzle has a question")

  var key = Page("Key to puzzle {seed}", indent + least_text_width + gutter + picture_width)
  key.add_paragraph(wording.gene_text(shown.gene))
  key.add_paragraph(
    "Each picture shows just the coats that its proof uses. A student may find another proof."
  )
  for at, solution in made.solutions {
    add_answer(edit key, shown, solution, at, pictures[at], picture_width)
  }

  key.add_paragraph("To make this puzzle again: {options}", small_font)
  key.svg()
}

fn add_answer(
  edit key: Page,
  shown: Chart,
  solution: Solution,
  position: Size,
  picture: Picture,
  picture_width: Int,
) {
  answer = narration.answer_text(shown.gene, solution.answer)
  var paragraphs: List<(Font, Text)> = [
    (bold_font, wording.question_text(shown, solution.question)),
    (answer_font, "{answer}. {narration.clues_text(shown, solution)}"),
  ]

  for words in reasoning_paragraphs(shown, solution) { paragraphs.push((body_font, words)) }

  var parts: List<Html> = [moved(12, 20, pedigree.badge(position))], bottom = 10
  for (font, words) in paragraphs {
    (text, height) = font.paragraph(words, key.room() - indent - gutter - picture_width)
    parts.push(moved(indent, bottom, text))
    bottom += height + 2
  }

  parts.push(moved(key.room() - (picture_width + picture.width) / 2, 8, picture.html))
  key.add("{parts}", max(bottom, picture.height + 8) + 12)
}

// Each deduction shares a paragraph with the coats that lead up to it.
fn reasoning_paragraphs(shown: Chart, solution: Solution) -> List<Text> {
  var paragraphs = List<Text>()
  for at, line in narration.steps_text(shown, solution) {
    is_new = at == 0 or (at < solution.steps.size and solution.steps[at - 1].move is not :coat(_))
    if is_new { paragraphs.push(line) } else { paragraphs[paragraphs.size - 1] += " {line}" }
  }

  paragraphs
}
