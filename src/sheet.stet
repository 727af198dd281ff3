// The students' page. It's given the chart and the questions, and never sees an answer.
import markup
import ./chart { Chart }
import ./legend
import ./page { Block, Page, body_font, bold_font, faint, moved, small_font }
import ./pedigree
import ./question { Question }
import ./wording

const title = "The Hares' Hidden Colors"

const instructions =
  "Every hare has two copies of the coat gene, one from its mother and one from its father."

const symbols =
  "Circles are females and squares are males. A hare behind a bush is hiding its coat."

const advice =
  "Each answer can be proved from the chart. Careful: what is likely in a litter is not proof."

const indent = 34
const gutter = 30

pub fn svg(shown: Chart, questions: [Question], seed: Int) -> Text {
  widest = max(pedigree.least_width(shown), legend.least_width(shown.gene))
  var sheet = Page(title, max(widest, questions_least_width(shown, questions)))
  sheet.parts.push(moved(sheet.width - page.margin - 400, page.margin + 26, blank("Name", 400)))
  sheet.add_paragraph("{instructions} {wording.gene_text(shown.gene)}")
  sheet.add(legend.draw(shown.gene, sheet.room()))

  sheet.add_heading("The family")
  sheet.add_paragraph(symbols)
  sheet.add(pedigree.draw(shown, sheet.room(), questions.map(asked => asked.hare)))

  sheet.add_heading("Questions")
  sheet.add_paragraph(advice)
  add_questions(edit sheet, shown, questions)
  number = small_font.text(sheet.room(), 16, "Puzzle {seed}", :end)
  sheet.add(Block { picture: number, width: sheet.room(), height: 16 })
  sheet.svg()
}

fn questions_least_width(shown: Chart, questions: [Question]) -> Int {
  words = questions.map(asked => wording.question_text(shown, asked)).join(" ")
  2 * (indent + bold_font.least_width(words)) + gutter
}

// The questions go in two columns.
fn add_questions(edit sheet: Page, shown: Chart, questions: [Question]) {
  column_width = (sheet.room() + gutter) / 2
  text_width = column_width - gutter - indent
  for first in 0..questions.size by 2 {
    var parts = List<Html>(), row_height = 0
    for column, asked in questions[first..].first_items(2) {
      words = bold_font.paragraph(wording.question_text(shown, asked), text_width)
      x = column * column_width
      parts += [
        moved(x + 12, 22, pedigree.badge(first + column)),
        moved(x + indent, 12, words.picture),
        moved(x + indent, words.height + 38, blank("Answer", text_width)),
        moved(x + indent, words.height + 68, blank("Whose coats prove it?", text_width)),
      ]

      row_height = max(row_height, words.height + 76)
    }

    sheet.add(Block { picture: "{parts}", width: sheet.room(), height: row_height })
  }
}

// A label and a line to write on, with their baseline at the origin.
fn blank(label: Str, width: Int) -> Html {
  "{body_font.text(0, 0, label)}<path d='M{body_font.width_of(label) + 4} 2H{width}' stroke='{faint}' stroke-width='0.8'/>"
}
