// Reads the class's answers from a CSV file.
import csv
import unicode

// A student's two cells for one question.
pub data Response { answer: Text, hares: Text }
pub data Student { name: Text, responses: List<Response> }

pub type Flaw =
  | not_csv(csv.ErrorKind)
  | no_headings
  | no_name
  | cell_count(found: Size, needed: Int)

// `number` is the one that a spreadsheet shows, which counts empty rows.
pub data BadRow { number: Int, flaw: Flaw }

pub fn BadRow.message(self) -> Text {
  words: Text = match @flaw {
    :not_csv(kind) => "isn't CSV in UTF-8: {kind.message()}"
    :no_headings => "should have the headings, starting with \"Name\""
    :no_name => "has no name"
    :cell_count(found, needed) => "has {found.with_noun("cell", "cells")}, not {needed}: one for the name, and two for each question"
  }

  "row {@number} {words}"
}

// Fails at the first bad row.
pub fn students(file: [u8], questions: Size) -> List<Student> {
  var reader = csv.line_reader(','), found = List<Student>(), number = 0, has_headings = false
  reader.max_row_bytes = file.size + 1
  for line in file.split('\n') {
    if not reader.is_mid_row() { number += 1 }
    match reader.add_line(concat([line, "\n"])) {
      :row => {}
      :need_input => continue
      :invalid(kind) => fail BadRow { number, flaw: :not_csv(kind) }
    }

    cells = reader.row.map(cell => unicode.words(cell).join(" "))
    if cells.all(cell => cell.is_empty()) { continue }
    if flaw_in(cells, questions, not has_headings) is some(flaw) { fail BadRow { number, flaw } }
    if has_headings { found.push(student(cells)) }
    has_headings = true
  }

  if reader.end() is :invalid(kind) { fail BadRow { number, flaw: :not_csv(kind) } }
  if not has_headings { fail BadRow { number: 1, flaw: :no_headings } }
  found
}

fn flaw_in(cells: [Text], questions: Size, is_first: Bool) -> Flaw? {
  needed = 1 + 2 * questions
  if is_first and not unicode.equals_no_case(cells[0], "Name") { return :no_headings }
  if cells[0].is_empty() { return :no_name }
  if cells.size != needed { return :cell_count(cells.size, needed) }
  none
}

fn student(cells: [Text]) -> Student {
  responses = cells[1..].chunks(2).map(two => Response { answer: two[0], hares: two[1] })
  Student { name: cells[0], responses }
}
