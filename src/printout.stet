// What's printed for the teacher to mark with.
import printf
import ./cells { Register }
import ./direction
import ./evidence
import ./gene { Gene }
import ./marking { Mark, full_points }
import ./puzzle { Puzzle }
import ./question { Answer }
import ./spreadsheet { Student }
import ./wording { answer_for_terminal, listed }

const most_proofs = 20

// Each question, its answer and its proofs.
pub fn proof_lines(made: Puzzle) -> List<Text> {
  shown = made.chart
  var lines = List<Text>()
  for at, solution in made.solutions {
    asked = direction.without_marks(wording.question_text(shown, solution.question))
    lines.push("{at + 1}. {asked} {answer_for_terminal(shown.gene, solution.answer)}")
    proofs = evidence.proofs(shown, solution, most_proofs)
    if proofs.size > most_proofs {
      lines.push("  More than {most_proofs} proofs. Use --mark.")
    } else {
      lines += proofs.map(coats => "  {listed(coats.map(id => shown.family.name(id)), "and")}")
    }
  }

  lines
}

// Each student's score and slips, and then how the class did on each question.
pub fn mark_lines(made: Puzzle, students: [Student]) -> List<Text> {
  (shown, solutions) = (made.chart, made.solutions)
  register = Register(shown.family)
  class = students.map(
    student => List.filled_by(
      solutions.size,
      at => marking.mark(shown, register, solutions[at], student.responses[at]),
    )
  )

  var lines = List<Text>()
  for row, marks in class {
    score = marks.sum(mark => mark.points())
    lines.push("{students[row].name}: {score} of {full_points * marks.size}")
    for at, mark in marks {
      if remark(shown.gene, solutions[at].answer, mark) is some(words) {
        lines.push("  {at + 1}. {words}")
      }
    }
  }

  for at in 0..solutions.size {
    right = class.count(marks => marks[at].points() > 0)
    proved = class.count(marks => marks[at] is :full)
    lines.push("Question {at + 1}: {right} of {class.size} right, {proved} proved")
  }

  // A student's words mustn't be able to redraw the teacher's screen.
  lines.map(line => printf.replace_control_chars(line))
}

fn remark(coat_gene: Gene, answer: Answer, mark: Mark) -> Text? {
  match mark {
    :no_answer => "no answer"
    :wrong(written) => "wrong: \"{written}\", not {answer_for_terminal(coat_gene, answer)}"
    :no_such_hare(name) => "no such hare: \"{name}\""
    :not_proved(others) => "not proved: it could also be {listed(others.map(other => answer_for_terminal(coat_gene, other)), "or")}"
    :padded => "padded"
    :full => none
  }
}
