// Marks a student's response to one question.
import ./cells { Register }
import ./chart { Chart }
import ./family { HareId }
import ./question { Answer }
import ./reasoning { Solution }
import ./settling { counted, is_settled_by, other_answers, without }
import ./spreadsheet { Response }

pub type Mark =
  | no_answer
  | wrong(written: Text)
  | no_such_hare(name: Text)
  | not_proved(others: List<Answer>)
  | padded
  | full

pub const full_points = 2

pub fn Mark.points(self) -> Int {
  match self {
    :no_answer | :wrong(_) => 0
    :no_such_hare(_) | :not_proved(_) | :padded => 1
    :full => full_points
  }
}

pub fn mark(chart: Chart, register: Register, solution: Solution, response: Response) -> Mark {
  if response.answer.is_empty() { return :no_answer }
  if not cells.gives_answer(response.answer, chart.gene, solution.answer) {
    return :wrong(response.answer)
  }

  named = register.hares_in(response.hares) catch e { return :no_such_hare(e.name) }
  mark_hares(chart, solution, named)
}

// Marks the hares that are named for a right answer.
fn mark_hares(chart: Chart, solution: Solution, named: [HareId]) -> Mark {
  coats = counted(chart, solution.question, named)
  others = other_answers(chart, solution, coats)
  if not others.is_empty() { return :not_proved(others) }
  outnumber_key = coats.size > counted(chart, solution.question, solution.clues).size
  if outnumber_key and can_spare_three(chart, solution, coats) { :padded } else { :full }
}

// Three coats that can each be spared may not be spared together. But three that are spared
// together can be spared in any smaller group, which rules most out early.
fn can_spare_three(chart: Chart, solution: Solution, coats: [HareId]) -> Bool {
  for third in coats {
    if not is_settled_by(chart, solution, without(coats, [third])) { continue }
    for second in coats {
      if second >= third { continue }
      if not is_settled_by(chart, solution, without(coats, [second, third])) { continue }
      for first in coats {
        if first >= second { continue }
        if is_settled_by(chart, solution, without(coats, [first, second, third])) { return true }
      }
    }
  }

  false
}
