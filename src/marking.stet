// Marks a student's response to one question.
import ./cells { Register }
import ./chart { Chart }
import ./family { HareId }
import ./question { Answer }
import ./reasoning { Solution, is_sound }
import ./settling {
  are_other_answers, counted, is_settled_by, is_within, order_is_unique, other_answers, settles,
  without,
}
import ./spreadsheet { Response }

pub type Mark =
  | no_answer
  | wrong(written: Text)
  | no_such_hare(name: Text)
  | not_proved(others: List<Answer>)
  | padded
  | full

pub const full_points = 2

pub fn Mark.points(self) -> Int {
  match self {
    :no_answer | :wrong(_) => 0
    :no_such_hare(_) | :not_proved(_) | :padded => 1
    :full => full_points
  }
}

pub fn mark(chart: Chart, register: Register, solution: Solution, response: Response) -> Mark {
  written = cells.tidied(response.answer)
  if written.is_empty() { return :no_answer }
  if not cells.gives_answer(written, chart.gene, solution.answer) { return :wrong(written) }

  named = register.hares_in(response.hares) catch e { return :no_such_hare(e.name) }
  mark_hares(chart, solution, named)
}

// Marks the hares that are named for a right answer.
fn mark_hares(chart: Chart, solution: Solution, named: [HareId]) -> Mark {
  spec given = counted(chart, solution.question, named)
  claim (result is :padded | :full) == settles(chart, solution, given)
  claim result is :padded | :full
    or (result is :not_proved(listed) and are_other_answers(chart, solution, given, listed))
  claim (result is :padded)
    == (settles(chart, solution, given)
      and given.size > counted(chart, solution.question, solution.clues).size
      and has_three_to_spare(chart, solution, given))

  // Copying the key never loses a point. Each of a Puzzle's solutions is sound.
  claim if is_sound(chart, solution)
      and is_within(named, solution.clues)
      and is_within(solution.clues, named) {
    result is :full
  }

  coats = counted(chart, solution.question, named)
  others = other_answers(chart, solution, coats)
  if not others.is_empty() { return :not_proved(others) }
  keys_coats = counted(chart, solution.question, solution.clues)
  prove if is_within(coats, keys_coats) and is_within(keys_coats, coats) {
    coats == keys_coats
  } by {
    order_is_unique(coats, keys_coats)
  }

  if coats.size > keys_coats.size and can_spare_three(chart, solution, coats) {
    :padded
  } else {
    :full
  }
}

// Three coats that can each be spared may not be spared together. But three that are spared
// together can be spared in any smaller group, which rules most out early.
fn can_spare_three(chart: Chart, solution: Solution, coats: [HareId]) -> Bool {
  claim result == has_three_to_spare(chart, solution, coats)

  for at, third in coats {
    invariant every done in coats[..at] { not is_last_of_three(chart, solution, coats, done) }

    if not can_spare(chart, solution, coats, [third]) { continue }
    for within, second in coats {
      invariant every done in coats[..within] {
        not are_last_of_three(chart, solution, coats, done, third)
      }

      if second >= third or not can_spare(chart, solution, coats, [second, third]) { continue }
      for first in coats {
        if first < second and can_spare(chart, solution, coats, [first, second, third]) {
          return true
        }
      }
    }
  }

  false
}

fn can_spare(chart: Chart, solution: Solution, coats: [HareId], left_out: [HareId]) -> Bool {
  claim result == are_spare(chart, solution, coats, left_out)
  claim result or every more: List<HareId> {
    if is_within(left_out, more) { not are_spare(chart, solution, coats, more) }
  }

  is_settled_by(chart, solution, without(coats, left_out))
}

spec fn has_three_to_spare(chart: Chart, solution: Solution, coats: [HareId]) -> Bool {
  any third in coats { is_last_of_three(chart, solution, coats, third) }
}

spec fn is_last_of_three(chart: Chart, solution: Solution, coats: [HareId], third: HareId) -> Bool {
  any second in coats { are_last_of_three(chart, solution, coats, second, third) }
}

spec fn are_last_of_three(
  chart: Chart,
  solution: Solution,
  coats: [HareId],
  second: HareId,
  third: HareId,
) -> Bool {
  any first in coats {
    first < second < third and are_spare(chart, solution, coats, [first, second, third])
  }
}

spec fn are_spare(chart: Chart, solution: Solution, coats: [HareId], left_out: [HareId]) -> Bool {
  opaque
  settles(chart, solution, coats.filter(id => not left_out.has(id)))
}
