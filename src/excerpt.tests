import ./question { Question }
import ./samples { chart_of }

test "an excerpt has only the relatives that the solution passes through" {
  shown = chart_of("black > white", [(0, 3)], "black, white, black, black, white")
  asked = Question { hare: 0, ask: :pair }
  solution = reasoning.solution_by(shown, asked, [:coat(0), :coat(4), :from_young(4, :doe)])
    else panic("it's settled")
  svg = draw(shown, layout.columns(shown.family), solution, 0).picture.text()
  names = shown.family.ids().map(id => shown.family.name(id))
  expect names.filter(name => svg.contains(">{name}<")).join(" ") == "Aster Bramble Elder"

  // Bramble's coat isn't needed, so his frame is empty.
  expect svg.count("scale(0.92)") == 2
}

expect closed_up([20, 0, 2, 4]) == Map.of_pairs([(0, 0), (2, 2), (4, 4), (20, 8)])
