// Draws the part of the family that a solution uses. Only the coats that it needs are filled in.
import markup
import ./chart { Chart }
import ./family { Couple, Family, HareId, Litter }
import ./layout
import ./page { Block, Font, moved }
import ./pedigree { Point }
import ./portrait
import ./reasoning { Solution }

const name_font = Font { size: 12 }
const radius = 18
const row_height = 70

// `columns` is the whole family's layout, and `position` is the question's, counting from 0.
pub fn draw(shown: Chart, columns: [Int], solution: Solution, position: Size) -> Block {
  hares = shown.family
  litters = litters_used(hares, solution)
  members = Set.of(litters.flat_map(litter => litter.members())).into_list().sorted()
  top = hares.hares[members[0]].generation
  widest = members.map(id => name_font.width_of(hares.name(id))).max()
    else panic("a solution uses a litter")
  column_width = max(widest + 8, 3 * radius).ceil_div(layout.slot)
  closer = closed_up(members.map(id => columns[id]))
  rightmost = closer.values().max() else panic("a solution uses a litter")

  var centers = Map<HareId, Point>(), parts = List<Html>()
  for id in members {
    center = Point {
      x: (closer[columns[id]] + layout.slot / 2) * column_width,
      y: radius + 8 + (hares.hares[id].generation - top) * row_height,
    }

    centers[id] = center
    parts.push(moved(center.x, center.y, small_hare(shown, id, solution, position)))
  }

  Block {
    picture: "{pedigree.family_lines(litters, centers, radius + 12)}{parts}",
    width: (rightmost + layout.slot) * column_width,
    height: centers[members[members.size - 1]].y + radius + 18,
  }
}

// Each litter has just the young that a step passes through.
fn litters_used(hares: Family, solution: Solution) -> List<Litter> {
  var by_parents = Map<Couple, List<HareId>>()
  for young in solution.steps.flat_map(step => step.move.young()) {
    parents = hares.hares[young].parents else panic("a young hare has parents")
    by_parents.get_or_insert(parents, []).push_unique(young)
  }

  by_parents.map((parents, young) => Litter { parents, young: young.sorted() })
}

// Maps each column to a new one, in the same order, so that no gap is wider than a slot.
fn closed_up(columns: [Int]) -> Map<Int, Int> {
  in_order = columns.sorted()
  var closer = Map.of_pairs([(in_order[0], 0)])
  for at in 1..in_order.size {
    gap = min(in_order[at] - in_order[at - 1], layout.slot)
    closer[in_order[at]] = closer[in_order[at - 1]] + gap
  }

  closer
}

fn small_hare(shown: Chart, id: HareId, solution: Solution, position: Size) -> Html {
  sex = shown.family.hares[id].sex
  picture: Html = if solution.clues.has(id) {
    portrait.framed(shown.gene, sex, shown.coats[id])
  } else {
    portrait.frame(sex, "#ffffff")
  }

  mark: Html = if id == solution.question.hare { pedigree.badge(position) } else { "" }
  name = name_font.text(0, radius + 13, shown.family.name(id), :middle)
  "<g transform='scale(0.6)'>{picture}</g><g transform='translate(17 -15) scale(0.75)'>{mark}</g>{name}"
}
