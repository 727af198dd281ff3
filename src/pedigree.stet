// Draws a family chart.
import markup
import ./chart { Chart }
import ./family { HareId, Litter }
import ./layout
import ./naming { hidden_coat_text }
import ./page { Block, Font, accent, faint, moved, small_font }
import ./portrait { radius }

const name_font = Font { size: 14, is_bold: true }
const note_font = Font { size: 18, is_bold: true, color: accent }

// Neighbors stand further apart if the page has room.
const closest_neighbors = 76
const furthest_neighbors = 112

pub data Point { x: Int, y: Int }

// Returns the least width that the chart can be drawn in.
pub fn least_width(shown: Chart) -> Int {
  least_column_width(shown) * column_count(layout.columns(shown.family))
}

// `asked` lists the hares to mark with a question's number. `notes` is empty, or has a short note
// to go below each hare.
pub fn draw(shown: Chart, width: Int, asked: [HareId], notes: [Text] = []) -> Block {
  columns = layout.columns(shown.family)
  roomy = min(furthest_neighbors / layout.slot, width / column_count(columns))
  column_width = max(least_column_width(shown), roomy)
  left = (width - column_width * (column_count(columns) - layout.slot)) / 2
  caption_rows =
    shown.family.ids().map(id => caption(shown, id).size).max() else panic("a family has a founder")
  below_caption = radius + 22 + caption_rows * small_font.line_height()
  below_center = below_caption + if notes.is_empty() { 0 } else { note_font.line_height() }
  row_height = below_center + radius + 34

  var centers = Map<HareId, Point>()
  for id, hare in shown.family.hares {
    centers[id] = Point {
      x: left + columns[id] * column_width,
      y: radius + 10 + hare.generation * row_height,
    }
  }

  var parts: List<Html> = [family_lines(shown.family.litters(), centers, radius + 22)]
  for id, center in centers {
    parts.push(moved(center.x, center.y, labeled_hare(shown, id, asked.find(id))))
    if notes.get(id) is some(note) {
      parts.push(note_font.text(center.x, center.y + below_caption + 14, note, :middle))
    }
  }

  Block { picture: "{parts}", width, height: centers[centers.size - 1].y + below_center }
}

// Joins each couple, and hangs their young from a bar that's `stem` above the young's centers.
pub fn family_lines(litters: [Litter], centers: Map<HareId, Point>, stem: Int) -> Html {
  var paths = List<Html>()
  for litter in litters {
    (mother, father) = (centers[litter.parents.mother], centers[litter.parents.father])
    young = litter.young.map(id => centers[id])
    bar = young[0].y - stem
    middle = (mother.x + father.x) / 2
    var path = "M{mother.x} {mother.y}H{father.x}M{middle} {mother.y}V{bar}"
    path += "M{min(young[0].x, middle)} {bar}H{max(young[young.size - 1].x, middle)}"
    for each in young { path += "M{each.x} {bar}V{each.y}" }
    paths.push("<path d='{path}'/>\n")
  }

  "<g fill='none' stroke='{faint}' stroke-width='1.5' stroke-linecap='square'>{paths}</g>"
}

// A question's number in a disk, centered on the origin. `position` counts from 0.
pub fn badge(position: Size) -> Html {
  number = "{position + 1}"
  font = Font { size: if number.size < 3 { 15 } else { 10 }, is_bold: true, color: "#ffffff" }
  "<circle r='12' fill='{accent}'/>{font.text(0, font.size / 3, number, :middle)}"
}

fn labeled_hare(shown: Chart, id: HareId, question: Size?) -> Html {
  var parts: List<Html> = [
    portrait.framed(shown.gene, shown.family.hares[id].sex, shown.coats[id]),
    name_font.text(0, radius + 17, shown.family.name(id), :middle),
  ]

  for at, row in caption(shown, id) {
    parts.push(small_font.text(0, radius + 33 + at * small_font.line_height(), row, :middle))
  }

  if question is some(position) { parts.push(moved(radius - 4, 4 - radius, badge(position))) }
  "{parts}"
}

// The coat is written out too, so that the chart survives a black-and-white copier.
fn caption(shown: Chart, id: HareId) -> List<Text> {
  coat = shown.coats[id] else return [hidden_coat_text]
  match coat {
    :plain(version) => [naming.version_text(shown.gene, version)]
    :patched(pair) => [
      naming.version_text(shown.gene, pair.first),
      "and {naming.version_text(shown.gene, pair.second)}",
    ]
  }
}

// This includes half a slot at each side.
fn column_count(columns: [Int]) -> Int {
  (columns.max() else panic("a family has a founder")) + layout.slot
}

fn least_column_width(shown: Chart) -> Int {
  var widest = closest_neighbors
  for id in shown.family.ids() {
    widest = max(widest, name_font.width_of(shown.family.name(id)) + 8)
    for row in caption(shown, id) { widest = max(widest, small_font.width_of(row) + 8) }
  }

  widest.ceil_div(layout.slot)
}
