// Divides a column of sections among pages.

// Page n has the sections from cuts[n] up to cuts[n + 1]. So each section is on one page, in order.
// A page is only too tall if it has a single section.
spec fn is_split(heights: [Size], room: Int, cuts: [Size]) -> Bool {
  cuts.size > 0
    and cuts[0] == 0
    and cuts[cuts.size - 1] == heights.size
    and every at in 1..cuts.size { is_page(heights, room, cuts[at - 1], cuts[at]) }
}

spec fn is_page(heights: [Size], room: Int, from: Int, to: Int) -> Bool {
  0 <= from < to <= heights.size and (to == from + 1 or heights[from..to].sum() <= room)
}

// No page has room for the section that starts the next one.
spec fn is_tight(heights: [Size], room: Int, cuts: [Size]) -> Bool {
  every at in 1..cuts.size {
    if cuts[at - 1] <= cuts[at] < heights.size { heights[cuts[at - 1]..cuts[at] + 1].sum() > room }
  }
}

// Returns where each page starts, and then where the last one ends.
pub fn split(heights: [Size], room: Int) -> List<Size> {
  claim is_split(heights, room, result)

  // There's no way to use fewer pages.
  claim every other: List<Size> {
    if is_split(heights, room, other) { result.size <= other.size }
  } by {
    if is_split(heights, room, other) and other.size < result.size {
      stays_ahead(heights, room, result, other, other.size - 1)
    }
  }

  var cuts: List<Size> = [0], from: Size = 0
  while from < heights.size {
    from = page_end(heights, room, from)
    cuts.push(from)
  }

  cuts
}

fn page_end(heights: [Size], room: Int, from: Size) -> Size {
  require from < heights.size
  claim is_page(heights, room, from, result)
  claim if result < heights.size { heights[from..result + 1].sum() > room }

  var to: Size = from + 1
  while to < heights.size and heights[from..to + 1].sum() <= room { to += 1 }

  to
}

// After any number of pages, full ones have got at least as far as any others.
proof fn stays_ahead(heights: [Size], room: Int, full: [Size], other: [Size], pages: Int) {
  require is_split(heights, room, full), is_tight(heights, room, full)
  require is_split(heights, room, other), 0 <= pages < min(full.size, other.size)
  claim other[pages] <= full[pages]

  if pages > 0 { stays_ahead(heights, room, full, other, pages - 1) }
}
