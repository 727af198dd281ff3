import ./page { Page }
import ./samples { chart_of }

fn drawn(shown: Chart, asked: [HareId]) -> Text {
  var drawing = Page("Test", least_width(shown))
  drawing.add(draw(shown, drawing.room(), asked))
  drawing.svg()
}

test "each hare has its name and its coat, or a bush" {
  svg = drawn(chart_of("red, white", [(0, 2)], "red, ?, red and white, ?"), [3])
  for words in ["Aster", "Bramble", "Conker", "Daisy", "and white", "1"] {
    expect svg.count(">{words}</text>") == 1
  }

  expect svg.count(">hidden</text>") == 2 and svg.count(">?</text>") == 2
}

test "a long name for a coat widens the page" {
  name = "very ".repeat(40) + "pale"
  shown = chart_of("{name}#eeeeee > black", [(0, 2)], "{name}, black, black, black")
  expect least_width(shown) > 2 * small_font.width_of(name) > page.usual_width
  expect not drawn(shown, []).contains("viewBox=\"0 0 {page.usual_width} ")
}
