// An SVG page that's filled from the top down, and is as long as it needs to be.
import markup
import unicode
import unicode/wrapping
import ./direction

pub const ink = "#33302b"
pub const faint = "#6d675d"
pub const accent = "#b5341f"
pub const margin = 30

pub const usual_width = 1000

// These are in millimeters, and fit inside the margins of both A4 and US Letter.
const paper_width = 190.0
const paper_height = 255.0

// Below this many millimeters to a unit, the print would be too small to read.
const smallest_scale = 0.14
const tallest = (paper_height / smallest_scale).floor().to_int() else panic("it's a small number")

pub data Font { size: Int, is_bold: Bool = false, color: Text = ink }

pub const body_font = Font { size: 16 }
pub const bold_font = Font { size: 16, is_bold: true }
pub const small_font = Font { size: 13, color: faint }

// A picture whose own origin is its top left corner, and the room that it takes on a page.
pub data Block { picture: Html, width: Int, height: Size }

// `top` is where the next thing goes.
pub data Page { title: Text, width: Int, top: Int, parts: List<Html> }

// Starts a page that has room between its margins for something `widest` across.
pub fn Page.new(title: Str, widest: Int) -> Page {
  heading = Font { size: 32, is_bold: true }.text(margin, margin + 28, title)
  Page { title, width: max(usual_width, widest + 2 * margin), top: margin + 44, parts: [heading] }
}

pub fn Page.room(self) -> Int { @width - 2 * margin }

// Returns how much more can be added before the page is too tall for the paper.
pub fn Page.height_left(self) -> Int { tallest - margin - @top }

pub fn Page.add(edit self, block: Block) {
  @parts.push(moved(margin, @top, block.picture))
  @top += block.height
}

pub fn Page.add_paragraph(edit self, words: Str, font: Font = body_font) {
  @add(@paragraph(words, font))
}

// It's as wide as the page allows, with some space below it.
pub fn Page.paragraph(self, words: Str, font: Font = body_font) -> Block {
  var block = font.paragraph(words, @room())
  block.height += 6
  block
}

pub fn Page.add_heading(edit self, words: Str) {
  title = Font { size: 20, is_bold: true }.text(0, 30, words)
  picture: Html = "{title}<path d='M0 38H{@room()}' stroke='#cfc8b8'/>"
  @add(Block { picture, width: @room(), height: 48 })
}

pub fn Page.svg(self) -> Text {
  height = @top + margin
  scale = print_scale(@width, height)
  file: Html = """
    <svg xmlns="http://www.w3.org/2000/svg" viewBox="0 0 {@width} {height}"
      width="{(F64(@width) * scale).to_fixed(1)}mm" height="{(F64(height) * scale).to_fixed(1)}mm"
      font-family="Helvetica, Arial, Liberation Sans, sans-serif">
    <title>{@title}</title>
    <rect width="{@width}" height="{height}" fill="#ffffff"/>
    {@parts}</svg>

    """
  file.xml()
}

// Returns millimeters to a unit. A page shrinks to fit the paper, for as long as it stays legible.
fn print_scale(width: Int, height: Int) -> F64 {
  max(smallest_scale, min(paper_width / F64(width), paper_height / F64(height)))
}

pub fn moved(x: Int, y: Int, picture: Html) -> Html {
  "<g transform='translate({x} {y})'>{picture}</g>\n"
}

pub type Anchor = start | middle | end

pub fn Font.text(self, x: Int, baseline: Int, words: Str, anchor: Anchor = :start) -> Html {
  weight = if @is_bold { "bold" } else { "normal" }
  "<text x='{x}' y='{baseline}' font-size='{@size}' font-weight='{weight}' fill='{@color}' text-anchor='{anchor.name}'>{words}</text>\n"
}

pub fn Font.line_height(self) -> Int { @size * 4 / 3 }

// Wraps the words to the width.
pub fn Font.paragraph(self, words: Str, width: Int) -> Block {
  wrapped = wrapping.at_spaces(words, F64(width), part => F64(@width_of(part)))
  var rows = List<Html>()
  for at, row in direction.isolated_in_each(wrapped) {
    rows.push(@text(0, @size + at * @line_height(), row))
  }

  Block { picture: "{rows}", width, height: rows.size * @line_height() }
}

// Returns the least width that the text can be wrapped to, which is that of its widest word.
pub fn Font.least_width(self, words: Str) -> Int {
  var widest = 0
  for word in words.words() { widest = max(widest, @width_of(word)) }
  widest
}

// An SVG file can't measure its text, so this estimates Helvetica's widths, on the generous side.
pub fn Font.width_of(self, words: Str) -> Int {
  percent = words.char_list().sum(c => match c {
    ' ' | 'i' | 'j' | 'l' | 'f' | 't' | 'I' | '.' | ',' | ':' => 28
    'r' | '-' | '(' | ')' => 34
    'm' | 'w' | 'M' | 'W' => 88
    'A'..='Z' => 74
    '!'..='~' => 56
    else => 66 * unicode.char_width(c)
  })

  (percent * @size * if @is_bold { 110 } else { 100 }).ceil_div(100 * 100)
}
