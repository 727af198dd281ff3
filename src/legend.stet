// Draws each coat that the gene can give, with the pairs that give it.
import markup
import ./gene { Coat, Gene }
import ./naming
import ./page { Block, body_font, bold_font, moved }
import ./portrait
import ./wording

const picture_width = 52
const gap = 26
const row_height = 58

data Card { coat: Coat, name: Text, pairs: Text }

pub fn least_width(coat_gene: Gene) -> Int {
  cards(coat_gene).map(card => card.width()).max() else panic("a gene has versions")
}

pub fn draw(coat_gene: Gene, width: Int) -> Block {
  var parts = List<Html>(), x = 0, y = 0
  for card in cards(coat_gene) {
    if x > 0 and x + card.width() > width {
      x = 0
      y += row_height
    }

    parts += [
      moved(x + 24, y + 30, portrait.hare(coat_gene, card.coat)),
      bold_font.text(x + picture_width, y + 28, card.name),
      body_font.text(x + picture_width, y + 48, card.pairs),
    ]

    x += card.width() + gap
  }

  Block { picture: "{parts}", width, height: y + row_height }
}

fn cards(coat_gene: Gene) -> List<Card> {
  coat_gene.pairs_by_coat().map((coat, pairs) => Card {
    coat,
    name: naming.coat_text(coat_gene, coat),
    pairs: wording.pairs_text(coat_gene, pairs),
  })
}

fn Card.width(self) -> Int {
  picture_width + max(bold_font.width_of(@name), body_font.width_of(@pairs))
}
