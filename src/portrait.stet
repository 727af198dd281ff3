// Draws one hare, centered on the origin. As on any pedigree, a doe has a round frame and a buck a
// square one.
import markup
import ./family { Sex }
import ./gene { Coat, Gene }
import ./page { Font, ink }

pub const radius = 30
const meadow = "#eef4e2"

// A hidden coat is none, and is drawn as a hare behind a bush.
pub fn framed(coat_gene: Gene, sex: Sex, coat: Coat?) -> Html {
  inside = if coat is some(shown) { hare(coat_gene, shown) } else { bush() }
  "{frame(sex, meadow)}<g transform='translate(0 1) scale(0.92)'>{inside}</g>"
}

pub fn frame(sex: Sex, fill: Str) -> Html {
  match sex {
    :doe => "<circle r='{radius}' fill='{fill}' stroke='{ink}' stroke-width='1.5'/>"
    :buck => "<rect x='{-radius}' y='{-radius}' width='{2 * radius}' height='{2 * radius}' rx='2' fill='{fill}' stroke='{ink}' stroke-width='1.5'/>"
  }
}

pub fn hare(coat_gene: Gene, coat: Coat) -> Html {
  (fur, patches) = fur_colors(coat_gene, coat)
  spots: Html = if coat is :plain(_) {
    ""
  } else {
    """
      <g fill="{patches}"><ellipse cx="-8" cy="11" rx="7.5" ry="6.5"/><circle cx="5" cy="9" r="3.6"/>
      <circle cx="11" cy="-4" r="4.8"/><ellipse cx="0" cy="-16" rx="3.2" ry="10.5" transform="rotate(-24 0 -16)"/></g>
      """
  }

  // The first copy, which has a stroke, leaves an outline around the second.
  """
    <circle cx="-19" cy="13" r="4" fill="#ffffff" stroke="{ink}"/>
    <g fill="{fur}" stroke="{ink}" stroke-width="2">{silhouette}</g><g fill="{fur}">{silhouette}</g>{spots}
    <path d="M7 -11L7.2 -22M2 -11L-2.5 -21" stroke="#e7a9a4" stroke-width="1.8" stroke-linecap="round"/>
    <circle cx="12" cy="-4" r="1.7" fill="#1a1a1a" stroke="#ffffff" stroke-width="0.9"/>
    <circle cx="19.3" cy="0.4" r="1.3" fill="#d98a86"/>
    """
}

// Returns the color of the fur and that of its patches, which are the same in a plain coat.
fn fur_colors(coat_gene: Gene, coat: Coat) -> (Text, Text) {
  match coat {
    :plain(version) => (coat_gene.labels[version].color, coat_gene.labels[version].color)
    :patched(pair) => (coat_gene.labels[pair.first].color, coat_gene.labels[pair.second].color)
  }
}

const silhouette: Html = """
  <ellipse cx="7" cy="-17" rx="3.2" ry="10.5"/><ellipse cx="0" cy="-16" rx="3.2" ry="10.5" transform="rotate(-24 0 -16)"/>
  <ellipse cx="10.5" cy="-2.5" rx="9.5" ry="6.8" transform="rotate(18 10.5 -2.5)"/>
  <ellipse cx="-4" cy="10" rx="14.5" ry="10.5" transform="rotate(-24 -4 10)"/>
  <rect x="4.5" y="3" width="5" height="18" rx="2.5"/><rect x="4.5" y="18" width="9" height="3.6" rx="1.8"/>
  <rect x="-13" y="17.6" width="15" height="4" rx="2"/>
  """

// The ears are only outlined, so that they can't be taken for a color.
fn bush() -> Html {
  mark = Font { size: 21, is_bold: true, color: "#ffffff" }.text(0, 16, "?", :middle)
  """
    <g fill="none" stroke="{ink}" stroke-dasharray="2 1.6">
    <ellipse cx="-5" cy="-15" rx="3.4" ry="11" transform="rotate(-12 -5 -15)"/>
    <ellipse cx="5" cy="-15" rx="3.4" ry="11" transform="rotate(12 5 -15)"/></g>
    <path d="M-14 22a8 8 0 0 1 -7 -13a8 8 0 0 1 8 -11a8 8 0 0 1 13 -4a8 8 0 0 1 13 4a8 8 0 0 1 8 11a8 8 0 0 1 -7 13z"
      fill="#5d9150" stroke="#3c6633"/>{mark}
    """
}
