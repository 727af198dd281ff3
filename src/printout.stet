// What's printed for the teacher to mark with.
import ./evidence
import ./gene { Gene, hyphenated }
import ./puzzle { Puzzle }
import ./question { Answer }
import ./wording { listed }

const most_proofs = 20

// Each question, its answer and its proofs.
pub fn proof_lines(made: Puzzle) -> List<Text> {
  shown = made.chart
  var lines = List<Text>()
  for at, solution in made.solutions {
    asked = wording.question_text(shown, solution.question)
    lines.push("{at + 1}. {asked} {answer_text(shown.gene, solution.answer)}")
    proofs = evidence.proofs(shown, solution, most_proofs)
    if proofs.size > most_proofs {
      lines.push("  More than {most_proofs} proofs. Use --mark.")
    } else {
      lines += proofs.map(coats => "  {listed(coats.map(id => shown.family.name(id)), "and")}")
    }
  }

  lines
}

// As on the solved page.
fn answer_text(coat_gene: Gene, answer: Answer) -> Text {
  match answer {
    :pair(pair) => coat_gene.pair_text(pair)
    :coat(coat) => hyphenated(coat_gene.coat_text(coat))
    :carries(true) => "yes"
    :carries(false) => "no"
  }
}
