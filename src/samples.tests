// Charts for tests, and a slow model that lists their histories.
import random
import ./breeding
import ./chart { Chart }
import ./family { Family, HareId, Sex }
import ./gene { Gene, Pair }
import ./masks
import ./naming
import ./question { Answer, Ask, Question }
import ./reasoning { Solution }

// Each litter is a parent and a number of young. Hare 0 is a doe, and the young of a litter are
// bucks and does by turns. `coats` is separated by commas, with ? for a hidden one.
pub fn chart_of(rules: Str, litters: [(HareId, Size)], coats: Str) -> Chart {
  parsed = masks.parse(rules)
  all_coats = parsed.pairs().map(pair => parsed.coat_of(pair))
  Chart {
    gene: parsed,
    family: family_of(litters),
    coats: coats.split(',').map(text => if text.trim() == "?" {
      none
    } else {
      some(
        all_coats.first_where(coat => naming.unmarked_coat_text(parsed, coat) == text.trim())
          else panic("typo")
      )
    }),
  }
}

pub fn family_of(litters: [(HareId, Size)]) -> Family {
  var hares = Family(:doe)
  for (parent, size) in litters {
    hares.add_litter(parent, List.filled_by(size, n => if n % 2 == 0 { Sex.buck } else { Sex.doe }))
  }

  hares
}

pub table Rules | text: Str {
  dominant      | "black > white"
  patches       | "red, white"
  series        | "black > brown > cream"
  blood_groups  | "black > cream, white > cream"
  one_on_top    | "black > red, black > white"
}

// Names that a teacher might use, which could be taken for each other or for lists.
pub const tricky_names: List<Text> = [
  "black",
  "tan",
  "white",
  "pale tan",
  "black and tan",
  "tan and black",
  "white-and-black",
  "black and tan and white",
]

// Each row has ways to write one name, which differ only in case, in accents on Latin and Greek
// letters, or in the dot of an i. The marks of other alphabets make a different name.
pub const spellings: List<List<Text>> = [
  ["kır", "kir", "KIR", "KİR", "ki\u{307}r", "kîr"],
  ["kor"],
  ["écru", "e\u{301}cru", "ÉCRU", "Ecru"],
  ["açık yeşil", "AÇIK YEŞİL", "acik yesil"],
  ["trắng", "TRANG"],
  ["weiß", "WEISS", "WEIẞ"],
  ["μαύρο", "ΜΑΥΡΟ", "ΜΑΎΡΟ", "μαῦρο"],
  ["λευκός", "ΛΕΥΚΟΣ", "λευκοσ"],
  ["rød", "RØD"],
  ["rod", "röd"],
  ["серый", "СЕРЫЙ", "серыи\u{306}"],
  ["серыи"],
  ["काला"],
  ["काली"],
  ["きん"],
  ["ぎん"],
  ["חוֹם"],
  ["חום"],
]

// These are small enough for the model.
pub const small_families: List<List<(HareId, Size)>> = [
  [(0, 4)],
  [(0, 2), (2, 2)],
  [(0, 1), (2, 1), (4, 1)],
  [(0, 2), (2, 1), (3, 1)],
]

// Tries every way of handing down copies, and keeps those that give the coats of `seen`. It's
// written from the spec, and uses none of the program's rules.
pub fn all_histories(shown: Chart, seen: [HareId]) -> List<List<Pair>> {
  var histories: List<List<Pair>> = [[]]
  every_version = List.filled_by(shown.gene.labels.size, n => n)
  for id, hare in shown.family.hares {
    var longer = List<List<Pair>>()
    for history in histories {
      var eggs = copy every_version, sperm = copy every_version, pairs = Set<Pair>()
      if hare.parents is some(parents) {
        eggs = [history[parents.mother].first, history[parents.mother].second]
        sperm = [history[parents.father].first, history[parents.father].second]
      }

      for a in eggs {
        for b in sperm { pairs.add(Pair { first: min(a, b), second: max(a, b) }) }
      }

      for pair in pairs {
        if seen.has(id) and shown.coats[id] is some(coat) {
          if naming.unmarked_coat_text(shown.gene, coat) != model_coat(shown.gene, pair) {
            continue
          }
        }

        longer.push(history + [pair])
      }
    }

    histories = longer
  }

  histories
}

pub fn model_coat(coat_gene: Gene, pair: Pair) -> Text {
  (first, second) = (coat_gene.labels[pair.first].name, coat_gene.labels[pair.second].name)
  if first == second or coat_gene.masking.has(pair) { first } else { "{first} and {second}" }
}

// The answers that the coats allow, with the asked hare's own and no other.
pub fn model_answers(shown: Chart, asked: Question, coats: [HareId]) -> Set<Answer> {
  Set.of(all_histories(shown, coats + [asked.hare]).map(history => {
    pair = history[asked.hare]
    match asked.ask {
      :pair => Answer.pair(pair)
      :coat => Answer.coat(shown.gene.coat_of(pair))
      :carries(version) => Answer.carries(pair.first == version or pair.second == version)
    }
  }))
}

// A small chart, and a question that needs a relative's coat, with a key that cites every coat. The
// reasoning may be of any length.
pub fn small_puzzle(seed: Int, rules: Rules) -> (Chart, Solution) {
  var rng = random.new(seed), asks: List<Ask> = [:pair, :coat]
  coat_gene = masks.parse(rules.text)
  asks += coat_gene.versions().map(version => Ask.carries(version))
  loop {
    hares = family_of(small_families[rng.below(small_families.size)])
    history = breeding.random_history(coat_gene, hares, edit rng)
    shown = breeding.hide_coats(coat_gene, hares, history, rng.below(40), edit rng)
    asked = Question { hare: rng.below(history.size), ask: asks[rng.below(asks.size)] }
    [answer] = model_answers(shown, asked, hares.ids()).into_list() else continue
    if model_answers(shown, asked, []).size == 1 { continue }
    clues = hares.ids().filter(id => shown.coats[id] is not none)
    return (shown, Solution { question: asked, answer, clues, steps: [] })
  }
}
