// The command: makes a puzzle, and saves it or helps to mark it. Each step words its own refusal.
import cli
import io
import system
import ./cells { Register }
import ./family { HareId }
import ./filing { Pages }
import ./findings
import ./key
import ./last_line
import ./options { Options, Seed }
import ./printout
import ./puzzle { Puzzle, Recipe }
import ./saving { IfTaken, InTheWay }
import ./sheet
import ./spreadsheet { BadRow, Student }

spec fn was_asked_to_replace() -> Bool {
  any cli.read<Options>(_, _, _, _, _) returned options {
    options.replace and options.seed is not none
  }
}

// No file is lost or changed unless the teacher gives both --seed and --replace.
claim before io.remove(_, _) { was_asked_to_replace() }

spec fn was_asked_to_save() -> Bool {
  any cli.read<Options>(_, _, _, _, _) returned options {
    not options.proofs and options.mark is none
  }
}

// Neither --proofs nor --mark creates, changes or removes anything.
claim before saving.save(_, _, _) { was_asked_to_save() }
claim never uses files except [files.read, saving.save]

claim never uses files except [
  files.read,
  io.make_folders,
  io.lock,
  io.sync,
  io.save_new,
  io.remove,
]

// A fresh seed is short enough to copy from a printed page.
const fresh_seeds = 1_000_000

table Trouble       | exit_code: u8 {
  too_few_questions | 1
  bad_input         | 2
  folder            | 3
}

// Why the run stopped, in words for the teacher.
data Refusal { trouble: Trouble, message: Text }

fn main() -> u8 {
  options = cli.read<Options>("hares") catch e { return cli.report(e) }
  run(options) catch e {
    return match e {
      Refusal(refusal) => report(refusal.trouble, refusal.message)
      io.Error(problem) => report(:folder, "{problem}")
    }
  }

  0
}

fn report(trouble: Trouble, message: Str) -> u8 {
  io.report(trouble.exit_code, "hares: {system.unquoted_line(message)}")
}

fn run(options: Options) {
  recipe = options.recipe() catch e {
    fail Refusal { trouble: :bad_input, message: "--masks: {e.message()}" }
  }

  // --cover, --proofs and --mark all need a seed.
  seed = options.seed else return save_fresh_puzzle(options, recipe)
  plain = breed(recipe, seed)
  covered = hares_to_cover(plain, options.cover)
  made = cover(plain, covered)
  if options.proofs {
    check_sheet(options.folder(), made, seed)
    print_lines(printout.proof_lines(made))
  } else if options.mark is some(file) {
    check_sheet(options.folder(), made, seed)
    print_lines(printout.mark_lines(made, read_class(file, made.solutions.size)))
  } else {
    save_seeded_puzzle(options, draw_pages(options, made, seed, covered))
  }
}

// The seed is drawn again if it turns out to be an earlier puzzle's.
fn save_fresh_puzzle(options: Options, recipe: Recipe) {
  loop {
    seed = Random.below(fresh_seeds)
    pages = draw_pages(options, breed(recipe, seed), seed, covered: [])
    saving.save(options.folder(), pages, :refuse) catch InTheWay(_) { continue }
    Console.print(pages.summary())
    return
  }
}

fn save_seeded_puzzle(options: Options, pages: Pages) {
  if_taken: IfTaken = if options.replace { :replace } else { :complete }
  saving.save(options.folder(), pages, if_taken) catch InTheWay(other) {
    fail Refusal {
      trouble: :folder,
      message: "{other.name} is already there, and isn't a page of this puzzle, so nothing was saved. Use another --seed or --out, or add --replace to replace the old puzzle",
    }
  }

  Console.print(pages.summary())
}

fn breed(recipe: Recipe, seed: Seed) -> Puzzle {
  Puzzle(recipe, seed) catch e {
    fail Refusal {
      trouble: :too_few_questions,
      message: "the families that were bred had at most {e.most.with_noun("question", "questions")} to ask, not {recipe.questions}. Try fewer --questions, more --generations or another --hide",
    }
  }
}

// Returns the hares that --cover newly hides, in the key's order.
fn hares_to_cover(plain: Puzzle, names: Str?) -> List<HareId> {
  written = names else return []
  named = Register(plain.chart.family).hares_in(written) catch e {
    fail Refusal { trouble: :bad_input, message: "--cover: no such hare: \"{e.name}\"" }
  }

  plain.chart.shown_among(named)
}

fn cover(plain: Puzzle, hares: [HareId]) -> Puzzle {
  plain.covering(hares) catch e {
    asked = plain.chart.family.name(plain.questions()[e.position].hare)
    fail Refusal {
      trouble: :bad_input,
      message: "--cover: the coats that are left don't settle question {e.position + 1}, about {asked}. Cover fewer hares. Without --cover, --proofs lists the relatives that settle it",
    }
  }
}

fn draw_pages(options: Options, made: Puzzle, seed: Seed, covered: [HareId]) -> Pages {
  covered_names = covered.map(id => made.chart.family.name(id))
  Pages {
    seed,
    sheet: sheet.svg(made.chart, made.questions(), seed),
    key: key.pages(made, seed, last_line.text(options, seed, covered_names)),
    solved: findings.svg(made.chart, made.questions(), seed),
  }
}

// A sheet that differs was probably made with an option that's missing now.
fn check_sheet(folder: Path, made: Puzzle, seed: Seed) {
  if saving.has_other_sheet(folder, seed, sheet.svg(made.chart, made.questions(), seed)) {
    fail Refusal {
      trouble: :folder,
      message: "{filing.sheet_name(seed)} isn't this puzzle's sheet. Give the options that made it, which are at the end of its key",
    }
  }
}

fn read_class(file: cli.File, questions: Size) -> List<Student> {
  spreadsheet.students(io.read(file.path()), questions) catch e {
    message: Text = match e {
      BadRow(bad) => "{file.text()}: {bad.message()}"
      io.Error(problem) => "{problem}"
    }

    fail Refusal { trouble: :bad_input, message }
  }
}

fn print_lines(lines: [Text]) {
  for line in lines { Console.print(line) }
}
