// The command: reads the options, makes a puzzle, and saves it or helps to mark it.
import cli
import io
import system
import ./breeding { Generations, Percent }
import ./cells { Register }
import ./family { HareId }
import ./filing { Pages }
import ./findings
import ./key
import ./masks
import ./printout
import ./puzzle { Puzzle, QuestionCount, Recipe }
import ./sheet
import ./spreadsheet { BadRow }

type Seed = Int where it >= 0, "can't be negative"

// Makes an inheritance puzzle about a family of hares, and saves its sheet and its key as SVG.
//
// In the masking rules, each version masks those after it, and commas separate chains, as in
// "black > cream, white > cream". If neither of a hare's versions masks the other, it has patches.
// To choose a version's letter and color, write it as in M=moonlit#c8d0ff.
data Options {
  masks: Text = "black > brown > cream",  // which versions mask which
  generations: Generations = 4,           // how many generations to breed, up to 100
  questions: QuestionCount = 6,           // how many questions to ask
  hide: Percent = 30,                     // how many of the coats to hide
  cover: Text?,                           // hide these hares' coats too, as in "Dock, Ned"
  seed: Seed?,                            // the puzzle's number, to make the same one again
  out: cli.File?,                         // where to save it, if not in this folder
  replace: Bool,                          // replace a saved puzzle that has the same --seed
  proofs: Bool,                           // print each question's proofs, and save nothing
  mark: cli.File?,                        // mark the class's answers in a CSV, and save nothing
}
  where seed is not none or not proofs, "--proofs needs the puzzle's --seed",
    seed is not none or mark is none, "--mark needs the puzzle's --seed",
    seed is not none or cover is none, "--cover needs the puzzle's --seed",
    not proofs or mark is none, "--proofs and --mark can't be given together"

Options is cli.Cli {
  masks as "--masks RULES",
  hide as "--hide PERCENT",
  cover as "--cover NAMES",
  out as "-o --out FOLDER",
  mark as "--mark FILE"
}

spec fn was_asked_to_replace() -> Bool {
  any cli.read<Options>(_, _, _, _, _) returned options {
    options.replace and options.seed is not none
  }
}

// No file is lost or changed unless the teacher gives both --seed and --replace.
claim before io.remove(_, _) { was_asked_to_replace() }

spec fn was_asked_to_save() -> Bool {
  any cli.read<Options>(_, _, _, _, _) returned options {
    not options.proofs and options.mark is none
  }
}

// Neither --proofs nor --mark creates, changes or removes anything.
claim before save(_, _, _) { was_asked_to_save() }
claim never uses files except [files.read, save]

claim never uses files except [
  files.read,
  io.make_folders,
  io.lock,
  io.sync,
  io.save_new,
  io.remove,
]

// A fresh seed is short enough to copy from a printed page.
const fresh_seeds = 1_000_000

// What a run does if the folder already has pages with its number.
type IfTaken = draw_again | keep | replace

// The folder has a page with this run's number, which isn't one that this run would save.
data OtherPage { name: Text }

fn Options.if_taken(self) -> IfTaken {
  if @seed is none { :draw_again } else if @replace { :replace } else { :keep }
}

// Returns false, and saves nothing, if the seed has to be drawn again.
//
// All of the old pages go before any new one comes, so that a failure never mixes two puzzles. The
// sheet goes first and comes last, so that a failure never takes its key from it.
fn save(folder: Path, pages: Pages, if_taken: IfTaken) -> Bool {
  io.make_folders(folder)
  _lock = io.lock("{folder}/")  // Runs take turns, or their pages could be mixed.
  io.sync(folder)               // This run may build on what an interrupted one left.
  files = pages.files()
  surplus = io.list_names(folder).filter(name => pages.is_surplus(name))
  found = surplus + files.keys().filter(name => io.exists("{folder}/{name}"))
  for name in reverse found {
    match if_taken {
      :draw_again => return false
      :keep => {
        is_same = files.get(name) is some(svg) and has_contents("{folder}/{name}", svg)
        if not is_same { fail OtherPage { name } }
      }
      :replace => io.remove("{folder}/{name}")
    }
  }

  for name, svg in files {
    if not io.exists("{folder}/{name}") { io.save_new("{folder}/{name}", svg) }
  }

  Console.print(pages.summary())
  true
}

fn has_contents(path: Path, svg: Str) -> Bool {
  found = io.stat(path) else return false  // It's a link that leads nowhere.
  found.kind is :file and found.size == svg.size and io.read(path) == svg.bytes
}

// Returns the exit code. A sheet that differs was probably made with an option that's missing now.
fn help_to_mark(made: Puzzle, seed: Seed, folder: Path, answers: cli.File?) -> u8 {
  name = filing.sheet_name(seed)
  path: Path = "{folder}/{name}"
  svg = sheet.svg(made.chart, made.questions(), seed)
  is_other = (io.exists(path) and not has_contents(path, svg)) catch e { return report(3, "{e}") }
  if is_other {
    return report(
      3,
      "{name} isn't this puzzle's sheet. Give the options that made it, which are at the end of its key",
    )
  }

  lines = match answers {
    none => printout.proof_lines(made)
    some(file) => {
      students = spreadsheet.students(io.read(file.path()), made.solutions.size) catch e {
        return report(2, match e {
          BadRow(bad) => "{file.text()}: {bad.message()}"
          io.Error(problem) => "{problem}"
        })
      }

      printout.mark_lines(made, students)
    }
  }

  for line in lines { Console.print(line) }
  0
}

// Returns the hares that --cover newly hides, in the key's order.
fn Options.hares_to_cover(self, plain: Puzzle) -> List<HareId> {
  written = @cover else return []
  plain.chart.shown_among(Register(plain.chart.family).hares_in(written))
}

// Rules that were accepted have no quote in them. They may start with a hyphen, which is only taken
// after an equals sign.
fn Options.text(self, seed: Seed, covered: [Text]) -> Text {
  rules = masks.for_a_page(@masks)
  ending: Text = if covered.is_empty() { "" } else { " --cover='{covered.join(", ")}'" }
  "--seed {seed} --masks='{rules}' --generations {@generations} --questions {@questions} --hide {@hide}{ending}"
}

fn report(exit_code: u8, message: Str) -> u8 {
  io.report(exit_code, "hares: {system.unquoted_line(message)}")
}

fn main() -> u8 {
  options = cli.read<Options>("hares") catch e { return cli.report(e) }
  gene = masks.parse(options.masks) catch e { return report(2, "--masks: {e.message()}") }
  recipe = Recipe {
    gene,
    generations: options.generations,
    hidden: options.hide,
    questions: options.questions,
  }

  folder: Path = if options.out is some(named) { named.path() } else { "." }

  // A fresh seed is drawn again if it turns out to be an earlier puzzle's.
  loop {
    seed: Seed = options.seed else Random.below(fresh_seeds)
    plain = Puzzle(recipe, seed) catch e {
      return report(
        1,
        "the families that were bred had at most {e.most.with_noun("question", "questions")} to ask, not {recipe.questions}. Try fewer --questions, more --generations or another --hide",
      )
    }

    covered = options.hares_to_cover(plain) catch e {
      return report(2, "--cover: no such hare: \"{e.name}\"")
    }

    made = plain.covering(covered) catch e {
      asked = plain.chart.family.name(plain.questions()[e.position].hare)
      return report(
        2,
        "--cover: the coats that are left don't settle question {e.position + 1}, about {asked}. Cover fewer hares. Without --cover, --proofs lists the relatives that settle it",
      )
    }

    if options.proofs or options.mark is not none {
      return help_to_mark(made, seed, folder, options.mark)
    }

    pages = Pages {
      seed,
      sheet: sheet.svg(made.chart, made.questions(), seed),
      key: key.pages(made, seed, options.text(seed, covered.map(id => made.chart.family.name(id)))),
      solved: findings.svg(made.chart, made.questions(), seed),
    }

    is_saved = save(folder, pages, options.if_taken()) catch e {
      return report(3, match e {
        OtherPage(other) => "{other.name} is already there, and isn't a page of this puzzle, so nothing was saved. Use another --seed or --out, or add --replace to replace the old puzzle"
        io.Error(problem) => "{problem}"
      })
    }

    if is_saved { return 0 }
  }
}
