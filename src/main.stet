// The command: reads the options, makes a puzzle, and saves it or helps to mark it.
import cli
import io
import system
import ./cells { Register }
import ./family { HareId }
import ./filing { Pages }
import ./findings
import ./key
import ./last_line
import ./options { Options, Seed }
import ./printout
import ./puzzle { Puzzle }
import ./saving { IfTaken, InTheWay }
import ./sheet
import ./spreadsheet { BadRow }

spec fn was_asked_to_replace() -> Bool {
  any cli.read<Options>(_, _, _, _, _) returned options {
    options.replace and options.seed is not none
  }
}

// No file is lost or changed unless the teacher gives both --seed and --replace.
claim before io.remove(_, _) { was_asked_to_replace() }

spec fn was_asked_to_save() -> Bool {
  any cli.read<Options>(_, _, _, _, _) returned options {
    not options.proofs and options.mark is none
  }
}

// Neither --proofs nor --mark creates, changes or removes anything.
claim before saving.save(_, _, _) { was_asked_to_save() }
claim never uses files except [files.read, saving.save]

claim never uses files except [
  files.read,
  io.make_folders,
  io.lock,
  io.sync,
  io.save_new,
  io.remove,
]

// A fresh seed is short enough to copy from a printed page.
const fresh_seeds = 1_000_000

fn if_taken_for(options: Options) -> IfTaken {
  if options.seed is none { :refuse } else if options.replace { :replace } else { :complete }
}

// Returns the exit code. A sheet that differs was probably made with an option that's missing now.
fn help_to_mark(made: Puzzle, seed: Seed, folder: Path, answers: cli.File?) -> u8 {
  name = filing.sheet_name(seed)
  svg = sheet.svg(made.chart, made.questions(), seed)
  is_other = saving.has_other_sheet(folder, seed, svg) catch e { return report(3, "{e}") }
  if is_other {
    return report(
      3,
      "{name} isn't this puzzle's sheet. Give the options that made it, which are at the end of its key",
    )
  }

  lines = match answers {
    none => printout.proof_lines(made)
    some(file) => {
      students = spreadsheet.students(io.read(file.path()), made.solutions.size) catch e {
        return report(2, match e {
          BadRow(bad) => "{file.text()}: {bad.message()}"
          io.Error(problem) => "{problem}"
        })
      }

      printout.mark_lines(made, students)
    }
  }

  for line in lines { Console.print(line) }
  0
}

// Returns the hares that --cover newly hides, in the key's order.
fn hares_to_cover(options: Options, plain: Puzzle) -> List<HareId> {
  written = options.cover else return []
  plain.chart.shown_among(Register(plain.chart.family).hares_in(written))
}

fn report(exit_code: u8, message: Str) -> u8 {
  io.report(exit_code, "hares: {system.unquoted_line(message)}")
}

fn main() -> u8 {
  options = cli.read<Options>("hares") catch e { return cli.report(e) }
  recipe = options.recipe() catch e { return report(2, "--masks: {e.message()}") }
  folder = options.folder()

  // A fresh seed is drawn again if it turns out to be an earlier puzzle's.
  loop {
    seed: Seed = options.seed else Random.below(fresh_seeds)
    plain = Puzzle(recipe, seed) catch e {
      return report(
        1,
        "the families that were bred had at most {e.most.with_noun("question", "questions")} to ask, not {recipe.questions}. Try fewer --questions, more --generations or another --hide",
      )
    }

    covered = hares_to_cover(options, plain) catch e {
      return report(2, "--cover: no such hare: \"{e.name}\"")
    }

    made = plain.covering(covered) catch e {
      asked = plain.chart.family.name(plain.questions()[e.position].hare)
      return report(
        2,
        "--cover: the coats that are left don't settle question {e.position + 1}, about {asked}. Cover fewer hares. Without --cover, --proofs lists the relatives that settle it",
      )
    }

    if options.proofs or options.mark is not none {
      return help_to_mark(made, seed, folder, options.mark)
    }

    again = last_line.text(options, seed, covered.map(id => made.chart.family.name(id)))
    pages = Pages {
      seed,
      sheet: sheet.svg(made.chart, made.questions(), seed),
      key: key.pages(made, seed, again),
      solved: findings.svg(made.chart, made.questions(), seed),
    }

    saving.save(folder, pages, if_taken_for(options)) catch e {
      if e is InTheWay(_) and options.seed is none { continue }
      return report(3, match e {
        InTheWay(other) => "{other.name} is already there, and isn't a page of this puzzle, so nothing was saved. Use another --seed or --out, or add --replace to replace the old puzzle"
        io.Error(problem) => "{problem}"
      })
    }

    Console.print(pages.summary())
    return 0
  }
}
