// The command: reads the options, makes a puzzle and saves it.
import cli
import io
import system
import ./breeding { Generations, Percent }
import ./key
import ./masks
import ./puzzle { Puzzle, QuestionCount, Recipe }
import ./sheet

type Seed = Int where it >= 0, "can't be negative"

// Makes an inheritance puzzle about a family of hares, and saves its sheet and its key as SVG.
//
// In the masking rules, each version masks those after it, and commas separate chains, as in
// "black > cream, white > cream". If neither of a hare's versions masks the other, it has patches.
// To choose a version's letter and color, write it as in M=moonlit#c8d0ff.
data Options {
  masks: Text = "black > brown > cream",  // which versions mask which
  generations: Generations = 4,           // how many generations to breed
  questions: QuestionCount = 6,           // how many questions to ask
  hide: Percent = 30,                     // how many of the coats to hide
  seed: Seed?,                            // the puzzle's number, to make the same one again
  out: cli.File?,                         // where to save it, if not in this folder
}

Options is cli.Cli {
  masks as "--masks RULES", hide as "--hide PERCENT", out as "-o --out FOLDER"
}

// A fresh seed is short enough to copy from a printed page.
const fresh_seeds = 1_000_000

// The seed may have been used before with other options. The old sheet goes first and the new one
// comes last, so that a failure never leaves a sheet beside the wrong key.
fn save(folder: Path, seed: Seed, sheet_svg: Str, key_svg: Str) {
  (sheet_name, key_name) = ("hares-{seed}-sheet.svg", "hares-{seed}-key.svg")
  io.make_folders(folder)
  io.remove("{folder}/{sheet_name}")
  io.save("{folder}/{key_name}", key_svg)
  io.save("{folder}/{sheet_name}", sheet_svg)
  Console.print("Saved {sheet_name} and {key_name}")
}

// Rules that were accepted have no quote in them.
fn Options.text(self, seed: Seed) -> Text {
  spaced = @masks.replace(">", " > ").replace(",", ", ")  // This lets a long line wrap.
  "--seed {seed} --masks '{spaced}' --generations {@generations} --questions {@questions} --hide {@hide}"
}

fn report(exit_code: u8, message: Str) -> u8 {
  io.report(exit_code, "hares: {system.unquoted_line(message)}")
}

fn main() -> u8 {
  options = cli.read<Options>("hares") catch e { return cli.report(e) }
  gene = masks.parse(options.masks) catch e { return report(2, "--masks: {e.message()}") }
  recipe = Recipe {
    gene,
    generations: options.generations,
    hidden: options.hide,
    questions: options.questions,
  }

  seed: Seed = options.seed else Random.below(fresh_seeds)
  made = Puzzle(recipe, seed) catch e {
    return report(
      1,
      "the families that were bred had at most {e.most.with_noun("question", "questions")} to ask, not {recipe.questions}. Try fewer --questions, more --generations or another --hide",
    )
  }

  folder: Path = if options.out is some(named) { named.path() } else { "." }
  sheet_svg = sheet.svg(made.chart, made.questions(), seed)
  save(folder, seed, sheet_svg, key.svg(made, seed, options.text(seed))) catch e {
    return report(3, "{e}")
  }

  0
}
