// The command line. The comments on Options and its fields are what --help prints.
import cli
import ./breeding { Generations, Percent }
import ./masks
import ./puzzle { QuestionCount, Recipe }

pub type Seed = Int where it >= 0, "can't be negative"

// Makes an inheritance puzzle about a family of hares, and saves its sheet and its key as SVG.
//
// In the masking rules, each version masks those after it, and commas separate chains, as in
// "black > cream, white > cream". If neither of a hare's versions masks the other, it has patches.
// To choose a version's letter and color, write it as in M=moonlit#c8d0ff.
pub data Options {
  masks: Text = "black > brown > cream",  // which versions mask which
  generations: Generations = 4,           // how many generations to breed, up to 100
  questions: QuestionCount = 6,           // how many questions to ask
  hide: Percent = 30,                     // how many of the coats to hide
  cover: Text?,                           // hide these hares' coats too, as in "Dock, Ned"
  seed: Seed?,                            // the puzzle's number, to make the same one again
  out: cli.File?,                         // where to save it, if not in this folder
  replace: Bool,                          // replace a saved puzzle that has the same --seed
  proofs: Bool,                           // print each question's proofs, and save nothing
  mark: cli.File?,                        // mark the class's answers in a CSV, and save nothing
}
  where seed is not none or not proofs, "--proofs needs the puzzle's --seed",
    seed is not none or mark is none, "--mark needs the puzzle's --seed",
    seed is not none or cover is none, "--cover needs the puzzle's --seed",
    not proofs or mark is none, "--proofs and --mark can't be given together"

pub Options is cli.Cli {
  masks as "--masks RULES",
  hide as "--hide PERCENT",
  cover as "--cover NAMES",
  out as "-o --out FOLDER",
  mark as "--mark FILE"
}

// Fails if the masking rules have a mistake.
pub fn Options.recipe(self) -> Recipe {
  Recipe {
    gene: masks.parse(@masks),
    generations: @generations,
    hidden: @hide,
    questions: @questions,
  }
}

pub fn Options.folder(self) -> Path {
  if @out is some(named) { named.path() } else { "." }
}
