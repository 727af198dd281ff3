# The Hares' Hidden Colors

Makes inheritance puzzles for a biology class. It breeds a family of imaginary hares, hides some of
their coats, and asks only questions whose answers can be proved from the rest.

    stet release -o out/hares
    out/hares --seed 1

That saves three SVG pages, which a browser can show and print:

| File | What it has |
|-|-|
| hares-1-sheet.svg | For the class: the masking rules, the family chart and the questions |
| hares-1-key.svg | Each answer, the relatives whose coats settle it, and the reasoning |
| hares-1-solved.svg | All that the coats imply about every hare, and what stays open |

Leave out `--seed` for a fresh puzzle. The key prints the options that make it again.

## Your own gene

    out/hares --masks "B=black > b=white" --generations 3 --questions 4
    out/hares --masks "black > cream, white > cream" --hide 40 --out week2
    out/hares --masks "moonlit#c8d0ff > dusk#554477"

Each version masks those after it, and commas separate chains. If neither of a hare's versions masks
the other, it has patches of both. `B=` chooses a version's letter, and `#c8d0ff` gives its color,
which common color names don't need. `--help` lists the options and their defaults.

The exit code is 1 if no family had enough questions to ask, 2 for a mistake in the options, and 3 if
a page couldn't be saved. A usual puzzle takes a moment. One with 300 generations, or with 52
versions, takes roughly 20 seconds.

## What's proved

A *history* gives each hare a pair of versions. It fits a chart if each young hare has one copy from
each parent, and each coat that's shown is the right one. For every puzzle that the program makes:

- The history that was bred fits the chart, so every young hare has exactly one copy from each parent.
- Every history that fits the chart gives the same answer to each question, however unlikely that
  history is. So no answer rests on a ratio in a litter.
- The coats that an answer cites aren't hidden, and they settle it with no help from any other. No
  step of the reasoning rules out a pair that those coats allow.
- The solved chart never rules out a pair that a hare has in a history that fits.
- There are as many questions as you asked for.

These are about the puzzle's data, before it's put into words and pictures.

**Checked on every run:** each pair that the solved chart leaves open is really possible. The program
builds a history for it, and stops before saving anything if that doesn't fit.

**Only tested:** reading `--masks`, finding a puzzle at all, the wording and the drawing, that the sheet
gives nothing away, that a seed repeats, and that a failed save never leaves a sheet beside the wrong
key. The solver is compared with a list of every history of some small families. test/student.py reads
saved pages as a student would, solves them by another method, and compares its results with the key.
