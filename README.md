# The Hares' Hidden Colors

This program makes inheritance puzzles for a biology class, and marks the class's answers. It breeds a
family of imaginary hares and hides some of their coats. Each hare has two copies of a coat gene, one
from each parent, and students work out from the coats that they can see which versions a hare has. A
question is only asked if its answer can be proved from the chart.

## Making a puzzle

Build the program once with `stet release -o out/hares`, which takes a few minutes. In the examples
below, you type what follows the `$`, and the other lines are what the program prints.

    $ out/hares --seed 1
    For the class: hares-1-sheet.svg
    For you: hares-1-key.svg and hares-1-solved.svg

That saves three pages, which a browser can show and print.

- The **sheet** is for the class. It has the masking rules, the family chart and six questions.
- The **key** gives each answer, the relatives whose coats settle it, and the reasoning. Its last line
  has the options that make the same puzzle again.
- The **solved page** shows all that the coats imply about every hare, and what stays open.

The seed is the puzzle's number. Choose another for another puzzle, or leave out `--seed` to get a fresh
one. The sheet shows the seed, so a student who has this program could make the key.

You can also choose the size of the family, the number of questions, the percentage of coats that are
hidden and the folder for the pages. `--help` lists the options and their defaults.

    $ out/hares --seed 2 --generations 3 --questions 4 --hide 40 --out week2
    For the class: hares-2-sheet.svg
    For you: hares-2-key.svg and hares-2-solved.svg

## Marking a class

For each question, a student writes an answer and names the hares whose coats prove it. Put those in a
spreadsheet, and save it as CSV in UTF-8. It needs a row of headings that starts with "Name", and then a
row for each student, with two cells for each question. Here is class.csv for puzzle 1:

    $ cat class.csv
    Name,1,Coats,2,Coats,3,Coats,4,Coats,5,Coats,6,Coats
    Ada,bc,Elder,black,Queenie and Sorrel,no,Pip,Bc,"Bramble, Dock, Elder",yes,Ned Pip,Bb,Elder Jack Queenie Sorrel
    Ben,bb,Elder,black,Sorrel,no,Pip,Bc,Bramble Conker Elder,yes,Myrtle Pip,,

Give `--mark` the spreadsheet, along with the seed and any other options that made the puzzle.

    $ out/hares --seed 1 --mark class.csv
    Ada: 12 of 12
    Ben: 7 of 12
      1. wrong: "bb", not bc
      2. not proved: it could also be brown or cream
      6. no answer
    Question 1: 1 of 2 right, 1 proved
    Question 2: 2 of 2 right, 1 proved
    Question 3: 2 of 2 right, 2 proved
    Question 4: 2 of 2 right, 2 proved
    Question 5: 2 of 2 right, 2 proved
    Question 6: 1 of 2 right, 1 proved

It prints each student's score, and then how many were right and how many got both points on each
question. A question is worth two points, unless a line below applies. Then the first such line is
printed.

| Line | When | Points |
|-|-|-|
| `no answer` | The answer is empty. | 0 |
| `wrong: "bb", not bc` | It's anything but the right one. | 0 |
| `no such hare: "Eldr"` | A name isn't on the chart. | 1 |
| `not proved: it could also be BB or Bb` | The coats don't settle it. | 1 |
| `padded` | They outnumber the key's, and three can be left out together. | 1 |

Some coats *settle* a question if, with all others hidden, they leave just one possible answer, however
long the reasoning. A *proof* is a set of shown coats that settles the question with none to spare. The
asked hare's own coat is always given, and is never listed or counted.

To mark by hand, use `--proofs` in place of `--mark`. It prints each question, its answer and every
proof, shortest first, unless the question has more than 20.

    $ out/hares --seed 1 --proofs
    1. Which pair of versions does Larch have? bc
      Elder
    2. What is Kestrel's hidden coat? black
      Queenie and Sorrel
    3. Does Myrtle have a copy of brown (b)? no
      Pip
    4. Which pair of versions does Aster have? Bc
      Bramble, Conker and Elder
      Bramble, Dock and Elder
    5. Does Otto have a copy of cream (c)? yes
      Myrtle and Pip
      Ned and Pip
    6. Which pair of versions does Iris have? Bb
      Elder, Jack, Queenie and Sorrel
      Elder, Larch, Queenie and Sorrel
      Elder, Myrtle, Otto, Pip, Queenie and Sorrel

Neither option saves anything, and you can't give both at once. If the folder (`--out`, or the one that
you're in) has a sheet with that number that isn't this puzzle's, the run names it and stops, since
you've probably left out an option.

## Using your own gene

The usual gene is "black > brown > cream", and `--masks` gives another. Each version masks those after
it, and commas separate chains. If neither of a hare's versions masks the other, it has patches of both.

    $ out/hares --seed 3 --masks "black > cream, white > cream"
    For the class: hares-3-sheet.svg
    For you: hares-3-key.svg and hares-3-solved.svg

You can choose a version's letter, as `M=` does here, and give its color, as `#c8d0ff` does. Common
color names don't need a color.

    $ out/hares --seed 4 --masks "M=moonlit#c8d0ff > m=dusk#554477"
    For the class: hares-4-sheet.svg
    For you: hares-4-key.svg and hares-4-solved.svg

## Covering more coats

For a harder sheet, or fewer proofs to mark, `--cover` takes the puzzle that the other options make and
hides more hares' coats. The family, the questions, their order and their answers stay the same.

    $ out/hares --seed 1 --cover "Dock, Ned" --replace
    For the class: hares-1-sheet.svg
    For you: hares-1-key.svg and hares-1-solved.svg

It needs `--seed`. The files keep their names, so it takes `--replace` to save a covered puzzle where
the plain one is. The key's last line ends with the covered hares. Give the same `--cover` with
`--proofs` and `--mark`.

If the key cited a coat that you cover, it gives other reasoning, which may be longer. But if the coats
that are left don't settle a question, the run names that question and changes nothing. So leave one of
each question's proofs showing. It may need the asked hare's own coat too, which `--proofs` doesn't list.

## Limits

- An option that's given twice keeps only its last value, so `--cover Dock --cover Ned` covers just Ned.
- A spreadsheet needs commas between its cells, not semicolons. A second row of headings is marked as
  a student.
- With no sheet in the folder, `--mark` can't notice a forgotten option, and marks against another puzzle.
- The key may cite a coat that isn't needed. `--proofs` never does.
- The key's last line may wrap, and must be joined into one line before it's pasted.
- A `--replace` that fails may leave no pages, since the old ones are removed first. Once the cause is
  mended, the same command finishes the job.
- `--out` and the spreadsheet can't be links that lead out of their folders. Give the real path instead.
- A page that's too big for the paper is saved without a warning.
- Many versions and many generations together are slow: 25 versions with 20 generations take about a
  minute.
- A Georgian name gets a wrong capital at the start of a sentence.

## The fine print

### Saved pages

A fresh puzzle never replaces an earlier one. Making the very same pages again restores any that are
missing. But if the folder has any other page with that number, even one that you edited, the run
changes nothing and names that file. Add `--replace` to put the new puzzle in the old one's place.
Without `--seed`, it has no effect.

Two kinds of page from earlier releases differ from today's, and need `--replace` to be made again. One
is a long key that was saved as one page. The other is any page with a right-to-left name, and such a
sheet has to be replaced even before `--proofs` or `--mark`.

### Printing

A key that's too tall for A4 or US Letter, as most are from ten questions, is split between answers
into as few pages as fit: hares-1-key.svg, hares-1-key-2.svg and so on. An answer that's too tall
alone gets a page to itself.

Sheets and solved pages are never split. With the default gene, the solved page outgrows the paper at
about 7 generations. The sheet does at about 9 generations with six questions, 6 generations with 14,
or 4 generations with 20. A gene with more coats gets there about a generation sooner. From about 5
generations, some families are also too wide.

### How answers may be written

- A coat's patches may be in either order, as in "white and black" or "black-and-white".
- A pair is its letters, as in bc or b/c, or its versions' names written as patches are, as in "brown and
  cream". Either may come first. BB is "black and black", and "black" alone is wrong. So are words that
  could name two different pairs.
- Case only matters in a pair's letters. In the name of a coat or a version, accents on Latin and Greek
  letters and the dot of an i don't matter either, so SİYAH is siyah and ΜΑΥΡΟ is μαύρο.
- Y and N mean yes and no.
- Hares, such as Aster 2, may be in any case, and are separated by commas, spaces, "&" or "and".
  Repeats and hidden hares are ignored. `--cover` reads its names in the same way.
- One full stop at the end of an answer or a list of hares is ignored.

### Names of versions

Rules are refused if two coats' names differ only in case, in accents on Latin and Greek letters or in
the dot of an i, as kır and kir do, since `--mark` couldn't tell them apart. An accent is any mark that
Unicode can separate, as in é, ç and å. The stroke of ø or ł is part of the letter, so "rod" is wrong for
rød, and a gene may have both.

A name that has "or" as a word of its own, such as "black or tan", is refused too, since it would read as
a choice of coats. "black-or-tan" and "orange" are allowed. A name may have "masks" as a word, though it
reads badly, as in "Black masks tan masks white."

A name may be written from right to left, as in Hebrew or Arabic. The pages put two invisible marks
around it, which keep it in its place in the English sentence. If you copy them from the key, `--masks`
and `--mark` ignore them.

### How long it takes

A usual puzzle takes a moment. `--generations` can be at most 100, which takes a few seconds, or about
45 with 200 questions. A gene with 51 versions takes 10 to 40 seconds, and finding that there aren't
enough questions can take ten times as long as making a puzzle. `--cover` adds little, except with
about 50 versions, when an answer that needs new reasoning can take a few seconds.

Marking 150 students on a usual puzzle takes a tenth of a second. With 100 generations and 200 questions,
`--proofs` takes about 50 seconds, and 150 students take two minutes. Many versions are slower: with 25,
it's a few seconds and a minute. With 50, `--proofs` takes one to six minutes, and a class longer still.

### Exit codes

The exit code is 1 if no family had enough questions to ask, 2 for a mistake in the options or the
spreadsheet, or a `--cover` that hides too much, and 3 if a page couldn't be saved, another is in the
way, or the sheet isn't this puzzle's.

## What's proved and what's only tested

In short, it's proved that each question has just one answer, and that the coats which the key cites
settle it. So is `--mark`'s verdict on whether a student's coats settle it. Judging the student's answer
itself is only tested.

The proofs are about a puzzle's data. Reading your options, and putting the data into words and
pictures, are only tested. Nothing proves that the program finishes, or that it never crashes.

A *history* gives each hare a pair of versions. It fits a chart if each young hare has one copy from
each parent, and each coat that's shown is the right one.

### Proved for every puzzle, covered or not

- The family is a tree. Each mother is a doe and each father a buck, both of the generation above
  their young. One of each couple comes from outside the family, and no hare has two mates.
- The history that was bred fits the chart, so every young hare has exactly one copy from each parent.
- Every history that fits the chart gives the same answer to each question, however unlikely that
  history is. So no answer rests on a ratio in a litter.
- The coats that an answer cites aren't hidden, and they settle it with no help from any other. No
  step of the reasoning rules out a pair that those coats allow.
- The pairs that are worked out for the solved page are exactly those that each hare has in some
  history that fits. Nothing possible is ruled out, and nothing impossible is left open.
- The legend has every pair, under the coat that it gives and no other.
- There are as many questions as you asked for, and at most 100 generations.

### Proved for `--cover`

- The chosen hares' coats are hidden. The family, the gene and every other coat stay as they were.
- The questions, their order and their answers stay the same. With nobody to cover, so does the reasoning.
- A cover is refused for hiding too much exactly when the coats that are left allow another answer.

Reading the names, which question a refusal names, and the key's last line are only tested.

### Proved for `--proofs` and `--mark`

- Once an answer is judged right, it's marked `not proved` exactly when the student's coats don't
  settle the question, so a likely ratio never counts. The other answers on that line are exactly
  those that the coats allow.
- Coats are marked `padded` exactly when the table of marks says.
- The key's own hares are never marked `not proved` or `padded`.
- Each set of coats that `--proofs` finds is a proof, and none comes twice. Unless it finds more than
  20, none is missing.

Judging whether a student's answer is right is only tested. So are reading the spreadsheet and the
hares' names, giving and adding up the points, the order of what's printed, and the check of the sheet.
If the sheet isn't in the folder, nothing checks that your options make the puzzle that the class had.

### Proved for files and pages

- No file is written over, and none is removed unless you give both `--seed` and `--replace`.
- Neither `--proofs` nor `--mark` creates, changes or removes a file or a folder.
- A long key's answers stay in order, on as few pages as will hold them. A page is only too tall if it
  has a single section, such as one long answer.

Measuring the key's sections and putting them on the pages are only tested. So is the rest of saving:
which pages are refused, restored or removed, and that no failed save, power cut or second run at once
leaves a sheet beside the wrong key.

### Checked on every run

The search for an answer's reasoning isn't proved. Proved code replays the
steps that it finds, and the program stops before saving anything if they don't settle the question.
It would also stop if it found no steps for a covered question that has just one answer. That it
always finds some is only tested.

### Only tested

These things are only tested too:

- A puzzle is found at all.
- Each question is about a different hare, and needs a relative's coat.
- The reasoning has no idle step.
- The sheet gives nothing away.
- A seed gives the same puzzle in every run and release. To help with that, package.stet keeps the
  clock and fresh random numbers from all the code that makes a page.

The solver is also compared with a list of every history of some small families. The tests in
src/end_to_end/ run the whole command on a simulated machine, and the scripts in test/ run the built
program.

test/student.py reads the saved pages of over 200 puzzles, with genes of two to seven versions, as a
student would. It checks the sheet's sentences and legend against the teacher's rules, and solves the
chart by another method. Then it checks each sentence of the key's reasoning, each small picture and
each line of the solved page. It also checks that the key's pages have every answer once and in order,
and fit the paper on as few pages as they can.

test/covering.py covers as many coats of 87 puzzles as that method can spare, and checks their pages in
the same way. One more coat has to be refused, and the key's last line has to make the same pages.

test/teacher.py reads 29 puzzles in the same way, and works out `--proofs` and the marks of a made-up
class by that other method. Some of its students copy the key's own words.

test/readable.py measures those pages, and those of very large puzzles and very long names, with
Helvetica's real widths. Everything has to be on the page, no text may overlap other text, and no
picture or line may cover text. It knows only the letters A to Z, with or without accents.

test/right_to_left.py opens 25 puzzles with right-to-left names in Chromium, and checks the order in
which each row's letters are drawn. It also copies the key's answers and last line from there, and tries
them. It's skipped if Chromium isn't installed, and no other browser is tested.

test/readme.py runs the examples on this page, and compares what they print.

To check a change, run `stet prove --thorough` and then `stet test --thorough --scripts`. NOTES.md has
the rules that must always hold, and the finer ones that this page leaves out.
