# Reviews

## 2027-01-09, at e536074

Three small bugs, all with unusual version names. None was found in the genetics, `--cover` or saving.

### What was tried
- About 3,400 new puzzles, plain and then with every spare coat covered, cited ones first, all checked
  by test/student.py's solver. About 1,300 more covers, with up to 25 versions or 40 generations, and
  3,000 runs of `--proofs` had no panic, and none took over 4 seconds.
- 100 generations with 200 questions (31 s), 51 versions (2 to 18 s) and the largest seed.
- 120 sets of options against the build from before `--cover`: the same pages and `--proofs`.
- Spreadsheets that were cut short, doubled, piped in, badly quoted or not UTF-8. A folder, a pipe, a
  link or a cut-off page in a page's place. A failed write, and plain and covered runs at once.
- Pages with Russian, Greek, Hebrew and Arabic names in Chromium. No text overlapped or left the page.

### Bugs
1. **With Hebrew or Arabic names, the sheet and the key show the wrong masking rules.**
   - Input: this, which says "black > white, brown > white". Open the sheet or the key in Chromium.

         --seed 1 --masks 'שחור#111111 > לבן#ffffff, חום#884422 > לבן'

   - Right: the sentences read "Black masks white. Brown masks white." (NOTES.md, rule 9).
   - Seen: from left to right they read "Black masks brown. White masks white." The names on each side
     of the full stop have changed places. The file's text is in the right order, so it only shows when
     the page is drawn. The legend is right, and contradicts the sentences. Arabic names do the same.
2. **`--mark` misjudges a coat that has a Turkish i.**
   - Input: `--seed 1 --masks 'siyah#111111 > gri#888888 > beyaz#ffffff' --mark class.csv`, with

         Name,1,C,2,C,3,C,4,C,5,C,6,C
         Ada,,,SİYAH,Queenie Sorrel,,,,,,,,

   - Right: 2 of 12. SİYAH is siyah in Turkish capitals, and README.md says "Case only matters in a pair".
   - Seen: 0 of 12, and `2. wrong: "SİYAH", not siyah`.
   - It also errs the other way. With `--masks 'kır#111111 > kir#888888 > beyaz#ffffff'` the answer is
     kır, but "kir", which is another coat on that chart, gets both points.
3. **A name with "or" in it makes the solved page unclear about a coat.**
   - Input: `--seed 1 --masks 'black or tan#553311 > black > tan'`.
   - Right: a reader can tell which coats are meant (rule 5), as with "black-and-tan", or the name is refused.
   - Seen: "Aster, Iris and Kestrel must be black or tan.", though they can be neither black nor tan,
     and "Fern could be black or tan, black or tan."

### For the owner to decide
Each was tried. They look deliberate, or README.md or NOTES.md names them, but they could hurt a user.
- **Marks can be for the wrong puzzle, with no warning, if the sheet isn't in the folder.** Save
  `--seed 1 --cover "Dock, Ned" --out top`, and then mark with just `--seed 1`. A student who cites
  Dock and Ned gets 12 of 12, and not 10. An `--out` that doesn't exist is accepted too. Both sheets
  say just "Puzzle 1".
- **A student who has the program can make the key,** from the seed that's printed on the sheet.
- **A `--replace` that fails can leave no pages.** With a write that failed, the old sheet, the solved
  page and a key that had been edited by hand were all gone.
- **`--cover Dock --cover Ned` leaves Dock showing,** and says nothing.
- **A full stop costs points.** The key prints "Black." and "Queenie and Sorrel.", but "black." is
  wrong, and a name with a full stop is no such hare. Rule 13 says that copying the key gets full marks.
- **Two classes' spreadsheets joined together gain a student.** The second row of headings is marked
  as "Name: 0 of 12", and counts in each question's total.
- **A link to a folder elsewhere, such as a shared drive, can't be `--out`** (exit code 3). The same
  goes for a linked spreadsheet (2). The message tells the teacher to edit package.stet.
- **A sheet that's too big for the paper is saved with no warning.** Of seeds 1 to 100, that's one
  with 5 generations, and 11 with 6, which are up to 218 mm wide.
- **With `black > white`, answers can be guessed.** In seeds 1 to 100, no answer was BB, and 184 of
  the 206 yes-or-no answers were yes.
- **The open question in NOTES.md:** `--seed 1 --cover "Conker, Dock"` is refused, as it says. So is
  `--cover Larch`, and its message points to `--proofs`, which lists only Elder for that question.

## 2027-01-09, at ef688c1

A second look at the same code, where the first didn't look. Two more small bugs, again with version
names in other alphabets. None was found in the genetics, `--cover`, `--proofs` or saving.

### What was tried
- 1,041 puzzles, and 2,483 covers of them that hid one cited coat after another. The commands were
  checked against each other, in about 97,000 rows for `--mark`: the key's words and each listed proof
  got both points, and a proof less one coat got one. Covers were refused just where `--proofs` said
  that they should be. No key outgrew the paper, and no run took over 3 seconds.
- 320 sets of options on the release build, the plain build and three older commits, back to the first
  finished program (9e41e7d). The sheets were the same, but for two genes that are named below.
- 400 runs of `--replace` that were killed while saving, and failed syncs, locks, renames and removals.
  No sheet was left beside a wrong or missing key, and after each kill the same command finished the job.
- Printing to US Letter PDFs in Chromium. Each page that should fit took one piece of paper. One that's
  too wide is shrunk, and one that's too tall takes two. A4 and real printers weren't tried.
- Over 30 spreadsheets: other line ends and separators, invisible characters, a million empty rows and
  a 2 MB cell. Odd folder names, names that aren't UTF-8, mistyped options and a full standard output.
- Version names in ten more languages, measured in Chromium. No text overlapped or left the page.

### Bugs
1. **`--mark` gives no points for a Greek coat in capitals.** It's like the Turkish bug above.
   - Input: `--seed 1 --masks 'μαύρο#111111 > καφέ#884422 > λευκό#ffffff' --mark class.csv`, with

         Name,1,C,2,C,3,C,4,C,5,C,6,C
         Ada,,,ΜΑΥΡΟ,Queenie Sorrel,,,,,,,,

   - Right: 2 of 12. Greek drops the accent in capitals, so ΜΑΥΡΟ is μαύρο, and README.md says "Case only
     matters in a pair".
   - Seen: 0 of 12, and `2. wrong: "ΜΑΥΡΟ", not μαύρο`. ΜΑΎΡΟ, which isn't how it's spelled, gets both points.
2. **A Georgian name gets a wrong first letter in the masking sentences and in the key's answers.**
   - Input: `--seed 1 --masks 'შავი#111111 > ყავისფერი#884422 > თეთრი#ffffff'`. Open the key in Chromium.
   - Right: "შავი masks …", and "შავი." as answer 2. Georgian doesn't start a sentence with a capital, and
     everything on a page can be read (rule 11).
   - Seen: the first letter is U+1CA8, which is only for text that's all in capitals. DejaVu Sans draws the
     rest of the name but lacks that letter, so the sentence and the answer start with an empty box.

### For the owner to decide
Each was tried, and none is in the list above.
- **Pasting the key's last line can make another puzzle (rule 17).** Save
  `--seed 1 --masks 'agouti > chinchilla > himalayan#eeeeee > albino#ffffff' --cover Conker`. The line wraps
  before `--cover`, and Chromium's selection has a line break there. Given to a shell, that saves the
  plain puzzle, with Conker showing. The only sign is the shell's "command not found" afterward.
- **A pair that's given in words gets no points.** The sheet asks "Which pair of versions does Larch
  have?", and never says to answer in letters. With `--seed 1`, "brown and cream" is `wrong`, as is "b/c".
  "Queenie & Sorrel" loses a point, for `no such hare: "&"`.
- **The key often cites a coat that isn't needed, so its "proof" isn't one that `--proofs` lists.** That's
  so in 19 of seeds 1 to 100. For question 6 of seed 5, the key has Bramble, Elsie, Larch and Nettle, and
  `--proofs` has just the last three. A teacher who marks from the key could fail a right proof.
  `--cover` makes it worse. With the gene above and
  `--seed 10436 --generations 5 --cover 'Bramble, Dock, Elder, Gilly'`, question 6 cites seven relatives
  where Lily and Myrtle are enough. A student who names all seven isn't marked `padded`.
- **A spreadsheet with semicolons, as Excel saves CSV in much of Europe, gets a misleading message.** It
  says that row 1 should start with "Name", which it does. Tabs get the same message.
- **Some sheets from the first finished program can't be marked.** With `ivory#fffff0 > lilac`, lilac's
  letter was l and is now i, so a new key's pairs don't match the old sheet either. A version called
  "black and tan" changed the sheet's words too. `--proofs` says to give the options that made the sheet,
  though they were given. This only matters if such sheets were handed out.
- **Many versions and many generations together are much slower than README.md's times for each.** A
  chain of 25 versions with 20 generations took a minute. One of 51 with 100 was stopped after 7 minutes.
