# Notes

## Rules that must always hold
1. The family is a tree, in which relatives never mate. Each mother is a doe and each father a buck.
   Every young hare gets exactly one copy of the gene from each parent, and every coat on the chart is
   the one that the teacher's masking rules give it.
2. A question is asked only when every family history that fits the chart gives the same answer, and
   at least one history does fit. The sheet gives away no hidden coat and no answer.
3. A likely ratio in a litter never counts as proof, on a page or in marking. What's possible is never
   ruled out, however unlikely it is.
4. The relatives that the key names for an answer are enough to settle it, and the sheet shows their
   coats. The key's pages together have every answer once, whole and in order.
5. The solved page says all that the coats imply: a pair that it lists for a hare is one that the hare
   could really have.
6. The same seed and options make the same pages, and so do the options on the key's last line. They
   give the same family, questions and answers in every release.
7. The pages' sentences and legends, as they're drawn, give the teacher's masking rules and no others.
   No two coats share a name, and no two versions have letters that look the same.
8. Everything on a page can be read. Nothing is off the page, no text overlaps other text, and no
   picture covers text.
9. No saved page is lost or changed unless both `--seed` and `--replace` are given, and a sheet is
   never left beside a page of another puzzle's key. Neither `--proofs` nor `--mark` creates, changes
   or removes anything, even with `--replace`.
10. Coats are accepted as settling a question exactly when they do: with all others hidden, except the
    asked hare's own, every history that fits gives the same answer. A proof is a set of shown coats
    that settles it with none to spare, and a list of proofs has every proof and nothing else. The
    asked hare's own coat is never listed or counted.
11. Copying the key always gets full marks, with or without its full stops. No wrong answer gets a point.
12. `--cover` hides the named hares' coats and no others. The family, the questions, their order and
    their answers stay the same.

## Other rules

### Puzzles
- The family starts with one couple. Two hares of each later generation, except the last, take a mate.
  A litter has two to four young.
- The puzzle is the best of up to 40 families, so its litters aren't a fair sample for counting ratios.
  If none of 400 families has enough questions, nothing is saved.
- A question asks for a hare's pair, for its hidden coat, or whether it has a copy of one version.
  "Can't be told" is never an answer.
- Each question can be solved by handing clues between parents and young a few times. Those with the
  fewest steps come first. The key's reasoning isn't always the shortest.
- With `--cover`, an answer keeps its reasoning unless that cites a covered coat. The new reasoning may
  be of any length, and may weigh several young of a litter together. "Padded" goes by the new key.
- `--cover` is checked once the plain puzzle is made, and before any file is looked at: first its names,
  and then the questions, of which a refusal names the first that isn't settled.

### Versions
- Masking carries over: if black masks brown and brown masks cream, then black masks cream. So a
  circle, in which a version would mask itself, is refused.
- A version that nothing masks gets a capital letter, and any other a small one: the first letter of
  its name that's free. Letters are A to Z and a to z, and the other case is used once one runs out.
- A capital I and a small l look the same on the page, so a gene never has both, and choosing both is
  refused. So a gene has at most 51 versions.
- A version's name is made of letters, digits, spaces and hyphens, and its case is ignored.
- Rules are refused if two coats would have the same name, as in "black, tan, black and tan#553311",
  whichever color of a patched coat is named first, or if a version is called "hidden".
- A version called "black and tan" is written "black-and-tan" in the masking sentences, so that it
  doesn't read as two. It isn't patches, so "tan and black" is wrong for it. Nor is it a pair, so as a
  pair those words mean black with tan.
- A name that has any right-to-left letter runs from right to left as a whole, so "dark חום" starts at
  the right with "dark". If it wraps, its first words are on the first row.

### Pages and files
- Puzzle 3's pages are hares-3-sheet.svg, hares-3-solved.svg, hares-3-key.svg and hares-3-key-N.svg for
  any N from 2. Other files, such as hares-3-key-old.svg, are never in the way and never removed.
- Runs that save in one folder take turns.
- A page shrinks to fit 190 by 255 mm, which suits A4 and US Letter, down to 0.14 mm to a unit. Each of
  a key's pages shrinks only as much as it needs to. A key is split for its height, never its width.
- A word is never broken, so a very long name widens the page.
- The key's opening words and last line stay with the first and the last answer, unless they're all
  that keeps it from fitting the paper. Then they get a page of their own. The opening words are never
  split, so a chain of over 40 versions can make the first page too tall.

### Marking
- `--proofs` and `--mark` make the puzzle first, then compare the sheet, and only then read the
  spreadsheet. A sheet is this puzzle's only if it's the same byte for byte. No other page is looked at.
- The row of headings needs the right number of cells, like any row. Only the first heading's words are
  read, and it has to be just "Name", in any case.
- Hares and proofs are sorted by the key's order, in which Xanthe comes before Elder 2.
- In a student's coat or pair, "and" has a hyphen on both sides or on neither, and can't be "&".
- In the name of a coat or a version, ß is ss, as it is in capitals. In a hare's, only case is ignored.
- A number belongs to the name before it even after a comma, "&" or "and". With no name before it, it's
  no such hare. So is "Aster 1".
- A control character in a student's name or words is printed as U+FFFD, so it can't alter the marks
  on the screen. But the two that a page puts around a name, U+2067 and U+2069, are dropped from an answer
  or a list of hares, and from `--masks` and `--cover`.
