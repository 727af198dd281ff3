#!/bin/sh
# Runs the built program, $PROGRAM, in an empty folder, on the usual puzzle and on very large ones.
set -eu

expect_answers() {
  for page in sheet key solved; do grep -q '</svg>' "hares-$1-$page.svg"; done
  test "$(cat "hares-$1"-key*.svg | grep -c 'Settled by')" = "$2"
  python3 "$(dirname "$0")/readable.py" "hares-$1"-*.svg
}

"$PROGRAM" --help | grep -q usage
"$PROGRAM" --help | grep -q -- '--cover NAMES'

"$PROGRAM" --seed 1
expect_answers 1 6

# The options that the key prints make the same puzzle again, whichever were given.
expect_repeat() {
  "$PROGRAM" "$@" --out first
  options=$(cat first/*-key.svg | tr -d '\n' |
    sed "s/.*To make this puzzle again: //; s/<[^>]*>/ /g; s/&#39;/'/g; s/&gt;/>/g")
  eval "\"\$PROGRAM\" $options --out again"
  diff -r first again
  rm -r first again
}

expect_repeat --seed 1
expect_repeat --seed 9 --generations 5 --questions 3 --hide 45 \
  --masks "M=Moon Lit#c8d0ff>dusk#554477>cream,early morning#ffddaa>cream,white>dusk,black>early morning"

# A word processor pastes a line break as a vertical tab.
expect_repeat --seed 1 --masks "$(printf 'black >\vwhite')"
expect_repeat --seed 1 --masks="-ve#222222 > white"

# Expects the run to list these pages for the teacher, and to leave just them and the sheet.
expect_pages() {
  seed=$1 listed=$2
  shift 2
  test "$("$PROGRAM" --seed "$seed" "$@" --out "pages-$seed")" = "For the class: hares-$seed-sheet.svg
For you: $listed"
  test "$(ls "pages-$seed" | sort)" = "$(echo "hares-$seed-sheet.svg $listed" | grep -o 'hares[^ ,]*' | sort)"
}

expect_pages 3 "hares-3-key.svg, hares-3-key-2.svg and hares-3-solved.svg" --generations 6 --questions 12
expect_pages 3 "hares-3-key.svg and hares-3-solved.svg" --replace
expect_pages 3 "hares-3-key.svg and hares-3-solved.svg"
expect_pages 4 "hares-4-key.svg, hares-4-key-2.svg, hares-4-key-3.svg and hares-4-solved.svg" \
  --generations 8 --questions 20

"$PROGRAM" --seed 2 --generations 100 --questions 50
expect_answers 2 50

# One student gives each question's last proof, and another adds every hare in the family to it.
"$PROGRAM" --seed 2 --generations 100 --questions 50 --proofs > proofs.txt
everyone=$(grep -o '>[A-Z][a-z]* [0-9][0-9]*<' hares-2-sheet.svg | grep -v Puzzle | tr '<>\n' '   ')
awk -v everyone="$everyone" '
  /^[0-9]/ { answer[++count] = $NF; next }
  { hares[count] = $0 }
  END {
    for (n = 1; n <= count; n++) {
      headings = headings ",,"
      brief = brief "," answer[n] ",\"" hares[n] "\""
      padded = padded "," answer[n] ",\"" hares[n] everyone "\""
    }
    print "Name" headings "\nBrief" brief "\nPadded" padded
  }' proofs.txt > class.csv
"$PROGRAM" --seed 2 --generations 100 --questions 50 --mark class.csv > marks.txt
test "$(head -n 2 marks.txt)" = "Brief: 100 of 100
Padded: 50 of 100"
test "$(grep -c '\. padded$' marks.txt)" = 50

# Every numbered hare is covered, except those that are asked about or in a listed proof.
grep -o '[A-Z][a-z]* [0-9][0-9]*' proofs.txt > needed.txt
spare=$(echo "$everyone" | grep -o '[A-Z][a-z]* [0-9][0-9]*' | grep -vxFf needed.txt)
"$PROGRAM" --seed 2 --generations 100 --questions 50 --cover "$spare" --replace
expect_answers 2 50
test "$(grep -c '>hidden<' hares-2-sheet.svg)" -gt 500

# A line can't wrap inside this name.
"$PROGRAM" --seed 5 --masks "$(seq -f 'moonlit-%g' -s - 10)#c8d0ff > black"
expect_answers 5 6

# There's a letter for each of 51 versions.
"$PROGRAM" --seed 3 --masks "$(seq -f 'shade %g#808080' -s , 51)"
expect_answers 3 6
