// How --mark reads a spreadsheet and scores it, and the check of the sheet that --proofs shares.
import server/scenarios { run_command, write_file }
import ./helpers { expect_marks, headings, printing, refused, small, whole_disk, with_tool }

test "--mark gives each student's score and slips, and each question's totals" with scenarios {
  file = """
    {headings(6)}
    Copies the key,bc,Elder and Larch,Black,Queenie and Sorrel,No,Myrtle and Pip,Bc,"Bramble, Conker and Elder",Yes,"Myrtle, Otto and Pip",Bb,"Elder, Jack, Queenie and Sorrel"
    Other proofs,cb,elder,black,Sorrel Queenie Rosie Elder Jack,n,Pip Pip,cB,Dock Elder Bramble,Y,Ned Pip,bB,Elder Myrtle Otto Pip Kestrel Queenie Sorrel
    Slips,Bc,Elder,,Queenie Sorrel,no,,Bc,Conker Dock Eldr Brambel,yes,Myrtle Jack,Bb,Jack Larch Elder
    Names too many,bc,Elder Jack Bramble Pip,BLACK,Sorrel,maybe,Pip,Bc,Bramble Conker Dock Elder Gorse,yes,Myrtle Ned Pip Jack Elder,Bb,Bramble Conker Dock Gorse Hob Elder Jack Larch
    """

  expected = """
    Copies the key: 12 of 12
    Other proofs: 12 of 12
    Slips: 4 of 12
      1. wrong: "Bc", not bc
      2. no answer
      3. not proved: it could also be yes
      4. no such hare: "Eldr"
      5. not proved: it could also be no
      6. not proved: it could also be bb or bc
    Names too many: 6 of 12
      1. padded
      2. not proved: it could also be brown or cream
      3. wrong: "maybe", not no
      5. padded
      6. not proved: it could also be bb or bc
    Question 1: 3 of 4 right, 2 proved
    Question 2: 3 of 4 right, 2 proved
    Question 3: 3 of 4 right, 2 proved
    Question 4: 4 of 4 right, 3 proved
    Question 5: 4 of 4 right, 2 proved
    Question 6: 4 of 4 right, 2 proved
    """

  expect_marks("--seed 1", file, expected)
}

test "--mark reads a spreadsheet's quotes and line ends, and patches in either order"
    with scenarios {
  file = [
    "\u{feff}NAME,Q1,Why,Q2,Why,Q3,Why,Q4,Why",
    "\"Desk 1, \"\"left\"\"\", cB ,LILY,y,Ulric,White  and Black,\"Lily,",
    "Orla, and Poppy\",Bc,\"Dock,Wick\"",
    ",,,,,,,,",
    "",
    "Desk 2,bc,Lily,Yes,Victor Xanthe,black-and-white,Lily Poppy,Bc,Hob Kit",
    "Desk 3,,,,,black,Lily Moss,,",
    "",
  ].join("\r\n")

  expected = """
    Desk 1, "left": 8 of 8
    Desk 2: 3 of 8
      1. wrong: "bc", not Bc
      2. not proved: it could also be no
      3. not proved: it could also be white
      4. not proved: it could also be BB
    Desk 3: 0 of 8
      1. no answer
      2. no answer
      3. wrong: "black", not black-and-white
      4. no answer
    Question 1: 1 of 3 right, 1 proved
    Question 2: 2 of 3 right, 1 proved
    Question 3: 2 of 3 right, 1 proved
    Question 4: 2 of 3 right, 1 proved
    """

  expect_marks("--seed 6 --masks 'black > cream, white > cream' --questions 4", file, expected)
}

test "a class may be empty, and a student's words can't control the screen" with scenarios {
  options = "--seed 13 --generations 6 --questions 3 --hide 10"
  with_tool(() => {
    write_file("empty.csv", headings(3))
    expect run_command("{options} --mark empty.csv")
      == printing([1, 2, 3].map(n => "Question {n}: 0 of 0 right, 0 proved").join("\n"))

    write_file("class.csv", "{headings(3)}\nAl\u{1b}[A,\u{8},,,,,")
    expect run_command("{options} --mark class.csv").stdout
      .starts_with("Al\u{fffd}[A: 0 of 6\n  1. wrong: \"\u{fffd}\", not Bc\n")
  })
}

test "a spreadsheet that's bad or can't be read gets no marks at all" with scenarios {
  file = """
    {headings(6)}
    Desk 1,,,,,,,,,,,,
    Desk 2,bc,Elder,black,Queenie, Sorrel,,,,,,,,
    """

  with_tool(() => {
    write_file("class.csv", file)
    expect run_command("--seed 1 --mark class.csv") == refused(
      2,
      "class.csv: row 3 has 14 cells, not 13: one for the name, and two for each question",
    )

    unreadable = each("missing.csv", ".", "taken/class.csv")
    ran = run_command("--seed 1 --mark {unreadable}")
    expect ran.exit_code == 2 and ran.stdout == "" and ran.stderr.contains(unreadable)
  })
}

type Saved = nothing | same_puzzle | other_puzzle | other_key | other_number | empty_sheet

test "marking refuses another puzzle's sheet, and never changes a file" with scenarios {
  with_tool(() => {
    write_file("class.csv", "{headings(2)}\nAl,Bc,Aster,no,\n")
    command = "{small} --seed 7 {each("--proofs", "--mark class.csv")}"
    expected = run_command(command)
    expect expected.exit_code == 0

    (folder, saved) = (each(".", "class"), each(Saved.all))
    match saved {
      :nothing => {}
      :same_puzzle => expect run_command("{small} --seed 7 --out {folder}").exit_code == 0
      :other_puzzle =>
        expect run_command("{small} --seed 7 --hide 50 --out {folder}").exit_code == 0
      :other_key => write_file("{folder}/hares-7-key.svg", "edited")
      :other_number => write_file("{folder}/hares-77-sheet.svg", "another")
      :empty_sheet => write_file("{folder}/hares-7-sheet.svg", "<svg/>")
    }

    earlier = whole_disk()
    out = if folder == "." { "" } else { "--out {folder}" }
    ran = run_command("{command} {out} {each("", "--replace")}")
    expect whole_disk() == earlier
    if saved is :other_puzzle | :empty_sheet {
      expect ran.exit_code == 3 and ran.stdout == "" and ran.stderr.contains("hares-7-sheet.svg")
    } else {
      expect ran == expected
    }
  })
}

test "a forgotten option is blamed on the sheet, and not on the spreadsheet" with scenarios {
  with_tool(() => {
    expect run_command("{small} --seed 7").exit_code == 0
    write_file("class.csv", headings(2))
    expect run_command("--generations 3 --seed 7 --mark class.csv") == refused(
      3,
      "hares-7-sheet.svg isn't this puzzle's sheet. Give the options that made it, which are at the end of its key",
    )
  })
}
