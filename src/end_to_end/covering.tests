// What --cover does to the pages, to --proofs and to --mark.
import server/scenarios { read_file, run_command, write_file }
import ./helpers {
  announcing, expect_marks, files_in, headings, pages_made_by, printed_options, printing, refused,
  whole_disk, with_tool,
}

fn options_on_key(folder: Str) -> Text {
  printed_options(read_file("{folder}/hares-1-key.svg") else panic("it was saved")).trim()
}

const usual_options =
  "--seed 1 --masks='black > brown > cream' --generations 4 --questions 6 --hide 30"

test "--cover hides more coats, and the key's last line makes the same pages" with scenarios {
  with_tool(() => {
    plain = pages_made_by("--seed 1")
    expect run_command("--seed 1 --cover 'Dock, Ned' --out class") == announcing(1)
    pages = files_in("class")
    for name in ["hares-1-sheet.svg", "hares-1-solved.svg"] {
      expect pages[name].count(">hidden<") == plain[name].count(">hidden<") + 2
    }

    expect options_on_key("class") == "{usual_options} --cover='Dock, Ned'"
    expect pages_made_by(options_on_key("class")) == pages
    for names in ["ned and DOCK Rosie,Ned", "Ned\u{a0}Dock\u{b}"] {
      expect run_command("--seed 1 --cover '{names}' --out class") == announcing(1)
    }
  })
}

test "covering no new hare makes the plain puzzle" with scenarios {
  with_tool(() => {
    plain = pages_made_by("--seed 1")
    for names in ["", " , and ", "Rosie kestrel Rosie"] {
      expect pages_made_by("--seed 1 --cover '{names}'") == plain
    }
  })
}

test "one full stop is ignored after --cover" with scenarios {
  with_tool(() => {
    expect pages_made_by("--seed 1 --cover 'Dock, Ned. '")
      == pages_made_by("--seed 1 --cover 'Dock, Ned'")
    expect run_command("--seed 1 --cover Ned..") == refused(2, "--cover: no such hare: \"Ned.\"")
  })
}

test "a wrong name or a coat that's needed is refused, and no file changes" with scenarios {
  unsettled = "the coats that are left don't settle question 4, about Aster. Cover fewer hares. Without --cover, --proofs lists the relatives that settle it"
  (names, message) = each(
    ("Dock, Nedd", "no such hare: \"Nedd\""),
    ("Elder, dOCK 2, Nedd", "no such hare: \"dOCK 2\""),
    ("Dock, Conker", unsettled),
    ("Conker, Dock", unsettled),
  )

  with_tool(() => {
    expect run_command("--seed 1").exit_code == 0
    write_file("class.csv", headings(6))
    earlier = whole_disk()
    for job in ["--replace", "--out new", "--proofs", "--mark class.csv"] {
      expect run_command("--seed 1 --cover '{names}' {job}") == refused(2, "--cover: {message}")
      expect whole_disk() == earlier
    }
  })
}

test "a covered puzzle and the plain one don't pass for each other" with scenarios {
  with_tool(() => {
    (plain, covered) = ("--seed 1", "--seed 1 --cover 'Dock, Ned'")
    (earlier, later) = each((plain, covered), (covered, plain))
    expect run_command("{earlier} --out class").exit_code == 0
    pages = files_in("class")
    for job in ["", "--proofs"] {
      ran = run_command("{later} {job} --out class")
      expect ran.exit_code == 3 and ran.stdout == "" and ran.stderr.contains("hares-1-sheet.svg")
      expect files_in("class") == pages
    }

    expect run_command("{later} --replace --out class").exit_code == 0
    expect files_in("class") == pages_made_by(later)
  })
}

test "--proofs leaves out those that need a covered coat" with scenarios {
  expected = """
    1. Which pair of versions does Larch have? bc
      Elder
    2. What is Kestrel's hidden coat? black
      Queenie and Sorrel
    3. Does Myrtle have a copy of brown (b)? no
      Pip
    4. Which pair of versions does Aster have? Bc
      Bramble, Conker and Elder
    5. Does Otto have a copy of cream (c)? yes
      Myrtle and Pip
    6. Which pair of versions does Iris have? Bb
      Elder, Jack, Queenie and Sorrel
      Elder, Larch, Queenie and Sorrel
      Elder, Myrtle, Otto, Pip, Queenie and Sorrel
    """

  with_tool(() => {
    expect run_command("--seed 1 --cover 'Dock, Ned'").exit_code == 0
    for names in ["Dock Ned", "Dock & Ned."] {
      expect run_command("--seed 1 --cover '{names}' --proofs") == printing(expected)
    }
  })
}

test "covering can leave few enough proofs to list" with scenarios {
  options = "--seed 102 --masks 'black, white, red' --generations 5 --questions 4 --hide 10"
  expected = """
    1. Which pair of versions does Larch have? WW
      Elsie and Kestrel
    2. Does Holly 2 have a copy of red (R)? no
      Xanthe and Elder 2
    3. Does Una have a copy of black (B)? yes
      Otto and Vetch
      Otto and Xanthe
      Elsie, Kestrel and Vetch
      Elsie, Kestrel and Xanthe
      Otto, Zeke and Bramble 2
      Acorn, Bryony, Kestrel and Vetch
      Acorn, Bryony, Kestrel and Xanthe
      Elsie, Kestrel, Zeke and Bramble 2
      Acorn, Bryony, Kestrel, Zeke and Bramble 2
    4. Does Dock have a copy of black (B)? no
      Acorn and Bryony
    """

  with_tool(() => {
    expect run_command("{options} --cover 'aster 2, Dock 2, Willow, Yew and Conker' --proofs")
      == printing(expected)
  })
}

test "--mark ignores a covered hare, like any that's hidden" with scenarios {
  file = """
    {headings(6)}
    Copies the key,bc,Elder and Larch,Black,Queenie and Sorrel,No,Myrtle and Pip,Bc,"Bramble, Conker and Elder",Yes,"Myrtle, Otto and Pip",Bb,"Elder, Jack, Queenie and Sorrel"
    Names covered hares,bc,Elder Dock Ned Jack,black,Queenie Sorrel,no,Pip,Bc,Bramble Dock Elder,yes,Ned Pip,Bb,Elder Larch Queenie Sorrel
    """

  expected = """
    Copies the key: 12 of 12
    Names covered hares: 10 of 12
      4. not proved: it could also be bc or cc
      5. not proved: it could also be no
    Question 1: 2 of 2 right, 2 proved
    Question 2: 2 of 2 right, 2 proved
    Question 3: 2 of 2 right, 2 proved
    Question 4: 2 of 2 right, 1 proved
    Question 5: 2 of 2 right, 1 proved
    Question 6: 2 of 2 right, 2 proved
    """

  expect_marks("--seed 1 --cover 'Dock, Ned'", file, expected)
}

test "--mark goes by the new key once a cited coat is covered" with scenarios {
  file = """
    {headings(6)}
    New key,bc,Elder,black,Queenie Sorrel,no,Pip,Bc,"Bramble, Dock and Elder",yes,Ned Pip,Bb,Elder Jack Queenie Sorrel
    Old key,bc,Elder,black,Queenie Sorrel,no,Pip,Bc,"Bramble, Conker and Elder",yes,Ned Pip,Bb,Elder Jack Queenie Sorrel
    Too many,bc,Elder,black,Queenie Sorrel,no,Pip,Bc,Bramble Dock Elder Jack Larch Pip,yes,Ned Pip,Bb,Elder Jack Queenie Sorrel
    """

  expected = """
    New key: 12 of 12
    Old key: 11 of 12
      4. not proved: it could also be bc or cc
    Too many: 11 of 12
      4. padded
    Question 1: 3 of 3 right, 3 proved
    Question 2: 3 of 3 right, 3 proved
    Question 3: 3 of 3 right, 3 proved
    Question 4: 3 of 3 right, 1 proved
    Question 5: 3 of 3 right, 3 proved
    Question 6: 3 of 3 right, 3 proved
    """

  expect_marks("--seed 1 --cover Conker", file, expected)
}
