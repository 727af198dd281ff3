// These tests run the real main on a simulated machine.
import shlex
import server/scenarios {
  CommandResult, check_all_or_nothing, check_concurrent, main_host, read_file, remove_file,
  run_command, write_file,
}

fn with_tool(scene: fn()) {
  scenarios.run(main, autostart: false, files: [("taken", "a file")], scene)
}

const small = "--generations 3 --questions 2"

// Names this long give even a small puzzle a key with several pages.
const two_page_key = "{small} --masks '{"very ".repeat(600)}pale#eeeeee > black'"
const three_page_key = "{small} --masks '{"very ".repeat(1200)}pale#eeeeee > black'"

fn printing(lines: Str) -> CommandResult { CommandResult { stdout: "{lines}\n" } }

// What a run prints when it saves a puzzle whose key has one page.
fn announcing(seed: Int) -> CommandResult {
  printing(
    "For the class: hares-{seed}-sheet.svg\nFor you: hares-{seed}-key.svg and hares-{seed}-solved.svg"
  )
}

fn refused(exit_code: u8, message: Str) -> CommandResult {
  CommandResult { exit_code, stderr: "hares: {message}\n" }
}

// A spreadsheet's first row, as in "Name,1,Coats,2,Coats".
fn headings(questions: Size) -> Text {
  "Name" + List.filled_by(questions, at => ",{at + 1},Coats").join("")
}

// Returns each file's name and contents.
fn files_in(folder: Str) -> Map<Text, Text> {
  var files = Map<Text, Text>()
  for path in main_host().edit_disk(disk => disk.files.keys()) {
    name = path.strip_prefix("{folder}/") else continue
    files[name] = read_file(path) else panic("it's listed")
  }

  files
}

fn whole_disk() -> Map<Text, List<u8>> { main_host().edit_disk(disk => disk.files) }

// Returns the pages that these options save in an empty folder.
fn pages_made_by(options: Str) -> Map<Text, Text> {
  expect run_command("{options} --out empty").exit_code == 0
  pages = files_in("empty")
  for name, _ in pages { remove_file("empty/{name}") }
  pages
}

test "the same seed saves the same puzzle" with scenarios {
  with_tool(() => {
    expect run_command("{small} --seed 7") == announcing(7)
    expect run_command("{small} --seed 7 --out new/folder").exit_code == 0
    saved = read_file("hares-7-sheet.svg") else panic("it was saved")
    expect saved.starts_with("<svg ") and saved.count(">Answer</text>") == 2
    expect read_file("new/folder/hares-7-sheet.svg") == saved
    answers = read_file("hares-7-key.svg") else panic("it was saved")
    expect answers.count("Settled by") == 2 and not saved.contains("Settled by")
    expect read_file("new/folder/hares-7-key.svg") == answers
  })
}

test "with no seed, each run makes a fresh puzzle" with scenarios {
  with_tool(() => {
    expect run_command(small).stdout != run_command(small).stdout
  })
}

test "each failure has a message and an exit code" with scenarios {
  with_tool(() => {
    for seed in ["", "--seed 1"] {
      for rules in ["black>white>black", "black > white > red, red > black"] {
        expect run_command("{seed} --masks '{rules}'")
          == refused(2, "--masks: the rules go in a circle, so black would mask itself")
      }

      expect run_command("{seed} --generations 2 --hide 100") == refused(
        1,
        "the families that were bred had at most 0 questions to ask, not 6. Try fewer --questions, more --generations or another --hide",
      )
    }

    expect run_command("{small} --out taken").exit_code == 3
    for option in ["--generations 1", "--questions 0", "--hide 101", "--seed -1"] {
      expect run_command(option).exit_code == 2
    }
  })
}

test "more than 100 generations are refused, with the limit" with scenarios {
  with_tool(() => {
    ran = run_command("--seed 1 --generations 101")
    expect ran.exit_code == 2 and ran.stdout == "" and ran.stderr.contains("100")
  })
}

test "a failing disk never leaves a sheet beside another puzzle's key" with scenarios {
  with_tool(() => {
    (earlier, later) = ("{small} --seed 7", "{small} --seed 7 --masks red,white --replace")
    expect run_command(earlier).exit_code == 0
    changes_that_work = each(0..30)
    main_host().edit_disk(disk => { disk.failing_changes = [changes_that_work] })
    exit_code = run_command(later).exit_code
    if read_file("hares-7-sheet.svg") is some(saved) {
      is_later = saved.contains("red (R)")
      expect read_file("hares-7-key.svg")?.contains("red (R)") == is_later
      expect read_file("hares-7-solved.svg")?.contains(">RR<") == is_later
      expect exit_code == 3 or (exit_code == 0 and is_later)
    } else {
      expect exit_code == 3
    }
  })
}

// A save that was killed may leave a hidden file.
fn without_hidden(take files: Map<Text, Text>) -> Map<Text, Text> {
  files.retain((name, _) => not name.starts_with("."))
  files
}

test "whatever stops --replace, the pages are one puzzle's, and a rerun finishes" with scenarios {
  set_time_limit(120s)
  with_tool(() => {
    (earlier, later) = ("{three_page_key} --seed 7", "{two_page_key} --seed 7")
    puzzles = [pages_made_by(earlier), pages_made_by(later)]
    expect puzzles.map(pages => pages.size) == [5, 4]
    expect run_command("{earlier} --out class").exit_code == 0
    simulate(() => { _ = run_command("{later} --replace --out class") })

    left = without_hidden(files_in("class"))
    expect puzzles.any(pages => left.all((name, svg) => pages.get(name) == svg))
    expect not left.has("hares-7-sheet.svg") or puzzles.has(left)
    expect run_command("{later} --replace --out class").exit_code == 0
    expect without_hidden(files_in("class")) == puzzles[1]
  })
}

test "a missing page is restored for good, and the others are never lost" with scenarios {
  with_tool(() => {
    expect run_command("{small} --seed 7").exit_code == 0
    remove_file("hares-7-key.svg")
    check_all_or_nothing("{small} --seed 7")
  })
}

test "two runs at once never leave a sheet beside the other's key" with scenarios {
  options = "{small} --seed 7 {each("", "--replace")}"
  with_tool(() => check_concurrent(options, "{options} --masks red,white"))
}

test "two runs at once never mix the pages of long keys" with scenarios {
  set_time_limit(120s)
  options = "--seed 7 {each("", "--replace")}"
  with_tool(() => check_concurrent("{two_page_key} {options}", "{three_page_key} {options}"))
}

test "using a seed again with other options keeps the first puzzle" with scenarios {
  with_tool(() => {
    expect run_command("--seed 1") == announcing(1)
    earlier = read_file("hares-1-key.svg")
    ran = run_command("--seed 1 --masks 'black > white'")
    expect ran.exit_code == 3 and ran.stdout == "" and ran.stderr.contains("--replace")
    expect read_file("hares-1-key.svg") == earlier
    expect run_command("--seed 1") == announcing(1)
  })
}

type PageState = missing | same | altered | emptied

test "a named seed restores its missing pages, unless any page differs" with scenarios {
  with_tool(() => {
    options = "{small} --seed 7"
    pages = pages_made_by(options)
    for name, svg in pages {
      match each(PageState.all) {
        :missing => {}
        :same => write_file("class/{name}", svg)
        :altered => write_file("class/{name}", svg.replace("</svg>", "</SVG>"))
        :emptied => write_file("class/{name}", "")
      }
    }

    earlier = files_in("class")
    differing = earlier.keys().filter(name => earlier[name] != pages[name])
    ran = run_command("{options} --out class")
    if differing.is_empty() {
      expect ran.exit_code == 0 and files_in("class") == pages
    } else {
      expect ran.exit_code == 3 and ran.stdout == "" and files_in("class") == earlier
      expect ran.stderr.contains("--replace") and differing.any(name => ran.stderr.contains(name))
    }
  })
}

test "a key's later pages are restored and guarded too, and so is one that's left over"
    with scenarios {
  with_tool(() => {
    command = "{three_page_key} --seed 7 --out class"
    expect run_command(command).exit_code == 0
    pages = files_in("class")
    remove_file("class/hares-7-key-2.svg")
    expect run_command(command).exit_code == 0 and files_in("class") == pages

    other = "hares-7-key-{each(2, 3, 4, 12)}.svg"
    write_file("class/{other}", "another puzzle's")
    earlier = files_in("class")
    ran = run_command(command)
    expect ran.exit_code == 3 and ran.stdout == "" and files_in("class") == earlier
    expect ran.stderr.contains(other) and ran.stderr.contains("--replace")
    expect run_command("{command} --replace").exit_code == 0 and files_in("class") == pages
  })
}

test "--replace leaves other puzzles and the teacher's own files alone" with scenarios {
  with_tool(() => {
    others = ["hares-77-key-2.svg", "hares-7-key-old.svg", "hares-7-key-2.pdf", "hares-8-sheet.svg"]
    for name in others { write_file(name, "kept") }
    expect run_command("{two_page_key} --seed 7").exit_code == 0
    expect run_command("{small} --seed 7 --replace").exit_code == 0
    expect others.all(name => read_file(name) == "kept")
  })
}

test "--replace saves the same pages as a run in an empty folder" with scenarios {
  with_tool(() => {
    expect run_command("{each(small, three_page_key)} --seed 7 --out class").exit_code == 0
    later = "{each(small, "{small} --masks red,white", two_page_key)} --seed 7"
    expect run_command("{later} --replace --out class").exit_code == 0
    expect files_in("class") == pages_made_by(later)
    expect files_in("class").all((_, svg) => not svg.contains("replace"))
  })
}

test "a fresh puzzle doesn't replace one that happens to have its number" with scenarios {
  with_tool(() => {
    expect run_command("{small} --seed 7").exit_code == 0
    earlier = read_file("hares-7-key.svg")
    Random.below.answer_next(7)
    expect run_command("{small} --masks red,white").exit_code == 0
    expect read_file("hares-7-key.svg") == earlier
  })
}

test "with no seed, a run adds three pages and changes no file" with scenarios {
  with_tool(() => {
    folder = each(".", "week2")
    page = each("sheet", "key", "key-2", "key-12", "solved")
    taken = 1 + each(0..3)
    for seed in 0..taken { write_file("{folder}/hares-{seed}-{page}.svg", "kept") }
    for seed in 0..=taken { Random.below.answer_next(seed) }

    expect run_command("{small} --out {folder} {each("", "--replace")}").exit_code == 0
    for name in ["sheet", "key", "solved"] {
      expect read_file("{folder}/hares-{taken}-{name}.svg")?.starts_with("<svg ") == true
    }

    for name in ["sheet", "key", "key-2", "key-12", "solved"] {
      for seed in 0..taken {
        kept: Text? = if name == page { "kept" } else { none }
        expect read_file("{folder}/hares-{seed}-{name}.svg") == kept
      }
    }
  })
}

// What a teacher would type from the last lines of the key.
fn printed_options(saved_key: Str) -> Text {
  (_, some(footer)) = saved_key.cut_text("To make this puzzle again: ") else panic("it's there")
  rows = footer.split('>').map(piece => Text(piece.cut('<').0.trim()))
  rows.join(" ").replace("&#39;", "'").replace("&gt;", ">")
}

fn expect_repeat(rules: Str) {
  with_tool(() => {
    expect run_command("{small} --seed 7 --masks={shlex.quote(rules)}").exit_code == 0
    printed = printed_options(read_file("hares-7-key.svg") else panic("it was saved"))
    expect printed.char_list().all(c => c == ' ' or not c.is_space())
    expect run_command("{printed} --out again").exit_code == 0
    for page in ["sheet", "key", "solved"] {
      expect read_file("again/hares-7-{page}.svg") == read_file("hares-7-{page}.svg")
    }
  })
}

test "the key's options repeat the puzzle, whatever kind of space the rules have" with scenarios {
  spaces =
    List.filled_by(0x10000, n => u32(n)).filter_map(n => Char.of(n)).filter(c => c.is_space())
  space = each(spaces)
  expect_repeat("{space}black{space}>{space}white{space},{space}red{space}")
}

test "the key's options repeat the puzzle, whatever the rules start with" with scenarios {
  start = each("", " ", "-", " -", "--", "2", "é", "B=", "B = -")
  expect_repeat("{start}dusk#222222>white")
}

test "the key's options repeat the puzzle, with the marks around a right-to-left name"
    with scenarios {
  expect_repeat(each("שחור#111111>לבן#ffffff", " K = أسود  2 #111111 , white"))
}

test "--proofs prints each question, its answer and every proof" with scenarios {
  expected = """
    1. Which pair of versions does Larch have? bc
      Elder
    2. What is Kestrel's hidden coat? black
      Queenie and Sorrel
    3. Does Myrtle have a copy of brown (b)? no
      Pip
    4. Which pair of versions does Aster have? Bc
      Bramble, Conker and Elder
      Bramble, Dock and Elder
    5. Does Otto have a copy of cream (c)? yes
      Myrtle and Pip
      Ned and Pip
    6. Which pair of versions does Iris have? Bb
      Elder, Jack, Queenie and Sorrel
      Elder, Larch, Queenie and Sorrel
      Elder, Myrtle, Otto, Pip, Queenie and Sorrel
    """

  with_tool(() => {
    expect run_command("--seed 1 --proofs") == printing(expected)
  })
}

test "one line takes the place of more than 20 proofs" with scenarios {
  options = "--seed 102 --masks 'black, white, red' --generations 5 --questions 4 --hide 10"
  expected = """
    1. Which pair of versions does Larch have? WW
      Elsie and Kestrel
    2. Does Holly 2 have a copy of red (R)? no
      Xanthe and Elder 2
    3. Does Una have a copy of black (B)? yes
      More than 20 proofs. Use --mark.
    4. Does Dock have a copy of black (B)? no
      Acorn and Bryony
      Acorn, Conker and Elsie
    """

  with_tool(() => {
    expect run_command("{options} --proofs") == printing(expected)
  })
}

test "--proofs and --mark each need a seed, and don't go together" with scenarios {
  with_tool(() => {
    write_file("class.csv", headings(6))
    ran = run_command(each("--proofs", "--mark class.csv"))
    expect ran.exit_code == 2 and ran.stdout == "" and ran.stderr.contains("--seed")
    both = run_command("--seed 1 --proofs --mark class.csv")
    expect both.exit_code == 2 and both.stdout == "" and both.stderr.contains("together")
  })
}

type Saved = nothing | same_puzzle | other_puzzle | other_key | other_number | empty_sheet

test "marking refuses another puzzle's sheet, and never changes a file" with scenarios {
  with_tool(() => {
    write_file("class.csv", "{headings(2)}\nAl,Bc,Aster,no,\n")
    command = "{small} --seed 7 {each("--proofs", "--mark class.csv")}"
    expected = run_command(command)
    expect expected.exit_code == 0

    (folder, saved) = (each(".", "class"), each(Saved.all))
    match saved {
      :nothing => {}
      :same_puzzle => expect run_command("{small} --seed 7 --out {folder}").exit_code == 0
      :other_puzzle =>
        expect run_command("{small} --seed 7 --hide 50 --out {folder}").exit_code == 0
      :other_key => write_file("{folder}/hares-7-key.svg", "edited")
      :other_number => write_file("{folder}/hares-77-sheet.svg", "another")
      :empty_sheet => write_file("{folder}/hares-7-sheet.svg", "<svg/>")
    }

    earlier = whole_disk()
    out = if folder == "." { "" } else { "--out {folder}" }
    ran = run_command("{command} {out} {each("", "--replace")}")
    expect whole_disk() == earlier
    if saved is :other_puzzle | :empty_sheet {
      expect ran.exit_code == 3 and ran.stdout == "" and ran.stderr.contains("hares-7-sheet.svg")
    } else {
      expect ran == expected
    }
  })
}

fn expect_marks(options: Str, file: Str, expected: Str) {
  with_tool(() => {
    write_file("class.csv", file)
    expect run_command("{options} --mark class.csv") == printing(expected)
  })
}

test "--mark gives each student's score and slips, and each question's totals" with scenarios {
  file = """
    {headings(6)}
    Copies the key,bc,Elder and Larch,Black,Queenie and Sorrel,No,Myrtle and Pip,Bc,"Bramble, Conker and Elder",Yes,"Myrtle, Otto and Pip",Bb,"Elder, Jack, Queenie and Sorrel"
    Other proofs,cb,elder,black,Sorrel Queenie Rosie Elder Jack,n,Pip Pip,cB,Dock Elder Bramble,Y,Ned Pip,bB,Elder Myrtle Otto Pip Kestrel Queenie Sorrel
    Slips,Bc,Elder,,Queenie Sorrel,no,,Bc,Conker Dock Eldr Brambel,yes,Myrtle Jack,Bb,Jack Larch Elder
    Names too many,bc,Elder Jack Bramble Pip,BLACK,Sorrel,maybe,Pip,Bc,Bramble Conker Dock Elder Gorse,yes,Myrtle Ned Pip Jack Elder,Bb,Bramble Conker Dock Gorse Hob Elder Jack Larch
    """

  expected = """
    Copies the key: 12 of 12
    Other proofs: 12 of 12
    Slips: 4 of 12
      1. wrong: "Bc", not bc
      2. no answer
      3. not proved: it could also be yes
      4. no such hare: "Eldr"
      5. not proved: it could also be no
      6. not proved: it could also be bb or bc
    Names too many: 6 of 12
      1. padded
      2. not proved: it could also be brown or cream
      3. wrong: "maybe", not no
      5. padded
      6. not proved: it could also be bb or bc
    Question 1: 3 of 4 right, 2 proved
    Question 2: 3 of 4 right, 2 proved
    Question 3: 3 of 4 right, 2 proved
    Question 4: 4 of 4 right, 3 proved
    Question 5: 4 of 4 right, 2 proved
    Question 6: 4 of 4 right, 2 proved
    """

  expect_marks("--seed 1", file, expected)
}

test "--mark reads a spreadsheet's quotes and line ends, and patches in either order"
    with scenarios {
  file = [
    "\u{feff}NAME,Q1,Why,Q2,Why,Q3,Why,Q4,Why",
    "\"Desk 1, \"\"left\"\"\", cB ,LILY,y,Ulric,White  and Black,\"Lily,",
    "Orla, and Poppy\",Bc,\"Dock,Wick\"",
    ",,,,,,,,",
    "",
    "Desk 2,bc,Lily,Yes,Victor Xanthe,black-and-white,Lily Poppy,Bc,Hob Kit",
    "Desk 3,,,,,black,Lily Moss,,",
    "",
  ].join("\r\n")

  expected = """
    Desk 1, "left": 8 of 8
    Desk 2: 3 of 8
      1. wrong: "bc", not Bc
      2. not proved: it could also be no
      3. not proved: it could also be white
      4. not proved: it could also be BB
    Desk 3: 0 of 8
      1. no answer
      2. no answer
      3. wrong: "black", not black-and-white
      4. no answer
    Question 1: 1 of 3 right, 1 proved
    Question 2: 2 of 3 right, 1 proved
    Question 3: 2 of 3 right, 1 proved
    Question 4: 2 of 3 right, 1 proved
    """

  expect_marks("--seed 6 --masks 'black > cream, white > cream' --questions 4", file, expected)
}

test "a number belongs to the name before it" with scenarios {
  file = """
    Name,A,B,C,D,E,F
    Desk 1,Bc,Ivo,black,Sorrel Tansy Wick gilly 2 Hob 2,no,Dock 2 and Juniper 2 and Larch 2
    Desk 2,Bc,Ivo 2,black,"Conker 2, Dock 2, Elder 2, Finch 2",no,Dock 3 Juniper 2 Larch 2
    """

  expected = """
    Desk 1: 6 of 6
    Desk 2: 3 of 6
      1. not proved: it could also be BB or Bb
      2. not proved: it could also be brown or cream
      3. no such hare: "Dock 3"
    Question 1: 2 of 2 right, 1 proved
    Question 2: 2 of 2 right, 1 proved
    Question 3: 2 of 2 right, 1 proved
    """

  expect_marks("--seed 13 --generations 6 --questions 3 --hide 10", file, expected)
}

test "a class may be empty, and a student's words can't control the screen" with scenarios {
  options = "--seed 13 --generations 6 --questions 3 --hide 10"
  with_tool(() => {
    write_file("empty.csv", headings(3))
    expect run_command("{options} --mark empty.csv")
      == printing([1, 2, 3].map(n => "Question {n}: 0 of 0 right, 0 proved").join("\n"))

    write_file("class.csv", "{headings(3)}\nAl\u{1b}[A,\u{8},,,,,")
    expect run_command("{options} --mark class.csv").stdout
      .starts_with("Al\u{fffd}[A: 0 of 6\n  1. wrong: \"\u{fffd}\", not Bc\n")
  })
}

test "a spreadsheet that's bad or can't be read gets no marks at all" with scenarios {
  file = """
    {headings(6)}
    Desk 1,,,,,,,,,,,,
    Desk 2,bc,Elder,black,Queenie, Sorrel,,,,,,,,
    """

  with_tool(() => {
    write_file("class.csv", file)
    expect run_command("--seed 1 --mark class.csv") == refused(
      2,
      "class.csv: row 3 has 14 cells, not 13: one for the name, and two for each question",
    )

    unreadable = each("missing.csv", ".", "taken/class.csv")
    ran = run_command("--seed 1 --mark {unreadable}")
    expect ran.exit_code == 2 and ran.stdout == "" and ran.stderr.contains(unreadable)
  })
}

test "a forgotten option is blamed on the sheet, and not on the spreadsheet" with scenarios {
  with_tool(() => {
    expect run_command("{small} --seed 7").exit_code == 0
    write_file("class.csv", headings(2))
    expect run_command("--generations 3 --seed 7 --mark class.csv") == refused(
      3,
      "hares-7-sheet.svg isn't this puzzle's sheet. Give the options that made it, which are at the end of its key",
    )
  })
}

fn options_on_key(folder: Str) -> Text {
  printed_options(read_file("{folder}/hares-1-key.svg") else panic("it was saved")).trim()
}

const usual_options =
  "--seed 1 --masks='black > brown > cream' --generations 4 --questions 6 --hide 30"

test "--cover hides more coats, and the key's last line makes the same pages" with scenarios {
  with_tool(() => {
    plain = pages_made_by("--seed 1")
    expect run_command("--seed 1 --cover 'Dock, Ned' --out class") == announcing(1)
    pages = files_in("class")
    for name in ["hares-1-sheet.svg", "hares-1-solved.svg"] {
      expect pages[name].count(">hidden<") == plain[name].count(">hidden<") + 2
    }

    expect options_on_key("class") == "{usual_options} --cover='Dock, Ned'"
    expect pages_made_by(options_on_key("class")) == pages
    for names in ["ned and DOCK Rosie,Ned", "Ned\u{a0}Dock\u{b}"] {
      expect run_command("--seed 1 --cover '{names}' --out class") == announcing(1)
    }
  })
}

test "covering no new hare makes the plain puzzle" with scenarios {
  with_tool(() => {
    plain = pages_made_by("--seed 1")
    for names in ["", " , and ", "Rosie kestrel Rosie"] {
      expect pages_made_by("--seed 1 --cover '{names}'") == plain
    }
  })
}

test "a covered puzzle and the plain one don't pass for each other" with scenarios {
  with_tool(() => {
    (plain, covered) = ("--seed 1", "--seed 1 --cover 'Dock, Ned'")
    (earlier, later) = each((plain, covered), (covered, plain))
    expect run_command("{earlier} --out class").exit_code == 0
    pages = files_in("class")
    for job in ["", "--proofs"] {
      ran = run_command("{later} {job} --out class")
      expect ran.exit_code == 3 and ran.stdout == "" and ran.stderr.contains("hares-1-sheet.svg")
      expect files_in("class") == pages
    }

    expect run_command("{later} --replace --out class").exit_code == 0
    expect files_in("class") == pages_made_by(later)
  })
}

test "--proofs leaves out those that need a covered coat" with scenarios {
  expected = """
    1. Which pair of versions does Larch have? bc
      Elder
    2. What is Kestrel's hidden coat? black
      Queenie and Sorrel
    3. Does Myrtle have a copy of brown (b)? no
      Pip
    4. Which pair of versions does Aster have? Bc
      Bramble, Conker and Elder
    5. Does Otto have a copy of cream (c)? yes
      Myrtle and Pip
    6. Which pair of versions does Iris have? Bb
      Elder, Jack, Queenie and Sorrel
      Elder, Larch, Queenie and Sorrel
      Elder, Myrtle, Otto, Pip, Queenie and Sorrel
    """

  with_tool(() => {
    expect run_command("--seed 1 --cover 'Dock, Ned'").exit_code == 0
    for names in ["Dock Ned", "Dock & Ned."] {
      expect run_command("--seed 1 --cover '{names}' --proofs") == printing(expected)
    }
  })
}

test "covering can leave few enough proofs to list" with scenarios {
  options = "--seed 102 --masks 'black, white, red' --generations 5 --questions 4 --hide 10"
  expected = """
    1. Which pair of versions does Larch have? WW
      Elsie and Kestrel
    2. Does Holly 2 have a copy of red (R)? no
      Xanthe and Elder 2
    3. Does Una have a copy of black (B)? yes
      Otto and Vetch
      Otto and Xanthe
      Elsie, Kestrel and Vetch
      Elsie, Kestrel and Xanthe
      Otto, Zeke and Bramble 2
      Acorn, Bryony, Kestrel and Vetch
      Acorn, Bryony, Kestrel and Xanthe
      Elsie, Kestrel, Zeke and Bramble 2
      Acorn, Bryony, Kestrel, Zeke and Bramble 2
    4. Does Dock have a copy of black (B)? no
      Acorn and Bryony
    """

  with_tool(() => {
    expect run_command("{options} --cover 'aster 2, Dock 2, Willow, Yew and Conker' --proofs")
      == printing(expected)
  })
}

test "--mark ignores a covered hare, like any that's hidden" with scenarios {
  file = """
    {headings(6)}
    Copies the key,bc,Elder and Larch,Black,Queenie and Sorrel,No,Myrtle and Pip,Bc,"Bramble, Conker and Elder",Yes,"Myrtle, Otto and Pip",Bb,"Elder, Jack, Queenie and Sorrel"
    Names covered hares,bc,Elder Dock Ned Jack,black,Queenie Sorrel,no,Pip,Bc,Bramble Dock Elder,yes,Ned Pip,Bb,Elder Larch Queenie Sorrel
    """

  expected = """
    Copies the key: 12 of 12
    Names covered hares: 10 of 12
      4. not proved: it could also be bc or cc
      5. not proved: it could also be no
    Question 1: 2 of 2 right, 2 proved
    Question 2: 2 of 2 right, 2 proved
    Question 3: 2 of 2 right, 2 proved
    Question 4: 2 of 2 right, 1 proved
    Question 5: 2 of 2 right, 1 proved
    Question 6: 2 of 2 right, 2 proved
    """

  expect_marks("--seed 1 --cover 'Dock, Ned'", file, expected)
}

test "--cover needs a seed, even if it names nobody" with scenarios {
  with_tool(() => {
    ran = run_command("--cover {each("Dock", "''")}")
    expect ran.exit_code == 2 and ran.stdout == "" and ran.stderr.contains("--seed")
  })
}

test "a wrong name or a coat that's needed is refused, and no file changes" with scenarios {
  unsettled = "the coats that are left don't settle question 4, about Aster. Cover fewer hares. Without --cover, --proofs lists the relatives that settle it"
  (names, message) = each(
    ("Dock, Nedd", "no such hare: \"Nedd\""),
    ("Elder, dOCK 2, Nedd", "no such hare: \"dOCK 2\""),
    ("Dock, Conker", unsettled),
    ("Conker, Dock", unsettled),
  )

  with_tool(() => {
    expect run_command("--seed 1").exit_code == 0
    write_file("class.csv", headings(6))
    earlier = whole_disk()
    for job in ["--replace", "--out new", "--proofs", "--mark class.csv"] {
      expect run_command("--seed 1 --cover '{names}' {job}") == refused(2, "--cover: {message}")
      expect whole_disk() == earlier
    }
  })
}

test "one full stop is ignored after an answer or a list, but not after a name" with scenarios {
  file = """
    {headings(6)}
    Copies the key,bc.,Elder and Larch.,Black.,Queenie and Sorrel.,No.,Myrtle and Pip.,Bc.,"Bramble, Conker and Elder.",Yes.,"Myrtle, Otto and Pip.",Bb.,"Elder, Jack, Queenie and Sorrel."
    Desk no.,bb.,Elder.,.,Queenie Sorrel,n.,Pip .,Bc,Bramble Dock Eldr.,yes..,Ned Pip,bB.,.
    """

  expected = """
    Copies the key: 12 of 12
    Desk no.: 4 of 12
      1. wrong: "bb", not bc
      2. no answer
      4. no such hare: "Eldr"
      5. wrong: "yes.", not yes
      6. not proved: it could also be BB, Bc, bb, bc or cc
    Question 1: 1 of 2 right, 1 proved
    Question 2: 1 of 2 right, 1 proved
    Question 3: 2 of 2 right, 2 proved
    Question 4: 2 of 2 right, 1 proved
    Question 5: 1 of 2 right, 1 proved
    Question 6: 2 of 2 right, 1 proved
    """

  expect_marks("--seed 1", file, expected)
}

test "one full stop is ignored after --cover" with scenarios {
  with_tool(() => {
    expect pages_made_by("--seed 1 --cover 'Dock, Ned. '")
      == pages_made_by("--seed 1 --cover 'Dock, Ned'")
    expect run_command("--seed 1 --cover Ned..") == refused(2, "--cover: no such hare: \"Ned.\"")
  })
}

const turkish = "--masks 'siyah#111111 > gri#888888 > beyaz#ffffff'"
const greek = "--masks 'μαύρο#111111 > καφέ#884422 > λευκό#ffffff'"

test "a coat in Greek capitals is right" with scenarios {
  file = """
    {headings(3)}
    Capitals,ab,Ned,ΜΑΥΡΟ,Gilly Jack,Ab,Kestrel Larch Myrtle
    Copies the key,ab.,Ned and Ulric.,Μαύρο.,Gilly and Jack.,Ab.,"Kestrel, Larch and Myrtle."
    Slips,ab,Ned,ΚΑΦΕ,Gilly Jack,Ab,Kestrel Larch Myrtle
    """

  expected = """
    Capitals: 6 of 6
    Copies the key: 6 of 6
    Slips: 4 of 6
      2. wrong: "ΚΑΦΕ", not μαύρο
    Question 1: 3 of 3 right, 3 proved
    Question 2: 2 of 3 right, 2 proved
    Question 3: 3 of 3 right, 3 proved
    """

  expect_marks("--seed 5 {greek} --questions 3", file, expected)
}

test "coats that a student's answer can't tell apart are refused" with scenarios {
  with_tool(() => {
    expect run_command("--seed 1 --masks 'kır#111111 > kir#888888 > beyaz#ffffff'") == refused(
      2,
      "--masks: \"kır\" and \"kir\" would be marked as the same coat, so rename a version",
    )
  })
}

test "a pair may be in words or have a slash, and & separates hares" with scenarios {
  file = """
    {headings(6)}
    In words,brown and cream,Elder,black,Queenie & Sorrel,no,Pip,Cream-and-Black.,"Bramble, Dock & Elder",yes,Ned&Pip,b/B,Elder Jack Queenie Sorrel
    Slips,B/c,Elder,black and black,Queenie Sorrel,no,Pip,black,Bramble Dock Elder,yes,Ned & Pipp,black and cream,Elder Jack Queenie Sorrel
    """

  expected = """
    In words: 12 of 12
    Slips: 3 of 12
      1. wrong: "B/c", not bc
      2. wrong: "black and black", not black
      4. wrong: "black", not Bc
      5. no such hare: "Pipp"
      6. wrong: "black and cream", not Bb
    Question 1: 1 of 2 right, 1 proved
    Question 2: 1 of 2 right, 1 proved
    Question 3: 2 of 2 right, 2 proved
    Question 4: 1 of 2 right, 1 proved
    Question 5: 2 of 2 right, 1 proved
    Question 6: 1 of 2 right, 1 proved
    """

  expect_marks("--seed 1", file, expected)
}

test "a coat or a pair may be in Turkish capitals, but the case of letters matters" with scenarios {
  file = """
    {headings(6)}
    Capitals,GRİ AND BEYAZ,Elder,SİYAH,Queenie Sorrel,NO,Pip,S/b,Bramble Dock Elder,YES,Ned Pip,gri and SIYAH,Elder Jack Queenie Sorrel
    Slips,GB,Elder,GRİ,Queenie Sorrel,no,Pip,Sb,Bramble Dock Elder,yes,Ned Pip,Sg,Elder Jack Queenie Sorrel
    """

  expected = """
    Capitals: 12 of 12
    Slips: 8 of 12
      1. wrong: "GB", not gb
      2. wrong: "GRİ", not siyah
    Question 1: 1 of 2 right, 1 proved
    Question 2: 1 of 2 right, 1 proved
    Question 3: 2 of 2 right, 2 proved
    Question 4: 2 of 2 right, 2 proved
    Question 5: 2 of 2 right, 2 proved
    Question 6: 2 of 2 right, 2 proved
    """

  expect_marks("--seed 1 {turkish}", file, expected)
}

test "a pair may be in Greek capitals, and needs both names" with scenarios {
  file = """
    {headings(3)}
    Capitals,ΛΕΥΚΟ and ΛΕΥΚΟ,Clover Finch,yes,Clover Finch,ΚΑΦΕ AND ΛΕΥΚΟ,Aster Clover Daisy
    Slips,λευκό,Clover Finch,yes,Clover Finch,ΜΑΥΡΟ and ΚΑΦΕ,Aster Clover Daisy
    """

  expected = """
    Capitals: 6 of 6
    Slips: 2 of 6
      1. wrong: "λευκό", not bb
      3. wrong: "ΜΑΥΡΟ and ΚΑΦΕ", not ab
    Question 1: 1 of 2 right, 1 proved
    Question 2: 2 of 2 right, 2 proved
    Question 3: 1 of 2 right, 1 proved
    """

  expect_marks("--seed 8 {greek} --questions 3", file, expected)
}

test "a name that would read as a choice of coats is refused" with scenarios {
  with_tool(() => {
    expect run_command("--seed 1 --masks 'black or tan#553311 > black > tan'") == refused(
      2,
      "--masks: \"black or tan\" would read as a choice of coats. Write it without \"or\", or with hyphens, as in black-or-tan",
    )
  })
}

test "the marks around a copied name are neither judged nor quoted back" with scenarios {
  options = "--seed 1 --masks 'שחור#111111 > חום#884422 > לבן#ffffff'"
  with_tool(() => {
    rows = ["שחור", "לבן"].map(name => "Al,,,\u{2067}{name}\u{2069}.,Queenie Sorrel,,,,,,,,")
    write_file("class.csv", "{headings(6)}\n{rows.join("\n")}")
    printed = run_command("{options} --mark class.csv").stdout
    expect printed.starts_with("Al: 2 of 12\n")
      and printed.contains("2. wrong: \"לבן\", not שחור\n")
  })
}

test "a page that's left from a longer key is in the way, even with no other" with scenarios {
  with_tool(() => {
    write_file("week2/hares-2-key-2.svg", "<svg/>")
    expect run_command("--seed 2 --out week2") == refused(
      3,
      "hares-2-key-2.svg is already there, and isn't a page of this puzzle, so nothing was saved. Use another --seed or --out, or add --replace to replace the old puzzle",
    )
  })
}

test "--proofs uses the teacher's own names and letters" with scenarios {
  options = "--seed 7 --masks 'M=moonlit#c8d0ff > m=dusk#554477' --generations 3 --questions 3"
  expected = """
    1. Does Fern have a copy of dusk (m)? yes
      Gilly
    2. Which pair of versions does Bryony have? Mm
      Clover
      Dock
    3. What is Elsie's hidden coat? moonlit
      Ivo and Kit
    """

  with_tool(() => {
    expect run_command("{options} --proofs") == printing(expected)
  })
}

test "--mark goes by the new key once a cited coat is covered" with scenarios {
  file = """
    {headings(6)}
    New key,bc,Elder,black,Queenie Sorrel,no,Pip,Bc,"Bramble, Dock and Elder",yes,Ned Pip,Bb,Elder Jack Queenie Sorrel
    Old key,bc,Elder,black,Queenie Sorrel,no,Pip,Bc,"Bramble, Conker and Elder",yes,Ned Pip,Bb,Elder Jack Queenie Sorrel
    Too many,bc,Elder,black,Queenie Sorrel,no,Pip,Bc,Bramble Dock Elder Jack Larch Pip,yes,Ned Pip,Bb,Elder Jack Queenie Sorrel
    """

  expected = """
    New key: 12 of 12
    Old key: 11 of 12
      4. not proved: it could also be bc or cc
    Too many: 11 of 12
      4. padded
    Question 1: 3 of 3 right, 3 proved
    Question 2: 3 of 3 right, 3 proved
    Question 3: 3 of 3 right, 3 proved
    Question 4: 3 of 3 right, 1 proved
    Question 5: 3 of 3 right, 3 proved
    Question 6: 3 of 3 right, 3 proved
    """

  expect_marks("--seed 1 --cover Conker", file, expected)
}

test "right-to-left names may be copied from the key as a coat or a pair" with scenarios {
  file = """
    {headings(6)}
    Copies the key,ab.,Elder and Larch.,\u{2067}שחור\u{2069}.,Queenie and Sorrel.,No.,Pip,\u{2067}לבן\u{2069} and \u{2067}שחור\u{2069},Bramble Dock Elder,Yes.,Ned Pip,Aa.,Elder Jack Queenie Sorrel
    Slips,ab,Elder,\u{2067}לבן\u{2069}.,Queenie Sorrel,no,Pip,Ab,Bramble Dock Elder,yes,Ned Pip,Aa,Elder Jack Queenie Sorrel
    """

  expected = """
    Copies the key: 12 of 12
    Slips: 10 of 12
      2. wrong: "לבן", not שחור
    Question 1: 2 of 2 right, 2 proved
    Question 2: 1 of 2 right, 1 proved
    Question 3: 2 of 2 right, 2 proved
    Question 4: 2 of 2 right, 2 proved
    Question 5: 2 of 2 right, 2 proved
    Question 6: 2 of 2 right, 2 proved
    """

  expect_marks("--seed 1 --masks 'שחור#111111 > חום#884422 > לבן#ffffff'", file, expected)
}

test "the ring of å is an accent, but the stroke of ø is part of the letter" with scenarios {
  file = """
    {headings(6)}
    Danish keys,blå and hvid,Elder,RØD,Queenie Sorrel,no,Pip,R/h,Bramble Dock Elder,yes,Ned Pip,RØD AND BLÅ,Elder Jack Queenie Sorrel
    English keys,bla and hvid,Elder,rod,Queenie Sorrel,no,Pip,Rh,Bramble Dock Elder,yes,Ned Pip,rod and bla,Elder Jack Queenie Sorrel
    """

  expected = """
    Danish keys: 12 of 12
    English keys: 8 of 12
      2. wrong: "rod", not rød
      6. wrong: "rod and bla", not Rb
    Question 1: 2 of 2 right, 2 proved
    Question 2: 1 of 2 right, 1 proved
    Question 3: 2 of 2 right, 2 proved
    Question 4: 2 of 2 right, 2 proved
    Question 5: 2 of 2 right, 2 proved
    Question 6: 1 of 2 right, 1 proved
    """

  expect_marks("--seed 1 --masks 'rød#aa2222 > blå#2244aa > hvid#ffffff'", file, expected)
}
