// What a run may do to the pages in its folder: with --seed, with --replace too, with neither, and
// when something goes wrong.
import server/scenarios {
  check_all_or_nothing, check_concurrent, main_host, read_file, remove_file, run_command,
  write_file,
}
import ./helpers { announcing, files_in, pages_made_by, refused, small, with_tool }

// Names this long give even a small puzzle a key with several pages.
const two_page_key = "{small} --masks '{"very ".repeat(600)}pale#eeeeee > black'"
const three_page_key = "{small} --masks '{"very ".repeat(1200)}pale#eeeeee > black'"

test "using a seed again with other options keeps the first puzzle" with scenarios {
  with_tool(() => {
    expect run_command("--seed 1") == announcing(1)
    earlier = read_file("hares-1-key.svg")
    ran = run_command("--seed 1 --masks 'black > white'")
    expect ran.exit_code == 3 and ran.stdout == "" and ran.stderr.contains("--replace")
    expect read_file("hares-1-key.svg") == earlier
    expect run_command("--seed 1") == announcing(1)
  })
}

type PageState = missing | same | altered | emptied

test "a named seed restores its missing pages, unless any page differs" with scenarios {
  with_tool(() => {
    options = "{small} --seed 7"
    pages = pages_made_by(options)
    for name, svg in pages {
      match each(PageState.all) {
        :missing => {}
        :same => write_file("class/{name}", svg)
        :altered => write_file("class/{name}", svg.replace("</svg>", "</SVG>"))
        :emptied => write_file("class/{name}", "")
      }
    }

    earlier = files_in("class")
    differing = earlier.keys().filter(name => earlier[name] != pages[name])
    ran = run_command("{options} --out class")
    if differing.is_empty() {
      expect ran.exit_code == 0 and files_in("class") == pages
    } else {
      expect ran.exit_code == 3 and ran.stdout == "" and files_in("class") == earlier
      expect ran.stderr.contains("--replace") and differing.any(name => ran.stderr.contains(name))
    }
  })
}

test "a key's later pages are restored and guarded too, and so is one that's left over"
    with scenarios {
  with_tool(() => {
    command = "{three_page_key} --seed 7 --out class"
    expect run_command(command).exit_code == 0
    pages = files_in("class")
    remove_file("class/hares-7-key-2.svg")
    expect run_command(command).exit_code == 0 and files_in("class") == pages

    other = "hares-7-key-{each(2, 3, 4, 12)}.svg"
    write_file("class/{other}", "another puzzle's")
    earlier = files_in("class")
    ran = run_command(command)
    expect ran.exit_code == 3 and ran.stdout == "" and files_in("class") == earlier
    expect ran.stderr.contains(other) and ran.stderr.contains("--replace")
    expect run_command("{command} --replace").exit_code == 0 and files_in("class") == pages
  })
}

test "a page that's left from a longer key is in the way, even with no other" with scenarios {
  with_tool(() => {
    write_file("week2/hares-2-key-2.svg", "<svg/>")
    expect run_command("--seed 2 --out week2") == refused(
      3,
      "hares-2-key-2.svg is already there, and isn't a page of this puzzle, so nothing was saved. Use another --seed or --out, or add --replace to replace the old puzzle",
    )
  })
}

test "--replace saves the same pages as a run in an empty folder" with scenarios {
  with_tool(() => {
    expect run_command("{each(small, three_page_key)} --seed 7 --out class").exit_code == 0
    later = "{each(small, "{small} --masks red,white", two_page_key)} --seed 7"
    expect run_command("{later} --replace --out class").exit_code == 0
    expect files_in("class") == pages_made_by(later)
    expect files_in("class").all((_, svg) => not svg.contains("replace"))
  })
}

test "--replace leaves other puzzles and the teacher's own files alone" with scenarios {
  with_tool(() => {
    others = ["hares-77-key-2.svg", "hares-7-key-old.svg", "hares-7-key-2.pdf", "hares-8-sheet.svg"]
    for name in others { write_file(name, "kept") }
    expect run_command("{two_page_key} --seed 7").exit_code == 0
    expect run_command("{small} --seed 7 --replace").exit_code == 0
    expect others.all(name => read_file(name) == "kept")
  })
}

test "a fresh puzzle doesn't replace one that happens to have its number" with scenarios {
  with_tool(() => {
    expect run_command("{small} --seed 7").exit_code == 0
    earlier = read_file("hares-7-key.svg")
    Random.below.answer_next(7)
    expect run_command("{small} --masks red,white").exit_code == 0
    expect read_file("hares-7-key.svg") == earlier
  })
}

test "with no seed, a run adds three pages and changes no file" with scenarios {
  with_tool(() => {
    folder = each(".", "week2")
    page = each("sheet", "key", "key-2", "key-12", "solved")
    taken = 1 + each(0..3)
    for seed in 0..taken { write_file("{folder}/hares-{seed}-{page}.svg", "kept") }
    for seed in 0..=taken { Random.below.answer_next(seed) }

    expect run_command("{small} --out {folder} {each("", "--replace")}").exit_code == 0
    for name in ["sheet", "key", "solved"] {
      expect read_file("{folder}/hares-{taken}-{name}.svg")?.starts_with("<svg ") == true
    }

    for name in ["sheet", "key", "key-2", "key-12", "solved"] {
      for seed in 0..taken {
        kept: Text? = if name == page { "kept" } else { none }
        expect read_file("{folder}/hares-{seed}-{name}.svg") == kept
      }
    }
  })
}

test "a failing disk never leaves a sheet beside another puzzle's key" with scenarios {
  with_tool(() => {
    (earlier, later) = ("{small} --seed 7", "{small} --seed 7 --masks red,white --replace")
    expect run_command(earlier).exit_code == 0
    changes_that_work = each(0..30)
    main_host().edit_disk(disk => { disk.failing_changes = [changes_that_work] })
    exit_code = run_command(later).exit_code
    if read_file("hares-7-sheet.svg") is some(saved) {
      is_later = saved.contains("red (R)")
      expect read_file("hares-7-key.svg")?.contains("red (R)") == is_later
      expect read_file("hares-7-solved.svg")?.contains(">RR<") == is_later
      expect exit_code == 3 or (exit_code == 0 and is_later)
    } else {
      expect exit_code == 3
    }
  })
}

// A save that was killed may leave a hidden file.
fn without_hidden(take files: Map<Text, Text>) -> Map<Text, Text> {
  files.retain((name, _) => not name.starts_with("."))
  files
}

test "whatever stops --replace, the pages are one puzzle's, and a rerun finishes" with scenarios {
  set_time_limit(120s)
  with_tool(() => {
    (earlier, later) = ("{three_page_key} --seed 7", "{two_page_key} --seed 7")
    puzzles = [pages_made_by(earlier), pages_made_by(later)]
    expect puzzles.map(pages => pages.size) == [5, 4]
    expect run_command("{earlier} --out class").exit_code == 0
    simulate(() => { _ = run_command("{later} --replace --out class") })

    left = without_hidden(files_in("class"))
    expect puzzles.any(pages => left.all((name, svg) => pages.get(name) == svg))
    expect not left.has("hares-7-sheet.svg") or puzzles.has(left)
    expect run_command("{later} --replace --out class").exit_code == 0
    expect without_hidden(files_in("class")) == puzzles[1]
  })
}

test "a missing page is restored for good, and the others are never lost" with scenarios {
  with_tool(() => {
    expect run_command("{small} --seed 7").exit_code == 0
    remove_file("hares-7-key.svg")
    check_all_or_nothing("{small} --seed 7")
  })
}

test "two runs at once never leave a sheet beside the other's key" with scenarios {
  options = "{small} --seed 7 {each("", "--replace")}"
  with_tool(() => check_concurrent(options, "{options} --masks red,white"))
}

test "two runs at once never mix the pages of long keys" with scenarios {
  set_time_limit(120s)
  options = "--seed 7 {each("", "--replace")}"
  with_tool(() => check_concurrent("{two_page_key} {options}", "{three_page_key} {options}"))
}
