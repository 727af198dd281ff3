// A plain run, and options that are refused.
import server/scenarios { read_file, run_command, write_file }
import ./helpers { announcing, headings, refused, small, with_tool }

test "the same seed saves the same puzzle" with scenarios {
  with_tool(() => {
    expect run_command("{small} --seed 7") == announcing(7)
    expect run_command("{small} --seed 7 --out new/folder").exit_code == 0
    saved = read_file("hares-7-sheet.svg") else panic("it was saved")
    expect saved.starts_with("<svg ") and saved.count(">Answer</text>") == 2
    expect read_file("new/folder/hares-7-sheet.svg") == saved
    answers = read_file("hares-7-key.svg") else panic("it was saved")
    expect answers.count("Settled by") == 2 and not saved.contains("Settled by")
    expect read_file("new/folder/hares-7-key.svg") == answers
  })
}

test "with no seed, each run makes a fresh puzzle" with scenarios {
  with_tool(() => {
    expect run_command(small).stdout != run_command(small).stdout
  })
}

test "each failure has a message and an exit code" with scenarios {
  with_tool(() => {
    for seed in ["", "--seed 1"] {
      for rules in ["black>white>black", "black > white > red, red > black"] {
        expect run_command("{seed} --masks '{rules}'")
          == refused(2, "--masks: the rules go in a circle, so black would mask itself")
      }

      expect run_command("{seed} --generations 2 --hide 100") == refused(
        1,
        "the families that were bred had at most 0 questions to ask, not 6. Try fewer --questions, more --generations or another --hide",
      )
    }

    expect run_command("{small} --out taken").exit_code == 3
    for option in ["--generations 1", "--questions 0", "--hide 101", "--seed -1"] {
      expect run_command(option).exit_code == 2
    }
  })
}

test "more than 100 generations are refused, with the limit" with scenarios {
  with_tool(() => {
    ran = run_command("--seed 1 --generations 101")
    expect ran.exit_code == 2 and ran.stdout == "" and ran.stderr.contains("100")
  })
}

test "--proofs and --mark each need a seed, and don't go together" with scenarios {
  with_tool(() => {
    write_file("class.csv", headings(6))
    ran = run_command(each("--proofs", "--mark class.csv"))
    expect ran.exit_code == 2 and ran.stdout == "" and ran.stderr.contains("--seed")
    both = run_command("--seed 1 --proofs --mark class.csv")
    expect both.exit_code == 2 and both.stdout == "" and both.stderr.contains("together")
  })
}

test "--cover needs a seed, even if it names nobody" with scenarios {
  with_tool(() => {
    ran = run_command("--cover {each("Dock", "''")}")
    expect ran.exit_code == 2 and ran.stdout == "" and ran.stderr.contains("--seed")
  })
}

test "coats that a student's answer can't tell apart are refused" with scenarios {
  with_tool(() => {
    expect run_command("--seed 1 --masks 'kır#111111 > kir#888888 > beyaz#ffffff'") == refused(
      2,
      "--masks: \"kır\" and \"kir\" would be marked as the same coat, so rename a version",
    )
  })
}

test "a name that would read as a choice of coats is refused" with scenarios {
  with_tool(() => {
    expect run_command("--seed 1 --masks 'black or tan#553311 > black > tan'") == refused(
      2,
      "--masks: \"black or tan\" would read as a choice of coats. Write it without \"or\", or with hyphens, as in black-or-tan",
    )
  })
}
