// The key's last line makes the same pages again.
import shlex
import server/scenarios { read_file, run_command }
import ./helpers { printed_options, small, with_tool }

fn expect_repeat(rules: Str) {
  with_tool(() => {
    expect run_command("{small} --seed 7 --masks={shlex.quote(rules)}").exit_code == 0
    printed = printed_options(read_file("hares-7-key.svg") else panic("it was saved"))
    expect printed.char_list().all(c => c == ' ' or not c.is_space())
    expect run_command("{printed} --out again").exit_code == 0
    for page in ["sheet", "key", "solved"] {
      expect read_file("again/hares-7-{page}.svg") == read_file("hares-7-{page}.svg")
    }
  })
}

test "the key's options repeat the puzzle, whatever kind of space the rules have" with scenarios {
  spaces =
    List.filled_by(0x10000, n => u32(n)).filter_map(n => Char.of(n)).filter(c => c.is_space())
  space = each(spaces)
  expect_repeat("{space}black{space}>{space}white{space},{space}red{space}")
}

test "the key's options repeat the puzzle, whatever the rules start with" with scenarios {
  start = each("", " ", "-", " -", "--", "2", "é", "B=", "B = -")
  expect_repeat("{start}dusk#222222>white")
}

test "the key's options repeat the puzzle, with the marks around a right-to-left name"
    with scenarios {
  expect_repeat(each("שחור#111111>לבן#ffffff", " K = أسود  2 #111111 , white"))
}
