// Runs the real main on a simulated machine, for the tests in this folder.
import server/scenarios {
  CommandResult, main_host, read_file, remove_file, run_command, write_file,
}
import ../main

pub fn with_tool(scene: fn()) {
  scenarios.run(main.main, autostart: false, files: [("taken", "a file")], scene)
}

pub const small = "--generations 3 --questions 2"

pub fn printing(lines: Str) -> CommandResult { CommandResult { stdout: "{lines}\n" } }

// What a run prints when it saves a puzzle whose key has one page.
pub fn announcing(seed: Int) -> CommandResult {
  printing(
    "For the class: hares-{seed}-sheet.svg\nFor you: hares-{seed}-key.svg and hares-{seed}-solved.svg"
  )
}

pub fn refused(exit_code: u8, message: Str) -> CommandResult {
  CommandResult { exit_code, stderr: "hares: {message}\n" }
}

// A spreadsheet's first row, as in "Name,1,Coats,2,Coats".
pub fn headings(questions: Size) -> Text {
  "Name" + List.filled_by(questions, at => ",{at + 1},Coats").join("")
}

pub fn expect_marks(options: Str, file: Str, expected: Str) {
  with_tool(() => {
    write_file("class.csv", file)
    expect run_command("{options} --mark class.csv") == printing(expected)
  })
}

// Returns each file's name and contents.
pub fn files_in(folder: Str) -> Map<Text, Text> {
  var files = Map<Text, Text>()
  for path in main_host().edit_disk(disk => disk.files.keys()) {
    name = path.strip_prefix("{folder}/") else continue
    files[name] = read_file(path) else panic("it's listed")
  }

  files
}

pub fn whole_disk() -> Map<Text, List<u8>> { main_host().edit_disk(disk => disk.files) }

// Returns the pages that these options save in an empty folder.
pub fn pages_made_by(options: Str) -> Map<Text, Text> {
  expect run_command("{options} --out empty").exit_code == 0
  pages = files_in("empty")
  for name, _ in pages { remove_file("empty/{name}") }
  pages
}

// What a teacher would type from the last lines of the key.
pub fn printed_options(saved_key: Str) -> Text {
  (_, some(footer)) = saved_key.cut_text("To make this puzzle again: ") else panic("it's there")
  rows = footer.split('>').map(piece => Text(piece.cut('<').0.trim()))
  rows.join(" ").replace("&#39;", "'").replace("&gt;", ">")
}
