fn rows_of(file: [u8]) -> List<Text> {
  students(file, 1).map(each => "{each.name}|{each.responses[0].answer}|{each.responses[0].hares}")
}

fn refusal(file: [u8]) -> Text {
  _ = students(file, 1) catch e { return e.message() }
  "accepted"
}

test "cells are trimmed, spaces are joined and empty rows are skipped" {
  lines = [
    "",
    " nAME ,,",
    "\"Desk 1, \"\"left\"\"\",\u{a0}B \t c ,\"Lily,\n\n Orla\"",
    " , ,\"\",,,",
    "",
    "Zoë,,",
  ]

  ending = each("\n", "\r\n")
  file = "{each("", "\u{feff}")}{lines[each(0, 1)..].join("\n")}{each("", "\n")}"
  expect rows_of(file.replace("\n", ending)) == ["Desk 1, \"left\"|B c|Lily, Orla", "Zoë||"]
}

expect rows_of("\u{feff}\"Name\",1,Coats\n").is_empty()
expect rows_of("Name,1,Coats\nAl,,{"x".repeat(2_000_000)}").size == 1

expect refusal(each("", "\u{feff}", ",,\n", "Al,bc,Pip\n", "Names,1,Coats\n", ",1,Coats\n"))
  == "row 1 should have the headings, starting with \"Name\""

expect refusal("\nName,1,Coats,2,Coats\n")
  == "row 2 has 5 cells, not 3: one for the name, and two for each question"

test "the first bad row is named, counting empty rows and not the lines within a cell" {
  above = "Name,1,Coats\n\nAl,bc,\"Pip\n\nNed\"\n,,\n"
  below = each("", "\n,no name,\n")
  expect refusal("{above} ,bc,Pip{below}") == "row 5 has no name"
  expect refusal("{above}Bo{below}").starts_with("row 5 has 1 cell, not 3")
  expect refusal("{above}Bo,bc,Pip,{below}").starts_with("row 5 has 4 cells, not 3")
  for bad in ["Bo,bc,\"Pip", "Bo,b\"c,Pip", "Bo,bc,\"Pip\nNed\"x", "Bo,bc,Pip\rCy,bc,Pip"] {
    expect refusal("{above}{bad}{below}").starts_with("row 5 isn't CSV in UTF-8: ")
  }

  latin_1: List<u8> = ['Z', 'o', 0xeb]
  expect refusal(concat([above, latin_1, ",,", below])).starts_with("row 5 isn't CSV in UTF-8: ")
  expect refusal(concat([above, ",bc,\n", latin_1])) == "row 5 has no name"
}

test "any file is read whole or refused" (file: List<u8>) {
  read = students(concat(["Name,1,Coats\n", file]), 1) catch _ { return }
  expect read.all(each => not each.name.is_empty() and each.responses.size == 1)
}
