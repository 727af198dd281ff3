const two_page_key = Pages { seed: 3, sheet: "s", key: ["k1", "k2"], solved: "v" }

expect two_page_key.files().map((name, svg) => "{name} {svg}")
  == ["hares-3-key.svg k1", "hares-3-key-2.svg k2", "hares-3-solved.svg v", "hares-3-sheet.svg s"]

expect two_page_key.is_surplus("hares-3-key-{each(3, 4, 10, 500)}.svg")

test "other puzzles' pages and the teacher's own files aren't surplus" {
  ending = each("", "-", "-0", "-1", "-2", "-03", "-+3", "--3", "-3 copy", "-3.svg", "-old", "-2-3")
  expect not two_page_key.is_surplus("hares-3-key{ending}.svg")
  expect not two_page_key.is_surplus(
    each(
      "hares-33-key-3.svg",
      "hares-3-sheet-3.svg",
      "hares-3-key-3.pdf",
      "hares-3-key-3",
      "my-hares-3-key-3.svg",
      "",
    )
  )
}
