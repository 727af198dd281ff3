import ./gene { Pair }
import ./masks

test "each right-to-left name has its own marks, and its capital goes inside them" {
  parsed = masks.parse("dark חום#884422, לבן#ffffff")
  (plain, patched) = (Coat.plain(0), Coat.patched(Pair(0, 1)))
  (brown, white) = (direction.isolated("dark חום"), direction.isolated("לבן"))
  expect version_text(parsed, 0) == brown and coat_text(parsed, plain) == brown
  expect coat_text(parsed, patched) == "{brown} and {white}"
  expect capitalized_coat_text(parsed, plain) == direction.isolated("Dark חום")
  expect capitalized_coat_text(parsed, patched) == "{direction.isolated("Dark חום")} and {white}"
  expect unmarked_coat_text(parsed, patched) == "dark חום and לבן"
}
