import ./masks

expect gene_text(masks.parse("black > brown > cream"))
  == "The gene has 3 versions (alleles): black (B), brown (b) and cream (c). Black masks brown and cream. Brown masks cream."

expect gene_text(masks.parse("black > cream, white > cream"))
  == "The gene has 3 versions (alleles): black (B), white (W) and cream (c). Black masks cream. White masks cream. When neither of a hare's two versions masks the other, both show as patches."

expect gene_text(masks.parse("red, white"))
  == "The gene has 2 versions (alleles): red (R) and white (W). When neither of a hare's two versions masks the other, both show as patches."

test "a version called black and tan doesn't read as two versions" {
  expect gene_text(masks.parse("agouti > black and tan#553311 > black"))
    .ends_with("Agouti masks black-and-tan and black. Black-and-tan masks black.")
}
