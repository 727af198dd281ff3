// The ways in which a student may write an answer or a list of hares.
import server/scenarios { run_command, write_file }
import ./helpers { expect_marks, headings, with_tool }

test "a number belongs to the name before it" with scenarios {
  file = """
    Name,A,B,C,D,E,F
    Desk 1,Bc,Ivo,black,Sorrel Tansy Wick gilly 2 Hob 2,no,Dock 2 and Juniper 2 and Larch 2
    Desk 2,Bc,Ivo 2,black,"Conker 2, Dock 2, Elder 2, Finch 2",no,Dock 3 Juniper 2 Larch 2
    """

  expected = """
    Desk 1: 6 of 6
    Desk 2: 3 of 6
      1. not proved: it could also be BB or Bb
      2. not proved: it could also be brown or cream
      3. no such hare: "Dock 3"
    Question 1: 2 of 2 right, 1 proved
    Question 2: 2 of 2 right, 1 proved
    Question 3: 2 of 2 right, 1 proved
    """

  expect_marks("--seed 13 --generations 6 --questions 3 --hide 10", file, expected)
}

test "one full stop is ignored after an answer or a list, but not after a name" with scenarios {
  file = """
    {headings(6)}
    Copies the key,bc.,Elder and Larch.,Black.,Queenie and Sorrel.,No.,Myrtle and Pip.,Bc.,"Bramble, Conker and Elder.",Yes.,"Myrtle, Otto and Pip.",Bb.,"Elder, Jack, Queenie and Sorrel."
    Desk no.,bb.,Elder.,.,Queenie Sorrel,n.,Pip .,Bc,Bramble Dock Eldr.,yes..,Ned Pip,bB.,.
    """

  expected = """
    Copies the key: 12 of 12
    Desk no.: 4 of 12
      1. wrong: "bb", not bc
      2. no answer
      4. no such hare: "Eldr"
      5. wrong: "yes.", not yes
      6. not proved: it could also be BB, Bc, bb, bc or cc
    Question 1: 1 of 2 right, 1 proved
    Question 2: 1 of 2 right, 1 proved
    Question 3: 2 of 2 right, 2 proved
    Question 4: 2 of 2 right, 1 proved
    Question 5: 1 of 2 right, 1 proved
    Question 6: 2 of 2 right, 1 proved
    """

  expect_marks("--seed 1", file, expected)
}

test "a pair may be in words or have a slash, and & separates hares" with scenarios {
  file = """
    {headings(6)}
    In words,brown and cream,Elder,black,Queenie & Sorrel,no,Pip,Cream-and-Black.,"Bramble, Dock & Elder",yes,Ned&Pip,b/B,Elder Jack Queenie Sorrel
    Slips,B/c,Elder,black and black,Queenie Sorrel,no,Pip,black,Bramble Dock Elder,yes,Ned & Pipp,black and cream,Elder Jack Queenie Sorrel
    """

  expected = """
    In words: 12 of 12
    Slips: 3 of 12
      1. wrong: "B/c", not bc
      2. wrong: "black and black", not black
      4. wrong: "black", not Bc
      5. no such hare: "Pipp"
      6. wrong: "black and cream", not Bb
    Question 1: 1 of 2 right, 1 proved
    Question 2: 1 of 2 right, 1 proved
    Question 3: 2 of 2 right, 2 proved
    Question 4: 1 of 2 right, 1 proved
    Question 5: 2 of 2 right, 1 proved
    Question 6: 1 of 2 right, 1 proved
    """

  expect_marks("--seed 1", file, expected)
}

const turkish = "--masks 'siyah#111111 > gri#888888 > beyaz#ffffff'"
const greek = "--masks 'μαύρο#111111 > καφέ#884422 > λευκό#ffffff'"

test "a coat or a pair may be in Turkish capitals, but the case of letters matters" with scenarios {
  file = """
    {headings(6)}
    Capitals,GRİ AND BEYAZ,Elder,SİYAH,Queenie Sorrel,NO,Pip,S/b,Bramble Dock Elder,YES,Ned Pip,gri and SIYAH,Elder Jack Queenie Sorrel
    Slips,GB,Elder,GRİ,Queenie Sorrel,no,Pip,Sb,Bramble Dock Elder,yes,Ned Pip,Sg,Elder Jack Queenie Sorrel
    """

  expected = """
    Capitals: 12 of 12
    Slips: 8 of 12
      1. wrong: "GB", not gb
      2. wrong: "GRİ", not siyah
    Question 1: 1 of 2 right, 1 proved
    Question 2: 1 of 2 right, 1 proved
    Question 3: 2 of 2 right, 2 proved
    Question 4: 2 of 2 right, 2 proved
    Question 5: 2 of 2 right, 2 proved
    Question 6: 2 of 2 right, 2 proved
    """

  expect_marks("--seed 1 {turkish}", file, expected)
}

test "a coat in Greek capitals is right" with scenarios {
  file = """
    {headings(3)}
    Capitals,ab,Ned,ΜΑΥΡΟ,Gilly Jack,Ab,Kestrel Larch Myrtle
    Copies the key,ab.,Ned and Ulric.,Μαύρο.,Gilly and Jack.,Ab.,"Kestrel, Larch and Myrtle."
    Slips,ab,Ned,ΚΑΦΕ,Gilly Jack,Ab,Kestrel Larch Myrtle
    """

  expected = """
    Capitals: 6 of 6
    Copies the key: 6 of 6
    Slips: 4 of 6
      2. wrong: "ΚΑΦΕ", not μαύρο
    Question 1: 3 of 3 right, 3 proved
    Question 2: 2 of 3 right, 2 proved
    Question 3: 3 of 3 right, 3 proved
    """

  expect_marks("--seed 5 {greek} --questions 3", file, expected)
}

test "a pair may be in Greek capitals, and needs both names" with scenarios {
  file = """
    {headings(3)}
    Capitals,ΛΕΥΚΟ and ΛΕΥΚΟ,Clover Finch,yes,Clover Finch,ΚΑΦΕ AND ΛΕΥΚΟ,Aster Clover Daisy
    Slips,λευκό,Clover Finch,yes,Clover Finch,ΜΑΥΡΟ and ΚΑΦΕ,Aster Clover Daisy
    """

  expected = """
    Capitals: 6 of 6
    Slips: 2 of 6
      1. wrong: "λευκό", not bb
      3. wrong: "ΜΑΥΡΟ and ΚΑΦΕ", not ab
    Question 1: 1 of 2 right, 1 proved
    Question 2: 2 of 2 right, 2 proved
    Question 3: 1 of 2 right, 1 proved
    """

  expect_marks("--seed 8 {greek} --questions 3", file, expected)
}

test "the ring of å is an accent, but the stroke of ø is part of the letter" with scenarios {
  file = """
    {headings(6)}
    Danish keys,blå and hvid,Elder,RØD,Queenie Sorrel,no,Pip,R/h,Bramble Dock Elder,yes,Ned Pip,RØD AND BLÅ,Elder Jack Queenie Sorrel
    English keys,bla and hvid,Elder,rod,Queenie Sorrel,no,Pip,Rh,Bramble Dock Elder,yes,Ned Pip,rod and bla,Elder Jack Queenie Sorrel
    """

  expected = """
    Danish keys: 12 of 12
    English keys: 8 of 12
      2. wrong: "rod", not rød
      6. wrong: "rod and bla", not Rb
    Question 1: 2 of 2 right, 2 proved
    Question 2: 1 of 2 right, 1 proved
    Question 3: 2 of 2 right, 2 proved
    Question 4: 2 of 2 right, 2 proved
    Question 5: 2 of 2 right, 2 proved
    Question 6: 1 of 2 right, 1 proved
    """

  expect_marks("--seed 1 --masks 'rød#aa2222 > blå#2244aa > hvid#ffffff'", file, expected)
}

test "right-to-left names may be copied from the key as a coat or a pair" with scenarios {
  file = """
    {headings(6)}
    Copies the key,ab.,Elder and Larch.,\u{2067}שחור\u{2069}.,Queenie and Sorrel.,No.,Pip,\u{2067}לבן\u{2069} and \u{2067}שחור\u{2069},Bramble Dock Elder,Yes.,Ned Pip,Aa.,Elder Jack Queenie Sorrel
    Slips,ab,Elder,\u{2067}לבן\u{2069}.,Queenie Sorrel,no,Pip,Ab,Bramble Dock Elder,yes,Ned Pip,Aa,Elder Jack Queenie Sorrel
    """

  expected = """
    Copies the key: 12 of 12
    Slips: 10 of 12
      2. wrong: "לבן", not שחור
    Question 1: 2 of 2 right, 2 proved
    Question 2: 1 of 2 right, 1 proved
    Question 3: 2 of 2 right, 2 proved
    Question 4: 2 of 2 right, 2 proved
    Question 5: 2 of 2 right, 2 proved
    Question 6: 2 of 2 right, 2 proved
    """

  expect_marks("--seed 1 --masks 'שחור#111111 > חום#884422 > לבן#ffffff'", file, expected)
}

test "the marks around a copied name are neither judged nor quoted back" with scenarios {
  options = "--seed 1 --masks 'שחור#111111 > חום#884422 > לבן#ffffff'"
  with_tool(() => {
    rows = ["שחור", "לבן"].map(name => "Al,,,\u{2067}{name}\u{2069}.,Queenie Sorrel,,,,,,,,")
    write_file("class.csv", "{headings(6)}\n{rows.join("\n")}")
    printed = run_command("{options} --mark class.csv").stdout
    expect printed.starts_with("Al: 2 of 12\n")
      and printed.contains("2. wrong: \"לבן\", not שחור\n")
  })
}
