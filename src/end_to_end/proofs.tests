// What --proofs prints.
import server/scenarios { run_command }
import ./helpers { printing, with_tool }

test "--proofs prints each question, its answer and every proof" with scenarios {
  expected = """
    1. Which pair of versions does Larch have? bc
      Elder
    2. What is Kestrel's hidden coat? black
      Queenie and Sorrel
    3. Does Myrtle have a copy of brown (b)? no
      Pip
    4. Which pair of versions does Aster have? Bc
      Bramble, Conker and Elder
      Bramble, Dock and Elder
    5. Does Otto have a copy of cream (c)? yes
      Myrtle and Pip
      Ned and Pip
    6. Which pair of versions does Iris have? Bb
      Elder, Jack, Queenie and Sorrel
      Elder, Larch, Queenie and Sorrel
      Elder, Myrtle, Otto, Pip, Queenie and Sorrel
    """

  with_tool(() => {
    expect run_command("--seed 1 --proofs") == printing(expected)
  })
}

test "--proofs uses the teacher's own names and letters" with scenarios {
  options = "--seed 7 --masks 'M=moonlit#c8d0ff > m=dusk#554477' --generations 3 --questions 3"
  expected = """
    1. Does Fern have a copy of dusk (m)? yes
      Gilly
    2. Which pair of versions does Bryony have? Mm
      Clover
      Dock
    3. What is Elsie's hidden coat? moonlit
      Ivo and Kit
    """

  with_tool(() => {
    expect run_command("{options} --proofs") == printing(expected)
  })
}

test "one line takes the place of more than 20 proofs" with scenarios {
  options = "--seed 102 --masks 'black, white, red' --generations 5 --questions 4 --hide 10"
  expected = """
    1. Which pair of versions does Larch have? WW
      Elsie and Kestrel
    2. Does Holly 2 have a copy of red (R)? no
      Xanthe and Elder 2
    3. Does Una have a copy of black (B)? yes
      More than 20 proofs. Use --mark.
    4. Does Dock have a copy of black (B)? no
      Acorn and Bryony
      Acorn, Conker and Elsie
    """

  with_tool(() => {
    expect run_command("{options} --proofs") == printing(expected)
  })
}
