// What "odds" and "try" show.
import ./creeper { Temperament }
import ./game { Game }
import ./helpers { Moves, answer, game_7_trial, sown_by }
import ./session { Session }

test "'odds' gives each hoard's chance of waking" {
  var session = Session(Game(7, :patient))
  expect answer(edit session, "odds") == "No seed is buried."
  _ = session.reply("4 3 3")
  expect answer(edit session, "odds")
    == "Chance of waking this year\n  E year 1: 10% that 3* 5# wake as 9* 15#"
}

test "'try' shows both moves and their chances" {
  var session = Session(Game(7, each(Temperament.all)))
  expect answer(edit session, "try 4 3 3") == game_7_trial
}

test "my own guess is read with the creeper's seed and reach" {
  var session = Session(Game(17))
  expect session.reply("rest 2 4").contains("You have 13 seeds")
  expect session.reply("Try rest 2 4 d, against bloom 3 in Indigo Wharf and wind rest")
    .contains("\nCreeper: bloom 3 in I; wind 9\n")
}

test "my own guesses change the chances, and not the creeper's move" {
  var session = Session(Game(17))
  _ = session.reply("rest 2 4")
  expect answer(edit session, "odds") == """
    Chance of waking this year
      E year 1: 24% that 4* 5# wake as 12* 15#
    """
  expect answer(edit session, "try bloom 2 a, wind 1, bury rest e against bloom 3 e, wind rest")
    == """
      Suppose this is sown. The creeper's move is only a guess.
      You:     bloom 2 in A; wind 1; bury 10 in E
      Creeper: bloom 3 in E; wind 9
      Chance of covering each street when the year ends
      A you 65%, creeper 0%     B you 7%, creeper 70%     C you 0%, creeper 98%
      D you 100%, creeper 0%    E you 21%, creeper 79%    F you 5%, creeper 76%
      G you 0%, creeper 30%     H you 17%, creeper 30%    I you 0%, creeper 97%
      More streets: you 0%, creeper 96%
      Chance of waking this year
        E year 2: 45% that 10* wake as 10*
        E year 1: 24% that 4* 5# wake as 12* 15#
      Nothing is sown yet. Type 'go' to sow it.
      """
  expect answer(edit session, "try rest 2 4 d against 0 rest 5 f") == """
    Suppose this is sown. The creeper's move is only a guess.
    You:     bloom 2 in B, 1 in D, 1 in E, 1 in G, 2 in H; wind 2; bury 4 in D
    Creeper: wind 7; bury 5 in F
    Chance of covering each street when the year ends
    A you 30%, creeper 70%    B you 99%, creeper 0%     C you 0%, creeper 98%
    D you 100%, creeper 0%    E you 90%, creeper 10%    F you 0%, creeper 100%
    G you 70%, creeper 30%    H you 85%, creeper 0%     I you 0%, creeper 97%
    More streets: you 76%, creeper 6%
    Chance of waking this year
      D year 2: 2% that 4* wake as 4*
      E year 1: 24% that 4* 5# wake as 12* 15#
      F year 2: 2% that 5# wake as 5#
    Nothing is sown yet. Type 'go' to sow it.
    """
  expect sown_by(edit session, "go") == Moves {
    yours: "bloom 2 in B, 1 in D, 1 in E, 1 in G, 2 in H; wind 2; bury 4 in D",
    creepers: "bloom 2 in C, 1 in F; wind 3; bury 6 in E",
  }

  expect answer(edit session, "odds") == """
    Chance of waking this year
      D year 2: 0% that 4* wake as 12*
      E year 2: 20% that 6# wake as 18#
      E year 1: 20% that 4* 5# wake as 20* 25#
    """
}

test "a slight chance isn't rounded away" {
  var session = Session(Game(42))
  _ = session.reply("rest 2 4")
  _ = session.reply("rest 2 4")
  expect answer(edit session, "try rest 2 4") == """
    Suppose this is sown. The creeper's move is only a guess.
    You:     bloom 4 in A, 2 in H; wind 2; bury 4 in F
    Creeper: bloom 3 in E, 2 in H, 1 in I; wind 4; bury 4 in F
    Chance of covering each street when the year ends
    A you >99%, creeper <1%   B you 0%, creeper 100%    C you 0%, creeper 100%
    D you 80%, creeper 8%     E you 0%, creeper 100%    F you 0%, creeper 100%
    G you 76%, creeper 0%     H you 0%, creeper 0%      I you 0%, creeper 100%
    More streets: you 0%, creeper 100%
    Chance of waking this year
      D year 1: <1% that 4* wake as 20*
      F year 3: 19% that 4* 4# wake as 4* 4#
      F year 1: 15% that 4# wake as 20#
    Nothing is sown yet. Type 'go' to sow it.
    """
}

test "the last year is weighed with all of its hoards" {
  var session = Session(Game(2, :patient))
  for year in 1..=11 {
    _ = session.reply(if year <= 4 { "rest 2 5" } else { "rest 3 0" })
  }

  expect answer(edit session, "odds") == """
    Chance of waking this year
      D year 6: 30% that 3# wake as 39#
      D year 5: 27% that 3# wake as 45#
      D year 4: 9% that 5* 6# wake as 85* 102#
      D year 3: 9% that 5* 6# wake as 95* 114#
      D year 2: 9% that 5* 6# wake as 105* 126#
      D year 1: 9% that 5* wake as 115*
      E year 7: 6% that 3# wake as 33#
      F year 1: 15% that 5# wake as 115#
    """
  expect answer(edit session, "try rest 4 0") == """
    Suppose this is sown. The creeper's move is only a guess.
    You:     bloom 1 in B, 1 in C, 7 in D, 1 in F, 1 in G, 1 in H, 1 in I; wind 4
    Creeper: bloom 6 in C, 1 in D; wind 3
    Chance of covering each street when the year ends
    A you 64%, creeper 36%    B you 91%, creeper 8%     C you 9%, creeper 90%
    D you 0%, creeper 83%     E you 58%, creeper 42%    F you 77%, creeper 20%
    G you 64%, creeper 36%    H you 61%, creeper 17%    I you 85%, creeper 15%
    More streets: you 58%, creeper 42%
    Chance of waking this year
      D year 6: 30% that 3# wake as 39#
      D year 5: 27% that 3# wake as 45#
      D year 4: 9% that 5* 6# wake as 85* 102#
      D year 3: 9% that 5* 6# wake as 95* 114#
      D year 2: 9% that 5* 6# wake as 105* 126#
      D year 1: 9% that 5* wake as 115*
      E year 7: 6% that 3# wake as 33#
      F year 1: 15% that 5# wake as 115#
    Nothing is sown yet. Type 'go' to sow it.
    """
  expect answer(edit session, "try 0 rest 2") == """
    Suppose this is sown. The creeper's move is only a guess.
    You:     wind 15; bury 2 in F
    Creeper: bloom 6 in C, 1 in D; wind 3
    Chance of covering each street when the year ends
    A you 66%, creeper 34%    B you 65%, creeper 35%    C you 17%, creeper 83%
    D you 0%, creeper 100%    E you 65%, creeper 35%    F you 79%, creeper 21%
    G you 74%, creeper 24%    H you 85%, creeper 15%    I you 85%, creeper 15%
    More streets: you 60%, creeper 38%
    Chance of waking this year
      D year 6: 30% that 3# wake as 39#
      D year 5: 27% that 3# wake as 45#
      D year 4: 9% that 5* 6# wake as 85* 102#
      D year 3: 9% that 5* 6# wake as 95* 114#
      D year 2: 9% that 5* 6# wake as 105* 126#
      D year 1: 9% that 5* wake as 115*
      E year 7: 6% that 3# wake as 33#
      F year 12: 79% that 2* wake as 2*
      F year 1: 15% that 5# wake as 115#
    Nothing is sown yet. Type 'go' to sow it.
    """
  expect sown_by(edit session, "go")
    == Moves { yours: "wind 15; bury 2 in F", creepers: "bloom 6 in C, 1 in D; wind 3" }
}
