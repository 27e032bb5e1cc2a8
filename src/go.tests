// Which order "go" holds, and sows.
import ./game { Game }
import ./helpers { Move, Moves, answer, game_7_trial, moves_in, sown_by }
import ./session { Session }

test "a first year is weighed, and then sown by 'go'" {
  var session = Session(Game(7, :patient))
  expect answer(edit session, "odds") == "No seed is buried."
  expect answer(edit session, "try 4 3 3") == game_7_trial
  expect sown_by(edit session, "go") == Moves {
    yours: "bloom 1 in A, 2 in E, 1 in G; wind 3; bury 3 in E",
    creepers: "bloom 1 in C, 2 in I; wind 2; bury 5 in E",
  }

  expect answer(edit session, "odds") == """
    Chance of waking this year
      E year 1: 10% that 3* 5# wake as 9* 15#
    """
}

test "an order that's typed after 'try' is played, and leaves nothing for 'go'" {
  var session = Session(Game(7, :grasping))
  expect answer(edit session, "try 4 3 3") == game_7_trial
  expect answer(edit session, "try 0 10 0") == """
    Suppose this is sown. The creeper's move is only a guess.
    You:     wind 10
    Creeper: bloom 1 in C, 2 in E, 1 in I; wind 3; bury 3 in E
    Chance of covering each street when the year ends
    A you 70%, creeper 0%     B you 70%, creeper 0%     C you 70%, creeper 30%
    D you 100%, creeper 0%    E you 12%, creeper 82%    F you 20%, creeper 80%
    G you 10%, creeper 0%     H you 10%, creeper 0%     I you 10%, creeper 90%
    More streets: you 92%, creeper 2%
    Chance of waking this year
      E year 1: 13% that 3# wake as 3#
    Nothing is sown yet. Type 'go' to sow it.
    """
  _ = session.reply("4 3 3")
  expect answer(edit session, "go") == "Try an order first."
}

test "'go' plays the last order that was accepted, and only in its own year" {
  var session = Session(Game(49)), twin = Session(Game(49))
  expect answer(edit session, "go") == "Try an order first."
  for line in [
    "try 10 0 0",
    "try 2 2 6 d",
    "try 5 5 0 against 5 5 5",
    "try 1 1 1",
    "1 1 1",
    "map",
  ] {
    _ = session.reply(line)
  }

  ending = each("go", "2 2 6 d")
  expect session.reply(ending) == twin.reply("2 2 6 d")
  expect answer(edit session, "go") == "Try an order first."
}

test "nothing that's refused leaves an order for 'go'" {
  var session = Session(Game(7, :restless))
  expect answer(edit session, "go") == "Try an order first."
  expect answer(edit session, "try") == "I didn't follow that."
  expect answer(edit session, "try map") == "I didn't follow that."
  expect answer(edit session, "try 1 1 1") == "That adds up to 3, but you have 10 seeds to divide."
  expect answer(edit session, "try bloom rest c")
    == "Cistern Road is too far from your flowers. Try a nearer street, or the wind."
  expect answer(edit session, "try 4 3 3 against") == "I didn't follow that."
  expect answer(edit session, "try 4 3 3 against 9 0 0")
    == "That adds up to 9, but the creeper has 10 seeds to divide."
  expect answer(edit session, "try 4 3 3 against bloom rest a")
    == "Almond Rise is too far from the creeper."
  expect answer(edit session, "try 4 3 3 against 11 0 rest")
    == "That uses more seed than the creeper has, so there's no rest."
  expect answer(edit session, "try 1 1 1 against 9 0 0")
    == "That adds up to 3, but you have 10 seeds to divide."
  expect answer(edit session, "go") == "Try an order first."
}

test "neither a bad guess nor a look around makes 'go' forget" {
  var session = Session(Game(49))
  expect answer(edit session, "try 10 0 0") == """
    Suppose this is sown. The creeper's move is only a guess.
    You:     bloom 2 in A, 1 in D, 4 in E, 3 in G
    Creeper: bloom 1 in C, 2 in E, 1 in I; wind 3; bury 3 in E
    Chance of covering each street when the year ends
    A you 86%, creeper 0%     B you 0%, creeper 20%     C you 0%, creeper 99%
    D you 100%, creeper 0%    E you 69%, creeper 10%    F you 0%, creeper 100%
    G you >99%, creeper 0%    H you 0%, creeper 50%     I you 0%, creeper 99%
    More streets: you 7%, creeper 24%
    Chance of waking this year
      E year 1: 16% that 3# wake as 3#
    Nothing is sown yet. Type 'go' to sow it.
    """
  expect answer(edit session, "try 2 2 6 d") == """
    Suppose this is sown. The creeper's move is only a guess.
    You:     bloom 1 in A, 1 in G; wind 2; bury 6 in D
    Creeper: bloom 1 in C, 2 in E, 1 in I; wind 3; bury 3 in E
    Chance of covering each street when the year ends
    A you 85%, creeper 0%     B you 0%, creeper 0%      C you 0%, creeper 99%
    D you 100%, creeper 0%    E you 0%, creeper 100%    F you 0%, creeper 100%
    G you 64%, creeper 0%     H you 0%, creeper 0%      I you 0%, creeper 99%
    More streets: you <1%, creeper >99%
    Chance of waking this year
      D year 1: 2% that 6* wake as 6*
      E year 1: 16% that 3# wake as 3#
    Nothing is sown yet. Type 'go' to sow it.
    """
  expect answer(edit session, "try 5 5 0 against 5 5 5") == """
    That adds up to 15, but the creeper has 10 seeds to divide.
    'go' would still sow this:
    You:     bloom 1 in A, 1 in G; wind 2; bury 6 in D
    """
  _ = session.reply("d")
  _ = session.reply("map")
  expect sown_by(edit session, "go") == Moves {
    yours: "bloom 1 in A, 1 in G; wind 2; bury 6 in D",
    creepers: "bloom 1 in C, 2 in E, 1 in I; wind 3; bury 3 in E",
  }

  expect answer(edit session, "go") == "Try an order first."
}

test "a game that's weighed and played by 'go' goes just as one that's typed" (
  number: u32,
  orders: [(Move, Move); 12],
) {
  var session = Session(Game(number)), twin = Session(Game(number))
  for (dropped, order) in orders {
    line = order.line(twin.game.town)
    _ = (session.reply("try {dropped.line(twin.game.town)}"), session.reply("odds"))
    shown = session.reply("try {line}")
    told = session.reply("go")
    expect told == twin.reply(line)
    expect told.starts_with("\nYou:     {moves_in(shown).yours}\nCreeper:")
  }
}
