// What "again" sows.
import ./game { Game }
import ./helpers { Few, answer, moves_in, sown_by }
import ./session { Session }

test "seed that was placed for me goes back to the same streets" {
  var session = Session(Game(7))
  expect sown_by(edit session, "4 3 3").yours == "bloom 1 in A, 2 in E, 1 in G; wind 3; bury 3 in E"
  expect sown_by(edit session, "again").yours == "bloom 1 in A, 2 in E, 1 in G; wind 6; bury 3 in E"
}

test "an order that was only tried, or was refused, isn't repeated" {
  var session = Session(Game(17))
  _ = sown_by(edit session, "bloom 2 a, bloom 3 d, bury 2 e, bury 1 g, wind rest")
  _ = (session.reply("try 0 0 rest"), answer(edit session, "1 1 1"))
  expect sown_by(edit session, "again").yours == "bloom 2 in A, 3 in D; wind 3; bury 2 in E, 1 in G"
  expect answer(edit session, "go") == "Try an order first."
  expect sown_by(edit session, "again").yours == "bloom 2 in A, 3 in D; wind 3; bury 2 in E, 1 in G"
}

test "an order that 'go' sowed is weighed by 'try again', and sown once more" {
  var session = Session(Game(49))
  _ = (session.reply("try 2 2 6 d"), sown_by(edit session, "go"))
  expect answer(edit session, "try again") == """
    Suppose this is sown. The creeper's move is only a guess.
    You:     bloom 1 in A, 1 in G; wind 4; bury 6 in D
    Creeper: bloom 2 in B, 1 in C, 2 in H; wind 4; bury 4 in E
    Chance of covering each street when the year ends
    A you 100%, creeper 0%    B you 0%, creeper 100%    C you 0%, creeper 100%
    D you 100%, creeper 0%    E you 0%, creeper 100%    F you 0%, creeper 100%
    G you 100%, creeper 0%    H you 0%, creeper 100%    I you 0%, creeper 98%
    More streets: you 0%, creeper 100%
    Chance of waking this year
      D year 2: 0% that 6* wake as 6*
      D year 1: 0% that 6* wake as 18*
      E year 2: 41% that 4# wake as 4#
      E year 1: 5% that 3# wake as 9#
    Nothing is sown yet. Type 'go' to sow it.
    """
  expect answer(edit session, "try again against bloom 3 f, wind rest") == """
    Suppose this is sown. The creeper's move is only a guess.
    You:     bloom 1 in A, 1 in G; wind 4; bury 6 in D
    Creeper: bloom 3 in F; wind 10
    Chance of covering each street when the year ends
    A you 40%, creeper 60%    B you 0%, creeper 60%     C you 0%, creeper 100%
    D you 70%, creeper 30%    E you 0%, creeper 100%    F you 0%, creeper 100%
    G you 90%, creeper 10%    H you 0%, creeper 10%     I you 0%, creeper 100%
    More streets: you 0%, creeper 100%
    Chance of waking this year
      D year 2: 0% that 6* wake as 6*
      D year 1: 0% that 6* wake as 18*
      E year 1: 5% that 3# wake as 9#
    Nothing is sown yet. Type 'go' to sow it.
    """
  expect sown_by(edit session, "go").yours == "bloom 1 in A, 1 in G; wind 4; bury 6 in D"
  expect sown_by(edit session, "again").yours == "bloom 1 in A, 1 in G; wind 3; bury 6 in D"
}

test "a new order replaces the one to repeat" {
  var session = Session(Game(42, :grasping))
  expect sown_by(edit session, "wind all").yours == "wind 10"
  expect sown_by(edit session, "again").yours == "wind 13"
  expect sown_by(edit session, "bloom 4 d, wind rest").yours == "bloom 4 in D; wind 12"
  expect sown_by(edit session, "again").yours == "bloom 4 in D; wind 10"
}

test "'again' may leave nothing for the wind" {
  var session = Session(Game(3, :patient))
  expect sown_by(edit session, "bury all d").yours == "bury 10 in D"
  expect sown_by(edit session, "again").yours == "bury 10 in D"
}

test "the wind takes up each change in my seed, to the end of the game" {
  var session = Session(Game(2, :patient))
  _ = sown_by(edit session, "4 2 4")
  for wind in [4, 5, 5, 6, 4, 4, 4, 4, 3, 2, 7] {
    expect sown_by(edit session, "again").yours
      == "bloom 1 in A, 2 in E, 1 in G; wind {wind}; bury 4 in D"
  }

  expect session.is_over()
}

// Turns "bloom 1 in A, 2 in E; wind 3" into "wind rest bloom 1 in A bloom 2 in E".
fn typed_in_full(sown: Str) -> Text {
  var order = "wind rest"
  for part in sown.words().list().join(" ").split_text("; ") {
    (way, some(places)) = part.cut(' ') else panic("each part has its seeds")
    if way == "wind" { continue }

    for place in places.split_text(", ") { order += " {way} {place}" }
  }

  order
}

// Too few seeds is the one refusal that "again" has its own words for.
fn as_if_typed(reply: Str) -> Text {
  if not reply.starts_with("Last year's blooms and burials take ") { return reply }

  reply.replace(reply.lines()[0], "That uses more seed than you have, so there's no rest.")
}

data Turn { repeats: Bool, wind: Few, bury: Few }

test "'again' is answered just as last year's 'You:' line is, typed in full" (
  number: u32,
  turns: [Turn; 12],
) {
  var session = Session(Game(number)), twin = Session(Game(number))
  var sown: Text? = none
  for turn in turns {
    var reply = ""
    if turn.repeats and sown is some(last) {
      order = typed_in_full(last)
      expect as_if_typed(session.reply("try again")) == twin.reply("try {order}")
      reply = session.reply("again")
      expect as_if_typed(reply) == twin.reply(order)
    }

    if not reply.starts_with("\nYou:") {
      order = "rest {turn.wind} {turn.bury}"
      reply = session.reply(order)
      expect reply == twin.reply(order)
    }

    expect reply.starts_with("\nYou:")
    sown = moves_in(reply).yours
  }

  expect session.is_over()
}
