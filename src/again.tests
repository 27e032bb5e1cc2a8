// Sittings with "again", and the answers that the game's owner asked for.
import ./game { Game }
import ./helpers { Few, answer, moves_in, reminder, sown_by }
import ./session { Session }

test "seed that was placed for me goes back to the same streets" {
  var session = Session(Game(7))
  expect sown_by(edit session, "4 3 3").yours == "bloom 1 in A, 2 in E, 1 in G; wind 3; bury 3 in E"
  expect sown_by(edit session, "again").yours == "bloom 1 in A, 2 in E, 1 in G; wind 6; bury 3 in E"
}

test "an order that was only tried, or was refused, isn't repeated" {
  var session = Session(Game(17))
  _ = sown_by(edit session, "bloom 2 a, bloom 3 d, bury 2 e, bury 1 g, wind rest")
  _ = (session.reply("try 0 0 rest"), answer(edit session, "1 1 1"))
  expect sown_by(edit session, "again").yours == "bloom 2 in A, 3 in D; wind 3; bury 2 in E, 1 in G"
  expect answer(edit session, "go") == "Try an order first."
  expect sown_by(edit session, "again").yours == "bloom 2 in A, 3 in D; wind 3; bury 2 in E, 1 in G"
}

test "an order that 'go' sowed is weighed by 'try again', and sown once more" {
  var session = Session(Game(49))
  _ = (session.reply("try 2 2 6 d"), sown_by(edit session, "go"))
  expect answer(edit session, "try again") == """
    Suppose this is sown. The creeper's move is only a guess.
    You:     bloom 1 in A, 1 in G; wind 4; bury 6 in D
    Creeper: bloom 2 in B, 1 in C, 2 in H; wind 4; bury 4 in E
    Chance of covering each street when the year ends
    A you 100%, creeper 0%    B you 0%, creeper 100%    C you 0%, creeper 100%
    D you 100%, creeper 0%    E you 0%, creeper 100%    F you 0%, creeper 100%
    G you 100%, creeper 0%    H you 0%, creeper 100%    I you 0%, creeper 98%
    More streets: you 0%, creeper 100%
    Chance of waking this year
      D year 2: 0% that 6* wake as 6*
      D year 1: 0% that 6* wake as 18*
      E year 2: 41% that 4# wake as 4#
      E year 1: 5% that 3# wake as 9#
    Nothing is sown yet. Type 'go' to sow it.
    """
  expect answer(edit session, "try again against bloom 3 f, wind rest") == """
    Suppose this is sown. The creeper's move is only a guess.
    You:     bloom 1 in A, 1 in G; wind 4; bury 6 in D
    Creeper: bloom 3 in F; wind 10
    Chance of covering each street when the year ends
    A you 40%, creeper 60%    B you 0%, creeper 60%     C you 0%, creeper 100%
    D you 70%, creeper 30%    E you 0%, creeper 100%    F you 0%, creeper 100%
    G you 90%, creeper 10%    H you 0%, creeper 10%     I you 0%, creeper 100%
    More streets: you 0%, creeper 100%
    Chance of waking this year
      D year 2: 0% that 6* wake as 6*
      D year 1: 0% that 6* wake as 18*
      E year 1: 5% that 3# wake as 9#
    Nothing is sown yet. Type 'go' to sow it.
    """
  expect sown_by(edit session, "go").yours == "bloom 1 in A, 1 in G; wind 4; bury 6 in D"
  expect sown_by(edit session, "again").yours == "bloom 1 in A, 1 in G; wind 3; bury 6 in D"
}

test "a new order replaces the one to repeat" {
  var session = Session(Game(42, :grasping))
  expect sown_by(edit session, "wind all").yours == "wind 10"
  expect sown_by(edit session, "again").yours == "wind 13"
  expect sown_by(edit session, "bloom 4 d, wind rest").yours == "bloom 4 in D; wind 12"
  expect sown_by(edit session, "again").yours == "bloom 4 in D; wind 10"
}

test "'again' may leave nothing for the wind" {
  var session = Session(Game(3, :patient))
  expect sown_by(edit session, "bury all d").yours == "bury 10 in D"
  expect sown_by(edit session, "again").yours == "bury 10 in D"
}

test "the wind takes up each change in my seed, to the end of the game" {
  var session = Session(Game(2, :patient))
  _ = sown_by(edit session, "4 2 4")
  for wind in [4, 5, 5, 6, 4, 4, 4, 4, 3, 2, 7] {
    expect sown_by(edit session, "again").yours
      == "bloom 1 in A, 2 in E, 1 in G; wind {wind}; bury 4 in D"
  }

  expect session.is_over()
}

test "the first year has nothing to repeat, even after a 'try'" {
  var session = Session(Game(7, :restless))
  line = each("again", "try again")
  expect answer(edit session, line) == "There's no last year to repeat."
  expect answer(edit session, "go") == "Try an order first."
  _ = session.reply("try 4 3 3")
  held = "bloom 1 in A, 2 in E, 1 in G; wind 3; bury 3 in E"
  expect answer(edit session, line)
    == "There's no last year to repeat." + if line == "again" { "" } else { reminder(held) }
  expect sown_by(edit session, "go").yours == held
  expect sown_by(edit session, "Again").yours == "bloom 1 in A, 2 in E, 1 in G; wind 6; bury 3 in E"
}

test "'again' is a whole order, and only mine" {
  var session = Session(Game(7, :restless))
  if each(false, true) { _ = sown_by(edit session, "4 3 3") }
  line = each("again e", "again 2", "try again e", "try rest 3 3 against again")
  expect answer(edit session, line) == "I didn't follow that."
}

test "'again' has to wait for the year's map" {
  var session = Session(Game(7), pauses: true)
  line = each("again", "try again")
  for year in 1..=2 {
    expect session.reply(line)
      == "Nothing is sown yet. Look at this year's map and forecast first.\n"
        + "Press Enter for year {year}.\n"
    _ = (session.reply(""), sown_by(edit session, "rest 3 3"))
  }
}

test "with too few seeds, 'again' is refused and not trimmed" {
  var session = Session(Game(1))
  expect session.reply("bury all d").contains("You have 9 seeds")
  line = each("again", "try again")
  refusal = "Last year's blooms and burials take 10 seeds, but you have only 9."
  expect answer(edit session, line) == refusal
  expect answer(edit session, "bury 10 d, wind rest")
    == "That uses more seed than you have, so there's no rest."

  _ = session.reply("try 3 3 3")
  held = "bloom 3 in D; wind 3; bury 3 in E"
  expect answer(edit session, line) == refusal + if line == "again" { "" } else { reminder(held) }
  expect sown_by(edit session, "go").yours == held
}

test "with a street out of reach, 'again' is refused and not moved" {
  var session = Session(Game(24))
  _ = (sown_by(edit session, "4 3 3"), sown_by(edit session, "bury 2 i, wind rest"))
  _ = session.reply("try bloom 1 a, wind rest")
  line = each("again", "try again")
  expect answer(edit session, line)
    == "Indigo Wharf is too far from your flowers. Try a nearer street, or the wind."
      + if line == "again" { "" } else { reminder("bloom 1 in A; wind 13") }
  expect sown_by(edit session, "go").yours == "bloom 1 in A; wind 13"
}

// Turns "bloom 1 in A, 2 in E; wind 3" into "wind rest bloom 1 in A bloom 2 in E".
fn typed_in_full(sown: Str) -> Text {
  var order = "wind rest"
  for part in sown.words().list().join(" ").split_text("; ") {
    (way, some(places)) = part.cut(' ') else panic("each part has its seeds")
    if way == "wind" { continue }

    for place in places.split_text(", ") { order += " {way} {place}" }
  }

  order
}

// Too few seeds is the one refusal that "again" has its own words for.
fn as_if_typed(reply: Str) -> Text {
  if not reply.starts_with("Last year's blooms and burials take ") { return reply }

  reply.replace(reply.lines()[0], "That uses more seed than you have, so there's no rest.")
}

data Turn { repeats: Bool, wind: Few, bury: Few }

test "'again' is answered just as last year's 'You:' line is, typed in full" (
  number: u32,
  turns: [Turn; 12],
) {
  var session = Session(Game(number)), twin = Session(Game(number))
  var sown: Text? = none
  for turn in turns {
    var reply = ""
    if turn.repeats and sown is some(last) {
      order = typed_in_full(last)
      expect as_if_typed(session.reply("try again")) == twin.reply("try {order}")
      reply = session.reply("again")
      expect as_if_typed(reply) == twin.reply(order)
    }

    if not reply.starts_with("\nYou:") {
      order = "rest {turn.wind} {turn.bury}"
      reply = session.reply(order)
      expect reply == twin.reply(order)
    }

    expect reply.starts_with("\nYou:")
    sown = moves_in(reply).yours
  }

  expect session.is_over()
}

test "the help explains 'again' and 'try again'" {
  var session = Session(Game(7))
  expect answer(edit session, "help").contains(each("\n  again  ", "\n  try again  "))
}

// Little or nothing rides the wind, so that losing a street leaves too few seeds.
test "'again' gives both numbers just when seed is short, and never speaks of a rest" (
  number: u32,
  burials: [Few; 11],
  uses_wind: Bool,
) {
  var session = Session(Game(number)), seed = 10
  wind = if uses_wind { 1 } else { 0 }
  for bury in burials {
    needed = seed - wind
    (_, some(prompt)) =
      session.reply("rest {wind} {bury}").cut_text("\nYou have ") else panic("a prompt follows")
    seed = prompt.cut(' ').0.to_int() else panic("the prompt counts my seed")
    for line in ["again", "try again", "try again against 1 1 1"] {
      var twin = copy session
      reply = twin.reply(line)
      expect not reply.contains("no rest")
      expect reply.starts_with(
        "Last year's blooms and burials take {needed} seeds, but you have only {seed}.\nYou have "
      ) == (needed > seed)
    }
  }
}
