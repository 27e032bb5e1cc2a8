// Sittings with "again", and the answers that the game's owner asked for.
import ./game { Game }
import ./session { Session }

// The "You:" line of a reply that tells a year, unwrapped and without its label.
fn sown_in(reply: Str) -> Text? {
  moves = try reply.strip_prefix("\nYou:")
  moves.cut_text("Creeper:").0.words().list().join(" ")
}

fn Session.sown_by(edit self, line: Str) -> Text {
  sown_in(@reply(line)) else panic("a year was played")
}

// What's said to a line that takes no time. The prompt has to follow, with the year as it was.
fn Session.answer(edit self, line: Str) -> Text {
  map = @reply("map")
  (answer, some(prompt)) = @reply(line).cut_text("\nYou have ") else panic("a prompt follows")
  expect map.ends_with("\nYou have {prompt}") and @reply("map") == map
  answer
}

// What follows a refusal of the line, while "go" holds an order.
fn reminder(line: Str, held: Str) -> Text {
  if line.starts_with("try") { "\n'go' would still sow this:\nYou:     {held}" } else { "" }
}

test "seed that was placed for me goes back to the same streets" {
  var session = Session(Game(7))
  expect session.sown_by("4 3 3") == "bloom 1 in A, 2 in E, 1 in G; wind 3; bury 3 in E"
  expect session.sown_by("again") == "bloom 1 in A, 2 in E, 1 in G; wind 6; bury 3 in E"
}

test "an order that was only tried, or was refused, isn't repeated" {
  var session = Session(Game(17))
  _ = session.sown_by("bloom 2 a, bloom 3 d, bury 2 e, bury 1 g, wind rest")
  _ = (session.reply("try 0 0 rest"), session.answer("1 1 1"))
  expect session.sown_by("again") == "bloom 2 in A, 3 in D; wind 3; bury 2 in E, 1 in G"
  expect session.answer("go") == "Try an order first."
  expect session.sown_by("again") == "bloom 2 in A, 3 in D; wind 3; bury 2 in E, 1 in G"
}

test "an order that 'go' sowed is weighed by 'try again', and sown once more" {
  var session = Session(Game(49))
  _ = (session.reply("try 2 2 6 d"), session.sown_by("go"))
  expect session.answer("try again") == """
    Suppose this is sown. The creeper's move is only a guess.
    You:     bloom 1 in A, 1 in G; wind 4; bury 6 in D
    Creeper: bloom 2 in B, 1 in C, 2 in H; wind 4; bury 4 in E
    Chance of covering each street when the year ends
    A you 100%, creeper 0%    B you 0%, creeper 100%    C you 0%, creeper 100%
    D you 100%, creeper 0%    E you 0%, creeper 100%    F you 0%, creeper 100%
    G you 100%, creeper 0%    H you 0%, creeper 100%    I you 0%, creeper 98%
    More streets: you 0%, creeper 100%
    Chance of waking this year
      D year 2: 0% that 6* wake as 6*
      D year 1: 0% that 6* wake as 18*
      E year 2: 41% that 4# wake as 4#
      E year 1: 5% that 3# wake as 9#
    Nothing is sown yet. Type 'go' to sow it.
    """
  expect session.answer("try again against bloom 3 f, wind rest") == """
    Suppose this is sown. The creeper's move is only a guess.
    You:     bloom 1 in A, 1 in G; wind 4; bury 6 in D
    Creeper: bloom 3 in F; wind 10
    Chance of covering each street when the year ends
    A you 40%, creeper 60%    B you 0%, creeper 60%     C you 0%, creeper 100%
    D you 70%, creeper 30%    E you 0%, creeper 100%    F you 0%, creeper 100%
    G you 90%, creeper 10%    H you 0%, creeper 10%     I you 0%, creeper 100%
    More streets: you 0%, creeper 100%
    Chance of waking this year
      D year 2: 0% that 6* wake as 6*
      D year 1: 0% that 6* wake as 18*
      E year 1: 5% that 3# wake as 9#
    Nothing is sown yet. Type 'go' to sow it.
    """
  expect session.sown_by("go") == "bloom 1 in A, 1 in G; wind 4; bury 6 in D"
  expect session.sown_by("again") == "bloom 1 in A, 1 in G; wind 3; bury 6 in D"
}

test "a new order replaces the one to repeat" {
  var session = Session(Game(42, :grasping))
  expect session.sown_by("wind all") == "wind 10"
  expect session.sown_by("again") == "wind 13"
  expect session.sown_by("bloom 4 d, wind rest") == "bloom 4 in D; wind 12"
  expect session.sown_by("again") == "bloom 4 in D; wind 10"
}

test "'again' may leave nothing for the wind" {
  var session = Session(Game(3, :patient))
  expect session.sown_by("bury all d") == "bury 10 in D"
  expect session.sown_by("again") == "bury 10 in D"
}

test "the wind takes up each change in my seed, to the end of the game" {
  var session = Session(Game(2, :patient))
  _ = session.sown_by("4 2 4")
  for wind in [4, 5, 5, 6, 4, 4, 4, 4, 3, 2, 7] {
    expect session.sown_by("again") == "bloom 1 in A, 2 in E, 1 in G; wind {wind}; bury 4 in D"
  }

  expect session.is_over()
}

test "the first year has nothing to repeat, even after a 'try'" {
  var session = Session(Game(7, :restless))
  line = each("again", "try again")
  expect session.answer(line) == "There's no last year to repeat."
  expect session.answer("go") == "Try an order first."
  _ = session.reply("try 4 3 3")
  held = "bloom 1 in A, 2 in E, 1 in G; wind 3; bury 3 in E"
  expect session.answer(line) == "There's no last year to repeat." + reminder(line, held)
  expect session.sown_by("go") == held
  expect session.sown_by("Again") == "bloom 1 in A, 2 in E, 1 in G; wind 6; bury 3 in E"
}

test "'again' is a whole order, and only mine" {
  var session = Session(Game(7, :restless))
  if each(false, true) { _ = session.sown_by("4 3 3") }
  line = each("again e", "again 2", "try again e", "try rest 3 3 against again")
  expect session.answer(line) == "I didn't follow that."
}

test "'again' has to wait for the year's map" {
  var session = Session(Game(7), pauses: true)
  line = each("again", "try again")
  for year in 1..=2 {
    expect session.reply(line)
      == "Nothing is sown yet. Look at this year's map and forecast first.\n"
        + "Press Enter for year {year}.\n"
    _ = (session.reply(""), session.sown_by("rest 3 3"))
  }
}

test "with too few seeds, 'again' is refused and not trimmed" {
  var session = Session(Game(1))
  expect session.reply("bury all d").contains("You have 9 seeds")
  line = each("again", "try again")
  refusal = "Last year's blooms and burials take 10 seeds, but you have only 9."
  expect session.answer(line) == refusal
  expect session.answer("bury 10 d, wind rest")
    == "That uses more seed than you have, so there's no rest."

  _ = session.reply("try 3 3 3")
  held = "bloom 3 in D; wind 3; bury 3 in E"
  expect session.answer(line) == refusal + reminder(line, held)
  expect session.sown_by("go") == held
}

test "with a street out of reach, 'again' is refused and not moved" {
  var session = Session(Game(24))
  _ = (session.sown_by("4 3 3"), session.sown_by("bury 2 i, wind rest"))
  _ = session.reply("try bloom 1 a, wind rest")
  line = each("again", "try again")
  expect session.answer(line)
    == "Indigo Wharf is too far from your flowers. Try a nearer street, or the wind."
      + reminder(line, "bloom 1 in A; wind 13")
  expect session.sown_by("go") == "bloom 1 in A; wind 13"
}

// Turns "bloom 1 in A, 2 in E; wind 3" into "wind rest bloom 1 in A bloom 2 in E".
fn typed_in_full(sown: Str) -> Text {
  var order = "wind rest"
  for part in sown.split_text("; ") {
    (way, some(places)) = part.cut(' ') else panic("each part has its seeds")
    if way == "wind" { continue }

    for place in places.split_text(", ") { order += " {way} {place}" }
  }

  order
}

// Too few seeds is the one refusal that "again" has its own words for.
fn as_if_typed(reply: Str) -> Text {
  if not reply.starts_with("Last year's blooms and burials take ") { return reply }

  reply.replace(reply.lines()[0], "That uses more seed than you have, so there's no rest.")
}

// Every side has at least nine seeds, so any of these is a legal move.
type Few = Int where 0 <= it <= 4
data Turn { repeats: Bool, wind: Few, bury: Few }

test "'again' is answered just as last year's 'You:' line is, typed in full" (
  number: u32,
  turns: [Turn; 12],
) {
  var session = Session(Game(number)), twin = Session(Game(number))
  var sown: Text? = none
  for turn in turns {
    var reply = ""
    if turn.repeats and sown is some(last) {
      order = typed_in_full(last)
      expect as_if_typed(session.reply("try again")) == twin.reply("try {order}")
      reply = session.reply("again")
      expect as_if_typed(reply) == twin.reply(order)
    }

    if sown_in(reply) is none {
      order = "rest {turn.wind} {turn.bury}"
      reply = session.reply(order)
      expect reply == twin.reply(order)
    }

    sown = sown_in(reply)
  }

  expect session.is_over()
}

test "the help explains 'again' and 'try again'" {
  var session = Session(Game(7))
  expect session.answer("help").contains(each("\n  again  ", "\n  try again  "))
}

// Little or nothing rides the wind, so that losing a street leaves too few seeds.
test "'again' gives both numbers just when seed is short, and never speaks of a rest" (
  number: u32,
  burials: [Few; 11],
  uses_wind: Bool,
) {
  var session = Session(Game(number)), seed = 10
  wind = if uses_wind { 1 } else { 0 }
  for bury in burials {
    needed = seed - wind
    (_, some(prompt)) =
      session.reply("rest {wind} {bury}").cut_text("\nYou have ") else panic("a prompt follows")
    seed = prompt.cut(' ').0.to_int() else panic("the prompt counts my seed")
    for line in ["again", "try again", "try again against 1 1 1"] {
      var twin = copy session
      reply = twin.reply(line)
      expect not reply.contains("no rest")
      expect reply.starts_with(
        "Last year's blooms and burials take {needed} seeds, but you have only {seed}.\nYou have "
      ) == (needed > seed)
    }
  }
}
