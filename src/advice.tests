// What a player is told when an order, a guess or "again" is refused, and which fault comes first.
import ./game { Game }
import ./helpers { Few, Move, YearsPlayed, answer, moves_in, sown_by }
import ./session { Session, answer_to }

// What follows the refusal of a "try", while "go" holds an order.
fn reminder(held: Str) -> Text { "\n'go' would still sow this:\nYou:     {held}" }

const buries_nothing = """
  That names a street to bury in, but buries nothing. To choose where seed
  blooms, type an order such as 'bloom rest e'.
  """

test "each fault in an order has its own words" {
  var session = Session(Game(7))
  three_amounts = "Give three numbers: how many bloom, ride the wind and are buried."
  bad_amount = "Say how many seeds, as a whole number or as 'rest'."
  unknown_street = "Name a street by its letter, from A to I."
  for (line, advice) in [
    ("5 5", three_amounts),
    ("1 2 3 4", three_amounts),
    ("bloom 1.5", bad_amount),
    ("bury", bad_amount),
    ("wind 3 a", "The wind goes where it likes, so it takes no street."),
    ("wind 65536", "That's far more seed than you have."),
    ("wind 65535", "That adds up to 65535, but you have 10 seeds to divide."),
    ("rest rest 1", "Only one share can be the rest."),
    ("4 3 3 z", unknown_street),
    ("look z", unknown_street),
    ("bloom 1 c", "Cistern Road is too far from your flowers. Try a nearer street, or the wind."),
  ] {
    expect answer(edit session, line) == advice
  }
}

test "'try' refuses a bad order in the words that playing it would, whatever the guess" {
  var session = Session(Game(7), pauses: each(false, true))
  order = each(
    "1 1 1",
    "bloom rest c",
    "11 0 rest",
    "rest rest 1",
    "5 5",
    "wind 70000",
    "dance",
    "again",
    "10 0 0 a",
  )
  guess = each("", "against 4 3 3", "against 9 0 0", "against wind 3 a", "against")
  expect session.reply("try {order} {guess}") == session.reply(order)
}

test "a bad guess is refused in words about the creeper" {
  var session = Session(Game(7))
  (guess, advice) = each(
    ("", "I didn't follow that."),
    ("map", "I didn't follow that."),
    ("again", "I didn't follow that."),
    ("9 0 0", "That adds up to 9, but the creeper has 10 seeds to divide."),
    ("bloom rest a", "Almond Rise is too far from the creeper."),
    ("11 0 rest", "That uses more seed than the creeper has, so there's no rest."),
    ("wind 70000", "That's far more seed than the creeper has."),
    ("rest rest 1", "Only one share can be the rest."),
    ("4 3 3 z", "Name a street by its letter, from A to I."),
  )
  expect answer(edit session, "try 4 3 3 against {guess}") == advice
}

test "a short order that names a street and buries nothing is refused" {
  var session = Session(Game(7))
  for line in [
    "10 0 0 a",
    "10 0 0 i",
    "7 3 rest d",
    "try rest 0 0 a",
    "try 4 3 3 against 10 0 0 c",
  ] {
    expect answer(edit session, line) == buries_nothing
  }

  expect answer(edit session, "go") == "Try an order first."
  expect session.reply("try bloom 10 a, bury 0 d").contains("\nYou:     bloom 10 in A\n")
  expect session.reply("9 0 1 a")
    .starts_with("\nYou:     bloom 2 in A, 1 in D, 4 in E, 2 in G; bury 1 in A\n")
}

test "any other fault in an order is told before its empty burial" {
  var session = Session(Game(7)), paused = Session(Game(7), pauses: true)
  lead = each("", "try ")
  (order, advice) = each(
    ("9 0 0 a", "That adds up to 9, but you have 10 seeds to divide."),
    ("11 0 0 i", "That adds up to 11, but you have 10 seeds to divide."),
    ("11 0 rest a", "That uses more seed than you have, so there's no rest."),
    ("rest rest 0 a", "Only one share can be the rest."),
    ("10 0 0 z", "Name a street by its letter, from A to I."),
  )
  expect answer(edit session, "{lead}{order}") == advice
  expect answer(edit session, "try 4 3 3 against {order}")
    == advice.replace("you have", "the creeper has")
  expect paused.reply("{lead}10 0 0 a").starts_with("Nothing is sown yet. Look at this year's map")
}

test "a street that a short order names gets a hoard, or else the order is refused" (
  number: u32,
  years: YearsPlayed,
  move: Move,
) {
  var session = Session(Game(number))
  for _ in 0..years { _ = session.reply("rest 2 3") }

  for (side, lead) in [
    (Side.flowers, ""),
    (Side.flowers, "try "),
    (Side.creeper, "try wind all against "),
  ] {
    for buried in 0..=1 {
      blooms = session.game.town.seed(side) - move.wind - buried
      place = move.street.letter
      long = answer_to("{lead}bloom {blooms} wind {move.wind} bury {buried} {place}", session)
      expect not long.contains("buries nothing")

      for amounts in [
        "{blooms} {move.wind} {buried}",
        "rest {move.wind} {buried}",
        "{blooms} rest {buried}",
        "{blooms} {move.wind} rest",
      ] {
        expect answer_to("{lead}{amounts} {place}", session)
          == if buried == 0 { "{buries_nothing}\n{session.prompt()}" } else { long }
      }
    }
  }
}

test "the first year has nothing to repeat, even after a 'try'" {
  var session = Session(Game(7, :restless))
  line = each("again", "try again")
  expect answer(edit session, line) == "There's no last year to repeat."
  expect answer(edit session, "go") == "Try an order first."
  _ = session.reply("try 4 3 3")
  held = "bloom 1 in A, 2 in E, 1 in G; wind 3; bury 3 in E"
  expect answer(edit session, line)
    == "There's no last year to repeat." + if line == "again" { "" } else { reminder(held) }
  expect sown_by(edit session, "go").yours == held
  expect sown_by(edit session, "Again").yours == "bloom 1 in A, 2 in E, 1 in G; wind 6; bury 3 in E"
}

test "'again' is a whole order, and only mine" {
  var session = Session(Game(7, :restless))
  if each(false, true) { _ = sown_by(edit session, "4 3 3") }
  line = each("again e", "again 2", "try again e", "try rest 3 3 against again")
  expect answer(edit session, line) == "I didn't follow that."
}

test "with too few seeds, 'again' is refused and not trimmed" {
  var session = Session(Game(1))
  expect session.reply("bury all d").contains("You have 9 seeds")
  line = each("again", "try again")
  refusal = "Last year's blooms and burials take 10 seeds, but you have only 9."
  expect answer(edit session, line) == refusal
  expect answer(edit session, "bury 10 d, wind rest")
    == "That uses more seed than you have, so there's no rest."

  _ = session.reply("try 3 3 3")
  held = "bloom 3 in D; wind 3; bury 3 in E"
  expect answer(edit session, line) == refusal + if line == "again" { "" } else { reminder(held) }
  expect sown_by(edit session, "go").yours == held
}

test "with a street out of reach, 'again' is refused and not moved" {
  var session = Session(Game(24))
  _ = (sown_by(edit session, "4 3 3"), sown_by(edit session, "bury 2 i, wind rest"))
  _ = session.reply("try bloom 1 a, wind rest")
  line = each("again", "try again")
  expect answer(edit session, line)
    == "Indigo Wharf is too far from your flowers. Try a nearer street, or the wind."
      + if line == "again" { "" } else { reminder("bloom 1 in A; wind 13") }
  expect sown_by(edit session, "go").yours == "bloom 1 in A; wind 13"
}

// Little or nothing rides the wind, so that losing a street leaves too few seeds.
test "'again' gives both numbers just when seed is short, and never speaks of a rest" (
  number: u32,
  burials: [Few; 11],
  uses_wind: Bool,
) {
  var session = Session(Game(number)), seed = 10
  wind = if uses_wind { 1 } else { 0 }
  for bury in burials {
    needed = seed - wind
    (_, some(prompt)) =
      session.reply("rest {wind} {bury}").cut_text("\nYou have ") else panic("a prompt follows")
    seed = prompt.cut(' ').0.to_int() else panic("the prompt counts my seed")
    for line in ["again", "try again", "try again against 1 1 1"] {
      var twin = copy session
      reply = twin.reply(line)
      expect not reply.contains("no rest")
      expect reply.starts_with(
        "Last year's blooms and burials take {needed} seeds, but you have only {seed}.\nYou have "
      ) == (needed > seed)
    }
  }
}

test "a refused 'try' says what 'go' would still sow" {
  var session = Session(Game(7, :patient))
  wrong_total = "That adds up to 3, but you have 10 seeds to divide."
  expect answer(edit session, "try 1 1 1") == wrong_total

  held = "bloom 1 in A, 2 in E, 1 in G; wind 3; bury 3 in E"
  expect moves_in(session.reply("try 4 3 3")).yours == held
  for (line, refusal) in [
    ("try 0 0 10 against 1 1 1", "That adds up to 3, but the creeper has 10 seeds to divide."),
    (
      "try bloom rest c",
      "Cistern Road is too far from your flowers. Try a nearer street, or the wind.",
    ),
    ("try", "I didn't follow that."),
    ("try again", "There's no last year to repeat."),
    ("try 10 0 0 a", buries_nothing),
  ] {
    expect answer(edit session, line) == refusal + reminder(held)
  }

  expect answer(edit session, "1 1 1") == wrong_total
  expect sown_by(edit session, "go").yours == held
  expect answer(edit session, "try 1 1 1") == "That adds up to 3, but you have 13 seeds to divide."
}

test "my order's fault is told before my guess's, and either way 'go' keeps its order" {
  var session = Session(Game(7, :restless))
  _ = session.reply("try wind all")
  for (line, refusal) in [
    ("try 4 3 3 against wind 65536", "That's far more seed than the creeper has."),
    ("try 4 3 3 against rest rest 1", "Only one share can be the rest."),
    ("try 4 3 3 against wind 3 a", "The wind goes where it likes, so it takes no street."),
    ("try 10 0 0 a against 1 1 1", buries_nothing),
    ("try 1 1 1 against dance", "That adds up to 3, but you have 10 seeds to divide."),
    ("and TRY, 5 5", "Give three numbers: how many bloom, ride the wind and are buried."),
  ] {
    expect answer(edit session, line) == refusal + reminder("wind 10")
  }

  expect answer(edit session, "trying 4 3 3") == "I didn't follow that."
  expect sown_by(edit session, "go").yours == "wind 10"
}

// A line that's refused in any year, for each way that a line can be.
const bad_orders: List<Text> = [
  "dance",
  "4 3 3 z",
  "bloom x",
  "wind 70000",
  "5 5",
  "wind 3 a",
  "rest rest 1",
  "99 0 rest",
  "rest 0 0 e",
  "1 1 1",
  "again 2",
  "dance try",
  "wind all against",
  "wind all against 1 1 1",
  "wind all against rest 0 0 e",
]

test "each refused 'try', and no other refusal, names the order that 'go' then sows" (
  number: u32,
  years: YearsPlayed,
  dropped: Move,
  kept: Move,
) {
  var session = Session(Game(number))
  for _ in 0..years { _ = session.reply("rest 2 3") }

  untried = session
  for move in [dropped, kept] { _ = session.reply("try {move.line(session.game.town)}") }
  told = answer_to("go", session)
  expect told.starts_with("\nYou:")
  held = moves_in(told).yours
  prompt = "\n{session.prompt()}"
  for order in bad_orders {
    for lead in ["try", " TRY,", "and try"] {
      line = "{lead} {order}"
      refusal = answer_to(line, untried)
      expect not refusal.contains("'go'")
      expect session.reply(line) == refusal.trim_suffix(prompt) + reminder(held) + prompt
    }

    for line in [order, "trying {order}"] { expect session.reply(line) == answer_to(line, untried) }
  }

  expect session.reply("go") == told
}
