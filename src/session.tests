import ./creeper { Temperament }
import ./helpers { Move, YearsPlayed, answer, game_7_trial, moves_in, reminder, sown_by }
import ./memories { memory }

test "every street has memories of its own" {
  all = Street.all.flat_map(street => [0, 1, 2].map(time => copy memory(street, time)))
  expect Set.of(all).size == 27
}

test "a street starts its memories over after the third" {
  street = each(Street.all)
  times = each(0..10)
  expect memory(street, times + 3) == memory(street, times)
}

test "the first street tells its memory as the game opens" {
  var session = Session(Game(1))
  expect session.opening()
    .contains("* Drummers Yard flowers.\n    Before Christmas the masqueraders")
}

test "a street tells its next memory just when the flowers come to cover it" {
  var session = Session(Game(u32(each(0..40))), pauses: each(false, true))
  var told = Map<Street, Int>()
  _ = session.opening()
  told[:drummers] = 1
  while not session.is_over() {
    if session.pauses { _ = session.reply("") }
    before = session.game.town
    reply = session.reply("rest 2 4").replace("\n    ", " ")
    for street in Street.all {
      has_flowered = before.plot(street).holder() != :flowers
        and session.game.town.plot(street).holder() == :flowers
      expect reply.contains("* {street.title} flowers") == has_flowered
      expect reply.contains(memory(street, told.get(street) else 0)) == has_flowered
      if has_flowered { told.increment(street) }
    }

    lost = Street.all.filter(
      street => before.plot(street).holder() == :flowers
        and session.game.town.plot(street).holder() != :flowers
    )
    names = listed(lost.map(street => copy street.title))
    expect reply.replace("\n  ", " ").contains("The yellow fades from {names}.")
      == not lost.is_empty()

    has_turned = before.score().flowers < 9 and session.game.town.score().flowers == 9
    expect reply.contains("the whole hill is yellow") == has_turned
  }
}

test "the screen tells the year that was played, and shows the hill and forecast that count" (
  number: u32,
  orders: [Move; 12],
) {
  var session = Session(Game(number)), twin = Game(number)
  var screen = session.opening()
  for order in orders {
    score = twin.town.score()
    expect screen.contains(
      "== Year {twin.year()} of 12 ==  Streets: flowers {score.flowers}, creeper {score.creeper}\n"
        + "{board.map(twin.town)}\n{board.hoards(twin.town)}"
        + board.forecast_lines(twin.forecast, twin.town.layout)
        + "You have {twin.town.seed(:flowers)} seeds"
    )
    expect session.reply(order.street.letter)
      .starts_with(board.street_details(twin.town, order.street, twin.year(), twin.forecast))

    line = order.line(twin.town)
    plan = session.plan_in(line) else panic("the line is an order")
    report = twin.play(plan)
    screen = session.reply(line)
    expect screen.starts_with("\n{story.year_told(report, twin.town)}")
  }

  expect screen.ends_with("{board.map(twin.town)}\n{story.ending(twin)}")
}

test "the prompt names the streets within reach, or the wind if there are none" {
  var session = Session(Game(2))
  expect session.opening().contains("You have 10 seeds, and can reach A, D, E and G.\n")
  prompt = "You have 9 seeds, and no street to sow. Type 'wind all'.\n"
  for _ in 1..12 {
    if session.reply("0 0 rest").ends_with(prompt) { break }
  }

  expect session.game.town.plots.all(plot => plot.cover().flowers == 0)
  expect session.reply("map").ends_with(prompt)
  expect session.reply("wind all").starts_with("\nYou:     wind 9\n")
}

test "'layers' lists every street" {
  var session = Session(Game(1))
  _ = session.reply("4 3 3")
  expect session.reply("layers").contains(session.details(each(Street.all)))
}

test "a player who reads the rules first is asked for Enter again, and not for an order" {
  var session = Session(Game(7), pauses: true)
  expect session.opening().ends_with("Press Enter for year 1.\n")
  expect session.reply("rules") == guide.rules() + "Press Enter for year 1.\n"
}

test "an order that's typed in place of Enter isn't played" {
  var session = Session(Game(7), pauses: true)
  _ = (session.opening(), session.reply(""))
  expect session.reply("rest 3 3").ends_with("Press Enter for year 2.\n")
  expect session.reply("rest 3 3").ends_with("Press Enter for year 2.\n")
  expect session.game.years_played == 1
}

// A line of each kind that a player can type.
table Typed | line: Str {
  enter     | ""
  order     | "rest 2 3"
  illegal   | "1 1 1"
  overspent | "99 0 rest"
  nonsense  | "y"
  odds      | "odds"
  trial     | "try rest 1 4"
  bad_guess | "try rest 4 1 against 1 1 1"
  go        | "go"
  look      | "e"
  layers    | "layers"
  map       | "map"
  rules     | "rules"
  help      | "help"
}

test "whatever I type, I see a year's map and forecast before I'm asked to sow it, or can" (
  number: u32,
  pauses: Bool,
  lines: [Typed; 40],
) {
  var session = Session(Game(number), pauses)
  var screen = session.opening()  // all that's been printed since the last year was played
  for typed in lines {
    if session.is_over() { break }

    game = session.game
    has_seen = screen.contains("== Year {game.year()} of 12 ==")
      and screen.contains(board.map(game.town))
      and screen.contains(board.forecast_lines(game.forecast, game.town.layout))
    expect screen.ends_with("Press Enter for year {game.year()}.\n") == not has_seen

    has_tried = screen.contains("Type 'go' to sow it.")
    reply = session.reply(typed.line)
    has_played = session.game.years_played > game.years_played
    expect has_played == (has_seen and (typed is :order or (typed is :go and has_tried)))
    if typed is :enter { expect reply.starts_with("== Year {game.year()} of 12 ==") }
    screen = if has_played { reply } else { screen + reply }
  }
}

test "a hoard isn't promised to rain that this year's ash will keep from it" {
  var session = Session(Game(17))
  screen = session.reply("rest 2 4")
  details = session.reply("e")
  expect screen.contains("E  1 ft: 4* 5# (yr 1)")

  told = session.reply("rest 2 4").replace("\n", " ")
  expect told.contains("Showers trickle down C-E-I, and wear away up to 2 ft.")
  expect not told.contains("the rain finds")

  // Two feet weren't enough, so the player has to have been told of more than one.
  expect screen.contains("this year's ash") and details.contains("this year's ash")
}

test "'odds' gives each hoard's chance of waking" {
  var session = Session(Game(7, :patient))
  expect answer(edit session, "odds") == "No seed is buried."
  _ = session.reply("4 3 3")
  expect answer(edit session, "odds")
    == "Chance of waking this year\n  E year 1: 10% that 3* 5# wake as 9* 15#"
}

test "a year can't be weighed until its map has been shown" {
  var session = Session(Game(7), pauses: true)
  expect session.reply(each("odds", "go", "try 4 3 3", "try 1 1 1"))
    == "Nothing is sown yet. Look at this year's map and forecast first.\nPress Enter for year 1.\n"
}

test "'try' shows both moves and their chances" {
  var session = Session(Game(7, each(Temperament.all)))
  expect answer(edit session, "try 4 3 3") == game_7_trial
}

test "'try' refuses a bad order in the words that playing it would, whatever the guess" {
  var session = Session(Game(7), pauses: each(false, true))
  order = each(
    "1 1 1",
    "bloom rest c",
    "11 0 rest",
    "rest rest 1",
    "5 5",
    "wind 70000",
    "dance",
    "again",
    "10 0 0 a",
  )
  guess = each("", "against 4 3 3", "against 9 0 0", "against wind 3 a", "against")
  expect session.reply("try {order} {guess}") == session.reply(order)
}

test "my own guess is read with the creeper's seed and reach" {
  var session = Session(Game(17))
  expect session.reply("rest 2 4").contains("You have 13 seeds")
  expect session.reply("Try rest 2 4 d, against bloom 3 in Indigo Wharf and wind rest")
    .contains("\nCreeper: bloom 3 in I; wind 9\n")
}

test "a bad guess is refused in words about the creeper" {
  var session = Session(Game(7))
  (guess, advice) = each(
    ("", "I didn't follow that."),
    ("map", "I didn't follow that."),
    ("again", "I didn't follow that."),
    ("9 0 0", "That adds up to 9, but the creeper has 10 seeds to divide."),
    ("bloom rest a", "Almond Rise is too far from the creeper."),
    ("11 0 rest", "That uses more seed than the creeper has, so there's no rest."),
    ("wind 70000", "That's far more seed than the creeper has."),
    ("rest rest 1", "Only one share can be the rest."),
    ("4 3 3 z", "Name a street by its letter, from A to I."),
  )
  expect answer(edit session, "try 4 3 3 against {guess}") == advice
}

test "'go' plays the last order that was accepted, and only in its own year" {
  var session = Session(Game(49)), twin = Session(Game(49))
  expect answer(edit session, "go") == "Try an order first."
  for line in [
    "try 10 0 0",
    "try 2 2 6 d",
    "try 5 5 0 against 5 5 5",
    "try 1 1 1",
    "1 1 1",
    "map",
  ] {
    _ = session.reply(line)
  }

  ending = each("go", "2 2 6 d")
  expect session.reply(ending) == twin.reply("2 2 6 d")
  expect answer(edit session, "go") == "Try an order first."
}

test "a game that's weighed and played by 'go' goes just as one that's typed" (
  number: u32,
  orders: [(Move, Move); 12],
) {
  var session = Session(Game(number)), twin = Session(Game(number))
  for (dropped, order) in orders {
    line = order.line(twin.game.town)
    _ = (session.reply("try {dropped.line(twin.game.town)}"), session.reply("odds"))
    shown = session.reply("try {line}")
    told = session.reply("go")
    expect told == twin.reply(line)
    expect told.starts_with("\nYou:     {moves_in(shown).yours}\nCreeper:")
  }
}

test "the prompt suggests an order to play or to try" {
  var session = Session(Game(7))
  expect session.opening()
    .ends_with("Bloom, wind, bury? (such as '4 3 3', 'try 4 3 3', 'odds' or 'help')\n")
}

const buries_nothing = """
  That names a street to bury in, but buries nothing. To choose where seed
  blooms, type an order such as 'bloom rest e'.
  """

test "a short order that names a street and buries nothing is refused" {
  var session = Session(Game(7))
  for line in [
    "10 0 0 a",
    "10 0 0 i",
    "7 3 rest d",
    "try rest 0 0 a",
    "try 4 3 3 against 10 0 0 c",
  ] {
    expect answer(edit session, line) == buries_nothing
  }

  expect answer(edit session, "go") == "Try an order first."
  expect session.reply("try bloom 10 a, bury 0 d").contains("\nYou:     bloom 10 in A\n")
  expect session.reply("9 0 1 a")
    .starts_with("\nYou:     bloom 2 in A, 1 in D, 4 in E, 2 in G; bury 1 in A\n")
}

test "any other fault in an order is told before its empty burial" {
  var session = Session(Game(7)), paused = Session(Game(7), pauses: true)
  lead = each("", "try ")
  (order, advice) = each(
    ("9 0 0 a", "That adds up to 9, but you have 10 seeds to divide."),
    ("11 0 0 i", "That adds up to 11, but you have 10 seeds to divide."),
    ("11 0 rest a", "That uses more seed than you have, so there's no rest."),
    ("rest rest 0 a", "Only one share can be the rest."),
    ("10 0 0 z", "Name a street by its letter, from A to I."),
  )
  expect answer(edit session, "{lead}{order}") == advice
  expect answer(edit session, "try 4 3 3 against {order}")
    == advice.replace("you have", "the creeper has")
  expect paused.reply("{lead}10 0 0 a").starts_with("Nothing is sown yet. Look at this year's map")
}

test "a street that a short order names gets a hoard, or else the order is refused" (
  number: u32,
  years: YearsPlayed,
  move: Move,
) {
  var session = Session(Game(number))
  for _ in 0..years { _ = session.reply("rest 2 3") }

  for (side, lead) in [
    (Side.flowers, ""),
    (Side.flowers, "try "),
    (Side.creeper, "try wind all against "),
  ] {
    for buried in 0..=1 {
      blooms = session.game.town.seed(side) - move.wind - buried
      place = move.street.letter
      long = answer_to("{lead}bloom {blooms} wind {move.wind} bury {buried} {place}", session)
      expect not long.contains("buries nothing")

      for amounts in [
        "{blooms} {move.wind} {buried}",
        "rest {move.wind} {buried}",
        "{blooms} rest {buried}",
        "{blooms} {move.wind} rest",
      ] {
        expect answer_to("{lead}{amounts} {place}", session)
          == if buried == 0 { "{buries_nothing}\n{session.prompt()}" } else { long }
      }
    }
  }
}

test "a refused 'try' says what 'go' would still sow" {
  var session = Session(Game(7, :patient))
  wrong_total = "That adds up to 3, but you have 10 seeds to divide."
  expect answer(edit session, "try 1 1 1") == wrong_total

  held = "bloom 1 in A, 2 in E, 1 in G; wind 3; bury 3 in E"
  expect moves_in(session.reply("try 4 3 3")).yours == held
  for (line, refusal) in [
    ("try 0 0 10 against 1 1 1", "That adds up to 3, but the creeper has 10 seeds to divide."),
    (
      "try bloom rest c",
      "Cistern Road is too far from your flowers. Try a nearer street, or the wind.",
    ),
    ("try", "I didn't follow that."),
    ("try again", "There's no last year to repeat."),
    ("try 10 0 0 a", buries_nothing),
  ] {
    expect answer(edit session, line) == refusal + reminder(held)
  }

  expect answer(edit session, "1 1 1") == wrong_total
  expect sown_by(edit session, "go").yours == held
  expect answer(edit session, "try 1 1 1") == "That adds up to 3, but you have 13 seeds to divide."
}

// A line that's refused in any year, for each way that a line can be.
const bad_orders: List<Text> = [
  "dance",
  "4 3 3 z",
  "bloom x",
  "wind 70000",
  "5 5",
  "wind 3 a",
  "rest rest 1",
  "99 0 rest",
  "rest 0 0 e",
  "1 1 1",
  "again 2",
  "dance try",
  "wind all against",
  "wind all against 1 1 1",
  "wind all against rest 0 0 e",
]

test "each refused 'try', and no other refusal, names the order that 'go' then sows" (
  number: u32,
  years: YearsPlayed,
  dropped: Move,
  kept: Move,
) {
  var session = Session(Game(number))
  for _ in 0..years { _ = session.reply("rest 2 3") }

  untried = session
  for move in [dropped, kept] { _ = session.reply("try {move.line(session.game.town)}") }
  told = answer_to("go", session)
  expect told.starts_with("\nYou:")
  held = moves_in(told).yours
  prompt = "\n{session.prompt()}"
  for order in bad_orders {
    for lead in ["try", " TRY,", "and try"] {
      line = "{lead} {order}"
      refusal = answer_to(line, untried)
      expect not refusal.contains("'go'")
      expect session.reply(line) == refusal.trim_suffix(prompt) + reminder(held) + prompt
    }

    for line in [order, "trying {order}"] { expect session.reply(line) == answer_to(line, untried) }
  }

  expect session.reply("go") == told
}
