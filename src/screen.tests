// What the screen shows as a game goes on.
import ./helpers { Move, Moves, answer, moves_in, sown_by }
import ./session { Session }

test "the screen tells the year that was played, and shows the hill and forecast that count" (
  number: u32,
  orders: [Move; 12],
) {
  var session = Session(Game(number)), twin = Game(number)
  var screen = session.opening()
  for order in orders {
    score = twin.town.score()
    expect screen.contains(
      "== Year {twin.year()} of 12 ==  Streets: flowers {score.flowers}, creeper {score.creeper}\n"
        + "{board.map(twin.town)}\n{board.hoards(twin.town)}"
        + board.forecast_lines(twin.forecast, twin.town.layout)
        + "You have {twin.town.seed(:flowers)} seeds"
    )
    expect session.reply(order.street.letter)
      .starts_with(board.street_details(twin.town, order.street, twin.year(), twin.forecast))

    line = order.line(twin.town)
    plan = session.plan_in(line) else panic("the line is an order")
    report = twin.play(plan)
    screen = session.reply(line)
    expect screen.starts_with("\n{story.year_told(report, twin.town.layout)}")
  }

  expect screen.ends_with("{board.map(twin.town)}\n{story.ending(twin)}")
}

test "the prompt names the streets within reach, or the wind if there are none" {
  var session = Session(Game(2))
  expect session.opening().contains("You have 10 seeds, and can reach A, D, E and G.\n")
  prompt = "You have 9 seeds, and no street to sow. Type 'wind all'.\n"
  for _ in 1..12 {
    if session.reply("0 0 rest").ends_with(prompt) { break }
  }

  expect session.game.town.plots.all(plot => plot.cover().flowers == 0)
  expect session.reply("map").ends_with(prompt)
  expect session.reply("wind all").starts_with("\nYou:     wind 9\n")
}

test "the prompt suggests an order to play or to try" {
  var session = Session(Game(7))
  expect session.opening()
    .ends_with("Bloom, wind, bury? (such as '4 3 3', 'try 4 3 3', 'odds' or 'help')\n")
}

test "'layers' lists every street" {
  var session = Session(Game(1))
  _ = session.reply("4 3 3")
  expect session.reply("layers").contains(details(session.game, each(Street.all)))
}

test "a hoard isn't promised to rain that this year's ash will keep from it" {
  var session = Session(Game(17))
  screen = session.reply("rest 2 4")
  details = session.reply("e")
  expect screen.contains("E  1 ft: 4* 5# (yr 1)")

  told = session.reply("rest 2 4").replace("\n", " ")
  expect told.contains("Showers trickle down C-E-I, and wear away up to 2 ft.")
  expect not told.contains("the rain finds")

  // Two feet weren't enough, so the player has to have been told of more than one.
  expect screen.contains("this year's ash") and details.contains("this year's ash")
}

test "a street's layers and the map can each be asked for in several ways" {
  var session = Session(Game(17))
  _ = session.reply("rest 2 4")
  told = session.reply("Bloom 2 in Almond Rise, bury 3 at the Exchange and wind rest")
  expect told.starts_with("\nYou:     bloom 2 in A; wind 8; bury 3 in E\n")
  expect answer(edit session, "layers e") == """
    E Exchange Square  *........... yours 1-0
    It lies under 2 ft of ash. Its balconies are at 6 ft, and its roofs at 13 ft.
    If it rains this year, the chance that the water runs here is 100%.
    Layer   Thick  Depth  Seed   Plants if woken now
    year 2   1 ft   1 ft  3* 6#  9* 18#
    year 1   1 ft   2 ft  4* 5#  20* 25#
    To open a layer, rain must cut its depth, plus this year's ash.
    """
  expect answer(edit session, "look at Bell Lane")
    .starts_with("B Bell Lane  *..........# tied 1-1\n")
  expect answer(edit session, "drummers").starts_with("D Drummers Yard  *........... yours 3-0")

  streets = Street.all.map(street => answer(edit session, street.letter))
  expect answer(edit session, "layers") == streets.join("\n\n") + "\n"

  map = session.reply(each("forecast", "look", ""))
  expect map.starts_with("== Year 3 of 12 ==") and told.ends_with(map)
}

test "with no street to sow, seed that names none rides the wind" {
  var session = Session(Game(6))
  for _ in 1..=3 { _ = session.reply("0 0 rest") }
  expect session.prompt() == "You have 9 seeds, and no street to sow. Type 'wind all'.\n"
  expect answer(edit session, "bloom rest d")
    == "Drummers Yard is too far from your flowers. Try a nearer street, or the wind."
  expect moves_in(answer(edit session, "try 3 3 3")) == Moves {
    yours: "wind 9",
    creepers: "bloom 1 in A, 1 in D, 1 in G, 1 in H, 2 in I; wind 6; bury 6 in E",
  }

  expect sown_by(edit session, "3 3 3")
    == Moves { yours: "wind 9", creepers: "bloom 1 in A, 1 in G, 2 in I; wind 5; bury 9 in E" }
}
