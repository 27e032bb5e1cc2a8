// What the screen shows as a game goes on.
import ./helpers { Move }

test "the screen tells the year that was played, and shows the hill and forecast that count" (
  number: u32,
  orders: [Move; 12],
) {
  var session = Session(Game(number)), twin = Game(number)
  var screen = session.opening()
  for order in orders {
    score = twin.town.score()
    expect screen.contains(
      "== Year {twin.year()} of 12 ==  Streets: flowers {score.flowers}, creeper {score.creeper}\n"
        + "{board.map(twin.town)}\n{board.hoards(twin.town)}"
        + board.forecast_lines(twin.forecast, twin.town.layout)
        + "You have {twin.town.seed(:flowers)} seeds"
    )
    expect session.reply(order.street.letter)
      .starts_with(board.street_details(twin.town, order.street, twin.year(), twin.forecast))

    line = order.line(twin.town)
    plan = session.plan_in(line) else panic("the line is an order")
    report = twin.play(plan)
    screen = session.reply(line)
    expect screen.starts_with("\n{story.year_told(report, twin.town)}")
  }

  expect screen.ends_with("{board.map(twin.town)}\n{story.ending(twin)}")
}

test "the prompt names the streets within reach, or the wind if there are none" {
  var session = Session(Game(2))
  expect session.opening().contains("You have 10 seeds, and can reach A, D, E and G.\n")
  prompt = "You have 9 seeds, and no street to sow. Type 'wind all'.\n"
  for _ in 1..12 {
    if session.reply("0 0 rest").ends_with(prompt) { break }
  }

  expect session.game.town.plots.all(plot => plot.cover().flowers == 0)
  expect session.reply("map").ends_with(prompt)
  expect session.reply("wind all").starts_with("\nYou:     wind 9\n")
}

test "the prompt suggests an order to play or to try" {
  var session = Session(Game(7))
  expect session.opening()
    .ends_with("Bloom, wind, bury? (such as '4 3 3', 'try 4 3 3', 'odds' or 'help')\n")
}

test "'layers' lists every street" {
  var session = Session(Game(1))
  _ = session.reply("4 3 3")
  expect session.reply("layers").contains(session.details(each(Street.all)))
}

test "a hoard isn't promised to rain that this year's ash will keep from it" {
  var session = Session(Game(17))
  screen = session.reply("rest 2 4")
  details = session.reply("e")
  expect screen.contains("E  1 ft: 4* 5# (yr 1)")

  told = session.reply("rest 2 4").replace("\n", " ")
  expect told.contains("Showers trickle down C-E-I, and wear away up to 2 ft.")
  expect not told.contains("the rain finds")

  // Two feet weren't enough, so the player has to have been told of more than one.
  expect screen.contains("this year's ash") and details.contains("this year's ash")
}
