import ./creeper { Temperament, choose_plan }
import ./game { Game }
import ./helpers { YearsPlayed }
import ./model { Hill }

test "in any year of a game, the chances are those of drawing every ticket on a plain hill" (
  number: u32,
  years: YearsPlayed,
  style: Temperament,
  guess: Temperament,
) {
  var game = Game(number)
  var hill = Hill(game.town.layout)
  for year in 1..=years {
    report = game.play(choose_plan(style, :flowers, game.town, year, game.forecast))
    hill.pass_year(year, report.plans, report.weather)
  }

  // The plans are early ones, so that they bury seed in any year.
  plans = Plans {
    flowers: choose_plan(style, :flowers, game.town, 1, game.forecast),
    creeper: choose_plan(guess, :creeper, game.town, 1, game.forecast),
  }

  chances = weigh(game.town, game.year(), game.forecast, plans)
  hill.expect_chances(chances, game.year(), game.forecast, plans)
}
