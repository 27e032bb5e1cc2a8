import sim
import ./creeper { Temperament, choose_plan }
import ./game { Game }
import ./helpers { YearsPlayed, some_forecast }
import ./plan { Plans }
import ./streets { Ghaut, Layout }
import ./weather { Weather, nearly_all }

test "the rules of thumb place every seed, and only within reach" (
  layout: Layout,
  forecast: Forecast,
  side: Side,
) {
  town = Town(layout)
  buried = Sim.below(town.seed(side) + 1)
  var plan = Plan {}
  add_hoard(edit plan, buried, town, side, forecast)
  add_blooms(edit plan, town.seed(side) - buried, town, side, forecast)
  expect town.refusal(side, plan) is none and plan.bury.sum() == buried and plan.wind == 0
}

test "a hoard goes where the ghauts meet" {
  var plan = Plan {}
  add_hoard(edit plan, 4, Town(:hourglass), each(Side.all), some_forecast())
  expect plan.bury[Int(Street.exchange)] == 4
}

test "a side that has been washed off the hill can still ride the wind" {
  var town = Town(:straight), doomed = Plan {}
  doomed.bloom[Int(Street.drummers)] = 10
  _ = town.pass_year(
    1,
    Plans { flowers: doomed, creeper: Plan { wind: 10 } },
    Weather { ashfall: :light, wind: :upper, rain: :hurricane, ghaut: :left },
  )

  var plan = Plan {}
  add_hoard(edit plan, 4, town, :flowers, some_forecast())
  add_blooms(edit plan, 5, town, :flowers, some_forecast())
  expect plan == Plan { wind: 9 } and town.refusal(:flowers, plan) is none
}

// An order is placed before its total is checked, so this used to keep a player waiting.
test "billions of blooms are placed at once" {
  var plan = Plan {}
  add_blooms(edit plan, 6_553_500_001, Town(:straight), :flowers, some_forecast())
  expect plan.total() == 6_553_500_001
}

test "blooms all open, and never where a hurricane is certain" (
  number: u32,
  years: YearsPlayed,
  style: Temperament,
  likely: Ghaut,
  unlikely: Ghaut,
) {
  var game = Game(number)
  for year in 1..=years {
    _ = game.play(choose_plan(style, :flowers, game.town, year, game.forecast))
  }

  town = game.town
  forecast = Forecast {
    ..game.forecast,
    rain: nearly_all(Rain.hurricane, Rain.hurricane),
    ghaut: nearly_all(likely, unlikely),
  }

  doomed = town.layout.course(likely).filter(street => town.layout.runs_through(unlikely, street))
  for side in Side.all {
    for seeds in 0..=town.seed(side) {
      var plan = Plan {}
      add_blooms(edit plan, seeds, town, side, forecast)
      expect doomed.all(street => plan.bloom[Int(street)] == 0)
      expect plan.bloom.sum() == if within_reach(town, side).is_empty() { 0 } else { seeds }
    }
  }
}

test "a street isn't skipped if one ticket could spare it" {
  rain = each(Rain.all)
  ghaut = each(Ghaut.all)
  forecast = Forecast {
    ..some_forecast(),
    rain: nearly_all(Rain.hurricane, rain),
    ghaut: nearly_all(Ghaut.centre, ghaut),
  }

  var plan = Plan {}
  add_blooms(edit plan, 100, Town(:straight), each(Side.all), forecast)
  expect (plan.bloom[Int(Street.exchange)] == 0) == (rain is :hurricane and ghaut is :centre)
}
