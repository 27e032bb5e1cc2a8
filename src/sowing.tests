import sim
import ./creeper { Temperament, choose_plan }
import ./game { Game }
import ./helpers { YearsPlayed, moves_in, pass_legal_year, some_forecast }
import ./plan { Plans }
import ./session { Session }
import ./streets { Ghaut, Layout }
import ./weather { Weather, nearly_all }

test "the rules of thumb place every seed, and only within reach" (
  layout: Layout,
  forecast: Forecast,
  side: Side,
) {
  town = Town(layout)
  buried = Sim.below(town.seed(side) + 1)
  var plan = Plan {}
  add_hoard(edit plan, buried, town, side, forecast)
  add_blooms(edit plan, town.seed(side) - buried, town, side, forecast)
  expect town.refusal(side, plan) is none and plan.bury.sum() == buried and plan.wind == 0
}

test "a hoard goes where the ghauts meet" {
  var plan = Plan {}
  add_hoard(edit plan, 4, Town(:hourglass), each(Side.all), some_forecast())
  expect plan.bury[Int(Street.exchange)] == 4
}

test "a side that has been washed off the hill can still ride the wind" {
  var town = Town(:straight), doomed = Plan {}
  doomed.bloom[Int(Street.drummers)] = 10
  _ = pass_legal_year(
    edit town,
    1,
    Plans { flowers: doomed, creeper: Plan { wind: 10 } },
    Weather { ashfall: :light, wind: :upper, rain: :hurricane, ghaut: :left },
  )

  var plan = Plan {}
  add_hoard(edit plan, 4, town, :flowers, some_forecast())
  add_blooms(edit plan, 5, town, :flowers, some_forecast())
  expect plan == Plan { wind: 9 } and town.refusal(:flowers, plan) is none
}

// An order is placed before its total is checked, so this used to keep a player waiting.
test "billions of blooms are placed at once" {
  var plan = Plan {}
  add_blooms(edit plan, 6_553_500_001, Town(:straight), :flowers, some_forecast())
  expect plan.total() == 6_553_500_001
}

test "blooms all open, and never where a hurricane is certain" (
  number: u32,
  years: YearsPlayed,
  style: Temperament,
  likely: Ghaut,
  unlikely: Ghaut,
) {
  var game = Game(number)
  for year in 1..=years {
    _ = game.play(choose_plan(style, :flowers, game.town, year, game.forecast))
  }

  town = game.town
  forecast = Forecast {
    ..game.forecast,
    rain: nearly_all(Rain.hurricane, Rain.hurricane),
    ghaut: nearly_all(likely, unlikely),
  }

  doomed = town.layout.course(likely).filter(street => town.layout.runs_through(unlikely, street))
  for side in Side.all {
    for seeds in 0..=town.seed(side) {
      var plan = Plan {}
      add_blooms(edit plan, seeds, town, side, forecast)
      expect doomed.all(street => plan.bloom[Int(street)] == 0)
      expect plan.bloom.sum() == if within_reach(town, side).is_empty() { 0 } else { seeds }
    }
  }
}

test "a street isn't skipped if one ticket could spare it" {
  rain = each(Rain.all)
  ghaut = each(Ghaut.all)
  forecast = Forecast {
    ..some_forecast(),
    rain: nearly_all(Rain.hurricane, rain),
    ghaut: nearly_all(Ghaut.centre, ghaut),
  }

  var plan = Plan {}
  add_blooms(edit plan, 100, Town(:straight), each(Side.all), forecast)
  expect (plan.bloom[Int(Street.exchange)] == 0) == (rain is :hurricane and ghaut is :centre)
}

// Year 10 is sure to bring a hurricane, and every ghaut runs through B and H.
fn eve_of_hurricane(ninth_order: Str = "rest 4 0") -> Session {
  var session = Session(Game(9116))
  for _ in 1..=8 { _ = session.reply("rest 4 0") }
  expect session.reply(ninth_order)
    .contains("100% hurricane (24 ft)\n  Water 10% down B-D-H, 30% down B-E-H, 60% down B-F-H\n")
  session
}

test "blooms with no street named skip the streets that a hurricane is sure to sweep" {
  var session = eve_of_hurricane()
  expect session.reply("try rest 4 0").starts_with("""
    Suppose this is sown. The creeper's move is only a guess.
    You:     bloom 1 in A, 1 in C, 6 in D, 1 in E, 1 in F, 1 in G, 1 in I; wind 4
    Creeper: bloom 6 in A, 1 in D; wind 3
    Chance of covering each street when the year ends
    A you 0%, creeper 97%     B you 0%, creeper 100%    C you 94%, creeper 6%
    D you 25%, creeper 71%    E you 50%, creeper 12%    F you 40%, creeper 60%
    G you 100%, creeper 0%    H you 0%, creeper 60%     I you 94%, creeper 3%
    More streets: you 40%, creeper 60%
    """)
}

test "the prompt's own suggestion wastes no bloom" {
  var session = Session(Game(4730))
  for order in "4 3 3,5 4 4,5 4 4,5 5 5,7 5 5,6 6 6,7 5 5,7 5 5,7 5 5,12 5 0,12 5 0".split(',') {
    _ = session.reply(order)
  }

  expect session.reply("11 5 0").starts_with("""

    You:     bloom 4 in A, 1 in B, 1 in C, 1 in D, 1 in E, 1 in F, 1 in G, 1 in I;
             wind 5
    Creeper: bloom 7 in I; wind 4
    """)
}

test "the creeper's blooms skip those streets too, in a guess and in its real move" {
  var session = Session(Game(347))
  for _ in 1..=10 { _ = session.reply("2 0 rest") }
  reply = session.reply(each("2 0 rest", "try 2 0 rest", "try 2 0 rest against rest 0 0"))
  move = moves_in(reply).creepers
  expect move.starts_with("bloom") and not move.contains("in B") and not move.contains("in H")
}

test "I may still name such a street, for myself or in a guess" {
  var session = eve_of_hurricane()
  expect session.reply(each("try ", "") + "bloom 8 h, bloom 4 d, wind rest")
    .contains("\nYou:     bloom 4 in D, 8 in H; wind 4\n")

  session = eve_of_hurricane()
  expect moves_in(session.reply("try rest 4 0 against bloom all h")).creepers == "bloom 10 in H"
}

test "'again' still repeats such a street" {
  var session = eve_of_hurricane("bloom 8 h, wind rest")
  expect session.reply(each("again", "try again")).contains("\nYou:     bloom 8 in H; wind")
}

test "a hoard with no street named still goes where the hurricane will wake it" {
  var session = eve_of_hurricane()
  expect session.reply("0 rest 5").starts_with("\nYou:     wind 11; bury 5 in B\n")
}
