import random
import ./creeper { Temperament, choose_plan }
import ./game { Game }
import ./helpers { pass_legal_year, some_forecast }
import ./plan { Plan, Plans }
import ./weather { Weather }

fn town_after_three_years() -> Town {
  var town = Town(:diamond)
  for year in 1..=3 {
    var flowers = Plan { wind: 1 }, creeper = Plan {}
    flowers.bury[Int(Street.drummers)] = year - 1
    flowers.bloom[Int(Street.almond)] = town.seed(:flowers) - flowers.total()
    creeper.bury[Int(Street.exchange)] = 4
    creeper.bloom[Int(Street.fiddlers)] = town.seed(:creeper) - creeper.total()
    weather = Weather { ashfall: :steady, wind: :middle, rain: :dry, ghaut: :left }
    _ = pass_legal_year(edit town, year, Plans { flowers, creeper }, weather)
  }

  town
}

test "the map shows each street's ash, plants and perches, and the ghauts between" {
  expect map(town_after_three_years()) == """
    A Almond Rise, 6 ft       B Bell Lane, 6 ft         C Cistern Road, 6 ft
    ************ yours 14-0   ............              ............
    balconies **
          v~~~~~~~~~~~~~~~~~~~~~~~~~v~~~~~~~~~~~~~~~~~~~~~~~~~v
    D Drummers Yard, 9 ft     E Exchange Square, 9 ft   F Fiddlers Row, 9 ft
    **.......... yours 4-0    ............              .########### creeper 13-0
    balconies **                                        balconies ##
          '~~~~~~~~~~~~~~~~~~~~~~~~~v~~~~~~~~~~~~~~~~~~~~~~~~~'
    G Guava Alley, 6 ft       H Harbour Steps, 6 ft     I Indigo Wharf, 6 ft
    ............              ............              ............

    """
}

test "a street's numbers count the perches, and say who covers it" {
  plot = Plot { plants: Tally { flowers: 3, creeper: 1 }, balconies: :flowers, roofs: :creeper }
  expect plants_line(plot) == "***........# tied 5-5"
  expect plants_line(Plot { ..plot, plants: Tally { flowers: 1 } }) == "*........... creeper 4-3"
  expect plants_line(Plot { ..plot, plants: Tally { flowers: 3 } }) == "***......... yours 5-4"
  expect perches_line(plot) == "balconies ** roofs ####"
}

// The creeper sees all buried seed, so the player has to as well.
expect marks(Tally { flowers: 3, creeper: 2 }) == "3* 2#"

test "both sides' hoards are listed from the top down" {
  expect hoards(Town(:diamond)) == ""
  expect hoards(town_after_three_years()) == """
    Buried seed. To wake it, rain must cut this deep, plus this year's ash
      D  3 ft: 2* (yr 3)         6 ft: 1* (yr 2)
      E  3 ft: 4# (yr 3)         6 ft: 4# (yr 2)         9 ft: 4# (yr 1)

    """
}

test "no hoard is left off a long list" {
  var town = Town(:straight)
  for year in 1..=5 {
    var flowers = Plan {}, creeper = Plan { wind: town.seed(:creeper) }
    flowers.bury[Int(Street.exchange)] = year
    flowers.bloom[Int(Street.drummers)] = town.seed(:flowers) - year
    weather = Weather { ashfall: :steady, wind: :upper, rain: :dry, ghaut: :left }
    _ = pass_legal_year(edit town, year, Plans { flowers, creeper }, weather)
  }

  expect hoards(town) == """
    Buried seed. To wake it, rain must cut this deep, plus this year's ash
      E  2 ft: 5* (yr 5)         4 ft: 4* (yr 4)         6 ft: 3* (yr 3)
         8 ft: 2* (yr 2)        10 ft: 1* (yr 1)

    """
}

test "the forecast shows the odds of all that may come" {
  expect forecast_lines(some_forecast(), :diamond) == """
    Forecast
      Ash   10% light (1 ft), 90% heavy (3 ft)
      Wind  30% to the upper town, 10% to the middle town, 60% to the lower town
      Rain  10% dry, 60% showers (2 ft), 30% storm (6 ft)
      Water 20% down B-D-H, 40% down B-E-H, 40% down B-F-H

    """
}

fn expect_shown<T: Equal>(line: Str, odds: Odds<T>, outcomes: [T], names: [Str]) {
  var entries = List<Text>()
  for at, outcome in outcomes {
    tickets = odds.tickets.count(ticket => ticket == outcome)
    if tickets > 0 { entries.push("{tickets}0% {names[at]}") }
  }

  expect line[8..] == entries.join(", ")
}

test "any forecast shows ten percent for each ticket" (number: u32, year: Year) {
  var rng = random.new(number)
  forecast = Forecast.first(edit rng).next(year, edit rng)
  [_, ash, wind, rain, water] = forecast_lines(forecast, :funnel).lines() else panic("five lines")
  expect_shown(ash, forecast.ashfall, Ashfall.all, [
    "light (1 ft)", "steady (2 ft)", "heavy (3 ft)",
  ])
  expect_shown(wind, forecast.wind, Row.all, [
    "to the upper town", "to the middle town", "to the lower town",
  ])
  expect_shown(rain, forecast.rain, Rain.all, [
    "dry", "showers (2 ft)", "storm (6 ft)", "hurricane (24 ft)",
  ])
  expect_shown(water, forecast.ghaut, Ghaut.all, ["down A-D-H", "down B-E-H", "down C-F-H"])
}

test "a street's details list every layer, even one with no seed" {
  expect street_details(town_after_three_years(), :drummers, 4, some_forecast()) == """
    D Drummers Yard  **.......... yours 4-0  balconies **
    It lies under 9 ft of ash. Its balconies are at 6 ft, and its roofs at 13 ft.
    If it rains this year, the chance that the water runs here is 20%.
    Layer   Thick  Depth  Seed  Plants if woken now
    year 3   3 ft   3 ft  2*    6*
    year 2   3 ft   6 ft  1*    5*
    year 1   3 ft   9 ft
    To open a layer, rain must cut its depth, plus this year's ash.

    """
}

// A hoard as a player reads it from the screen.
data Listed { street: Street, year: Int, feet: Int }

fn number_in(word: Str) -> Int { word.to_int() else panic("the screen has a number here") }

fn read_hoards(text: Str) -> List<Listed> {
  var listed = List<Listed>(), street = Street.almond
  for line in text.lines().filter(line => line.contains("(yr ")) {
    street = Street.all.first_where(named => named.letter == line[2..3]) else street
    for entry in line[3..].trim_suffix(")").split(')') {
      [feet, .., year] = entry.words().list() else panic("an entry has a depth and a year")
      listed.push(Listed { street, year: number_in(year), feet: number_in(feet) })
    }
  }

  listed
}

fn read_details(text: Str, street: Street) -> List<Listed> {
  text.lines().filter_map(line => match line.words().list() {
    ["year", year, _, "ft", feet, "ft", _, ..] => Listed {
      street,
      year: number_in(year),
      feet: number_in(feet),
    }
    else => none
  })
}

test "a hoard wakes just when the rain cuts as deep as the screen said that it must" (
  number: u32,
  styles: [Temperament; 12],
) {
  var game = Game(number)
  for style in styles {
    town = game.town
    var pages: List<(Text, List<Listed>)> = [(hoards(town), read_hoards(hoards(town)))]
    for street in Street.all {
      text = street_details(town, street, game.year(), game.forecast)
      pages.push((text, read_details(text, street)))
    }

    // Each hoard is listed twice: once under the map, and once among its street's layers.
    expect pages.sum(page => page.1.size)
      == 2 * town.plots.sum(plot => plot.ash.layers.count(layer => layer.seed.total() > 0))

    report = game.play(choose_plan(style, :flowers, town, game.year(), game.forecast))
    weather = report.weather
    for (text, listed) in pages {
      counts_new_ash = text.contains("this year's ash")
      for hoard in listed {
        needed = hoard.feet + if counts_new_ash { weather.ash_on(hoard.street) } else { 0 }
        is_in_ghaut = town.layout.runs_through(weather.ghaut, hoard.street)
        cut = if is_in_ghaut { weather.rain.cut } else { weather.rain.wash }
        has_woken = report.events.wakings.any(
          waking => waking.street == hoard.street and waking.layer.year == hoard.year
        )
        expect has_woken == (cut >= needed)
      }
    }
  }
}
