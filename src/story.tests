import ./creeper
import ./plan { Plans }
import ./streets { Ghaut, Row }
import ./weather { Ashfall, Rain }

test "a year's story has both moves, the weather, and all that woke or climbed" {
  var town = Town(:straight), told = ""
  for year in 1..=10 {
    var flowers = Plan {}, rival = Plan { wind: 1 }
    flowers.bury[Int(Street.drummers)] = if year <= 2 { 7 } else { 0 }
    flowers.bloom[Int(Street.drummers)] = town.seed(:flowers) - flowers.total()
    rival.bury[Int(Street.fiddlers)] = if year == 10 { 1 } else { 0 }
    rival.bloom[Int(Street.fiddlers)] = town.seed(:creeper) - rival.total()
    plans = Plans { flowers, creeper: rival }
    rain = if year == 10 { Rain.hurricane } else { Rain.dry }
    weather = Weather { ashfall: :light, wind: :lower, rain, ghaut: :left }
    events = town.pass_year(year, plans, weather)
    told = year_told(Report { year, plans, weather, events }, town)
  }

  expect told == """
    You:     bloom 10 in D
    Creeper: bloom 10 in F; wind 1; bury 1 in F

    A fine ash sifts down: 1 ft, and a foot more in the lower town, where the wind
    is blowing. A hurricane! The water roars down A-D-G, and cuts up to 24 ft.
    * In Drummers Yard the rain finds what you buried 9 years ago and since: 14
      seeds wake as 252 plants, more than one street can hold.
    # In Fiddlers Row the rain finds what the creeper buried this year: 1 seed
      wakes as 1 plant.
    * You climb to the balconies of Bell Lane, Cistern Road and Exchange Square,
      and to the roofs of Harbour Steps and Indigo Wharf.

    """
}

test "the creeper's climbs are told too" {
  var town = Town(:straight), told = ""
  for year in 1..=2 {
    var rival = Plan {}
    rival.bloom[Int(Street.fiddlers)] = town.seed(:creeper)
    plans = Plans { flowers: Plan { wind: town.seed(:flowers) }, creeper: rival }
    weather = Weather { ashfall: :heavy, wind: :lower, rain: :dry, ghaut: :left }
    events = town.pass_year(year, plans, weather)
    told = year_told(Report { year, plans, weather, events }, town)
  }

  expect told.ends_with("# The creeper climbs to the balconies of Fiddlers Row.\n")
}

test "any weather is told as it came" {
  weather = Weather {
    ashfall: each(Ashfall.all),
    wind: each(Row.all),
    rain: each(Rain.all),
    ghaut: each(Ghaut.all),
  }

  course = ["A-D-H", "B-E-H", "C-F-H"][Int(weather.ghaut)]
  ash = ["A fine ash sifts down: 1", "Ash falls for weeks: 2", "Ash turns noon to dusk: 3"][Int(
    weather.ashfall
  )]
  rain: Text = match weather.rain {
    :dry => "The rains do not come."
    :showers => "Showers trickle down {course}, and wear away up to 2 ft."
    :storm => "A storm runs down {course}, and cuts up to 6 ft."
    :hurricane => "A hurricane! The water roars down {course}, and cuts up to 24 ft."
  }

  expect weather_lines(weather, :funnel).replace("\n", " ")
    == "{ash} ft, and a foot more in the {weather.wind.name} town, where the wind is blowing. {rain} "
}

test "the ending names the side that covers most streets, and counts the seed that still sleeps" {
  var game = Game(u32(each(0..30))), asleep = 0
  while not game.is_over() {
    plan = creeper.choose_plan(:grasping, :flowers, game.town, game.year(), game.forecast)
    woken = game.play(plan).events.wakings.sum(waking => waking.layer.seed.flowers)
    asleep += plan.bury.sum() - woken
  }

  yellow = Street.all.count(street => game.town.plot(street).holder() == :flowers)
  green = Street.all.count(street => game.town.plot(street).holder() == :creeper)
  text = ending(game).replace("\n", " ")
  most = max(yellow, green).with_noun("street", "streets")
  expect text.contains("The flowers win, {most} to {green}.") == (yellow > green)
  expect text.contains("The creeper wins, {most} to {yellow}.") == (green > yellow)
  expect text.contains("a draw, with {most} each.") == (yellow == green)
  expect text.contains("Under the ash, {asleep} of your seeds") == (asleep > 0)
}
