import ./creeper { Temperament }
import ./helpers { pass_legal_year }
import ./model { Hill }
import ./plan { Plans }
import ./session { Session }
import ./streets { Ghaut, Row }
import ./weather { Ashfall, Rain }

test "a year's story has both moves, the weather, and all that woke or climbed" {
  var town = Town(:straight), told = ""
  for year in 1..=10 {
    var flowers = Plan {}, rival = Plan { wind: 1 }
    flowers.bury[Int(Street.drummers)] = if year <= 2 { 7 } else { 0 }
    flowers.bloom[Int(Street.drummers)] = town.seed(:flowers) - flowers.total()
    rival.bury[Int(Street.fiddlers)] = if year == 10 { 1 } else { 0 }
    rival.bloom[Int(Street.fiddlers)] = town.seed(:creeper) - rival.total()
    plans = Plans { flowers, creeper: rival }
    rain = if year == 10 { Rain.hurricane } else { Rain.dry }
    weather = Weather { ashfall: :light, wind: :lower, rain, ghaut: :left }
    events = pass_legal_year(edit town, year, plans, weather)
    told = year_told(Report { year, plans, weather, events }, town.layout)
  }

  expect told == """
    You:     bloom 10 in D
    Creeper: bloom 10 in F; wind 1; bury 1 in F

    A fine ash sifts down: 1 ft, and a foot more in the lower town, where the wind
    is blowing. A hurricane! The water roars down A-D-G, and cuts up to 24 ft.
    * In Drummers Yard the rain finds what you buried 9 years ago and since: 14
      seeds wake as 252 plants, more than one street can hold.
    # In Fiddlers Row the rain finds what the creeper buried this year: 1 seed
      wakes as 1 plant.
    * You climb to the balconies of Bell Lane, Cistern Road and Exchange Square,
      and to the roofs of Harbour Steps and Indigo Wharf.

    """
}

test "the creeper's climbs are told too" {
  var town = Town(:straight), told = ""
  for year in 1..=2 {
    var rival = Plan {}
    rival.bloom[Int(Street.fiddlers)] = town.seed(:creeper)
    plans = Plans { flowers: Plan { wind: town.seed(:flowers) }, creeper: rival }
    weather = Weather { ashfall: :heavy, wind: :lower, rain: :dry, ghaut: :left }
    events = pass_legal_year(edit town, year, plans, weather)
    told = year_told(Report { year, plans, weather, events }, town.layout)
  }

  expect told.ends_with("# The creeper climbs to the balconies of Fiddlers Row.\n")
}

test "any weather is told as it came" {
  weather = Weather {
    ashfall: each(Ashfall.all),
    wind: each(Row.all),
    rain: each(Rain.all),
    ghaut: each(Ghaut.all),
  }

  course = ["A-D-H", "B-E-H", "C-F-H"][Int(weather.ghaut)]
  ash = ["A fine ash sifts down: 1", "Ash falls for weeks: 2", "Ash turns noon to dusk: 3"][Int(
    weather.ashfall
  )]
  rain: Text = match weather.rain {
    :dry => "The rains do not come."
    :showers => "Showers trickle down {course}, and wear away up to 2 ft."
    :storm => "A storm runs down {course}, and cuts up to 6 ft."
    :hurricane => "A hurricane! The water roars down {course}, and cuts up to 24 ft."
  }

  expect weather_lines(weather, :funnel).replace("\n", " ")
    == "{ash} ft, and a foot more in the {weather.wind.name} town, where the wind is blowing. {rain} "
}

test "the ending names the side that covers most streets, and counts the seed that still sleeps" {
  var game = Game(u32(each(0..30))), asleep = 0
  while not game.is_over() {
    plan = creeper.choose_plan(:grasping, :flowers, game.town, game.year(), game.forecast)
    woken = game.play(plan).events.wakings.sum(waking => waking.layer.seed.flowers)
    asleep += plan.bury.sum() - woken
  }

  yellow = Street.all.count(street => game.town.plot(street).holder() == :flowers)
  green = Street.all.count(street => game.town.plot(street).holder() == :creeper)
  text = ending(game).replace("\n", " ")
  most = max(yellow, green).with_noun("street", "streets")
  expect text.contains("The flowers win, {most} to {green}.") == (yellow > green)
  expect text.contains("The creeper wins, {most} to {yellow}.") == (green > yellow)
  expect text.contains("a draw, with {most} each.") == (yellow == green)
  expect text.contains("Under the ash, {asleep} of your seeds") == (asleep > 0)
}

// The reply to the last of some orders.
fn last_reply(take game: Game, orders: [Text]) -> Text {
  var session = Session(game), reply = ""
  for order in orders { reply = session.reply(order) }
  reply
}

test "buried balconies are told before the climbs, even where nobody climbs" {
  expect last_reply(Game(17), List.filled(4, "rest 2 4")).contains("""
    wind is blowing. Showers trickle down C-E-I, and wear away up to 2 ft.
    * The ash buries your balconies in Almond Rise and Bell Lane.
    * You climb to the balconies of Exchange Square and Fiddlers Row.
    # The creeper climbs to the roofs of Almond Rise.
    - The yellow fades from Almond Rise, Bell Lane and Indigo Wharf.
    """)
}

test "my buried balconies are told before the creeper's, and after the wakings" {
  expect last_reply(Game(9116), List.filled(9, "rest 4 0")).contains("""
      as 1 plant.
    * The ash buries your balconies in Drummers Yard.
    # The ash buries the creeper's balconies in Exchange Square.
    * You climb to the roofs of Exchange Square.
    # The creeper climbs to the roofs of Drummers Yard.
    """)
}

test "buried balconies are told even if their holder climbs, and wrap as the climbs do" {
  expect last_reply(Game(4730), ["4 3 3", "5 4 4", "5 4 4", "5 5 5", "7 5 5", "6 6 6"]).contains("""
    * The ash buries your balconies in Almond Rise, Cistern Road, Drummers Yard,
      Fiddlers Row, Guava Alley and Indigo Wharf.
    * You climb to the roofs of Almond Rise, Cistern Road, Drummers Yard, Guava
      Alley and Indigo Wharf.
    """)
  expect last_reply(Game(2, :patient), ["4 2 4"] + List.filled(7, "again")).contains("""
    # The ash buries the creeper's balconies in Bell Lane, Fiddlers Row and Indigo
      Wharf.
    * You climb to the balconies of Exchange Square.
    """)
}

// E rises to 14 ft, past its roofs at 13, and a storm cuts it to 8.
test "balconies last if that year's rain cuts the ash back below the roofs" {
  reply = last_reply(Game(6), ["4 3 3", "5 4 4", "5 4 4", "6 4 4", "6 5 5", "6 5 5"])
  expect not reply.contains("The ash buries")
  expect reply.contains("""
    D Drummers Yard, 15 ft    E Exchange Square, 8 ft   F Fiddlers Row, 15 ft
    ****........ yours 8-0    ******###### yours 8-6    ******.##### yours 10-5
    roofs ****                balconies **              roofs ****
    """)
  expect last_reply(Game(6), ["rules"])
    .replace("\n   ", " ")
    .contains("Balconies last if that year's rain cuts the ash back below the roofs.")
}

test "the story tells of just the balconies that a plain hill buries that year" (
  number: u32,
  styles: [Temperament; 12],
) {
  var game = Game(number)
  var hill = Hill(game.town.layout)
  for style in styles {
    report = game.play(creeper.choose_plan(style, :flowers, game.town, game.year(), game.forecast))
    hill.pass_year(report.year, report.plans, report.weather)

    wanted = Side.all.filter_map(side => {
      streets = Street.all.filter(street => hill.has_just_buried(side, street))
      lead = ["* The ash buries your", "# The ash buries the creeper's"][Int(side)]
      titles = listed(streets.map(street => copy street.title))
      if streets.is_empty() { none } else { "{lead} balconies in {titles}." }
    })

    told = year_told(report, game.town.layout).replace("\n  ", " ")
    expect told.lines().filter(line => line.contains("buries")).join("\n") == wanted.join("\n")

    kinds = ["the rain finds", "buries", "climb"]
    expect told.lines()
      .filter_map(line => kinds.find_where(kind => line.contains(kind)))
      .is_sorted()
  }
}
