fn expect_frequencies<T: Equal>(odds: Odds<T>, outcomes: [T], drawn: [T]) {
  expect outcomes.sum(outcome => odds.percent(outcome)) == 100
  for outcome in outcomes {
    per_thousand = drawn.count(each => each == outcome) * 1000 / drawn.size
    expect (per_thousand - 10 * odds.percent(outcome)).abs() <= 20
  }
}

test "the weather comes as often as the forecast says" {
  var rng = random.new(each(0..4))
  forecast = Forecast.first(edit rng).next(each(2, 7, 12), edit rng)
  drawn = List.filled_by(10_000, _ => forecast.draw(edit rng))
  expect_frequencies(forecast.ashfall, Ashfall.all, drawn.map(weather => weather.ashfall))
  expect_frequencies(forecast.wind, Row.all, drawn.map(weather => weather.wind))
  expect_frequencies(forecast.rain, Rain.all, drawn.map(weather => weather.rain))
  expect_frequencies(forecast.ghaut, Ghaut.all, drawn.map(weather => weather.ghaut))
}

// Odds with two outcomes that are as likely as each other, so that any link between lines shows.
fn evens<T: Copy>(first: T, second: T) -> Odds<T> {
  Odds { tickets: List.filled(5, first) + List.filled(5, second) }
}

test "no line of the forecast sways another, so a storm is as likely down either ghaut" {
  forecast = Forecast {
    ashfall: evens(Ashfall.light, Ashfall.heavy),
    wind: evens(Row.upper, Row.lower),
    rain: evens(Rain.dry, Rain.storm),
    ghaut: evens(Ghaut.left, Ghaut.right),
  }

  var rng = random.new(1), times = Map<Weather, Int>()
  for _ in 0..16_000 { times.increment(forecast.draw(edit rng)) }
  expect times.size == 16 and times.all((_, count) => 880 <= count <= 1120)
}

test "the chances of every weather add up to a certainty" (forecast: Forecast) {
  expect every_weather().sum(weather => forecast.chance_of(weather)) == certain
}

test "a ghaut's odds move by at most ten points a year" (seed: u32, year: Year, ghaut: Ghaut) {
  var rng = random.new(seed)
  first = Forecast.first(edit rng)
  second = first.next(year, edit rng)
  expect (second.ghaut.percent(ghaut) - first.ghaut.percent(ghaut)).abs() <= 10
}

test "a street's chance of water adds up its ghauts'" (forecast: Forecast) {
  expect forecast.water_percent(:hourglass, :exchange) == 100
  expect forecast.water_percent(:hourglass, :drummers) == 0
  expect forecast.water_percent(:hourglass, :almond) == forecast.ghaut.percent(:left)
}

test "ash lies deeper downwind" {
  weather = Weather { ashfall: :steady, wind: :lower, rain: :dry, ghaut: :left }
  expect weather.ash_on(:guava) == 3 and weather.ash_on(:almond) == 2
}

// A generated forecast is hardly ever certain, so these are at most one ticket short of it.
pub fn nearly_all<T: Copy>(most: T, last: T) -> Odds<T> {
  Odds { tickets: List.filled(9, most) + [last] }
}
