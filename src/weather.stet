// The forecast that both sides see, and the weather that's drawn from it.
import random { Rng }
import ./ash { Thickness, Year }
import ./streets { Ghaut, Layout, Row, Street }

pub table Ashfall | feet: Thickness {
  light           | 1
  steady          | 2
  heavy           | 3
}

// `cut` is the feet that it wears away along its ghaut, and `wash` is the feet elsewhere.
// `swept` is the percentage of plants that it carries off along the ghaut.
pub table Rain | cut: Size | wash: Size | swept: Size {
  dry          | 0         | 0          | 0
  showers      | 2         | 0          | 0
  storm        | 6         | 1          | 50
  hurricane    | 24        | 2          | 100
}

// The mountain quietens and the rains grow, so that seed which is buried early can hope to wake.
// Each column has a weight for each case of its type.
pub table Era | ashfall: [Size; 3] | rain: [Size; 4] {
  early       | [2, 4, 4]          | [5, 4, 1, 0]
  middle      | [4, 4, 2]          | [5, 8, 6, 1]
  late        | [7, 2, 1]          | [1, 1, 3, 5]
}

pub table era_of(year: Year) -> Era {
  1..=4 => :early
  5..=9 => :middle
  else  => :late
}

const ticket_count = 10

// Ten tickets in a hat. The odds that are shown and the draw both come from these, so they agree.
pub type Odds<T> { tickets: List<T> } where tickets.size == ticket_count

pub fn Odds.percent<T: Equal>(self, outcome: T) -> Size {
  claim result * @tickets.size == 100 * @tickets.count(ticket => ticket == outcome)

  @tickets.count(ticket => ticket == outcome) * (100 / ticket_count)
}

fn Odds.draw<T: Copy>(self, edit rng: Rng) -> T { @tickets[rng.below(ticket_count)] }

fn weighted<T: Copy>(outcomes: [T], weights: [Size], edit rng: Rng) -> T {
  at = rng.weighted(weights.map(weight => F64(weight))) else panic("some weight is above 0")
  outcomes[at]
}

// One outcome gets four tickets to begin with, so that a forecast leans some way.
fn leaning<T: Copy>(outcomes: [T], weights: [Size], edit rng: Rng) -> Odds<T> {
  var tickets = List.filled(4, weighted(outcomes, weights, edit rng))
  while tickets.size < ticket_count { tickets.push(weighted(outcomes, weights, edit rng)) }
  Odds { tickets }
}

pub data Forecast { ashfall: Odds<Ashfall>, wind: Odds<Row>, rain: Odds<Rain>, ghaut: Odds<Ghaut> }

// The wind blows toward a row, and the rain runs down one ghaut.
pub data Weather { ashfall: Ashfall, wind: Row, rain: Rain, ghaut: Ghaut }

fn forecast_for(year: Year, take ghaut: Odds<Ghaut>, edit rng: Rng) -> Forecast {
  era = era_of(year)
  ashfall = leaning(Ashfall.all, era.ashfall, edit rng)
  wind = leaning(Row.all, [1, 1, 1], edit rng)
  rain = leaning(Rain.all, era.rain, edit rng)
  Forecast { ashfall, wind, rain, ghaut }
}

pub fn Forecast.first(edit rng: Rng) -> Forecast {
  ghaut = leaning(Ghaut.all, [1, 1, 1], edit rng)
  forecast_for(1, ghaut, edit rng)
}

// The water's habits change by one ticket a year at most, so today's odds hint at later years'.
pub fn Forecast.next(self, year: Year, edit rng: Rng) -> Forecast {
  var tickets = copy @ghaut.tickets
  at = rng.below(ticket_count)
  tickets[at] = weighted(Ghaut.all, [1, 1, 1], edit rng)
  forecast_for(year, Odds { tickets }, edit rng)
}

pub spec fn Forecast.allows(self, weather: Weather) -> Bool {
  @ashfall.percent(weather.ashfall) > 0
    and @wind.percent(weather.wind) > 0
    and @rain.percent(weather.rain) > 0
    and @ghaut.percent(weather.ghaut) > 0
}

// The next four rolls of a ten-sided die, for claims to name.
pub fn next_rolls(rng: Rng) -> [Int; 4] {
  var dice = copy rng
  [dice.below(10), dice.below(10), dice.below(10), dice.below(10)]
}

// True if each line of the weather is the ticket that a roll of its own picked. So the odds of two
// things together, such as a storm down one ghaut, are the product of those that are shown.
pub spec fn Forecast.gives(self, weather: Weather, rolls: [Int; 4]) -> Bool {
  @ashfall.tickets.get(rolls[0]) == weather.ashfall
    and @wind.tickets.get(rolls[1]) == weather.wind
    and @rain.tickets.get(rolls[2]) == weather.rain
    and @ghaut.tickets.get(rolls[3]) == weather.ghaut
}

pub fn Forecast.draw(self, edit rng: Rng) -> Weather {
  claim @allows(result)
  claim @gives(result, next_rolls(old rng))

  ashfall = @ashfall.draw(edit rng)
  wind = @wind.draw(edit rng)
  rain = @rain.draw(edit rng)
  ghaut = @ghaut.draw(edit rng)
  Weather { ashfall, wind, rain, ghaut }
}

// A chance is so many of the ways to draw one ticket for each line of the forecast.
pub const certain = ticket_count * ticket_count * ticket_count * ticket_count
pub type Chance = Size where it <= certain

pub fn every_weather() -> List<Weather> {
  claim every weather: Weather { result.count_of(weather) == 1 }

  var all = List<Weather>()
  for ashfall in Ashfall.all {
    for wind in Row.all {
      for rain in Rain.all {
        for ghaut in Ghaut.all { all.push(Weather { ashfall, wind, rain, ghaut }) }
      }
    }
  }

  all
}

pub fn Forecast.chance_of(self, weather: Weather) -> Chance {
  // It's the product of the four percentages that are shown.
  claim result * 100 * 100 * 100 * 100
    == certain * @ashfall.percent(weather.ashfall) * @wind.percent(weather.wind)
      * @rain.percent(weather.rain) * @ghaut.percent(weather.ghaut)

  @ashfall.tickets.count(ticket => ticket == weather.ashfall)
    * @wind.tickets.count(ticket => ticket == weather.wind)
    * @rain.tickets.count(ticket => ticket == weather.rain)
    * @ghaut.tickets.count(ticket => ticket == weather.ghaut)
}

// The chance, as a percentage, that any rain will run through this street.
pub fn Forecast.water_percent(self, layout: Layout, street: Street) -> Size {
  Ghaut.all.filter(ghaut => layout.runs_through(ghaut, street)).sum(ghaut => @ghaut.percent(ghaut))
}

// True if a hurricane is certain to run through this street, and so to sweep it bare.
pub fn Forecast.dooms(self, layout: Layout, street: Street) -> Bool {
  claim result
    == (@rain.percent(Rain.hurricane) == 100 and every ghaut: Ghaut {
      layout.runs_through(ghaut, street) or @ghaut.percent(ghaut) == 0
    })

  @rain.tickets.all(rain => rain == :hurricane)
    and @ghaut.tickets.all(ghaut => layout.runs_through(ghaut, street))
}

// Ash lies a foot deeper where the wind blows it.
pub fn Weather.ash_on(self, street: Street) -> Thickness {
  @ashfall.feet + if street.row == @wind { 1 } else { 0 }
}
