// Twelve years of play: the calendar, the dice and the creeper's turn.
import random { Rng }
import ./ash { Year, last_year }
import ./creeper { Temperament }
import ./hoards { has_its_plants }
import ./plan { Plan, Plans }
import ./sides { Side }
import ./streets { Layout }
import ./town { Events, Town, replayed }
import ./weather { Forecast, Weather, next_rolls }

pub type Game {
  pub readonly town: Town,
  pub readonly temperament: Temperament,
  pub readonly years_played: Size = 0,
  pub readonly last_sown: Plan? = none,  // by the flowers, in the year before this one
  pub readonly forecast: Forecast,
  rng: Rng,
} where years_played <= last_year
  claim (@last_sown is none) == (@years_played == 0)

// The same number always gives the same hill and the same weather, however it's played.
pub fn Game.new(number: u32, temperament: Temperament? = none) -> Game {
  claim result.years_played == 0

  var rng = random.new(number)
  layout = Layout.all[rng.below(Layout.all.size)]
  drawn = Temperament.all[rng.below(Temperament.all.size)]
  forecast = Forecast.first(edit rng)
  Game { town: Town(layout), temperament: temperament else drawn, forecast, rng }
}

pub fn Game.is_over(self) -> Bool {
  claim result == (@years_played == 12)

  @years_played == last_year
}

// The year that's about to be played.
pub fn Game.year(self) -> Year {
  require not @is_over()

  @years_played + 1
}

// Returns the side that covers more streets, or none for a draw.
pub fn Game.winner(self) -> Side? {
  require @is_over()
  claim every side: Side {
    (result == side) == (@town.streets_covered(side) > @town.streets_covered(side.rival()))
  }

  @town.score().leader()
}

// All that happened in one year.
pub data Report { year: Year, plans: Plans, weather: Weather, events: Events }

// Plays one year, or fails with the reason that the flowers' plan is against the rules.
pub fn Game.play(edit self, flowers: Plan) -> Report {
  require not @is_over()
  claim succeeds == (old @town).allows(:flowers, flowers)
  claim if fails { identical(self, old self) } else { @years_played == old @years_played + 1 }

  // The year that's told is the year that was played, with the plan that was given.
  claim if succeeds {
    result.year == @years_played and result.plans.flowers == flowers
  }

  claim if succeeds {
    (@town, result.events) == replayed(old @town, result.year, result.plans, result.weather)
  }

  // What's kept for "again" is the plan that's told.
  claim if succeeds { @last_sown == result.plans.flowers }

  // Buried seed stays where it was left, until the rain that's told cuts down to it.
  claim if succeeds {
    @town.has_weathered_since(old @town, result.year, result.plans, result.weather)
  }

  // All the seed that it uncovers wakes, and no other.
  claim if succeeds {
    @town.has_woken(result.events.wakings, old @town, result.year, result.plans, result.weather)
      and every waking in result.events.wakings { has_its_plants(waking, result.year) }
  }

  // The balconies that are told of are just those that the ash buried.
  claim if succeeds { @town.has_buried(result.events.perch_changes, old @town) }

  // The creeper plays by the same rules, and goes only by what's on the screen.
  claim if succeeds { (old @town).allows(:creeper, result.plans.creeper) }
  claim @temperament == old @temperament
  claim if succeeds {
    result.plans.creeper
      == creeper.choose_plan(@temperament, :creeper, old @town, result.year, old @forecast)
  }

  // The weather is drawn from the forecast on the screen, and nothing comes that it ruled out.
  claim if succeeds { (old @forecast).gives(result.weather, next_rolls(old @rng)) }
  claim if succeeds { (old @forecast).allows(result.weather) }

  if @town.refusal(:flowers, flowers) is some(refusal) { fail refusal }

  year = @year()
  plans = Plans {
    flowers,
    creeper: creeper.choose_plan(@temperament, :creeper, @town, year, @forecast),
  }

  weather = @forecast.draw(edit @rng)
  events = @town.pass_year(year, plans, weather)
  @years_played = year
  @last_sown = flowers
  if year < last_year { @forecast = @forecast.next(year + 1, edit @rng) }
  Report { year, plans, weather, events }
}
