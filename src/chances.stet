// Weighs a year by playing it on a copy of the town, once for every weather. All that it's given is
// the town, the year, the forecast and two plans, so it has nothing to give away.
import ./ash { Layer, Year }
import ./hoards { Waking, has_its_plants, wakings_from }
import ./plan { Plans }
import ./sides { Side, Tally }
import ./streets { Street }
import ./town { Events, Town, replayed }
import ./weather { Chance, Forecast, Weather, every_weather }

// One way that the year can end.
data Future { chance: Chance, town: Town, events: Events }

fn future_in(weather: Weather, town: Town, year: Year, forecast: Forecast, plans: Plans) -> Future {
  proved require town.allows(:flowers, plans.flowers) and town.allows(:creeper, plans.creeper)
  claim result.chance == forecast.chance_of(weather)

  // The year goes just as `Game.play` would have it go in that weather.
  claim (result.town, result.events) == replayed(town, year, plans, weather)

  var after = town
  events = after.pass_year(year, plans, weather)
  Future { chance: forecast.chance_of(weather), town: after, events }
}

fn futures_of(town: Town, year: Year, forecast: Forecast, plans: Plans) -> List<Future> {
  proved require town.allows(:flowers, plans.flowers) and town.allows(:creeper, plans.creeper)
  claim result == every_weather().map(weather => future_in(weather, town, year, forecast, plans))

  every_weather().map(weather => future_in(weather, town, year, forecast, plans))
}

fn chance_that(futures: [Future], happens: fn(Future) -> Bool) -> Chance {
  futures.sum(future => if happens(future) { future.chance } else { 0 })
}

// Every hoard as it would wake this year, with those that the plans bury, by street and then from
// the top down.
fn hoards_at_stake(town: Town, year: Year, plans: Plans) -> List<Waking> {
  claim every hoard in result { has_its_plants(hoard, year) }

  Street.all.flat_map(street => {
    seed = Tally.by(side => plans.of(side).bury[Int(street)])
    fresh = Layer { year, feet: 1, seed }  // Its thickness makes no difference to what it gives.
    wakings_from(town.plot(street).ash.layers + [fresh], street, year).reversed()
  })
}

fn Future.wakes(self, hoard: Waking) -> Bool {
  @events.wakings.any(
    waking => waking.street == hoard.street and waking.layer.year == hoard.layer.year
  )
}

// A hoard, and its chance of waking.
pub data Prospect { hoard: Waking, chance: Chance }

pub data Chances {
  covering: List<Tally>,  // each side's, of covering each street when the year ends
  leading: Tally,         // each side's, of then covering more streets than its rival
  prospects: List<Prospect>,
}

spec fn chance_of_covering(futures: [Future], side: Side, street: Street) -> Int {
  futures.sum(future => if future.town.plots[Int(street)].is_covered_by(side) {
    future.chance
  } else {
    0
  })
}

spec fn chance_of_leading(futures: [Future], side: Side) -> Int {
  futures.sum(future => {
    lead = future.town.streets_covered(side) - future.town.streets_covered(side.rival())
    if lead > 0 { future.chance } else { 0 }
  })
}

spec fn chance_of_waking(futures: [Future], street: Street, buried: Year) -> Int {
  futures.sum(future => {
    wakes = any waking in future.events.wakings {
      waking.street == street and waking.layer.year == buried
    }

    if wakes { future.chance } else { 0 }
  })
}

fn covering_chance(futures: [Future], side: Side, street: Street) -> Chance {
  claim result == chance_of_covering(futures, side, street)

  chance_that(futures, future => future.town.plot(street).holder() == side)
}

fn leading_chance(futures: [Future], side: Side) -> Chance {
  claim result == chance_of_leading(futures, side)

  chance_that(futures, future => future.town.score().leader() == side)
}

fn prospect_of(hoard: Waking, futures: [Future]) -> Prospect {
  claim result.hoard == hoard
  claim result.chance == chance_of_waking(futures, hoard.street, hoard.layer.year)

  Prospect { hoard, chance: chance_that(futures, future => future.wakes(hoard)) }
}

// The chances behind both "odds" and "try".
pub fn weigh(town: Town, year: Year, forecast: Forecast, plans: Plans) -> Chances {
  proved require town.allows(:flowers, plans.flowers) and town.allows(:creeper, plans.creeper)

  // Each chance adds up those of just the weathers in which the thing happens.
  spec all = futures_of(town, year, forecast, plans)
  claim every side: Side {
    result.leading.of(side) == chance_of_leading(all, side) and every street: Street {
      result.covering[Int(street)].of(side) == chance_of_covering(all, side, street)
    }
  }

  claim every prospect in result.prospects {
    prospect.chance == chance_of_waking(all, prospect.hoard.street, prospect.hoard.layer.year)
      and has_its_plants(prospect.hoard, year)
  }

  futures = futures_of(town, year, forecast, plans)
  Chances {
    covering: Street.all.map(street => Tally.by(side => covering_chance(futures, side, street))),
    leading: Tally.by(side => leading_chance(futures, side)),
    prospects: hoards_at_stake(town, year, plans).map(hoard => prospect_of(hoard, futures)),
  }
}
