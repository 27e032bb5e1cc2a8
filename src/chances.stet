// Weighs a year by playing it on a copy of the town, once for every weather. All that it's given is
// the town, the year, the forecast and two plans, so it has nothing to give away.
import ./ash { Layer, Year }
import ./hoards { Waking, wakings_from }
import ./plan { Plans }
import ./sides { Tally }
import ./streets { Street, street_count }
import ./town { Town }
import ./weather { Chance, Forecast, every_weather }

// One way that the year can end.
data Future { chance: Chance, town: Town, wakings: List<Waking> }

fn futures_of(town: Town, year: Year, forecast: Forecast, plans: Plans) -> List<Future> {
  every_weather().map(weather => {
    var after = town
    events = after.pass_year(year, plans, weather)
    Future { chance: forecast.chance_of(weather), town: after, wakings: events.wakings }
  })
}

fn chance_that(futures: [Future], happens: fn(Future) -> Bool) -> Chance {
  futures.sum(future => if happens(future) { future.chance } else { 0 })
}

// Every hoard as it would wake this year, with those that the plans bury, by street and then from
// the top down.
fn hoards_at_stake(town: Town, year: Year, plans: Plans) -> List<Waking> {
  Street.all.flat_map(street => {
    seed = Tally.by(side => plans.of(side).bury[Int(street)])
    fresh = Layer { year, feet: 1, seed }  // Its thickness makes no difference to what it gives.
    wakings_from(town.plot(street).ash.layers + [fresh], street, year).reversed()
  })
}

fn Future.wakes(self, hoard: Waking) -> Bool {
  @wakings.any(waking => waking.street == hoard.street and waking.layer.year == hoard.layer.year)
}

// A hoard, and its chance of waking.
pub data Prospect { hoard: Waking, chance: Chance }

pub data Chances {
  covering: [Tally; street_count],  // each side's, of covering each street when the year ends
  leading: Tally,                   // each side's, of then covering more streets than its rival
  prospects: List<Prospect>,
}

pub fn weigh(town: Town, year: Year, forecast: Forecast, plans: Plans) -> Chances {
  futures = futures_of(town, year, forecast, plans)
  var covering = [Tally {}; street_count]
  for street in Street.all {
    covering[Int(street)] =
      Tally.by(side => chance_that(futures, future => future.town.plot(street).holder() == side))
  }

  leading = Tally.by(side => chance_that(futures, future => future.town.score().leader() == side))
  prospects = hoards_at_stake(town, year, plans)
    .map(hoard => Prospect { hoard, chance: chance_that(futures, future => future.wakes(hoard)) })
  Chances { covering, leading, prospects }
}
