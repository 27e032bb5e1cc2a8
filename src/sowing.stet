// Rules of thumb for where seed does most good. The creeper goes by them, and so does a player who
// names no street.
import ./sides { Side }
import ./plan { Plan, plants_per_bloom }
import ./streets { Street }
import ./town { Town }
import ./weather { Forecast }

// A lead of this many plants is likely to outlast a year's ash and the other side's sowing.
const safe_lead = 6

fn footholds(town: Town, side: Side) -> List<Street> {
  Street.all.filter(street => town.grows(side, street))
}

// Adds blooms a seed at a time, each to the closest contest. Streets that are safe come last.
// If the side grows nowhere, the seed rides the wind.
pub fn add_blooms(edit plan: Plan, seeds: Size, town: Town, side: Side) {
  streets = footholds(town, side)
  for _ in 0..seeds {
    neediest = streets.min_by(street => {
      cover = town.plot(street).cover()
      lead = cover.of(side) + plan.bloom[Int(street)] * plants_per_bloom - cover.of(side.rival())
      (lead >= safe_lead, lead.abs())
    })

    if neediest is some(street) { plan.bloom[Int(street)] += 1 } else { plan.wind += 1 }
  }
}

// Buries the seed in the street where water is likeliest. If the side grows nowhere, it rides the
// wind.
pub fn add_hoard(edit plan: Plan, seeds: Size, town: Town, side: Side, forecast: Forecast) {
  wettest = footholds(town, side).max_by(street => forecast.water_percent(town.layout, street))
  if wettest is some(street) { plan.bury[Int(street)] += seeds } else { plan.wind += seeds }
}
