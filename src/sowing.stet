// Rules of thumb for where seed does most good. The creeper goes by them, and so does a player who
// names no street. Where streets are equally good, the one nearest home comes first.
import ./plan { Plan, plants_per_bloom }
import ./plot { smothered_per_foot }
import ./sides { Side }
import ./streets { Street, home }
import ./town { Town }
import ./weather { Ashfall, Forecast, Rain }

fn within_reach(town: Town, side: Side) -> List<Street> {
  claim every street in result { town.is_within_reach(side, street) }
  claim every street: Street {
    if town.is_within_reach(side, street) { result.has(street) }
  }

  Street.all
    .filter(street => town.reaches(side, street))
    .sorted_by(street => street.distance(home(side)))
}

// A ghaut runs through only one street of each row, and a side that can sow reaches two in some
// row.
proof fn some_street_is_spared(town: Town, side: Side, forecast: Forecast) {
  claim if any street in Street.all { town.is_within_reach(side, street) } {
    any street in Street.all {
      town.is_within_reach(side, street) and not forecast.dooms(town.layout, street)
    }
  }

  prove every one: Street {
    every other: Street {
      if forecast.dooms(town.layout, one) and forecast.dooms(town.layout, other) {
        one == other or one.row != other.row
      }
    }
  }
}

// The streets within reach, but for those where a hurricane is certain to sweep every bloom away.
fn worth_blooming(town: Town, side: Side, forecast: Forecast) -> List<Street> {
  claim every street in result {
    town.is_within_reach(side, street) and not forecast.dooms(town.layout, street)
  }

  claim if any street in Street.all { town.is_within_reach(side, street) } { not result.is_empty() }

  proof some_street_is_spared(town, side, forecast)
  within_reach(town, side).filter(street => not forecast.dooms(town.layout, street))
}

// The share of a street's plants that can expect to outlive this year's ash and rain. It has a
// floor, so that a street that's all but sure to be flooded still has a price that can be paid.
fn survival(town: Town, street: Street, forecast: Forecast) -> F64 {
  // Feet times percent chances are hundredths of a foot, and each foot smothers a percentage.
  hundredths_of_a_foot = Ashfall.all.sum(fall => fall.feet * forecast.ashfall.percent(fall))
    + forecast.wind.percent(street.row)
  smothered = F64(hundredths_of_a_foot * smothered_per_foot) / (100.0 * 100.0)

  // This multiplies three percentages: the plants that a rain sweeps away, the chance of that rain,
  // and the chance that it runs here.
  swept_per_million = Rain.all.sum(rain => rain.swept * forecast.rain.percent(rain))
    * forecast.water_percent(town.layout, street)
  swept = F64(swept_per_million) / (100.0 * 100.0 * 100.0)
  max((1.0 - smothered) * (1.0 - swept), 0.05)
}

// About how many seeds have to bloom for the side to cover the street, if its rival spreads half
// of its own seed evenly.
fn price(town: Town, side: Side, street: Street, forecast: Forecast) -> Size {
  rival = side.rival()
  plot = town.plot(street)
  rival_seeds = if town.reaches(rival, street) {
    F64(town.seed(rival)) / 2.0 / F64(within_reach(town, rival).size)
  } else {
    0.0
  }

  lasting = survival(town, street, forecast)
  behind_on_street = F64(plot.plants.of(rival) - plot.plants.of(side))
  behind_on_perches = F64(plot.cover().of(rival) - plot.cover().of(side)) - behind_on_street
  plants = behind_on_street + (behind_on_perches + 1.0) / lasting
  seeds = (plants / F64(plants_per_bloom) + rival_seeds).ceil()
  max(seeds.to_int() else panic("a price is finite"), 0)
}

// True if `after` is `before` with so many more seeds, none of them out of the side's reach.
pub spec fn has_added(after: Plan, before: Plan, seeds: Int, town: Town, side: Side) -> Bool {
  after.seeds_sown() == before.seeds_sown() + seeds and every street: Street {
    town.is_within_reach(side, street)
      or (after.bloom[Int(street)] == before.bloom[Int(street)]
        and after.bury[Int(street)] == before.bury[Int(street)])
  }
}

// True if no bloom was added in a street where it's certain to die.
pub spec fn spares_blooms(after: Plan, before: Plan, town: Town, forecast: Forecast) -> Bool {
  every street: Street {
    if forecast.dooms(town.layout, street) { after.bloom[Int(street)] == before.bloom[Int(street)] }
  }
}

// Pays for the cheapest streets first, counting what the plan has put there, and shares what's left
// among those. If no street is within reach, the seed rides the wind.
pub fn add_blooms(edit plan: Plan, seeds: Size, town: Town, side: Side, forecast: Forecast) {
  claim has_added(plan, old plan, seeds, town, side)
  claim spares_blooms(plan, old plan, town, forecast)

  // Even in a hurricane, all of the seed blooms somewhere.
  claim if any street in Street.all { town.is_within_reach(side, street) } {
    plan.wind == old plan.wind and plan.bury == old plan.bury
  }

  offers = worth_blooming(town, side, forecast)
    .map(street => (street, max(price(town, side, street, forecast) - plan.bloom[Int(street)], 0)))
    .sorted_by(((_, cost)) => cost)
  prove every offer in offers { town.is_within_reach(side, offer.0) }
  if offers.is_empty() {
    plan.wind += seeds
    return
  }

  var left = seeds, bought = 0
  for (street, cost) in offers {
    invariant left >= 0 and has_added(plan, old plan, seeds - left, town, side)

    if cost > left { break }
    plan.bloom[Int(street)] += cost
    left -= cost
    bought += 1
  }

  // The dearest of them are the most contested, so they're topped up first.
  chosen = offers.first_items(max(bought, 1)).reversed()
  for place, (street, _) in chosen {
    invariant has_added(
      plan,
      old plan,
      seeds - left + place * (left / chosen.size) + min(place, left % chosen.size),
      town,
      side,
    )

    plan.bloom[Int(street)] += left / chosen.size + if place < left % chosen.size { 1 } else { 0 }
  }
}

// Buries the seed in the street where water is likeliest.
// If no street is within reach, the seed rides the wind.
pub fn add_hoard(edit plan: Plan, seeds: Size, town: Town, side: Side, forecast: Forecast) {
  claim has_added(plan, old plan, seeds, town, side)

  wettest = within_reach(town, side).min_by(street => -forecast.water_percent(town.layout, street))
  if wettest is some(street) { plan.bury[Int(street)] += seeds } else { plan.wind += seeds }
}
