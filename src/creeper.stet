// The computer's player. All that it's given is the town, the year and the forecast.
import ./ash { Year, last_year }
import ./plan { Plan }
import ./sides { Side }
import ./sowing { add_blooms, add_hoard }
import ./streets { Street }
import ./town { Town }
import ./weather { Forecast }

// `buries` is the percentage of its seed that it buries while there's time for a hoard to ripen.
// `roams` is the least percentage of the rest that rides the wind.
pub table Temperament | buries: Size | roams: Size | habit: Str {
  grasping            | 20           | 20          | "It holds on to what it has, and buries little."
  restless            | 35           | 60          | "It trusts the wind, and turns up everywhere."
  patient             | 60           | 30          | "It buries deep, and waits for the rains."
}

// A hoard needs a few years to repay its seed.
const last_year_to_bury = last_year - 3

pub fn choose_plan(
  temperament: Temperament,
  side: Side,
  town: Town,
  year: Year,
  forecast: Forecast,
) -> Plan {
  seed = town.seed(side)
  buried = if year <= last_year_to_bury { seed * temperament.buries / 100 } else { 0 }

  // The fewer streets it can sow by hand, the more it needs the wind.
  bare_percent = Street.all.count(street => not town.grows(side, street)) * 100 / Street.all.size
  wind = (seed - buried) * max(temperament.roams, bare_percent) / 100

  var plan = Plan { wind }
  add_hoard(edit plan, buried, town, side, forecast)
  add_blooms(edit plan, seed - buried - wind, town, side)
  plan
}
