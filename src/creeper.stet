// The computer's player. All that it's given is the town, the year and the forecast.
import ./ash { Year }
import ./plan { Plan }
import ./sides { Side }
import ./sowing { add_blooms, add_hoard }
import ./streets { Street }
import ./town { Town }
import ./weather { Ashfall, Forecast, era_of }

// `buries` is the percentage of its seed that it buries in each era.
// `roams` is the percentage of the rest that rides the wind when the ash will be light.
pub table Temperament | buries: [Size; 3] | roams: Size | habit: Str {
  grasping            | [35, 15, 0]       | 10          | "It fights for every street, and buries little."
  restless            | [40, 20, 0]       | 45          | "It trusts the wind, and turns up everywhere."
  patient             | [50, 35, 0]       | 25          | "It buries deep, and waits for the rains."
}

pub fn choose_plan(
  temperament: Temperament,
  side: Side,
  town: Town,
  year: Year,
  forecast: Forecast,
) -> Plan {
  claim town.allows(side, result)
  claim every street: Street {
    if forecast.dooms(town.layout, street) { result.bloom[Int(street)] == 0 }
  }

  seed = town.seed(side)
  buried = seed * temperament.buries[Int(era_of(year))] / 100

  // Heavy ash smothers blooms, and spares the seed that blows in after it.
  roams = temperament.roams + forecast.ashfall.percent(Ashfall.heavy) / 2
  wind = (seed - buried) * roams / 100

  var plan = Plan { wind }
  add_hoard(edit plan, buried, town, side, forecast)
  add_blooms(edit plan, seed - buried - wind, town, side, forecast)
  plan
}
