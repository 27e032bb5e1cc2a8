// Puts the year's chances into words. Like `chances`, it's never given the game itself.
import ./ash { Year }
import ./board { across, marks }
import ./chances { Prospect, weigh }
import ./plan { Plan, Plans }
import ./sides { Tally }
import ./story
import ./streets { Row }
import ./town { Town }
import ./weather { Chance, Forecast, certain }

// Only what can't happen is 0%, and only what has to is 100%.
fn percent(chance: Chance) -> Text {
  rounded = chance.mul_div(100, certain, :half_even) else never
  if rounded == 0 and chance > 0 { return "<1%" }
  if rounded == 100 and chance < certain { return ">99%" }
  "{rounded}%"
}

fn prospect_lines(prospects: [Prospect]) -> Text {
  if prospects.is_empty() { return "No seed is buried.\n" }

  var text = "Chance of waking this year\n"
  for Prospect { hoard, chance } in prospects {
    text += "  {hoard.street.letter} year {hoard.layer.year}: {percent(chance)} that "
      + "{marks(hoard.layer.seed)} wake as {marks(hoard.plants)}\n"
  }

  text
}

// The answer to "odds". No move changes what the rain uncovers, so any that buries nothing will do.
pub fn odds(town: Town, year: Year, forecast: Forecast) -> Text {
  plans = Plans {
    flowers: Plan { wind: town.seed(:flowers) },
    creeper: Plan { wind: town.seed(:creeper) },
  }

  prospect_lines(weigh(town, year, forecast, plans).prospects)
}

fn for_each_side(chances: Tally) -> Text {
  "you {percent(chances.flowers)}, creeper {percent(chances.creeper)}"
}

// The answer to "try".
pub fn trial(town: Town, year: Year, forecast: Forecast, plans: Plans) -> Text {
  proved require town.allows(:flowers, plans.flowers) and town.allows(:creeper, plans.creeper)

  chances = weigh(town, year, forecast, plans)
  var text = "Suppose this is sown. The creeper's move is only a guess.\n{story.moves(plans)}"
    + "Chance of covering each street when the year ends\n"
  for row in Row.all {
    text += across(row, street => "{street.letter} {for_each_side(chances.covering[Int(street)])}")
  }

  text
    + "More streets: {for_each_side(chances.leading)}\n"
    + prospect_lines(chances.prospects)
    + "Nothing is sown yet. Type 'go' to sow it.\n"
}
