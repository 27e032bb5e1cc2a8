import ./model { Hill }
import ./sowing { add_blooms, add_hoard }
import ./streets { Ghaut, Row }
import ./weather { Ashfall, Odds, Rain }

fn Game.plan_as(self, style: Temperament) -> Plan {
  creeper.choose_plan(style, :flowers, @town, @year(), @forecast)
}

fn Game.all_wind(self) -> Plan { Plan { wind: @town.seed(:flowers) } }

test "a game lasts twelve years, and the creeper never breaks a rule" (
  number: u32,
  styles: [Temperament; 12],
) {
  var game = Game(number)
  for index, style in styles {
    expect not game.is_over() and game.year() == index + 1
    before = game.town
    expect before.refusal(:creeper, game.play(game.plan_as(style)).plans.creeper) is none
  }

  expect game.is_over()
}

test "a plain hill that's given each year's report ends up as the game does" (
  number: u32,
  styles: [Temperament; 12],
) {
  var game = Game(number)
  var hill = Hill(game.town.layout)
  for style in styles {
    report = game.play(game.plan_as(style))
    hill.pass_year(report.year, report.plans, report.weather)
    hill.expect_to_match(game.town)
  }

  expect (game.winner() == :flowers) == (hill.covered(:flowers) > hill.covered(:creeper))
  expect (game.winner() == :creeper) == (hill.covered(:creeper) > hill.covered(:flowers))
}

test "a refused plan changes nothing" (number: u32) {
  var game = Game(number), untouched = Game(number)
  expect game.play(Plan { wind: 1 }) fails :wrong_total(:flowers, 1, 10)
  expect game.play(game.all_wind()) == untouched.play(untouched.all_wind())
}

test "the creeper's move depends on neither mine nor the dice" (
  number: u32,
  dice: u32,
  styles: [Temperament; 12],
) {
  var game = Game(number)
  for style in styles {
    var other = Game { ..game, rng: random.new(dice) }
    expect game.play(game.plan_as(style)).plans.creeper
      == other.play(other.all_wind()).plans.creeper
  }
}

test "the weather doesn't depend on how either side plays" (number: u32, style: Temperament) {
  var game = Game(number, :grasping), other = Game(number, :patient)
  while not game.is_over() {
    expect game.forecast == other.forecast
    expect game.play(game.plan_as(style)).weather == other.play(other.all_wind()).weather
  }
}

// A roll that made the forecast and then the weather too would give the weather away.
test "no roll of the dice is used twice" (number: u32) {
  var game = Game(number), dice = random.new(number)
  _ = (dice.below(Layout.all.size), dice.below(Temperament.all.size))
  var forecast = Forecast.first(edit dice)
  for year in 1..=12 {
    expect game.forecast == forecast
    expect game.play(game.all_wind()).weather == forecast.draw(edit dice)
    if year < 12 { forecast = forecast.next(year + 1, edit dice) }
  }
}

// How far a run of bets is from what the forecast promised, and how far luck alone would take it.
data Winnings { surplus: F64 = 0.0, variance: F64 = 0.0 }

// Bets on every outcome of one line, and keeps an account for each clue that a player could go by.
fn bet<T: Equal + Shown>(
  edit accounts: Map<Text, Winnings>,
  odds: Odds<T>,
  outcomes: [T],
  came: T,
  clues: [Text],
) {
  for outcome in outcomes {
    percent = odds.percent(outcome)
    chance = F64(percent) / 100.0
    for clue in clues + ["at {percent}%"] {
      edit winnings = accounts.get_or_insert("{outcome} {clue}", Winnings {})
      winnings.surplus += (if came == outcome { 1.0 } else { 0.0 }) - chance
      winnings.variance += chance * (1.0 - chance)
    }
  }
}

test "in real games, no clue on the screen helps to beat the forecast" {
  var accounts = Map<Text, Winnings>()
  for number in 0..1000 {
    var game = Game(u32(number)), last_rain = "at first"
    while not game.is_over() {
      shown = game.forecast
      report = game.play(game.all_wind())
      came = report.weather
      clues: List<Text> = [
        "in year {report.year}",
        last_rain,
        "with heavy ash likely: {shown.ashfall.percent(Ashfall.heavy) >= 50}",
      ]
      bet(edit accounts, shown.ashfall, Ashfall.all, came.ashfall, clues)
      bet(edit accounts, shown.wind, Row.all, came.wind, clues)
      bet(edit accounts, shown.rain, Rain.all, came.rain, clues + ["down {came.ghaut}"])
      bet(edit accounts, shown.ghaut, Ghaut.all, came.ghaut, clues)
      last_rain = "after {came.rain} down {came.ghaut}"
    }
  }

  // The games are always the same, and honest odds stay within five standard deviations.
  expect accounts.filter((_, won) => won.surplus.abs() > 5.0 * won.variance.sqrt()).is_empty()
}

test "ash is heaviest early, and hurricanes are rare until year 10 and then come one year in two" {
  games = 500
  var heavy = [0; 12], hurricane = [0; 12]
  for number in 0..games {
    var game = Game(u32(number))
    for index in 0..12 {
      heavy[index] += game.forecast.ashfall.percent(Ashfall.heavy)
      hurricane[index] += game.forecast.rain.percent(Rain.hurricane)
      _ = game.play(game.all_wind())
    }
  }

  expect heavy[..4].all(total => total / games > 30) and heavy[4..].all(total => total / games < 30)
  expect hurricane[..9].all(total => total / games < 10)
  expect hurricane[9..].all(total => 45 <= total / games <= 55)
}

// Counts the wins in 200 games, for a player who buries a percentage of the seed until some year,
// and gives a percentage of the rest to the wind.
fn wins(rival: Temperament, bury: Size, until: Year, wind: Size) -> Int {
  List
    .filled_by(200, number => {
      var game = Game(u32(number), rival)
      while not game.is_over() {
        seed = game.town.seed(:flowers)
        buried = if game.year() <= until { seed * bury / 100 } else { 0 }
        var plan = Plan { wind: (seed - buried) * wind / 100 }
        add_hoard(edit plan, buried, game.town, :flowers, game.forecast)
        add_blooms(edit plan, seed - plan.total(), game.town, :flowers, game.forecast)
        _ = game.play(plan)
      }

      game.winner()
    })
    .count(winner => winner == :flowers)
}

// A fixed mix is much how the creeper plays, so it should win about half of its games.
test "a mix of all three ways gives the creeper a fair fight, and no one way does" {
  rival = each(Temperament.all)
  expect 80 < wins(rival, bury: 35, until: 4, wind: 25) < 160
  expect wins(rival, bury: 0, until: 12, wind: 0) < 80
  expect wins(rival, bury: 0, until: 12, wind: 100) < 80
  expect wins(rival, bury: 100, until: 12, wind: 0) < 80
}
