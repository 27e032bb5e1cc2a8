fn Game.plan_as(self, style: Temperament) -> Plan {
  creeper.choose_plan(style, :flowers, @town, @year(), @forecast)
}

fn Game.all_wind(self) -> Plan { Plan { wind: @town.seed(:flowers) } }

test "a game lasts twelve years, and the creeper never breaks a rule" (
  number: u32,
  styles: [Temperament; 12],
) {
  var game = Game(number)
  for index, style in styles {
    expect not game.is_over() and game.year() == index + 1
    before = game.town
    expect before.refusal(:creeper, game.play(game.plan_as(style)).plans.creeper) is none
  }

  expect game.is_over()
}

test "a refused plan changes nothing" (number: u32) {
  var game = Game(number), untouched = Game(number)
  expect game.play(Plan { wind: 1 }) fails :wrong_total(1, 9)
  expect game.play(game.all_wind()) == untouched.play(untouched.all_wind())
}

test "the creeper's move depends on neither mine nor the dice" (
  number: u32,
  dice: u32,
  styles: [Temperament; 12],
) {
  var game = Game(number)
  for style in styles {
    var other = Game { ..game, rng: random.new(dice) }
    expect game.play(game.plan_as(style)).plans.creeper
      == other.play(other.all_wind()).plans.creeper
  }
}

test "the weather doesn't depend on how either side plays" (number: u32, style: Temperament) {
  var game = Game(number, :grasping), other = Game(number, :patient)
  while not game.is_over() {
    expect game.forecast == other.forecast
    expect game.play(game.plan_as(style)).weather == other.play(other.all_wind()).weather
  }
}
