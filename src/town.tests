import ./weather { Rain }

// Buries so much at home, and blooms the rest there.
fn home_plan(town: Town, side: Side, buried: Size = 0, wind: Size = 0) -> Plan {
  var plan = Plan { wind }
  plan.bury[Int(home(side))] = buried
  plan.bloom[Int(home(side))] = town.seed(side) - buried - wind
  plan
}

fn Town.pass_at_home(
  edit self,
  year: Year,
  rain: Rain,
  buried: Size = 0,
  wind: Size = 0,
) -> Events {
  plans = Plans {
    flowers: home_plan(self, :flowers, buried, wind),
    creeper: home_plan(self, :creeper),
  }

  @pass_year(year, plans, Weather { ashfall: :light, wind: :upper, rain, ghaut: :left })
}

fn Town.flowers(self) -> List<Size> { @plots.map(plot => plot.plants.flowers) }

test "a plan has to use all the seed, in streets where its side grows" {
  town = Town(:straight)
  side = each(Side.all)
  expect town.refusal(side, home_plan(town, side, 2, 3)) is none
  expect town.refusal(side, Plan { wind: 8 }) == :wrong_total(8, 9)
  expect town.refusal(side, Plan { wind: 10 }) == :wrong_total(10, 9)
  expect town.refusal(side, home_plan(town, side.rival())) == :no_foothold(home(side.rival()))
}

test "blooms meet the ash, and windborne seed lands on top of it" {
  var town = Town(:straight)
  _ = town.pass_at_home(1, :dry, buried: 2, wind: 5)
  expect town.flowers() == [2, 1, 2, 8, 0, 0, 0, 0, 0]
  expect town.score() == Tally { flowers: 4, creeper: 1 }
  expect town.seed(:flowers) == 12
  expect town.plot(:drummers).ash.layers == [Layer { year: 1, feet: 1, seed: Tally { flowers: 2 } }]
  expect town.plots.map(plot => plot.ash.depth()) == [2, 2, 2, 1, 1, 1, 1, 1, 1]
}

test "rain wakes only what it reaches, and cuts deepest along its ghaut" {
  var town = Town(:straight)
  for year in 1..=3 { _ = town.pass_at_home(year, :dry, buried: year) }
  events = town.pass_at_home(4, :showers)
  expect events.wakings.map(waking => (waking.layer.year, waking.plants.flowers))
    == [(2, 6), (3, 6)]
  expect town.plot(:drummers).ash.layers == [Layer { year: 1, feet: 1, seed: Tally { flowers: 1 } }]
  expect town.plots.map(plot => plot.ash.depth()) == [5, 8, 8, 1, 4, 4, 1, 4, 4]
}

test "each side climbs when the ash is high enough" {
  var town = Town(:straight)
  for year in 1..=5 { expect town.pass_at_home(year, :dry).climbs.is_empty() }
  expect town.pass_at_home(6, :dry).climbs == [
    Climb { street: :drummers, perch: :balconies },
    Climb { street: :fiddlers, perch: :balconies },
  ]
}
