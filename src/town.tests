import ./helpers { pass_legal_year }
import ./model { Hill }
import ./plot { Perch }
import ./streets { Ghaut }
import ./weather { Rain }

// Buries so much at home, and blooms the rest there.
fn home_plan(town: Town, side: Side, buried: Size = 0, wind: Size = 0) -> Plan {
  var plan = Plan { wind }
  plan.bury[Int(home(side))] = buried
  plan.bloom[Int(home(side))] = town.seed(side) - buried - wind
  plan
}

fn Town.pass_at_home(
  edit self,
  year: Year,
  rain: Rain,
  buried: Size = 0,
  wind: Size = 0,
) -> Events {
  plans = Plans {
    flowers: home_plan(self, :flowers, buried, wind),
    creeper: home_plan(self, :creeper),
  }

  pass_legal_year(edit self, year, plans, Weather {
    ashfall: :light,
    wind: :upper,
    rain,
    ghaut: :left,
  })
}

fn Town.flowers(self) -> List<Size> { @plots.map(plot => plot.plants.flowers) }

test "a plan has to use all the seed, in streets within its side's reach" {
  town = Town(:straight)
  side = each(Side.all)
  expect town.refusal(side, home_plan(town, side, 2, 3)) is none
  expect town.refusal(side, Plan { wind: 9 }) == :wrong_total(side, 9, 10)
  expect Street.all.filter(street => town.reaches(:flowers, street))
    == [:almond, :drummers, :exchange, :guava]
  expect town.refusal(side, Plan { wind: 11 }) == :wrong_total(side, 11, 10)
  expect town.refusal(side, home_plan(town, side.rival()))
    == :out_of_reach(side, home(side.rival()))
}

test "a side that has only a perch left in a street can sow from it" {
  side = each(Side.all)
  var plots = [Plot {}; street_count]
  plots[Int(Street.bell)] = each(Plot { balconies: side }, Plot { roofs: side })
  town = Town { layout: :straight, plots }
  expect Street.all.filter(street => town.reaches(side, street))
    == [:almond, :bell, :cistern, :exchange]
  expect not Street.all.any(street => town.reaches(side.rival(), street))
  expect town.seed(side) == 10 and town.seed(side.rival()) == 9
}

test "blooms meet the ash, and windborne seed lands on top of it" {
  var town = Town(:straight)
  _ = town.pass_at_home(1, :dry, buried: 2, wind: 5)
  expect town.flowers() == [3, 4, 3, 12, 0, 0, 0, 0, 0]
  expect town.score() == Tally { flowers: 4, creeper: 1 }
  expect town.seed(:flowers) == 13
  expect town.plot(:drummers).ash.layers == [Layer { year: 1, feet: 1, seed: Tally { flowers: 2 } }]
  expect town.plots.map(plot => plot.ash.depth()) == [2, 2, 2, 1, 1, 1, 1, 1, 1]
}

test "rain wakes only what it reaches, and cuts deepest along its ghaut" {
  var town = Town(:straight)
  for year in 1..=3 { _ = town.pass_at_home(year, :dry, buried: year) }
  events = town.pass_at_home(4, :showers)
  expect events.wakings.map(waking => (waking.layer.year, waking.plants.flowers)) == [(3, 9)]
  expect town.plot(:drummers).ash.layers == [
    Layer { year: 1, feet: 1, seed: Tally { flowers: 1 } },
    Layer { year: 2, feet: 1, seed: Tally { flowers: 2 } },
  ]
  expect town.plots.map(plot => plot.ash.depth()) == [6, 8, 8, 2, 4, 4, 2, 4, 4]
}

test "a hoard of twelve doesn't spill, even from a street that's full" {
  var town = Town(:straight)
  _ = town.pass_at_home(1, :dry, buried: 4)
  expect town.flowers() == [0, 0, 0, 12, 0, 0, 0, 0, 0]
  expect town.pass_at_home(2, :showers).wakings.map(waking => waking.plants.flowers) == [12]
  expect town.flowers() == [0, 0, 0, 12, 0, 0, 0, 0, 0]
}

test "each side climbs when the ash is high enough" {
  var town = Town(:straight)
  for year in 1..=5 {
    expect town.pass_at_home(year, :dry).perch_changes.is_empty()
  }

  expect town.pass_at_home(6, :dry).perch_changes
    == [:climbed(:drummers, :flowers, :balconies), :climbed(:fiddlers, :creeper, :balconies)]
}

test "one storm opens a hoard that's nine years old, and turns the whole hill yellow" {
  var town = Town(:straight)
  for year in 1..=9 {
    _ = town.pass_at_home(year, :dry, buried: if year <= 2 { 7 } else { 0 })
  }

  expect town.score().flowers == 1

  events = town.pass_at_home(10, :hurricane)
  expect events.wakings.map(waking => waking.plants.flowers) == [133, 119]

  // Flowers reach every street, though the creeper crowds them in the one where it put all its
  // seed.
  expect town.flowers() == [12, 12, 12, 12, 12, 5, 12, 12, 12]
  expect town.score() == Tally { flowers: 8, creeper: 1 }
}

// Where one seed goes. If the side can't reach that street, the seed rides the wind.
type Choice = bloom(Street) | bury(Street)
data Season { flowers: [Choice; 5], creeper: [Choice; 5], weather: Weather }

fn plan_from(choices: [Choice], town: Town, side: Side) -> Plan {
  var plan = Plan {}
  for seed in 0..town.seed(side) {
    match choices[seed % choices.size] {
      :bloom(street) if town.reaches(side, street) => plan.bloom[Int(street)] += 1
      :bury(street) if town.reaches(side, street) => plan.bury[Int(street)] += 1
      else => plan.wind += 1
    }
  }

  plan
}

fn Season.plans(self, town: Town) -> Plans {
  Plans {
    flowers: plan_from(@flowers, town, :flowers),
    creeper: plan_from(@creeper, town, :creeper),
  }
}

fn across(street: Street) -> Street { street.row.streets()[2 - street.column] }

fn Plan.mirrored(self) -> Plan {
  var plan = Plan { wind: @wind }
  for street in Street.all {
    plan.bloom[Int(across(street))] = @bloom[Int(street)]
    plan.bury[Int(across(street))] = @bury[Int(street)]
  }

  plan
}

fn swapped(tally: Tally) -> Tally { Tally { flowers: tally.creeper, creeper: tally.flowers } }

test "if the sides trade moves in a mirror, they trade fortunes" (
  layout: Layout,
  seasons: [Season; 12],
) {
  var town = Town(layout), mirror = Town(layout)
  for index, season in seasons {
    plans = season.plans(town)
    _ = pass_legal_year(edit town, index + 1, plans, season.weather)
    _ = pass_legal_year(
      edit mirror,
      index + 1,
      Plans { flowers: plans.creeper.mirrored(), creeper: plans.flowers.mirrored() },
      Weather { ..season.weather, ghaut: Ghaut.all[2 - Int(season.weather.ghaut)] },
    )

    for street in Street.all {
      here = town.plot(street)
      there = mirror.plot(across(street))
      expect there.plants == swapped(here.plants)
      expect there.balconies == here.balconies.map(side => side.rival())
      expect there.roofs == here.roofs.map(side => side.rival())
      expect there.ash.layers
        == here.ash.layers.map(layer => Layer { ..layer, seed: swapped(layer.seed) })
    }
  }
}

test "each hoard is still where it was left, or woke there just once" (
  layout: Layout,
  seasons: [Season; 12],
) {
  var town = Town(layout)
  var buried = List<(Street, Int, Tally)>()
  var found = List<(Street, Int, Tally)>()
  for index, season in seasons {
    plans = season.plans(town)
    for street in Street.all {
      seed = Tally.by(side => plans.of(side).bury[Int(street)])
      if seed.total() > 0 { buried.push((street, index + 1, seed)) }
    }

    for waking in pass_legal_year(edit town, index + 1, plans, season.weather).wakings {
      found.push((waking.street, waking.layer.year, waking.layer.seed))
    }
  }

  for street in Street.all {
    for layer in town.plot(street).ash.layers {
      if layer.seed.total() > 0 { found.push((street, layer.year, layer.seed)) }
    }
  }

  expect found.sorted_by(((street, year, _)) => (year, Int(street))) == buried
}

test "any twelve years go as they do on a plain hill, and each burial and climb is reported" (
  layout: Layout,
  seasons: [Season; 12],
) {
  var town = Town(layout), hill = Hill(layout)
  hill.expect_to_match(town)
  for index, season in seasons {
    before = town
    plans = season.plans(town)
    events = pass_legal_year(edit town, index + 1, plans, season.weather)
    hill.pass_year(index + 1, plans, season.weather)
    hill.expect_to_match(town)

    var changes = List<PerchChange>()
    for street in Street.all {
      for side in Side.all {
        if hill.has_just_buried(side, street) { changes.push(:balconies_buried(street, side)) }
      }

      for perch in Perch.all {
        if town.plot(street).holder_of(perch) is some(side)
            and before.plot(street).holder_of(perch) != side {
          changes.push(:climbed(street, side, perch))
        }
      }
    }

    expect events.perch_changes == changes
  }
}

// Buries so much in the middle of the hill, and blooms the rest at home.
fn hoarding(town: Town, side: Side, buried: Size) -> Plan {
  var plan = Plan {}
  plan.bury[Int(Street.exchange)] = buried
  plan.bloom[Int(home(side))] = town.seed(side) - buried
  plan
}

// Generated weather seldom lets a hoard grow great. Here both sides hoard until one hurricane, and
// the smaller hoard gets its share of every street only if neither spill is cut short.
test "great hoards crowd each other as they do on a plain hill" {
  last = each(2..=12)
  creeper_buries = each(1, 4, 9)
  var town = Town(:hourglass), hill = Hill(:hourglass)
  for year in 1..=last {
    plans = Plans {
      flowers: hoarding(town, :flowers, 9),
      creeper: hoarding(town, :creeper, creeper_buries),
    }

    rain = if year == last { Rain.hurricane } else { Rain.dry }
    weather = Weather { ashfall: :light, wind: :middle, rain, ghaut: :left }
    _ = pass_legal_year(edit town, year, plans, weather)
    hill.pass_year(year, plans, weather)
    hill.expect_to_match(town)
  }
}
