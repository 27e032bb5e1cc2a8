// The whole hill, and the rules of one year. No rule here asks which side it's dealing with.
import ./ash { Layer, Year, feet_of, is_worn_from }
import ./hoards { Waking, has_its_plants, layers_woken, seedlings, wakings_from, with_seed }
import ./plan { Plan, Plans, blown_to, plants_per_bloom, plants_per_wind }
import ./plot { PerchChange, Plot, burials }
import ./refusal { Refusal }
import ./sides { Side, Tally }
import ./streets { Layout, Street, home, street_count }
import ./weather { Weather }

const starting_plants = 6

// The seed that a side gets each year, before one more for each street that it covers.
pub const base_seed = 9

pub type Town { pub readonly layout: Layout, pub readonly plots: [Plot; street_count] }

pub fn Town.new(layout: Layout) -> Town {
  var plots = [Plot {}; street_count]
  for street in Street.all {
    plots[Int(street)].grow(Tally.by(side => if home(side) == street {
      starting_plants
    } else {
      0
    }))
  }

  Town { layout, plots }
}

pub fn Town.plot(self, street: Street) -> read Plot { @plots[Int(street)] }

pub fn Town.streets_of(self, side: Side) -> List<Street> {
  Street.all.filter(street => @plot(street).holder() == side)
}

// How many streets each side covers.
pub fn Town.score(self) -> Tally {
  claim result.flowers == @streets_covered(:flowers)
    and result.creeper == @streets_covered(:creeper)

  Tally.by(side => @plots.count(plot => plot.holder() == side))
}

pub spec fn Town.streets_covered(self, side: Side) -> Int {
  @plots.count(plot => plot.is_covered_by(side))
}

pub fn Town.seed(self, side: Side) -> Size {
  claim result == 9 + @streets_covered(side)

  base_seed + @score().of(side)
}

fn Town.grows(self, side: Side, street: Street) -> Bool { @plot(street).cover().of(side) > 0 }

// True if two streets are the same, or one step up, down or across from each other.
spec fn are_neighbours(a: Street, b: Street) -> Bool {
  (a.row == b.row and -1 <= a.column - b.column <= 1)
    or (a.column == b.column and (a.row == :middle or b.row == :middle))
}

// A balcony or a roof is as good to sow from as the street below it.
pub spec fn Town.is_within_reach(self, side: Side, street: Street) -> Bool {
  any near in Street.all {
    plot = @plots[Int(near)]
    are_neighbours(near, street)
      and (plot.plants.of(side) > 0 or plot.balconies == side or plot.roofs == side)
  }
}

// A side can bloom or bury in a street where it grows, or in one that's a step away.
pub fn Town.reaches(self, side: Side, street: Street) -> Bool {
  claim result == @is_within_reach(side, street)

  Street.all.any(near => near.distance(street) <= 1 and @grows(side, near))
}

// A side has to use all of its seed, and can only bloom or bury within its reach.
pub spec fn Town.allows(self, side: Side, plan: Plan) -> Bool {
  plan.seeds_sown() == 9 + @streets_covered(side) and every street: Street {
    if plan.bloom[Int(street)] + plan.bury[Int(street)] > 0 { @is_within_reach(side, street) }
  }
}

pub fn Town.refusal(self, side: Side, plan: Plan) -> Refusal? {
  claim (result is none) == @allows(side, plan)

  if Street.all.first_where(street => plan.sows(street) and not @reaches(side, street))
      is some(bare) {
    return :out_of_reach(side, bare)
  }

  if plan.total() != @seed(side) { return :wrong_total(side, plan.total(), @seed(side)) }
  none
}

pub data Events { wakings: List<Waking>, perch_changes: List<PerchChange> }

fn fresh_layer(street: Street, year: Year, plans: Plans, weather: Weather) -> Layer {
  seed = Tally {
    flowers: plans.flowers.bury[Int(street)],
    creeper: plans.creeper.bury[Int(street)],
  }

  Layer { year, feet: weather.ash_on(street), seed }
}

// A street's layers once this year's ash has fallen on them.
spec fn with_new_layer(
  before: [Layer],
  street: Street,
  year: Year,
  plans: Plans,
  weather: Weather,
) -> [Layer] {
  seed = Tally {
    flowers: plans.flowers.bury[Int(street)],
    creeper: plans.creeper.bury[Int(street)],
  }

  feet = if street.row == weather.wind { weather.ashfall.feet + 1 } else { weather.ashfall.feet }
  before + [Layer { year, feet, seed }]
}

// True if a street's layers are last year's and one new one, with just this year's rain cut from
// the top.
spec fn has_weathered(
  after: [Layer],
  before: [Layer],
  street: Street,
  layout: Layout,
  year: Year,
  plans: Plans,
  weather: Weather,
) -> Bool {
  sealed = with_new_layer(before, street, year, plans, weather)
  cut = if layout.runs_through(weather.ghaut, street) {
    weather.rain.cut
  } else {
    weather.rain.wash
  }

  is_worn_from(after, sealed) and feet_of(after) == max(feet_of(sealed) - cut, 0)
}

// True if the wakings are just the hoards whose layers have gone from each street, once each.
pub spec fn Town.has_woken(
  self,
  wakings: [Waking],
  before: Town,
  year: Year,
  plans: Plans,
  weather: Weather,
) -> Bool {
  every street: Street {
    sealed = with_new_layer(before.plots[Int(street)].ash.layers, street, year, plans, weather)
    kept = @plots[Int(street)].ash.layers.size
    kept <= sealed.size and layers_woken(wakings, street) == with_seed(sealed[kept..])
  }
}

pub spec fn Town.has_weathered_since(
  self,
  before: Town,
  year: Year,
  plans: Plans,
  weather: Weather,
) -> Bool {
  @layout == before.layout and every street: Street {
    has_weathered(
      @plots[Int(street)].ash.layers,
      before.plots[Int(street)].ash.layers,
      street,
      @layout,
      year,
      plans,
      weather,
    )
  }
}

// True if `changes` tells once of last year's balconies, with their holder, in just the streets
// where the ash now reaches the roofs. Those balconies are gone, and no others are.
pub spec fn Town.has_buried(self, changes: [PerchChange], before: Town) -> Bool {
  every street: Street {
    plot = @plots[Int(street)]
    held = before.plots[Int(street)].balconies
    plot.has_settled_balconies(street.row, held) and every side: Side {
      burials(changes, street, side)
        == if plot.is_ash_at_roofs(street.row) and held == side { 1 } else { 0 }
    }
  }
}

// Blooms open, ash falls, the wind drops its seed on the ash, and then it rains.
// Returns the layers that the rain opened.
fn weather_street(
  edit plot: Plot,
  street: Street,
  layout: Layout,
  year: Year,
  plans: Plans,
  weather: Weather,
) -> List<Layer> {
  claim has_weathered(plot.ash.layers, old plot.ash.layers, street, layout, year, plans, weather)
  claim result
    == with_new_layer(old plot.ash.layers, street, year, plans, weather)[plot.ash.layers.size..]
  claim plot.balconies == old plot.balconies

  plot.grow(Tally.by(side => plans.of(side).bloom[Int(street)] * plants_per_bloom))
  plot.take_ash(fresh_layer(street, year, plans, weather))
  if street.row == weather.wind {
    plot.grow(Tally.by(side => blown_to(street.column, plans.of(side).wind * plants_per_wind)))
  }

  if layout.runs_through(weather.ghaut, street) {
    plot.take_rain(weather.rain.cut, weather.rain.swept)
  } else {
    plot.take_rain(weather.rain.wash, 0)
  }
}

// Lets the year's weather fall on every street, and returns the hoards that it woke.
fn Town.take_weather(edit self, year: Year, plans: Plans, weather: Weather) -> List<Waking> {
  claim @has_weathered_since(old self, year, plans, weather)
  claim @has_woken(result, old self, year, plans, weather)
  claim every waking in result { has_its_plants(waking, year) }
  claim every at, plot in @plots { plot.balconies == (old @plots)[at].balconies }

  var wakings = List<Waking>()
  for at, street in Street.all {
    invariant every other: Street {
      before = (old @plots)[Int(other)].ash.layers
      after = @plots[Int(other)].ash.layers
      if Int(other) < at {
        has_weathered(after, before, other, @layout, year, plans, weather)
          and layers_woken(wakings, other)
            == with_seed(with_new_layer(before, other, year, plans, weather)[after.size..])
      } else {
        after == before and layers_woken(wakings, other).is_empty()
      }
    }

    opened = weather_street(edit @plots[Int(street)], street, @layout, year, plans, weather)
    woken = wakings_from(opened, street, year)
    prove every other: Street {
      layers_woken(wakings + woken, other)
        == layers_woken(wakings, other) + layers_woken(woken, other)
    }

    prove layers_woken(woken, street) == with_seed(opened)
    prove every other: Street {
      if other != street { layers_woken(woken, other).is_empty() }
    }

    wakings += woken
  }

  wakings
}

// Plants the seedlings and settles every street. Returns what happened to the perches.
fn Town.settle(edit self, arrivals: [Tally; street_count]) -> List<PerchChange> {
  claim @layout == old @layout
  claim every at, plot in @plots { plot.ash.layers == (old @plots)[at].ash.layers }
  claim @has_buried(result, old self)

  var changes = List<PerchChange>()
  for at, street in Street.all {
    invariant every other: Street {
      plot = @plots[Int(other)]
      held = (old @plots)[Int(other)].balconies
      if Int(other) < at {
        plot.has_settled_balconies(other.row, held)
      } else {
        plot.balconies == held
      }
    }

    invariant every other: Street {
      every side: Side {
        is_buried = Int(other) < at and @plots[Int(other)].is_ash_at_roofs(other.row)
        burials(changes, other, side)
          == if is_buried and (old @plots)[Int(other)].balconies == side { 1 } else { 0 }
      }
    }

    @plots[Int(street)].grow(arrivals[Int(street)])
    changes += @plots[Int(street)].settle(street)
  }

  changes
}

pub fn Town.pass_year(edit self, year: Year, plans: Plans, weather: Weather) -> Events {
  // Every caller proves this, so no year pays to test it. Tests check it in `pass_legal_year`.
  proved require @allows(:flowers, plans.flowers) and @allows(:creeper, plans.creeper)
  claim @has_weathered_since(old self, year, plans, weather)
  claim @has_woken(result.wakings, old self, year, plans, weather)
  claim every waking in result.wakings { has_its_plants(waking, year) }
  claim @has_buried(result.perch_changes, old self)

  wakings = @take_weather(year, plans, weather)
  perch_changes = @settle(seedlings(wakings))
  Events { wakings, perch_changes }
}

// `Town.pass_year` in a form that a claim can call.
pub fn replayed(take town: Town, year: Year, plans: Plans, weather: Weather) -> (Town, Events) {
  proved require town.allows(:flowers, plans.flowers) and town.allows(:creeper, plans.creeper)

  var after = town
  events = after.pass_year(year, plans, weather)
  (after, events)
}
