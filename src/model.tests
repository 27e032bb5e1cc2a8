// A slow, plain hill, written from the rules page and NOTES.md, for tests to compare with `Town`.
// It has its own numbers and calls none of the game's rules, so that one slip can't change both.
import ./chances { Chances }
import ./plan { Plans }
import ./sides { Side }
import ./streets { Layout, Street }
import ./town { Town }
import ./weather { Forecast, Weather }

// Streets are numbered 0 to 8, row by row. Side 0 is the flowers, and side 1 the creeper.
const all_streets = [0, 1, 2, 3, 4, 5, 6, 7, 8]

data Hoard { year: Int, seed: [Int; 2] }

data Ground {
  feet: List<Hoard?> = [],  // each foot of ash, where the lowest of a fall holds its seed
  plants: [Int; 2] = [0, 0],
  balconies: Int? = none,
  roofs: Int? = none,
}

pub type Hill {
  courses: List<Text>,
  grounds: List<Ground>,
  buried: List<(Int, Int)> = [],  // the street and side of the balconies that last year buried
}

// The streets of the left, centre and right ghauts.
fn courses_of(layout: Layout) -> List<Text> {
  match layout {
    :straight => ["ADG", "BEH", "CFI"]
    :funnel => ["ADH", "BEH", "CFH"]
    :fan => ["BDG", "BEH", "BFI"]
    :hourglass => ["AEG", "BEH", "CEI"]
    :diamond => ["BDH", "BEH", "BFH"]
  }
}

pub fn Hill.new(layout: Layout) -> Hill {
  var grounds = List.filled(9, Ground {})
  grounds[3].plants = [6, 0]
  grounds[5].plants = [0, 6]
  Hill { courses: courses_of(layout), grounds }
}

fn steps(from: Int, to: Int) -> Int { (from / 3 - to / 3).abs() + (from % 3 - to % 3).abs() }

fn Ground.strength(self, side: Int) -> Int {
  @plants[side] + (if @balconies == side { 2 } else { 0 }) + (if @roofs == side { 4 } else { 0 })
}

fn Ground.holder(self) -> Int? {
  if @strength(0) > @strength(1) { 0 } else if @strength(1) > @strength(0) { 1 } else { none }
}

fn Ground.lose(edit self, percent: Int) {
  for edit plants in @plants { plants = max(plants * (100 - percent) / 100, 0) }
}

pub fn Hill.covered(self, side: Side) -> Int {
  @grounds.count(ground => ground.holder() == Int(side))
}

pub fn Hill.has_just_buried(self, side: Side, street: Street) -> Bool {
  @buried.has((Int(street), Int(side)))
}

// Deals the plants out a round at a time, to the nearest streets that haven't had their fill.
fn Hill.scatter(edit self, source: Int, side: Int, plants: Int) {
  var left = plants
  for distance in 0..=4 {
    ring = all_streets.filter(street => steps(source, street) == distance)
    var rounds = 0
    while rounds < max(12, plants / 9) and left >= ring.size {
      for street in ring { @grounds[street].plants[side] += 1 }
      left -= ring.size
      rounds += 1
    }

    if rounds < max(12, plants / 9) { break }
  }

  @grounds[source].plants[side] += left
}

pub fn Hill.pass_year(edit self, year: Int, plans: Plans, weather: Weather) {
  sown = [plans.flowers, plans.creeper]
  downwind = all_streets.filter(street => street / 3 == Int(weather.wind))

  // 1. Blooms open.
  for street, edit ground in @grounds {
    for side in 0..2 { ground.plants[side] += 3 * sown[side].bloom[street] }
  }

  // 2. Ash falls.
  for street, edit ground in @grounds {
    fall = [1, 2, 3][Int(weather.ashfall)] + if downwind.has(street) { 1 } else { 0 }
    ground.lose(15 * fall)
    ground.feet.push(Hoard { year, seed: [sown[0].bury[street], sown[1].bury[street]] })
    ground.feet.grow_by(fall - 1, none)
  }

  // 3. Windborne seed lands. One plant over goes to the middle, and two go to the ends.
  for side in 0..2 {
    plants = 2 * sown[side].wind
    odd_ones = [[0, 0, 0], [0, 1, 0], [1, 0, 1]][plants % 3]
    for street in downwind {
      @grounds[street].plants[side] += plants / 3 + odd_ones[street % 3]
    }
  }

  // 4. Rain cuts down, a foot at a time.
  var woken = [[0, 0]; 9]
  for street, edit ground in @grounds {
    is_in_ghaut = @courses[Int(weather.ghaut)].has("ABCDEFGHI"[street])
    if is_in_ghaut { ground.lose([0, 0, 50, 100][Int(weather.rain)]) }
    cuts = if is_in_ghaut { [0, 2, 6, 24] } else { [0, 0, 1, 2] }
    for _ in 0..min(cuts[Int(weather.rain)], ground.feet.size) {
      some(some(hoard)) = ground.feet.pop() else continue
      for side in 0..2 {
        woken[street][side] += hoard.seed[side] * (1 + 2 * (year - hoard.year))
      }
    }
  }

  // 5. Woken seed spills.
  for street in all_streets {
    for side in 0..2 { @scatter(street, side, woken[street][side]) }
  }

  // 6. Each street is thinned, and whoever covers it climbs.
  @buried = []
  for street, edit ground in @grounds {
    crowd = ground.plants.sum()
    if crowd > 12 {
      ground.plants = [ground.plants[0] * 12 / crowd, ground.plants[1] * 12 / crowd]
    }

    if ground.feet.size >= [11, 13, 15][street / 3] {
      if ground.balconies is some(side) { @buried.push((street, side)) }
      ground.balconies = none
      ground.roofs = ground.holder() else ground.roofs
    } else if ground.feet.size >= [4, 6, 8][street / 3] {
      ground.balconies = ground.holder() else ground.balconies
    }
  }
}

fn ground_of(town: Town, street: Street) -> Ground {
  plot = town.plot(street)
  var feet = List<Hoard?>()
  for layer in plot.ash.layers {
    feet.push(Hoard { year: layer.year, seed: [layer.seed.flowers, layer.seed.creeper] })
    feet.grow_by(layer.feet - 1, none)
  }

  Ground {
    feet,
    plants: [plot.plants.flowers, plot.plants.creeper],
    balconies: plot.balconies.map(side => Int(side)),
    roofs: plot.roofs.map(side => Int(side)),
  }
}

pub fn Hill.expect_to_match(self, town: Town) {
  for street in Street.all { expect ground_of(town, street) == @grounds[Int(street)] }
  for side in Side.all {
    expect town.score().of(side) == @covered(side) and town.seed(side) == 9 + @covered(side)
    for street in Street.all {
      expect town.reaches(side, street) == all_streets.any(
        near => steps(near, Int(street)) <= 1 and @grounds[near].strength(Int(side)) > 0
      )
    }
  }
}

// How many of the 10,000 ways to draw four tickets give each weather.
fn draws_of(forecast: Forecast) -> Map<Weather, Int> {
  var draws = Map<Weather, Int>()
  for ashfall in forecast.ashfall.tickets {
    for wind in forecast.wind.tickets {
      for rain in forecast.rain.tickets {
        for ghaut in forecast.ghaut.tickets {
          draws.increment(Weather { ashfall, wind, rain, ghaut })
        }
      }
    }
  }

  draws
}

pub fn Hill.expect_chances(self, chances: Chances, year: Int, forecast: Forecast, plans: Plans) {
  var ends = List<(Hill, Int)>()
  for weather, draws in draws_of(forecast) {
    var hill = self
    hill.pass_year(year, plans, weather)
    ends.push((hill, draws))
  }

  for side in Side.all {
    expect chances.leading.of(side)
      == ends.sum(((hill, draws)) => if hill.covered(side) > hill.covered(side.rival()) {
        draws
      } else {
        0
      })

    for street in all_streets {
      expect chances.covering[street].of(side)
        == ends.sum(((hill, draws)) => if hill.grounds[street].holder() == Int(side) {
          draws
        } else {
          0
        })
    }
  }

  // A hoard has woken if it's no longer in the ground.
  var wanted = List<(Int, Hoard, [Int; 2], Int)>()
  for street, ground in @grounds {
    fresh = Hoard { year, seed: [plans.flowers.bury[street], plans.creeper.bury[street]] }
    for hoard in [fresh] + ground.feet.filter_map(foot => foot).reversed() {
      if hoard.seed == [0, 0] { continue }

      each_seed = 1 + 2 * (year - hoard.year)
      woken =
        ends.sum(((hill, draws)) => if hill.grounds[street].feet.has(hoard) { 0 } else { draws })
      wanted.push((street, hoard, [hoard.seed[0] * each_seed, hoard.seed[1] * each_seed], woken))
    }
  }

  expect chances.prospects.size == wanted.size
  for at, (street, hoard, plants, woken) in wanted {
    shown = chances.prospects[at].hoard
    expect Int(shown.street) == street and shown.layer.year == hoard.year
    expect [shown.layer.seed.flowers, shown.layer.seed.creeper] == hoard.seed
    expect [shown.plants.flowers, shown.plants.creeper] == plants
    expect chances.prospects[at].chance == woken
  }
}
