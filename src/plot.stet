// What grows on one street and lies under it, and what ash and rain do to that.
import ./ash { Ash, Layer, Year, feet_of }
import ./sides { Side, Tally }
import ./streets { Row, Street }

// How many plants fit at street level.
pub const room = 12

pub const plants_per_year_slept = 2

// Each foot of fresh ash smothers this percentage of the plants at street level.
pub const smothered_per_foot = 15

// A perch counts as this many plants, and neither ashfall nor rain harms them.
pub table Perch | plants: Size {
  balconies     | 2
  roofs         | 4
}

// What happened to one of a street's perches in a year. The side is the one that lost or took it.
pub type PerchChange = balconies_buried(Street, Side) | climbed(Street, Side, Perch)

pub data Plot {
  ash: Ash = Ash(),
  plants: Tally = Tally {},  // at street level
  balconies: Side? = none,
  roofs: Side? = none,
}

pub fn Plot.holder_of(self, perch: Perch) -> Side? {
  match perch {
    :balconies => @balconies
    :roofs => @roofs
  }
}

// Each side's plants, counting those on its perches.
pub fn Plot.cover(self) -> Tally {
  Tally.by(side => {
    @plants.of(side)
      + (if @balconies == side { Perch.balconies.plants } else { 0 })
      + (if @roofs == side { Perch.roofs.plants } else { 0 })
  })
}

spec fn perch_lead(holder: Side?, worth: Int) -> Int {
  match holder {
    some(:flowers) => worth
    some(:creeper) => -worth
    none => 0
  }
}

// True if the side has more plants than its rival, where balconies count as two and roofs as four.
pub spec fn Plot.is_covered_by(self, side: Side) -> Bool {
  flowers_lead =
    @plants.flowers - @plants.creeper + perch_lead(@balconies, 2) + perch_lead(@roofs, 4)
  if side is :flowers { flowers_lead > 0 } else { flowers_lead < 0 }
}

// The side that covers the street, if either does.
pub fn Plot.holder(self) -> Side? {
  claim every side: Side { (result == side) == @is_covered_by(side) }

  @cover().leader()
}

pub fn Plot.grow(edit self, plants: Tally) { @plants = @plants.plus(plants) }

fn survivors(plants: Tally, percent_lost: Size) -> Tally {
  require percent_lost <= 100

  Tally.by(side => plants.of(side) * (100 - percent_lost) / 100)
}

pub fn Plot.take_ash(edit self, layer: Layer) {
  @plants = survivors(@plants, min(layer.feet * smothered_per_foot, 100))
  @ash.seal(layer)
}

// Returns the layers that the rain opened, oldest first.
pub fn Plot.take_rain(edit self, feet: Size, percent_swept: Size) -> List<Layer> {
  @plants = survivors(@plants, percent_swept)
  @ash.wear(feet)
}

// Ash mellows into good soil, so a seed gives one plant, and more for each year that it has slept.
pub fn plants_woken(layer: Layer, year: Year) -> Tally {
  require layer.year <= year

  Tally.by(side => layer.seed.of(side) * (1 + plants_per_year_slept * (year - layer.year)))
}

// Thins both sides in proportion, until they fit.
pub fn thinned(plants: Tally) -> Tally {
  claim result.total() <= room
  claim if plants.total() <= room { result == plants }

  // Crowding never costs a side its lead.
  claim result.leader() == plants.leader()

  total = plants.total()
  if total <= room { return plants }
  Tally.by(side => plants.of(side) * room / total)
}

pub fn perch_in_reach(row: Row, depth: Size) -> Perch? {
  if depth >= row.roofs { :roofs } else if depth >= row.balconies { :balconies } else { none }
}

pub spec fn Plot.is_ash_at_roofs(self, row: Row) -> Bool {
  feet_of(@ash.layers) >= [11, 13, 15][Int(row)]
}

// True if the balconies are gone where the ash reaches the roofs, and otherwise somebody still
// holds any that were `held`.
pub spec fn Plot.has_settled_balconies(self, row: Row, held: Side?) -> Bool {
  if @is_ash_at_roofs(row) { @balconies is none } else { held is none or @balconies is not none }
}

// How many times the changes say that a side's balconies in a street were buried.
pub spec fn burials(changes: [PerchChange], street: Street, side: Side) -> Int {
  changes.count(change => change == :balconies_buried(street, side))
}

// Ends the year: ash that has reached the roofs buries the balconies, and the side that covers the
// street climbs to the perch that's within reach. One that's out of reach keeps its holder.
pub fn Plot.settle(edit self, street: Street) -> List<PerchChange> {
  claim @ash.layers == old @ash.layers
  claim @has_settled_balconies(street.row, old @balconies)
  claim every place: Street {
    every side: Side {
      is_lost = place == street and @is_ash_at_roofs(street.row) and old @balconies == side
      burials(result, place, side) == if is_lost { 1 } else { 0 }
    }
  }

  @plants = thinned(@plants)
  var changes = List<PerchChange>()
  perch = perch_in_reach(street.row, @ash.depth()) else return changes
  if perch is :roofs and @balconies is some(side) {
    @balconies = none
    changes.push(:balconies_buried(street, side))
  }

  if @holder() is some(side) and @holder_of(perch) != side {
    match perch {
      :balconies => @balconies = side
      :roofs => @roofs = side
    }

    changes.push(:climbed(street, side, perch))
  }

  changes
}
