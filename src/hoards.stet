// The hoards that rain has woken, and how their plants spill across the hill.
import ./ash { Layer, Year }
import ./plot { plants_woken, room }
import ./sides { Tally }
import ./streets { Street, street_count }

// A layer that the rain opened, and the plants that came of its seed.
pub data Waking { street: Street, layer: Layer, plants: Tally }

// A seed gives one plant, and two more for each year that it slept.
pub spec fn has_its_plants(waking: Waking, year: Year) -> Bool {
  each_seed = 1 + 2 * (year - waking.layer.year)
  waking.plants.flowers == waking.layer.seed.flowers * each_seed
    and waking.plants.creeper == waking.layer.seed.creeper * each_seed
}

pub spec fn layers_woken(wakings: [Waking], street: Street) -> [Layer] {
  wakings.filter(waking => waking.street == street).map(waking => waking.layer)
}

pub spec fn with_seed(layers: [Layer]) -> [Layer] {
  layers.filter(layer => layer.seed.flowers > 0 or layer.seed.creeper > 0)
}

pub fn wakings_from(opened: [Layer], street: Street, year: Year) -> List<Waking> {
  claim result.map(waking => waking.layer) == with_seed(opened)
  claim every waking in result { waking.street == street and has_its_plants(waking, year) }

  opened
    .filter(layer => layer.seed.total() > 0)
    .map(layer => Waking { street, layer, plants: plants_woken(layer, year) })
}

// Woken plants fill their own street, and the rest spill outward, filling the nearest streets
// first. If there are enough to fill the hill, every street gets as many. Those that can't be
// shared out evenly stay where they woke.
fn spill(source: Street, plants: Size) -> [Size; street_count] {
  claim result.sum() == plants

  // No plant passes a street that has less than its fill.
  claim every near: Street {
    every far: Street {
      if near.distance(source) < far.distance(source) and result[Int(far)] > 0 {
        result[Int(near)] >= 12
      }
    }
  }

  // Streets that are as near get as many.
  claim every one: Street {
    every other: Street {
      if one.distance(source) == other.distance(source) { result[Int(one)] == result[Int(other)] }
    }
  }

  // It does spill. No street gets more than twelve, but for the odd ones that stay where they woke.
  claim if plants < 9 * 12 {
    every street: Street {
      result[Int(street)] <= if street == source { 12 + 3 } else { 12 }
    }
  }

  // A hoard that can fill the hill is shared evenly.
  claim if plants >= 9 * 12 {
    every street: Street { result[Int(street)] >= plants / 9 }
  }

  var shares: [Size; street_count] = [0; street_count], left = plants
  fill = max(room, plants / street_count)
  for distance in 0..street_count {
    invariant shares.sum() + left == plants
    invariant left + fill * Street.all.count(street => street.distance(source) < distance) == plants
    invariant every street: Street {
      shares[Int(street)] == if street.distance(source) < distance { fill } else { 0 }
    }

    ring = Street.all.filter(street => street.distance(source) == distance)
    spec nearer = Street.all.count(street => street.distance(source) < distance)
    prove nearer + ring.size == Street.all.count(street => street.distance(source) < distance + 1)
    prove nearer + ring.size <= 9
    prove if ring.is_empty() {
      every street: Street { street.distance(source) < distance }
    } by {
      cases source
    }

    if ring.is_empty() { break }
    prove if plants >= 9 * 12 { left >= fill * ring.size }

    share = min(left / ring.size, fill)
    spec before = shares
    for at, street in ring {
      invariant every other: Street {
        shares[Int(other)] == if ring[..at].has(other) { share } else { before[Int(other)] }
      }

      invariant shares.sum() == before.sum() + share * at

      shares[Int(street)] = share
    }

    left -= share * ring.size
    if share < fill { break }
  }

  shares[Int(source)] += left
  shares
}

// The plants that each street gains from all that woke on the hill.
pub fn seedlings(wakings: [Waking]) -> [Tally; street_count] {
  claim result.sum(arrival => arrival.flowers) == wakings.sum(waking => waking.plants.flowers)
  claim result.sum(arrival => arrival.creeper) == wakings.sum(waking => waking.plants.creeper)

  var arrivals = [Tally {}; street_count]
  for done, source in Street.all {
    invariant arrivals.sum(arrival => arrival.flowers)
      == wakings.sum(waking => if Int(waking.street) < done { waking.plants.flowers } else { 0 })
    invariant arrivals.sum(arrival => arrival.creeper)
      == wakings.sum(waking => if Int(waking.street) < done { waking.plants.creeper } else { 0 })

    woken = woken_in(wakings, source)
    flowers = spill(source, woken.flowers)
    creeper = spill(source, woken.creeper)
    spec before = arrivals
    for at, edit arrival in arrivals {
      invariant arrivals.sum(each => each.flowers)
        == before.sum(each => each.flowers) + flowers[..at].sum()
      invariant arrivals.sum(each => each.creeper)
        == before.sum(each => each.creeper) + creeper[..at].sum()

      arrival = arrival.plus(Tally { flowers: flowers[at], creeper: creeper[at] })
    }
  }

  arrivals
}

fn woken_in(wakings: [Waking], street: Street) -> Tally {
  claim result.flowers
    == wakings.sum(waking => if waking.street == street { waking.plants.flowers } else { 0 })
  claim result.creeper
    == wakings.sum(waking => if waking.street == street { waking.plants.creeper } else { 0 })

  here = wakings.filter(waking => waking.street == street)
  Tally.by(side => here.sum(waking => waking.plants.of(side)))
}
