// The ash on one street: a stack of layers, with a year's seed under each.
// Only `seal` and `wear` can change it, so their claims say all that can happen to buried seed.
import ./sides { Tally }

pub const last_year = 12

pub type Year = Int where 1 <= it <= last_year
pub type Thickness = Size where it >= 1

// The seed lies at the bottom of its layer, so it sleeps until the whole layer is gone.
pub data Layer { year: Year, feet: Thickness, seed: Tally }

// The oldest layer comes first.
pub type Ash { pub readonly layers: List<Layer> = [] }

pub fn Ash.new() -> Ash { Ash {} }

// How far the street has risen, in feet.
pub fn Ash.depth(self) -> Size { @layers.sum(layer => layer.feet) }

// How many feet of ash lie over the seed of the layer at this index.
pub fn Ash.feet_over(self, index: Size) -> Size {
  require index < @layers.size

  @layers[index..].sum(layer => layer.feet)
}

pub fn Ash.seal(edit self, layer: Layer) {
  claim @layers == old @layers + [layer]

  @layers.push(layer)
}

// True if `after` is the bottom of `before`, where only its top layer may have worn thinner.
pub spec fn is_worn_from(after: [Layer], before: [Layer]) -> Bool {
  after.size <= before.size and every i in 0..after.size {
    after[i].year == before[i].year
      and after[i].seed == before[i].seed
      and after[i].feet <= before[i].feet
      and (i == after.size - 1 or after[i].feet == before[i].feet)
  }
}

pub spec fn feet_of(layers: [Layer]) -> Int { layers.sum(layer => layer.feet) }

// Cuts down from the top, and returns the layers that were cut right through, oldest first.
pub fn Ash.wear(edit self, feet: Size) -> List<Layer> {
  // Each layer is either still in its place or returned, with all of its seed.
  claim is_worn_from(@layers, old @layers)
  claim result == (old @layers)[@layers.size..]

  // The cut is as deep as the rain, unless it reaches the paving.
  claim feet_of(@layers) == max(feet_of(old @layers) - feet, 0)

  // Nothing wakes from below the cut, and nothing above it sleeps on.
  claim feet_of(result) <= feet
  claim @layers.is_empty() or feet_of((old @layers)[@layers.size - 1..]) > feet

  var kept = @layers.size, left = feet
  while kept > 0 and @layers[kept - 1].feet <= left {
    kept -= 1
    left -= @layers[kept].feet
  }

  opened = @layers.split_off(kept)
  if kept > 0 { @layers[kept - 1].feet -= left }
  opened
}
