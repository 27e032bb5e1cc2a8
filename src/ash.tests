fn layer(year: Year, feet: Thickness, flowers: Size) -> Layer {
  Layer { year, feet, seed: Tally { flowers } }
}

fn three_years() -> Ash {
  Ash { layers: [layer(1, 2, 5), layer(2, 3, 0), layer(3, 1, 7)] }
}

expect three_years().depth() == 6
expect [0, 1, 2].map(index => three_years().feet_over(index)) == [6, 4, 1]

test "seed sleeps under the last foot of its layer" {
  var ash = three_years()
  expect ash.wear(5) == [layer(2, 3, 0), layer(3, 1, 7)]
  expect ash.layers == [layer(1, 1, 5)]
  expect ash.wear(1) == [layer(1, 1, 5)]
  expect ash.wear(9).is_empty()
}

type Feet = Int where 1 <= it <= 6
type Step = fall(Year, Feet, u8) | rain(Feet)

// The model is a pile of single feet of ash, where the lowest foot of each fall holds its seed.
test "layers act like a pile that's dug a foot at a time" (steps: List<Step>) {
  var ash = Ash(), pile = List<(Int, Int)?>()
  for step in steps {
    match step {
      :fall(year, feet, seed) => {
        ash.seal(layer(year, feet, seed))
        pile.push((year, Int(seed)))
        pile.grow_by(feet - 1, none)
      }
      :rain(feet) => {
        dug = pile.split_off(max(pile.size - feet, 0)).filter_map(foot => foot)
        expect ash.wear(feet).map(opened => (Int(opened.year), Int(opened.seed.flowers))) == dug
      }
    }

    expect ash.depth() == pile.size
  }
}
