fn fall(feet: Size) -> Layer { Layer { year: 1, feet, seed: Tally {} } }

fn plot_under(feet: Size, plants: Tally) -> Plot {
  var plot = Plot {}
  plot.take_ash(fall(feet))
  plot.grow(plants)
  plot
}

expect thinned(Tally { flowers: 13, creeper: 12 }) == Tally { flowers: 6, creeper: 5 }

expect plants_woken(Layer { year: 2, feet: 1, seed: Tally { flowers: 5, creeper: 1 } }, 11)
  == Tally { flowers: 95, creeper: 19 }

test "ash and floods take a share of the street's plants, and spare the perches" {
  var plot = Plot { plants: Tally { flowers: 10, creeper: 5 }, balconies: :creeper }
  plot.take_ash(fall(2))
  expect plot.plants == Tally { flowers: 7, creeper: 3 }
  _ = plot.take_rain(8, 50)
  expect plot.plants == Tally { flowers: 3, creeper: 1 }
  expect plot.holder() is none
  _ = plot.take_rain(24, 100)
  expect plot.cover() == Tally { creeper: 2 }
}

test "rising ash brings the balconies within reach, and then the roofs" {
  var plot = plot_under(5, Tally { flowers: 12 })
  expect plot.settle(:exchange).is_empty()
  plot.take_ash(fall(1))
  expect plot.settle(:exchange) == [:climbed(:exchange, :flowers, :balconies)]
  expect plot.settle(:exchange).is_empty() and plot.balconies == :flowers

  plot.take_ash(fall(7))
  plot.grow(Tally { flowers: 1 })
  expect plot.settle(:exchange)
    == [:balconies_buried(:exchange, :flowers), :climbed(:exchange, :flowers, :roofs)]
  expect plot.balconies is none and plot.cover() == Tally { flowers: 5 }
}

test "a perch changes hands only while it's within reach" {
  var plot = plot_under(6, Tally { flowers: 1 })
  _ = plot.settle(:exchange)
  _ = plot.take_rain(1, 0)
  plot.grow(Tally { creeper: 9 })
  expect plot.settle(:exchange).is_empty() and plot.balconies == :flowers

  plot.take_ash(fall(1))
  expect plot.settle(:exchange) == [:climbed(:exchange, :creeper, :balconies)]
  expect plot.balconies == :creeper
}

test "nobody climbs from a street that's tied" {
  var plot = plot_under(20, Tally { flowers: 3, creeper: 3 })
  expect plot.settle(:bell).is_empty() and plot.roofs is none
}
