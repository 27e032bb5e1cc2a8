expect spill(:drummers, 12) == [0, 0, 0, 12, 0, 0, 0, 0, 0]
expect spill(:drummers, 26) == [4, 0, 0, 14, 4, 0, 4, 0, 0]
expect spill(:drummers, 54) == [12, 2, 0, 12, 12, 2, 12, 2, 0]
expect spill(:exchange, 200) == [22, 22, 22, 22, 24, 22, 22, 22, 22]
expect spill(:almond, 301) == [37, 33, 33, 33, 33, 33, 33, 33, 33]

// No game can wake more than 18 seeds from each of its twelve years.
expect spill(:indigo, 2592) == [288; 9]

test "a spill neither makes nor loses plants" {
  plants = each(0..130)
  expect spill(each(Street.all), plants).sum() == plants
}
