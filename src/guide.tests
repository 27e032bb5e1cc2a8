import ./game { Game }
import ./helpers { answer }
import ./session { Session }

test "the help explains 'again' and 'try again'" {
  var session = Session(Game(7))
  expect answer(edit session, "help").contains(each("\n  again  ", "\n  try again  "))
}

test "'help' and '?' list every command" {
  var session = Session(Game(7))
  expect answer(edit session, each("help", "?")) == """
    To play the year, use all of your seed:
      4 3 3        bloom 4, give 3 to the wind and bury 3, in likely streets
      4 3 3 e      the same, but bury in street E
      bloom 2 a, bloom 3 d, wind 1, bury rest e
                   choose every street. Any one number can be 'rest'
      again        bloom and bury just what you did last year, street by street,
                   and give the rest to the wind
      go           play the last order that 'try' showed you this year
    These take no time:
      odds         each buried hoard's chance of waking this year
      try 4 3 3    where an order would put your seed, and your chances with it,
                   if the creeper split its own seed as the prompt suggests
      try 4 3 3 against bloom 3 e, wind rest
                   the same, with your own guess at the creeper's order
      try again    weigh 'again' like any order, with or without a guess
      e            every layer of street E (or 'look e')
      layers       every layer of every street
      map          the map and the forecast (or just Enter)
      rules, help, quit
    """
}

test "'rules' gives the order of a year, and its numbers" {
  var session = Session(Game(7))
  expect answer(edit session, "rules") == """
    You and the creeper choose at the same time, from the same forecast. Then:
    1. Blooms open, 3 plants to a seed. You can bloom or bury in a street where
       you have any plant, or one step up, down or across from it.
    2. Ash falls on every street, a foot deeper in the row that the wind blows
       toward. Each foot smothers 15% of the plants in the street. The year's
       buried seed is sealed under it, in a layer of its own.
    3. Windborne seed lands on the new ash, 2 plants to a seed, spread across that
       row.
    4. Rain runs down one of three ghauts, the gullies on the map, and wears
       layers away from the top. There showers cut 2 ft, a storm 6 ft and a
       hurricane 24 ft. A storm sweeps away 50% of the plants in its path, and a
       hurricane 100%. Every other street loses 1 ft to a storm, and 2 ft to a
       hurricane.
    5. When a layer is cut right through, its seed wakes. Each gives 1 plant, and
       2 more for each year that it slept. A side's first 12 stay in their street,
       however full it is. The rest spill evenly into the nearest streets, and any
       odd ones stay.
    6. A street holds 12 plants, and both sides are thinned in proportion to fit.
       The side with more covers it, and takes its balconies (worth 2 plants) or
       roofs (worth 4) if the ash has brought them within reach. Weather spares
       those, until ash that reaches the roofs buries the balconies. Balconies
       last if that year's rain cuts the ash back below the roofs.
    Each year you get 9 seeds, and one more for each street that you cover. Ash is
    heaviest in years 1 to 4. Hurricanes are rare until year 10, and then come
    about one year in two. A ghaut's odds change slowly, so today's hint at those
    to come.
    """
}
