# Seeds Under the Ash

A terminal game. You are the yellow wildflowers of Lantern Hill, an invented quarter of
Montserrat's buried capital, and a creeper played by the computer wants the same nine streets.
Whoever covers more of them after twelve years wins. Each street that flowers tells a short,
fictional memory of its life.

## Playing

    stet build
    tmp/main
    tmp/main --game 7 --creeper patient

A game's number fixes its ghauts (the gullies that rain runs down) and its weather. The creeper is
`grasping`, `restless` or `patient`. Grasping is the hardest to beat, and patient the gentlest.

Each year you read the forecast, and divide your seed three ways:

| | Where | Plants for each seed |
|-|-|-|
| bloom | in or beside a street where you grow | 3, just before the ash falls |
| wind | across whichever row the wind picks | 2, on top of the new ash |
| bury | in or beside a street where you grow | 1, and 2 more for each year slept, if rain ever cuts down to it |

Ash raises the streets toward their balconies and roofs. The great rains come in the last three
years, and a hoard that's too large for its street spills across the hill. You begin with 10 seeds,
so any of the first three lines is a first move:

    4 3 3                                       bloom 4, wind 3, bury 3, in likely streets
    4 3 3 e                                     the same, but bury in street E
    bloom 2 a, bloom 3 d, wind 1, bury rest e   choose every street
    e                                           list the layers of street E
    layers, map, rules, help, quit

## What's proved
- A year adds one layer to each street, holding just the seed that was buried there that year, and
  cuts that year's rain from the top. Every layer that's left has its old place, year and seed.
  Which streets get the deeper ash and the deeper cut is only tested.
- Rain opens exactly the layers that it cuts right through. Turning their seed into plants, and
  spreading those, is only tested.
- Your plan is accepted just when it uses all of your seed and stays within your reach, and a
  refused plan changes nothing in the game. Working out your seed and your reach, and reading the
  line that you typed, are only tested.
- The creeper's move depends only on its temperament, the town, the year and the forecast.
- No weather comes that the forecast gave no chance.
- Crowding never changes who has more plants at street level.
- Each accepted plan takes one year, the game is over after twelve, and the winner is the side
  that has more plants in more streets.

## What's tested, or checked as it runs
- Both sides' plans are checked by the same rule every year. That the creeper's always passes is
  tested.
- Also tested: the sides fare the same if they trade moves in a mirror; the weather comes as often
  as the forecast says; each street that flowers tells a memory; the screens; and that a mix
  of the three ways does better than any one.
