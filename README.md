# Seeds Under the Ash

A terminal game. You are the yellow wildflowers of Lantern Hill, an invented quarter of
Montserrat's buried capital, and a creeper played by the computer wants the same nine streets.
Whoever covers more of them after twelve years wins. Each street that flowers tells a short,
fictional memory of its life.

## Playing

    stet build
    tmp/main
    tmp/main --game 7 --creeper patient

A game's number fixes its ghauts (the gullies that rain runs down) and its weather. The creeper is
`grasping`, `restless` or `patient`. Grasping is usually the hardest to beat.

Each year you read the forecast, and divide your seed three ways:

| | Where | Plants for each seed |
|-|-|-|
| bloom | in or beside a street where you grow | 3, just before the ash falls |
| wind | across whichever row the wind picks | 2, on top of the new ash |
| bury | in or beside a street where you grow | 1, and 2 more for each year slept, if rain ever cuts down to it |

Ash raises the streets toward their balconies and roofs. The great rains come in the last three
years, and a hoard that's too large for its street spills across the hill. You begin with 10 seeds,
so any of the first three lines is a first move:

    4 3 3                                       bloom 4, wind 3, bury 3, in likely streets
    4 3 3 e                                     the same, but bury in street E
    bloom 2 a, bloom 3 d, wind 1, bury rest e   choose every street
    e                                           list the layers of street E
    layers, map, rules, help, quit

The street in a short order is only for burying, so `10 0 0 a` is refused. Blooms with no street
named skip any street that a hurricane is certain to run through, and so do the creeper's. You can
still name that street.

From year 2, `again` blooms and buries just what last year's "You:" line says, street by street, and
gives the rest of your seed to the wind. If you now have too few seeds for that, or can't reach one
of those streets, it's refused and costs you nothing.

You can weigh a year before you play it:

    odds                                        each buried hoard's chance of waking this year
    try 4 3 3                                   where any order would put your seed, and your chances
    try 4 3 3 against bloom 3 e, wind rest      the same, with your own guess at the creeper's order
    try again                                   weigh `again`, with or without a guess
    go                                          play the last order that `try` accepted this year

`try` gives each side's chance of covering each street and of ending the year ahead, and then the
`odds` with both moves' seed buried. The chances cover every weather that the forecast allows, but
the creeper's move is only a guess: unless you give one, it splits its seed as the prompt would
suggest. After `go` it makes its own move. If a `try` is refused, `go` keeps the order that it had,
and the refusal shows you that order.

## What's proved
The numbers are those of the rules in NOTES.md. A plan is how many seeds a side blooms and buries in
each street, and how many it gives to the wind.

The proofs share four gaps, which are only tested:
- reading your line, and turning an order into a plan
- putting the map, the forecast, the story, the chances and the refusals into words
- that the game waits for Enter just until it has shown the year's map
- that the game never crashes.

Apart from those, this is proved:

- **The year that's reported is the year that's played** (1, 2, 4), with your plan, the creeper's
  and the weather.
- **Buried seed stays put** (1, 2). A year adds one layer to each street, as deep as that year's ash
  and holding just the seed that was buried there, and cuts that year's rain from the top. Every
  layer that's left has its old place, year and seed. Which streets a ghaut runs through, and the
  feet that each kind of weather stands for, are only tested.
- **Rain wakes just the hoards that it cuts down to** (2), each once and in its own street, as one
  plant a seed and two more for each year slept.
- **Woken plants are shared out in full** (2). All that wake for one side in one street are shared
  together: nearest streets first, and evenly among those that are as near. They give a street up to
  twelve, or a ninth if they can fill the hill, and a few odd ones stay where they woke. Crowding
  may then thin them. Measuring the way from street to street, and planting the shares there, are
  only tested.
- **A year's report names just the balconies that were buried** (13), with the side that held them.
  They're the ones in streets where the ash ends the year at or above the roofs. Those are gone, and
  all others that were held are still held by one side or the other. The story's sentences about
  them are only tested.
- **The creeper plays by your rules** (3, 5). Its plan always passes the same check as yours, and
  depends only on its temperament, the town, the year and the forecast.
- **The weather is drawn from the year's forecast** (4), so nothing comes that had no chance. Ash,
  wind, rain and the ghaut are each drawn from ten tickets, by a roll of their own, and a percentage
  is a share of those tickets. That the rolls are fair, and never used again, is only tested.
- **Your plan is accepted just when it's legal** (5). It has to use nine seeds and one more for each
  street that you cover, and bloom or bury only in or beside a street where you have a plant, a
  balcony or a roof. No seed is lost or added when an order is turned into a plan.
- **Blooms with no street named never go where a hurricane is certain** (12). The creeper's plan
  blooms nothing there. An order or a guess blooms there just the seeds that it names that street
  for. How the other blooms are shared, and that your order is placed by this year's forecast, are
  only tested. So is which streets a ghaut runs through.
- **Only playing a legal plan changes the game** (5, 9). Any other line leaves even the dice alone,
  whether it's `odds`, `try`, a mistake, or an order that's typed while the game waits for Enter.
- **A chance counts just the weathers in which the thing happens** (8). Each weather is taken once,
  at the product of its four percentages, and the two plans are played in it by the game's own
  rules. That `odds` and `try` work from the right town, forecast and plans is only tested. So are
  the rounding, and which hoards are listed.
- **`odds` and `try` give nothing away** (9). Two games with the same town, year and forecast get
  the same answers, whatever their dice and their creepers. For `try again`, you also have to have
  sown the same in both last year. For a `try` that's refused, `go` has to hold the same order in
  both, since the refusal shows it.
- **`go` sows the plan that `try` last showed you** (10), just as if you'd typed it. No refused line
  changes that plan, and it's forgotten as soon as a year is played. That `try` accepts a legal
  order or `again`, and shows that order's own plan, is only tested.
- **`go` sows just what a refusal said it would** (10). If a `try` is refused while `go` holds a
  plan, that plan is shown just before the prompt, and `go` keeps it. That no other refusal shows it
  is only tested.
- **`again` blooms and buries just what you did last year** (11), street by street. An order that
  was only tried, or was refused, doesn't count.
- **`again` plays the year as if you'd typed that order in full** (11), with the rest of your seed
  on the wind. In year 1, or if that order isn't legal now, it changes nothing.
- **Twelve years, and most streets wins** (6). Each accepted plan takes one year, and the game is
  over after twelve. The winner has more plants in more streets, counting balconies as two and
  roofs as four. Announcing it, and leaving the program then, are only tested.
- **Crowding never changes who has more plants at street level.** But it can narrow a lead so far
  that a balcony or a roof decides the street.

## What's only tested
- Every street that flowers tells its next memory (7).
- A short order that names a street and buries nothing is refused.
- An `again` that's short of seed says how many it would take, and how many you have.
- Blooms, wind, smothering, floods, thinning and climbing. Whole games are compared with a plain
  model of the hill, in src/model.tests, which has its own numbers and calls none of the rules.
- The chances match those of drawing all 10,000 sets of tickets on that plain hill.
- The sides fare the same if they trade moves in a mirror.
- The weather comes as often as the forecast says, line by line and all four lines together. Over
  a thousand games, bets that go by the year, last year's rain or the ash's odds don't beat it.
- The screen shows the hill, the forecast and the story of the game that's being played.
- A hoard wakes just when the rain cuts the depth on the screen, plus that year's ash.
- A game's number gives the same weather however it's played.
- Seed with no street named goes somewhere sensible, and a mix of the three ways does better than
  any one.
