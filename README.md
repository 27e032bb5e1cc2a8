# Seeds Under the Ash

This is a short game for one player at a terminal, about burying seed now for rain that may come
years later. You are the yellow wildflowers of Lantern Hill, an invented quarter of Montserrat's
buried capital. A creeper, played by the computer, wants the same nine streets, and whoever covers
more of them after twelve years wins. People lost their homes here, so each street that flowers
tells a short, fictional memory of its life.

## A first move

Build the game, and start it:

    stet build
    tmp/main --game 7 --creeper patient

It introduces itself, and on a terminal it waits for you to press Enter before each year's map.
Then it shows the hill and the forecast:

```text
== Year 1 of 12 ==  Streets: flowers 1, creeper 1
A Almond Rise, 0 ft       B Bell Lane, 0 ft         C Cistern Road, 0 ft
............              ............              ............
      '~~~~~~~~~~~~~~~~~~~~~~~~~v~~~~~~~~~~~~~~~~~~~~~~~~~'
D Drummers Yard, 0 ft     E Exchange Square, 0 ft   F Fiddlers Row, 0 ft
******...... yours 6-0    ............              ......###### creeper 6-0
      v~~~~~~~~~~~~~~~~~~~~~~~~~v~~~~~~~~~~~~~~~~~~~~~~~~~v
G Guava Alley, 0 ft       H Harbour Steps, 0 ft     I Indigo Wharf, 0 ft
............              ............              ............

Forecast
  Ash   40% light (1 ft), 30% steady (2 ft), 30% heavy (3 ft)
  Wind  70% to the upper town, 20% to the middle town, 10% to the lower town
  Rain  80% dry, 20% showers (2 ft)
  Water 20% down A-E-G, 10% down B-E-H, 70% down C-E-I
You have 10 seeds, and can reach A, D, E and G.
Bloom, wind, bury? (such as '4 3 3', 'try 4 3 3', 'odds' or 'help')
```

Your plants are `*` and the creeper's are `#`, and the side with more plants in a street covers it.
Each street shows how deep its ash is. The lines between the rows are the ghauts, which are the
gullies that rain runs down.

Type `4 3 3`, to bloom four seeds, give three to the wind and bury three. The game tells you how the
year went, and after another Enter it shows the next:

```text
You:     bloom 1 in A, 2 in E, 1 in G; wind 3; bury 3 in E
Creeper: bloom 1 in C, 2 in I; wind 2; bury 5 in E

A fine ash sifts down: 1 ft, and a foot more in the upper town, where the wind
is blowing. The rains do not come.

* Almond Rise flowers.
    Children cracked sea almonds on this wall. One stone was best, and it had
    a waiting list.

* Exchange Square flowers.
    On Saturdays Ma Lettie sold limes by the heap, and always dropped in one
    more.

* Guava Alley flowers.
    When Miss Ina stirred guava cheese, children found reasons to pass her
    door twice.

== Year 2 of 12 ==  Streets: flowers 4, creeper 3
A Almond Rise, 2 ft       B Bell Lane, 2 ft         C Cistern Road, 2 ft
****.......# yours 4-1    **........## tied 2-2     **.......### creeper 3-2
      '~~~~~~~~~~~~~~~~~~~~~~~~~v~~~~~~~~~~~~~~~~~~~~~~~~~'
D Drummers Yard, 1 ft     E Exchange Square, 1 ft   F Fiddlers Row, 1 ft
*****....... yours 5-0    *****....... yours 5-0    .......##### creeper 5-0
      v~~~~~~~~~~~~~~~~~~~~~~~~~v~~~~~~~~~~~~~~~~~~~~~~~~~v
G Guava Alley, 1 ft       H Harbour Steps, 1 ft     I Indigo Wharf, 1 ft
**.......... yours 2-0    ............              .......##### creeper 5-0

Buried seed. To wake it, rain must cut this deep, plus this year's ash
  E  1 ft: 3* 5# (yr 1)
Forecast
  Ash   60% steady (2 ft), 40% heavy (3 ft)
  Wind  50% to the upper town, 10% to the middle town, 40% to the lower town
  Rain  20% dry, 70% showers (2 ft), 10% storm (6 ft)
  Water 20% down A-E-G, 10% down B-E-H, 70% down C-E-I
You have 13 seeds, and can reach A, B, C, D, E, F, G and H.
Bloom, wind, bury? (such as '5 4 4', 'try 5 4 4', 'odds' or 'help')
```

You now cover four streets, and three of your seeds lie under a foot of ash in Exchange Square.

Both options can be left out. A game's number fixes its ghauts and its weather, however you play.
The creeper is `grasping`, `restless` or `patient`, and grasping is usually the hardest to beat.

## How to play

Each year you read the forecast, and divide all of your seed three ways:

| Way | Where it goes | Plants for each seed |
|-|-|-|
| bloom | in or beside a street where you grow | 3, just before the ash falls |
| wind | across whichever row the wind picks | 2, on top of the new ash |
| bury | in or beside a street where you grow | 1, and 2 more for each year slept, if rain ever cuts down to it |

Ash raises the streets toward their balconies and roofs. The great rains come in the last three
years, and a hoard of buried seed that wakes too large for its street spills across the hill. Type
`rules` for the whole order of a year, `help` for the commands, and `quit` to leave.

### Giving an order

You begin with 10 seeds, so any of these is a first move:

    4 3 3                                       bloom 4, wind 3, bury 3, in likely streets
    4 3 3 e                                     the same, but bury in street E
    bloom 2 a, bloom 3 d, wind 1, bury rest e   choose every street

The first two are short orders. The street in a short order is only for burying, so `10 0 0 a` is
refused. A line that's refused tells you why, and costs you nothing. Blooms with no street named
skip any street that a hurricane is certain to run through, though you can name that street.

From year 2, `again` blooms and buries just what last year's "You:" line says, street by street, and
gives the rest of your seed to the wind. It's refused if you now have too few seeds for that, or
can't reach one of those streets.

### Looking before you sow

None of these takes any time:

    e                                           list the layers of ash in street E
    layers                                      list those of every street
    map                                         show the map and the forecast again
    odds                                        give each buried hoard's chance of waking this year
    try 4 3 3                                   show where an order puts your seed, and your chances
    try 4 3 3 against bloom 3 e, wind rest      the same, with your own guess at the creeper's order
    try again                                   weigh `again`, with or without a guess

`try` gives each side's chance of covering each street and of ending the year ahead, and then the
`odds` with both moves' seed buried. The chances cover every weather that the forecast allows, but
the creeper's move is only a guess. Unless you give one, `try` supposes that it splits its own seed
as the prompt would suggest, with no street named.

Type `go` to play the last order that `try` accepted this year. The creeper then makes its own move.
If a `try` is refused, `go` keeps the order that it had, and the refusal shows you that order.

## What's proved

`stet prove` checks these for every game. The numbers are those of the rules in NOTES.md. Most are
about a *plan*, which says how many seeds a side blooms and buries in each street, and how many it
gives to the wind. Getting from your line to a plan, and from a year to the words on the screen, are
among the jobs that are only tested, which the next section lists.

**The hill** (1, 2, 6, 13)
- A year adds one layer to each street, holding just the seed that was buried there, and cuts that
  year's rain from the top. Every layer that's left keeps its place, its year and its seed.
- Rain wakes just the hoards that it cuts down to, each once and in its own street, as one plant a
  seed and two more for each year slept.
- Sharing out the woken plants loses none. A spill fills the nearest streets first, and evenly, with
  up to twelve each, or a ninth if it can fill the hill. A few odd ones stay where they woke.
- Thinning a crowded street never changes who has more plants at street level, though it can narrow
  a lead so far that a balcony or a roof decides the street.
- The year that's reported is the year that was played. Its report names just the balconies that
  the ash buried, with the side that held them.
- The game is over after twelve years. The winner has more plants in more streets, counting
  balconies as two and roofs as four.

**The weather and the creeper** (3, 4)
- Ash, wind, rain and the ghaut are each drawn from the forecast's ten tickets, by a roll of their
  own. A percentage is a share of those tickets, and nothing comes that had no chance.
- The creeper's plan always passes the same check as yours, and depends only on its temperament, the
  town, the year and the forecast.

**Orders** (5, 11, 12)
- Once the game has stopped waiting for Enter, your plan is played just when it's legal, and takes
  one year. It has to use all of your seed, and bloom or bury only in or beside a street where you
  have a plant, a balcony or a roof. Any other line leaves the game alone, even its dice.
- No seed is lost or added when an order is turned into a plan.
- Where the forecast makes a hurricane certain, the creeper blooms nothing, and an order or a guess
  blooms just the seeds that it names that street for.
- `again` plays the year as if you'd typed last year's blooms and burials in full, with the rest on
  the wind. In year 1, or if that order isn't legal now, it changes nothing.

**`odds`, `try` and `go`** (8, 9, 10)
- A chance counts just the weathers in which the thing happens. Each is taken once, at the product
  of its four percentages, and the two plans are played in it by the game's own rules.
- `odds` and `try` give nothing away. Two games with the same town, year, forecast and prompt get
  the same answers, whatever their dice and their creepers. For `try again` they also need the same
  sowing last year, and for a refused `try` the same order held by `go`.
- `go` sows the plan that `try` last showed you, and forgets it as soon as a year is played. A
  refused `try` shows that plan, and no refused line changes it.

## What's only tested

`stet test --scripts` checks these on examples and on generated games. That the game never crashes
is only tested too, and the proofs suppose that it doesn't.

**The hill**
- Blooms, wind, smothering, floods, thinning and climbing go as they do on a plain model of the
  hill, in src/model.tests, which has its own numbers and calls none of the rules.
- So do the ghauts' courses, the feet that each weather stands for, and the steps between streets.
  All that wakes for one side in one street spills together, and is planted where it spills.
- The sides fare the same if they trade moves in a mirror.

**The weather and the creeper**
- The rolls are fair, and are never used again. Over a thousand games, bets that go by the year,
  last year's rain or the ash's odds don't beat the forecast.
- A game's number gives the same weather however it's played.
- A mix of the three ways does better against the creeper than any one.

**Orders**
- Your line is read as you meant it, and becomes the plan that it describes.
- Seed with no street named goes somewhere sensible, by this year's forecast.
- A short order that names a street and buries nothing is refused.

**`odds`, `try` and `go`**
- `try` accepts any legal order or `again`, and shows that order's own plan.
- `odds` and `try` work from the right town, forecast and plans, list the right hoards and round as
  they should. The chances match those of drawing all 10,000 sets of tickets on the plain hill.
- Only a refused `try`, and no other refusal, shows the order that `go` holds.

**The screen**
- The map, the forecast, the story, the chances and the refusals are put into the right words. That
  includes the sentences on buried balconies, and both numbers of an `again` that's short of seed.
- Every street that flowers tells its next memory (7).
- A hoard wakes just when the rain cuts the depth on the screen, plus that year's ash.
- The game waits for Enter just until it has shown the year's map. After twelve years it announces
  the winner, and exits.
- The first move above prints what this page shows.
