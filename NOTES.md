# Notes

## Rules that must always hold
1. My buried seed stays exactly where I left it, in its own year's layer, until the rain reaches it.
2. Rain wears layers away from the top only, and wakes all the seed that it uncovers and no other.
3. The creeper plays by my rules, and knows no more than I do: neither the weather to come nor my move.
4. The forecast is honest. The weather comes with just the odds that I was shown.
5. Nobody sows more or less seed than they have, and a line that's refused costs me nothing.
6. The game lasts twelve years, and whoever then covers most streets wins.
7. Every street that flowers tells me a memory.
8. Every chance that `odds` or `try` shows is the true one for the moves shown, by the forecast and all of the year's rules.
9. `odds` and `try` change nothing in the game, and give nothing away. Their answers depend on neither the weather to come nor the creeper's real move or temperament.
10. `go` sows exactly the order that I was last shown, whether by a `try` or by its refusal, and never one from an earlier year.
11. `again` blooms and buries just what I did last year, street by street, and the year goes exactly as if I'd typed that order in full.
12. Blooms with no street named never go where a hurricane is certain, for either side.
13. The story tells of just the balconies that were buried that year.

## Other rules
README.md says how to play, and the game's own `rules` page (src/guide.stet) gives the order of a year and its numbers. These are the rest.

### The hill
- A year is one season, so a game is twelve turns, and some ash falls in every one.
- The flowers start in Drummers Yard and the creeper in Fiddlers Row, with six plants each.
- If both sides cover as many streets at the end, it's a draw.
- Both sides can see all buried seed, and it counts for nothing at the end.
- Nobody covers a street where the sides are level, and nobody climbs from it.
- Balconies and roofs stay with their holder when rain cuts the street down out of their reach.
- A woken hoard doesn't spill just because its street is full. What stays is thinned, even beside an empty street. A hoard with more than enough plants to fill the hill is shared evenly among all nine streets.
- Plants that survive ash, floods or crowding are rounded down.

### Orders
- Seed can't be saved for next year. A side with no plant left still gets seed, which can ride the wind.
- Seed with no street named is placed as the creeper would place it: blooms where streets are cheapest to win, and a hoard where water is likeliest, even in a hurricane. If no street is within reach, it rides the wind.
- A hurricane is certain in a street when the forecast is 100% hurricane, and every ghaut that has a chance runs through it.
- The prompt suggests a third of the seed, rounded down, for the wind, as much to bury, and the rest to bloom. From year 10 it buries nothing, and blooms that third. With no street in reach, it suggests only `wind all`.
- A short order that names a street has to bury something, so a `rest` that comes to 0 is refused as 0 is. Any other fault in that order is told first. A long order may bury 0 in a street.
- `again` is a whole order, and only mine: it takes no street or number, and can't be a guess. Its refusal, played or tried, says that there's no last year, or else how many seeds it would take and how many I have, or else which street is out of reach.

### Weighing a year
- A guess is refused as an order is, but in words about the creeper. Any fault in my own order is told first, even if the guess is missing or can't be read.
- The order that `go` holds is shown by every refused `try`, even one that can't be read or whose only fault is its guess, and by no other refusal.
- Chances are rounded to the nearest percent, and a half goes to the even one. Only the impossible is 0% and only the certain is 100%: the rest are "<1%" and ">99%".

### The story and the screen
- A street flowers when the flowers come to cover it, and not when a first stray plant appears. It has three memories, tells the next each time, and then starts over.
- A memory is of ordinary life, and never of the disaster. Nobody in one is real.
- Buried balconies are told even if their holder climbs to the roofs. Each side gets one sentence at most, mine first, after the wakings and before the climbs, with the streets from A to I. Balconies that nobody held aren't told.
- On a terminal, the game refuses any order, `again`, `odds`, `try` or `go` while it waits for Enter before a year's map. Other commands work meanwhile.
- On a terminal, the plants are coloured unless NO_COLOR is set.
- The end of the input leaves the game, as `quit` does. Nothing is saved.
