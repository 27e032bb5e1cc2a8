# Notes

## Rules that must always hold
1. My buried seed stays exactly where I left it, in its own year's layer, until the rain reaches it.
2. Rain wears layers away from the top only, and wakes all the seed that it uncovers and no other.
3. The creeper plays by my rules, and knows no more than I do: neither the weather to come nor my move.
4. The forecast is honest. The weather comes with just the odds that I was shown.
5. Nobody sows more or less seed than they have, and a line that's refused costs me nothing.
6. The game lasts twelve years, and whoever then covers most streets wins.
7. Every street that flowers tells me a memory.
8. Every chance that `odds` or `try` shows is the true one for the moves shown, by the forecast and all of the year's rules.
9. `odds` and `try` change nothing in the game, and give nothing away. Their answers depend on neither the weather to come nor the creeper's real move or temperament.
10. `go` sows exactly the order that I was last shown, and never one from an earlier year.
11. `again` blooms and buries just what I did last year, street by street.
12. A year played by `again` goes exactly as if I'd typed that order in full.
13. Blooms with no street named never go where a hurricane is certain, for either side.
14. `go` sows just what a refusal said it would.
15. The story tells of just the balconies that were buried that year.

## Other rules
The game's own `rules` page (src/guide.stet) gives the order of a year and its numbers. Beyond that:
- A year is one season, so a game is twelve turns, and some ash falls in every one.
- A street flowers when the flowers come to cover it, and not when a first stray plant appears.
- If both sides cover as many streets at the end, it's a draw.
- The flowers start in Drummers Yard and the creeper in Fiddlers Row, with six plants each.
- Both sides can see all buried seed, and it counts for nothing at the end.
- Nobody covers a street where the sides are level, and nobody climbs from it.
- Balconies and roofs stay with their holder when rain cuts the street down out of their reach.
- Buried balconies are told even if their holder climbs to the roofs. Each side gets one sentence at most, mine first, after the wakings and before the climbs, with the streets from A to I. Balconies that nobody held aren't told.
- A woken hoard doesn't spill just because its street is full. What stays is thinned, even beside an empty street.
- A hoard with more than enough plants to fill the hill is shared evenly among all nine streets.
- Plants that survive ash, floods or crowding are rounded down.
- Seed can't be saved for next year. A side with no plant left still gets seed, which can ride the wind.
- Seed with no street named is placed as the creeper would place it: blooms where streets are cheapest to win, and a hoard where water is likeliest. If no street is within reach, it rides the wind.
- A hurricane is certain in a street when the forecast is 100% hurricane, and every ghaut that has a chance runs through it. Skipping it doesn't change how the other streets are judged. I may still name it, `again` still repeats it, and a hoard may still be placed there.
- The prompt suggests a third of the seed, rounded down, for the wind, as much to bury, and the rest to bloom. From year 10 it buries nothing, and blooms that third. With no street in reach, it suggests only `wind all`.
- A short order that names a street and buries nothing, by 0 or by a `rest` that comes to 0, is refused. Any other fault in that order is told first. A long order may bury 0 in a street.
- Unless I give a guess, `try` supposes that the creeper plays the prompt's split of its own seed, with no street named.
- A guess is refused as an order is, but in words about the creeper. Any fault in my order is told first, an empty burial included, even if the guess is missing or can't be read.
- A `try` that's refused, even just for its guess, leaves `go` with the order that it had, and shows that order. That goes for a `try` that can't be read too, and for no other refusal.
- If last year's sowing can't be repeated, `again` and `try again` are refused, at no cost. Too few seeds is told first, with how many it would take and how many I have. A street out of reach is told as for any order.
- In year 1, `again` and `try again` say "There's no last year to repeat."
- `again` is a whole order, and only mine. It takes no street or number, and can't be a guess at the creeper's order.
- Chances are rounded to the nearest percent, and a half goes to the even one. Only the impossible is 0% and only the certain is 100%: the rest are "<1%" and ">99%".
- A street has three memories. It tells the next each time that it flowers, and then starts over.
- A memory is of ordinary life, and never of the disaster. Nobody in one is real.
- A game's number gives the same weather however it's played.
- On a terminal, the game waits for Enter before each year's map, and refuses any order, `again`, `odds`, `try` or `go` until it has shown that map. Other commands work meanwhile.
- On a terminal, the plants are coloured unless NO_COLOR is set.
- The end of the input leaves the game, as `quit` does. Nothing is saved.
