# Notes

## Open question
Should a woken hoard spill out of a street that's already full? Today a side's first twelve plants
stay where they woke, however full the street is, and so do any that can't be shared evenly. Crowding
then thins them away, even beside an empty street. The other way is to spill all that the street has
no room for, which would make small hoards stronger, and the game would need balancing again.

## Rules that must always hold
1. My buried seed stays exactly where I left it, in its own year's layer, until the rain reaches it.
2. Rain wears layers away from the top only, and wakes all the seed that it uncovers and no other.
3. The creeper plays by my rules, and knows no more than I do: neither the weather to come nor my move.
4. The forecast is honest. The weather comes with just the odds that I was shown.
5. Nobody sows more or less seed than they have, and a line that's refused costs me nothing.
6. The game lasts twelve years, and whoever then covers most streets wins.
7. Every street that flowers tells me a memory.

## Other rules
The game's own `rules` page (src/guide.stet) gives the order of a year and its numbers. Beyond that:
- A year is one season, so a game is twelve turns, and some ash falls in every one.
- A street flowers when the flowers come to cover it, and not when a first stray plant appears.
- If both sides cover as many streets at the end, it's a draw.
- The flowers start in Drummers Yard and the creeper in Fiddlers Row, with six plants each.
- Both sides can see all buried seed, and it counts for nothing at the end.
- Nobody covers a street where the sides are level, and nobody climbs from it.
- Balconies and roofs stay with their holder when rain cuts the street down out of their reach.
- A hoard with more than enough plants to fill the hill is shared evenly among all nine streets.
- Plants that survive ash, floods or crowding are rounded down.
- Seed can't be saved for next year. A side with no plant left still gets seed, which can ride the wind.
- Seed with no street named is placed as the creeper would place it: blooms where streets are cheapest to win, and a hoard where water is likeliest. If no street is within reach, it rides the wind.
- A street has three memories. It tells the next each time that it flowers, and then starts over.
- A memory is of ordinary life, and never of the disaster. Nobody in one is real.
- A game's number gives the same weather however it's played.
- On a terminal, the game waits for Enter before each year's map, and refuses any order until it has shown that map. Other commands work meanwhile.
- On a terminal, the plants are coloured unless NO_COLOR is set.
- The end of the input leaves the game, as `quit` does. Nothing is saved.
