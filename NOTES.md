# Notes

## Open questions
- **How long is a season?** The spec has quick seasons, yearly layers and twelve years. Here a year has one sowing season, so a game is twelve turns, and some ash falls in every one.
- **When does a street "flower"?** Here it's when the flowers come to cover it, and not when a first stray plant appears.
- **What if both cover as many streets?** Here it's a draw.

## Rules that must always hold
1. My buried seed stays exactly where I left it, in its own year's layer, until the rain reaches it.
2. Rain wears layers away from the top only, and wakes all the seed that it uncovers and no other.
3. The creeper plays by my rules, and knows no more than I do: neither the weather to come nor my move.
4. The forecast is honest. The weather comes with just the odds that I was shown.
5. Nobody sows more or less seed than they have, and a line that's refused costs me nothing.
6. The game lasts twelve years, and whoever then covers most streets wins.
7. Every street that flowers tells me a memory.
