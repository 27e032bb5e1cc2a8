# Reviews

## 2027-01-06: independent review

### Tried
- 3,000 games through the built program, half with random legal orders, comparing what the screen
  promised with what came. None crashed or refused a legal order.
- 12,000 more with four fixed strategies, counting the wins against each creeper.
- A real terminal, with commands, typos and orders at each kind of prompt.
- Odd orders, tabs, CR LF, a byte-order mark, closed input and a full disk.
- `stet test --for 5m`, the guards that `stet review --guards` lists, and what each claim permits.

### Bugs, both fixed
1. **A terminal let a year be played without its map or forecast.** In game 7, type `rules` at
   "Press Enter for year 1", as the opening invites. The game asked for an order and played it,
   though only the creeper had seen the forecast. An order typed at any pause was played too. The
   spec has both sides see the forecast.
2. **The screen understated the rain that a hoard needs.** In game 17, play `rest 2 4` twice. The
   screen said that rain "must cut" 1 ft in E, showers cut 2 ft there, and nothing woke. It left out
   that the year's ash falls first.

### Claims
- The spill's claims allowed any hoard of under 108 plants not to spill at all. They no longer do.
- The claim on a reply would allow a game that waited for Enter forever, or that could read no
  order. Tests rule out both.

### For the owner to decide
- **Which woken plants spill** (the open question in NOTES.md). In game 49, play `rest 2 4` twice.
  Both sides stand level in E, where 16 flowers and 13 of the creeper's plants wake. Four flowers
  spill, the creeper's odd one stays, and the creeper takes E. The rules page had said that all
  which the street can't hold would spill, and now it says what the game does.
- `q` or Ctrl-D ends a game at once, without asking, and nothing is saved.
- `10 0 0 a` is accepted, and the street is ignored, since nothing is buried. A player who meant to
  bloom in A has spent the year.

## 2027-01-06: second review, after `odds`, `try`, `go` and `again`

No bug found.

### Tried
- 1,500 whole games through the built program, beside a model in Python that reads only the screen.
  Every map, waking, flowering and winner agreed. So did each chance in 15,781 answers to `try` and
  4,527 to `odds`, and what 4,493 `again`s and 4,039 `go`s sowed, with refused lines among them.
- `again` in year 1, with too few seeds, with a street out of reach, and after `go` or a `try`.
- A real terminal: the new commands at a pause, `go` twice, lines typed ahead and Ctrl-D.
- Some forty odd lines, bad UTF-8, the edges of `--game`, and the game piped into itself. An order
  of a million shares and a number of 20 million digits each took under a second.

### Claims
README.md now says that these are only tested. Each was right in play.
- That `try` weighs the order that was typed, or `again`. The claim gets that order from the same
  unproved helper as the code does. It would also allow every `try` to be refused.
- That `odds` and `try` hand the right town, forecast and moves to the proved sum of chances.
- That the map is shown before an order is played. The claims know only whether the game is waiting.

### For the owner to decide
- **`again` is refused when last year can't be repeated** (the open question in NOTES.md). After a
  first `rest 0 0`, it was refused before the end in 163 of games 0 to 299, and after `4 3 3` in 9.
  In game 1, `bury all d` and then `again` gets "That uses more seed than you have, so there's no
  rest.", though the player typed no `rest`, and isn't told how many seeds are needed.
- **Crowding can hand a street to the side that was behind.** In game 28, play `rest 2 4` three
  times. In G, 12 flowers lead the creeper's 9 plants and its balconies, which are worth 2. They're
  thinned to 6 and 5, so the creeper covers G by 7 to 6. Playing that order every year, the flowers
  met this in 151 of games 0 to 299. README.md names it, and the `rules` page implies it.
- **`go` after a refused `try` sows the earlier order.** In game 7, type `try 4 3 3`, then
  `try 0 0 10 against 1 1 1`, then `go`. Only the guess was at fault, and `4 3 3` is sown for good.
  NOTES.md has this rule, but the refusal doesn't say what `go` still holds.
- **The "You:" line can't be typed back as an order.** Its semicolons are refused, and so is a second
  street, as in `bloom 1 in A, 2 in E`. That costs nothing, but a player may try it to adjust a plan.
- The first review's three points still hold, though NOTES.md has since settled the one on spills.
  `10 0 0 i` is accepted too, where I is out of reach.

## 2027-01-06: third review, where the second didn't look

One bug found. It's rare, but it can decide a game.

### Tried
- 3,000 whole games through the built program, checking the words that the second review left: every
  table and water chance of `layers`, each waking's sentence, the climbs, "The yellow fades", the
  order of the memories, the whole hill, and the seed left at the end. All were right.
- Where seed goes when no street is named, in 25,000 more games.
- A real terminal: colour settings, output through a pipe, non-blocking input, stop and continue,
  a hangup, arrow keys, Ctrl-D in mid-line, and a game to its end.
- Some twenty-five more odd orders, odd options, and a folder as the input.

### Bug, not fixed
1. **Blooms are placed for me in a street where the forecast says that they're certain to die.**
   - Input: in game 9116, play `rest 4 0` ten times. Year 10's forecast is "100% hurricane", and all
     three ghauts run through H.
   - Right answer: no bloom in H while another street is in reach. A hurricane sweeps away every
     plant in its path, so no number of blooms can help there. NOTES.md has blooms go "where streets
     are cheapest to win", the help says "likely streets", and README.md says "somewhere sensible".
   - What it did: `bloom 4 in D, 8 in H; wind 4`, though `try` gives that order 0% in both streets.
     `bloom 12 d, wind 4` gets 90% in D and is no worse anywhere. With two more `rest 4 0`, the first
     loses 5 streets to 3, and the second draws.
   - The prompt's own suggestion does it too. In game 4730, play `4 3 3`, `5 4 4`, `5 4 4`, `5 5 5`,
     `7 5 5`, `6 6 6`, `7 5 5` three times, `12 5 0` twice and `11 5 0`. The last blooms 1 in H, again
     under a certain hurricane, and loses 5 to 4. With that one seed in I, the flowers win 5 to 4.
   - Following the prompt, 202 of games 0 to 9,999 had such a forecast, and 30 of those wasted
     blooms. The creeper does the same, as in year 11 of game 347 after `2 0 rest` each year.

### For the owner to decide
- **The story never says that balconies were buried**, even when that costs the street. In game 17,
  play `rest 2 4` four times. The flowers' balconies in A vanish, and the creeper takes its roofs by
  2 plants to 1. The story tells only the climb and the fading. Following the prompt, a street was
  lost this way in 342 of 1,000 games.
- **Ash that reaches the roofs spares the balconies if rain cuts it back that year.** The `rules`
  page says just that it buries them. In game 6, play `4 3 3`, `5 4 4`, `5 4 4`, `6 4 4`, `6 5 5` and
  `6 5 5`. E rises to 14 ft, past its roofs at 13, and is cut to 8. The balconies last, and decide it.
- **A year's story can be taller than a 24-line terminal**, so its top scrolls away despite the
  pause. In 1,290 of the 3,000 games, some year's story ran to 24 lines or more.
- The earlier reviews' points still hold.
