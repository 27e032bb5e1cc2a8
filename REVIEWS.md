# Reviews

## 2027-01-06: independent review

### Tried
- 3,000 games through the built program, half with random legal orders, comparing what the screen
  promised with what came. None crashed or refused a legal order.
- 12,000 more with four fixed strategies, counting the wins against each creeper.
- A real terminal, with commands, typos and orders at each kind of prompt.
- Odd orders, tabs, CR LF, a byte-order mark, closed input and a full disk.
- `stet test --for 5m`, the guards that `stet review --guards` lists, and what each claim permits.

### Bugs, both fixed
1. **A terminal let a year be played without its map or forecast.** In game 7, type `rules` at
   "Press Enter for year 1", as the opening invites. The game asked for an order and played it,
   though only the creeper had seen the forecast. An order typed at any pause was played too. The
   spec has both sides see the forecast.
2. **The screen understated the rain that a hoard needs.** In game 17, play `rest 2 4` twice. The
   screen said that rain "must cut" 1 ft in E, showers cut 2 ft there, and nothing woke. It left out
   that the year's ash falls first.

### Claims
- The spill's claims allowed any hoard of under 108 plants not to spill at all. They no longer do.
- The claim on a reply would allow a game that waited for Enter forever, or that could read no
  order. Tests rule out both.

### For the owner to decide
- **Which woken plants spill** (the open question in NOTES.md). In game 49, play `rest 2 4` twice.
  Both sides stand level in E, where 16 flowers and 13 of the creeper's plants wake. Four flowers
  spill, the creeper's odd one stays, and the creeper takes E. The rules page had said that all
  which the street can't hold would spill, and now it says what the game does.
- `q` or Ctrl-D ends a game at once, without asking, and nothing is saved.
- `10 0 0 a` is accepted, and the street is ignored, since nothing is buried. A player who meant to
  bloom in A has spent the year.
