// Lays out whole screens from the pieces in `board`, `story` and `guide`. It changes nothing.
// `is_waiting` is true while the game waits for Enter, before it shows the year's map.
import ./ash { last_year }
import ./board
import ./game { Game, Report }
import ./guide
import ./orders { Suggestion }
import ./prose { listed, paragraph }
import ./story
import ./streets { Street }

pub const farewell = "You leave the hill to the weather.\n"

pub fn prompt(game: Game, is_waiting: Bool) -> Text {
  if is_waiting { return "Press Enter for year {game.year()}.\n" }

  seed = game.town.seed(:flowers)
  reach = Street.all.filter(street => game.town.reaches(:flowers, street))
  if reach.is_empty() {
    return "You have {seed} seeds, and no street to sow. Type 'wind all'.\n"
  }

  order = Suggestion(seed, game.year()).line()
  "You have {seed} seeds, and can reach {listed(reach.map(street => copy street.letter))}.\n"
    + "Bloom, wind, bury? (such as '{order}', 'try {order}', 'odds' or 'help')\n"
}

fn titled_map(game: Game, title: Str) -> Text {
  score = game.town.score()
  "== {title} ==  Streets: flowers {score.flowers}, creeper {score.creeper}\n{board.map(game.town)}\n"
}

pub fn overview(game: Game) -> Text {
  titled_map(game, "Year {game.year()} of {last_year}")
    + board.hoards(game.town)
    + board.forecast_lines(game.forecast, game.town.layout)
    + prompt(game, is_waiting: false)
}

pub fn what_comes_next(game: Game, is_waiting: Bool) -> Text {
  if game.is_over() { return titled_map(game, "The end") + story.ending(game) }
  if is_waiting { prompt(game, is_waiting) } else { overview(game) }
}

pub fn details(game: Game, street: Street) -> Text {
  board.street_details(game.town, street, game.year(), game.forecast)
}

pub fn layers(game: Game) -> Text {
  Street.all.map(street => "{details(game, street)}\n").join("")
}

pub fn opening(game: Game, first_memory: Str) -> Text {
  temperament = game.temperament
  "{guide.introduction()}\n"
    + paragraph("This creeper is {temperament.name}. {temperament.habit}")
    + "{first_memory}\n"
}

// `game` is as the year left it, and `before` is the streets that the flowers covered as it began.
pub fn year_played(game: Game, report: Report, before: [Street], memories: Str) -> Text {
  "\n{story.year_told(report, game.town.layout)}{story.losses(before, game.town)}"
    + "{memories}{story.whole_hill(before, game.town)}\n"
}
