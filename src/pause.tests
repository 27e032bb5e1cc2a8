// The wait for Enter before each year's map.
import ./board
import ./game { Game }
import ./guide
import ./helpers { sown_by }
import ./session { Session }

test "a player who reads the rules first is asked for Enter again, and not for an order" {
  var session = Session(Game(7), pauses: true)
  expect session.opening().ends_with("Press Enter for year 1.\n")
  expect session.reply("rules") == guide.rules() + "Press Enter for year 1.\n"
}

test "an order that's typed in place of Enter isn't played" {
  var session = Session(Game(7), pauses: true)
  _ = (session.opening(), session.reply(""))
  expect session.reply("rest 3 3").ends_with("Press Enter for year 2.\n")
  expect session.reply("rest 3 3").ends_with("Press Enter for year 2.\n")
  expect session.game.years_played == 1
}

test "a year can't be weighed until its map has been shown" {
  var session = Session(Game(7), pauses: true)
  expect session.reply(each("odds", "go", "try 4 3 3", "try 1 1 1"))
    == "Nothing is sown yet. Look at this year's map and forecast first.\nPress Enter for year 1.\n"
}

test "'again' has to wait for the year's map" {
  var session = Session(Game(7), pauses: true)
  line = each("again", "try again")
  for year in 1..=2 {
    expect session.reply(line)
      == "Nothing is sown yet. Look at this year's map and forecast first.\n"
        + "Press Enter for year {year}.\n"
    _ = (session.reply(""), sown_by(edit session, "rest 3 3"))
  }
}

test "during the wait, only an order that can't be read is told of its own fault" {
  var session = Session(Game(7), pauses: true)
  (line, refusal) = each(
    ("dance", "I didn't follow that."),
    ("try wind 65536", "That's far more seed than you have."),
    ("rest rest 1", "Nothing is sown yet. Look at this year's map and forecast first."),
    ("try 4 3 3 against dance", "Nothing is sown yet. Look at this year's map and forecast first."),
  )
  expect session.reply(line) == "{refusal}\nPress Enter for year 1.\n"
}

// A line of each kind that a player can type.
table Typed | line: Str {
  enter     | ""
  order     | "rest 2 3"
  illegal   | "1 1 1"
  overspent | "99 0 rest"
  nonsense  | "y"
  odds      | "odds"
  trial     | "try rest 1 4"
  bad_guess | "try rest 4 1 against 1 1 1"
  go        | "go"
  look      | "e"
  layers    | "layers"
  map       | "map"
  rules     | "rules"
  help      | "help"
}

test "whatever I type, I see a year's map and forecast before I'm asked to sow it, or can" (
  number: u32,
  pauses: Bool,
  lines: [Typed; 40],
) {
  var session = Session(Game(number), pauses)
  var screen = session.opening()  // all that's been printed since the last year was played
  for typed in lines {
    if session.is_over() { break }

    game = session.game
    has_seen = screen.contains("== Year {game.year()} of 12 ==")
      and screen.contains(board.map(game.town))
      and screen.contains(board.forecast_lines(game.forecast, game.town.layout))
    expect screen.ends_with("Press Enter for year {game.year()}.\n") == not has_seen

    has_tried = screen.contains("Type 'go' to sow it.")
    reply = session.reply(typed.line)
    has_played = session.game.years_played > game.years_played
    expect has_played == (has_seen and (typed is :order or (typed is :go and has_tried)))
    if typed is :enter { expect reply.starts_with("== Year {game.year()} of 12 ==") }
    screen = if has_played { reply } else { screen + reply }
  }
}
