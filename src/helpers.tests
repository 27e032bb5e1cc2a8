// What the tests of several modules share.
import random
import ./ash { Year }
import ./plan { Plans }
import ./session { Session, answer_to }
import ./sides { Side }
import ./streets { Street }
import ./town { Events, Town }
import ./weather { Forecast, Weather }

pub type YearsPlayed = Int where 0 <= it <= 11

// Every side has at least nine seeds, so two shares of this size always leave a rest.
pub type Few = Int where 0 <= it <= 4

// An order that's legal in any year.
pub data Move { wind: Few, bury: Few, street: Street }

pub fn Move.line(self, town: Town) -> Text {
  place = if @bury > 0 and town.reaches(:flowers, @street) { @street.letter } else { "" }
  "rest {@wind} {@bury} {place}"
}

// Always the same one, which board.tests spells out.
pub fn some_forecast() -> Forecast {
  var rng = random.new(3)
  Forecast.first(edit rng)
}

// The game is proved to give `Town.pass_year` only legal plans. A test's own plans are checked
// here.
pub fn pass_legal_year(edit town: Town, year: Year, plans: Plans, weather: Weather) -> Events {
  for side in Side.all { expect town.refusal(side, plans.of(side)) is none }
  town.pass_year(year, plans, weather)
}

// What's said to a line that takes no time. The prompt has to follow, with the year as it was.
pub fn answer(edit session: Session, line: Str) -> Text {
  map = answer_to("map", session)
  prompt = "\n{session.prompt()}"
  reply = session.reply(line)
  expect map.ends_with(prompt) and answer_to("map", session) == map
  reply.strip_suffix(prompt) else panic("the prompt follows")
}

// What's printed after "You:" and after "Creeper:".
pub data Moves { yours: Text, creepers: Text }

// The moves that a reply shows, whether they were played or only tried.
pub fn moves_in(reply: Str) -> Moves {
  (_, some(moves)) = reply.cut_text("\nYou:     ") else panic("my move is shown")
  (yours, some(rest)) = moves.cut_text("\nCreeper: ") else panic("the creeper's follows it")
  Moves { yours, creepers: rest.cut_text("\n\n").0.cut_text("\nChance").0 }
}

// The moves of the year that a line has to play.
pub fn sown_by(edit session: Session, line: Str) -> Moves {
  reply = session.reply(line)
  expect reply.starts_with("\nYou:     ")
  moves_in(reply)
}

// The answer to "try 4 3 3" as game 7 opens, whatever its creeper.
pub const game_7_trial = """
  Suppose this is sown. The creeper's move is only a guess.
  You:     bloom 1 in A, 2 in E, 1 in G; wind 3; bury 3 in E
  Creeper: bloom 1 in C, 2 in E, 1 in I; wind 3; bury 3 in E
  Chance of covering each street when the year ends
  A you 100%, creeper 0%    B you 0%, creeper 0%      C you 0%, creeper 100%
  D you 100%, creeper 0%    E you 0%, creeper 0%      F you 0%, creeper 100%
  G you 100%, creeper 0%    H you 0%, creeper 0%      I you 0%, creeper 100%
  More streets: you 0%, creeper 0%
  Chance of waking this year
    E year 1: 13% that 3* 3# wake as 3* 3#
  Nothing is sown yet. Type 'go' to sow it.
  """
