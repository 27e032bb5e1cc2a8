// A sitting at the game: each line that the player types gets some whole lines in reply.
// Every function here runs in a game. Those that only claims call are in session_proofs.stet.
part session_proofs

import ./advice
import ./commands { Command }
import ./game { Game }
import ./guide
import ./orders { Order, Suggestion }
import ./outlook
import ./plan { Plan, Plans }
import ./refusal { Refusal }
import ./screen
import ./sides { Side }
import ./story
import ./streets { Street }

pub type Session {
  pub readonly game: Game,
  pauses: Bool,  // wait for Enter before each new map, so that memories don't scroll away unread
  is_waiting: Bool,  // for that Enter, so this year's map and forecast haven't been shown yet
  trial_plan: Plan? = none,  // the last that "try" showed this year, for "go" to sow
  flowerings: List<Street> = [],  // a street for each memory that has been told
  has_quit: Bool = false,
}
  // So "go" is never refused once it's been offered.
  claim if @trial_plan is some(plan) { not @is_waiting and @game.town.allows(:flowers, plan) }

pub fn Session.new(take game: Game, pauses: Bool = false) -> Session {
  Session { game, pauses, is_waiting: pauses }
}

pub fn Session.is_over(self) -> Bool { @has_quit or @game.is_over() }

pub fn Session.prompt(self) -> Text { screen.prompt(@game, @is_waiting) }

// Tells a memory of each street that the flowers cover now, and didn't before.
fn Session.remember(edit self, covered_before: [Street]) -> Text {
  claim identical(@game, old @game)

  var text = ""
  for street in @game.town.streets_of(:flowers) {
    if covered_before.has(street) { continue }

    text += story.flowering(street, @flowerings.count(earlier => earlier == street))
    @flowerings.push(street)
  }

  text
}

pub fn Session.opening(edit self) -> Text {
  first_memory = @remember([])
  screen.opening(@game, first_memory) + screen.what_comes_next(@game, @is_waiting)
}

fn Session.play(edit self, plan: Plan) -> Text {
  before = @game.town.streets_of(:flowers)
  report = @game.play(plan)
  @trial_plan = none
  @is_waiting = @pauses
  memories = @remember(before)
  screen.year_played(@game, report, before, memories) + screen.what_comes_next(@game, @is_waiting)
}

fn Session.plan_for(self, order: Order) -> Plan {
  // Whether it's played or tried, "again" changes only the wind, and uses all of this year's seed.
  claim if succeeds and order is :again {
    @game.last_sown is some(last)
      and result.bloom == last.bloom
      and result.bury == last.bury
      and result.seeds_sown() == @game.town.seed(:flowers)
  }

  match order {
    :split(split) => orders.make_plan(split, @game.town, :flowers, @game.forecast)
    :again => orders.repeat_plan(@game.last_sown, @game.town.seed(:flowers))
  }
}

fn Session.legal_plan(self, side: Side, plan: Plan) -> Plan {
  if @game.town.refusal(side, plan) is some(refusal) { fail refusal }
  plan
}

fn Session.guessed_plan(self, guess: List<Text>?) -> Plan {
  split = match guess {
    some(words) => commands.parse_guess(words)
    none => Suggestion(@game.town.seed(:creeper), @game.year()).split()
  }

  @legal_plan(:creeper, orders.make_plan(split, @game.town, :creeper, @game.forecast))
}

// The answer to "try", whose order "go" then holds.
fn Session.trial(edit self, order: Order, guess: List<Text>?) -> Text {
  proved require not @is_waiting

  flowers = @legal_plan(:flowers, @plan_for(order))
  creeper = @guessed_plan(guess)
  @trial_plan = flowers
  outlook.trial(@game.town, @game.year(), @game.forecast, Plans { flowers, creeper })
}

fn Session.obey(edit self, command: Command) -> Text {
  if @is_waiting and command.needs_the_map() { fail Refusal.too_soon }

  match command {
    :sow(order) => @play(@plan_for(order))
    :trial(order, guess) => @trial(order, guess) + @prompt()
    :go => @play(@trial_plan else fail Refusal.no_trial)
    :odds => outlook.odds(@game.town, @game.year(), @game.forecast) + @prompt()
    :look(street) => screen.details(@game, street) + @prompt()
    :layers => screen.layers(@game) + @prompt()
    :map => {
      @is_waiting = false
      screen.overview(@game)
    }
    :rules => guide.rules() + @prompt()
    :help => guide.help + @prompt()
    :quit => {
      @has_quit = true
      screen.farewell
    }
    :unreadable(refusal) | :unreadable_trial(refusal) => fail refusal
  }
}

pub fn Session.reply(edit self, line: Str) -> Text {
  require not @is_over()

  // Once the map has been shown, a legal order takes one year. Any other line costs nothing, not
  // even a roll of the dice.
  claim if not old @is_waiting
      and (old self).plan_in(line) is some(plan)
      and (old @game).town.allows(:flowers, plan) {
    @game.years_played == old @game.years_played + 1
      and played(old @game, plan) is some(after)
      and identical(@game, after)
  } else {
    identical(@game, old @game) and @flowerings == old @flowerings
  }

  // What "go" would play is the order that was last shown, and it's forgotten with the year.
  claim if not old @is_waiting and (old self).trial_in(line) is some(plans) {
    @trial_plan == plans.flowers
      and result == outlook.trial(@game.town, @game.year(), @game.forecast, plans) + @prompt()
  } else {
    @trial_plan == if @game.years_played == old @game.years_played { old @trial_plan } else { none }
  }

  // A "try" that's refused ends by showing that order.
  claim if commands.parse(line).is_trial()
      and (old self).trial_in(line) is none
      and old @trial_plan is some(plan) {
    @trial_plan == plan
      and result.ends_with("'go' would still sow this:\n" + story.your_move(plan) + @prompt())
  }

  command = commands.parse(line)
  @obey(command) catch refusal {
    held = if command.is_trial() { @trial_plan } else { none }
    advice.refused(refusal, held) + @prompt()
  }
}
