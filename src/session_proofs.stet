// What the claims about a sitting name, and what's proved of two sittings side by side.
// Nothing here runs in a game. `plan_in` and `trial_in` repeat steps of `Session.obey` on purpose,
// so that a slip there can't change what's claimed of it too.
part of session

// The plan that a line asks for, if it's an order that can be read, or "go" for one that was tried.
pub fn Session.plan_in(self, line: Str) -> Plan? {
  command = commands.parse(line)
  if command is :go { return @trial_plan }

  :sow(order) = command else return none
  @plan_for(order) catch _ { none }
}

// The two moves that a line supposes, if it's a "try" whose order and guess are both legal.
fn Session.trial_in(self, line: Str) -> Plans? {
  :trial(order, guess) = commands.parse(line) else return none
  flowers = @legal_plan(:flowers, @plan_for(order)) catch _ { return none }
  creeper = @guessed_plan(guess) catch _ { return none }
  Plans { flowers, creeper }
}

// `Game.play` in a form that a claim can call.
fn played(take game: Game, plan: Plan) -> Game? {
  var after = game
  _ = after.play(plan) catch _ { return none }
  after
}

// `Session.reply` in a form that a claim can call, or a test that mustn't change its session.
pub fn answer_to(line: Str, take session: Session) -> Text {
  var after = session
  after.reply(line)
}

// Two games that look alike get the same answers, whatever their dice and their creepers.
pub proof fn weighing_gives_nothing_away(one: Session, other: Session, line: Str) {
  require not one.is_over() and not other.is_over() and one.is_waiting == other.is_waiting
  require one.game.town == other.game.town and one.game.forecast == other.game.forecast
  require one.game.years_played == other.game.years_played

  claim if commands.parse(line) returns command and command is :odds {
    answer_to(line, one) == answer_to(line, other)
  }

  // A "try" that's refused also shows the order that "go" holds, which the player has seen.
  spec reminds_alike = one.trial_in(line) is not none or one.trial_plan == other.trial_plan
  claim if commands.parse(line) returns command
      and command is :trial(:split(_), _) | :unreadable_trial(_)
      and reminds_alike {
    answer_to(line, one) == answer_to(line, other)
  }

  // "try again" also goes by last year's "You:" line, which the player has seen.
  claim if commands.parse(line) returns command
      and command is :trial(:again, _)
      and reminds_alike
      and one.game.last_sown == other.game.last_sown {
    answer_to(line, one) == answer_to(line, other)
  }
}

// If a legal order has last year's blooms and burials, "again" asks for just that order's plan.
// By `Session.reply`'s claim, it then plays the same year.
pub proof fn again_is_as_if_typed(session: Session, line: Str, typed: Plan) {
  require session.game.town.allows(:flowers, typed)
  require session.game.last_sown is some(last)
    and typed.bloom == last.bloom
    and typed.bury == last.bury

  claim if commands.parse(line) returns command and command is :sow(:again) {
    if session.plan_in(line) returns plan { plan == typed }
  }
}
