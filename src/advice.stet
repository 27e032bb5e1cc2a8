// Puts a refusal into words. No other module has any of them.
import ./plan { Plan }
import ./prose { paragraph }
import ./refusal { Refusal }
import ./sides { Side }
import ./story

table who_has(side: Side) -> Str {
  :flowers => "you have"
  :creeper => "the creeper has"
}

fn explain(refusal: Refusal) -> Text {
  match refusal {
    :unknown_word => "I didn't follow that."
    :unknown_street => "Name a street by its letter, from A to I."
    :bad_amount => "Say how many seeds, as a whole number or as 'rest'."
    :too_many(side) => "That's far more seed than {who_has(side)}."
    :three_amounts => "Give three numbers: how many bloom, ride the wind and are buried."
    :aimed_wind => "The wind goes where it likes, so it takes no street."
    :two_rests => "Only one share can be the rest."
    :overspent(side) => "That uses more seed than {who_has(side)}, so there's no rest."
    :buries_nothing => """
      That names a street to bury in, but buries nothing. To choose where seed blooms, type an
      order such as 'bloom rest e'.
      """
    :no_last_year => "There's no last year to repeat."
    :too_few_to_repeat(needed, held) =>
      "Last year's blooms and burials take {needed} seeds, but you have only {held}."
    :wrong_total(side, sown, held) =>
      "That adds up to {sown}, but {who_has(side)} {held} seeds to divide."
    :out_of_reach(:flowers, street) =>
      "{street.title} is too far from your flowers. Try a nearer street, or the wind."
    :out_of_reach(:creeper, street) => "{street.title} is too far from the creeper."
    :too_soon => "Nothing is sown yet. Look at this year's map and forecast first."
    :no_trial => "Try an order first."
  }
}

// All that a refused line is told. For a "try", `held` is any plan that "go" would still sow, which
// the player may have moved on from.
pub fn refused(refusal: Refusal, held: Plan?) -> Text {
  reason = paragraph(explain(refusal))
  plan = held else return reason
  reason + "'go' would still sow this:\n" + story.your_move(plan)
}
