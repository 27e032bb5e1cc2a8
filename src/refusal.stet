// Every reason for refusing a line. All of their words are in `advice`.
import ./sides { Side }
import ./streets { Street }

// A case's `Side` says whose seed it speaks of: the flowers' in the player's own order, and the
// creeper's in a guess.
pub type Refusal =
  // The line can't be read.
  | unknown_word
  | unknown_street
  | bad_amount
  | too_many(Side)
  | three_amounts
  | aimed_wind
  // The order can't be made into a plan.
  | two_rests
  | overspent(Side)
  | buries_nothing
  | no_last_year
  | too_few_to_repeat(needed: Size, held: Size)
  // The plan is against the rules.
  | wrong_total(side: Side, sown: Size, held: Size)
  | out_of_reach(Side, Street)
  // It isn't the time for that command.
  | too_soon
  | no_trial
