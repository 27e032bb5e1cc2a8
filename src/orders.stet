// What the player asks to sow, and how that becomes a plan.
import ./ash { Year }
import ./plan { Plan }
import ./refusal { Refusal }
import ./sides { Side }
import ./sowing { add_blooms, add_hoard }
import ./streets { Street }
import ./town { Town }
import ./weather { Forecast, era_of }

pub type Way = bloom | wind | bury
pub type Amount = seeds(u16) | rest

// One part of an order, such as "bury 3 in E".
pub data Share { way: Way, amount: Amount, street: Street? = none }

// How an order or a guess divides a side's seed. A short one is three numbers, such as "4 3 3".
pub data Split { shares: List<Share>, is_short: Bool }

// In the short form, the street is only for burying.
pub fn Split.short(bloom: Amount, wind: Amount, bury: Amount, street: Street? = none) -> Split {
  shares: List<Share> = [
    Share { way: :bloom, amount: bloom },
    Share { way: :wind, amount: wind },
    Share { way: :bury, amount: bury, street },
  ]

  Split { shares, is_short: true }
}

pub type Order = split(Split) | again

// The short order that the prompt suggests, and that "try" supposes of the creeper.
pub data Suggestion { bloom: u16, wind: u16, bury: u16 }

// In the last years, buried seed has no time left to grow.
pub fn Suggestion.new(seed: Size, year: Year) -> Suggestion {
  third = seed / 3
  buried = if era_of(year) is :late { 0 } else { third }
  Suggestion { bloom: u16(seed - third - buried), wind: u16(third), bury: u16(buried) }
}

pub fn Suggestion.line(self) -> Text { "{@bloom} {@wind} {@bury}" }

pub fn Suggestion.split(self) -> Split { Split.short(:seeds(@bloom), :seeds(@wind), :seeds(@bury)) }

fn Amount.or_rest(self, rest: Size) -> Size {
  match self {
    :seeds(count) => count
    :rest => rest
  }
}

// True for a short order such as "10 0 0 a", whose player most likely meant to bloom in A.
fn Split.wastes_its_street(self, rest: Size) -> Bool {
  @is_short and @shares.any(share => share.street is not none and share.amount.or_rest(rest) == 0)
}

spec fn blooms_named(shares: [Share], street: Street, rest: Int) -> Int {
  shares.sum(share => match share.amount {
    _ if share.way != :bloom or share.street != street => 0
    :seeds(count) => Int(count)
    :rest => rest
  })
}

// Seed with no street named is placed by the same rules of thumb as the creeper's.
// The plan may still be against the rules, which is for the game to say.
pub fn make_plan(split: Split, town: Town, side: Side, forecast: Forecast) -> Plan {
  // No seed is lost or made up on the way.
  claim if succeeds {
    result.seeds_sown()
      == if split.shares.any(share => share.amount is :rest) {
        town.seed(side)
      } else {
        split.shares.sum(share => share.amount.or_rest(0))
      }
  }

  // Where a hurricane is certain, there bloom just the seeds that the order named that street for.
  spec rest = town.seed(side) - split.shares.sum(share => share.amount.or_rest(0))
  claim if succeeds {
    every street: Street {
      if forecast.dooms(town.layout, street) {
        result.bloom[Int(street)] == blooms_named(split.shares, street, rest)
      }
    }
  }

  shares = split.shares
  rests = shares.count(share => share.amount is :rest)
  if rests > 1 { fail Refusal.two_rests }

  spare = town.seed(side) - shares.sum(share => share.amount.or_rest(0))
  if rests == 1 and spare < 0 { fail Refusal.overspent(side) }

  // A wrong total is told before this.
  adds_up = rests == 1 or spare == 0
  if adds_up and split.wastes_its_street(spare) { fail Refusal.buries_nothing }

  var plan = Plan {}, loose_blooms = 0
  for at, share in shares {
    invariant plan.seeds_sown() + loose_blooms
      == shares[..at].sum(each => each.amount.or_rest(0))
        + max(spare, 0) * shares[..at].count(each => each.amount is :rest)

    seeds = share.amount.or_rest(max(spare, 0))
    match (share.way, share.street) {
      (:wind, _) => plan.wind += seeds
      (:bloom, some(street)) => plan.bloom[Int(street)] += seeds
      (:bloom, none) => loose_blooms += seeds
      (:bury, some(street)) => plan.bury[Int(street)] += seeds
      (:bury, none) => add_hoard(edit plan, seeds, town, side, forecast)
    }
  }

  add_blooms(edit plan, loose_blooms, town, side, forecast)
  plan
}

// The plan for "again": the same blooms and burials, with the rest of the seed on the wind.
// Its streets may now be out of reach, which is for the game to say.
pub fn repeat_plan(last_sown: Plan?, seed: Size) -> Plan {
  last = last_sown else fail Refusal.no_last_year
  needed = last.bloom.sum() + last.bury.sum()
  wind = Size.of(seed - needed) else fail Refusal.too_few_to_repeat(needed, seed)
  Plan { ..last, wind }
}
