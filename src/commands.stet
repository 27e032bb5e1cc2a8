// Reads what the player types, and turns an order for the season into a plan.
import ./ash { Year }
import ./plan { Plan }
import ./refusal { Refusal }
import ./sides { Side }
import ./sowing { add_blooms, add_hoard }
import ./streets { Street }
import ./town { Town }
import ./weather { Forecast, era_of }

pub type Way = bloom | wind | bury
pub type Amount = seeds(u16) | rest

// One part of an order, such as "bury 3 in E".
pub data Share {
  way: Way,
  amount: Amount,
  street: Street? = none,
  needs_seed: Bool = false,  // as a short order's burial does, if it names a street
}

pub type Order = shares(List<Share>) | again

pub type Command =
  | sow(Order)
  | weigh(order: Order, guess: List<Text>?)
  | go
  | odds
  | look(Street)
  | layers
  | map
  | rules
  | help
  | quit

// A street goes by its letter or the first word of its name.
fn parse_street(word: Str) -> Street? {
  Street.all.first_where(street => word == street.letter.lower_ascii() or word == street.name)
}

fn parse_way(word: Str) -> Way? { Way.from_name(word) }

fn is_amount(word: Str) -> Bool {
  word is "rest" | "all" or word.bytes.all(byte => byte.is_digit())
}

fn parse_amount(word: Str, side: Side) -> Amount {
  if not is_amount(word) { fail Refusal.bad_amount }
  if word is "rest" | "all" { return :rest }

  number = word.to_int() else fail Refusal.too_many(side)
  :seeds(u16.of(number) else fail Refusal.too_many(side))
}

// Reads "4 3 3", or "4 3 3 e" to say where the seed is buried.
fn parse_short_order(words: [Text], side: Side) -> List<Share> {
  street: Street? = match words {
    [_, _, _] => none
    [_, _, _, name] if not is_amount(name) => parse_street(name) else fail Refusal.unknown_street
    else => fail Refusal.three_amounts
  }

  [
    Share { way: :bloom, amount: parse_amount(words[0], side) },
    Share { way: :wind, amount: parse_amount(words[1], side) },
    Share {
      way: :bury,
      amount: parse_amount(words[2], side),
      street,
      needs_seed: street is not none,
    },
  ]
}

// Reads "bloom 2 a bloom 2 d wind 3 bury rest e".
fn parse_long_order(words: [Text], side: Side) -> List<Share> {
  var shares = List<Share>(), at = 0
  while at < words.size {
    way = parse_way(words[at]) else fail Refusal.unknown_word
    amount = parse_amount(words.get(at + 1) else fail Refusal.bad_amount, side)
    at += 2

    var street: Street? = none
    if words.get(at) is some(word) and parse_way(word) is none {
      if way is :wind { fail Refusal.aimed_wind }
      street = parse_street(word) else fail Refusal.unknown_street
      at += 1
    }

    shares.push(Share { way, amount, street })
  }

  shares
}

// `side` is whose seed they divide, for a refusal to name.
fn parse_shares(words: [Text], side: Side) -> List<Share> {
  first = words.first() else fail Refusal.unknown_word
  if is_amount(first) { parse_short_order(words, side) } else { parse_long_order(words, side) }
}

// Reads the player's own order, which unlike a guess may be "again".
fn parse_order(words: [Text]) -> Order {
  if words is ["again"] { :again } else { :shares(parse_shares(words, :flowers)) }
}

// Reads what follows "try". Any guess is left as words, since a fault in it is only told once the
// order has proved legal.
fn parse_trial(words: [Text]) -> Command {
  at = words.find_where(word => word == "against") else return :weigh(parse_order(words), none)
  :weigh(parse_order(words[..at]), copy words[at + 1..])
}

// Drops the commas, and the words that only make a line read well, as in "bury 3 in Bell Lane".
fn words_of(line: Str) -> List<Text> {
  var text = line.lower_ascii().replace(",", " ")
  for street in Street.all { text = text.replace(street.title.lower_ascii(), street.name) }
  text.words().filter(word => word is not "in" | "at" | "and" | "the").map(word => copy word)
}

pub fn parse(line: Str) -> Command {
  words = words_of(line)
  match words {
    ["go"] => :go
    ["odds"] => :odds
    ["layers"] => :layers
    [] | ["map"] | ["look"] | ["forecast"] => :map
    ["rules"] => :rules
    ["help"] | ["?"] => :help
    ["quit"] | ["q"] | ["exit"] => :quit
    ["look" | "layers", name] => :look(parse_street(name) else fail Refusal.unknown_street)
    [name] if parse_street(name) is some(street) => :look(street)
    ["try", ..] => parse_trial(words[1..])
    else => :sow(parse_order(words))
  }
}

// True if the line is a "try", even one that can't be read.
pub fn is_trial(line: Str) -> Bool { words_of(line) is ["try", ..] }

// The order that the prompt suggests. In the last years, buried seed has no time left to grow.
pub fn suggested_order(seed: Size, year: Year) -> Text {
  third = seed / 3
  buried = if era_of(year) is :late { 0 } else { third }
  "{seed - third - buried} {third} {buried}"
}

// Reads the player's guess at the creeper's order. With none, it's the one that the prompt would
// suggest for the creeper's seed.
pub fn parse_guess(guess: List<Text>?, seed: Size, year: Year) -> List<Share> {
  parse_shares(guess else words_of(suggested_order(seed, year)), :creeper)
}

fn Amount.or_rest(self, rest: Size) -> Size {
  match self {
    :seeds(count) => count
    :rest => rest
  }
}

spec fn blooms_named(shares: [Share], street: Street, rest: Int) -> Int {
  shares.sum(share => match share.amount {
    _ if share.way != :bloom or share.street != street => 0
    :seeds(count) => Int(count)
    :rest => rest
  })
}

// Seed with no street named is placed by the same rules of thumb as the creeper's.
// The plan may still be against the rules, which is for the game to say.
pub fn make_plan(shares: [Share], town: Town, side: Side, forecast: Forecast) -> Plan {
  // No seed is lost or made up on the way.
  claim if succeeds {
    result.seeds_sown()
      == if shares.any(share => share.amount is :rest) {
        town.seed(side)
      } else {
        shares.sum(share => share.amount.or_rest(0))
      }
  }

  // Where a hurricane is certain, there bloom just the seeds that the order named that street for.
  spec rest = town.seed(side) - shares.sum(share => share.amount.or_rest(0))
  claim if succeeds {
    every street: Street {
      if forecast.dooms(town.layout, street) {
        result.bloom[Int(street)] == blooms_named(shares, street, rest)
      }
    }
  }

  rests = shares.count(share => share.amount is :rest)
  if rests > 1 { fail Refusal.two_rests }

  spare = town.seed(side) - shares.sum(share => share.amount.or_rest(0))
  if rests == 1 and spare < 0 { fail Refusal.overspent(side) }

  // A wrong total is told before this.
  adds_up = rests == 1 or spare == 0
  if adds_up and shares.any(share => share.needs_seed and share.amount.or_rest(spare) == 0) {
    fail Refusal.buries_nothing
  }

  var plan = Plan {}, loose_blooms = 0
  for at, share in shares {
    invariant plan.seeds_sown() + loose_blooms
      == shares[..at].sum(each => each.amount.or_rest(0))
        + max(spare, 0) * shares[..at].count(each => each.amount is :rest)

    seeds = share.amount.or_rest(max(spare, 0))
    match (share.way, share.street) {
      (:wind, _) => plan.wind += seeds
      (:bloom, some(street)) => plan.bloom[Int(street)] += seeds
      (:bloom, none) => loose_blooms += seeds
      (:bury, some(street)) => plan.bury[Int(street)] += seeds
      (:bury, none) => add_hoard(edit plan, seeds, town, side, forecast)
    }
  }

  add_blooms(edit plan, loose_blooms, town, side, forecast)
  plan
}

// The plan for "again": the same blooms and burials, with the rest of the seed on the wind.
// Its streets may now be out of reach, which is for the game to say.
pub fn repeat_plan(last_sown: Plan?, seed: Size) -> Plan {
  last = last_sown else fail Refusal.no_last_year
  needed = last.bloom.sum() + last.bury.sum()
  wind = Size.of(seed - needed) else fail Refusal.too_few_to_repeat(needed, seed)
  Plan { ..last, wind }
}
