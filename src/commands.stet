// Reads what the player types.
import ./orders { Amount, Order, Share, Split, Way }
import ./refusal { Refusal }
import ./sides { Side }
import ./streets { Street }

// `try` is a keyword in Stet, so the code calls that command a trial, here and everywhere else.
pub type Command =
  | sow(Order)
  | trial(order: Order, guess: List<Text>?)
  | go
  | odds
  | look(Street)
  | layers
  | map
  | rules
  | help
  | quit
  | unreadable(Refusal)
  | unreadable_trial(Refusal)

// True for any "try", even one that can't be read.
pub fn Command.is_trial(self) -> Bool { self is :trial(_, _) | :unreadable_trial(_) }

// True if the command plays or weighs the year, which has to wait until its map has been shown.
pub fn Command.needs_the_map(self) -> Bool { self is :sow(_) | :trial(_, _) | :go | :odds }

// A street goes by its letter or the first word of its name.
fn parse_street(word: Str) -> Street? {
  Street.all.first_where(street => word == street.letter.lower_ascii() or word == street.name)
}

fn parse_way(word: Str) -> Way? { Way.from_name(word) }

fn is_amount(word: Str) -> Bool {
  word is "rest" | "all" or word.bytes.all(byte => byte.is_digit())
}

fn parse_amount(word: Str, side: Side) -> Amount {
  if not is_amount(word) { fail Refusal.bad_amount }
  if word is "rest" | "all" { return :rest }

  number = word.to_int() else fail Refusal.too_many(side)
  :seeds(u16.of(number) else fail Refusal.too_many(side))
}

// Reads "4 3 3", or "4 3 3 e" to say where the seed is buried.
fn parse_short_order(words: [Text], side: Side) -> Split {
  street: Street? = match words {
    [_, _, _] => none
    [_, _, _, name] if not is_amount(name) => parse_street(name) else fail Refusal.unknown_street
    else => fail Refusal.three_amounts
  }

  bloom = parse_amount(words[0], side)
  wind = parse_amount(words[1], side)
  bury = parse_amount(words[2], side)
  Split.short(bloom, wind, bury, street)
}

// Reads "bloom 2 a bloom 2 d wind 3 bury rest e".
fn parse_long_order(words: [Text], side: Side) -> Split {
  var shares = List<Share>(), at = 0
  while at < words.size {
    way = parse_way(words[at]) else fail Refusal.unknown_word
    amount = parse_amount(words.get(at + 1) else fail Refusal.bad_amount, side)
    at += 2

    var street: Street? = none
    if words.get(at) is some(word) and parse_way(word) is none {
      if way is :wind { fail Refusal.aimed_wind }
      street = parse_street(word) else fail Refusal.unknown_street
      at += 1
    }

    shares.push(Share { way, amount, street })
  }

  Split { shares, is_short: false }
}

// `side` is whose seed it divides, for a refusal to name.
fn parse_split(words: [Text], side: Side) -> Split {
  first = words.first() else fail Refusal.unknown_word
  if is_amount(first) { parse_short_order(words, side) } else { parse_long_order(words, side) }
}

// Reads the player's own order, which unlike a guess may be "again".
fn parse_order(words: [Text]) -> Order {
  if words is ["again"] { :again } else { :split(parse_split(words, :flowers)) }
}

// Reads the player's guess at the creeper's order.
pub fn parse_guess(words: [Text]) -> Split { parse_split(words, :creeper) }

// Reads what follows "try". Any guess is left as words, since a fault in it is only told once the
// order has proved legal.
fn parse_trial(words: [Text]) -> Command {
  at = words.find_where(word => word == "against") else return :trial(parse_order(words), none)
  :trial(parse_order(words[..at]), copy words[at + 1..])
}

// Reads any line but a "try".
fn parse_command(words: [Text]) -> Command {
  match words {
    ["go"] => :go
    ["odds"] => :odds
    ["layers"] => :layers
    [] | ["map"] | ["look"] | ["forecast"] => :map
    ["rules"] => :rules
    ["help"] | ["?"] => :help
    ["quit"] | ["q"] | ["exit"] => :quit
    ["look" | "layers", name] => :look(parse_street(name) else fail Refusal.unknown_street)
    [name] if parse_street(name) is some(street) => :look(street)
    else => :sow(parse_order(words))
  }
}

// Drops the commas, and the words that only make a line read well, as in "bury 3 in Bell Lane".
fn words_of(line: Str) -> List<Text> {
  var text = line.lower_ascii().replace(",", " ")
  for street in Street.all { text = text.replace(street.title.lower_ascii(), street.name) }
  text.words().filter(word => word is not "in" | "at" | "and" | "the").map(word => copy word)
}

pub fn parse(line: Str) -> Command {
  claim result.is_trial() == (words_of(line) is ["try", ..])

  words = words_of(line)
  if words is ["try", ..] {
    parse_trial(words[1..]) catch refusal { :unreadable_trial(refusal) }
  } else {
    parse_command(words) catch refusal { :unreadable(refusal) }
  }
}
