import ./commands { parse }
import ./helpers { some_forecast }

fn plan_for(line: Str) -> Plan {
  :sow(:split(split)) = parse(line) else panic("the line is an order")
  make_plan(split, Town(:hourglass), :flowers, some_forecast())
}

expect plan_for("4 3 3 g") == plan_for("Bloom 4, wind 3 and bury 3 in Guava Alley")

test "the suggestion is the same order, whether it's printed or supposed" {
  (seed, year, line) = each(
    (9, 1, "3 3 3"),
    (10, 1, "4 3 3"),
    (17, 9, "7 5 5"),
    (17, 10, "12 5 0"),
    (18, 12, "12 6 0"),
  )
  expect Suggestion(seed, year).line() == line
  expect parse(line) == :sow(:split(Suggestion(seed, year).split()))
}

test "named streets get just what was ordered" {
  expect plan_for("bloom 1 a bloom 2 d wind 3 bury rest g bloom 1 a")
    == Plan { bloom: [2, 0, 0, 2, 0, 0, 0, 0, 0], wind: 3, bury: [0, 0, 0, 0, 0, 0, 3, 0, 0] }
  expect plan_for("wind all") == Plan { wind: 10 }
}

test "seed with no street is placed for the player" {
  plan = plan_for("rest 2 3")
  expect plan.bloom.sum() == 5 and plan.wind == 2 and plan.bury[Int(Street.exchange)] == 3
}

test "each fault that stops a plan is named" {
  expect plan_for("rest rest 1") fails :two_rests
  expect plan_for("11 0 rest") fails :overspent(:flowers)
  expect plan_for(each("10 0 0 a", "7 3 rest d", "0 all 00 in Bell Lane")) fails :buries_nothing
}

test "an order's seed is neither lost nor moved to another use" (
  bloom: u8,
  wind: u8,
  bury: u8,
  street: Street,
) {
  line = "{bloom} {wind} {bury} {street.letter}"
  if bury == 0 and Int(bloom) + wind == 10 {
    expect plan_for(line) fails :buries_nothing
    return
  }

  plan = plan_for(line)
  expect plan.bloom.sum() == bloom and plan.wind == wind
  expect plan.bury.sum() == bury and plan.bury[Int(street)] == bury
}

data Part { way: Way, seeds: u8, street: Street }

test "a long order puts each share just where it says" (first: Part, others: List<Part>) {
  var line = "", wanted = Plan {}
  for part in [first] + others {
    line += "{part.way} {part.seeds} "
    if part.way is not :wind { line += "in {part.street.title}, " }
    match part.way {
      :bloom => wanted.bloom[Int(part.street)] += part.seeds
      :wind => wanted.wind += part.seeds
      :bury => wanted.bury[Int(part.street)] += part.seeds
    }
  }

  expect plan_for(line) == wanted
}
