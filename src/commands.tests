expect parse("  ") == :map
expect parse("QUIT") == :quit
expect parse("Again") == :sow(:again)
expect parse("e") == :look(:exchange)
expect parse("look at Bell Lane") == :look(:bell)

test "each mistake is named" {
  expect parse("dance") == :unreadable(:unknown_word)
  expect parse(each("try", "try map", "try against 4 3 3", "try try 4 3 3"))
    == :unreadable_trial(:unknown_word)
  expect parse(each("look z", "1 2 3 z", "bury 3 z")) == :unreadable(:unknown_street)
  expect parse(each("bloom", "bloom -1", "bloom 1.5", "1 x 3")) == :unreadable(:bad_amount)
  expect parse(each("wind 65536", "wind 99999999999999999999")) == :unreadable(:too_many(:flowers))
  expect parse(each("10", "5 5", "1 2 3 4")) == :unreadable(:three_amounts)
  expect parse("wind 3 a") == :unreadable(:aimed_wind)
}

test "any line is either read or refused" (line: Text) {
  _ = parse(line)
  expect parse("try {line}").is_trial()
}
