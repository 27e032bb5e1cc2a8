// Sittings in which a hurricane is certain, and the answers that the game's owner asked for.
import ./game { Game }
import ./helpers { moves_in }
import ./session { Session }

// Year 10 is sure to bring a hurricane, and every ghaut runs through B and H.
fn eve_of_hurricane(ninth_order: Str = "rest 4 0") -> Session {
  var session = Session(Game(9116))
  for _ in 1..=8 { _ = session.reply("rest 4 0") }
  expect session.reply(ninth_order)
    .contains("100% hurricane (24 ft)\n  Water 10% down B-D-H, 30% down B-E-H, 60% down B-F-H\n")
  session
}

test "blooms with no street named skip the streets that a hurricane is sure to sweep" {
  var session = eve_of_hurricane()
  expect session.reply("try rest 4 0").starts_with("""
    Suppose this is sown. The creeper's move is only a guess.
    You:     bloom 1 in A, 1 in C, 6 in D, 1 in E, 1 in F, 1 in G, 1 in I; wind 4
    Creeper: bloom 6 in A, 1 in D; wind 3
    Chance of covering each street when the year ends
    A you 0%, creeper 97%     B you 0%, creeper 100%    C you 94%, creeper 6%
    D you 25%, creeper 71%    E you 50%, creeper 12%    F you 40%, creeper 60%
    G you 100%, creeper 0%    H you 0%, creeper 60%     I you 94%, creeper 3%
    More streets: you 40%, creeper 60%
    """)
}

test "the prompt's own suggestion wastes no bloom" {
  var session = Session(Game(4730))
  for order in "4 3 3,5 4 4,5 4 4,5 5 5,7 5 5,6 6 6,7 5 5,7 5 5,7 5 5,12 5 0,12 5 0".split(',') {
    _ = session.reply(order)
  }

  expect session.reply("11 5 0").starts_with("""

    You:     bloom 4 in A, 1 in B, 1 in C, 1 in D, 1 in E, 1 in F, 1 in G, 1 in I;
             wind 5
    Creeper: bloom 7 in I; wind 4
    """)
}

test "the creeper's blooms skip those streets too, in a guess and in its real move" {
  var session = Session(Game(347))
  for _ in 1..=10 { _ = session.reply("2 0 rest") }
  reply = session.reply(each("2 0 rest", "try 2 0 rest", "try 2 0 rest against rest 0 0"))
  move = moves_in(reply).creepers
  expect move.starts_with("bloom") and not move.contains("in B") and not move.contains("in H")
}

test "I may still name such a street, for myself or in a guess" {
  var session = eve_of_hurricane()
  expect session.reply(each("try ", "") + "bloom 8 h, bloom 4 d, wind rest")
    .contains("\nYou:     bloom 4 in D, 8 in H; wind 4\n")

  session = eve_of_hurricane()
  expect moves_in(session.reply("try rest 4 0 against bloom all h")).creepers == "bloom 10 in H"
}

test "'again' still repeats such a street" {
  var session = eve_of_hurricane("bloom 8 h, wind rest")
  expect session.reply(each("again", "try again")).contains("\nYou:     bloom 8 in H; wind")
}

test "a hoard with no street named still goes where the hurricane will wake it" {
  var session = eve_of_hurricane()
  expect session.reply("0 rest 5").starts_with("\nYou:     wind 11; bury 5 in B\n")
}
