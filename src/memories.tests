import ./game { Game }
import ./prose { listed }
import ./session { Session }

test "every street has memories of its own" {
  all = Street.all.flat_map(street => [0, 1, 2].map(time => copy memory(street, time)))
  expect Set.of(all).size == 27
}

test "a street starts its memories over after the third" {
  street = each(Street.all)
  times = each(0..10)
  expect memory(street, times + 3) == memory(street, times)
}

test "the first street tells its memory as the game opens" {
  var session = Session(Game(1))
  expect session.opening()
    .contains("* Drummers Yard flowers.\n    Before Christmas the masqueraders")
}

test "a street tells its next memory just when the flowers come to cover it" {
  pauses = each(false, true)
  var session = Session(Game(u32(each(0..40))), pauses)
  var told = Map<Street, Int>()
  _ = session.opening()
  told[:drummers] = 1
  while not session.is_over() {
    if pauses { _ = session.reply("") }
    before = session.game.town
    reply = session.reply("rest 2 4").replace("\n    ", " ")
    for street in Street.all {
      has_flowered = before.plot(street).holder() != :flowers
        and session.game.town.plot(street).holder() == :flowers
      expect reply.contains("* {street.title} flowers") == has_flowered
      expect reply.contains(memory(street, told.get(street) else 0)) == has_flowered
      if has_flowered { told.increment(street) }
    }

    lost = Street.all.filter(
      street => before.plot(street).holder() == :flowers
        and session.game.town.plot(street).holder() != :flowers
    )
    names = listed(lost.map(street => copy street.title))
    expect reply.replace("\n  ", " ").contains("The yellow fades from {names}.")
      == not lost.is_empty()

    has_turned = before.score().flowers < 9 and session.game.town.score().flowers == 9
    expect reply.contains("the whole hill is yellow") == has_turned
  }
}
