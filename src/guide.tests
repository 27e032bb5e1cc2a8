import ./game { Game }
import ./helpers { answer }
import ./session { Session }

test "the help explains 'again' and 'try again'" {
  var session = Session(Game(7))
  expect answer(edit session, "help").contains(each("\n  again  ", "\n  try again  "))
}
