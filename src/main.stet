import cli
import io
import terminal
import unix { Terminal }
import ./creeper { Temperament }
import ./game { Game }
import ./paint { painted }
import ./session { Session }

// Seeds Under the Ash: play the wildflowers, against a creeper, in a buried town.
data Options {
  game: u32?,             // play this game number, with the same hill and weather each time
  creeper: Temperament?,  // choose your rival's temperament
}

Options is cli.Cli { game as "--game NUMBER", creeper as "--creeper" }

fn show(lines: Str) {
  has_color = terminal.palette(:output) is not :plain | :no_color
  for line in lines.lines() {
    Console.print(if has_color { painted(line) } else { line })
  }
}

fn play(options: Options) {
  number = options.game else u32(Random.below(1_000_000))
  var session = Session(Game(number, options.creeper), pauses: Terminal.is_terminal(:input))
  var input = io.stdin()
  show("Game {number}\n\n" + session.opening())
  while not session.is_over() {
    // The end of the input leaves the game, as "quit" does.
    line = input.read_line() else copy "quit".bytes
    show(session.reply(line.utf8_lossy()))
  }
}

fn main() -> u8 {
  options = cli.read<Options>("seeds") catch e { return cli.report(e) }
  play(options) catch e { return io.report(1, "seeds: {e}") }

  0
}
