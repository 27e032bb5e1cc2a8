// These run the real main on a simulated machine.
import server/scenarios { becomes_true, run_command, start_command }

fn with_game(scene: fn()) { scenarios.run(main, autostart: false, scene) }

// Returns what's printed in a game that has to end well.
fn transcript(input: [u8], arguments: Str = "--game 7") -> Text {
  run = run_command(arguments, input: input)
  expect run.exit_code == 0 and run.stderr == ""
  run.stdout
}

fn whole_game() -> Text { "rest 2 4\n".repeat(12) }

const readme: [u8] = embed "../README.md"

test "the first move in README.md runs as shown" with scenarios {
  with_game(() => {
    blocks = readme.utf8_lossy().split_text("```text\n").map(block => copy block.cut_text("```").0)
    [_, first_map, reply] = blocks else panic("README.md shows two screens")
    expect transcript("4 3 3\n", "--game 7 --creeper patient")
      .ends_with("{first_map}\n{reply}You leave the hill to the weather.\n")
  })
}

test "a game ends after its twelfth move, and not before" with scenarios {
  with_game(() => {
    short = transcript("rest 2 4\n".repeat(11))
    expect short.contains("Year 12 of 12")
      and short.ends_with("You leave the hill to the weather.\n")
    expect not short.contains("Twelve years have passed.")

    whole = transcript(whole_game())
    expect whole.count("Twelve years have passed.") == 1
    expect transcript(whole_game() + "rest 2 4\n") == whole
  })
}

test "a game can be drawn, and nothing is read after its end" with scenarios {
  with_game(() => {
    expect transcript(whole_game() + "map\n", "--game 41").ends_with("""
      == The end ==  Streets: flowers 4, creeper 4
      A Almond Rise, 18 ft      B Bell Lane, 2 ft         C Cistern Road, 3 ft
      *.....###### creeper 10-1 **.........# yours 4-1    *****....### tied 5-5
      roofs ####                balconies **              balconies ##
            '~~~~~~~~~~~~~~~~~~~~~~~~~v~~~~~~~~~~~~~~~~~~~~~~~~~'
      D Drummers Yard, 14 ft    E Exchange Square, 0 ft   F Fiddlers Row, 14 ft
      ******...... yours 10-0   ********#### yours 8-4    ***######### creeper 13-3
      roofs ****                                          roofs ####
            v~~~~~~~~~~~~~~~~~~~~~~~~~v~~~~~~~~~~~~~~~~~~~~~~~~~v
      G Guava Alley, 19 ft      H Harbour Steps, 4 ft     I Indigo Wharf, 2 ft
      ...........# creeper 5-0  ***......... yours 3-0    ...........# creeper 3-0
      roofs ####                                          balconies ##

      Twelve years have passed. It's a draw, with 4 streets each. Yellow and green
      will share the hill.

      """)
  })
}

test "a game can be won" with scenarios {
  with_game(() => {
    orders = "rest 2 5\n".repeat(4) + "rest 3 0\n".repeat(8)
    expect transcript(orders, "--game 61").ends_with("""
      == The end ==  Streets: flowers 8, creeper 1
      A Almond Rise, 19 ft      B Bell Lane, 0 ft         C Cistern Road, 19 ft
      **********.# yours 14-1   **...####### creeper 7-4  ******###### yours 10-6
      roofs ****                balconies **              roofs ****
            v~~~~~~~~~~~~~~~~~~~~~~~~~v~~~~~~~~~~~~~~~~~~~~~~~~~v
      D Drummers Yard, 2 ft     E Exchange Square, 0 ft   F Fiddlers Row, 17 ft
      ********.### yours 12-3   ****......## yours 8-2    *********### yours 13-3
      roofs ****                roofs ****                roofs ****
            '~~~~~~~~~~~~~~~~~~~~~~~~~v~~~~~~~~~~~~~~~~~~~~~~~~~'
      G Guava Alley, 20 ft      H Harbour Steps, 0 ft     I Indigo Wharf, 20 ft
      ************ yours 16-0   *****....... yours 7-0    ************ yours 16-0
      roofs ****                balconies **              roofs ****

      Twelve years have passed. The flowers win, 8 streets to 1. From a passing
      boat, people who once lived here can pick out the yellow, and name the
      streets.

      """)
  })
}

test "'exit' leaves the game at once" with scenarios {
  with_game(() => {
    expect transcript("exit\n4 3 3\n").ends_with("'help')\nYou leave the hill to the weather.\n")
    expect transcript("exit\n4 3 3\n") == transcript("")
  })
}

test "a game without a number can be played again by the one that it prints" with scenarios {
  with_game(() => {
    first = transcript(whole_game(), "")
    expect transcript(whole_game(), "--game {first.lines()[0].trim_prefix("Game ")}") == first
  })
}

test "looking around and making mistakes cost nothing" with scenarios {
  with_game(() => {
    line = each(
      "",
      "e",
      "layers",
      "rules",
      "help",
      "dance",
      "1 1 1",
      "99 0 0",
      "bury all i",
      "odds",
      "go",
      "again",
      "try 0 10 0",
    )
    plain = transcript(whole_game())
    (_, some(moves)) = plain.cut_text("You:  ") else panic("a year was played")
    expect transcript("{line}\n{whole_game()}").ends_with(moves)
  })
}

test "a refusal says what's wrong" with scenarios {
  with_game(() => {
    expect transcript("1 1 1").contains("That adds up to 3, but you have 10 seeds to divide.")
    expect transcript("bury all i").contains("Indigo Wharf is too far from your flowers.")
    expect transcript([0xff, 0, '\n']).contains("I didn't follow that.")
  })
}

test "everything fits a terminal of 80 columns" (number: u32) with scenarios {
  with_game(() => {
    input = "help\nrules\n" + "layers\nodds\ntry rest 2 4\nrest 2 4\n".repeat(12)
    expect transcript(input, "--game {number}").lines().all(line => line.size < 80)
  })
}

test "each line is answered before the next is read" with scenarios {
  with_game(() => {
    game = start_command("--game 7 --creeper patient")
    expect becomes_true(1s, () => game.stdout().contains("This creeper is patient."))
    game.type_text("4 3 3\n")
    expect becomes_true(1s, () => game.stdout().contains("Year 2 of 12"))
    game.type_text("quit\n")
    expect game.wait_for_exit(1s) == 0
  })
}

test "a wrong option is refused" with scenarios {
  with_game(() => {
    expect run_command(each("--game -1", "--game 4294967296", "--creeper shy")).exit_code == 2

    run = run_command("--creeper shy")
    expect run.stdout == "" and run.stderr.contains("grasping")
  })
}

test "a terminal gets colour, and time to read before each map" with scenarios {
  with_game(() => {
    game = start_command("--game 7", has_terminal: true)
    expect becomes_true(1s, () => game.stdout().contains("Press Enter for year 1."))
    expect not game.stdout().contains("Year 1 of 12")
    game.type_text("\r")
    expect becomes_true(1s, () => game.stdout().contains("\x1b[93m******\x1b[0m...... yours 6-0"))
    game.type_text("4 3 3\r")
    expect becomes_true(1s, () => game.stdout().contains("Press Enter for year 2."))
    game.type_text("q\r")
    expect game.wait_for_exit(1s) == 0
  })
}

test "a pipe gets no colour, and nor does NO_COLOR" with scenarios {
  with_game(() => {
    expect not transcript(whole_game()).contains("\x1b")
    game = start_command("NO_COLOR=1 --game 7", has_terminal: true)
    game.type_text("\rq\r")
    expect game.wait_for_exit(1s) == 0
    expect game.stdout().contains("******...... yours 6-0")
  })
}
