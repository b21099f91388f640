// These tests run the real main on a simulated machine.
import server/scenarios { becomes_true, run_command, start_command }

fn with_tool(scene: fn()) { scenarios.run(main, autostart: false, scene) }

test "a random petition can be dealt again by its number" with scenarios {
  with_tool(() => {
    first = run_command("--level easy")
    expect first.exit_code == 0
    seed = first.stdout.cut_text("Petition ").1?.words().first() else panic("it has a number")
    expect run_command("--level easy --seed {seed}") == first
  })
}

test "a wrong option is refused" with scenarios {
  with_tool(() => {
    result = run_command(each("--level brutal", "--seed x", "--seed 99999999999999999999", "extra"))
    expect result.exit_code == 2 and result.stdout == ""
  })
}

test "each line is answered before the next is typed, and quit ends the game" with scenarios {
  with_tool(() => {
    game = start_command("--seed 1")
    expect becomes_true(1s, () => game.stdout().ends_with("Where to?\n"))
    game.type_bytes([0xff, 0x1b, '\n'])
    expect becomes_true(1s, () => game.stdout().contains("No office answers to that."))
    game.type_text("g\r\n")
    expect becomes_true(1s, () => game.stdout().contains("the Goose comes down on spaces 4 and 5"))
    game.type_text("quit\n")
    expect game.wait_for_exit(1s) == 0
  })
}

test "a whole game is won, and nothing is read after it" with scenarios {
  with_tool(() => {
    result = run_command("--seed 1", input: "g\nc\nb\nremelt\ni\nd\na\ne\npermit\nlook\n")
    expect result.exit_code == 0 and result.stderr == ""
    expect result.stdout.ends_with("""
      You took 8 moves and 0 hints. It can't be done in fewer.

      To play this petition again: --level normal --seed 1

      """)
  })
}
