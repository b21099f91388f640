// These tests run the real main on a simulated machine.
import server/scenarios { run_command }

fn with_tool(scene: fn()) { scenarios.run(main, autostart: false, scene) }

test "a random petition can be dealt again by its number" with scenarios {
  with_tool(() => {
    first = run_command("--level easy")
    expect first.exit_code == 0
    seed = first.stdout.cut_text("Petition ").1?.words().first() else panic("it has a number")
    expect run_command("--level easy --seed {seed}") == first
  })
}

test "a wrong option is refused" with scenarios {
  with_tool(() => {
    result = run_command(each("--level brutal", "--seed x", "--seed 99999999999999999999", "extra"))
    expect result.exit_code == 2 and result.stdout == ""
  })
}
