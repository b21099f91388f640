// These tests run the real main on a simulated machine.
import server/scenarios { becomes_true, run_command, start_command }
import ./model { name_of }
import ./screen
import ./search
import ./wax { Space, Wax }

fn with_tool(scene: fn()) { scenarios.run(main, autostart: false, scene) }

test "a random petition can be dealt again by its number" with scenarios {
  with_tool(() => {
    first = run_command("--level easy")
    expect first.exit_code == 0
    seed = first.stdout.cut_text("Petition ").1?.words().first() else panic("it has a number")
    expect run_command("--level easy --seed {seed}") == first
  })
}

test "without a seed, the petition varies" with scenarios {
  with_tool(() => {
    openings = List.filled_by(3, _ => run_command("--level easy").stdout)
    expect Set.of(openings).size > 1
  })
}

// The numbers are README.md's. The petition is rebuilt from the screen alone.
test "each level deals a petition of its own length, which can be won from what's printed"
    with scenarios {
  (option, level, thickness, fewest, most) = each(
    ("--level easy", "easy", 7, 5, 6),
    ("--level normal", "normal", 6, 8, 10),
    ("", "normal", 6, 8, 10),
    ("--level hard", "hard", 7, 12, 15),
  )
  seed = each(2, -3)
  with_tool(() => {
    opening = run_command("--seed={seed} {option}").stdout
    expect opening.contains("Petition {seed} ({level})\n")
    expect opening.ends_with("again: --level {level} --seed {seed}\n")

    directory = screen.read_directory(opening) else panic("the opening has the directory")
    seal = screen.read_seal(opening) else panic("the opening has the seal")
    expect seal.thickness == thickness

    thumbprint = [0, 1, 2, 3, 4, 5].filter(at => seal.spaces[at] == :thumb).map(at => Space(at))
    route = search.solve(directory.offices, Wax(thumbprint, thickness)) else panic("it can be won")
    expect fewest <= route.size <= most

    lines = route.map(move => name_of(move))
    played = run_command("--seed={seed} {option}", input: "{lines.join("\n")}\npermit\n")
    expect played.stdout.contains(
      "You took {route.size} moves and 0 hints. It can't be done in fewer."
    )
  })
}

test "a game is printed in full, from its title to the options that bring it back" with scenarios {
  with_tool(() => {
    result = run_command("--level hard --seed -3", input: "survey\nhint\nquit\n")
    expect result.exit_code == 0 and result.stderr == ""
    expect result.stdout == """
      NINE MINISTRIES, ONE SEAL
      Petition -3 (hard)

      Your petition has one blob of wax, with six spaces. A clerk who sees every
      mark that the ministry demands, and none that it refuses, presses its mark
      over its own spaces, and whatever was there is gone. A mark counts as long as
      any space shows it. Each stamp wears the wax, but a refusal costs nothing.

        a to i    visit the ministry with that initial (its name or mark works too)
        permit    present the petition at the Permit Office
        remelt    once only: restore the wax, and wipe all spaces but 3 and 4
        hint      ask the porter, who works backward from the permit a move at a time
        undo      take back your last move
        restart   take back all of them
        survey    see what each office would do now (or after the plan: survey plan)
        plan      show your plan, or pencil in a new one: plan g c remelt b
        then      add moves to the end of the plan: then a e
        erase     rub out the plan's last move
        go        make all of the plan's moves, if none would be refused
        route     show the moves that you've made
        look      show the ministries and the wax again
        help      show this list
        quit      give up

        Ministry     Mark    1 2 3 4 5 6   Demands        Refuses
        Agriculture  Acorn   . A . A . .   Crown, Ibis    Dodo
        Bridges      Bell    . B . B . .   Ibis           Eel
        Customs      Crown   . . C C . C   Dodo           Acorn, Goose
        Delays       Dodo    D . D . . .   Thumb          Goose
        Etiquette    Eel     E . . . . E   Crown          Hound
        Ferries      Fish    F F . . . .   Crown          Dodo
        Grievances   Goose   . G . . G .   Crown, Fish    Acorn, Thumb
        Heraldry     Hound   . . H . H .   Dodo           Goose
        Ink          Ibis    I . . I . I   Thumb          Dodo, Eel
        (your wax)           . . . . T T

      The Permit Office demands the Bell, the Crown, the Eel and the Goose, and
      refuses the Dodo.

         .---1-------2-------3-------4-------5-------6---.
        (        |       |       |       | Thumb | Thumb  )   7 of 7 stamps left
         '----------------=== ribbon ====----------------'    remelt unused

      Where to?

      You peer in at every window:
        (your wax)   . . . . T T   7 left
        Agriculture  refused: needs Crown, Ibis
        Bridges      refused: needs Ibis
        Customs      refused: needs Dodo
        Delays       D . D . T T   6 left
        Etiquette    refused: needs Crown
        Ferries      refused: needs Crown
        Grievances   refused: needs Crown, Fish; has Thumb
        Heraldry     refused: needs Dodo
        Ink          I . . I T I   6 left
        remelt       . . . . . .   7 left, obliterates Thumb
        permit       refused: needs Bell, Crown, Eel, Goose

      Where to?

      The porter counts backward from the permit on his fingers.
        Last of all: Grievances, for the Goose that the Permit Office demands.
      "That leaves 11 earlier moves for you to find."

      Where to?

      You go home without a permit.

      To play this petition again: --level hard --seed -3

      """
  })
}

// play_transcripts.tests has these replies in full.
test "a line may be blank or end in CR LF, and none is read after quit" with scenarios {
  loose = "visit Goose\r\n\n  CUST\t\nbell\nl\nu\n?\nthumb\nvisit bridges\nmelt\np\nq\nlook\n"
  plain = "g\nx\nc\nb\nlook\nundo\nhelp\nx\nb\nremelt\npermit\nquit\n"
  with_tool(() => {
    result = run_command("--seed 1", input: loose)
    expect result.exit_code == 0 and result == run_command("--seed 1", input: plain)
  })
}

test "a wrong option is refused" with scenarios {
  with_tool(() => {
    result = run_command(each("--level brutal", "--seed x", "--seed 99999999999999999999", "extra"))
    expect result.exit_code == 2 and result.stdout == ""
  })
}

test "each line is answered before the next is typed, and quit ends the game" with scenarios {
  with_tool(() => {
    game = start_command("--seed 1")
    expect becomes_true(1s, () => game.stdout().ends_with("Where to?\n"))
    game.type_bytes([0xff, 0x1b, '\n'])
    expect becomes_true(1s, () => game.stdout().contains("No office answers to that."))
    game.type_text("g\r\n")
    expect becomes_true(1s, () => game.stdout().contains("the Goose comes down on spaces 4 and 5"))
    game.type_text("quit\n")
    expect game.wait_for_exit(1s) == 0
  })
}

test "a whole game is won, and nothing is read after it" with scenarios {
  with_tool(() => {
    result = run_command("--seed 1", input: "g\nc\nb\nremelt\ni\nd\na\ne\npermit\nlook\n")
    expect result.exit_code == 0 and result.stderr == ""
    expect result.stdout.ends_with("""
      You took 8 moves and 0 hints. It can't be done in fewer.

      To play this petition again: --level normal --seed 1

      """)
  })
}

const readme: [u8] = embed "../README.md"

test "the game in README.md runs as shown" with scenarios {
  rest = readme.utf8()?.cut_text("\n$ tmp/main ").1 else panic("it has a command line")
  (options, some(shown)) = rest.cut_text("```").0.cut('\n') else panic("a game follows")
  typed = shown.lines().filter_map(line => line.strip_prefix("> "))
  printed = shown.lines().filter(line => not line.starts_with("> "))
  expect shown.contains("G R A N T E D")
  with_tool(() => {
    expect run_command(options, input: typed.join("\n")).stdout.lines() == printed
  })
}

test "a hint doesn't say that a move blots out a mark which it leaves showing" with scenarios {
  with_tool(() => {
    // The Goose is in spaces 4 and 5, and the ribbon shields space 4 from the remelt.
    hints = run_command("--seed 1", input: "g\nc\nb\n" + "hint\n".repeat(5)).stdout
    expect hints.contains("Delays, to blot out the Goose that Agriculture refuses.")
    expect not hints.contains("remelt, to blot out the Goose")
    expect hints.contains("remelt, to blot out part of the Goose that Agriculture refuses.")
  })
}

test "any stamps but a whole number from 3 to 12 are a wrong option" with scenarios {
  options = each(
    "--seed 1 --stamps 13",
    "--level easy --seed 3 --stamps 2",
    "--seed 1 --stamps five",
    "--stamps 0",
    "--stamps -4",
    "--stamps 4.5",
    "--stamps 99999999999999999999",
    "--stamps=",
    "--stamps",
  )
  with_tool(() => expect_stamps_refused(options))
}

fn expect_stamps_refused(options: Str) {
  result = run_command(options, input: "look\n")
  expect result.exit_code == 2 and result.stdout == "" and result.stderr.contains("--stamps")
}

test "a petition isn't dealt on wax that's too thin to win on" with scenarios {
  options = each(
    "--seed 1 --stamps 3",
    "--seed 3 --stamps 5",
    "--level hard --seed 0 --stamps 5",
    "--level easy --seed 1 --stamps 3",
  )
  with_tool(() => expect_stamps_refused(options))
}

test "no seed is picked for wax that's too thin for the whole level" with scenarios {
  options = each(
    "--stamps 3",
    "--level hard --stamps 3",
    "--level hard --stamps 4",
    "--level hard --stamps 5",
  )
  with_tool(() => expect_stamps_refused(options))
}

test "the message says whether the wax is too thin for the petition or for its whole level"
    with scenarios {
  (options, message) = each(
    ("--seed 3 --stamps 5", "petition 3 (normal) can't be won with so few --stamps"),
    ("--seed 3 --stamps 3", "no normal petition can be won with --stamps below 4"),
    ("--level hard --stamps 5", "no hard petition can be won with --stamps below 6"),
  )
  with_tool(() => {
    expect run_command(options).stderr == "ministries: {message} (see --help)\n"
  })
}

test "a seed that's picked for thin wax can be won, and the last line brings it back"
    with scenarios {
  (level, stamps) = each(("easy", 3), ("normal", 4), ("hard", 6))
  with_tool(
    () => for _ in 0..3 {
      first = run_command("--level {level} --stamps {stamps}", input: "hint\n")
      expect first.exit_code == 0 and first.stdout.contains("  Last of all: ")
      expect screen.read_seal(first.stdout)?.thickness == stamps
      options = first.stdout.cut_text("again: ").1 else panic("the last line has the options")
      expect run_command(options.trim(), input: "hint\n") == first
    }
  )
}

test "the level's own stamps change only the second line and the last" with scenarios {
  (level, stamps) = each(("easy", 7), ("normal", 6), ("hard", 7))
  input = "hint\nsurvey\nremelt\nhint\nrestart\nquit\n"
  with_tool(() => {
    usual = run_command("--level {level} --seed 1", input).stdout
    expected = usual
      .replace("({level})", "({level}, {stamps} stamps)")
      .replace("--seed 1", "--seed 1 --stamps {stamps}")
    expect run_command("--level {level} --seed 1 --stamps {stamps}", input).stdout == expected
  })
}

test "the wax takes just the stamps that were asked for: fresh, remelted and restarted"
    with scenarios {
  stamps = each(4..=12)
  with_tool(() => {
    // Customs can be visited again and again, before the remelt and after it.
    input = "g\n" + "c\n".repeat(stamps) + "remelt\n" + "c\n".repeat(stamps + 1)
    printed = run_command("--seed 1 --stamps {stamps}", input: "{input}restart\n{input}").stdout
    [fresh, remelted, restarted, remelted_again, _] =
      printed.split_text("too thin").list() else panic("the wax wears out four times")
    for melting in [fresh, remelted, restarted, remelted_again] {
      expect melting.count("Approved") == stamps
      expect melting.contains(" {stamps} of {stamps} stamps left")
    }
  })
}

test "the second line and the last give the stamps, and the opening shows the same petition"
    with scenarios {
  (options, level, seed, usual_stamps, stamps) = each(
    ("--seed 1 --stamps 4", "normal", 1, 6, 4),
    ("--stamps 7 --seed 7", "normal", 7, 6, 7),
    ("--level hard --seed 0 --stamps 12", "hard", 0, 7, 12),
    ("--level easy --seed 3 --stamps=3", "easy", 3, 7, 3),
    ("--seed 1 --stamps 6", "normal", 1, 6, 6),
    ("--seed -3 --stamps 9", "normal", -3, 6, 9),
  )
  with_tool(() => {
    again = "--level {level} --seed {seed} --stamps {stamps}"
    result = run_command(options)
    lines = result.stdout.lines()
    expect result.exit_code == 0 and result.stderr == ""
    expect lines[1] == "Petition {seed} ({level}, {stamps} stamps)"
    expect lines.last() == "To play this petition again: {again}"
    expect run_command(again) == result

    usual = run_command("--level {level} --seed {seed}").stdout
      .replace("{usual_stamps} of {usual_stamps}", "{stamps} of {stamps}")
      .lines()
    expect lines[2..lines.size - 1] == usual[2..usual.size - 1]
  })
}
