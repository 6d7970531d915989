// These tests run the real main on a simulated machine.
import server/scenarios { run_command }

fn with_game(scene: fn()) { scenarios.run(main, autostart: false, scene) }

test "play ends at quit, or at the end of the input" with scenarios {
  with_game(() => {
    quitter = run_command("--seed 1", input: "\nquit\nnext\n")
    expect quitter.exit_code == 0 and quitter.stdout.ends_with("gate behind you.\n\n")

    cut_off = run_command("--seed 1", input: "next")
    expect cut_off.exit_code == 0 and cut_off.stdout.contains("== June, year 1 of 12")
  })
}

test "no line is answered after exit" with scenarios {
  with_game(() => {
    opening = run_command("--seed 2").stdout
    expect run_command("--seed 2", input: "exit\nmap\n").stdout
      == "{opening}You shut the orchard gate behind you.\n\n"
  })
}

test "the seed that's printed replays the game" with scenarios {
  with_game(() => {
    moves = "next\nthin all\nnext october\npick all\nnext june\n"
    first = run_command("", input: moves)
    seed = first.stdout.lines()[0].trim_prefix("THE GRAFTED ORCHARD (seed ").trim_suffix(")")
    expect run_command("--seed {seed}", input: moves) == first
  })
}

test "a wrong option is refused" with scenarios {
  with_game(() => { expect run_command("--seed pear").exit_code == 2 })
}
