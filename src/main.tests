// These tests run the real main on a simulated machine.
import server/scenarios { run_command }

fn with_game(scene: fn()) { scenarios.run(main, autostart: false, scene) }

test "play ends at quit, or at the end of the input" with scenarios {
  with_game(() => {
    quitter = run_command("--seed 1", input: "\nquit\nnext\n")
    expect quitter.exit_code == 0 and quitter.stdout.ends_with("gate behind you.\n\n")

    cut_off = run_command("--seed 1", input: "next")
    expect cut_off.exit_code == 0 and cut_off.stdout.contains("== June, year 1 of 12")
  })
}

test "no line is answered after exit" with scenarios {
  with_game(() => {
    opening = run_command("--seed 2").stdout
    expect run_command("--seed 2", input: "exit\nmap\n").stdout
      == "{opening}You shut the orchard gate behind you.\n\n"
  })
}

test "the seed that's printed replays the game" with scenarios {
  with_game(() => {
    moves = "next\nthin all\nnext october\npick all\nnext june\n"
    first = run_command("", input: moves)
    seed = first.stdout.lines()[0].trim_prefix("THE GRAFTED ORCHARD (seed ").trim_suffix(")")
    expect run_command("--seed {seed}", input: moves) == first
  })
}

test "a wrong option is refused" with scenarios {
  with_game(() => { expect run_command("--seed pear").exit_code == 2 })
}

test "the README's first year runs as it's shown" with scenarios {
  with_game(() => {
    moves = """
      varieties
      pollen
      graft D1.3 A2.3 grieve
      next
      thin B2 C2 B3 C3
      next
      thin all
      next october
      pick all
      next
      book B2.3 A1.1
      """
    stories = """
      B2.3, Laxton, year 1: 31.5 kg picked
        It had 600 of a grown limb's 600 buds, after the tree's year of rest.
        It had pollen on 8 of its 10 days, from Miller (C1, B3). So 480 set, and 120
        didn't.
        You thinned 270 in June.
        The tree's sap suits 630 apples, and was shared among 630.
        You picked 210 apples of 150 g in October, sold as fancy fruit at 63p a kilo
        for £19.84, less £2.10 in wages.

      A1.1, Laxton, year 1: 0.0 kg picked
        It had 600 of a grown limb's 600 buds, after the tree's year of rest.
        None set, as no variety that suits it flowered in reach on May 10-19.
      """
    printed = run_command("--seed 2", input: moves).stdout
    expect printed.contains("== March, year 2 of 12: £398.50,")
    expect printed.ends_with("\n\n{stories}\n\n")
  })
}
