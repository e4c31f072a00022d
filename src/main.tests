// These tests run the real main on a simulated machine.
import server/scenarios { run_command }

fn with_game(scene: fn()) { scenarios.run(main, autostart: false, scene) }

test "the seed chooses the mountain" with scenarios {
  with_game(() => {
    expect run_command("--seed 7") == run_command("--seed 7")
    expect run_command("--seed 7") != run_command("--seed 8")
  })
}

test "a bad option ends the program with 2" with scenarios {
  with_game(() => { expect run_command("--seed many").exit_code == 2 })
}

test "the game ends at quit, or when its input does" with scenarios {
  with_game(() => {
    ended = run_command("--seed 7", input: "help")
    expect ended.exit_code == 0 and ended.stdout.contains("When lightning strikes")
    quit = run_command("--seed 7", input: "quit\nhelp\n")
    expect quit.exit_code == 0 and not quit.stdout.contains("When lightning strikes")
  })
}
