// These tests run the real main on a simulated machine.
import server/scenarios { run_command }

fn with_game(scene: fn()) { scenarios.run(main, autostart: false, scene) }

test "the seed chooses the mountain" with scenarios {
  with_game(() => {
    expect run_command("--seed 7") == run_command("--seed 7")
    expect run_command("--seed 7") != run_command("--seed 8")
  })
}

test "a bad option ends the program with 2" with scenarios {
  with_game(() => { expect run_command("--seed many").exit_code == 2 })
}
