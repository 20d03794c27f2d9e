// These tests run the real main on a simulated machine.
import server/scenarios { run_command, start_command }

fn with_game(scene: fn()) { scenarios.run(main, autostart: false, scene) }

test "the game ends at quit, or when the input does" with scenarios {
  with_game(() => {
    quit = run_command("", input: "quit\nfill thimble\n")
    expect quit.exit_code == 0 and quit.stdout.ends_with("Goodbye.\n\n")

    ended = run_command("", input: "help\r\nfill thimble\npour thimble into thimble\nserve Bram")
    expect ended.exit_code == 0 and ended.stderr == ""
    expect ended.stdout.contains("Bram takes exactly 1 cup")
  })
}

test "a reader that goes away ends the game with 141" with scenarios {
  with_game(() => {
    process = start_command("")
    process.close_output()
    expect process.wait_for_exit(1m) == 141
  })
}

test "the command line chooses the first village" with scenarios {
  with_game(() => {
    expect run_command("").stdout.contains("== Little Dripping")
    expect run_command("12").stdout.contains("== Wellsworth")
    expect run_command("0").exit_code == 2 and run_command("13").exit_code == 2
    expect run_command("--help").stdout.contains("usage")
  })
}
