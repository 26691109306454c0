// These tests run the real main on a simulated machine.
import server/scenarios { run_command }

fn with_tool(scene: fn()) { scenarios.run(main, autostart: false, scene) }

test "it introduces the colony" with scenarios {
  with_tool(() => {
    run = run_command("7 3")
    expect run.exit_code == 0
    expect run.stdout.count("moonwalks") == 1
  })
}

test "a head count out of range is refused" with scenarios {
  with_tool(() => {
    run = run_command("7 {each(-1, 0, 1, 17)}")
    expect run.exit_code == 2
    expect run.stderr.contains("a colony has from 2 to 16 penguins")
  })
}

test "a missing or malformed number is refused" with scenarios {
  with_tool(() => {
    expect run_command(each("", "7", "x 3", "-1 3", "7 three", "7 3 3")).exit_code == 2
  })
}
