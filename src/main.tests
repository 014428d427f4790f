// These tests run the real main on a simulated machine.
import server/scenarios { run_command }

fn with_tool(scene: fn()) { scenarios.run(main, autostart: false, scene) }

test "the seed chooses the bear" with scenarios {
  with_tool(() => {
    first = run_command("--seed 1")
    expect first.stdout.starts_with("<svg ")
    expect run_command("--seed 1") == first
    expect run_command("--seed 2") != first
  })
}
