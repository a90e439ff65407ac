// These tests run the real main on a simulated machine.
import server/scenarios { CommandResult, run_command }

with scenarios

test "a file that's missing is refused" {
  scenarios.run(main, autostart: false, () => {
    expect run_command("x")
      == CommandResult { exit_code: 2, stderr: "order-parts: \"x\": no such file or folder\n" }
  })
}
