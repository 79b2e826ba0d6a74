// These tests run the real main on a simulated machine.
import server/scenarios { CommandResult, run_command }

const firm_groom =
  `{"strands": [{"name": "firm", "points": [[1, 2, 3], [2, 2, 3]], "mass": 1, "stiffness": 50}]}`

// Runs a test's commands on a machine that starts with these files.
fn with_tool(scene: fn()) {
  scenarios.run(main, autostart: false, files: [("in", firm_groom)], scene)
}

test "a groom is read from a file or from standard input" with scenarios {
  with_tool(() => {
    expect run_command("in") == CommandResult { stdout: "1 strand\n" }
    expect run_command("-", input: firm_groom) == CommandResult { stdout: "1 strand\n" }
  })
}

test "bad input exits with 2" with scenarios {
  with_tool(() => {
    expect run_command("x")
      == CommandResult { exit_code: 2, stderr: "hair-rest: \"x\": no such file or folder\n" }
    expect run_command("-", input: firm_groom.replace("50", "-50")) == CommandResult {
      exit_code: 2,
      stderr: "hair-rest: \"strands[0].stiffness\": must be more than 0\n",
    }
  })
}
