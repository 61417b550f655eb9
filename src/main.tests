// These tests run the real main on a simulated machine.
import server/scenarios { CommandResult, run_command }

fn with_tool(scene: fn()) { scenarios.run(main, autostart: false, scene) }

fn refusal(message: Str) -> CommandResult {
  CommandResult { exit_code: 2, stderr: "detective: {message}\n" }
}

test "a replay shows the registers after the reset and after each write" with scenarios {
  with_tool(() => {
    expect run_command("--states 1 --secret 0 --replay arms=1").stdout.lines() == [
      `after   EYES  ARMS  WHEELS  VOICE  STATUS  looks`,
      `reset   0     0     0       0      0       /[-_-]\`,
      `ARMS=1  0     0     0       0      0       /[-_-]\`,
    ]
  })
}

test "a write that the robot doesn't accept is refused" with scenarios {
  with_tool(() => {
    expect run_command("--replay EYES=3") == refusal(`this robot doesn't accept the write "EYES=3"`)
  })
}

test "a robot that can't be built is refused" with scenarios {
  options = each(
    "--states 0",
    "--states 10001",
    "--commands 1",
    "--commands 17",
    "--states 3",
    "--secret -1",
  )
  with_tool(() => {
    result = run_command("{options} --replay EYES=0")
    expect result.exit_code == 2 and result.stdout == ""
    expect result.stderr.contains(options.cut(' ').0)
  })
}

test "the same options print the same manual, and another seed doesn't" with scenarios {
  with_tool(() => {
    options = "--states 6 --commands 4 --walks 20"
    first = run_command(options)
    expect first.exit_code == 0 and first.stderr == "" and first.stdout.contains("it's dancing!")
    expect run_command(options) == first
    expect run_command("{options} --seed 2").stdout.cut_text("STATES").1
      != first.stdout.cut_text("STATES").1
  })
}
