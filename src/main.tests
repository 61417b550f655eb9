// These tests run the real main on a simulated machine.
import server/scenarios { CommandResult, run_command }

fn with_tool(scene: fn()) { scenarios.run(main, autostart: false, scene) }

fn refusal(message: Str) -> CommandResult {
  CommandResult { exit_code: 2, stderr: "detective: {message}\n" }
}

test "a replay shows the registers after the reset and after each write" with scenarios {
  with_tool(() => {
    expect run_command("--states 1 --secret 0 --replay arms=1").stdout.lines() == [
      `after   EYES  ARMS  WHEELS  VOICE  STATUS  looks`,
      `reset   0     0     0       0      0       /[-_-]\`,
      `ARMS=1  0     0     0       0      0       /[-_-]\`,
    ]
  })
}

test "a write that the robot doesn't accept is refused" with scenarios {
  with_tool(() => {
    expect run_command("--replay EYES=3") == refusal(`this robot doesn't accept the write "EYES=3"`)
  })
}

test "a robot that can't be built is refused" with scenarios {
  options = each(
    "--states 0",
    "--states 10001",
    "--commands 1",
    "--commands 17",
    "--states 3",
    "--secret -1",
  )
  with_tool(() => {
    result = run_command("{options} --replay EYES=0")
    expect result.exit_code == 2 and result.stdout == ""
    expect result.stderr.contains(options.cut(' ').0)
  })
}

test "the same options print the same manual, and another seed doesn't" with scenarios {
  with_tool(() => {
    options = "--states 6 --commands 4 --walks 20"
    first = run_command(options)
    expect first.exit_code == 0 and first.stderr == "" and first.stdout.contains("it's dancing!")
    expect run_command(options) == first
    expect run_command("{options} --seed 2").stdout.cut_text("STATES").1
      != first.stdout.cut_text("STATES").1
  })
}

test "the command that the manual gives sets off the dance" with scenarios {
  with_tool(() => {
    robot_options = "--seed 5 --states 7 --commands 3 --secret 2"
    manual = run_command("{robot_options} --walks 0").stdout
    command = manual.lines().last() else panic("nothing was printed")
    arguments = command.strip_prefix("  detective ") else panic("there's no command")
    expect arguments.starts_with("{robot_options} --replay ")
    expect run_command(arguments).stdout.ends_with(" DANCING\n")
  })
}

test "the manual reports the checks that the options asked for" with scenarios {
  with_tool(() => {
    options = "--states 6 --commands 4 --walks 7 --depth 1"
    manual = run_command(options).stdout
    expect manual.contains("predicted 7 random walks")
      and manual.contains("up to 2 writes was tried")
    expect run_command("{options} --budget 9").stdout.contains("The budget of 9 pokes ran out")
  })
}
