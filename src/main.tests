// These tests run the real main on a simulated machine. After the helpers and the sample robots,
// there's a section for each feature. What needs real links, pipes or streams is in test/.
import shlex
import server/scenarios {
  CommandResult, check_all_or_nothing, check_concurrent, read_file, run_command, write_file,
}
import ./samples { Few, Gossip, Sketch, blink, rumors_about }

// --- Helpers -------------------------------------------------------------------------------------

fn with_tool(scene: fn()) {
  scenarios.run(main, autostart: false, files: [("blink.robot", blink)], scene)
}

fn refusal(message: Str) -> CommandResult {
  CommandResult { exit_code: 2, stderr: "detective: {message}\n" }
}

const golden_files = embed "golden/"

// Returns the whole manual that's in golden/NAME.txt.
fn golden(name: Str) -> Text {
  file = golden_files.first_where(file => file.0 == "{name}.txt") else panic("there's no {name}")
  file.1.utf8_lossy()
}

fn no_options() -> Options {
  Options {
    seed: none,
    states: none,
    commands: none,
    secret: none,
    robot: none,
    replay: none,
    rumors: [],
    save: none,
  }
}

// --- Sample robots, as their files ---------------------------------------------------------------

// It dances at reset.
const born = """
  takes WHEELS=0 VOICE=3
  state on 0 0 3 3 1 WHEELS=0:off
  state off 0 0 0 0 0 VOICE=3:on

  """

// It dances at reset too, and takes writes to just one register.
const jig = """
  takes VOICE=0 VOICE=3
  state jig 3 3 3 3 1 VOICE=0:rest
  state rest 0 0 0 0 0 VOICE=3:jig

  """

// One write starts its dance, and the other ends it.
const clap = """
  takes ARMS=1 ARMS=2
  state idle 0 0 0 0 0 ARMS=1:party
  state party 3 3 3 3 1 ARMS=2:idle

  """

// Of its twelve writes, only one does anything.
const two_cups = """
  takes EYES=0 ARMS=0 WHEELS=0 VOICE=0 EYES=1 ARMS=1 WHEELS=1 VOICE=1 EYES=2 ARMS=2 WHEELS=2 VOICE=2
  state ab 3 3 3 3 1 EYES=0:ba
  state ba 0 0 0 0 0 EYES=0:ab

  """

// It shows nothing until it has had four right writes in a row.
const short_lock = """
  takes ARMS=1 VOICE=2
  state a 0 0 0 0 0 ARMS=1:b
  state b 0 0 0 0 0 ARMS=1:a VOICE=2:c
  state c 0 0 0 0 0 ARMS=1:a VOICE=2:d
  state d 0 0 0 0 0 ARMS=1:e VOICE=2:a
  state e 0 3 0 3 1 ARMS=1:a VOICE=2:a

  """

// It has to hum before it spins.
const spinning_top = """
  takes VOICE=1 WHEELS=3
  state calm 0 0 0 0 0 VOICE=1:hum
  state hum 0 0 0 1 0 WHEELS=3:spin
  state spin 0 0 3 1 1 VOICE=1:calm

  """

// Returns the file of a toy that dances after any `writes` writes.
fn windup(writes: Int) -> Text {
  var file = "takes EYES=0 ARMS=0\n"
  for state in 0..=writes {
    next = (state + 1) % (writes + 1)
    file.add("state {state} 0 0 0 0 {Int(state == writes)} EYES=0:{next} ARMS=0:{next}\n")
  }

  file
}

// Returns the file of a lock that opens to these writes, and starts again after a wrong one.
fn lock_with(code: [Str]) -> Text {
  var file = "takes EYES=0 ARMS=0\n"
  for state, right in code {
    wrong = if right == "EYES=0" { "ARMS=0" } else { "EYES=0" }
    file.add("state s{state} 0 0 0 0 0 {right}:s{state + 1} {wrong}:s0\n")
  }

  "{file}state s{code.size} 3 3 3 3 1\n"
}

// --- Generated robots ----------------------------------------------------------------------------

test "with no options, it prints the manual that README.md shows" with scenarios {
  with_tool(() => {
    expect run_command("") == CommandResult { stdout: golden("default_manual") }
  })
}

test "the generator's defaults are the ones that the help gives" with scenarios {
  with_tool(() => {
    expect run_command("--walks 0 --depth 0").stdout
      .contains("`detective --seed 1 --states 16 --commands 12 --secret 3`")
    help = run_command("--help").stdout.lines()
    for (option, value) in [("--seed", 1), ("--states", 16), ("--commands", 12), ("--secret", 3)] {
      expect help.any(line => line.contains("{option} N") and line.contains("({value} by default)"))
    }
  })
}

test "the same options print the same manual, and another seed doesn't" with scenarios {
  with_tool(() => {
    options = "--states 6 --commands 4 --walks 20"
    first = run_command(options)
    expect first.exit_code == 0 and first.stderr == "" and first.stdout.contains("it's dancing!")
    expect run_command(options) == first
    expect run_command("{options} --seed 2").stdout.cut_text("STATES").1
      != first.stdout.cut_text("STATES").1
  })
}

test "the manual reports the checks that the options asked for" with scenarios {
  with_tool(() => {
    options = "--states 6 --commands 4 --walks 7 --depth 1"
    manual = run_command(options).stdout
    expect manual.contains("predicted 7 random walks")
      and manual.contains("up to 2 writes was tried")
    expect run_command("{options} --budget 9").stdout.contains("The budget of 9 pokes ran out")
  })
}

test "the command that the manual gives sets off the dance" with scenarios {
  with_tool(() => {
    robot_options = "--seed 5 --states 7 --commands 3 --secret 2"
    manual = run_command("{robot_options} --walks 0").stdout
    command = manual.lines().last() else panic("nothing was printed")
    arguments = command.strip_prefix("  detective ") else panic("there's no command")
    expect arguments.starts_with("{robot_options} --replay ")
    expect run_command(arguments).stdout.ends_with(" DANCING\n")
  })
}

test "a robot that can't be built is refused" with scenarios {
  options = each(
    "--states 0",
    "--states 10001",
    "--commands 1",
    "--commands 17",
    "--states 3",
    "--secret -1",
  )
  with_tool(() => {
    result = run_command("{options} --replay EYES=0")
    expect result.exit_code == 2 and result.stdout == ""
    expect result.stderr.contains(options.cut(' ').0)
  })
}

// --- Replays -------------------------------------------------------------------------------------

test "a replay shows the registers after the reset and after each write" with scenarios {
  with_tool(() => {
    expect run_command("--states 1 --secret 0 --replay arms=1").stdout.lines() == [
      `after   EYES  ARMS  WHEELS  VOICE  STATUS  looks`,
      `reset   0     0     0       0      0       /[-_-]\`,
      `ARMS=1  0     0     0       0      0       /[-_-]\`,
    ]
  })
}

test "a replay of no writes shows a dance at reset" with scenarios {
  with_tool(() => {
    write_file("born.robot", born)
    expect run_command("--robot born.robot --replay ''").stdout.ends_with(" DANCING\n")
  })
}

test "a replay sets off a dance that's too long for the walks" with scenarios {
  with_tool(() => {
    write_file("windup", windup(31))
    thirty = "EYES=0 ARMS=0 ".repeat(15)
    expect run_command("--robot windup --replay '{thirty} EYES=0'").stdout.ends_with(" DANCING\n")
  })
}

test "a replay with a write that the robot doesn't accept is refused" with scenarios {
  with_tool(() => {
    expect run_command("--replay EYES=3") == refusal(`this robot doesn't accept the write "EYES=3"`)
  })
}

test "a replay on a robot from a file knows just its writes" with scenarios {
  with_tool(() => {
    expect run_command("--robot blink.robot --replay 'EYES=1 EYES=0'")
      == refusal(`this robot doesn't accept the write "EYES=0"`)
  })
}

// --- Robot files ---------------------------------------------------------------------------------

test "a robot from a file gets a manual with just its own writes" with scenarios {
  with_tool(() => {
    expect run_command("--robot blink.robot") == CommandResult { stdout: golden("blink_manual") }
  })
}

test "the same robot, written another way, gets the same manual" with scenarios {
  with_tool(() => {
    lines = [
      "takes\tarms=3 EYES=2  eyes=1",
      "",
      "state z 0 0 0 0 0 EYES=2:Z eyes=1:up",
      "  # Nothing leads to this one.",
      "state lost_1 2 2 2 2 1 ARMS=3:z",
      "state party-time 3 3 3 3 1 EYES=2:Z ARMS=3:party-time",
      "state Z 0 0 0 0 0 EYES=1:up",
      "state up 1 0 0 0 0 ARMS=3:party-time EYES=2:z",
    ]
    write_file("my toy.robot", lines.join("\r\n"))
    expect run_command("--robot 'my toy.robot'")
      == CommandResult { stdout: golden("blink_manual").replace("blink.robot", "'my toy.robot'") }
  })
}

test "a robot that dances at reset has a dance of 0 writes" with scenarios {
  with_tool(() => {
    write_file("born.robot", born)
    expect run_command("--robot born.robot --walks 0 --depth 0")
      == CommandResult { stdout: golden("born_manual") }
  })
}

test "the command that the manual gives runs, whatever the file is called" with scenarios {
  name = each("Bo's toy", "$HOME;*", "-x", "-it's", "é")
  with_tool(() => {
    write_file(name, blink)
    manual = run_command(shlex.join(["--robot={name}", "--walks=0"])).stdout
    arguments =
      manual.cut_text("See for yourself:\n  detective ").1 else panic("there's no command")
    expect run_command(arguments).stdout.ends_with(" DANCING\n")
    expect manual.contains("`detective {arguments.cut_text(" --replay").0}`")
  })
}

test "a file may begin with a byte-order mark, and its name with a dash" with scenarios {
  with_tool(() => {
    write_file("-top", "\u{feff}{spinning_top}")
    expect run_command("--robot=-top --walks 0 --depth 1")
      == CommandResult { stdout: golden("top_manual").replace("--robot top", "--robot ./-top") }
  })
}

test "bytes that aren't UTF-8 are fine in a comment, and malformed elsewhere" with scenarios {
  with_tool(() => {
    latin: [u8] = [0xe9]
    write_file("latin.robot", concat(["# caf", latin, "\n", blink]))
    expect run_command("--robot latin.robot --replay EYES=1").exit_code == 0
    write_file("latin.robot", concat([blink, "state caf", latin, " 0 0 0 0 0"]))
    result = run_command("--robot latin.robot")
    expect result.exit_code == 2 and result.stderr.starts_with("detective: latin.robot:6: ")
  })
}

test "a file that can't be read exits with 1, and a malformed one with 2" with scenarios {
  with_tool(() => {
    expect run_command("--robot absent.robot")
      == CommandResult { exit_code: 1, stderr: "detective: absent.robot: no such file or folder\n" }

    write_file(
      "bad toy.robot",
      """
        # One name is misspelt.
        takes EYES=0 EYES=1

        state shut 0 0 0 0 0 EYES=1:Open
        state open 1 0 0 0 0 EYES=0:shut

        """,
    )
    expect run_command("--robot 'bad toy.robot'")
      == refusal("bad toy.robot:4: there's no state named 'Open'")
  })
}

test "a file's first mistake is reported, but an unknown state comes last" with scenarios {
  with_tool(() => {
    write_file(
      "twice",
      "takes EYES=0 ARMS=0\nstate a 0 0 0 0 0 EYES=0:nowhere\nstate b 0 0 0 0 2\nstate a 0 0 0 0 0\n",
    )
    expect run_command("--robot twice") == refusal("twice:3: STATUS reads 0 to 1, and not '2'")
  })
}

test "--robot refuses the generator's options, even at their defaults" with scenarios {
  option = each("--seed 1", "--states 16", "--commands 12", "--secret 3", "--states 2")
  with_tool(() => {
    result = run_command("--robot blink.robot {option}")
    expect result.exit_code == 2 and result.stdout == ""
    expect result.stderr.contains("--robot can't be used with")
  })
}

// --- Saving --------------------------------------------------------------------------------------

test "--save prints the usual manual, and saves a robot that can be replayed" with scenarios {
  with_tool(() => {
    write_file("learned.robot", "An older file. ".repeat(50))
    expect run_command("--robot blink.robot --save learned.robot")
      == CommandResult { stdout: golden("blink_manual") }
    expect read_file("learned.robot") == """
      # Exact if the robot has at most 5 states.
      takes EYES=1 EYES=2 ARMS=3
      state 0 0 0 0 0 0 EYES=1:1
      state 1 1 0 0 0 0 EYES=2:0 ARMS=3:2
      state 2 3 3 3 3 1 EYES=2:0

      """
    replayed = run_command("--robot learned.robot --replay 'ARMS=3 EYES=1 ARMS=3 EYES=1 EYES=2'")
    expect replayed.exit_code == 0
      and replayed.stdout.lines() == [
        `after   EYES  ARMS  WHEELS  VOICE  STATUS  looks`,
        `reset   0     0     0       0      0       /[-_-]\`,
        `ARMS=3  0     0     0       0      0       /[-_-]\`,
        `EYES=1  1     0     0       0      0       /[o_o]\`,
        `ARMS=3  3     3     3       3      1       ~[*o*]~ @@ DANCING`,
        `EYES=1  3     3     3       3      1       ~[*o*]~ @@ DANCING`,
        `EYES=2  0     0     0       0      0       /[-_-]\`,
      ]
  })
}

test "a saved file begins by saying how far it can be trusted" with scenarios {
  (options, first_line) = each(
    ("--walks 20", "# Exact if the robot has at most 18 states."),
    ("--states 1 --secret 0 --walks 0 --depth 0", "# Exact if the robot has at most 1 state."),
    ("--budget 0", "# No systematic test was finished, so a transition may name the wrong state."),
  )
  with_tool(() => {
    expect run_command("{options} --save out") == run_command(options)
    expect read_file("out")?.lines().first() == first_line
  })
}

test "if saving fails, the manual is still printed" with scenarios {
  with_tool(() => {
    write_file("lock.robot", short_lock)
    expect run_command("--robot lock.robot --walks 0 --save missing/learned.robot")
      == CommandResult {
        exit_code: 1,
        stdout: golden("lock_manual"),
        stderr: "detective: the machine wasn't saved: missing/learned.robot: no such file or folder\n",
      }
  })
}

test "a save to a folder fails, and leaves the folder as it was" with scenarios {
  with_tool(() => {
    write_file("top", spinning_top)
    write_file("shelf/kept", "kept\n")
    expect run_command("--robot top --walks 0 --depth 1 --save shelf") == CommandResult {
      exit_code: 1,
      stdout: golden("top_manual"),
      stderr: "detective: the machine wasn't saved: shelf: it's a folder\n",
    }

    expect read_file("shelf/kept") == "kept\n"
  })
}

test "nothing is saved if the robot's file can't be read" with scenarios {
  with_tool(() => {
    expect run_command("--robot absent --save out")
      == CommandResult { exit_code: 1, stderr: "detective: absent: no such file or folder\n" }
    expect read_file("out") is none
  })
}

test "--save refuses a replay" with scenarios {
  with_tool(() => {
    result = run_command("--save out --replay ''")
    expect result.exit_code == 2 and result.stdout == "" and read_file("out") is none
    expect result.stderr.contains("--save can't be used with --replay")
  })
}

test "--save refuses the robot's own file" with scenarios {
  (name, contents) = each(("blink.robot", Text(blink)), ("windup", windup(31)))
  folder = each("", "./")
  with_tool(() => {
    write_file(name, contents)
    expect run_command("--robot {name} --save {folder}{name}")
      == refusal("--save names the robot's own file")
    expect read_file(name) == contents
  })
}

test "whatever fails, a saved file is the old one or the new one" with scenarios {
  with_tool(() => {
    write_file("out", "an older file")
    check_all_or_nothing("--robot blink.robot --walks 0 --depth 0 --save out")
  })
}

test "a save beside another save, or beside a reader, leaves a whole file" with scenarios {
  other =
    each("--states 2 --secret 0 --walks 0 --depth 0 --save out", "--robot out --replay EYES=1")
  with_tool(() => {
    write_file("out", "takes EYES=1 ARMS=0\nstate only 2 2 2 2 0\n")
    check_concurrent("--robot blink.robot --walks 0 --depth 0 --save out", other)
  })
}

// --- Rumors --------------------------------------------------------------------------------------

test "README.md's rumors bring the manual that it shows" with scenarios {
  with_tool(() => {
    secret = "EYES=1 ARMS=0 VOICE=0 ARMS=1 VOICE=2 ARMS=1 WHEELS=2"
    expect run_command("--secret 5 --rumor '{secret}' --rumor arms=2")
      == CommandResult { stdout: golden("default_rumors") }
  })
}

test "each rumor gets a line, and one whose answers are known is free" with scenarios {
  with_tool(() => {
    expect run_command("--robot blink.robot --rumor 'EYES=1 ARMS=3 EYES=2' --rumor ARMS=3")
      == CommandResult { stdout: golden("blink_rumors") }
  })
}

test "a rumor is tried to its end with no budget, and goes on the bill" with scenarios {
  with_tool(() => {
    write_file("clap.robot", clap)
    rumors = "--rumor ' arms=2  Arms=2 arms=2 ARMS=2 ARMS=1 ARMS=2' --rumor ARMS=1"
    expect run_command("--robot clap.robot --walks 0 --budget 0 {rumors} --save learned.robot")
      == CommandResult { stdout: golden("clap_rumors") }
    expect read_file("learned.robot")?.lines().last() == "state 1 3 3 3 3 1 ARMS=2:0"
  })
}

test "on a robot that dances at reset, a rumor takes 0 writes" with scenarios {
  with_tool(() => {
    write_file("jig.robot", jig)
    expect run_command("--robot jig.robot --walks 0 --depth 0 --rumor VOICE=0")
      == CommandResult { stdout: golden("jig_rumors") }
  })
}

test "a false rumor about a generated robot isn't an error" with scenarios {
  with_tool(() => {
    options = "--seed 3 --states 4 --commands 3 --secret 0 --walks 0 --depth 1"
    writes = "WHEELS=0 EYES=0 ARMS=0 ARMS=0 WHEELS=0 EYES=0 EYES=0 ARMS=0"
    expect run_command("{options} --rumor '{writes}'")
      == CommandResult { stdout: golden("danceless_rumors") }
  })
}

test "a dance that only a rumor finds is in the manual and the saved file" with scenarios {
  with_tool(() => {
    wiring = robot.generate(Model { seed: 1, states: 12, commands: 4, secret: 5 })
    route = wiring.dance() else panic("this robot has no dance")
    writes = wiring.commands.sequence_text(route.sequence)
    options = "--states 12 --commands 4 --secret 5 --walks 0 --depth 1"
    expect run_command(options).stdout.contains("No dance turned up")
    manual = run_command("{options} --rumor '{writes}' --save out").stdout
    expect manual.contains("- '{writes}' sets off the dance after {route.sequence.size} writes.")
    expect manual.ends_with(" --secret 5 --replay '{writes}'\n") and not manual.contains("--rumor")
    expect run_command("--robot out --replay '{writes}'").stdout.ends_with(" DANCING\n")
  })
}

test "a rumor opens a lock that's long enough to need tiebreakers" with scenarios {
  with_tool(() => {
    code: List<Str> = "101010001000100010010001110011010110011010111000".bytes.map(
      digit => if digit == '1' { "ARMS=0" } else { "EYES=0" }
    )
    write_file("lock48", lock_with(code))
    expect run_command("--robot lock48 --walks 0 --depth 0 --rumor '{code.join(" ")}'")
      == CommandResult { stdout: golden("long_lock_rumors") }
  })
}

// What a person would make of a replay, by looking down its STATUS column.
fn outcome_in(transcript: Str) -> Text {
  match transcript.lines()[1..].find_where(row => row.words().get(5) == "1") {
    none => "doesn't set off the dance"
    some(1) => "sets off the dance after 1 write"
    some(sent) => "sets off the dance after {sent} writes"
  }
}

test "what the manual says of a rumor is what a replay shows" (
  sketch: Sketch,
  gossip: Gossip,
  walks: Few,
  depth: Few,
  budget: u8,
) {
  wiring = sketch.machine()
  subject = Subject { wiring, command: "detective" }
  rumors = rumors_about(wiring, gossip)
    .filter(writes => not writes.is_empty())
    .map(writes => wiring.commands.sequence_text(writes))
  manual = report_on(subject, Options { ..no_options(), walks, depth, budget, rumors }).manual
  lines = rumors.map(writes => { "- '{writes}' {outcome_in(replay_on(subject, writes))}." })

  expect manual.cut_text("\nRUMORS\n").1.map(rest => Text(rest.cut_text("\n\nTHE BILL\n").0))
    == if lines.is_empty() { none } else { lines.join("\n") }
}

test "a bad rumor is refused, and nothing is saved" with scenarios {
  (options, complaint) = each(
    ("--robot blink.robot --rumor EYES=1 --rumor 'EYES=1 VOICE=2'", `accept the write "VOICE=2"`),
    ("--rumor 'EYES=1 STATUS=1'", `accept the write "STATUS=1"`),
    ("--rumor EYES=1,ARMS=1", `accept the write "EYES=1,ARMS=1"`),
    ("--rumor ' '", "--rumor needs at least one write"),
    ("--rumor EYES=1 --rumor ''", "--rumor needs at least one write"),
    ("--rumor '\t\r\n'", "--rumor needs at least one write"),
  )
  save = each("", " --save out")
  with_tool(() => {
    result = run_command("{options}{save}")
    expect result.exit_code == 2 and result.stdout == "" and read_file("out") is none
    expect result.stderr.contains(complaint)
  })
}

test "--rumor refuses a replay" with scenarios {
  with_tool(() => {
    result = run_command("--rumor EYES=1 --replay EYES=1")
    expect result.exit_code == 2 and result.stdout == ""
    expect result.stderr.contains("--rumor can't be used with --replay")
  })
}

// --- The advice when no dance turns up -----------------------------------------------------------

test "a dance that's too long for the walks brings the advice to try a rumor" with scenarios {
  with_tool(() => {
    write_file("windup", windup(31))
    expect run_command("--robot windup") == CommandResult { stdout: golden("windup_manual") }
  })
}

test "the advice is still there after a rumor that's one write too short" with scenarios {
  with_tool(() => {
    write_file("windup", windup(31))
    thirty = "EYES=0 ARMS=0 ".repeat(15)
    expect run_command("--robot windup --walks 0 --rumor '{thirty}' --save out")
      == CommandResult { stdout: golden("windup_rumors") }
  })
}

test "the advice is there even with no walks, but not once there's a dance" with scenarios {
  with_tool(() => {
    expect run_command("--seed 3 --states 4 --commands 3 --secret 0 --walks 0 --budget 0")
      == CommandResult { stdout: golden("unchecked_manual") }
    write_file("cups", two_cups)
    expect run_command("--robot cups --walks 0") == CommandResult { stdout: golden("cups_manual") }
  })
}

type Turns = Int where 1 <= it <= 60

test "whatever the walks miss is longer than the advice says, and following it finds the dance" (
  writes: Turns,
  depth: Few,
) {
  subject = robot_in_file("windup", windup(writes))
  options = Options { ..no_options(), walks: 1, depth }
  manual = report_on(subject, options).manual
  if not manual.contains("No dance turned up") {
    expect writes <= 30
    return
  }

  advice = manual.lines().last() else panic("nothing was printed")
  reach = advice.words().filter_map(word => word.to_int()).first()
  expect reach is some(longest) and longest < writes and advice.contains("--rumor")
  followed = report_on(subject, Options { ..options, rumors: ["ARMS=0 ".repeat(writes)] }).manual
  expect followed.contains("The shortest known way to set it off takes {writes} writes:")
}
