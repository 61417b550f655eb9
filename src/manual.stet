// Writes the manual. The long tables come first, so that the dance is what's left on the screen.
import unicode
import ./attack { Effort, walk_length }
import ./detective { Findings }
import ./machine { Machine, Route }
import ./portrait
import ./registers { CommandSet, Register }
import ./rumor { Verdict }

// `robot_command` is the command line that gives this robot.
pub fn write(findings: Findings, effort: Effort, robot_command: Str) -> Text {
  machine = findings.machine
  var sections: List<Text> = [
    "THE MISSING MANUAL\nfor the toy robot of `{robot_command}`\n",
    register_map(machine.commands),
    states(machine),
    transitions(machine),
    checks(findings, effort),
    rumors(findings.verdicts, machine.commands),
    bill(findings),
    if machine.dance() is some(route) {
      dance(machine, route, robot_command)
    } else {
      no_dance(findings)
    },
  ]

  sections.retain(section => not section.is_empty())
  sections.join("\n")
}

fn register_map(commands: CommandSet) -> Text {
  var rows: List<List<Text>> = [
    ["address", "name", "takes", "reads 0", "reads 1", "reads 2", "reads 3"],
  ]
  for register in Register.all {
    values = commands.by_register()
      .map(command => commands.write(command))
      .filter(write => write.register == register)
      .map(write => "{write.value}")
    takes = if values.is_empty() { "nothing" } else { values.join(" ") }
    var row: List<Text> = ["{Int(register)}", "{register.label}", takes]
    for meaning in register.meanings { row.push(meaning) }
    rows.push(row)
  }

  """
    REGISTERS
    A write is only a request. Read the registers back to see what the robot is really doing.

    {unicode.format_table(rows, [])}
    """
}

fn states(machine: Machine) -> Text {
  var rows: List<List<Text>> = [["state"] + portrait.headings() + ["route from reset"]]
  for route in machine.routes().sorted_by(route => route.state) {
    rows.push(
      ["{route.state}"]
        + portrait.cells(machine.reading(route.state))
        + [route_text(route, machine.commands)]
    )
  }

  found = count(machine.state_count(), "state")
  """
    STATES
    The detective found {found}. States that read the same differ in what they do later.

    {unicode.format_table(rows, [])}
    """
}

fn transitions(machine: Machine) -> Text {
  commands = machine.commands.by_register()
  var rows: List<List<Text>> = [["state"] + commands.map(command => machine.commands.text(command))]
  for state in 0..u32(machine.state_count()) {
    rows.push(
      ["{state}"] + commands.map(command => {
        target = machine.next(state, command)
        if target == state { "." } else { "{target}" }
      })
    )
  }

  """
    TRANSITIONS
    The state that each write leads to. A dot means that the robot stays as it is.

    {unicode.format_table(rows, [])}
    """
}

fn checks(findings: Findings, effort: Effort) -> Text {
  coverage = findings.coverage
  observations = count(findings.lab.notebook.observations.size, "observation")
  var text = """
    HOW FAR THE CHECKS REACHED
    - The tables reproduce all {observations} that were made.
    - Each route was replayed from reset, and so was each write after it.
    - The tables predicted {count(coverage.walks, "random walk")} of {walk_length} writes.

    """
  if coverage.depth is some(depth) {
    text.add("""
      - After each route, every sequence of up to {count(depth + 1, "write")} was tried, and
        further writes tested which state it ended in.
      - So this manual is exact if the robot has at most {most_states(findings, depth)}. If it has more,
        some may be hidden too deeply for these checks, and other sequences may surprise you.

      """)
  } else {
    text.add("""
      - No systematic test was finished, so a transition may name the wrong state, though it will
        be one that reads the same, and other sequences may surprise you.

      """)
  }

  if coverage.depth != effort.depth {
    budget = count(effort.budget, "poke")
    text.add("- The budget of {budget} ran out before depth {effort.depth} was checked.\n")
  }

  text
}

// How far the machine can be trusted, in one line, for a reader who doesn't have the manual.
pub fn caveat(findings: Findings) -> Text {
  if findings.coverage.depth is some(depth) {
    "Exact if the robot has at most {most_states(findings, depth)}."
  } else {
    "No systematic test was finished, so a transition may name the wrong state."
  }
}

fn most_states(findings: Findings, depth: Size) -> Text {
  count(findings.machine.state_count() + depth, "state")
}

// It's empty if there were none.
fn rumors(verdicts: [Verdict], commands: CommandSet) -> Text {
  if verdicts.is_empty() { return "" }
  var text = "RUMORS\n"
  for verdict in verdicts {
    outcome = if verdict.danced_after is some(sent) {
      "sets off the dance after {count(sent, "write")}"
    } else {
      "doesn't set off the dance"
    }

    text.add("- '{commands.sequence_text(verdict.writes)}' {outcome}.\n")
  }

  text
}

fn bill(findings: Findings) -> Text {
  resets = count(findings.lab.bill().resets, "reset")
  pokes = count(findings.lab.bill().pokes, "poke")
  """
    THE BILL
    {resets} and {pokes} (register writes), for {count(findings.conjecture_count, "conjecture")}.

    """
}

fn dance(machine: Machine, route: Route, robot_command: Str) -> Text {
  var rows: List<List<Text>> = [["", "reset", "state 0", portrait.draw(machine.reading(0))]]
  for at, command in route.sequence {
    state = machine.run(0, route.sequence[..at + 1])
    rows.push([
      "",
      machine.commands.text(command),
      "state {state}",
      portrait.draw(machine.reading(state)),
    ])
  }

  """
    THE SECRET DANCE
    The shortest known way to set it off takes {count(route.sequence.size, "write")}:

    {unicode.format_table(rows, []).trim_end()}  ...and it's dancing!

    See for yourself:
      {robot_command} --replay '{machine.commands.sequence_text(route.sequence)}'

    """
}

fn no_dance(findings: Findings) -> Text {
  // Each single write is tried after each route, whatever the budget.
  reach = if findings.coverage.depth is some(depth) { depth + 1 } else { 1 }
  """
    THE SECRET DANCE
    No dance turned up. Nothing up to {count(reach, "write")} long sets one off after any route.
    This robot may have no dance, or may hide it deeper.
    To look further, raise --depth, --walks or --budget.
    A walk ends {walk_length} writes after its route, so try any longer sequence with --rumor.

    """
}

fn route_text(route: Route, commands: CommandSet) -> Text {
  if route.sequence.is_empty() { "(no writes)" } else { commands.sequence_text(route.sequence) }
}

fn count(number: Int, noun: Str) -> Text {
  "{number.with_commas()} {noun}{if number == 1 { "" } else { "s" }}"
}
