// These tests read the printed manual as its user would, and try what it says on the robot.
import random
import ./investigations { findings_for, spy_on }
import ./registers { Command }
import ./robot
import ./robot_file
import ./rumor { Rumor }
import ./samples { Few, Gossip, Sketch, all_sequences, combination_lock, rumors_about }

fn manual_for(wiring: Machine, effort: Effort, rumors: [Rumor] = []) -> Text {
  write(findings_for(wiring, effort, rumors), effort, "detective")
}

// Returns the words of each line in the table under a heading, beginning with its column names.
fn table_under(manual: Str, heading: Str) -> List<List<Str>> {
  section = manual.cut_text("\n{heading}\n").1 else panic("there's no {heading}")
  lines = section.split_text("\n\n").get(1) else panic("there's no table")
  lines.lines().map(line => line.words().list())
}

fn number(word: Str) -> Int { word.to_int() else panic("{word} isn't a number") }

fn writes_among(wiring: Machine, words: [Str]) -> List<Command> {
  words.filter_map(word => wiring.commands.parse(word))
}

fn registers_after(wiring: Machine, sequence: [Command]) -> List<Int> {
  reading = wiring.reading(wiring.run(0, sequence))
  Register.all.map(register => Int(reading.value(register)))
}

// The state that the printed transitions say that a sequence leads to.
fn printed_state(wiring: Machine, moves: [List<Str>], sequence: [Command]) -> Int {
  var state = 0
  for command in sequence {
    column = writes_among(wiring, moves[0]).find(command) else panic("a write has no column")
    cell = moves[state + 1][column + 1]
    if cell != "." { state = number(cell) }
  }

  state
}

// What the printed tables say that the registers will read.
fn look_up(
  wiring: Machine,
  state_rows: [List<Str>],
  moves: [List<Str>],
  sequence: [Command],
) -> List<Int> {
  state_rows[printed_state(wiring, moves, sequence) + 1][1..6].map(word => number(word))
}

// Returns the lines of the dance's walkthrough, with one space between their words.
fn walkthrough(manual: Str) -> List<Text> {
  table_under(manual, "THE SECRET DANCE").map(words => words.join(" "))
}

// The walkthrough that a sequence should have: its states are the printed table's, and its pictures
// are of the real robot.
fn walkthrough_for(wiring: Machine, moves: [List<Str>], sequence: [Command]) -> List<Text> {
  List.filled_by(sequence.size + 1, done => {
    action = if done == 0 { "reset" } else { wiring.commands.text(sequence[done - 1]) }
    picture = portrait.draw(wiring.reading(wiring.run(0, sequence[..done])))
    ending = if done == sequence.size { " ...and it's dancing!" } else { "" }
    "{action} state {printed_state(wiring, moves, sequence[..done])} {picture}{ending}"
  })
}

test "the manual is true to the robot, even when the checks were too weak to learn it" (
  sketch: Sketch,
  walks: Few,
  depth: Few,
  budget: u8,
  gossip: Gossip,
) {
  wiring = sketch.machine()
  effort = Effort { walks, depth, budget }
  (findings, spy) = spy_on(wiring, effort, rumors_about(wiring, gossip))
  manual = write(findings, effort, "detective")
  state_rows = table_under(manual, "STATES")
  moves = table_under(manual, "TRANSITIONS")
  expect manual.contains("all {count(spy.observed.size, "observation")} ")
  received = spy.bill()
  expect manual.contains("\n{count(received.resets, "reset")} and {count(received.pokes, "poke")} ")
  for sequence in spy.observed {
    expect look_up(wiring, state_rows, moves, sequence) == registers_after(wiring, sequence)
  }

  expect state_rows.size == moves.size
  for state, row in state_rows[1..] {
    route = writes_among(wiring, row)
    expect number(row[0]) == state and number(moves[state + 1][0]) == state
    expect printed_state(wiring, moves, route) == state
    expect row.has("DANCING") == (row[5] == "1")
    expect row[1..6].map(word => number(word)) == registers_after(wiring, route)
    for command in writes_among(wiring, moves[0]) {
      expect look_up(wiring, state_rows, moves, route + [command])
        == registers_after(wiring, route + [command])
    }
  }

  shortest =
    spy.observed.filter(seen => registers_after(wiring, seen)[4] == 1).map(seen => seen.size).min()
  expect manual.contains("No dance turned up") == (shortest is none)
  if shortest is some(length) {
    quoted = manual.cut_text("--replay '").1 else panic("the dance has no command")
    sequence = writes_among(wiring, quoted.cut('\'').0.words().list())
    expect sequence.size == length and registers_after(wiring, sequence)[4] == 1
    expect manual.contains("set it off takes {count(length, "write")}:")
    expect walkthrough(manual) == walkthrough_for(wiring, moves, sequence)
  }
}

test "a saved robot, read back, answers as the manual's tables say" (
  sketch: Sketch,
  walks: Few,
  depth: Few,
  budget: u16,
  gossip: Gossip,
) {
  wiring = sketch.machine()
  effort = Effort { walks, depth, budget }
  findings = findings_for(wiring, effort, rumors_about(wiring, gossip))
  manual = write(findings, effort, "detective")
  file = robot_file.write(findings.machine, caveat(findings))
  saved = robot_file.parse(file)
  state_rows = table_under(manual, "STATES")
  moves = table_under(manual, "TRANSITIONS")
  expect saved.commands == wiring.commands and saved.state_count() == state_rows.size - 1
  expect file.lines()[1] == "takes {moves[0][1..].join(" ")}"

  // This tries every cell of both tables, so no other sequence can disagree.
  for row in state_rows[1..] {
    for next in all_sequences(wiring.commands.count, 1) {
      sequence = writes_among(wiring, row) + next
      expect saved.run(0, sequence) == printed_state(wiring, moves, sequence)
      expect registers_after(saved, sequence) == look_up(wiring, state_rows, moves, sequence)
    }
  }

  expect number_after(file, "# Exact if the robot has at most ")
    == number_after(manual, "exact if the robot has at most ")
  expect file.starts_with("# No systematic test") == manual.contains(warning)
}

// Returns a file for a robot that behaves like this one. Each state has a twin and a random name,
// two states can't be reached, and all that may be in any order is shuffled.
fn disguise(wiring: Machine, edit rng: random.Rng) -> Text {
  commands = wiring.commands
  count = wiring.state_count()
  var names = List.filled_by(2 * count, at => "{if at % 2 == 0 { "s" } else { "S" }}{at / 2}")
  rng.shuffle(edit names)
  var lines = List<Text>()
  for at, name in names {
    state = u32(at % count)
    var moves = List<Text>()
    for command in commands.by_register() {
      target = names[wiring.next(state, command) + count * rng.below(2)]
      if target != name or rng.below(2) == 0 { moves.push("{commands.text(command)}:{target}") }
    }

    rng.shuffle(edit moves)
    values = Register.all.map(register => "{wiring.reading(state).value(register)}")
    lines.push("state {name}\t{values.join(" ")}  {moves.join(" ")}")
  }

  lines.push("state lost 3 3 3 3 1 {commands.text(0)}:{names[0]}")
  lines.push("state alone 2 2 2 2 0")
  rng.shuffle(edit lines[1..])
  var taken = commands.by_register().map(command => commands.text(command).lower_ascii())
  rng.shuffle(edit taken)
  "takes {taken.join(" ")}\r\n{lines.join("\n")}"
}

test "files whose robots behave alike get the same manual" (
  sketch: Sketch,
  seed: u64,
  walks: Few,
  depth: Few,
  budget: u16,
  gossip: Gossip,
) {
  var rng = random.new(seed)
  wiring = sketch.machine()
  effort = Effort { walks, depth, budget }
  rumors = rumors_about(wiring, gossip)
  expect manual_for(robot_file.parse(disguise(wiring, edit rng)), effort, rumors)
    == manual_for(wiring, effort, rumors)
}

// Returns the number that follows some words, if the manual has them.
fn number_after(manual: Str, words: Str) -> Int? {
  rest = try manual.cut_text(words).1
  number(rest.cut(' ').0.replace(",", ""))
}

// The findings' coverage is proved, so this is what ties the printed promises to the robot.
test "each number in the checks is the one that was found" (
  sketch: Sketch,
  walks: Few,
  depth: Few,
  budget: u16,
  gossip: Gossip,
) {
  wiring = sketch.machine()
  effort = Effort { walks, depth, budget }
  findings = findings_for(wiring, effort, rumors_about(wiring, gossip))
  manual = write(findings, effort, "detective")
  state_count = table_under(manual, "STATES").size - 1
  reached = findings.coverage.depth
  expect number_after(manual, "The detective found ") == state_count
  expect number_after(manual, "The tables predicted ") == findings.coverage.walks
  expect number_after(manual, "(register writes), for ") == findings.conjecture_count
  expect number_after(manual, "every sequence of up to ") == reached.map(hidden => hidden + 1)
  expect number_after(manual, "exact if the robot has at most ")
    == reached.map(hidden => state_count + hidden)
  expect manual.contains("No systematic test was finished") == (reached is none)
  expect number_after(manual, "The budget of ") == if reached == depth { none } else { Int(budget) }
  if findings.machine.dance() is none {
    expect number_after(manual, "Nothing up to ") == (reached else 0) + 1
  }
}

test "a generated robot's dance is shown write by write" {
  wiring = robot.generate(robot.Model { seed: each(1, 2, 3), states: 12, commands: 5, secret: 3 })
  manual = manual_for(wiring, Effort { walks: 0, depth: 2, budget: 1_000_000 })
  route = wiring.dance() else panic("this robot has no dance")
  sequence = writes_among(wiring, table_under(manual, "THE SECRET DANCE").map(words => words[0]))
  expect sequence.size == route.sequence.size
  expect walkthrough(manual)
    == walkthrough_for(wiring, table_under(manual, "TRANSITIONS"), sequence)
}

// Whether some transition really leads to the end of another route than the one that it names.
fn mixes_up_states(manual: Str, wiring: Machine) -> Bool {
  moves = table_under(manual, "TRANSITIONS")
  routes = table_under(manual, "STATES")[1..].map(row => writes_among(wiring, row))
  ends = routes.map(route => wiring.run(0, route))
  routes.any(route => writes_among(wiring, moves[0]).any(command => {
    ends.find(wiring.run(0, route + [command])) is some(state)
      and state != printed_state(wiring, moves, route + [command])
  }))
}

const warning = "a transition may name the wrong state"

test "it warns of a transition that the budget left unconfirmed" {
  wiring = robot.generate(robot.Model { seed: 242, states: 22, commands: 2, secret: 1 })
  manual = manual_for(wiring, Effort { walks: 3, depth: 0, budget: 135 })
  expect mixes_up_states(manual, wiring)
  expect manual.contains(warning)
}

test "whatever the effort, the transitions keep the listed states straight or the manual warns" {
  var rng = random.new(1), mixed_up = 0, unwarned = 0
  for seed in 0..u64(1500) {
    states = rng.between(20, 60)
    wiring = robot.generate(robot.Model { seed, states, commands: 2, secret: rng.below(4) })
    effort = Effort { walks: rng.below(10), depth: rng.below(2), budget: rng.below(4000) }
    manual = manual_for(wiring, effort)
    is_mixed_up = mixes_up_states(manual, wiring)
    expect manual.contains(warning) or not is_mixed_up
    if is_mixed_up { mixed_up += 1 }
    if not manual.contains(warning) { unwarned += 1 }
  }

  // The test would be empty if nothing went wrong, or if the manual always warned.
  expect mixed_up > 10 and unwarned > 100
}

// Its states all read differently, and its dance is ARMS=0 WHEELS=0 EYES=1.
fn small_robot() -> Machine {
  looks: [[registers.Value; 5]; 4] = [
    [0, 0, 0, 0, 0],
    [1, 2, 3, 0, 0],
    [2, 1, 1, 2, 0],
    [3, 3, 2, 1, 1],
  ]
  Machine.new(
    CommandSet.first(5),
    looks.map(values => registers.Reading.of(register => values[Int(register)])),
    [0, 1, 0, 0, 0] + [0, 1, 2, 1, 1] + [2, 1, 2, 2, 3] + [0, 0, 0, 0, 0],
  )
}

const small_manual: [u8] = embed "golden/small_manual.txt"

// Each of the 20 cells takes a run of its own, of 1 to 4 pokes. The first needs no second reset,
// and the first from the dance carries on from the run before it, which saves a reset and 3 pokes.
test "a small robot's whole manual is the one that was checked by hand" {
  manual = manual_for(small_robot(), Effort { walks: 0, depth: 0, budget: 1000 })
  expect manual == small_manual.utf8_lossy()
}

test "it says how far the checks reached, and admits that no dance turned up" {
  manual = manual_for(combination_lock(4), Effort { walks: 0, depth: 2, budget: 1000 })
  expect manual.contains("every sequence of up to 3 writes was tried")
  expect manual.contains("exact if the robot has at most 3 states")
  expect manual.contains("No dance turned up. Nothing up to 3 writes long")
  expect not manual.contains("ran out")
}

test "it reports the depth that was reached, and not the one that was asked for" {
  manual = manual_for(combination_lock(40), Effort { walks: 0, depth: 9, budget: 200 })
  expect manual.contains("exact if the robot has at most 4 states")
  expect manual.contains("The budget of 200 pokes ran out before depth 9 was checked")
}

test "with no budget, it promises nothing" {
  manual = manual_for(combination_lock(4), Effort { walks: 9, depth: 2, budget: 0 })
  expect manual.contains("predicted 0 random walks")
    and manual.contains("No systematic test was finished")
  expect manual.contains("Nothing up to 1 write long") and not manual.contains("exact")
}

test "rumors have a section of their own, just before the bill" {
  effort = Effort { walks: 0, depth: 0, budget: 1000 }
  manual = manual_for(small_robot(), effort, [[1, 2, 4, 0], [4], [4]])
  expect manual.contains("""
    may surprise you.

    RUMORS
    - 'ARMS=0 WHEELS=0 EYES=1 EYES=0' sets off the dance after 3 writes.
    - 'EYES=1' doesn't set off the dance.
    - 'EYES=1' doesn't set off the dance.

    THE BILL
    """)
}

test "a long rumor's count is worded like the manual's others" {
  writes: Rumor = List.filled(1000, 0) + [1, 1, 1, 1]
  manual = manual_for(combination_lock(4), Effort { walks: 0, depth: 0, budget: 0 }, [writes])
  expect manual.contains("' sets off the dance after 1,004 writes.\n")
}
