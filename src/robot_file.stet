// The text format for a robot:
//
//     # A blink wakes it.
//     takes EYES=1 EYES=2
//     state asleep 0 0 0 0 0 EYES=1:awake
//     state awake 1 0 0 0 0 EYES=2:asleep
import ./machine { Machine, State, max_states }
import ./registers { CommandSet, Reading, Register, Value, Write, max_commands }

// Lines count from 1, and the skipped ones count too.
pub data Malformed { line: Int, problem: Text }

const blank = ascii_set(" \t")
const name_characters = ascii_set_where(c => c is 'a'..='z' | 'A'..='Z' | '0'..='9' | '_' | '-')

// A line that isn't skipped.
data Line { number: Int, words: List<Str> }

fn Line.malformed(self, problem: Str) -> Malformed { Malformed { line: @number, problem } }

// A state as its line has it, with the name of the state that each command leads to.
data Draft { line: Int, name: Str, reading: Reading, targets: List<Str> }

pub fn parse(text: Str) -> Machine {
  lines = lines_to_read(text)
  first = lines.first() else fail Malformed { line: 1, problem: "there's no takes line" }
  commands = parse_takes(first)
  if lines.size == 1 { fail first.malformed("no state line follows") }

  var drafts = List<Draft>(), state_named = Map<Text, State>()
  for line in lines[1..] {
    draft = parse_state(line, commands)
    if state_named.has(draft.name) {
      fail line.malformed("there's already a state named '{draft.name}'")
    }

    if drafts.size == max_states {
      fail line.malformed("there are more than {max_states.with_commas()} states")
    }

    state_named[draft.name] = u32(drafts.size)
    drafts.push(draft)
  }

  // A write may lead to a later line, so the names are looked up last.
  var targets = List<State>()
  for draft in drafts {
    for name in draft.targets {
      targets.push(state_named.get(name)
        else fail Malformed { line: draft.line, problem: "there's no state named '{name}'" })
    }
  }

  Machine.new(commands, drafts.map(draft => draft.reading), targets)
}

fn lines_to_read(text: Str) -> List<Line> {
  var lines = List<Line>()
  for at, line in text.lines() {
    words = line.split_in(blank).filter(word => not word.is_empty())
    if words.first() is some(first) and not first.starts_with("#") {
      lines.push(Line { number: at + 1, words })
    }
  }

  lines
}

fn parse_takes(line: Line) -> CommandSet {
  if line.words[0] != "takes" {
    fail line.malformed("expected a takes line first, but found '{line.words[0]}'")
  }

  var writes = List<Write>()
  for word in line.words[1..] {
    write = registers.parse_write(word) else fail line.malformed("'{word}' isn't a write")
    if writes.has(write) { fail line.malformed("{write.text()} appears twice") }
    writes.push(write)
  }

  CommandSet.of(writes) else fail line.malformed("a robot takes 2 to {max_commands} writes")
}

fn parse_state(line: Line, commands: CommandSet) -> Draft {
  words = line.words
  if words[0] != "state" {
    fail line.malformed("expected a state line, but found '{words[0]}'")
  }

  moves_start = 2 + Register.all.size
  if words.size < moves_start {
    fail line.malformed("a state needs a name, and what EYES, ARMS, WHEELS, VOICE and STATUS read")
  }

  name = words[1]
  if not name.bytes.all(byte => name_characters.has(byte)) {
    fail line.malformed("the name '{name}' may have only ASCII letters, digits, _ and -")
  }

  values = Register.all.map(register => parse_register(line, register, words[2 + Int(register)]))
  var moves = Map<registers.Command, Str>()
  for word in words[moves_start..] {
    (write, some(target)) =
      word.cut(':') else fail line.malformed("expected WRITE:STATE, but found '{word}'")
    command = commands.parse(write)
      else fail line.malformed("'{write}' isn't a write that this robot takes")
    if moves.has(command) {
      fail line.malformed("{commands.text(command)} appears twice")
    }

    moves[command] = target
  }

  Draft {
    line: line.number,
    name,
    reading: Reading.of(register => values[Int(register)]),
    targets: List.filled_by(commands.count, command => moves.get(u8(command)) else name),
  }
}

fn parse_register(line: Line, register: Register, word: Str) -> Value {
  highest = if register is :status { 1 } else { 3 }
  if registers.parse_value(word) is some(value) and value <= highest { return value }
  fail line.malformed("{register.label} reads 0 to {highest}, and not '{word}'")
}

// The states are named by their numbers, and a write that changes nothing is left out.
pub fn write(machine: Machine, comment: Str) -> Text {
  // Nothing proves that the text is built rightly. This holds because the text is read back below,
  // and it's here so that a change which drops or weakens that check fails to prove.
  claim parse(result) == machine

  commands = machine.commands
  columns = commands.by_register()
  var text = "# {comment}\ntakes {commands.sequence_text(columns)}\n"
  for state in 0..u32(machine.state_count()) {
    text.add("state {state}")
    for register in Register.all { text.add(" {machine.reading(state).value(register)}") }
    for command in columns {
      target = machine.next(state, command)
      if target != state { text.add(" {commands.text(command)}:{target}") }
    }

    text.add("\n")
  }

  // A claim never runs, so this is what keeps a wrong text from being saved.
  is_faithful = (parse(text) == machine) catch _ { false }
  if not is_faithful {
    panic("the robot file wouldn't read back as the same machine")
  }

  text
}
