// The robot's pins and register map, which is all that the detective knows of it beforehand.

// The only way to reach a robot.
pub port Bus {
  reset()
  write(register: Register, value: Value)
  read(register: Register) -> Value
}

// A register's position is its address. Writing one of the first four asks that part to do
// something, and reading it back tells what the part is really doing. STATUS can only be read.
pub table Register | label: Str | meanings: [Str; 4] {
  eyes             | "EYES"     | ["shut", "open", "wide", "starry"]
  arms             | "ARMS"     | ["down", "up", "out", "waving"]
  wheels           | "WHEELS"   | ["still", "forward", "backward", "spinning"]
  voice            | "VOICE"    | ["quiet", "humming", "beeping", "singing"]
  status           | "STATUS"   | ["not dancing", "dancing", "", ""]
}

// Every register is two bits wide.
pub type Value = u8 where it <= 3

const writable_registers = 4
pub const max_commands = 16

pub data Write { register: Register, value: Value }

pub fn Write.text(self) -> Text { "{@register.label}={@value}" }

// Writes rank by value and then by register. STATUS can't be written, so it has no rank.
fn Write.rank(self) -> Command? {
  if @register is :status { return none }
  u8(Int(@value) * writable_registers + Int(@register))
}

fn write_ranked(rank: Command) -> Write {
  Write { register: Register.all[rank % writable_registers], value: rank / writable_registers }
}

// Reads a write such as "ARMS=1", in either case.
pub fn parse_write(text: Str) -> Write? {
  (label, some(digit)) = text.cut('=') else return none
  register = try Register.all.first_where(known => label.equals_no_case_ascii(known.label))
  if register is :status { return none }
  Write { register, value: try parse_value(digit) }
}

pub fn parse_value(text: Str) -> Value? {
  if text.size == 1 { Value.of(try text.parse_digits(10)) } else { none }
}

// A command is a write that a robot takes, as its position in that robot's CommandSet.
pub type Command = u8 where it < max_commands
pub type CommandCount = Int where 2 <= it <= max_commands

// The writes that a robot takes, in the order of their ranks.
pub type CommandSet {
  pub readonly count: CommandCount,
  writes: List<Write>,
  // Each poke looks its command up, and a search of `writes` would slow that down.
  command_by_rank: [Command?; max_commands],
}
  claim @writes.size == @count
  claim are_ranked(@writes) and is_index(@command_by_rank, @writes)

// Whether they can all be written, and are in order by value and then register, with no repeats.
spec fn are_ranked(writes: [Write]) -> Bool {
  every later in 0..writes.size {
    writes[later].register != :status and every earlier in 0..later {
      (writes[earlier].value, Int(writes[earlier].register))
        < (writes[later].value, Int(writes[later].register))
    }
  }
}

spec fn is_index(command_by_rank: [Command?; max_commands], writes: [Write]) -> Bool {
  every command in 0..writes.size {
    writes[command].rank() is some(rank)
      and command_by_rank[rank] is some(found)
      and found == command
  }
    and every rank in 0..max_commands {
      if command_by_rank[rank] is some(command) {
        command < writes.size and writes[command] == write_ranked(u8(rank))
      }
    }
}

pub CommandSet is Equal

// Returns none unless there are at least two different writes. Their order doesn't matter.
pub fn CommandSet.of(taken: [Write]) -> CommandSet? {
  claim if result is some(commands) {
    every write: Write {
      (commands.find(write) is not none) == (taken.has(write) and write.register != :status)
    }
  }

  var writes = List<Write>(), command_by_rank: [Command?; max_commands] = [none; max_commands]
  for rank in 0..max_commands {
    invariant writes.size <= rank and are_ranked(writes) and is_index(command_by_rank, writes)
    invariant every at in 0..max_commands {
      (command_by_rank[at] is not none) == (at < rank and taken.has(write_ranked(u8(at))))
    }

    write = write_ranked(u8(rank))
    if not taken.has(write) { continue }
    command_by_rank[rank] = u8(writes.size)
    writes.push(write)
  }

  CommandSet { count: try CommandCount.of(writes.size), writes, command_by_rank }
}

// The writes that rank first. So 12 of them are the values 0 to 2 in each register.
pub fn CommandSet.first(count: CommandCount) -> CommandSet {
  CommandSet.of(List.filled_by(count, rank => write_ranked(u8(rank))))
    else panic("each rank has a write of its own")
}

pub fn CommandSet.write(self, command: Command) -> Write { @writes[command] }

// Returns none for a write that the robot doesn't take.
pub fn CommandSet.find(self, write: Write) -> Command? {
  claim every command: Command {
    (result == command) == (command < @count and @write(command) == write)
  }

  @command_by_rank[try write.rank()]
}

pub fn CommandSet.parse(self, text: Str) -> Command? { @find(try parse_write(text)) }

pub data UnknownWrite { text: Text }

// Reads writes that are separated by spaces, as the manual prints them.
pub fn CommandSet.parse_sequence(self, text: Str) -> List<Command> {
  var sequence = List<Command>()
  for word in text.words() {
    sequence.push(@parse(word) else fail UnknownWrite { text: word })
  }

  sequence
}

pub fn CommandSet.text(self, command: Command) -> Text { @write(command).text() }

pub fn CommandSet.sequence_text(self, sequence: [Command]) -> Text {
  sequence.map(command => @text(command)).join(" ")
}

// The order in which they're listed for a person.
pub fn CommandSet.by_register(self) -> List<Command> {
  List
    .filled_by(@count, number => Command(number))
    .sorted_by(command => Int(@write(command).register))
}

// What all the registers held at one moment, with two bits for each.
pub type Reading { bits: u16 }

pub Reading is Equal

pub inline fn Reading.of(value_in: fn(Register) -> Value) -> Reading {
  var bits = u16(0)
  for register in Register.all { bits |= u16(value_in(register)) << (2 * Int(register)) }
  Reading { bits }
}

pub fn Reading.value(self, register: Register) -> Value { u8((@bits >> (2 * Int(register))) & 3) }

pub fn Reading.is_dancing(self) -> Bool { @value(:status) == 1 }

pub fn send(write: Write) {
  claim Bus.write.calls.size == 1
  claim before Bus.write(register, value) { Write { register, value } == write }

  Bus.write(write.register, write.value)
}

pub fn read_all() -> Reading {
  claim is_what_was_read(result)

  Reading.of(register => Bus.read(register))
}

// Whether every register was read from the bus, and gave what the reading has.
pub spec fn is_what_was_read(reading: Reading) -> Bool {
  every register: Register { Bus.read(register) called }
    and every Bus.read(register) returned value { reading.value(register) == value }
}
