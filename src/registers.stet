// The robot's pins and register map, which is all that the detective knows of it beforehand.

// The only way to reach a robot.
pub port Bus {
  reset()
  write(register: Register, value: Value)
  read(register: Register) -> Value
}

// A register's position is its address. Writing one of the first four asks that part to do
// something, and reading it back tells what the part is really doing. STATUS can only be read.
pub table Register | label: Str | meanings: [Str; 4] {
  eyes             | "EYES"     | ["shut", "open", "wide", "starry"]
  arms             | "ARMS"     | ["down", "up", "out", "waving"]
  wheels           | "WHEELS"   | ["still", "forward", "backward", "spinning"]
  voice            | "VOICE"    | ["quiet", "humming", "beeping", "singing"]
  status           | "STATUS"   | ["not dancing", "dancing", "", ""]
}

// Every register is two bits wide.
pub type Value = u8 where it <= 3

const writable_registers = 4
pub const max_commands = 16

// A command is one register write. They're numbered across the registers first, so a robot that
// accepts the first 12 takes the values 0 to 2 in each.
pub type Command = u8 where it < max_commands
pub type CommandCount = Int where 2 <= it <= max_commands

pub fn register_of(command: Command) -> Register { Register.all[command % writable_registers] }

pub fn value_of(command: Command) -> Value { command / writable_registers }

pub fn command_for(register: Register, value: Value) -> Command? {
  if register is :status { return none }
  u8(Int(value) * writable_registers + Int(register))
}

pub fn command_text(command: Command) -> Text { "{register_of(command).label}={value_of(command)}" }

pub fn sequence_text(sequence: [Command]) -> Text {
  sequence.map(command => command_text(command)).join(" ")
}

// Reads a write such as "ARMS=1", in either case. Returns none unless a robot with this many
// commands accepts it.
pub fn parse_command(text: Str, command_count: CommandCount) -> Command? {
  for number in 0..command_count {
    if text.equals_no_case_ascii(command_text(u8(number))) { return u8(number) }
  }

  none
}

// What all the registers held at one moment, with two bits for each.
pub type Reading { bits: u16 }

pub Reading is Equal

pub inline fn Reading.of(value_in: fn(Register) -> Value) -> Reading {
  var bits = u16(0)
  for register in Register.all { bits |= u16(value_in(register)) << (2 * Int(register)) }
  Reading { bits }
}

pub fn Reading.value(self, register: Register) -> Value { u8((@bits >> (2 * Int(register))) & 3) }

pub fn Reading.is_dancing(self) -> Bool { @value(:status) == 1 }

pub fn send(command: Command) {
  claim Bus.write.calls.size == 1
  claim before Bus.write(register, value) { command_for(register, value) == command }

  Bus.write(register_of(command), value_of(command))
}

pub fn read_all() -> Reading {
  claim is_what_was_read(result)

  Reading.of(register => Bus.read(register))
}

// Whether every register was read from the bus, and gave what the reading has.
pub spec fn is_what_was_read(reading: Reading) -> Bool {
  every register: Register { Bus.read(register) called }
    and every Bus.read(register) returned value { reading.value(register) == value }
}
