// Experiments on the robot. Every question goes through here, so that each answer is written down
// and is paid for once.
import ./notebook { Entry, Notebook, Observation }
import ./registers { Bus, Command, CommandCount, Reading }

// What the robot has received. A poke is one register write.
pub data Bill { resets: Size = 0, pokes: Size = 0 }

pub type Lab {
  pub readonly command_count: CommandCount,
  pub readonly notebook: Notebook,
  pub readonly bill: Bill,
  // Scratch space for `drive_to`, which is kept to save an allocation in each experiment.
  backlog: List<Command> = [],
}

pub fn Lab.open(command_count: CommandCount) -> Lab {
  Bus.reset()
  Lab { command_count, notebook: Notebook.new(registers.read_all()), bill: Bill { resets: 1 } }
}

pub fn Lab.reading(self, entry: Entry) -> Reading { @notebook.reading(entry) }

// Returns the entry for a sequence with one more command. It only tries that on the robot if the
// notebook doesn't have it.
pub fn Lab.step(edit self, previous: Entry, command: Command) -> Entry {
  // The bill counts exactly what the robot receives, and a known answer costs nothing.
  claim @bill.resets == old @bill.resets + Bus.reset.calls.size
  claim @bill.pokes == old @bill.pokes + Bus.write.calls.size
  claim if notebook.has_tried(old @notebook.observations, previous, command) {
    Bus.reset never called and Bus.write never called
  }

  // No observation is ever changed or lost.
  claim @notebook.observations.starts_with(old @notebook.observations)

  if @notebook.find(previous, command) is some(entry) { return entry }

  // The robot is still where the newest observation left it, so extending that needs no reset.
  if previous != @notebook.observations.size - 1 { @drive_to(previous) }
  @poke(command)
  @notebook.record(Observation { previous, command, reading: registers.read_all() })
}

pub fn Lab.follow(edit self, from: Entry, sequence: [Command]) -> Entry {
  var entry = from
  for command in sequence { entry = @step(entry, command) }
  entry
}

// Takes the robot from reset to the end of a known sequence, without reading it on the way.
fn Lab.drive_to(edit self, target: Entry) {
  Bus.reset()
  @bill.resets += 1
  @notebook.trace_back(target, edit @backlog)
  while @backlog.pop() is some(command) { @poke(command) }
}

fn Lab.poke(edit self, command: Command) {
  registers.send(command)
  @bill.pokes += 1
}
