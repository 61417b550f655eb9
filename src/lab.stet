// Experiments on the robot. Every question goes through here, so that each answer is written down
// and is paid for once.
import ./machine { Machine }
import ./notebook { Entry, Notebook, Observation, sent_before }
import ./probe { Bill, Probe, Sighting }
import ./registers { Bus, Command, CommandSet, Reading }

pub type Lab {
  pub readonly notebook: Notebook,
  pub readonly probe: Probe,
  // Scratch space for `drive`, which is kept to save an allocation in each experiment.
  backlog: List<Command> = [],
}
  claim is_faithful(@notebook.observations, @probe.sightings)
  // The robot is still where the newest observation left it.
  claim @probe.since_reset == sent_before(@notebook.observations, @notebook.observations.size - 1)
  claim @backlog.is_empty()
  // No observation is ever changed or lost.
  claim every method {
    (old @notebook.observations).is_prefix_of(@notebook.observations)
  }

// Whether there's an entry for each time that the robot was read, and no other, with the writes
// that it had been sent since its reset and what it showed.
pub spec fn is_faithful(observations: [Observation], sightings: [Sighting]) -> Bool {
  observations.size == sightings.size and every entry in 0..observations.size {
    sightings[entry].writes == sent_before(observations, entry)
      and sightings[entry].reading == observations[entry].reading
  }
}

pub spec fn Lab.has(self, entry: Entry) -> Bool { entry < @probe.sightings.size }

// What the robot had been sent, since its reset, when an entry was made.
pub spec fn Lab.writes(self, entry: Entry) -> [Command] {
  if @has(entry) { @probe.sightings[entry].writes } else { [] }
}

// Whether the robot was read after a reset and exactly these writes.
pub spec fn Lab.has_seen(self, writes: [Command]) -> Bool {
  any seen in @probe.sightings { seen.writes == writes }
}

pub spec fn Lab.grew_from(self, earlier: Lab) -> Bool {
  earlier.probe.sightings.is_prefix_of(@probe.sightings)
    and earlier.probe.bill.pokes <= @probe.bill.pokes
}

// What was once seen stays seen.
pub proof fn Lab.remembers(self, earlier: Lab, writes: [Command]) {
  about @grew_from(earlier), earlier.has_seen(writes)
  claim if @grew_from(earlier) and earlier.has_seen(writes) { @has_seen(writes) }
}

// Whether a machine predicts all that the robot ever showed.
pub spec fn Lab.agrees_with(self, machine: Machine) -> Bool {
  every seen in @probe.sightings { machine.reading_after(seen.writes) == seen.reading }
}

// The robot was also read after each write on the way to a sighting.
pub proof fn Lab.saw_the_way(self, writes: [Command], length: Int) {
  require @has_seen(writes) and 0 <= length <= writes.size
  decreases writes.size
  claim @has_seen(writes[..length])

  if length < writes.size { @saw_the_way(writes[..writes.size - 1], length) }
}

pub fn Lab.open(commands: CommandSet) -> Lab {
  var probe = Probe.attach(commands)
  after_reset = probe.look()
  Lab { notebook: Notebook.new(after_reset), probe }
}

pub fn Lab.bill(self) -> Bill { @probe.bill }

pub fn Lab.reading(self, entry: Entry) -> Reading { @notebook.reading(entry) }

// Returns the entry for a sequence with one more command. It only tries that on the robot if the
// notebook doesn't have it.
pub fn Lab.step(edit self, previous: Entry, command: Command) -> Entry {
  spec asked = (old self).writes(previous) + [command]
  require previous < @notebook.observations.size
  claim notebook.extends(@notebook.observations, result, previous, command)
  claim @has(result) and @writes(result) == asked
  claim @grew_from(old self)

  // The bill counts exactly what the robot receives, and a known answer costs nothing.
  claim @bill().resets == (old @probe.bill).resets + Bus.reset.calls.size
  claim @bill().pokes == (old @probe.bill).pokes + Bus.write.calls.size
  claim if (old self).has_seen(asked) { Bus.reset never called and Bus.write never called }

  // A new answer costs no more than sending its sequence once.
  claim Bus.reset.calls.size <= 1 and Bus.write.calls.size <= asked.size

  if @notebook.find(previous, command) is some(entry) { return entry }

  // Extending the newest observation needs no reset.
  if previous != @notebook.observations.size - 1 {
    drive(edit @probe, edit @backlog, @notebook, previous)
  }

  @probe.poke(command)
  reading = @probe.look()
  @notebook.record(Observation { previous, command, reading })
}

pub fn Lab.follow(edit self, from: Entry, sequence: [Command]) -> Entry {
  var entry = from
  for command in sequence { entry = @step(entry, command) }
  entry
}

// Takes the robot from reset to the end of a known sequence, without reading it on the way.
fn drive(edit probe: Probe, edit backlog: List<Command>, known: Notebook, target: Entry) {
  spec sequence = sent_before(known.observations, target)
  proved require backlog.is_empty()
  claim probe.since_reset == sequence and backlog.is_empty()
  claim probe.sightings == old probe.sightings
  claim Bus.reset.calls.size == 1 and probe.bill.resets == old probe.bill.resets + 1
  claim Bus.write.calls.size == sequence.size
    and probe.bill.pokes == old probe.bill.pokes + sequence.size

  probe.reset()
  known.trace_back(target, edit backlog)
  while backlog.pop() is some(command) {
    // The backlog holds the rest of the sequence, last command first.
    invariant probe.since_reset + backlog.reversed() == sequence
    invariant Bus.write.calls.size == probe.since_reset.size

    probe.poke(command)
  }
}
