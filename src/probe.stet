// The detective's end of the bus. It counts what the robot receives, and for the proofs it also
// keeps a record of what the robot was sent and what it showed, which is never built.
import ./registers { Bus, Command, CommandSet, Reading, Write }

// What the robot has received. A poke is one register write.
pub data Bill { resets: Size = 0, pokes: Size = 0 }

// The robot showed `reading` when it had been reset and then sent exactly `writes`.
pub spec data Sighting { writes: List<Command>, reading: Reading }

// It's unique because a copy would go stale as soon as the other one touched the robot.
pub unique type Probe {
  pub readonly commands: CommandSet,
  pub readonly bill: Bill,
  pub readonly since_reset: ProofOnly<List<Command>>,
  pub readonly sightings: ProofOnly<List<Sighting>>,
}
  // The bill counts exactly what the robot receives.
  claim every method { @bill.resets == old @bill.resets + Bus.reset.calls.size }
  claim every method { @bill.pokes == old @bill.pokes + Bus.write.calls.size }
  // A poke sends one of these writes, and nothing else sends any.
  claim every method { @commands == old @commands }
  // The record can't fall behind the robot.
  claim every method except [reset, poke] {
    Bus.reset never called and Bus.write never called and @since_reset == old @since_reset
  }
  claim every method except [look] { Bus.read never called and @sightings == old @sightings }

// Resets the robot, since nothing is known of what it was sent before.
pub fn Probe.attach(take commands: CommandSet) -> Probe {
  claim Bus.reset.calls.size == 1 and Bus.write never called and Bus.read never called
  claim result.bill == Bill { resets: 1, pokes: 0 }
  claim result.commands == old commands
  claim result.since_reset == [] and result.sightings == []

  Bus.reset()
  Probe {
    commands,
    bill: Bill { resets: 1 },
    since_reset: proof_only([]),
    sightings: proof_only([]),
  }
}

pub fn Probe.reset(edit self) {
  claim Bus.reset.calls.size == 1 and Bus.write never called
  claim @since_reset == []

  Bus.reset()
  @bill.resets += 1
  @since_reset = proof_only([])
}

pub fn Probe.poke(edit self, command: Command) {
  claim Bus.write.calls.size == 1 and Bus.reset never called
  claim before Bus.write(register, value) {
    (old @commands).find(Write { register, value }) == command
  }

  claim @since_reset == old @since_reset + [command]

  registers.send(@commands.write(command))
  @bill.pokes += 1
  @since_reset = proof_only(@since_reset + [command])
}

pub fn Probe.look(edit self) -> Reading {
  claim registers.is_what_was_read(result)
  claim @sightings == old @sightings + [Sighting { writes: @since_reset, reading: result }]

  reading = registers.read_all()
  @sightings = proof_only(@sightings + [Sighting { writes: @since_reset, reading }])
  reading
}
