// Every observation that the detective has made, as a tree of the sequences that it has tried.
import ./machine { Machine, State }
import ./registers { Command, Reading, max_commands }

part proofs/notebook

// The position of an observation, which also stands for the sequence that led to it.
pub type Entry = u32

// The entry for the empty sequence, which has the reading just after a reset.
pub const start: Entry = 0

// What the robot read when `command` followed the sequence of `previous`. The first observation has
// only a reading.
pub data Observation { previous: Entry, command: Command, reading: Reading }

// The entries that extend a sequence by one command. Most sequences are the tail of a single test,
// so only the few that branch pay for a fork.
type Followers = nobody | one(Command, Entry) | fork(u32)

// The entry that follows each command, or `start` if it hasn't been tried.
type Fork = [Entry; max_commands]

pub type Notebook {
  pub readonly observations: List<Observation>,
  followers: List<Followers>,
  forks: List<Fork>,
}
  claim 0 < @observations.size <= 1 << 32
  claim every entry in 1..@observations.size { @observations[entry].previous < entry }
  claim is_indexed(@observations, @followers, @forks)

// Whether an entry's sequence is that of `previous` with one more command.
pub spec fn extends(
  observations: [Observation],
  entry: Int,
  previous: Int,
  command: Command,
) -> Bool {
  0 < entry < observations.size
    and observations[entry].previous == previous
    and observations[entry].command == command
}

// The commands that were sent, from reset, before an observation was made.
pub spec fn sent_before(observations: [Observation], entry: Int) -> [Command] {
  decreases max(entry, 0)
  claim result.size <= max(entry, 0)

  if not 0 < entry < observations.size or observations[entry].previous >= entry { return [] }
  sent_before(observations, observations[entry].previous) + [observations[entry].command]
}

// Whether any observation was made after the sequence of `previous` and then `command`.
pub spec fn has_tried(observations: [Observation], previous: Int, command: Command) -> Bool {
  any entry in 0..observations.size {
    sent_before(observations, entry) == sent_before(observations, previous) + [command]
  }
}

// Whether the machine, given each observation's commands from reset, reads what was observed.
pub spec fn reproduces(machine: Machine, observations: [Observation]) -> Bool {
  every entry in 0..observations.size {
    machine.reading_after(sent_before(observations, entry)) == observations[entry].reading
  }
}

pub fn Notebook.new(after_reset: Reading) -> Notebook {
  claim result.observations.size == 1 and result.observations[start].reading == after_reset

  Notebook {
    observations: [Observation { previous: start, command: 0, reading: after_reset }],
    followers: [:nobody],
    forks: [],
  }
}

// No sequence has two entries.
pub proof fn Notebook.has_no_repeats(self, a: Entry, b: Entry) {
  require a < @observations.size and b < @observations.size
  decreases a
  claim if sent_before(@observations, a) == sent_before(@observations, b) { a == b }

  if a != start and b != start {
    @has_no_repeats(@observations[a].previous, @observations[b].previous)
  }
}

pub fn Notebook.reading(self, entry: Entry) -> Reading { @observations[entry].reading }

// Returns the entry for a sequence with one more command, if that has been tried.
pub fn Notebook.find(self, previous: Entry, command: Command) -> Entry? {
  require previous < @observations.size

  // It never gives another sequence's entry, and never misses one that's there.
  claim if result is some(entry) { extends(@observations, entry, previous, command) }
  claim (result is not none) == has_tried(@observations, previous, command)

  prove every entry in 0..@observations.size {
    if sent_before(@observations, entry) == sent_before(@observations, previous) + [command] {
      extends(@observations, entry, previous, command)
    }
  } by {
    @has_no_repeats(@observations[entry].previous, previous)
  }

  match @followers[previous] {
    :nobody => none
    :one(tried, entry) => if tried == command { entry } else { none }
    :fork(fork) => if @forks[fork][command] != start { @forks[fork][command] } else { none }
  }
}

pub fn Notebook.record(edit self, observation: Observation) -> Entry {
  require observation.previous < @observations.size
  require @find(observation.previous, observation.command) is none
  claim @observations == old @observations + [observation] and result == (old @observations).size
  claim every kept in 0..result {
    sent_before(@observations, kept) == sent_before(old @observations, kept)
  }

  entry = u32(@observations.size)
  match @followers[observation.previous] {
    :nobody => @followers[observation.previous] = :one(observation.command, entry)
    :one(tried, sibling) => {
      var fork: Fork = [start; max_commands]
      fork[tried] = sibling
      fork[observation.command] = entry
      @followers[observation.previous] = :fork(u32(@forks.size))
      @forks.push(fork)
    }
    :fork(fork) => @forks[fork][observation.command] = entry
  }

  @observations.push(observation)
  @followers.push(:nobody)
  entry
}

// Returns the commands that lead from reset to an entry.
pub fn Notebook.sequence(self, entry: Entry) -> List<Command> {
  claim result == sent_before(@observations, entry)

  var sequence = List<Command>()
  @trace_back(entry, edit sequence)
  sequence.reverse()
  sequence
}

// Pushes the commands that lead to an entry, beginning with the last.
pub fn Notebook.trace_back(self, entry: Entry, edit commands: List<Command>) {
  claim commands == old commands + sent_before(@observations, entry).reversed()

  var at = entry
  while at != start {
    invariant commands + sent_before(@observations, at).reversed()
      == old commands + sent_before(@observations, entry).reversed()

    commands.push(@observations[at].command)
    at = @observations[at].previous
  }
}

// Returns the earliest observation that the machine gets wrong.
pub fn Notebook.contradiction(self, machine: Machine) -> Entry? {
  claim (result is none) == reproduces(machine, @observations)

  // An entry comes after the one that it extends, so each needs just one step of the machine.
  var states = List<State>()
  for entry, seen in @observations {
    invariant states.size == entry
    invariant every done in 0..entry {
      states[done] == machine.state_after(sent_before(@observations, done))
        and machine.reading(states[done]) == @observations[done].reading
    }

    state: State = if entry == start {
      0
    } else {
      machine.next(states[seen.previous], seen.command)
    }

    if machine.reading(state) != seen.reading { return u32(entry) }
    states.push(state)
  }

  none
}
