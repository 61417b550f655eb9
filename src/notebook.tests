import ./samples { Sketch, all_sequences, eyes }

// Records what the machine reads along a sequence, and returns the last entry.
fn Notebook.note(edit self, machine: Machine, sequence: [Command]) -> Entry {
  var entry = start
  for at, command in sequence {
    reading = machine.reading(machine.run(0, sequence[..at + 1]))
    entry = @find(entry, command) else @record(Observation { previous: entry, command, reading })
  }

  entry
}

test "it finds what a Map would" (steps: List<(u8, Command)>) {
  var notebook = Notebook.new(eyes(0)), model = Map<(Entry, Command), Entry>()
  for (pick, command) in steps {
    previous = u32(Int(pick) % notebook.observations.size)
    if model.has((previous, command)) { continue }
    entry = notebook.record(Observation { previous, command, reading: eyes(pick % 4) })
    model[(previous, command)] = entry
    expect notebook.reading(entry) == eyes(pick % 4)
    expect notebook.sequence(entry) == notebook.sequence(previous) + [command]
  }

  for entry in 0..notebook.observations.size {
    for command in 0..max_commands {
      expect notebook.find(u32(entry), u8(command)) == model.get((u32(entry), u8(command)))
    }
  }
}

test "a contradiction is the first observation that a machine gets wrong" (
  robot: Sketch,
  guess: Sketch,
) {
  truth = robot.machine()
  other = guess.machine()
  sequences = all_sequences(2, 4)
  var notebook = Notebook.new(truth.reading(0))
  for sequence in sequences { _ = notebook.note(truth, sequence) }

  expect notebook.contradiction(truth) is none
  expect notebook.contradiction(other).map(entry => notebook.sequence(entry))
    == sequences.first_where(writes => {
      truth.reading(truth.run(0, writes)) != other.reading(other.run(0, writes))
    })
}
