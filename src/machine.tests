import ./samples { Sketch, all_sequences, combination_lock }

test "a lock opens only for its combination" {
  lock = combination_lock(3)
  expect lock.run(0, [1, 1, 0, 1]) == 1
  expect lock.dance() == Route { state: 3, sequence: [1, 1, 1] }
}

test "routes and the dance are as short as trying every sequence finds" (sketch: Sketch) {
  machine = sketch.machine()
  var distances = Map<State, Int>(), dance_length: Int? = none
  for sequence in all_sequences(machine.commands.count, machine.state_count() - 1) {
    state = machine.run(0, sequence)
    if not distances.has(state) { distances[state] = sequence.size }
    if dance_length is none and machine.reading(state).is_dancing() { dance_length = sequence.size }
  }

  routes = machine.routes()
  expect routes.map(route => route.state).sorted() == distances.keys().sorted()
  for route in routes {
    expect machine.run(0, route.sequence) == route.state
    expect distances.get(route.state) == route.sequence.size
  }

  expect machine.dance().map(route => Int(route.sequence.size)) == dance_length
}

test "the ways out lead to another reading as soon as any sequence does" (sketch: Sketch) {
  machine = sketch.machine()
  ways = machine.ways_out()
  sequences = all_sequences(machine.commands.count, machine.state_count() - 1)
  for from in 0..u32(machine.state_count()) {
    shortest = sequences.first_where(
      writes => machine.reading(machine.run(from, writes)) != machine.reading(from)
    )
    expect (ways[from] is none) == (shortest is none)
    writes = shortest else continue
    var state = from
    for _ in writes {
      state = machine.next(state, ways[state] else panic("the way ends too soon"))
    }

    expect machine.reading(state) != machine.reading(from)
  }
}
