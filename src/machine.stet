// A state machine whose states each have a reading (a Moore machine). It describes both how a robot
// is wired and what the detective believes about one.
import ./registers { Command, CommandSet, Reading }

part proofs/machine

// States are numbered from 0, which is the state after a reset.
pub type State = u32

// The most that a robot may have, whether it's generated or read from a file.
pub const max_states = 10_000

// `targets` has a row for each state, with the state that each command leads to.
pub type Machine {
  pub readonly commands: CommandSet,
  readings: List<Reading>,
  targets: List<State>,
}
  where readings.size > 0,
    targets.size == readings.size * commands.count,
    every target in targets { target < readings.size }

pub fn Machine.new(
  commands: CommandSet,
  take readings: List<Reading>,
  take targets: List<State>,
) -> Machine {
  Machine { commands, readings, targets }
}

pub fn Machine.state_count(self) -> Size { @readings.size }

pub fn Machine.reading(self, state: State) -> Reading { @readings[state] }

pub fn Machine.next(self, state: State, command: Command) -> State {
  require command < @commands.count

  @targets[Int(state) * @commands.count + command]
}

pub fn Machine.run(self, from: State, sequence: [Command]) -> State {
  claim result == @state_from(from, sequence)

  var state = from
  for command in sequence { state = @next(state, command) }

  state
}

// The state that a write leads to. A robot ignores a write that it doesn't accept.
pub spec fn Machine.target(self, state: State, command: Command) -> State {
  claim result < @readings.size

  if state >= @readings.size { return 0 }
  if command < @commands.count { @targets[Int(state) * @commands.count + command] } else { state }
}

pub spec fn Machine.state_from(self, from: State, sequence: [Command]) -> State {
  claim if from < @readings.size { result < @readings.size }

  last = sequence.last() else return from
  @target(@state_from(from, sequence[..sequence.size - 1]), last)
}

// The state that a sequence leads to from reset.
pub spec fn Machine.state_after(self, sequence: [Command]) -> State { @state_from(0, sequence) }

// What the registers read after a sequence from a state.
pub spec fn Machine.reading_from(self, from: State, sequence: [Command]) -> Reading? {
  @readings.get(@state_from(from, sequence))
}

// What the registers read after a sequence from reset.
pub spec fn Machine.reading_after(self, sequence: [Command]) -> Reading {
  @readings[@state_after(sequence)]
}

pub proof fn Machine.carries_on(self, first: [Command], rest: [Command]) {
  decreases rest.size
  claim @state_after(first + rest) == @state_from(@state_after(first), rest)

  if rest.size > 0 { @carries_on(first, rest[..rest.size - 1]) }
}

// A way to get from reset to a state.
pub data Route { state: State, sequence: List<Command> }

// Whether one of the routes gets to a state in at most this many writes.
pub spec fn reaches(routes: [Route], state: State, length: Int) -> Bool {
  any route in routes { route.state == state and route.sequence.size <= length }
}

// Returns a shortest route to each state that can be reached, with the shorter routes first.
pub fn Machine.routes(self) -> List<Route> {
  claim every route in result { @state_after(route.sequence) == route.state }

  // No sequence gets to a state that's left out, or gets there sooner than its route.
  claim every sequence: List<Command> { reaches(result, @state_after(sequence), sequence.size) }
  claim are_in_order(result)
  claim never panics
  claim terminates

  var routes: List<Route> = [Route { state: 0, sequence: [] }]
  var is_reached = List.filled(@state_count(), false), done = 0
  is_reached[0] = true
  while done < routes.size {
    invariant is_searched(self, routes, is_reached, done)
    decreases @state_count() - done

    for number in 0..@commands.count {
      invariant done < routes.size and is_searched(self, routes, is_reached, done)
      invariant is_extended(self, routes, routes[done], number)

      command = u8(number)
      state = @next(routes[done].state, command)
      if is_reached[state] { continue }
      is_reached[state] = true
      routes.push(Route { state, sequence: routes[done].sequence + [command] })
    }

    done += 1
  }

  prove every sequence: List<Command> {
    reaches(routes, @state_after(sequence), sequence.size)
  } by {
    closed_routes_reach(self, routes, sequence)
  }

  routes
}

// Whether the shorter routes come first, and no state has two.
pub spec fn are_in_order(routes: [Route]) -> Bool {
  every later in 0..routes.size {
    every earlier in 0..later {
      routes[earlier].sequence.size <= routes[later].sequence.size
        and routes[earlier].state != routes[later].state
    }
  }
}

// Returns a shortest route to a state that dances, if there is one.
pub fn Machine.dance(self) -> Route? {
  claim if result is some(route) {
    @state_after(route.sequence) == route.state and @reading_after(route.sequence).is_dancing()
  }

  claim if result is some(route) { @routes().has(route) }

  // A dance is never missed, and nothing sets one off sooner.
  claim every sequence: List<Command> {
    if @reading_after(sequence).is_dancing() {
      result is some(route) and route.sequence.size <= sequence.size
    }
  }

  claim never panics
  claim terminates

  @routes().first_where(route => @reading(route.state).is_dancing())
}

// Returns, for each state, the first command of a shortest way to another reading, if there's one.
pub fn Machine.ways_out(self) -> List<Command?> {
  var ways: List<Command?> = List.filled(@state_count(), none), queue = Deque<State>()
  var ways_in = List.filled_by(@state_count(), _ => List<(State, Command)>())
  for from in 0..u32(@state_count()) {
    for command in 0..u8(@commands.count) {
      to = @next(from, command)
      if @reading(to) == @reading(from) {
        ways_in[to].push((from, command))
      } else if ways[from] is none {
        ways[from] = command
        queue.push_back(from)
      }
    }
  }

  while queue.pop_front() is some(to) {
    for (from, command) in ways_in[to] {
      if ways[from] is not none { continue }
      ways[from] = command
      queue.push_back(from)
    }
  }

  ways
}
