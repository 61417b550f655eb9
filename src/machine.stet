// A state machine whose states each have a reading (a Moore machine). It describes both how a robot
// is wired and what the detective believes about one.
import ./registers { Command, CommandCount, Reading }

// States are numbered from 0, which is the state after a reset.
pub type State = u32

// `targets` has a row for each state, with the state that each command leads to.
pub type Machine {
  pub readonly command_count: CommandCount,
  readings: List<Reading>,
  targets: List<State>,
}
  where readings.size > 0,
    targets.size == readings.size * command_count,
    every target in targets { target < readings.size }

pub fn Machine.new(
  command_count: CommandCount,
  take readings: List<Reading>,
  take targets: List<State>,
) -> Machine {
  Machine { command_count, readings, targets }
}

pub fn Machine.state_count(self) -> Size { @readings.size }

pub fn Machine.reading(self, state: State) -> Reading { @readings[state] }

pub fn Machine.next(self, state: State, command: Command) -> State {
  require command < @command_count

  @targets[Int(state) * @command_count + command]
}

pub fn Machine.run(self, from: State, sequence: [Command]) -> State {
  var state = from
  for command in sequence { state = @next(state, command) }
  state
}

// The state that a sequence leads to from reset.
pub spec fn Machine.state_after(self, sequence: [Command]) -> State {
  claim result < @readings.size

  last = sequence.last() else return 0
  before = @state_after(sequence[..sequence.size - 1])
  if last < @command_count { @targets[Int(before) * @command_count + last] } else { before }
}

// A way to get from reset to a state.
pub data Route { state: State, sequence: List<Command> }

// Returns a shortest route to each state that can be reached, with the shorter routes first.
pub fn Machine.routes(self) -> List<Route> {
  claim every route in result { @state_after(route.sequence) == route.state }

  var routes: List<Route> = [Route { state: 0, sequence: [] }]
  var is_reached = List.filled(@state_count(), false), done = 0
  is_reached[0] = true
  while done < routes.size {
    for number in 0..@command_count {
      command = u8(number)
      state = @next(routes[done].state, command)
      if is_reached[state] { continue }
      is_reached[state] = true
      routes.push(Route { state, sequence: routes[done].sequence + [command] })
    }

    done += 1
  }

  routes
}

// Returns a shortest route to a state that dances, if there is one.
pub fn Machine.dance(self) -> Route? {
  claim if result is some(route) { @reading(@state_after(route.sequence)).is_dancing() }

  @routes().first_where(route => @reading(route.state).is_dancing())
}
