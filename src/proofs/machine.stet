// Why the breadth-first search in `Machine.routes` finds a shortest route to every state.
part of machine

// Whether the first `commands` writes after a route lead to states whose own routes are no longer.
spec fn is_extended(machine: Machine, routes: [Route], route: Route, commands: Int) -> Bool {
  every command: Command {
    if command < commands {
      reaches(routes, machine.target(route.state, command), route.sequence.size + 1)
    }
  }
}

// What holds once the search has extended the first `done` routes.
spec fn is_searched(machine: Machine, routes: [Route], is_reached: [Bool], done: Int) -> Bool {
  0 <= done <= routes.size
    and is_reached.size == machine.state_count()
    and routes.size == is_reached.count(is_marked => is_marked)
    and every at in 0..routes.size { routes[at].sequence.size <= at }
    and reaches(routes, 0, 0)
    and are_in_order(routes)
    and every route in routes {
      machine.state_after(route.sequence) == route.state and is_reached[route.state]
    }
    and every state in 0..is_reached.size {
      if is_reached[state] {
        any route in routes { route.state == state }
      }
    }
    and every at in 0..done {
      is_extended(machine, routes, routes[at], machine.commands.count)
    }
    and every route in routes {
      done == routes.size or route.sequence.size <= routes[done].sequence.size + 1
    }
}

proof fn closed_routes_reach(machine: Machine, routes: [Route], sequence: [Command]) {
  require reaches(routes, 0, 0)
  require every route in routes { is_extended(machine, routes, route, machine.commands.count) }
  claim reaches(routes, machine.state_after(sequence), sequence.size)

  if sequence.size > 0 {
    closed_routes_reach(machine, routes, sequence[..sequence.size - 1])
  }
}
