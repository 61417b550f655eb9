// What the systematic tests have tried, once they've reached a depth.
part of attack

spec fn are_ends_of(bases: [Spot], routes: [Route], lab: Lab, machine: Machine) -> Bool {
  bases.size == routes.size and every at in 0..bases.size {
    bases[at].is_in(lab, machine) and lab.writes(bases[at].entry) == routes[at].sequence
  }
}

// Whether every detour of exactly `length` commands was tried after `sent`, with its fingerprint.
spec fn Sweep.has_swept(self, lab: Lab, sent: [Command], length: Int) -> Bool {
  decreases max(length, 0)

  if length > 0 {
    return every command: Command {
      if command < @machine.commands.count { @has_swept(lab, sent + [command], length - 1) }
    }
  }

  state = @machine.state_after(sent)
  lab.has_seen(sent)
    and state < @fingerprints.size
    and every experiment in @fingerprints[state] { lab.has_seen(sent + experiment) }
}

proof fn Sweep.stays_swept(self, earlier: Lab, lab: Lab, sent: [Command], length: Int) {
  about lab.grew_from(earlier), @has_swept(earlier, sent, length)

  decreases max(length, 0)

  claim if lab.grew_from(earlier) and @has_swept(earlier, sent, length) {
    @has_swept(lab, sent, length)
  }

  if length > 0 {
    prove every command: Command {
      if lab.grew_from(earlier) and @has_swept(earlier, sent + [command], length - 1) {
        @has_swept(lab, sent + [command], length - 1)
      }
    } by {
      @stays_swept(earlier, lab, sent + [command], length - 1)
    }
  }
}

// The same, for each base and each length up to `longest`.
spec fn Sweep.has_covered(self, lab: Lab, bases: [Spot], longest: Int) -> Bool {
  every base in bases {
    every length in 0..=longest { @has_swept(lab, lab.writes(base.entry), length) }
  }
}

proof fn Sweep.saw_detour(self, lab: Lab, sent: [Command], detour: [Command]) {
  require @has_swept(lab, sent, detour.size)
  require every command in detour { command < @machine.commands.count }
  decreases detour.size
  claim lab.has_seen(sent + detour)

  if detour.size > 0 { @saw_detour(lab, sent + [detour[0]], detour[1..]) }
}

// All that reaching a depth stands for.
spec fn is_reached(lab: Lab, machine: Machine, routes: [Route], depth: Int) -> Bool {
  are_detours_seen(lab, machine, routes, depth + 1)
    and is_exact_up_to(lab, machine, machine.state_count() + depth)
}

proof fn stays_exact(earlier: Lab, lab: Lab, machine: Machine, most_states: Int) {
  about lab.grew_from(earlier), is_exact_up_to(earlier, machine, most_states)
  claim if lab.grew_from(earlier) and is_exact_up_to(earlier, machine, most_states) {
    is_exact_up_to(lab, machine, most_states)
  }
}

proof fn Sweep.reaches(self, lab: Lab, bases: [Spot], routes: [Route], depth: Int) {
  require are_ends_of(bases, routes, lab, @machine) and @has_covered(lab, bases, depth + 1)
  require @is_sound(routes) and depth >= 0
  claim is_reached(lab, @machine, routes, depth)

  prove every robot: Machine {
    if robot.commands.count == @machine.commands.count
        and robot.state_count() <= @machine.state_count() + depth
        and lab.agrees_with(robot)
        and lab.agrees_with(@machine) {
      behave_alike(robot, @machine)
    }
  } by {
    @pins_down(lab, routes, robot, depth)
  }

  prove every route in routes {
    every detour: List<Command> {
      if detour.size <= depth + 1 and detour.all(command => command < @machine.commands.count) {
        lab.has_seen(route.sequence + detour)
      }
    }
  } by {
    @saw_detour(lab, route.sequence, detour)
  }
}

spec fn Sweep.is_sound(self, routes: [Route]) -> Bool {
  fingerprints.are_harmonized(@machine, @fingerprints)
    and routes.size == @machine.state_count()
    and are_in_order(routes)
    and reaches(routes, 0, 0)
    and every route in routes { @machine.state_after(route.sequence) == route.state }
}

spec fn Sweep.trial_of(self, robot: Machine) -> Trial {
  Trial { robot, conjecture: @machine, fingerprints: @fingerprints }
}

proof fn Sweep.pins_down(self, lab: Lab, routes: [Route], robot: Machine, depth: Int) {
  require @is_sound(routes) and depth >= 0
  require every route in routes {
    every length in 0..=depth + 1 { @has_swept(lab, route.sequence, length) }
  }

  require robot.commands.count == @machine.commands.count
    and robot.state_count() <= routes.size + depth
  require lab.agrees_with(robot) and lab.agrees_with(@machine)
  claim behave_alike(robot, @machine)

  trial = @trial_of(robot)
  prove every route in routes {
    trial.acts_as(robot.state_after(route.sequence), route.state, depth + 1)
  } by {
    @shows_acting(lab, robot, route.sequence, depth + 1)
  }

  trial.is_conclusive(routes.map(route => (robot.state_after(route.sequence), route.state)), depth)
}

proof fn Sweep.shows_acting(self, lab: Lab, robot: Machine, sent: [Command], depth: Int) {
  require depth >= 0 and every length in 0..=depth { @has_swept(lab, sent, length) }
  require lab.agrees_with(robot) and lab.agrees_with(@machine)
  decreases depth
  claim @trial_of(robot).acts_as(robot.state_after(sent), @machine.state_after(sent), depth)

  @shows_passing(lab, robot, sent)
  prove every command: Command {
    if depth > 0 and command < @machine.commands.count {
      @trial_of(robot).acts_as(
        robot.state_after(sent + [command]),
        @machine.state_after(sent + [command]),
        depth - 1,
      )
    }
  } by {
    prove every length in 0..depth { @has_swept(lab, sent + [command], length) } by {
      prove @has_swept(lab, sent, length + 1)
    }

    @shows_acting(lab, robot, sent + [command], depth - 1)
  }
}

proof fn Sweep.saw_fingerprint(self, lab: Lab, sent: [Command]) {
  spec state = @machine.state_after(sent)

  require @has_swept(lab, sent, 0)

  claim every rest: List<Command> {
    if fingerprints.tries(@fingerprints[state], rest) { lab.has_seen(sent + rest) }
  }

  prove every experiment in @fingerprints[state] {
    every rest: List<Command> {
      if rest.is_prefix_of(experiment) { lab.has_seen(sent + rest) }
    }
  } by {
    lab.saw_the_way(sent + experiment, sent.size + rest.size)
  }
}

proof fn Sweep.shows_passing(self, lab: Lab, robot: Machine, sent: [Command]) {
  require @has_swept(lab, sent, 0) and lab.agrees_with(robot) and lab.agrees_with(@machine)
  claim @trial_of(robot).passes(robot.state_after(sent), @machine.state_after(sent))

  state = @machine.state_after(sent)
  @saw_fingerprint(lab, sent)
  prove every rest: List<Command> {
    if fingerprints.tries(@fingerprints[state], rest) {
      robot.reading_from(robot.state_after(sent), rest) == @machine.reading_from(state, rest)
    }
  } by {
    // Both predict that sighting, and get to it by way of their state after `sent`.
    prove lab.has_seen(sent + rest)
    robot.carries_on(sent, rest)
    @machine.carries_on(sent, rest)  // The same goes for the conjecture.
  }
}

// Any two fingerprints share a sequence that tells their states apart, and it was tried after both.
proof fn Sweep.tells_apart(self, lab: Lab, bases: [Spot], routes: [Route]) {
  require are_ends_of(bases, routes, lab, @machine) and @has_covered(lab, bases, 0)
  require @is_sound(routes)
  claim are_told_apart(lab, @machine, routes)

  prove every a in routes {
    every b in routes {
      a.state == b.state or is_seen_to_differ(lab, @machine, a.sequence, b.sequence)
    }
  } by {
    if a.state != b.state { @shows_difference(lab, a.sequence, b.sequence) }
  }
}

proof fn Sweep.shows_difference(self, lab: Lab, a: [Command], b: [Command]) {
  require fingerprints.are_harmonized(@machine, @fingerprints)
  require @has_swept(lab, a, 0) and @has_swept(lab, b, 0)
  require @machine.state_after(a) != @machine.state_after(b)
  claim is_seen_to_differ(lab, @machine, a, b)

  @saw_fingerprint(lab, a)
  @saw_fingerprint(lab, b)
  prove every rest: List<Command> {
    @machine.reading_from(@machine.state_after(a), rest) == @machine.reading_after(a + rest)
      and @machine.reading_from(@machine.state_after(b), rest) == @machine.reading_after(b + rest)
  } by {
    @machine.carries_on(a, rest)
    @machine.carries_on(b, rest)  // The same goes for the other route.
  }
}

proof fn stays_apart(earlier: Lab, lab: Lab, machine: Machine, routes: [Route]) {
  about lab.grew_from(earlier), are_told_apart(earlier, machine, routes)
  claim if lab.grew_from(earlier) and are_told_apart(earlier, machine, routes) {
    are_told_apart(lab, machine, routes)
  }
}
