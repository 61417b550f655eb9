// What the systematic tests have tried, once they've reached a depth.
part of attack

spec fn are_ends_of(bases: [Spot], routes: [Route], lab: Lab, machine: Machine) -> Bool {
  bases.size == routes.size and every at in 0..bases.size {
    bases[at].is_in(lab, machine) and lab.writes(bases[at].entry) == routes[at].sequence
  }
}

// Whether every detour of exactly `length` commands was tried after `sent`, with its fingerprint.
spec fn Sweep.has_swept(self, lab: Lab, sent: [Command], length: Int) -> Bool {
  decreases max(length, 0)

  if length > 0 {
    return every command: Command {
      if command < @machine.command_count { @has_swept(lab, sent + [command], length - 1) }
    }
  }

  state = @machine.state_after(sent)
  lab.has_seen(sent)
    and state < @fingerprints.size
    and every experiment in @fingerprints[state] { lab.has_seen(sent + experiment) }
}

proof fn Sweep.stays_swept(self, earlier: Lab, lab: Lab, sent: [Command], length: Int) {
  about lab.grew_from(earlier), @has_swept(earlier, sent, length)

  decreases max(length, 0)

  claim if lab.grew_from(earlier) and @has_swept(earlier, sent, length) {
    @has_swept(lab, sent, length)
  }

  if length > 0 {
    prove every command: Command {
      if lab.grew_from(earlier) and @has_swept(earlier, sent + [command], length - 1) {
        @has_swept(lab, sent + [command], length - 1)
      }
    } by {
      @stays_swept(earlier, lab, sent + [command], length - 1)
    }
  }
}

// The same, for each base and each length up to `longest`.
spec fn Sweep.has_covered(self, lab: Lab, bases: [Spot], longest: Int) -> Bool {
  every base in bases {
    every length in 0..=longest { @has_swept(lab, lab.writes(base.entry), length) }
  }
}

proof fn Sweep.saw_detour(self, lab: Lab, sent: [Command], detour: [Command]) {
  require @has_swept(lab, sent, detour.size)
  require every command in detour { command < @machine.command_count }
  decreases detour.size
  claim lab.has_seen(sent + detour)

  if detour.size > 0 {
    @saw_detour(lab, sent + [detour[0]], detour[1..])
    prove sent + [detour[0]] + detour[1..] == sent + detour
  }
}

// All that reaching a depth stands for.
spec fn is_reached(lab: Lab, machine: Machine, routes: [Route], depth: Int) -> Bool {
  are_detours_seen(lab, machine, routes, depth + 1)
}

proof fn Sweep.reaches(self, lab: Lab, bases: [Spot], routes: [Route], depth: Int) {
  require are_ends_of(bases, routes, lab, @machine) and @has_covered(lab, bases, depth + 1)
  claim is_reached(lab, @machine, routes, depth)

  prove every route in routes {
    every detour: List<Command> {
      if detour.size <= depth + 1 and detour.all(command => command < @machine.command_count) {
        lab.has_seen(route.sequence + detour)
      }
    }
  } by {
    @saw_detour(lab, route.sequence, detour)
  }
}
