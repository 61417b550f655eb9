// Tries to prove a conjecture wrong, by comparing its predictions with the robot.
import random
import ./exactness { Trial, behave_alike }
import ./fingerprints { Fingerprint }
import ./lab { Lab }
import ./machine { Machine, Route, State, are_in_order, reaches }
import ./notebook { Entry }
import ./registers { Command }

part proofs/attack

pub const walk_length = 30

// This leaves the notebook's 32-bit entries room for what the table needs.
pub type Budget = Int where 0 <= it <= 1_000_000_000

// How hard to attack each conjecture. `depth` is the number of hidden states to rule out. No walk
// or detour starts once the whole investigation has spent `budget` pokes.
pub data Effort { walks: Size, depth: Size, budget: Budget }

// The tests that a conjecture passed. If `depth` is some, the conjecture is exact unless the robot
// has more than that many states besides the conjecture's.
pub data Coverage { walks: Size, depth: Size? }

pub spec fn is_all_that_was_asked(coverage: Coverage, effort: Effort) -> Bool {
  coverage.walks == effort.walks and coverage.depth == effort.depth
}

// An observation that the conjecture gets wrong.
pub data Counterexample { entry: Entry }

// A sequence that has been tried on the robot, and the state that the conjecture says it reaches.
data Spot { entry: Entry, state: State }

spec fn Spot.is_in(self, lab: Lab, machine: Machine) -> Bool {
  lab.has(@entry) and @state == machine.state_after(lab.writes(@entry))
}

data BudgetSpent {}

// Whether the robot was read after a sequence, and after it and each of the first `commands`.
pub spec fn is_rehearsed(lab: Lab, sequence: [Command], commands: Int) -> Bool {
  lab.has_seen(sequence) and every command: Command {
    if command < commands { lab.has_seen(sequence + [command]) }
  }
}

// Whether two sequences were tried with the same writes after them, and the machine says that the
// two runs end in different readings.
pub spec fn is_seen_to_differ(lab: Lab, machine: Machine, a: [Command], b: [Command]) -> Bool {
  any writes: List<Command> {
    lab.has_seen(a + writes)
      and lab.has_seen(b + writes)
      and machine.reading_after(a + writes) != machine.reading_after(b + writes)
  }
}

// Whether that's so of any two routes. If the robot agreed, no two lead to the same state of it.
pub spec fn are_told_apart(lab: Lab, machine: Machine, routes: [Route]) -> Bool {
  every a in routes {
    every b in routes {
      a.state == b.state or is_seen_to_differ(lab, machine, a.sequence, b.sequence)
    }
  }
}

// Whether the robot was read after each route and every sequence of up to `length` commands.
pub spec fn are_detours_seen(lab: Lab, machine: Machine, routes: [Route], length: Int) -> Bool {
  every route in routes {
    every detour: List<Command> {
      if detour.size <= length and detour.all(command => command < machine.commands.count) {
        lab.has_seen(route.sequence + detour)
      }
    }
  }
}

// Whether every robot of up to `most_states` states that could have shown what this one did behaves
// just like the machine.
pub spec fn is_exact_up_to(lab: Lab, machine: Machine, most_states: Int) -> Bool {
  every robot: Machine {
    if robot.commands.count == machine.commands.count and robot.state_count() <= most_states {
      if lab.agrees_with(robot) and lab.agrees_with(machine) { behave_alike(robot, machine) }
    }
  }
}

// Fails with the first counterexample that turns up. The cheaper tests come first. No two of the
// machine's states may behave the same.
pub fn run(edit lab: Lab, edit rng: random.Rng, machine: Machine, effort: Effort) -> Coverage {
  spec routes = machine.routes()
  claim if succeeds { routes.size == machine.state_count() }
  claim if succeeds {
    every route in routes { is_rehearsed(lab, route.sequence, machine.commands.count) }
  }

  claim if succeeds { are_told_apart(lab, machine, routes) }

  // It reports only the tests that it finished.
  claim if succeeds { result.walks == walk.calls.size }
  claim if succeeds and result.depth is some(depth) {
    are_detours_seen(lab, machine, routes, depth + 1)
      and is_exact_up_to(lab, machine, machine.state_count() + depth)
  }

  // Only the budget stops it short of what was asked for.
  claim if succeeds {
    is_all_that_was_asked(result, effort) or lab.bill().pokes >= effort.budget
  }

  bases = rehearse(edit lab, machine)
  spec rehearsed = lab
  var coverage = Coverage { walks: 0, depth: none }
  while coverage.walks < effort.walks and not is_spent(lab, effort.budget) {
    invariant lab.grew_from(rehearsed) and coverage.depth is none
    invariant coverage.walks <= effort.walks

    walk(edit lab, edit rng, machine, bases[rng.below(bases.size)])
    coverage.walks += 1
  }

  // The table told the states apart by its own sequences, which needn't be the routes. The manual
  // says that each route leads to a state of its own, so that's confirmed whatever the budget.
  sweep = Sweep { machine, fingerprints: fingerprints.of_states(machine), budget: effort.budget }
  sweep.identify_all(edit lab, bases)
  proof sweep.tells_apart(lab, bases, routes)
  spec identified = lab

  // This is the HSI method: each route, then each detour, then the fingerprint of the state that it
  // should end in. Ruling out n hidden states takes every detour of up to n + 1 commands.
  {
    for depth in 0..=effort.depth {
      invariant lab.grew_from(identified)
      invariant coverage.walks == effort.walks or lab.bill().pokes >= effort.budget

      // A depth counts only once all the shorter detours have been tried too.
      invariant sweep.has_covered(lab, bases, depth)

      sweep.try_all(edit lab, bases, depth + 1)
      proof sweep.reaches(lab, bases, routes, depth)
      coverage.depth = depth
    }
  } catch BudgetSpent {} {}

  coverage
}

fn is_spent(lab: Lab, budget: Budget) -> Bool { lab.bill().pokes >= budget }

fn walk(edit lab: Lab, edit rng: random.Rng, machine: Machine, from: Spot) {
  spec sent = (old lab).writes(from.entry)
  proved require from.is_in(lab, machine)
  claim lab.grew_from(old lab)
  claim if succeeds { step.calls.size == walk_length }

  // Each step carries on from the one before.
  claim if succeeds {
    any seen in lab.probe.sightings {
      sent.is_prefix_of(seen.writes) and seen.writes.size == sent.size + walk_length
    }
  }

  var spot = from
  for done in 0..walk_length {
    invariant lab.has(spot.entry) and sent.is_prefix_of(lab.writes(spot.entry))
    invariant lab.writes(spot.entry).size == sent.size + done

    spot = step(edit lab, machine, spot, u8(rng.below(machine.commands.count)))
  }
}

type Sweep { machine: read Machine, fingerprints: List<Fingerprint>, budget: Budget }

// Confirms which state the robot is in, by running that state's fingerprint.
fn Sweep.identify(self, edit lab: Lab, spot: Spot) {
  spec sent = (old lab).writes(spot.entry)
  proved require spot.is_in(lab, @machine)
  claim lab.grew_from(old lab)
  claim if succeeds { @has_swept(lab, sent, 0) }

  for done, experiment in @fingerprints[spot.state] {
    invariant every at in 0..done { lab.has_seen(sent + @fingerprints[spot.state][at]) }

    _ = follow(edit lab, @machine, spot, experiment)
  }
}

fn Sweep.identify_all(self, edit lab: Lab, bases: [Spot]) {
  proved require every base in bases { base.is_in(lab, @machine) }
  claim lab.grew_from(old lab)
  claim if succeeds { @has_covered(lab, bases, 0) }

  for base in bases { @identify(edit lab, base) }
}

fn Sweep.try_all(self, edit lab: Lab, bases: [Spot], length: Int) {
  proved require length >= 0 and every base in bases { base.is_in(lab, @machine) }
  claim lab.grew_from(old lab)
  claim if succeeds {
    every base in bases { @has_swept(lab, (old lab).writes(base.entry), length) }
  }

  claim if fails BudgetSpent(_) { lab.bill().pokes >= @budget }

  for base in bases { @try_detours(edit lab, base, length) }
}

// Tries every sequence of exactly `length` commands, and confirms the state at the end of each.
fn Sweep.try_detours(self, edit lab: Lab, from: Spot, length: Int) {
  spec sent = (old lab).writes(from.entry)
  proved require length >= 0 and from.is_in(lab, @machine)
  claim lab.grew_from(old lab)
  claim if succeeds { @has_swept(lab, sent, length) }
  claim if fails BudgetSpent(_) { lab.bill().pokes >= @budget }

  if length == 0 { return @identify(edit lab, from) }

  for number in 0..@machine.commands.count {
    invariant lab.grew_from(old lab)
    invariant every command: Command {
      if command < number { @has_swept(lab, sent + [command], length - 1) }
    }

    if is_spent(lab, @budget) { fail BudgetSpent {} }
    @try_detours(edit lab, step(edit lab, @machine, from, u8(number)), length - 1)
  }
}

// Tries everything that the manual would print: each state's route, and each command after it.
// Returns where the routes end.
fn rehearse(edit lab: Lab, machine: Machine) -> List<Spot> {
  claim if succeeds {
    every route in machine.routes() { is_rehearsed(lab, route.sequence, machine.commands.count) }
  }

  claim if succeeds { are_ends_of(result, machine.routes(), lab, machine) }
  claim if succeeds { machine.routes().size == machine.state_count() }

  routes = machine.routes()

  // The manual would count a state that it has no route to, and promise more than was checked.
  if routes.size != machine.state_count() { panic("a state of the conjecture is out of reach") }

  var bases = List<Spot>()
  for done, route in routes {
    invariant every at in 0..done {
      is_rehearsed(lab, routes[at].sequence, machine.commands.count)
    }

    base = follow(edit lab, machine, Spot { entry: notebook.start, state: 0 }, route.sequence)
    spec earlier = lab
    for command in 0..machine.commands.count {
      invariant lab.grew_from(earlier)
      invariant is_rehearsed(lab, route.sequence, command)

      _ = step(edit lab, machine, base, u8(command))
    }

    bases.push(base)
  }

  bases
}

fn follow(edit lab: Lab, machine: Machine, from: Spot, sequence: [Command]) -> Spot {
  spec sent = (old lab).writes(from.entry)
  claim lab.grew_from(old lab)
  claim if succeeds and from.is_in(old lab, machine) {
    result.is_in(lab, machine) and lab.writes(result.entry) == sent + sequence
  }

  var spot = from
  for command in sequence { spot = step(edit lab, machine, spot, command) }

  spot
}

fn step(edit lab: Lab, machine: Machine, from: Spot, command: Command) -> Spot {
  spec sent = (old lab).writes(from.entry) + [command]
  claim lab.grew_from(old lab)
  claim if succeeds {
    lab.has(result.entry) and lab.writes(result.entry) == sent and lab.has_seen(sent)
  }

  claim if succeeds and from.is_in(old lab, machine) { result.is_in(lab, machine) }

  entry = lab.step(from.entry, command)
  state = machine.next(from.state, command)
  if lab.reading(entry) != machine.reading(state) { fail Counterexample { entry } }
  Spot { entry, state }
}
