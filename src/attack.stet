// Tries to prove a conjecture wrong, by comparing its predictions with the robot.
import random
import ./fingerprints { Fingerprint }
import ./lab { Lab }
import ./machine { Machine, State }
import ./notebook { Entry }
import ./registers { Command }

pub const walk_length = 30

// This leaves the notebook's 32-bit entries room for what the table needs.
pub type Budget = Int where 0 <= it <= 1_000_000_000

// How hard to attack each conjecture. `depth` is the number of hidden states to rule out. No walk
// or systematic test starts once the whole investigation has spent `budget` pokes.
pub data Effort { walks: Size, depth: Size, budget: Budget }

// The tests that a conjecture passed. If `depth` is some, the conjecture is exact unless the robot
// has more than that many states besides the conjecture's.
pub data Coverage { walks: Size, depth: Size? }

// An observation that the conjecture gets wrong.
pub data Counterexample { entry: Entry }

// A sequence that has been tried on the robot, and the state that the conjecture says it reaches.
data Spot { entry: Entry, state: State }

spec fn Spot.is_in(self, lab: Lab, machine: Machine) -> Bool {
  lab.has(@entry) and @state == machine.state_after(lab.writes(@entry))
}

data BudgetSpent {}

// Whether the robot was read after a sequence, and after it and each of the first `commands`.
pub spec fn is_rehearsed(lab: Lab, sequence: [Command], commands: Int) -> Bool {
  lab.has_seen(sequence) and every command: Command {
    if command < commands { lab.has_seen(sequence + [command]) }
  }
}

// Fails with the first counterexample that turns up. The cheaper tests come first. No two of the
// machine's states may behave the same.
pub fn run(edit lab: Lab, edit rng: random.Rng, machine: Machine, effort: Effort) -> Coverage {
  claim if succeeds {
    every route in machine.routes() { is_rehearsed(lab, route.sequence, machine.command_count) }
  }

  bases = rehearse(edit lab, machine)
  var coverage = Coverage { walks: 0, depth: none }
  {
    while coverage.walks < effort.walks {
      check_budget(lab, effort.budget)
      walk(edit lab, edit rng, machine, bases[rng.below(bases.size)])
      coverage.walks += 1
    }

    // This is the HSI method: each route, then each detour, then the fingerprint of the state that
    // it should end in. Ruling out n hidden states takes every detour of up to n + 1 commands.
    sweep = Sweep { machine, fingerprints: fingerprints.of_states(machine), budget: effort.budget }
    for base in bases { sweep.try_detours(edit lab, base, 0) }
    for depth in 0..=effort.depth {
      for base in bases { sweep.try_detours(edit lab, base, depth + 1) }
      coverage.depth = depth
    }
  } catch BudgetSpent {} {}

  coverage
}

fn check_budget(lab: Lab, budget: Budget) {
  if lab.bill().pokes >= budget { fail BudgetSpent {} }
}

fn walk(edit lab: Lab, edit rng: random.Rng, machine: Machine, from: Spot) {
  claim lab.grew_from(old lab)

  var spot = from
  for _ in 0..walk_length {
    spot = step(edit lab, machine, spot, u8(rng.below(machine.command_count)))
  }
}

type Sweep { machine: read Machine, fingerprints: List<Fingerprint>, budget: Budget }

// Tries every sequence of exactly `length` commands, and confirms the state at the end of each.
fn Sweep.try_detours(self, edit lab: Lab, from: Spot, length: Int) {
  claim lab.grew_from(old lab)

  if length == 0 {
    for experiment in @fingerprints[from.state] {
      check_budget(lab, @budget)
      _ = follow(edit lab, @machine, from, experiment)
    }

    return
  }

  for command in 0..@machine.command_count {
    check_budget(lab, @budget)
    @try_detours(edit lab, step(edit lab, @machine, from, u8(command)), length - 1)
  }
}

// Tries everything that the manual would print: each state's route, and each command after it.
// Returns where the routes end.
fn rehearse(edit lab: Lab, machine: Machine) -> List<Spot> {
  claim if succeeds {
    every route in machine.routes() { is_rehearsed(lab, route.sequence, machine.command_count) }
  }

  routes = machine.routes()
  var bases = List<Spot>()
  for done, route in routes {
    invariant every at in 0..done {
      is_rehearsed(lab, routes[at].sequence, machine.command_count)
    }

    base = follow(edit lab, machine, Spot { entry: notebook.start, state: 0 }, route.sequence)
    spec earlier = lab
    for command in 0..machine.command_count {
      invariant lab.grew_from(earlier)
      invariant is_rehearsed(lab, route.sequence, command)

      _ = step(edit lab, machine, base, u8(command))
    }

    bases.push(base)
  }

  bases
}

fn follow(edit lab: Lab, machine: Machine, from: Spot, sequence: [Command]) -> Spot {
  spec sent = (old lab).writes(from.entry)
  claim lab.grew_from(old lab)
  claim if succeeds and from.is_in(old lab, machine) {
    result.is_in(lab, machine) and lab.writes(result.entry) == sent + sequence
  }

  var spot = from
  for done, command in sequence {
    invariant lab.grew_from(old lab)
    invariant if from.is_in(old lab, machine) {
      spot.is_in(lab, machine) and lab.writes(spot.entry) == sent + sequence[..done]
    }

    spot = step(edit lab, machine, spot, command)
  }

  spot
}

fn step(edit lab: Lab, machine: Machine, from: Spot, command: Command) -> Spot {
  spec sent = (old lab).writes(from.entry) + [command]
  claim lab.grew_from(old lab)
  claim if succeeds {
    lab.has(result.entry) and lab.writes(result.entry) == sent and lab.has_seen(sent)
  }

  claim if succeeds and from.is_in(old lab, machine) { result.is_in(lab, machine) }

  entry = lab.step(from.entry, command)
  state = machine.next(from.state, command)
  if lab.reading(entry) != machine.reading(state) { fail Counterexample { entry } }
  Spot { entry, state }
}
