// Tries to prove a conjecture wrong, by comparing its predictions with the robot.
import random
import ./fingerprints { Fingerprint }
import ./lab { Lab }
import ./machine { Machine, State }
import ./notebook { Entry }
import ./registers { Command }

pub const walk_length = 30

// This leaves the notebook's 32-bit entries room for what the table needs.
pub type Budget = Int where 0 <= it <= 1_000_000_000

// How hard to attack each conjecture. `depth` is the number of hidden states to rule out. No walk
// or systematic test starts once the whole investigation has spent `budget` pokes.
pub data Effort { walks: Size, depth: Size, budget: Budget }

// The tests that a conjecture passed. If `depth` is some, the conjecture is exact unless the robot
// has more than that many states besides the conjecture's.
pub data Coverage { walks: Size, depth: Size? }

// An observation that the conjecture gets wrong.
pub data Counterexample { entry: Entry }

// A sequence that has been tried on the robot, and the state that the conjecture says it reaches.
data Spot { entry: Entry, state: State }

data BudgetSpent {}

// Fails with the first counterexample that turns up. The cheaper tests come first. No two of the
// machine's states may behave the same.
pub fn run(edit lab: Lab, edit rng: random.Rng, machine: Machine, effort: Effort) -> Coverage {
  bases = rehearse(edit lab, machine)
  var coverage = Coverage { walks: 0, depth: none }
  {
    while coverage.walks < effort.walks {
      check_budget(lab, effort.budget)
      walk(edit lab, edit rng, machine, bases[rng.below(bases.size)])
      coverage.walks += 1
    }

    // This is the HSI method: each route, then each detour, then the fingerprint of the state that
    // it should end in. Ruling out n hidden states takes every detour of up to n + 1 commands.
    sweep = Sweep { machine, fingerprints: fingerprints.of_states(machine), budget: effort.budget }
    for base in bases { sweep.try_detours(edit lab, base, 0) }
    for depth in 0..=effort.depth {
      for base in bases { sweep.try_detours(edit lab, base, depth + 1) }
      coverage.depth = depth
    }
  } catch BudgetSpent {} {}

  coverage
}

fn check_budget(lab: Lab, budget: Budget) {
  if lab.bill().pokes >= budget { fail BudgetSpent {} }
}

fn walk(edit lab: Lab, edit rng: random.Rng, machine: Machine, from: Spot) {
  var spot = from
  for _ in 0..walk_length {
    spot = step(edit lab, machine, spot, u8(rng.below(machine.command_count)))
  }
}

type Sweep { machine: read Machine, fingerprints: List<Fingerprint>, budget: Budget }

// Tries every sequence of exactly `length` commands, and confirms the state at the end of each.
fn Sweep.try_detours(self, edit lab: Lab, from: Spot, length: Int) {
  if length == 0 {
    for experiment in @fingerprints[from.state] {
      check_budget(lab, @budget)
      _ = follow(edit lab, @machine, from, experiment)
    }

    return
  }

  for command in 0..@machine.command_count {
    check_budget(lab, @budget)
    @try_detours(edit lab, step(edit lab, @machine, from, u8(command)), length - 1)
  }
}

// Tries everything that the manual would print: each state's route, and each command after it.
// Returns where the routes end.
fn rehearse(edit lab: Lab, machine: Machine) -> List<Spot> {
  var bases = List<Spot>()
  for route in machine.routes() {
    base = follow(edit lab, machine, Spot { entry: notebook.start, state: 0 }, route.sequence)
    for command in 0..machine.command_count { _ = step(edit lab, machine, base, u8(command)) }
    bases.push(base)
  }

  bases
}

fn follow(edit lab: Lab, machine: Machine, from: Spot, sequence: [Command]) -> Spot {
  var spot = from
  for command in sequence { spot = step(edit lab, machine, spot, command) }
  spot
}

fn step(edit lab: Lab, machine: Machine, from: Spot, command: Command) -> Spot {
  entry = lab.step(from.entry, command)
  state = machine.next(from.state, command)
  if lab.reading(entry) != machine.reading(state) { fail Counterexample { entry } }
  Spot { entry, state }
}
