// Tries to prove a conjecture wrong, by comparing its predictions with the robot.
import random
import ./lab { Lab }
import ./machine { Machine, State }
import ./notebook { Entry }
import ./registers { Command }

pub const walk_length = 30

// How hard to attack each conjecture.
pub data Effort { walks: Size }

// The tests that a conjecture passed.
pub data Coverage { walks: Size }

// An observation that the conjecture gets wrong.
pub data Counterexample { entry: Entry }

// A sequence that has been tried on the robot, and the state that the conjecture says it reaches.
data Spot { entry: Entry, state: State }

// Fails with the first counterexample that turns up. The cheaper tests come first.
pub fn run(edit lab: Lab, edit rng: random.Rng, machine: Machine, effort: Effort) -> Coverage {
  bases = rehearse(edit lab, machine)
  for _ in 0..effort.walks {
    var spot = bases[rng.below(bases.size)]
    for _ in 0..walk_length {
      spot = step(edit lab, machine, spot, u8(rng.below(machine.command_count)))
    }
  }

  Coverage { walks: effort.walks }
}

// Tries everything that the manual would print: each state's route, and each command after it.
// Returns where the routes end.
fn rehearse(edit lab: Lab, machine: Machine) -> List<Spot> {
  var bases = List<Spot>()
  for route in machine.routes() {
    base = follow(edit lab, machine, Spot { entry: notebook.start, state: 0 }, route.sequence)
    for command in 0..machine.command_count { _ = step(edit lab, machine, base, u8(command)) }
    bases.push(base)
  }

  bases
}

fn follow(edit lab: Lab, machine: Machine, from: Spot, sequence: [Command]) -> Spot {
  var spot = from
  for command in sequence { spot = step(edit lab, machine, spot, command) }
  spot
}

fn step(edit lab: Lab, machine: Machine, from: Spot, command: Command) -> Spot {
  entry = lab.step(from.entry, command)
  state = machine.next(from.state, command)
  if lab.reading(entry) != machine.reading(state) { fail Counterexample { entry } }
  Spot { entry, state }
}
