// The investigation: conjecture a machine, attack it, and refine it until it survives.
import random
import ./angluin { Table }
import ./attack { Counterexample, Coverage, Effort }
import ./lab { Lab }
import ./machine { Machine }
import ./notebook
import ./probe { Probe }
import ./registers { Bus, CommandCount }

// The walks don't use the robot's seed, which would be a clue to its wiring.
const walk_seed = 221

pub data Findings {
  machine: Machine,
  coverage: Coverage,
  lab: Lab,
  // How many states each conjecture had. The last one is `machine`.
  conjectures: List<Size>,
}

// Learns the robot that's on the bus.
pub fn investigate(command_count: CommandCount, effort: Effort) -> Findings uses Bus {
  claim notebook.reproduces(result.machine, result.lab.notebook.observations)

  // The machine predicts all that the robot ever showed.
  claim every seen in result.lab.probe.sightings {
    result.machine.reading_after(seen.writes) == seen.reading
  }

  // A second probe would move the robot behind the first one's back, and off its bill.
  claim Probe.attach.calls.size == 1

  var lab = Lab.open(command_count), rng = random.new(walk_seed), conjectures = List<Size>()
  var observations = Table.new(lab)
  loop {
    machine = observations.conjecture(edit lab)
    conjectures.push(machine.state_count())
    coverage = examine(edit lab, edit rng, machine, effort) catch counterexample {
      observations.refine(edit lab, machine, counterexample.entry)
      continue
    }

    return Findings { machine, coverage, lab, conjectures }
  }
}

fn examine(edit lab: Lab, edit rng: random.Rng, machine: Machine, effort: Effort) -> Coverage {
  claim if succeeds { notebook.reproduces(machine, lab.notebook.observations) }

  // The table only has some of the observations, and a counterexample among the rest is free.
  if lab.notebook.contradiction(machine) is some(entry) { fail Counterexample { entry } }
  coverage = attack.run(edit lab, edit rng, machine, effort)

  // The attack compares each observation as it goes. This audit means that we needn't trust it to.
  if lab.notebook.contradiction(machine) is not none {
    panic("the attack overlooked a counterexample")
  }

  coverage
}
