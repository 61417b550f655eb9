// The investigation: conjecture a machine, attack it, and refine it until it survives.
import random
import ./angluin { Table }
import ./attack { Counterexample, Coverage, Effort }
import ./exactness
import ./lab { Lab }
import ./machine { Machine, Route }
import ./notebook
import ./probe { Probe }
import ./registers { Bus, Command, CommandSet }
import ./rumor { Rumor, Verdict }

// The walks don't use the robot's seed, which would be a clue to its wiring.
const walk_seed = 221

pub data Findings {
  machine: Machine,
  coverage: Coverage,
  verdicts: List<Verdict>,
  lab: Lab,
  // How many machines were conjectured, of which the last is `machine`.
  conjecture_count: Size,
}

// Whether these writes were tried on the robot from reset, and it showed what the machine says.
pub spec fn is_confirmed(lab: Lab, machine: Machine, writes: [Command]) -> Bool {
  any seen in lab.probe.sightings {
    seen.writes == writes and seen.reading == machine.reading_after(writes)
  }
}

// Whether that's so of each route, and of each write after it.
pub spec fn are_confirmed(lab: Lab, machine: Machine, routes: [Route]) -> Bool {
  every route in routes {
    is_confirmed(lab, machine, route.sequence) and every command: Command {
      if command < machine.commands.count { is_confirmed(lab, machine, route.sequence + [command]) }
    }
  }
}

// Whether the dance was confirmed write by write, and the robot was never seen to dance sooner. If
// there's none, the robot was never seen to dance at all.
pub spec fn is_best_dance(lab: Lab, machine: Machine, dance: Route?) -> Bool {
  route = dance else return not lab.probe.sightings.any(seen => seen.reading.is_dancing())
  machine.reading_after(route.sequence).is_dancing()
    and every length in 0..=route.sequence.size {
      is_confirmed(lab, machine, route.sequence[..length])
    }
    and every seen in lab.probe.sightings {
      if seen.reading.is_dancing() { route.sequence.size <= seen.writes.size }
    }
}

// Learns the robot that's on the bus, and tries the rumors on it.
pub fn investigate(commands: CommandSet, effort: Effort, rumors: [Rumor] = []) -> Findings
    uses Bus {
  claim notebook.reproduces(result.machine, result.lab.notebook.observations)
  claim result.lab.agrees_with(result.machine)

  // The claims below would say less of a machine that left out a command or a state's route.
  claim result.machine.commands == commands
  claim result.machine.routes().size == result.machine.state_count()

  claim are_confirmed(result.lab, result.machine, result.machine.routes())
  claim attack.are_told_apart(result.lab, result.machine, result.machine.routes())
  claim is_best_dance(result.lab, result.machine, result.machine.dance())

  claim if result.coverage.depth is some(depth) {
    attack.are_detours_seen(result.lab, result.machine, result.machine.routes(), depth + 1)
  }

  // If the robot has no more states than the manual says, no sequence tells it from the machine.
  claim every robot: Machine {
    if result.coverage.depth is some(depth)
        and robot.state_count() <= result.machine.state_count() + depth
        and robot.commands == commands
        and result.lab.agrees_with(robot) {
      exactness.behave_alike(robot, result.machine)
    }
  }

  // Each rumor was tried in full, and no robot that showed the same would replay it differently.
  claim rumor.are_settled(result.lab, rumors, result.verdicts)
  claim every robot: Machine {
    if result.lab.agrees_with(robot) {
      every verdict in result.verdicts { verdict.is_true_of(robot) }
    }
  }

  // The coverage is that of the last attack, and not an earlier conjecture's or what was asked for.
  claim last attack.run returned coverage and coverage == result.coverage

  // The manual blames the budget for any check that's missing.
  claim attack.is_all_that_was_asked(result.coverage, effort)
    or result.lab.bill().pokes >= effort.budget

  // A second probe would move the robot behind the first one's back, and off its bill.
  claim Probe.attach.calls.size == 1

  // The probe sends only the writes that it was attached with.
  claim before Probe.attach(taken) { taken == commands }

  var lab = Lab.open(commands), rng = random.new(walk_seed), conjecture_count: Size = 0
  var table = Table.new(edit lab)
  loop {
    machine = table.conjecture(edit lab)
    conjecture_count += 1
    if table.cross_check(edit lab, machine) is some(entry) {
      table.refine(edit lab, machine, entry)
      continue
    }

    (coverage, verdicts) = examine(
      edit lab,
      edit rng,
      machine,
      effort,
      rumors,
    ) catch counterexample {
      table.refine(edit lab, machine, counterexample.entry)
      continue
    }

    return Findings { machine, coverage, verdicts, lab, conjecture_count }
  }
}

fn examine(
  edit lab: Lab,
  edit rng: random.Rng,
  machine: Machine,
  effort: Effort,
  rumors: [Rumor],
) -> (Coverage, List<Verdict>) {
  claim if succeeds { notebook.reproduces(machine, lab.notebook.observations) }
  claim if succeeds { machine.routes().size == machine.state_count() }
  claim if succeeds {
    lab.agrees_with(machine) and are_confirmed(lab, machine, machine.routes())
  }

  claim if succeeds { attack.are_told_apart(lab, machine, machine.routes()) }
  claim if succeeds { is_best_dance(lab, machine, machine.dance()) } by {
    dance_is_best(lab, machine)
  }

  claim if succeeds and result.0.depth is some(depth) {
    attack.are_detours_seen(lab, machine, machine.routes(), depth + 1)
      and attack.is_exact_up_to(lab, machine, machine.state_count() + depth)
  }

  claim if succeeds {
    attack.is_all_that_was_asked(result.0, effort) or lab.bill().pokes >= effort.budget
  }

  claim if succeeds { rumor.are_settled(lab, rumors, result.1) }

  // No rumor is tried until the machine has survived the attack.
  claim before rumor.try_all(_, _) { attack.run returned _ }

  // The table only has some of the observations, and a counterexample among the rest is free.
  if lab.notebook.contradiction(machine) is some(entry) { fail Counterexample { entry } }
  coverage = attack.run(edit lab, edit rng, machine, effort)

  // The rumors come last. After a counterexample they come up again, but are free by then.
  spec attacked = lab
  before_rumors = lab.notebook.observations.size
  verdicts = rumor.try_all(edit lab, rumors)
  prove lab.grew_from(attacked)

  // A rumor may show what the attack missed. The attack compares each of its own observations as it
  // goes, and this audit means that we needn't trust it to.
  if lab.notebook.contradiction(machine) is some(entry) {
    if entry < before_rumors { panic("the attack overlooked a counterexample") }
    fail Counterexample { entry }
  }

  // What the attack tried is still in the notebook, and the machine agrees with all of that.
  prove lab.agrees_with(machine)
  prove every route in machine.routes() {
    attack.is_rehearsed(lab, route.sequence, machine.commands.count)
  }

  prove are_confirmed(lab, machine, machine.routes())
  (coverage, verdicts)
}

proof fn dance_is_best(lab: Lab, machine: Machine) {
  require lab.agrees_with(machine) and are_confirmed(lab, machine, machine.routes())
  claim is_best_dance(lab, machine, machine.dance())

  dance = machine.dance()
  if dance is some(route) {
    prove every length in 0..=route.sequence.size {
      is_confirmed(lab, machine, route.sequence[..length])
    } by {
      lab.saw_the_way(route.sequence, length)
    }
  }
}
