import ./fingerprints
import ./probe { Bill }
import ./robot { Model, Robot }
import ./samples { Sketch, all_sequences, combination_lock, difference, eyes, has_twins }
import ./spy { Spy }

type Few = Int where 0 <= it <= 3

fn effort(walks: Size = 0, depth: Size = 0, budget: attack.Budget = 1_000_000) -> Effort {
  Effort { walks, depth, budget }
}

fn findings_for(wiring: Machine, allowed: Effort) -> Findings {
  with Bus = Robot.new(wiring) { investigate(wiring.commands, allowed) }
}

// So little effort leaves many of these machines wrong, and the rules have to hold for those too.
test "the machine reproduces all that the robot showed, and nothing was paid for twice" (
  sketch: Sketch,
  walks: Few,
  depth: Few,
  budget: u8,
) {
  wiring = sketch.machine()
  var spy = Spy { wiring }
  findings = with Bus = edit spy {
    investigate(wiring.commands, Effort { walks, depth, budget })
  }

  machine = findings.machine
  for sequence in spy.observed {
    expect machine.reading(machine.run(0, sequence)) == wiring.reading(wiring.run(0, sequence))
  }

  expect not has_twins(machine) and machine.routes().size == machine.state_count()
  expect spy.saw_no_waste()
  expect findings.lab.bill() == Bill { resets: spy.runs.size, pokes: spy.runs.sum(run => run.size) }
}

test "random walks open a short lock, which the table alone can't see" {
  lock = combination_lock(4)
  expect findings_for(lock, effort(walks: 0)).conjectures == [1]
  expect findings_for(lock, effort(walks: 50)).machine == lock
}

test "a robot with no secret is learned by walks" {
  wiring = robot.generate(Model { seed: each(1, 2, 3), states: 30, commands: 6, secret: 0 })
  expect difference(findings_for(wiring, effort(walks: 300)).machine, wiring) is none
}

// Returns a machine with two commands and two readings, one of them rare, so its states hide well.
fn sly_machine(edit rng: random.Rng, states: Int) -> Machine {
  readings = List.filled_by(states, _ => eyes(u8(Int(rng.below(4) == 0))))
  Machine.new(
    CommandSet.first(2),
    readings,
    List.filled_by(2 * states, _ => u32(rng.below(states))),
  )
}

test "a machine is exact whenever the robot is as small as the coverage says" {
  var rng = random.new(1), promised = 0, wrong = 0
  for _ in 0..3000 {
    wiring = sly_machine(edit rng, rng.between(2, 7))
    findings = findings_for(wiring, effort(depth: rng.below(4), budget: rng.below(2000)))
    is_exact = difference(findings.machine, wiring) is none
    if not is_exact { wrong += 1 }
    depth = findings.coverage.depth else continue
    if wiring.routes().size <= findings.machine.state_count() + depth {
      expect is_exact
      promised += 1
    }
  }

  // The test would be empty if the promise never applied, or if every robot were easy.
  expect promised > 1000 and wrong > 100
}

test "each level of depth opens a lock that's one longer" {
  depth = each(0..6)
  expect findings_for(combination_lock(depth + 1), effort(depth: depth)).machine
    == combination_lock(depth + 1)
  missed = findings_for(combination_lock(depth + 2), effort(depth: depth))
  expect missed.machine.dance() is none and missed.coverage == Coverage { walks: 0, depth }
}

test "every detour and fingerprint that the coverage speaks of was sent to the robot" (
  sketch: Sketch,
  depth: Few,
  budget: u16,
) {
  wiring = sketch.machine()
  var spy = Spy { wiring }
  findings = with Bus = edit spy {
    investigate(wiring.commands, effort(depth: depth, budget: budget))
  }

  reached = findings.coverage.depth else return
  machine = findings.machine
  observed = Set.of(spy.observed)
  prints = fingerprints.of_states(machine)
  for route in machine.routes() {
    for detour in all_sequences(machine.commands.count, reached + 1) {
      sequence = route.sequence + detour
      expect observed.has(sequence)
      for experiment in prints[machine.run(0, sequence)] {
        expect observed.has(sequence + experiment)
      }
    }
  }
}

test "tests stop when the budget is spent, and the coverage admits it" {
  lock = combination_lock(40)
  expect findings_for(lock, effort(walks: 5, budget: 0)).coverage
    == Coverage { walks: 0, depth: none }
  expect findings_for(lock, effort(walks: 5, budget: 70)).coverage
    == Coverage { walks: 3, depth: none }

  // Detours of 1 to 4 commands cost 2 + 8 + 24 + 64 pokes, and those of 5 would cost 160 more.
  findings = findings_for(lock, effort(depth: 1000, budget: 200))
  expect findings.coverage.depth == 3 and 200 <= findings.lab.bill().pokes < 205
}

// Each budget runs out just as a conjecture has given two routes to one state of the robot.
test "no two routes lead to the same state of the robot, even when the budget runs out" {
  (model, budget) = each(
    (Model { seed: 46, states: 22, commands: 2, secret: 3 }, 92),
    (Model { seed: 428, states: 31, commands: 2, secret: 0 }, 2361),
  )
  wiring = robot.generate(model)
  routes = findings_for(wiring, effort(walks: 1000, depth: 2, budget: budget)).machine.routes()
  expect Set.of(routes.map(route => wiring.run(0, route.sequence))).size == routes.size
}
