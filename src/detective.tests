import ./fingerprints
import ./investigations { findings_for, spy_on }
import ./robot { Model }
import ./samples {
  Few, Gossip, Sketch, all_sequences, combination_lock, difference, eyes, floor, has_twins,
  rumors_about,
}

fn effort(walks: Size = 0, depth: Size = 0, budget: attack.Budget = 1_000_000) -> Effort {
  Effort { walks, depth, budget }
}

// So little effort leaves many of these machines wrong, and the rules have to hold for those too.
test "the machine reproduces all that the robot showed, and nothing was paid for twice" (
  sketch: Sketch,
  walks: Few,
  depth: Few,
  budget: u8,
  gossip: Gossip,
) {
  wiring = sketch.machine()
  (findings, spy) = spy_on(wiring, Effort { walks, depth, budget }, rumors_about(wiring, gossip))
  machine = findings.machine
  for sequence in spy.observed {
    expect machine.reading(machine.run(0, sequence)) == wiring.reading(wiring.run(0, sequence))
  }

  expect not has_twins(machine) and machine.routes().size == machine.state_count()
  expect spy.saw_no_waste()
  expect findings.lab.bill() == spy.bill()
}

// A sketch is too small to fill the table's common columns.
test "a table with tiebreakers outlasts the budget, and pays for nothing twice" {
  wiring = floor(14, 14)
  (findings, spy) = spy_on(wiring, effort(walks: 100, budget: 1_000_000))
  expect findings.conjecture_count > 150 and findings.coverage.depth is none
  expect difference(findings.machine, wiring) is none
  expect spy.saw_no_waste()
  expect findings.lab.bill() == spy.bill()
}

test "random walks open a short lock, which the table alone can't see" {
  lock = combination_lock(4)
  unwalked = findings_for(lock, effort(walks: 0))
  expect unwalked.conjecture_count == 1 and unwalked.machine.state_count() == 1
  expect findings_for(lock, effort(walks: 50)).machine == lock
}

test "a robot with no secret is learned by walks" {
  wiring = robot.generate(Model { seed: each(1, 2, 3), states: 30, commands: 6, secret: 0 })
  expect difference(findings_for(wiring, effort(walks: 300)).machine, wiring) is none
}

// Returns a machine with two commands and two readings, one of them rare, so its states hide well.
fn sly_machine(edit rng: random.Rng, states: Int) -> Machine {
  readings = List.filled_by(states, _ => eyes(u8(Int(rng.below(4) == 0))))
  Machine.new(
    CommandSet.first(2),
    readings,
    List.filled_by(2 * states, _ => u32(rng.below(states))),
  )
}

test "a machine is exact whenever the robot is as small as the coverage says" {
  var rng = random.new(1), promised = 0, wrong = 0
  for _ in 0..3000 {
    wiring = sly_machine(edit rng, rng.between(2, 7))
    findings = findings_for(wiring, effort(depth: rng.below(4), budget: rng.below(2000)))
    is_exact = difference(findings.machine, wiring) is none
    if not is_exact { wrong += 1 }
    depth = findings.coverage.depth else continue
    if wiring.routes().size <= findings.machine.state_count() + depth {
      expect is_exact
      promised += 1
    }
  }

  // The test would be empty if the promise never applied, or if every robot were easy.
  expect promised > 1000 and wrong > 100
}

test "each level of depth opens a lock that's one longer" {
  depth = each(0..6)
  expect findings_for(combination_lock(depth + 1), effort(depth: depth)).machine
    == combination_lock(depth + 1)
  missed = findings_for(combination_lock(depth + 2), effort(depth: depth))
  expect missed.machine.dance() is none and missed.coverage == Coverage { walks: 0, depth }
}

test "every detour and fingerprint that the coverage speaks of was sent to the robot" (
  sketch: Sketch,
  depth: Few,
  budget: u16,
) {
  wiring = sketch.machine()
  (findings, spy) = spy_on(wiring, effort(depth: depth, budget: budget))
  reached = findings.coverage.depth else return
  machine = findings.machine
  observed = Set.of(spy.observed)
  prints = fingerprints.of_states(machine)
  for route in machine.routes() {
    for detour in all_sequences(machine.commands.count, reached + 1) {
      sequence = route.sequence + detour
      expect observed.has(sequence)
      for experiment in prints[machine.run(0, sequence)] {
        expect observed.has(sequence + experiment)
      }
    }
  }
}

test "tests stop when the budget is spent, and the coverage admits it" {
  lock = combination_lock(40)
  expect findings_for(lock, effort(walks: 5, budget: 0)).coverage
    == Coverage { walks: 0, depth: none }
  expect findings_for(lock, effort(walks: 5, budget: 70)).coverage
    == Coverage { walks: 3, depth: none }

  // Detours of 1 to 4 commands cost 2 + 8 + 24 + 64 pokes, and those of 5 would cost 160 more.
  findings = findings_for(lock, effort(depth: 1000, budget: 200))
  expect findings.coverage.depth == 3 and 200 <= findings.lab.bill().pokes < 205
}

// Each budget runs out just as a conjecture has given two routes to one state of the robot.
test "no two routes lead to the same state of the robot, even when the budget runs out" {
  (model, budget) = each(
    (Model { seed: 46, states: 22, commands: 2, secret: 3 }, 92),
    (Model { seed: 428, states: 31, commands: 2, secret: 0 }, 2361),
  )
  wiring = robot.generate(model)
  routes = findings_for(wiring, effort(walks: 1000, depth: 2, budget: budget)).machine.routes()
  expect Set.of(routes.map(route => wiring.run(0, route.sequence))).size == routes.size
}

test "a rumor opens a lock that the checks missed, and the dance leaves out its detour" {
  lock = combination_lock(6)
  budget: attack.Budget = each(0, 1_000_000)
  expect findings_for(lock, effort(depth: 1, budget: budget)).machine.dance() is none
  findings = findings_for(lock, effort(depth: 1, budget: budget), [[1, 0, 1, 1, 1, 1, 1, 1, 1]])
  expect findings.verdicts.map(verdict => verdict.danced_after) == [8]
  expect findings.machine == lock and findings.machine.dance()?.sequence.size == 6
}

test "the checks that a rumor's machine reports are its own, and not the refuted one's" {
  lock = combination_lock(6)
  opener: Rumor = [1, 1, 1, 1, 1, 1]
  expect findings_for(lock, effort(depth: 1), [opener]).coverage == Coverage { walks: 0, depth: 1 }

  // This is enough to check the first conjecture, and the rumor spends the rest.
  tight = effort(depth: 1, budget: 12)
  expect findings_for(lock, tight).coverage.depth == 1
  expect findings_for(lock, tight, [opener]).coverage.depth is none
}

// Returns the sequences that trying the rumors would add to those that were observed, in order.
fn news_in(rumors: [Rumor], observed: [List<Command>]) -> List<List<Command>> {
  var news = List<List<Command>>()
  for writes in rumors {
    for length in 0..=writes.size {
      sent = copy writes[..length]
      if not observed.has(sent) { news.push_unique(sent) }
    }
  }

  news
}

fn predicts(machine: Machine, wiring: Machine, sequences: [List<Command>]) -> Bool {
  sequences.all(
    sent => machine.reading(machine.run(0, sent)) == wiring.reading(wiring.run(0, sent))
  )
}

test "rumors are tried where the detective would have stopped, and it learns from them" {
  var rng = random.new(2), surprises = 0, false_surprises = 0, promised = 0
  for _ in 0..1500 {
    wiring = if rng.below(2) == 0 {
      sly_machine(edit rng, rng.between(2, 9))
    } else {
      robot.generate(Model { seed: u64(rng.below(1000)), states: 7, commands: 2, secret: 4 })
    }

    allowed = effort(depth: rng.below(2), budget: rng.below(600))
    rumors: List<Rumor> =
      List.filled_by(3, _ => List.filled_by(rng.between(1, 20), _ => u8(rng.below(2))))
    (before, alone) = spy_on(wiring, allowed)
    (after, told) = spy_on(wiring, allowed, rumors)
    expected = alone.observed + news_in(rumors, alone.observed)
    expect told.observed.first_items(expected.size) == expected[..]
    expect told.saw_no_waste()
    expect after.lab.bill() == told.bill()
    expect predicts(after.machine, wiring, told.observed)
    if predicts(before.machine, wiring, expected) {
      expect told.observed == expected
      expect after.machine == before.machine and after.coverage == before.coverage
      continue
    }

    surprises += 1
    if after.verdicts.all(verdict => verdict.danced_after is none) { false_surprises += 1 }
    if after.coverage.depth is some(depth)
        and wiring.routes().size <= after.machine.state_count() + depth {
      expect difference(after.machine, wiring) is none
      promised += 1
    }
  }

  // The test would be empty if rumors always or never refuted the machine, or only true ones did.
  expect 100 < surprises < 1400 and false_surprises > 20 and promised > 20
}
