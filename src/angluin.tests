import random
import ./probe { Bill }
import ./registers { Bus, CommandSet }
import ./robot { Robot }
import ./samples { Sketch, combination_lock, dancing, difference, eyes, floor }

// So few writes that even a small robot needs tiebreakers, and its rows have to guess.
type TightLimit = Int where 0 <= it <= 12
type LockLength = Int where 6 <= it <= 18

test "with a teacher who knows the wiring, each counterexample adds a state until it's exact" (
  sketch: Sketch,
  common_writes: TightLimit,
) {
  wiring = sketch.machine()
  with Bus = Robot.new(wiring) {
    var lab = Lab.open(wiring.commands)
    var table = Table.new(edit lab, Thrift { common_writes })
    var machine = table.conjecture(edit lab)
    while difference(machine, wiring) is some(sequence) {
      counterexample = lab.follow(notebook.start, sequence)
      table.refine(edit lab, machine, counterexample)
      previous_count = machine.state_count()
      machine = table.conjecture(edit lab)
      expect previous_count < machine.state_count() <= wiring.state_count()
    }
  }
}

test "a roundabout counterexample is cut down to the part that matters"
    with Bus = Robot.new(combination_lock(3)) {
  var lab = Lab.open(CommandSet.first(2))
  var table = Table.new(edit lab)
  first = table.conjecture(edit lab)
  expect first.state_count() == 1

  counterexample = lab.follow(notebook.start, [0, 1, 0, 1, 1, 0, 1, 1, 1])
  table.refine(edit lab, first, counterexample)
  expect table.common_columns == [[1, 1]]
  expect table.conjecture(edit lab) == combination_lock(3)
}

// Learns a robot exactly, with a teacher who knows its wiring.
fn bill_for(wiring: Machine, thrift: Thrift) -> Bill {
  with Bus = Robot.new(wiring) {
    var lab = Lab.open(wiring.commands)
    var table = Table.new(edit lab, thrift)
    loop {
      machine = table.conjecture(edit lab)
      sequence = difference(machine, wiring) else return lab.bill()
      counterexample = lab.follow(notebook.start, sequence)
      table.refine(edit lab, machine, counterexample)
    }
  }
}

test "tiebreakers learn a floor for less than half the resets of a full table" {
  sparse = bill_for(floor(12, 12), Thrift { common_writes: 0 })
  full = bill_for(floor(12, 12), Thrift { common_writes: 1_000_000 })
  expect 2 * sparse.resets < full.resets
}

test "cross-checks find the whole of a floor, once there's a tiebreaker" {
  wiring = floor(9, 7)
  with Bus = Robot.new(wiring) {
    var lab = Lab.open(wiring.commands)
    var table = Table.new(edit lab, Thrift { common_writes: 0 })
    var machine = table.conjecture(edit lab)
    while difference(machine, wiring) is some(sequence) {
      counterexample = if table.tiebreakers.count() == 0 {
        expect table.cross_check(edit lab, machine) is none
        lab.follow(notebook.start, sequence)
      } else {
        table.cross_check(edit lab, machine) else panic("the cross-check found nothing")
      }

      table.refine(edit lab, machine, counterexample)
      machine = table.conjecture(edit lab)
    }

    expect table.tiebreakers.count() > 10
    expect table.cross_check(edit lab, machine) is none
  }
}

// Opens to a random code. Each wrong write leads to a random earlier state if it's `fickle`, and
// otherwise to the first.
fn random_lock(length: Int, seed: u64, fickle: Bool) -> Machine {
  var rng = random.new(seed), targets = List<State>()
  for state in 0..length {
    right = rng.below(4)
    for command in 0..4 {
      targets.push(
        u32(if command == right { state + 1 } else if fickle { rng.below(state + 1) } else { 0 })
      )
    }
  }

  targets.grow_by(4, u32(length))
  Machine.new(CommandSet.first(4), List.filled(length, eyes(0)) + [dancing()], targets)
}

test "however little a row may spend, each counterexample adds a state or ends a guess" (
  length: LockLength,
  seed: u64,
  common_writes: TightLimit,
  tiebreak_writes: TightLimit,
) {
  wiring = random_lock(length, seed, fickle: true)
  with Bus = Robot.new(wiring) {
    var lab = Lab.open(wiring.commands)
    var table = Table.new(edit lab, Thrift { common_writes, tiebreak_writes })
    var machine = table.conjecture(edit lab)
    var corrected = Set<(Int, State, Command)>()
    while difference(machine, wiring) is some(sequence) {
      counterexample =
        table.cross_check(edit lab, machine) else lab.follow(notebook.start, sequence)
      table.refine(edit lab, machine, counterexample)
      previous = copy machine
      machine = table.conjecture(edit lab)
      expect previous.state_count() <= machine.state_count() <= wiring.state_count()
      expect machine.routes().size == machine.state_count()
      if machine.state_count() > previous.state_count() { continue }

      // With the same states, it can't go round in circles.
      before = corrected.size
      for state in 0..u32(machine.state_count()) {
        for command in 0..u8(machine.commands.count) {
          if machine.next(state, command) != previous.next(state, command) {
            corrected.add((machine.state_count(), state, command))
          }
        }
      }

      expect corrected.size > before
    }
  }
}

test "guesses learn a lock for less than half the pokes of trying every tiebreaker" {
  lock = random_lock(60, 1, fickle: false)
  guessing = bill_for(lock, Thrift { common_writes: 0, tiebreak_writes: 100 })
  searching = bill_for(lock, Thrift { common_writes: 0, tiebreak_writes: 1_000_000 })
  expect 2 * guessing.pokes < searching.pokes
}

test "a lock is learned exactly, and for no more than a full table, even if most guesses are wrong" {
  lock = random_lock(60, 1, fickle: true)
  guessing = bill_for(lock, Thrift { common_writes: 0, tiebreak_writes: each(0, 100) })
  expect guessing.pokes < bill_for(lock, Thrift { common_writes: 1_000_000 }).pokes
}
