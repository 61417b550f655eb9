import random
import ./probe { Bill }
import ./registers { Bus, CommandSet }
import ./robot { Robot }
import ./samples { Sketch, combination_lock, dancing, difference, eyes, floor }

// So few writes that even a small robot needs tiebreakers, and its rows have to guess.
type TightLimit = Int where 0 <= it <= 12
type LockLength = Int where 6 <= it <= 18

// Who's asked first for each counterexample.
type Source = teacher | cross_check

// A conjecture, the one that replaced it, and how the first was refuted.
data Round { before: Machine, after: Machine, had_tiebreakers: Bool, refuted_by: Source }

data Course { bill: Bill, tiebreakers: Size }

// Learns a robot exactly, with a teacher who knows its wiring, and shows each round to `check`.
fn teach(wiring: Machine, thrift: Thrift, first: Source, check: fn(Round)) -> Course {
  with Bus = Robot.new(wiring) {
    var lab = Lab.open(wiring.commands)
    var table = Table.new(edit lab, thrift)
    var machine = table.conjecture(edit lab)
    loop {
      found = if first is :cross_check { table.cross_check(edit lab, machine) } else { none }
      sequence = difference(machine, wiring) else {
        expect found is none
        return Course { bill: lab.bill(), tiebreakers: table.tiebreakers.count() }
      }

      had_tiebreakers = table.tiebreakers.count() > 0
      refuted_by: Source = if found is none { :teacher } else { :cross_check }
      counterexample = found else lab.follow(notebook.start, sequence)
      table.refine(edit lab, machine, counterexample)
      before = replace(edit machine, table.conjecture(edit lab))
      check(Round { before, after: machine, had_tiebreakers, refuted_by })
    }
  }
}

fn bill_for(wiring: Machine, thrift: Thrift) -> Bill {
  teach(wiring, thrift, :teacher, _ => {}).bill
}

test "with a teacher who knows the wiring, each counterexample adds a state until it's exact" (
  sketch: Sketch,
  common_writes: TightLimit,
) {
  wiring = sketch.machine()
  _ = teach(wiring, Thrift { common_writes }, :teacher, round => {
    expect round.before.state_count() < round.after.state_count() <= wiring.state_count()
  })
}

test "a roundabout counterexample is cut down to the part that matters"
    with Bus = Robot.new(combination_lock(3)) {
  var lab = Lab.open(CommandSet.first(2))
  var table = Table.new(edit lab)
  first = table.conjecture(edit lab)
  expect first.state_count() == 1

  counterexample = lab.follow(notebook.start, [0, 1, 0, 1, 1, 0, 1, 1, 1])
  table.refine(edit lab, first, counterexample)
  expect table.common_columns == [[1, 1]]
  expect table.conjecture(edit lab) == combination_lock(3)
}

test "tiebreakers learn a floor for less than half the resets of a full table" {
  sparse = bill_for(floor(12, 12), Thrift { common_writes: 0 })
  full = bill_for(floor(12, 12), Thrift { common_writes: 1_000_000 })
  expect 2 * sparse.resets < full.resets
}

test "cross-checks find the whole of a floor, once there's a tiebreaker" {
  course = teach(floor(9, 7), Thrift { common_writes: 0 }, :cross_check, round => {
    expect (round.refuted_by is :cross_check) == round.had_tiebreakers
  })

  expect course.tiebreakers > 10
}

// Opens to a random code. Each wrong write leads to a random earlier state if it's `fickle`, and
// otherwise to the first.
fn random_lock(length: Int, seed: u64, fickle: Bool) -> Machine {
  var rng = random.new(seed), targets = List<State>()
  for state in 0..length {
    right = rng.below(4)
    for command in 0..4 {
      targets.push(
        u32(if command == right { state + 1 } else if fickle { rng.below(state + 1) } else { 0 })
      )
    }
  }

  targets.grow_by(4, u32(length))
  Machine.new(CommandSet.first(4), List.filled(length, eyes(0)) + [dancing()], targets)
}

test "however little a row may spend, each counterexample adds a state or ends a guess" (
  length: LockLength,
  seed: u64,
  common_writes: TightLimit,
  tiebreak_writes: TightLimit,
) {
  wiring = random_lock(length, seed, fickle: true)
  var corrected = Set<(Int, State, Command)>()
  _ = teach(wiring, Thrift { common_writes, tiebreak_writes }, :cross_check, round => {
    states = round.after.state_count()
    expect round.before.state_count() <= states <= wiring.state_count()
    expect round.after.routes().size == states
    if states > round.before.state_count() { return }

    // With the same states, it can't go round in circles.
    known = corrected.size
    for state in 0..u32(states) {
      for command in 0..u8(wiring.commands.count) {
        if round.after.next(state, command) != round.before.next(state, command) {
          corrected.add((states, state, command))
        }
      }
    }

    expect corrected.size > known
  })
}

test "guesses learn a lock for less than half the pokes of trying every tiebreaker" {
  lock = random_lock(60, 1, fickle: false)
  guessing = bill_for(lock, Thrift { common_writes: 0, tiebreak_writes: 100 })
  searching = bill_for(lock, Thrift { common_writes: 0, tiebreak_writes: 1_000_000 })
  expect 2 * guessing.pokes < searching.pokes
}

test "a lock is learned exactly, and for no more than a full table, even if most guesses are wrong" {
  lock = random_lock(60, 1, fickle: true)
  guessing = bill_for(lock, Thrift { common_writes: 0, tiebreak_writes: each(0, 100) })
  expect guessing.pokes < bill_for(lock, Thrift { common_writes: 1_000_000 }).pokes
}
