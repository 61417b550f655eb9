import ./probe { Bill }
import ./registers { Bus, CommandSet }
import ./robot { Robot }
import ./samples { Sketch, combination_lock, difference, floor }

type Few = Int where 0 <= it <= 12

test "with a teacher who knows the wiring, each counterexample adds a state until it's exact" (
  sketch: Sketch,
  common: Few,
) {
  wiring = sketch.machine()
  with Bus = Robot.new(wiring) {
    var lab = Lab.open(wiring.commands)
    var observations = Table.new(edit lab, Thrift { common })
    var machine = observations.conjecture(edit lab)
    while difference(machine, wiring) is some(sequence) {
      counterexample = lab.follow(notebook.start, sequence)
      observations.refine(edit lab, machine, counterexample)
      previous_count = machine.state_count()
      machine = observations.conjecture(edit lab)
      expect previous_count < machine.state_count() <= wiring.state_count()
    }
  }
}

test "a roundabout counterexample is cut down to the part that matters"
    with Bus = Robot.new(combination_lock(3)) {
  var lab = Lab.open(CommandSet.first(2))
  var observations = Table.new(edit lab)
  first = observations.conjecture(edit lab)
  expect first.state_count() == 1

  counterexample = lab.follow(notebook.start, [0, 1, 0, 1, 1, 0, 1, 1, 1])
  observations.refine(edit lab, first, counterexample)
  expect observations.columns == [[1, 1]]
  expect observations.conjecture(edit lab) == combination_lock(3)
}

// Learns a robot exactly, with a teacher who knows its wiring.
fn bill_for(wiring: Machine, thrift: Thrift) -> Bill {
  with Bus = Robot.new(wiring) {
    var lab = Lab.open(wiring.commands)
    var observations = Table.new(edit lab, thrift)
    loop {
      machine = observations.conjecture(edit lab)
      sequence = difference(machine, wiring) else return lab.bill()
      counterexample = lab.follow(notebook.start, sequence)
      observations.refine(edit lab, machine, counterexample)
    }
  }
}

test "tiebreakers learn a floor for less than half the resets of a full table" {
  sparse = bill_for(floor(12, 12), Thrift { common: 0 })
  full = bill_for(floor(12, 12), Thrift { common: 1_000_000 })
  expect 2 * sparse.resets < full.resets
}

test "cross-checks find the whole of a floor, once there's a tiebreaker" {
  wiring = floor(9, 7)
  with Bus = Robot.new(wiring) {
    var lab = Lab.open(wiring.commands)
    var observations = Table.new(edit lab, Thrift { common: 0 })
    var machine = observations.conjecture(edit lab)
    while difference(machine, wiring) is some(sequence) {
      counterexample = if observations.tiebreakers.columns.is_empty() {
        expect observations.cross_check(edit lab, machine) is none
        lab.follow(notebook.start, sequence)
      } else {
        observations.cross_check(edit lab, machine) else panic("the cross-check found nothing")
      }

      observations.refine(edit lab, machine, counterexample)
      machine = observations.conjecture(edit lab)
    }

    expect observations.tiebreakers.columns.size > 10
    expect observations.cross_check(edit lab, machine) is none
  }
}
