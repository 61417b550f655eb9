import ./lab { Bill }
import ./robot { Model, Robot }
import ./samples { Sketch, combination_lock, difference, has_twins }
import ./spy { Spy }

type Few = Int where 0 <= it <= 3

fn findings_for(wiring: Machine, effort: Effort) -> Findings {
  with Bus = Robot.new(wiring) { investigate(wiring.command_count, effort) }
}

// So little effort leaves many of these machines wrong, and the rules have to hold for those too.
test "the machine reproduces all that the robot showed, and nothing was paid for twice" (
  sketch: Sketch,
  walks: Few,
) {
  wiring = sketch.machine()
  var spy = Spy { wiring }
  findings = with Bus = edit spy { investigate(wiring.command_count, Effort { walks }) }
  machine = findings.machine
  for sequence in spy.observed {
    expect machine.reading(machine.run(0, sequence)) == wiring.reading(wiring.run(0, sequence))
  }

  expect not has_twins(machine) and machine.routes().size == machine.state_count()
  expect spy.saw_no_waste()
  expect findings.lab.bill == Bill { resets: spy.runs.size, pokes: spy.runs.sum(run => run.size) }
}

test "random walks open a short lock, which the table alone can't see" {
  lock = combination_lock(4)
  expect findings_for(lock, Effort { walks: 0 }).conjectures == [1]
  expect findings_for(lock, Effort { walks: 50 }).machine == lock
}

test "a robot with no secret is learned by walks" {
  wiring = robot.generate(Model { seed: each(1, 2, 3), states: 30, commands: 6, secret: 0 })
  expect difference(findings_for(wiring, Effort { walks: 300 }).machine, wiring) is none
}
