import ./samples { Sketch, combination_lock }
import ./spy { Spy }

test "answers are the robot's, and the bill is what it received" (
  sketch: Sketch,
  questions: List<List<Bool>>,
) {
  wiring = sketch.machine()
  var spy = Spy { wiring }
  bill = with Bus = edit spy {
    var lab = Lab.open(wiring.commands)
    for question in questions + questions {
      sequence: List<Command> = question.map(is_one => if is_one { 1 } else { 0 })
      entry = lab.follow(notebook.start, sequence)
      expect lab.reading(entry) == wiring.reading(wiring.run(0, sequence))
    }

    lab.bill()
  }

  expect bill == spy.bill()
  expect spy.saw_no_waste()
}

test "a known answer is free, and carrying on needs no reset"
    with Bus = Spy { wiring: combination_lock(3) } {
  var lab = Lab.open(CommandSet.first(2))
  questions: List<List<Command>> = [[1, 1], [1, 1], [1, 0], [1], [1, 0, 0]]
  for sequence in questions { _ = lab.follow(notebook.start, sequence) }
  expect Bus.runs == [[1, 1], [1, 0, 0]]
}
