import ./machine { Machine }
import ./registers { Bus, CommandSet }
import ./samples { combination_lock, dancing, eyes }
import ./spy { Spy }

fn outcomes(rumors: [Rumor]) -> List<Size?> {
  var lab = Lab.open(CommandSet.first(2))
  try_all(edit lab, rumors).map(verdict => verdict.danced_after)
}

test "a verdict counts the writes up to the first dance"
    with Bus = Spy { wiring: combination_lock(2) } {
  expect outcomes([[1], [1, 1], [0, 1, 1, 0], [1, 1, 1, 0, 1, 1], [1, 0, 1]])
    == [none, 2, 3, 2, none]
}

test "a dance at reset takes 0 writes, even if the first write ends it"
    with Bus = Spy {
      wiring: Machine.new(CommandSet.first(2), [dancing(), eyes(0)], [1, 1, 1, 0]),
    } {
  expect outcomes([[0], [0, 1]]) == [0, 0]
}

test "rumors are sent whole and in order, and a known one is free"
    with Bus = Spy { wiring: combination_lock(2) } {
  expect outcomes([[1, 1, 0, 0], [0, 1], [1, 1, 0, 0], [1, 1], [0, 1, 1]]) == [2, none, 2, 2, 3]
  expect Bus.runs == [[1, 1, 0, 0], [0, 1, 1]]
}
