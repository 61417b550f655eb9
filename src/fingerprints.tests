import ./robot
import ./samples { Sketch, combination_lock, has_twins }

fn share_a_telling_sequence(machine: Machine, prints: [Fingerprint], a: State, b: State) -> Bool {
  if machine.reading(a) != machine.reading(b) { return true }
  for of_a in prints[a] {
    for of_b in prints[b] {
      for length in 1..=min(of_a.size, of_b.size) {
        shared_part = of_a[..length]
        if shared_part != of_b[..length] { break }
        if machine.reading(machine.run(a, shared_part))
            != machine.reading(machine.run(b, shared_part)) {
          return true
        }
      }
    }
  }

  false
}

test "any two states are told apart by a sequence that's in both fingerprints" (sketch: Sketch) {
  machine = sketch.machine()
  if has_twins(machine) { return }
  prints = of_states(machine)
  for a in 0..machine.state_count() {
    for b in 0..a {
      expect share_a_telling_sequence(machine, prints, u32(a), u32(b))
    }
  }
}

test "the states of a generated robot are told apart too" {
  machine = robot.generate(robot.Model { seed: each(1, 2, 3), states: 60, commands: 12, secret: 3 })
  expect not has_twins(machine)
  prints = of_states(machine)
  for a in 0..60 {
    for b in 0..a {
      expect share_a_telling_sequence(machine, prints, u32(a), u32(b))
    }
  }
}

test "one experiment is enough for each state of a lock, and its dance needs none" {
  expect of_states(combination_lock(3)) == [[[1, 1]], [[1, 1]], [[1]], []]
}
