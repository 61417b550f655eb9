// Works out experiments that confirm which state a machine is in.
//
// The systematic tests rely on this: for any two states that read the same, there's a sequence that
// tells them apart and begins an experiment in both of their fingerprints. (These are known as
// harmonized state identifiers.) Each experiment costs a reset every time that it's run, so one is
// made longer for as long as that tells more states apart.
import ./machine { Machine, State }
import ./registers { Command }

part proofs/fingerprints

pub type Fingerprint = List<List<Command>>

// Whether running a fingerprint's experiments tries this sequence on the way.
pub spec fn tries(fingerprint: [List<Command>], sequence: [Command]) -> Bool {
  sequence.size == 0 or any experiment in fingerprint { sequence.is_prefix_of(experiment) }
}

// Whether any two states read differently after some sequence that both of their fingerprints try.
pub spec fn are_harmonized(machine: Machine, fingerprints: [Fingerprint]) -> Bool {
  fingerprints.size == machine.state_count() and every a: State {
    every b: State {
      if a < fingerprints.size and b < fingerprints.size and a != b {
        any sequence: List<Command> {
          machine.reading_from(a, sequence) != machine.reading_from(b, sequence)
            and tries(fingerprints[a], sequence)
            and tries(fingerprints[b], sequence)
        }
      }
    }
  }
}

// A state that the machine may have been in, and where the current experiment has taken it.
data Suspect { state: State, now: State }

// States that haven't been told apart yet.
data Lineup { suspects: List<Suspect>, experiment: List<Command> = [] }

// Returns each state's fingerprint. No two of the machine's states may behave the same.
pub fn of_states(machine: Machine) -> List<Fingerprint> {
  claim are_harmonized(machine, result)

  var fingerprints = List.filled_by(machine.state_count(), _ => List<List<Command>>())
  everyone = List.filled_by(machine.state_count(), at => Suspect { state: u32(at), now: u32(at) })
  var pending = Lineup { suspects: everyone }.split(machine), steps = Steps()
  while pending.pop() is some(lineup) {
    invariant every waiting in pending { waiting.is_current(machine) }
    invariant is_on_track(machine, fingerprints, pending)

    spec prints_before = fingerprints
    spec rest = pending
    first = lineup.suspects[0]
    if lineup.suspects.first_where(other => other.now != first.now) is some(rival) {
      // The same two are picked again until they're split, and each step brings that closer.
      command = step_apart(machine, edit steps, first.now, rival.now)
      advanced = lineup.advance(machine, command)
      groups = advanced.split(machine)
      proof split_keeps_track(machine, fingerprints, pending, lineup, advanced, groups)
      pending.append(groups)
      continue
    }

    // The experiment has nothing more to tell, so any suspects that are left need a new one.
    if not lineup.experiment.is_empty() {
      for done, suspect in lineup.suspects {
        invariant every at in 0..done {
          fingerprints[lineup.suspects[at].state].has(lineup.experiment)
        }

        fingerprints[suspect.state].push(lineup.experiment)
      }
    }

    if lineup.suspects.size > 1 {
      pending.push(Lineup { suspects: lineup.suspects.map(s => Suspect { ..s, now: s.state }) })
    }

    proof finish_keeps_track(machine, prints_before, fingerprints, rest, lineup, pending)
  }

  fingerprints
}

fn Lineup.advance(self, machine: Machine, command: Command) -> Lineup {
  claim result.continues(self)
  claim if @is_current(machine) { result.is_current(machine) }

  Lineup {
    suspects: @suspects.map(suspect => Suspect {
      ..suspect,
      now: machine.next(suspect.now, command),
    }),
    experiment: @experiment + [command],
  }
}

// Groups the suspects by what they read now, and keeps them in order.
fn Lineup.split(self, machine: Machine) -> List<Lineup> {
  claim if @is_current(machine) { is_split(machine, self, result) }

  @suspects
    .group_by(suspect => machine.reading(suspect.now))
    .map((_, suspects) => Lineup { suspects, experiment: @experiment })
}

type Pair = (State, State)

// For two states, the first command of a shortest sequence after which they read differently.
type Steps = Map<Pair, Command>

// Returns that command. A search notes its whole sequence, since the rest is asked for next.
fn step_apart(machine: Machine, edit steps: Steps, a: State, b: State) -> Command {
  if steps.get((a, b)) is some(command) { return command }

  var queue = Deque<Pair>(), came_from = Map<Pair, (Pair, Command)?>()
  queue.push_back((a, b))
  came_from[(a, b)] = none
  while queue.pop_front() is some(from) {
    for number in 0..machine.commands.count {
      command = u8(number)
      to = (machine.next(from.0, command), machine.next(from.1, command))
      if machine.reading(to.0) != machine.reading(to.1) {
        var last = (from, command)
        loop {
          steps[last.0] = last.1
          last = came_from[last.0] else return last.1
        }
      }

      if to.0 == to.1 or came_from.has(to) { continue }
      came_from[to] = (from, command)
      queue.push_back(to)
    }
  }

  panic("states {a} and {b} behave the same")
}
