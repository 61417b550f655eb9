// Why `of_states` gives harmonized fingerprints. Any two states are either still in one lineup, or
// have been told apart by a sequence that's in their fingerprints or will be.
part of fingerprints

spec fn Lineup.has(self, state: State) -> Bool {
  any suspect in @suspects { suspect.state == state }
}

// Whether each suspect is where the experiment has taken it.
spec fn Lineup.is_current(self, machine: Machine) -> Bool {
  every suspect in @suspects {
    suspect.state < machine.state_count()
      and suspect.now == machine.state_from(suspect.state, @experiment)
  }
}

spec fn Lineup.continues(self, earlier: Lineup) -> Bool {
  earlier.experiment.is_prefix_of(@experiment) and every state: State {
    if earlier.has(state) { @has(state) }
  }
}

spec fn differ(machine: Machine, a: State, b: State, sequence: [Command]) -> Bool {
  machine.reading_from(a, sequence) != machine.reading_from(b, sequence)
}

spec fn are_together(lineups: [Lineup], a: State, b: State) -> Bool {
  any lineup in lineups { lineup.has(a) and lineup.has(b) }
}

// Whether the groups have all the suspects, and part only those that the experiment tells apart.
spec fn is_split(machine: Machine, whole: Lineup, groups: [Lineup]) -> Bool {
  every group in groups {
    group.is_current(machine) and group.experiment == whole.experiment
  }
    and every a: State {
      every b: State {
        if whole.has(a) and whole.has(b) and not differ(machine, a, b, whole.experiment) {
          are_together(groups, a, b)
        }
      }
    }
}

// Whether a state's fingerprint tries a sequence, or will once the pending lineups are finished.
spec fn will_try(
  fingerprints: [Fingerprint],
  pending: [Lineup],
  state: State,
  sequence: [Command],
) -> Bool {
  state < fingerprints.size
    and (tries(fingerprints[state], sequence) or any lineup in pending {
      lineup.has(state) and sequence.is_prefix_of(lineup.experiment)
    })
}

spec fn are_apart(
  machine: Machine,
  fingerprints: [Fingerprint],
  pending: [Lineup],
  a: State,
  b: State,
) -> Bool {
  any sequence: List<Command> {
    differ(machine, a, b, sequence)
      and will_try(fingerprints, pending, a, sequence)
      and will_try(fingerprints, pending, b, sequence)
  }
}

spec fn is_on_track(machine: Machine, fingerprints: [Fingerprint], pending: [Lineup]) -> Bool {
  every a: State {
    every b: State {
      if a < fingerprints.size and b < fingerprints.size and a != b {
        are_together(pending, a, b) or are_apart(machine, fingerprints, pending, a, b)
      }
    }
  }
}

spec fn has_grown(before: [Fingerprint], after: [Fingerprint]) -> Bool {
  before.size == after.size
    and every state in 0..before.size { before[state].is_prefix_of(after[state]) }
}

proof fn split_keeps_track(
  machine: Machine,
  fingerprints: [Fingerprint],
  rest: [Lineup],
  lineup: Lineup,
  advanced: Lineup,
  groups: [Lineup],
) {
  require is_on_track(machine, fingerprints, rest + [lineup])
  require advanced.continues(lineup) and is_split(machine, advanced, groups)
  claim is_on_track(machine, fingerprints, rest + groups)

  prove every state: State {
    every sequence: List<Command> {
      if will_try(fingerprints, rest + [lineup], state, sequence) {
        will_try(fingerprints, rest + groups, state, sequence)
      }
    }
  }
}

proof fn finish_keeps_track(
  machine: Machine,
  before: [Fingerprint],
  after: [Fingerprint],
  rest: [Lineup],
  lineup: Lineup,
  pending: [Lineup],
) {
  require is_on_track(machine, before, rest + [lineup]) and has_grown(before, after)
  require rest.is_prefix_of(pending)
  require every suspect in lineup.suspects {
    suspect.state < after.size and tries(after[suspect.state], lineup.experiment)
  }

  require every a: State {
    every b: State {
      if a != b and lineup.has(a) and lineup.has(b) { are_together(pending, a, b) }
    }
  }

  claim is_on_track(machine, after, pending)

  prove every state: State {
    every sequence: List<Command> {
      if will_try(before, rest + [lineup], state, sequence) {
        will_try(after, pending, state, sequence)
      }
    }
  }
}
