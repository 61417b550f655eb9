// How `followers` and `forks` index the observations.
part of notebook

// The entry that the index has for a command, or `start` if it has none.
spec fn indexed(followers: Followers, forks: [Fork], command: Command) -> Int {
  match followers {
    :nobody => start
    :one(tried, entry) => if tried == command { entry } else { start }
    :fork(fork) => if fork < forks.size { forks[fork][command] } else { start }
  }
}

spec fn is_indexed(observations: [Observation], followers: [Followers], forks: [Fork]) -> Bool {
  followers.size == observations.size
    and every slot in followers {
      if slot is :one(_, entry) { entry != start }
    }
    and every slot in followers {
      if slot is :fork(fork) { fork < forks.size }
    }
    // No two entries share a fork.
    and every a in 0..followers.size {
      every b in 0..followers.size {
        if followers[a] is :fork(of_a) and followers[b] is :fork(of_b) and of_a == of_b { a == b }
      }
    }
    // The index has only what was observed,
    and every previous in 0..followers.size {
      every command: Command {
        entry = indexed(followers[previous], forks, command)
        entry == start or extends(observations, entry, previous, command)
      }
    }
    // and has all of it.
    and every entry in 1..observations.size {
      seen = observations[entry]
      seen.previous < entry and indexed(followers[seen.previous], forks, seen.command) == entry
    }
}
