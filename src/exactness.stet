// Why a conjecture that passes the systematic tests is exact for a small enough robot. This module
// is only a proof, and none of it is built.
//
// Say that a state of the robot "acts as" a state of the conjecture, to some depth, if it gives
// that state's answers to the fingerprints after every detour of up to that length. The routes lead
// to as many states of the robot as the conjecture has, and each acts as its own to the full depth.
// As the depth is lowered to 0, the set of states that act as any can only grow. A small robot has
// too few other states for it to grow each time. Where it doesn't, a state that acts as another
// leads only to states that do so too, to the same depth, so no sequence can ever show a
// difference.
import ./fingerprints { Fingerprint, are_harmonized, tries }
import ./machine { Machine, State }
import ./registers { Command }

// Whether no sequence from reset tells two machines apart.
pub spec fn behave_alike(a: Machine, b: Machine) -> Bool {
  every sequence: List<Command> { a.reading_after(sequence) == b.reading_after(sequence) }
}

pub spec data Trial { robot: Machine, conjecture: Machine, fingerprints: List<Fingerprint> }

// Whether the robot's state `real` gives the answers of `state` to that state's fingerprint.
pub spec fn Trial.passes(self, real: State, state: State) -> Bool {
  real < @robot.state_count() and state < @fingerprints.size and every sequence: List<Command> {
    if tries(@fingerprints[state], sequence) {
      @robot.reading_from(real, sequence) == @conjecture.reading_from(state, sequence)
    }
  }
}

pub spec fn Trial.acts_as(self, real: State, state: State, depth: Int) -> Bool {
  decreases max(depth, 0)

  @passes(real, state)
    and (depth <= 0 or every command: Command {
      if command < @conjecture.commands.count {
        @acts_as(@robot.target(real, command), @conjecture.target(state, command), depth - 1)
      }
    })
}

pub spec fn Trial.is_fair(self) -> Bool {
  @robot.commands.count == @conjecture.commands.count and are_harmonized(@conjecture, @fingerprints)
}

// `ends` has a state of the robot and one of the conjecture for each route.
pub proof fn Trial.is_conclusive(self, ends: [(State, State)], hidden: Int) {
  require @is_fair() and hidden >= 0 and @robot.state_count() <= ends.size + hidden
  require ends.all_distinct(end => end.1)
  require every end in ends { @acts_as(end.0, end.1, hidden + 1) }
  require @acts_as(0, 0, hidden + 1)
  claim behave_alike(@robot, @conjecture)

  prove every end in ends {
    @passes(end.0, end.1) and @actors(hidden + 1).has(Int(end.0))
  } by {
    @is_listed(end.0, end.1, hidden + 1)
  }

  prove every i in 0..ends.size {
    every j in 0..ends.size {
      if ends[i].0 == ends[j].0 { ends[i].1 == ends[j].1 }
    }
  } by {
    @passes_as_one(ends[i].0, ends[i].1, ends[j].1)
  }

  pigeonhole(ends, end => Int(end.0), @actors(hidden + 1))
  @settles(hidden)
}

spec fn Trial.is_actor(self, real: Int, depth: Int) -> Bool {
  0 <= real < 1 << 32 and any state: State { @acts_as(u32(real), state, depth) }
}

// The robot's states that act as one of the conjecture's.
spec fn Trial.actors(self, depth: Int) -> [Int] {
  range_list(0, @robot.state_count()).filter(real => @is_actor(real, depth))
}

proof fn Trial.is_listed(self, real: State, state: State, depth: Int) {
  require @acts_as(real, state, depth)
  claim @actors(depth).has(Int(real))

  prove @is_actor(real, depth) and range_list(0, @robot.state_count())[real] == real
}

proof fn Trial.passes_as_one(self, real: State, a: State, b: State) {
  require @is_fair()
  claim if @passes(real, a) and @passes(real, b) { a == b }
}

proof fn Trial.acts_shallower(self, real: State, state: State, depth: Int) {
  decreases max(depth, 0)
  claim if @acts_as(real, state, depth + 1) { @acts_as(real, state, depth) }

  if depth > 0 {
    prove every command: Command {
      if @acts_as(@robot.target(real, command), @conjecture.target(state, command), depth) {
        @acts_as(@robot.target(real, command), @conjecture.target(state, command), depth - 1)
      }
    } by {
      @acts_shallower(@robot.target(real, command), @conjecture.target(state, command), depth - 1)
    }
  }
}

// Either the actors are the same one level down, or there are more of them and we go on from there.
proof fn Trial.settles(self, depth: Int) {
  require @is_fair() and depth >= 0 and @acts_as(0, 0, depth + 1)
  require @robot.state_count() <= @actors(depth + 1).size + depth
  decreases depth
  claim behave_alike(@robot, @conjecture)

  states = range_list(0, @robot.state_count())
  if every real in states {
    if @is_actor(real, depth) { @is_actor(real, depth + 1) }
  } {
    prove every sequence: List<Command> {
      @robot.reading_after(sequence) == @conjecture.reading_after(sequence)
    } by {
      @keeps_acting(sequence, depth)
      @reads_alike(@robot.state_after(sequence), @conjecture.state_after(sequence))
    }
  } else {
    prove every real: State {
      every state: State {
        if @acts_as(real, state, depth + 1) { @acts_as(real, state, depth) }
      }
    } by {
      @acts_shallower(real, state, depth)
    }

    counts_more(states, real => @is_actor(real, depth + 1), real => @is_actor(real, depth))
    @settles(depth - 1)
  }
}

proof fn Trial.reads_alike(self, real: State, state: State) {
  require @passes(real, state)
  claim @robot.reading_from(real, []) == @conjecture.reading_from(state, [])
}

proof fn Trial.keeps_acting(self, sequence: [Command], depth: Int) {
  require @is_fair() and depth >= 0 and @acts_as(0, 0, depth + 1)
  require every real in 0..@robot.state_count() {
    if @is_actor(real, depth) { @is_actor(real, depth + 1) }
  }

  decreases sequence.size
  claim @acts_as(@robot.state_after(sequence), @conjecture.state_after(sequence), depth + 1)

  if sequence.last() is some(last) {
    @keeps_acting(sequence[..sequence.size - 1], depth)
    if last < @conjecture.commands.count {
      real = @robot.state_after(sequence)
      state = @conjecture.state_after(sequence)
      prove every other: State {
        if @acts_as(real, other, depth + 1) { other == state }
      } by {
        @passes_as_one(real, other, state)
      }
    }
  }
}

proof fn counts_more(items: [Int], narrow: fn(Int) -> Bool, wide: fn(Int) -> Bool) {
  require every item in items {
    if narrow(item) { wide(item) }
  }

  decreases items.size
  claim items.count(narrow) <= items.count(wide)
  claim if any item in items { wide(item) and not narrow(item) } {
    items.count(narrow) < items.count(wide)
  }

  if items.size > 0 { counts_more(items[..items.size - 1], narrow, wide) }
}
