// Small machines for the tests of every module.
import ./machine { Machine }
import ./registers { CommandSet, Reading }

pub fn eyes(value: u8) -> Reading {
  Reading.of(register => if register is :eyes { value } else { 0 })
}

pub fn dancing() -> Reading {
  Reading.of(register => if register is :status { 1 } else { 0 })
}

// Dances once command 1 has been given `length` times in a row, and shows nothing until then.
pub fn combination_lock(length: Int) -> Machine {
  Machine.new(
    CommandSet.first(2),
    List.filled(length, eyes(0)) + [dancing()],
    List.filled_by(2 * (length + 1), i => if i % 2 == 0 { 0 } else { u32(min(i / 2 + 1, length)) }),
  )
}

// Roams a floor whose edges wrap around, and dances on its home square. Four of its eight commands
// move it.
pub fn floor(width: Int, height: Int) -> Machine {
  moves = [(1, 0), (width - 1, 0), (0, 1), (0, height - 1), (0, 0), (0, 0), (0, 0), (0, 0)]
  squares = List.filled_by(width * height, at => (at % width, at / width))
  Machine.new(
    CommandSet.first(8),
    squares.map(square => if square == (0, 0) { dancing() } else { eyes(0) }),
    squares.flat_map(
      ((x, y)) => moves.map(
        ((right, down)) => u32((x + right) % width + (y + down) % height * width)
      )
    ),
  )
}

// The plan of any machine with up to 8 states and 3 commands. There are only three readings, so
// many states look alike, and some may be duplicates or out of reach.
pub data Sketch {
  last_state: SketchState,
  has_three_commands: Bool,
  // It takes the write of this rank, and others at this distance from one another.
  first_write: registers.Command,
  write_gap: WriteGap,
  states: [SketchRow; 8],
}

pub type WriteGap = Int where 1 <= it <= 7
pub data SketchRow { look: Look, targets: [SketchState; 3] }
pub type SketchState = u8 where it < 8
pub type Look = plain | awake | dancing

pub fn Sketch.machine(self) -> Machine {
  command_count = if @has_three_commands { 3 } else { 2 }
  rows = @states[..@last_state + 1]
  all = CommandSet.first(16)
  writes = List.filled_by(command_count, at => all.write(u8((at * @write_gap + @first_write) % 16)))
  Machine.new(
    CommandSet.of(writes) else panic("the writes aren't different"),
    rows.map(row => match row.look {
      :plain => eyes(0)
      :awake => eyes(1)
      :dancing => dancing()
    }),
    rows.flat_map(row => row.targets[..command_count].map(target => u32(target % rows.size))),
  )
}

// A number of walks or a depth that's small enough to leave many sketches half learned.
pub type Few = Int where 0 <= it <= 3

// The plans of some rumors, for whichever robot they're told of. Looking every step up in the
// printed tables is slow, so the long ones are left to test/full_size.sh.
pub type Gossip = List<Picks> where it.size <= 5
pub type Picks = List<u8> where it.size <= 30

pub fn rumors_about(wiring: Machine, gossip: Gossip) -> List<List<registers.Command>> {
  gossip.map(picks => picks.map(pick => u8(pick % wiring.commands.count)))
}

// Lists every sequence of at most this length, with the shorter ones first.
pub fn all_sequences(command_count: Int, max_length: Int) -> List<List<registers.Command>> {
  var sequences: List<List<registers.Command>> = [[]], done = 0
  while sequences[done].size < max_length {
    for command in 0..command_count { sequences.push(sequences[done] + [u8(command)]) }
    done += 1
  }

  sequences
}

// Returns a shortest sequence after which two machines read differently, or none if they never do.
pub fn difference(a: Machine, b: Machine) -> List<registers.Command>? {
  var queue = Deque<(u32, u32, List<registers.Command>)>(), seen = Set<(u32, u32)>()
  queue.push_back((0, 0, []))
  while queue.pop_front() is some((in_a, in_b, sequence)) {
    if seen.has((in_a, in_b)) { continue }
    seen.add((in_a, in_b))
    if a.reading(in_a) != b.reading(in_b) { return sequence }
    for number in 0..a.commands.count {
      command = u8(number)
      queue.push_back((a.next(in_a, command), b.next(in_b, command), sequence + [command]))
    }
  }

  none
}

// Whether two of the machine's states behave the same, by Moore's refinement.
pub fn has_twins(machine: Machine) -> Bool {
  count = machine.state_count()
  var alike = Set<(u32, u32)>()
  for a in 0..u32(count) {
    for b in 0..u32(count) {
      if machine.reading(a) == machine.reading(b) { alike.add((a, b)) }
    }
  }

  commands = List.filled_by(machine.commands.count, number => u8(number))
  for _ in 0..count {
    before = copy alike
    alike.retain(
      ((a, b)) => commands.all(c => before.has((machine.next(a, c), machine.next(b, c))))
    )
  }

  alike.size > count
}

pub const blink = """
  # A blink wakes it.
  takes EYES=1 EYES=2 ARMS=3
  state asleep 0 0 0 0 0 EYES=1:awake
  state awake 1 0 0 0 0 EYES=2:asleep ARMS=3:party
  state party 3 3 3 3 1 EYES=2:asleep

  """
