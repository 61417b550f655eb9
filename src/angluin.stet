// The observation table of Angluin's L* algorithm.
//
// A row is a sequence from reset, a column is an experiment to run after it, and a cell holds the
// readings along that experiment. Sequences whose rows agree are taken to reach the same state.
// Counterexamples are handled as Rivest and Schapire suggest: each adds at most one column and no
// rows, so the states' rows always differ and the table is never inconsistent.
//
// There are two kinds of column. Every row is filled in the common columns, which are all that most
// robots need. One whose states hide well may need a column for each, and those that don't fit
// among the common ones are tiebreakers, which are mostly left blank.
import ./lab { Lab }
import ./machine { Machine, State }
import ./notebook { Entry }
import ./registers { Command, CommandCount, Reading }
import ./tiebreak { Shortlist, Tiebreakers }

// How many writes a row may spend on each kind of column. The defaults aren't derived from
// anything: they're round numbers that suit the robots in test/hard_robots, whose bills depend on
// them.
pub data Thrift {
  // The common columns may add up to this many writes, or to one for each state if that's more.
  // It's high enough that most robots never need a tiebreaker, and low enough for the hard ones:
  // with 4,096, a floor of 676 squares takes over three times as long.
  common_writes: Size = 1024,
  // A row that has spent this many on tiebreakers guesses its state, and wrong guesses raise the
  // limit. It's high enough that a floor's rows seldom have to guess, and low enough for a lock's:
  // with 16,384, a lock of 500 writes takes 2.7 GB and not 1.6.
  tiebreak_writes: Size = 4096,
}

// `cells` has the sequence's own reading, and then the cells of the first `filled` common columns.
type Row { entry: Entry, cells: List<Reading>, filled: Size = 0 }

type Successor {
  row: Row,
  shortlist: Shortlist,
  // Where its cells belong among the lookalikes, once they're all filled.
  group: Int? = none,
  // The state that was made of this row, if one was.
  became: State? = none,
  // The state whose way out it was last seen to follow.
  confirmed_as: State? = none,
}

// The states, in groups that have the same cells.
type Lookalikes { groups: List<List<State>> = [], group_with: Map<List<Reading>, Int> = Map() }

pub type Table {
  command_count: CommandCount,
  pub readonly common_columns: List<List<Command>> = [],
  common_writes: Size,
  tiebreakers: Tiebreakers,
  // One row for each state that has been found.
  states: List<Row> = [],
  // A row for each state and each command that could follow it, at its `position`. It's one list,
  // as every conjecture goes through them all, and that's slower if they're scattered.
  successors: List<Successor> = [],
  // It's emptied when a common column is added, and filled again for the next conjecture.
  lookalikes: Lookalikes = Lookalikes {},
}

// The position of a successor that a conjecture got wrong, and an experiment that tells it from the
// state that it was taken for.
data Mistake { at: Int, taken_for: State, experiment: List<Command> }

pub fn Table.new(edit lab: Lab, thrift: Thrift = Thrift {}) -> Table {
  var table = Table {
    command_count: lab.probe.commands.count,
    common_writes: thrift.common_writes,
    tiebreakers: Tiebreakers.new(thrift.tiebreak_writes),
  }

  _ = table.add_state(edit lab, Row.new(lab, notebook.start))
  table
}

// Fills the table, and makes a state of each successor whose row is new, until there are no more.
// Returns the machine that the table then describes.
pub fn Table.conjecture(edit self, edit lab: Lab) -> Machine {
  if @lookalikes.groups.is_empty() {
    for state in 0..u32(@states.size) { @enroll(edit lab, state) }
  }

  loop {
    states_before = @states.size
    var targets = List<State>(), from: State = 0
    while from < @states.size {
      for command in 0..u8(@command_count) {
        at = @position(from, command)
        if at == @successors.size { @add_successor(edit lab, from, command) }
        targets.push(@target(edit lab, at))
      }

      from += 1
    }

    // A row with blanks may also agree with a state that was found after its turn.
    if @states.size == states_before or @tiebreakers.count() == 0 {
      return Machine.new(lab.probe.commands, @states.map(row => row.cells[0]), targets)
    }
  }
}

// Returns an observation that refutes `machine`, which has to be the latest, if one turns up
// cheaply.
//
// A row with blanks may be taken for a state only because it showed nothing. So it's sent that
// state's way out, which has to show something. An attack would find the same mistakes, but each
// would cost an audit of the notebook and a new round of tests.
pub fn Table.cross_check(edit self, edit lab: Lab, machine: Machine) -> Entry? {
  if @tiebreakers.count() == 0 { return none }
  ways_out = machine.ways_out()
  for from in 0..u32(@states.size) {
    for command in 0..u8(@command_count) {
      target = machine.next(from, command)
      edit successor = @successors[@position(from, command)]
      if successor.try_way_out(edit lab, machine, ways_out, target) is some(entry) { return entry }
    }
  }

  none
}

// Gives the next conjecture more states than `machine`, which has to be the latest, or else
// corrects a transition that was only a guess.
pub fn Table.refine(edit self, edit lab: Lab, machine: Machine, counterexample: Entry) {
  mistake = @find_mistake(edit lab, machine, counterexample)
  if @correct_guess(edit lab, mistake) { return }
  if @has_room_for(mistake.experiment) {
    @add_common_column(mistake.experiment)
  } else {
    @tiebreakers.add(edit lab, mistake.experiment, edit @successors[mistake.at].shortlist)
  }
}

// Swap the first part of the counterexample for the table's own way to the state that the machine
// says it reaches. Swapping nothing gives the robot's answer, and swapping everything gives the
// machine's. So the answer changes at some command, and the rest of the counterexample tells apart
// two sequences that the table took for one state.
fn Table.find_mistake(self, edit lab: Lab, machine: Machine, counterexample: Entry) -> Mistake {
  sequence = lab.notebook.sequence(counterexample)
  truth = lab.reading(counterexample)
  if machine.reading(machine.run(0, sequence)) == truth { panic("this isn't a counterexample") }

  var unchanged = 0, changed = sequence.size
  while changed - unchanged > 1 {
    cut = (unchanged + changed) / 2
    entry = lab.follow(@states[machine.run(0, sequence[..cut])].entry, sequence[cut..])
    if lab.reading(entry) == truth { unchanged = cut } else { changed = cut }
  }

  from = machine.run(0, sequence[..unchanged])
  command = sequence[unchanged]
  Mistake {
    at: @position(from, command),
    taken_for: machine.next(from, command),
    experiment: sequence[changed..],
  }
}

// Returns whether a tiebreaker that the row had left blank is enough to correct the mistake.
fn Table.correct_guess(edit self, edit lab: Lab, mistake: Mistake) -> Bool {
  @tiebreakers.rule_out(edit lab, edit @successors[mistake.at].shortlist, mistake.taken_for)
}

// Columns that have found a state for each of their writes are worth filling, however long.
fn Table.has_room_for(self, column: [Command]) -> Bool {
  @common_columns.sum(common => common.size) + column.size <= max(@common_writes, @states.size)
}

// The new cells may tell any two rows apart, so this forgets which ones looked alike.
fn Table.add_common_column(edit self, take column: List<Command>) {
  @common_columns.push(column)
  @lookalikes = Lookalikes {}
  for edit successor in @successors {
    successor.group = none
    successor.shortlist.restart()
  }
}

// Where the row for a state and a command after it is kept among the successors.
fn Table.position(self, from: State, command: Command) -> Int {
  Int(from) * @command_count + command
}

fn Table.add_successor(edit self, edit lab: Lab, from: State, command: Command) {
  entry = lab.step(@states[from].entry, command)
  @successors.push(Successor { row: Row.new(lab, entry), shortlist: Shortlist.new(entry) })
}

// Returns the state that a successor is taken for, which is a new one if it agrees with none.
fn Table.target(edit self, edit lab: Lab, at: Int) -> State {
  edit successor = @successors[at]
  if successor.became is some(state) { return state }
  group = successor.group else {
    successor.row.fill(edit lab, @common_columns)
    @lookalikes.group_of(successor.row.cells)
  }

  successor.group = group
  @tiebreakers.choose(edit lab, edit successor.shortlist, @lookalikes.groups[group]) else {
    state = @add_state(edit lab, successor.row)
    @successors[at].became = state
    state
  }
}

fn Table.add_state(edit self, edit lab: Lab, take row: Row) -> State {
  state = u32(@states.size)
  @tiebreakers.add_state(edit lab, row.entry)
  @states.push(row)
  @enroll(edit lab, state)
  state
}

// Fills a state's row, and puts it with its lookalikes.
fn Table.enroll(edit self, edit lab: Lab, state: State) {
  @states[state].fill(edit lab, @common_columns)
  group = @lookalikes.group_of(@states[state].cells)
  @lookalikes.groups[group].push(state)
}

fn Lookalikes.group_of(edit self, cells: List<Reading>) -> Int {
  group = @group_with.get_or_insert(cells, @groups.size)
  if group == @groups.size { @groups.push([]) }
  group
}

// Sends the row the way out of `target`, unless it has passed that test already. Returns an
// observation that the machine gets wrong, if there's one on the way.
fn Successor.try_way_out(
  edit self,
  edit lab: Lab,
  machine: Machine,
  ways_out: [Command?],
  target: State,
) -> Entry? {
  var entry = @row.entry, state = target
  while @confirmed_as != target and ways_out[state] is some(command) {
    entry = lab.step(entry, command)
    state = machine.next(state, command)
    if lab.reading(entry) != machine.reading(state) { return entry }
    if machine.reading(state) != machine.reading(target) { @confirmed_as = target }
  }

  none
}

fn Row.new(lab: Lab, entry: Entry) -> Row { Row { entry, cells: [lab.reading(entry)] } }

fn Row.fill(edit self, edit lab: Lab, columns: [List<Command>]) {
  for column in columns[@filled..] {
    var entry = @entry
    for command in column {
      entry = lab.step(entry, command)
      @cells.push(lab.reading(entry))
    }
  }

  @filled = columns.size
}
