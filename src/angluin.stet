// The observation table of Angluin's L* algorithm.
//
// A row is a sequence from reset, a column is an experiment to run after it, and a cell holds the
// readings along that experiment. Sequences whose rows are equal are taken to reach the same state.
// Counterexamples are handled as Rivest and Schapire suggest: each adds one column and no rows, so
// the states' rows always differ and the table is never inconsistent.
import ./lab { Lab }
import ./machine { Machine, State }
import ./notebook { Entry }
import ./registers { Command, Reading }

// `cells` has the sequence's own reading, and then the cells of the first `filled` columns.
type Row { entry: Entry, cells: List<Reading>, filled: Size = 0 }

pub type Table {
  pub readonly columns: List<List<Command>> = [],
  // One row for each state that has been found.
  states: List<Row>,
  // For each state in turn, a row for each command that could follow it.
  successors: List<Row> = [],
}

pub fn Table.new(lab: Lab) -> Table { Table { states: [Row.new(lab, notebook.start)] } }

// Fills the table, and makes a state of each successor whose row is new, until there are no more.
// Returns the machine that the table then describes.
pub fn Table.conjecture(edit self, edit lab: Lab) -> Machine {
  var state_with = Map<List<Reading>, State>()
  for state, edit row in @states {
    row.fill(edit lab, @columns)
    state_with[row.cells] = u32(state)
  }

  command_count = lab.probe.commands.count
  var targets = List<State>()
  while targets.size < @states.size * command_count {
    at = targets.size
    if at == @successors.size {
      entry = lab.step(@states[at / command_count].entry, u8(at % command_count))
      @successors.push(Row.new(lab, entry))
    }

    edit row = @successors[at]
    row.fill(edit lab, @columns)
    target = state_with.get_or_insert(row.cells, u32(@states.size))
    if target == @states.size { @states.push(row) }
    targets.push(target)
  }

  Machine.new(lab.probe.commands, @states.map(row => row.cells[0]), targets)
}

// Adds a column that gives the next conjecture at least one more state than `machine`, which has
// to be the latest.
//
// Swap the first part of the counterexample for the table's own way to the state that the machine
// says it reaches. Swapping nothing gives the robot's answer, and swapping everything gives the
// machine's. So the answer changes at some command, and the rest of the counterexample tells apart
// two sequences that the table took for one state.
pub fn Table.refine(edit self, edit lab: Lab, machine: Machine, counterexample: Entry) {
  sequence = lab.notebook.sequence(counterexample)
  truth = lab.reading(counterexample)
  if machine.reading(machine.run(0, sequence)) == truth { panic("this isn't a counterexample") }

  var unchanged = 0, changed = sequence.size
  while changed - unchanged > 1 {
    cut = (unchanged + changed) / 2
    entry = lab.follow(@states[machine.run(0, sequence[..cut])].entry, sequence[cut..])
    if lab.reading(entry) == truth { unchanged = cut } else { changed = cut }
  }

  @columns.push(copy sequence[changed..])
}

fn Row.new(lab: Lab, entry: Entry) -> Row { Row { entry, cells: [lab.reading(entry)] } }

fn Row.fill(edit self, edit lab: Lab, columns: [List<Command>]) {
  for column in columns[@filled..] {
    var entry = @entry
    for command in column {
      entry = lab.step(entry, command)
      @cells.push(lab.reading(entry))
    }
  }

  @filled = columns.size
}
