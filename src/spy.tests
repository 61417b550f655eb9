// A robot that keeps its own account of what was done to it, to compare with the detective's.
import ./machine { Machine }
import ./probe { Bill }
import ./registers { Bus, Command, Register, Value, Write }

pub data Spy {
  wiring: Machine,
  // The writes after each reset.
  runs: List<List<Command>> = [],
  // The sequence that the robot had been sent, each time that its status was read.
  observed: List<List<Command>> = [],
}

pub Spy is Bus {
  fn reset(edit self) { @runs.push([]) }

  fn write(edit self, register: Register, value: Value) {
    command = @wiring.commands.find(Write { register, value })
      else panic("the robot doesn't take this write")
    @runs[@runs.size - 1].push(command)
  }

  fn read(edit self, register: Register) -> Value {
    sent = @runs.last() else panic("the robot was read before its first reset")
    if register is :status { @observed.push(sent) }
    @wiring.reading(@wiring.run(0, sent)).value(register)
  }
}

// What the robot received, by the spy's own count.
pub fn Spy.bill(self) -> Bill {
  Bill { resets: @runs.size, pokes: @runs.sum(run => run.size) }
}

// Whether nothing was observed twice, and every run ended in a new observation.
pub fn Spy.saw_no_waste(self) -> Bool {
  distinct_sequences = Set.of(@observed)
  distinct_sequences.size == @observed.size
    and Set.of(@runs).size == @runs.size
    and @runs.all(run => distinct_sequences.has(run))
}
