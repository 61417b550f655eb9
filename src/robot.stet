// Generates toy robots, and simulates one behind the bus.
//
// A robot has everyday states that are wired at random, and share a few readings between them. From
// one of those, a secret handshake of writes leads to the dance.
import random
import ./machine { Machine, State }
import ./registers { Bus, Command, CommandCount, CommandSet, Reading, Register, Value, Write }

pub type StateCount = Int where 1 <= it <= machine.max_states

// `secret` is the number of writes in the handshake, or 0 for a robot that never dances. Each of
// those writes leads to a state of its own, which counts toward `states`.
pub data Model { seed: u64, states: StateCount, commands: CommandCount, secret: Size }
  where secret < states

const max_looks = 16

// The wiring is private, so the bus is the only way to find out about it.
pub type Robot {
  wiring: Machine,
  state: State = 0,
  since_reset: ProofOnly<List<Command>> = proof_only([]),
}
  claim @state == @wiring.state_after(@since_reset)
  claim every method { @wiring == old @wiring }

pub fn Robot.new(take wiring: Machine) -> Robot { Robot { wiring } }

pub Robot is Bus {
  fn reset(edit self) {
    claim @since_reset == []

    @state = 0
    @since_reset = proof_only([])
  }

  fn write(edit self, register: Register, value: Value) {
    claim @since_reset
      == if @wiring.commands.find(Write { register, value }) is some(command) {
        old @since_reset + [command]
      } else {
        old @since_reset
      }

    command = @wiring.commands.find(Write { register, value }) else return
    @state = @wiring.next(@state, command)
    @since_reset = proof_only(@since_reset + [command])
  }

  fn read(self, register: Register) -> Value {
    // Only the writes since the last reset matter, so a replay shows what the detective saw.
    claim result == @wiring.reading_after(@since_reset).value(register)

    @wiring.reading(@state).value(register)
  }
}

pub fn generate(model: Model) -> Machine {
  var rng = random.new(model.seed)
  commands = CommandSet.first(model.commands)
  var states = everyday_states(edit rng, model.states - model.secret, commands)
  if model.secret > 0 { hide_dance(edit rng, edit states, model.secret) }
  Machine.new(commands, states.map(state => state.reading), states.flat_map(state => state.targets))
}

type Draft { reading: Reading, targets: List<State> }

// Returns a state that ignores every command.
fn Draft.idle(state: State, reading: Reading, commands: CommandCount) -> Draft {
  Draft { reading, targets: List.filled(commands, state) }
}

fn everyday_states(edit rng: random.Rng, count: Int, commands: CommandSet) -> List<Draft> {
  looks = List.filled_by(min(2 * count.isqrt(), max_looks), _ => random_look(edit rng))
  var states: List<Draft> = [Draft.idle(0, Reading.of(_ => 0), commands.count)]
  var unwired = List.filled_by(commands.count, command => (0, u8(command)))

  // Each new state hangs from an earlier one, so that they can all be reached.
  for state in 1..count {
    (from, command) = unwired.swap_remove(rng.below(unwired.size))
    states[from].targets[command] = u32(state)
    look = looks[pick_obedient(edit rng, obedient(looks, commands.write(command)), looks.size)]
    states.push(Draft.idle(u32(state), look, commands.count))
    for next in 0..commands.count { unwired.push((state, u8(next))) }
  }

  // About half of the other writes are ignored.
  readings = states.map(state => state.reading)
  candidates =
    List.filled_by(commands.count, command => obedient(readings, commands.write(u8(command))))
  for (from, command) in unwired {
    if rng.below(2) == 0 { continue }
    states[from].targets[command] = u32(pick_obedient(edit rng, candidates[command], count))
  }

  states
}

fn random_look(edit rng: random.Rng) -> Reading {
  Reading.of(register => if register is :status { 0 } else { u8(rng.below(4)) })
}

// Returns the positions of the readings in which a part is doing what the write asked for.
fn obedient(readings: [Reading], write: Write) -> List<Int> {
  List
    .filled_by(readings.size, at => at)
    .filter(at => readings[at].value(write.register) == write.value)
}

// A toy mostly does as it's told, when it can.
fn pick_obedient(edit rng: random.Rng, candidates: [Int], count: Int) -> Int {
  if candidates.is_empty() or rng.below(4) == 0 { return rng.below(count) }
  candidates[rng.below(candidates.size)]
}

// Each write of the handshake but the last leads to a double of the state that it would have led
// to. A double differs from its original only in where the next write of the handshake leads, so
// nothing shows until the handshake is complete.
fn hide_dance(edit rng: random.Rng, edit states: List<Draft>, length: Int) {
  everyday = copy states
  commands = everyday[0].targets.size

  // No other state hangs from the last everyday one, so rewiring it cuts nothing off.
  var original = everyday.size - 1
  for step in 1..=length {
    command = rng.below(commands)
    original = everyday[original].targets[command]
    states[states.size - 1].targets[command] = u32(states.size)
    states.push(if step < length { everyday[original] } else { dance(everyday[original]) })
  }
}

// Everything goes at once. The next write ends the dance, and the robot carries on as if it had
// never started.
fn dance(interrupted: Draft) -> Draft {
  Draft { ..interrupted, reading: Reading.of(register => if register is :status { 1 } else { 3 }) }
}
