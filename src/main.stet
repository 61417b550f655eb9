// detective [OPTIONS]
//
// Generates a toy robot, plugs it into the bus and replays some writes on it.
import cli
import io
import ./registers { Bus, CommandCount }
import ./replay
import ./robot { Model, Robot, StateCount }

// Generates a toy robot to experiment on.
data Options {
  seed: u64 = 1,                // which robot to generate
  states: StateCount = 16,      // how many states it has
  commands: CommandCount = 12,  // how many different writes it accepts
  secret: Size = 3,             // how many writes its secret handshake has, or 0 for no dance
  replay: Text,                 // try these writes from reset, such as "EYES=1 ARMS=2"
}
  where secret < states,
    "--secret has to be less than --states, as each of its writes takes a state"

Options is cli.Cli { replay as "--replay WRITES" }

fn main() -> u8 {
  options = cli.read<Options>("detective") catch e { return cli.report(e) }
  model = Model {
    seed: options.seed,
    states: options.states,
    commands: options.commands,
    secret: options.secret,
  }

  sequence = replay.parse(options.replay, model.commands) catch e {
    return io.report(2, "detective: this robot doesn't accept the write {e.text}")
  }

  output = with Bus = Robot.new(robot.generate(model)) { replay.transcript(sequence) }
  io.with_stdout(add => add(output)) catch e {
    return io.report(1, "detective: the output is incomplete: {e}")
  }

  0
}
