// detective [OPTIONS]
//
// Generates a toy robot and plugs it into the bus. Then either the detective investigates it, or
// the user's own writes are replayed on it.
import cli
import io
import ./attack { Budget, Effort }
import ./detective
import ./manual
import ./registers { Bus, CommandCount }
import ./replay
import ./robot { Model, Robot, StateCount }

// Generates a toy robot, learns it by experiment and prints its manual.
data Options {
  seed: u64 = 1,                 // which robot to generate
  states: StateCount = 16,       // how many states it has
  commands: CommandCount = 12,   // how many different writes it accepts
  secret: Size = 3,              // how many writes its secret handshake has, or 0 for no dance
  walks: Size = 1000,            // how many random walks to attack each conjecture with
  depth: Size = 2,               // how many hidden states the systematic tests should rule out
  budget: Budget = 100_000_000,  // stop testing once this many pokes are spent
  replay: Text?,                 // don't investigate, but try these writes, as in 'EYES=1 ARMS=2'
}
  where secret < states,
    "--secret has to be less than --states, as each of its writes takes a state"

Options is cli.Cli { replay as "--replay WRITES" }

// It can't use a clock, random numbers or any other port, so only the options decide the output.
fn run(options: Options) -> Text uses nothing {
  Options { seed, states, commands, secret, walks, depth, budget, .. } = options
  wiring = robot.generate(Model { seed, states, commands, secret })
  taken = wiring.commands
  with Bus = Robot.new(wiring) {
    if options.replay is some(writes) {
      return replay.transcript(replay.parse(writes, taken), taken)
    }

    effort = Effort { walks, depth, budget }
    robot_command =
      "detective --seed {seed} --states {states} --commands {commands} --secret {secret}"
    manual.write(detective.investigate(taken, effort), effort, robot_command)
  }
}

fn main() -> u8 {
  options = cli.read<Options>("detective") catch e { return cli.report(e) }
  output = run(options) catch e {
    return io.report(2, "detective: this robot doesn't accept the write {e.text}")
  }

  io.with_stdout(add => add(output)) catch e {
    return io.report(1, "detective: the output is incomplete: {e}")
  }

  0
}
