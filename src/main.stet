// detective [OPTIONS]
//
// Generates a toy robot, or reads one from a file, and plugs it into the bus. Then either the
// detective investigates it, or the user's own writes are replayed on it.
import cli
import io
import system { unquoted_line }
import ./attack { Budget, Effort }
import ./detective
import ./machine { Machine }
import ./manual
import ./registers { Bus, CommandCount }
import ./replay
import ./robot { Model, Robot, StateCount }
import ./robot_file
import ./shell

// The options that describe a robot are optional, so that --robot can tell whether they were given.
const usual = Model { seed: 1, states: 16, commands: 12, secret: 3 }

// Generates a toy robot or reads one from a file, learns it by experiment and prints its manual.
data Options {
  seed: u64?,               // which robot to generate (1 by default)
  states: StateCount?,      // how many states it has (16 by default)
  commands: CommandCount?,  // how many different writes it accepts (12 by default)
  // how many writes its secret handshake has, or 0 for no dance (3 by default)
  secret: Size?,
  robot: cli.File?,              // don't generate a robot, but read it from this file
  walks: Size = 1000,            // how many random walks to attack each conjecture with
  depth: Size = 2,               // how many hidden states the systematic tests should rule out
  budget: Budget = 100_000_000,  // stop testing once this many pokes are spent
  replay: Text?,                 // don't investigate, but try these writes, as in 'EYES=1 ARMS=2'
}
  where robot is none or (seed is none and states is none and commands is none and secret is none),
    "--robot can't be used with --seed, --states, --commands or --secret",
    (secret else usual.secret) < (states else usual.states),
    "--secret has to be less than --states, as each of its writes takes a state"

Options is cli.Cli { robot as "--robot FILE", replay as "--replay WRITES" }

// A robot, and the command line that gives it again.
data Subject { wiring: Machine, command: Text }

fn generated_robot(options: Options) -> Subject uses nothing {
  seed = options.seed else usual.seed
  states = options.states else usual.states
  commands = options.commands else usual.commands
  secret = options.secret else usual.secret
  Subject {
    wiring: robot.generate(Model { seed, states, commands, secret }),
    command: "detective --seed {seed} --states {states} --commands {commands} --secret {secret}",
  }
}

fn robot_in_file(name: Str, contents: [u8]) -> Subject uses nothing {
  Subject {
    // Only a comment may have anything but ASCII, so a comment may be in any encoding.
    wiring: robot_file.parse(contents.utf8_lossy()),
    command: "detective --robot {shell.file_argument(name)}",
  }
}

// It can't use a clock, random numbers or any other port, so only the robot and the options decide
// the output.
fn run(subject: Subject, options: Options) -> Text uses nothing {
  commands = subject.wiring.commands
  with Bus = Robot.new(subject.wiring) {
    if options.replay is some(writes) {
      return replay.transcript(replay.parse(writes, commands), commands)
    }

    effort = Effort { walks: options.walks, depth: options.depth, budget: options.budget }
    manual.write(detective.investigate(commands, effort), effort, subject.command)
  }
}

fn main() -> u8 {
  options = cli.read<Options>("detective") catch e { return cli.report(e) }
  subject = if options.robot is some(file) {
    contents = io.read(file.path()) catch e { return io.report(1, "detective: {e}") }
    robot_in_file(file.text(), contents) catch e {
      return io.report(2, "detective: {unquoted_line("{file.text()}:{e.line}: {e.problem}")}")
    }
  } else {
    generated_robot(options)
  }

  output = run(subject, options) catch e {
    return io.report(2, "detective: this robot doesn't accept the write {e.text}")
  }

  // The manual's commands need the very bytes of a file's name, even if they aren't UTF-8.
  io.with_stdout(add => add(system.raw_name_bytes(output))) catch e {
    return io.report(1, "detective: the output is incomplete: {e}")
  }

  0
}
