// detective [OPTIONS]
//
// Generates a toy robot, or reads one from a file, and plugs it into the bus. Then either the
// detective investigates it, or the user's own writes are replayed on it.
import cli
import io
import system { unquoted_line }
import ./attack { Budget, Effort }
import ./detective
import ./machine { Machine }
import ./manual
import ./registers { Bus, CommandCount }
import ./replay
import ./robot { Model, Robot, StateCount }
import ./robot_file
import ./shell

// The options that describe a robot are optional, so that --robot can tell whether they were given.
const usual = Model { seed: 1, states: 16, commands: 12, secret: 3 }

// Generates a toy robot or reads one from a file, learns it by experiment and prints its manual.
data Options {
  seed: u64?,               // which robot to generate (1 by default)
  states: StateCount?,      // how many states it has (16 by default)
  commands: CommandCount?,  // how many different writes it accepts (12 by default)
  // how many writes its secret handshake has, or 0 for no dance (3 by default)
  secret: Size?,
  robot: cli.File?,              // don't generate a robot, but read it from this file
  walks: Size = 1000,            // how many random walks to attack each conjecture with
  depth: Size = 2,               // how many hidden states the systematic tests should rule out
  budget: Budget = 100_000_000,  // stop testing once this many pokes are spent
  replay: Text?,                 // don't investigate, but try these writes, as in 'EYES=1 ARMS=2'
  // also try these writes, as in --replay, and say in the manual if they set off the dance
  rumors: List<Text>,
  save: cli.File?,  // also save the learned machine to this file, which --robot can read
}
  where robot is none or (seed is none and states is none and commands is none and secret is none),
    "--robot can't be used with --seed, --states, --commands or --secret",
    (secret else usual.secret) < (states else usual.states),
    "--secret has to be less than --states, as each of its writes takes a state",
    save is none or replay is none, "--save can't be used with --replay, which learns nothing",
    rumors.is_empty() or replay is none,
    "--rumor can't be used with --replay, which prints no manual",
    rumors.all(writes => writes.words().count() > 0), "--rumor needs at least one write"

Options is cli.Cli {
  robot as "--robot FILE",
  replay as "--replay WRITES",
  rumors as "--rumor WRITES",
  save as "--save FILE"
}

// A robot, and the command line that gives it again.
data Subject { wiring: Machine, command: Text }

fn generated_robot(options: Options) -> Subject uses nothing {
  seed = options.seed else usual.seed
  states = options.states else usual.states
  commands = options.commands else usual.commands
  secret = options.secret else usual.secret
  Subject {
    wiring: robot.generate(Model { seed, states, commands, secret }),
    command: "detective --seed {seed} --states {states} --commands {commands} --secret {secret}",
  }
}

fn robot_in_file(name: Str, contents: [u8]) -> Subject uses nothing {
  Subject {
    // Only a comment may have anything but ASCII, so a comment may be in any encoding.
    wiring: robot_file.parse(contents.utf8_lossy()),
    command: "detective --robot {shell.file_argument(name)}",
  }
}

// What to print, and the robot file to save if one was asked for.
data Output { printed: Text, learned: Text? = none }

// It can't use a clock, random numbers or any other port, so only the robot and the options decide
// the output.
fn run(subject: Subject, options: Options) -> Output uses nothing {
  commands = subject.wiring.commands
  with Bus = Robot.new(subject.wiring) {
    if options.replay is some(writes) {
      return Output { printed: replay.transcript(replay.parse(writes, commands), commands) }
    }

    effort = Effort { walks: options.walks, depth: options.depth, budget: options.budget }
    rumors = options.rumors.map(writes => replay.parse(writes, commands))
    findings = detective.investigate(commands, effort, rumors)
    Output {
      printed: manual.write(findings, effort, subject.command),
      learned: options.save.map(_ => robot_file.write(findings.machine, manual.caveat(findings))),
    }
  }
}

// A file that a save mustn't replace.
table Precious | name: Str {
  robot        | "the robot's own file"
  manual       | "the file that the manual is going to"
}

// While a file is open, it can be recognized wherever it's moved, and no new file gets its inode. A
// pipe is left alone, as opening it would set its writer off before we're reading.
fn hold(path: Path) -> io.File? {
  if io.stat(path) is some(found) and found.kind is :file { io.open(path) } else { none }
}

fn is_at(file: io.Stat, path: Path) -> Bool {
  io.stat(path) is some(there) and there.is_same_file(file)
}

// Whether a save to this path goes to a stream that's already open, and so replaces nothing.
fn is_stream(path: Str) -> Bool {
  path.starts_with("/") and match path.split('/').filter(name => name != "" and name != ".")[..] {
    ["dev", "stdin" | "stdout" | "stderr"] | ["dev", "fd", _] => true
    else => false
  }
}

// Returns what a save would cost if it were made now. `robot_read` is the robot's file as it was at
// the start, since it may have been moved.
fn at_stake(target: cli.File, robot_name: cli.File?, robot_read: io.File?) -> Precious? {
  replaced = try io.stat(target.path())
  if robot_read is some(original) and original.stat().is_same_file(replaced) { return :robot }
  if robot_name is some(source) and is_at(replaced, source.path()) { return :robot }
  if replaced.kind is :file and not is_stream(target.text()) and is_at(replaced, "/dev/stdout") {
    return :manual
  }

  none
}

// Returns the exit code.
fn print(text: Str) -> u8 {
  // The manual's commands need the very bytes of a file's name, even if they aren't UTF-8.
  io.write_stdout(system.raw_name_bytes(text)) catch e {
    return if e.reason is :closed {
      141
    } else {
      io.report(1, "detective: the output is incomplete: {e}")
    }
  }

  0
}

fn main() -> u8 {
  // The only change to a file is one whole replacement, and what it would cost is looked at
  // once the investigation is over.
  claim never uses files except [io.read, io.open, io.stat, io.File.stat, io.save]
  claim io.save.calls.size <= 1
  claim before io.save(_, _, _) {
    run called and after run(_, _) returned _ { last at_stake returned none }
  }

  options = cli.read<Options>("detective") catch e { return cli.report(e) }

  // If there's no telling what a save would cost, there's no save.
  var save_error: Text? = none, robot_read: io.File? = none
  if options.save is some(file) {
    {
      if at_stake(file, options.robot, robot_read) is some(precious) {
        which = if precious is :manual { ": {file.text()}" } else { "" }
        return io.report(2, "detective: --save names {unquoted_line("{precious.name}{which}")}")
      }

      if options.robot is some(source) { robot_read = hold(source.path()) }
    } catch e {
      save_error = e.unquoted()
    }
  }

  subject = if options.robot is some(file) {
    contents = io.read(file.path()) catch e {
      return io.report(1, "detective: {unquoted_line(e.unquoted())}")
    }

    robot_in_file(file.text(), contents) catch e {
      return io.report(2, "detective: {unquoted_line("{file.text()}:{e.line}: {e.problem}")}")
    }
  } else {
    generated_robot(options)
  }

  output = run(subject, options) catch e {
    return io.report(2, "detective: this robot doesn't accept the write {e.text}")
  }

  // The file doesn't wait on the manual's reader, and its error doesn't scroll away above the
  // manual.
  if options.save is some(file) and output.learned is some(text) and save_error is none {
    {
      if at_stake(file, options.robot, robot_read) is some(precious) {
        save_error = "{file.text()}: it's now {precious.name}"
      } else {
        io.save(file.path(), text)
      }
    } catch e {
      save_error = e.unquoted()
    }
  }

  code = print(output.printed)
  if save_error is some(reason) {
    return io.report(1, "detective: the machine wasn't saved: {unquoted_line(reason)}")
  }

  code
}
