// detective [OPTIONS]
//
// Generates a toy robot, or reads one from a file, and plugs it into the bus. Then either the
// detective investigates it, or the user's own writes are replayed on it.
import cli
import io
import system { unquoted_line }
import ./attack { Budget, Effort }
import ./detective
import ./machine { Machine }
import ./manual
import ./registers { Bus, CommandCount }
import ./replay
import ./robot { Model, Robot, StateCount }
import ./robot_file
import ./save
import ./shell

// The options that describe a robot are optional, so that --robot can tell whether they were given.
const usual = Model { seed: 1, states: 16, commands: 12, secret: 3 }

// Generates a toy robot or reads one from a file, learns it by experiment and prints its manual.
data Options {
  seed: u64?,               // which robot to generate (1 by default)
  states: StateCount?,      // how many states it has (16 by default)
  commands: CommandCount?,  // how many different writes it accepts (12 by default)
  // how many writes its secret handshake has, or 0 for no dance (3 by default)
  secret: Size?,
  robot: cli.File?,              // don't generate a robot, but read it from this file
  walks: Size = 1000,            // how many random walks to attack each conjecture with
  depth: Size = 2,               // how many hidden states the systematic tests should rule out
  budget: Budget = 100_000_000,  // stop testing once this many pokes are spent
  replay: Text?,                 // don't investigate, but try these writes, as in 'EYES=1 ARMS=2'
  // also try these writes, as in --replay, and say in the manual if they set off the dance
  rumors: List<Text>,
  save: cli.File?,  // also save the learned machine to this file, which --robot can read
}
  where robot is none or (seed is none and states is none and commands is none and secret is none),
    "--robot can't be used with --seed, --states, --commands or --secret",
    (secret else usual.secret) < (states else usual.states),
    "--secret has to be less than --states, as each of its writes takes a state",
    save is none or replay is none, "--save can't be used with --replay, which learns nothing",
    rumors.is_empty() or replay is none,
    "--rumor can't be used with --replay, which prints no manual",
    rumors.all(writes => writes.words().count() > 0), "--rumor needs at least one write"

Options is cli.Cli {
  robot as "--robot FILE",
  replay as "--replay WRITES",
  rumors as "--rumor WRITES",
  save as "--save FILE"
}

// A robot, and the command line that gives it again.
data Subject { wiring: Machine, command: Text }

fn generated_robot(options: Options) -> Subject uses nothing {
  seed = options.seed else usual.seed
  states = options.states else usual.states
  commands = options.commands else usual.commands
  secret = options.secret else usual.secret
  Subject {
    wiring: robot.generate(Model { seed, states, commands, secret }),
    command: "detective --seed {seed} --states {states} --commands {commands} --secret {secret}",
  }
}

data BadFile { name: Text, mistake: robot_file.Malformed }

fn BadFile.message(self) -> Text { "{@name}:{@mistake.line}: {@mistake.problem}" }

fn robot_in_file(name: Str, contents: [u8]) -> Subject uses nothing {
  // Only a comment may have anything but ASCII, so a comment may be in any encoding.
  wiring = robot_file.parse(contents.utf8_lossy()) catch mistake { fail BadFile { name, mistake } }
  Subject { wiring, command: "detective --robot {shell.file_argument(name)}" }
}

fn load(options: Options) -> Subject {
  file = options.robot else return generated_robot(options)
  robot_in_file(file.text(), io.read(file.path()))
}

fn replay_on(subject: Subject, writes: Str) -> Text uses nothing {
  commands = subject.wiring.commands
  with Bus = Robot.new(subject.wiring) {
    replay.transcript(commands.parse_sequence(writes), commands)
  }
}

// What's kept of the findings. Their notebook can take gigabytes, so it isn't held while the
// manual waits for its reader.
data Report { manual: Text, machine: Machine, caveat: Text }

// It can't use a clock, random numbers or any other port, so only the robot and the options decide
// the report.
fn report_on(subject: Subject, options: Options) -> Report uses nothing {
  commands = subject.wiring.commands
  effort = Effort { walks: options.walks, depth: options.depth, budget: options.budget }
  rumors = options.rumors.map(writes => commands.parse_sequence(writes))
  findings = with Bus = Robot.new(subject.wiring) {
    detective.investigate(commands, effort, rumors)
  }

  Report {
    manual: manual.write(findings, effort, subject.command),
    caveat: manual.caveat(findings),
    machine: findings.machine,
  }
}

fn Report.file_text(self) -> Text uses nothing { robot_file.write(@machine, @caveat) }

// Returns the exit code.
fn print(text: Str) -> u8 {
  // The manual's commands need the very bytes of a file's name, even if they aren't UTF-8.
  io.write_stdout(system.raw_name_bytes(text)) catch e {
    return if e.reason is :closed {
      141
    } else {
      io.report(1, "detective: the output is incomplete: {e}")
    }
  }

  0
}

// Returns the exit code, or fails before anything has been saved or printed.
fn run(options: Options) -> u8 {
  pending_save = options.save.map(target => save.prepare(target, options.robot))
  subject = load(options)
  if options.replay is some(writes) { return print(replay_on(subject, writes)) }
  report = report_on(subject, options)

  // The file doesn't wait on the manual's reader, and its error doesn't scroll away above the
  // manual.
  save_error = if pending_save is some(asked) { asked.finish(report.file_text()) } else { none }
  code = print(report.manual)
  reason = save_error else return code
  io.report(1, "detective: the machine wasn't saved: {unquoted_line(reason)}")
}

fn main() -> u8 {
  // The only change to a file is one whole replacement, and what it would cost is looked at
  // once the investigation is over.
  claim never uses files except [io.read, io.open, io.stat, io.File.stat, io.save]
  claim io.save.calls.size <= 1
  claim before io.save(_, _, _) {
    report_on called and after report_on(_, _) returned _ { last save.Guard.at_stake returned none }
  }

  options = cli.read<Options>("detective") catch e { return cli.report(e) }
  run(options) catch e {
    match e {
      save.Refused(refused) =>
        io.report(2, "detective: --save names {unquoted_line(refused.named)}")
      io.Error(unreadable) => io.report(1, "detective: {unquoted_line(unreadable.unquoted())}")
      BadFile(bad) => io.report(2, "detective: {unquoted_line(bad.message())}")
      registers.UnknownWrite(write) =>
        io.report(2, "detective: this robot doesn't accept the write {write.text}")
    }
  }
}
