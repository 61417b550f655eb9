// The rules of --save, which mustn't cost the robot's own file or the manual.
//
// The name is looked at twice. `prepare` looks before the investigation, so that a mistake costs no
// wait. `Save.finish` looks again just before it writes, since links and files may have changed.
// If there's no telling what a save would cost, at either time, there's no save.
import cli
import io

// The run mustn't begin, since --save names this file.
pub data Refused { named: Text }

// A save that was asked for, and hasn't been made yet.
pub type Save = guarded(Guard) | called_off(reason: Text)

// `robot_read` is the robot's file as it was at the start, since it may be moved during the run.
pub type Guard { target: cli.File, robot_name: cli.File?, robot_read: io.File? }

// A file that a save mustn't replace.
table Precious | name: Str {
  robot        | "the robot's own file"
  manual       | "the file that the manual is going to"
}

// Call this before the robot's file is read, so that the file that's held is the one that's read.
pub fn prepare(target: cli.File, robot_name: cli.File?) -> Save {
  {
    if io.stat(target.path()) is some(replaced)
        and recognize(replaced, target, robot_name) is some(precious) {
      fail refusal(precious, target)
    }

    robot_read = if robot_name is some(source) { hold(source.path()) } else { none }
    :guarded(Guard { target, robot_name, robot_read })
  } catch io.Error(e) {
    :called_off(e.unquoted())
  }
}

// Replaces the file with `text`, or else returns why it wasn't saved.
pub fn Save.finish(self, text: Str) -> Text? {
  match self {
    :called_off(reason) => reason
    :guarded(guard) => guard.save(text) catch e { e.unquoted() }
  }
}

fn Guard.save(self, text: Str) -> Text? {
  if @at_stake() is some(precious) { return "{@target.text()}: it's now {precious.name}" }
  io.save(@target.path(), text)
  none
}

// Returns what the save would cost if it were made now.
fn Guard.at_stake(self) -> Precious? {
  replaced = try io.stat(@target.path())
  if @robot_read is some(original) and original.stat().is_same_file(replaced) { return :robot }
  recognize(replaced, @target, @robot_name)
}

// `replaced` is the file that `target` leads to. It's precious if the robot's name or standard
// output leads there too.
fn recognize(replaced: io.Stat, target: cli.File, robot_name: cli.File?) -> Precious? {
  if robot_name is some(source) and is_at(replaced, source.path()) { return :robot }
  if replaced.kind is :file and not is_stream(target.text()) and is_at(replaced, "/dev/stdout") {
    return :manual
  }

  none
}

fn refusal(precious: Precious, target: cli.File) -> Refused {
  match precious {
    :robot => Refused { named: precious.name }
    :manual => Refused { named: "{precious.name}: {target.text()}" }
  }
}

// While a file is open, it can be recognized wherever it's moved, and no new file gets its inode. A
// pipe is left alone, as opening it would set its writer off before we're reading.
fn hold(path: Path) -> io.File? {
  if io.stat(path) is some(found) and found.kind is :file { io.open(path) } else { none }
}

fn is_at(file: io.Stat, path: Path) -> Bool {
  io.stat(path) is some(there) and there.is_same_file(file)
}

// Whether a save to this path goes to a stream that's already open, and so replaces nothing.
fn is_stream(path: Str) -> Bool {
  path.starts_with("/") and match path.split('/').filter(name => name != "" and name != ".")[..] {
    ["dev", "stdin" | "stdout" | "stderr"] | ["dev", "fd", _] => true
    else => false
  }
}
