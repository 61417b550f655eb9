// Lets a person try a sequence on the robot, without the detective.
import unicode
import ./portrait
import ./registers { Bus, Command, CommandSet }

// Returns a table of what the registers read after a reset, and after each write.
pub fn transcript(sequence: [Command], commands: CommandSet) -> Text {
  Bus.reset()
  var rows: List<List<Text>> = [row("after", portrait.headings())]
  rows.push(row("reset", portrait.cells(registers.read_all())))
  for command in sequence {
    registers.send(commands.write(command))
    rows.push(row(commands.text(command), portrait.cells(registers.read_all())))
  }

  unicode.format_table(rows, [])
}

fn row(first: Str, take rest: List<Text>) -> List<Text> {
  rest.insert(0, first)
  rest
}
