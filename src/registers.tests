test "a reading gives back each register's value" (values: [Value; 5]) {
  reading = Reading.of(register => values[Int(register)])
  for register in Register.all { expect reading.value(register) == values[Int(register)] }
  expect reading.is_dancing() == (values[4] == 1)
}

test "each command is a different write, and is read as it's printed" {
  all = CommandSet.first(max_commands)
  command = u8(each(0..max_commands))
  expect all.find(all.write(command)) == command
  expect all.parse(all.text(command)) == command
}

test "a write that the robot doesn't accept isn't a command" {
  commands = CommandSet.first(12)
  expect commands.parse("voice=2") == 11
  expect commands.parse(each("EYES=3", "STATUS=0", "EYES", "EYES=", "=1", "", "EYES=01", "EYES=4"))
    is none
  expect commands.find(Write { register: :status, value: 0 }) is none
}

test "a set has just the writes that it was given, by value and then register" (
  taken: List<Write>,
) {
  ranked = Set.of(taken.filter(write => write.register != :status))
    .keys()
    .sorted_by(write => (write.value, Int(write.register)))
  found = CommandSet.of(taken)
  expect (found is none) == (ranked.size < 2)
  commands = found else return
  expect List.filled_by(commands.count, command => commands.write(u8(command))) == ranked
  for register in Register.all {
    for value in 0..=u8(3) {
      write = Write { register, value }
      expect commands.find(write) == ranked.find(write).map(at => Command(at))
    }
  }
}

expect CommandSet.first(12).sequence_text([5, 0, 11]) == "ARMS=1 EYES=0 VOICE=2"
