test "a reading gives back each register's value" (values: [Value; 5]) {
  reading = Reading.of(register => values[Int(register)])
  for register in Register.all { expect reading.value(register) == values[Int(register)] }
  expect reading.is_dancing() == (values[4] == 1)
}

test "each command is a different write, and is read as it's printed" {
  command = u8(each(0..max_commands))
  expect command_for(register_of(command), value_of(command)) == command
  expect parse_command(command_text(command), max_commands) == command
}

test "a write that the robot doesn't accept isn't a command" {
  expect parse_command("voice=2", 12) == 11
  expect parse_command(each("EYES=3", "STATUS=0", "EYES", "EYES=", "=1", ""), 12) is none
  expect command_for(:status, 0) is none
}

expect sequence_text([5, 0, 11]) == "ARMS=1 EYES=0 VOICE=2"
