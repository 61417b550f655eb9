import random
import ./samples { blink }

fn reading(values: [Value; 5]) -> Reading { Reading.of(register => values[Int(register)]) }

test "a file gives the robot that it describes" {
  wiring = parse(blink)
  expect wiring.commands.count == 3
    and wiring.commands.sequence_text([0, 1, 2]) == "EYES=1 EYES=2 ARMS=3"
  expect wiring == Machine.new(
    wiring.commands,
    [reading([0, 0, 0, 0, 0]), reading([1, 0, 0, 0, 0]), reading([3, 3, 3, 3, 1])],
    [1, 0, 0] + [1, 0, 2] + [2, 0, 2],
  )
}

test "a keyword or a number can be a name, and each register has its own column" {
  wiring = parse("takes EYES=0 ARMS=0\nstate 1 0 1 2 3 1 ARMS=0:state\nstate state 3 2 1 0 0")
  expect wiring == Machine.new(
    CommandSet.first(2),
    [reading([0, 1, 2, 3, 1]), reading([3, 2, 1, 0, 0])],
    [0, 1] + [1, 1],
  )
}

test "a byte-order mark is ignored" { expect parse("\u{feff}{blink}") == parse(blink) }

test "a file needs a takes line first, and then a state" {
  (text, line, problem) = each(
    ("", 1, "there's no takes line"),
    ("# nothing\n\n", 1, "there's no takes line"),
    (
      "\nstate a 0 0 0 0 0\ntakes EYES=0 ARMS=0",
      2,
      "expected a takes line first, but found 'state'",
    ),
    ("TAKES EYES=0 ARMS=0", 1, "expected a takes line first, but found 'TAKES'"),
    ("#\ntakes EYES=0 ARMS=0\n", 2, "no state line follows"),
  )
  expect parse(text) fails Malformed { line, problem }
}

test "a wrong takes line is refused" {
  (writes, problem) = each(
    ("", "a robot takes 2 to 16 writes"),
    ("EYES=0", "a robot takes 2 to 16 writes"),
    ("EYES=0 ARMS=1 eyes=0", "EYES=0 appears twice"),
    ("EYES=0 ARMS=1 STATUS=1", "'STATUS=1' isn't a write"),
    ("EYES=0 ARMS=4", "'ARMS=4' isn't a write"),
    ("EYES=0\u{c}ARMS=1", "'EYES=0\u{c}ARMS=1' isn't a write"),
    ("EYES=0 ARMS=1 # two", "'#' isn't a write"),
  )
  expect parse("\ntakes {writes}\nstate a 0 0 0 0 0\n") fails Malformed { line: 2, problem }
}

test "a wrong state line is refused, and the skipped lines count toward its number" {
  (wrong, problem) = each(
    ("takes EYES=0 ARMS=1", "expected a state line, but found 'takes'"),
    ("State b 0 0 0 0 0", "expected a state line, but found 'State'"),
    ("state b 0 0 0 0", "a state needs a name, and what EYES, ARMS, WHEELS, VOICE and STATUS read"),
    ("state a 0 0 0 0 0", "there's already a state named 'a'"),
    ("state b.1 0 0 0 0 0", "the name 'b.1' may have only ASCII letters, digits, _ and -"),
    ("state é 0 0 0 0 0", "the name 'é' may have only ASCII letters, digits, _ and -"),
    ("state b 4 0 0 0 0", "EYES reads 0 to 3, and not '4'"),
    ("state b 0 +1 0 0 0", "ARMS reads 0 to 3, and not '+1'"),
    ("state b 0 0 01 0 0", "WHEELS reads 0 to 3, and not '01'"),
    ("state b 0 0 0 0 2", "STATUS reads 0 to 1, and not '2'"),
    ("state b 0 0 0 0 0 0", "expected WRITE:STATE, but found '0'"),
    ("state b 0 0 0 0 0 EYES=1:a", "'EYES=1' isn't a write that this robot takes"),
    ("state b 0 0 0 0 0 EYES=0:b eyes=0:b", "EYES=0 appears twice"),
    ("state b 0 0 0 0 0 EYES=0:A", "there's no state named 'A'"),
    ("state b 0 0 0 0 0 EYES=0:", "there's no state named ''"),
    ("state b 0 0 0 0 0 EYES=0:a:a", "there's no state named 'a:a'"),
  )
  text = "takes EYES=0 ARMS=1\r\n \t\r\nstate a 0 0 0 0 0\n\t#x\n{wrong}\nstate c 0 0 0 0 0\n"
  expect parse(text) fails Malformed { line: 5, problem }
}

test "a file has at most 10,000 states" {
  var text = "takes EYES=0 ARMS=0\n"
  for state in 0..10_000 { text.add("state s{state} 0 0 0 0 0\n") }
  expect parse(text).state_count() == 10_000
  expect parse("{text}state extra 0 0 0 0 0") fails Malformed {
    line: 10_002,
    problem: "there are more than 10,000 states",
  }
}

test "writes are listed by register, and those that change nothing are left out" {
  wiring = parse(
    "takes ARMS=0 EYES=3 VOICE=1\nstate a 0 1 2 3 1 ARMS=0:b VOICE=1:a EYES=3:b\nstate b 3 2 1 0 0"
  )
  expect write(wiring, "Hello.").lines() == [
    "# Hello.",
    "takes EYES=3 ARMS=0 VOICE=1",
    "state 0 0 1 2 3 1 EYES=3:1 ARMS=0:1",
    "state 1 3 2 1 0 0",
  ]
}

test "a machine with any writes and readings is read back as it was written" (seed: u64) {
  var rng = random.new(seed)
  var writes = List.filled_by(16, command => CommandSet.first(16).write(u8(command)))
  rng.shuffle(edit writes)
  commands = CommandSet.of(writes[..rng.between(2, 16)]) else panic("there are too few writes")
  states = rng.between(1, 30)
  wiring = Machine.new(
    commands,
    List.filled_by(
      states,
      _ => Reading.of(register => u8(rng.below(if register is :status { 2 } else { 4 }))),
    ),
    List.filled_by(states * commands.count, _ => u32(rng.below(states))),
  )
  expect parse(write(wiring, "")) == wiring
}
