import ./samples { combination_lock }

type SmallCount = Int where 1 <= it <= 40
type Secret = Int where 0 <= it <= 6

test "every state can be reached, and only a robot with a secret dances" (
  seed: u64,
  everyday: SmallCount,
  commands: CommandCount,
  secret: Secret,
) {
  model = Model { seed, states: everyday + secret, commands, secret }
  wiring = generate(model)
  expect wiring.state_count() == model.states and wiring.routes().size == model.states
  expect (wiring.dance() is none) == (secret == 0)
  if wiring.dance() is some(route) { expect route.sequence.size >= secret }
  expect generate(model) == wiring
}

test "nothing shows of the handshake until it's complete" (seed: u64, writes: [u8; 60]) {
  plain = generate(Model { seed, states: 3, commands: 2, secret: 0 })
  sly = generate(Model { seed, states: 6, commands: 2, secret: 3 })
  var plain_state: State = 0, sly_state: State = 0
  for write in writes {
    plain_state = plain.next(plain_state, write % 2)
    sly_state = sly.next(sly_state, write % 2)
    expect sly.reading(sly_state).is_dancing()
      or sly.reading(sly_state) == plain.reading(plain_state)
  }
}

test "the simulation follows its wiring, and ignores other writes"
    with Bus = Robot.new(combination_lock(2)) {
  Bus.write(:arms, 0)
  Bus.write(:status, 1)
  Bus.write(:voice, 3)
  expect Bus.read(:status) == 0
  Bus.write(:arms, 0)
  expect Bus.read(:status) == 1
  Bus.reset()
  expect Bus.read(:status) == 0
}
