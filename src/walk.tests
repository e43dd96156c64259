import ./samples { Sketch, file_server, obeys, outline }

fn walked(protocol: Protocol, seed: Int, index: Size, length: Size) -> List<Message> {
  walk(protocol, seed, index, length).map(step => step.message)
}

test "a walk obeys any protocol" (sketch: Sketch, seed: Int, index: Size) {
  protocol = sketch.protocol()
  messages = walked(protocol, seed, index, 20)
  expect not messages.is_empty() and obeys(protocol, messages)
}

// People keep seeds in bug reports, so a change to this is a change that they'd notice.
test "a seed's sequences stay the same" {
  expect outline(walked(file_server(), 7, 1, 8))
    == "login(49) open write(1518,2) write(1518,0) write(1742,251) write(1,249) write(1518,0) write(3315,-1)"
}

test "other seeds and other indexes give other sequences" {
  var seen = Set<Text>()
  for seed in 0..10 {
    for index in 0..10 { seen.add(outline(walked(file_server(), seed, index, 30))) }
  }

  expect seen.size >= 80
}

test "walks take every transition, get past a quit and hammer one message" {
  protocol = file_server()
  walks = List.filled_by(100, index => walk(protocol, 1, index, 50))
  for each in protocol.transitions {
    expect walks.any(
      steps => steps.any(step => step.from == each.from and step.message.kind == each.kind)
    )
  }

  expect walks.count(steps => steps.size == 50) >= 30
  expect walks.any(steps => steps.count(step => step.message.kind == "write") >= 45)
}
