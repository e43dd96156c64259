const ping = Kind { name: "ping" }
const stay = Transition { from: "idle", kind: "ping", to: "idle" }

fn declare(kinds: [Kind], transitions: [Transition], start: Str = "idle") -> Protocol {
  Protocol.new(["idle", "busy"], start, kinds, transitions)
}

test "a sound declaration is accepted" { expect declare([ping], [stay]).transitions == [stay] }

test "a name that isn't declared is refused" {
  expect declare([ping], [stay], start: "lost") fails :unknown_state("lost")
  expect declare([ping], [Transition { ..stay, from: "lost" }]) fails :unknown_state("lost")
  expect declare([ping], [Transition { ..stay, to: "lost" }]) fails :unknown_state("lost")
  expect declare([ping], [Transition { ..stay, kind: "pong" }]) fails :unknown_kind("pong")
}

test "a declaration with two meanings is refused" {
  size = Field { name: "size", low: 0, high: 9 }
  expect declare([ping, ping], [stay]) fails :repeated_kind("ping")
  expect declare([Kind { ..ping, fields: [size, size] }], [stay]) fails :repeated_field(
    "ping",
    "size",
  )
  expect declare([ping], [stay, Transition { ..stay, to: "busy" }]) fails :repeated_transition(
    "idle",
    "ping",
  )
}

test "a range needs at least one value" {
  only_five = Field { name: "size", low: 5, high: 5 }
  expect declare([Kind { ..ping, fields: [only_five] }], [stay]) succeeds
  expect declare(
    [Kind { ..ping, fields: [Field { ..only_five, high: 4 }] }],
    [stay],
  ) fails :empty_range("ping", "size")
}

test "a protocol that can't send anything is refused" {
  expect declare([ping], []) fails :nothing_to_send
  expect declare([ping], [stay], start: "busy") fails :nothing_to_send
}
