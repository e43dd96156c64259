// Protocols and helpers that the tests share.

import ./paths { Message }
import ./protocol { Field, Kind, Protocol, Transition }

// A client logs in, opens a file, writes to it and closes it. It may ping whenever it's logged in,
// and nothing follows a quit.
pub fn file_server() -> Protocol {
  Protocol.new(
    ["new", "ready", "open", "gone"],
    "new",
    [
      Kind { name: "login", fields: [Field { name: "user", low: 1, high: 99 }] },
      Kind { name: "open" },
      Kind {
        name: "write",
        fields: [
          Field { name: "size", low: 0, high: 4096 },
          Field { name: "offset", low: -500, high: 500 },
        ],
      },
      Kind { name: "close" },
      Kind { name: "ping" },
      Kind { name: "quit" },
    ],
    [
      Transition { from: "new", kind: "login", to: "ready" },
      Transition { from: "ready", kind: "ping", to: "ready" },
      Transition { from: "ready", kind: "open", to: "open" },
      Transition { from: "ready", kind: "quit", to: "gone" },
      Transition { from: "open", kind: "ping", to: "open" },
      Transition { from: "open", kind: "write", to: "open" },
      Transition { from: "open", kind: "close", to: "ready" },
    ],
  )
}

// There's one state, and one kind of message.
pub fn protocol_of(kind: Str, fields: List<Field> = []) -> Protocol {
  transition = Transition { from: "on", kind, to: "on" }
  Protocol.new(["on"], "on", [Kind { name: kind, fields }], [transition])
}

pub const ping_protocol = protocol_of("ping")
pub const set_protocol = protocol_of("set", [Field { name: "v", low: 0, high: 1000 }])

pub fn plain(kind: Str) -> Message { Message { kind } }

pub fn login(user: Int) -> Message {
  Message { kind: "login", fields: Map.of_pairs([("user", user)]) }
}

pub fn write(size: Int, offset: Int = 0) -> Message {
  Message { kind: "write", fields: Map.of_pairs([("size", size), ("offset", offset)]) }
}

pub fn set(v: Int) -> Message { Message { kind: "set", fields: Map.of_pairs([("v", v)]) } }

// Describes messages in one line, as in "login(1) open write(200,0)".
pub fn outline(messages: [Message]) -> Text {
  messages
    .map(message => {
      values = message.fields.map((_, value) => "{value}").join(",")
      if values.is_empty() { message.kind } else { "{message.kind}({values})" }
    })
    .join(" ")
}

// A generated test makes a protocol of any shape from these: three states, and three kinds of
// message.
pub type Few = Int where 0 <= it <= 2
pub data Sketch { arrows: List<(Few, Few, Few)>, first_target: Few, bounds: (Int, Int) }

pub fn Sketch.protocol(self) -> Protocol {
  var transitions = [Transition { from: "s0", kind: "k1", to: "s{@first_target}" }].list()
  for (from, kind, to) in @arrows {
    if not transitions.any(each => each.from == "s{from}" and each.kind == "k{kind}") {
      transitions.push(Transition { from: "s{from}", kind: "k{kind}", to: "s{to}" })
    }
  }

  (a, b) = @bounds
  wide = Field { name: "n", low: min(a, b), high: max(a, b) }
  narrow = [Field { name: "n", low: -9, high: -2 }, Field { name: "m", low: 3, high: 300 }].list()
  kinds = [
    Kind { name: "k0" },
    Kind { name: "k1", fields: [wide] },
    Kind { name: "k2", fields: narrow },
  ]
  Protocol.new(["s0", "s1", "s2"], "s0", kinds, transitions)
}

// A plain model of the spec's rules, which shares no code with the package.
pub fn obeys(protocol: Protocol, messages: [Message]) -> Bool {
  var state = protocol.start
  for message in messages {
    [taken] = protocol.transitions.filter(each => each.from == state and each.kind == message.kind)
      else return false
    [kind] = protocol.kinds.filter(each => each.name == message.kind) else return false
    if message.fields.size != kind.fields.size { return false }
    for field in kind.fields {
      value = message.fields.get(field.name) else return false
      if value < field.low or value > field.high { return false }
    }

    state = taken.to
  }

  true
}

// A plain model of a report's `unsent`, from all the runs that the target was sent.
pub fn untaken(protocol: Protocol, runs: [List<Message>]) -> List<Transition> {
  var left = protocol.transitions
  for run in runs {
    var state = protocol.start
    for message in run {
      [taken] = protocol.transitions.filter(
        each => each.from == state and each.kind == message.kind
      ) else panic("the run is legal")
      left.retain(each => each != taken)
      state = taken.to
    }
  }

  left
}
