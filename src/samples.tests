// Protocols and helpers that the tests share.

import ./paths { Message }
import ./protocol { Field, Kind, Protocol, Transition }

// A client logs in, opens a file, writes to it and closes it. It may ping whenever it's logged in,
// and nothing follows a quit.
pub fn file_server() -> Protocol {
  Protocol.new(
    ["new", "ready", "open", "gone"],
    "new",
    [
      Kind { name: "login", fields: [Field { name: "user", low: 1, high: 99 }] },
      Kind { name: "open" },
      Kind {
        name: "write",
        fields: [
          Field { name: "size", low: 0, high: 4096 },
          Field { name: "offset", low: -500, high: 500 },
        ],
      },
      Kind { name: "close" },
      Kind { name: "ping" },
      Kind { name: "quit" },
    ],
    [
      Transition { from: "new", kind: "login", to: "ready" },
      Transition { from: "ready", kind: "ping", to: "ready" },
      Transition { from: "ready", kind: "open", to: "open" },
      Transition { from: "ready", kind: "quit", to: "gone" },
      Transition { from: "open", kind: "ping", to: "open" },
      Transition { from: "open", kind: "write", to: "open" },
      Transition { from: "open", kind: "close", to: "ready" },
    ],
  )
}

pub fn plain(kind: Str) -> Message { Message { kind } }

pub fn login(user: Int) -> Message {
  Message { kind: "login", fields: Map.of_pairs([("user", user)]) }
}

pub fn write(size: Int, offset: Int = 0) -> Message {
  Message { kind: "write", fields: Map.of_pairs([("size", size), ("offset", offset)]) }
}
