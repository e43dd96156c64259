import grants
import runs
import system { FakeDisk }
import ../seqfuzz { Bug, FakeTarget, Trigger, fake_transport }
import ../tests/targets { crash_after, crash_on }
import ./paths { Message }
import ./transport { Outcome, Transport }
import ./protocol { Field, Kind, Protocol, Transition }
import ./samples { file_server, login, outline, plain, protocol_of, write }

with seqfuzz
with Fs, Disk, FileInfo, FileControl = FakeDisk.new()

// Sends the messages, which have to crash the target, and shrinks them.
fn shrunk_by<Session: Owned, Reply: Owned>(
  transport: Transport<Session, Reply>,
  protocol: Protocol,
  messages: [Message],
) -> Text? {
  folder = grants.fake_folder()
  var bench = Bench.new(protocol, transport, folder)
  bench.allow_runs(Size.largest())
  _ = bench.run(trace_path(protocol, messages), :planned, (_, _) => :accept, detail => detail)
  var finding = bench.crashes.take_next() else panic("the sequence doesn't crash")
  status = shrink(edit bench, edit finding, (_, _) => :accept, detail => detail)
  if status == :shrunk { outline(finding.messages) } else { none }
}

fn shrunk(protocol: Protocol, messages: [Message]) -> Text? {
  runs.keeping(() => shrunk_by(fake_transport(), protocol, messages))
}

fn long_session() -> List<Message> {
  [login(1)].list() + "ping open ping close ping open ping close open close quit".words().map(plain)
}

test "what the crash needs is kept, with the path that leads to it" {
  crash_after(["close", "quit"])
  expect shrunk(file_server(), long_session()) == "login(1) open close quit"
}

test "what follows the crash is dropped" {
  crash_after(["login"])
  expect shrunk(file_server(), long_session()) == "login(1)"
  expect FakeTarget.runs.all(run => run == [login(1)])
}

test "a loop is dropped whole when no part of it can go" {
  ring = Protocol.new(
    ["a", "b", "c"],
    "a",
    [Kind { name: "tick" }, Kind { name: "fire" }],
    [
      Transition { from: "a", kind: "tick", to: "b" },
      Transition { from: "b", kind: "tick", to: "c" },
      Transition { from: "c", kind: "tick", to: "a" },
      Transition { from: "b", kind: "fire", to: "b" },
    ],
  )

  crash_after(["fire"])
  expect shrunk(ring, List.filled(10, plain("tick")) + [plain("fire")]) == "tick fire"
}

test "a crash that doesn't happen again isn't shrunk" {
  crash_after(["quit"])
  FakeTarget.spared_runs = [1]
  expect shrunk(file_server(), long_session()) is none
}

test "a candidate that crashes only once isn't adopted" {
  crash_after(["quit"])
  lucky_run = each(2..12)
  FakeTarget.spared_runs =
    List.filled_by(1000, run => Size(run)).filter(run => run > 1 and run != lucky_run)
  expect shrunk(file_server(), long_session()) == outline(long_session())
}

test "each value goes as near to zero as the crash and its range allow" {
  crash_on("write", [
    Field { name: "size", low: 1000, high: 4096 },
    Field { name: "offset", low: -500, high: -7 },
  ])
  expect shrunk(file_server(), [login(80), plain("open"), write(5), write(4000, -499)])
    == "login(1) open write(1000,-7)"
}

test "a simpler value can crash the target sooner, but is only taken if the bug is the same" {
  (early, smallest) = each(("late", "login(1)"), ("early", "login(2) open write(0,0)"))
  FakeTarget.bugs = [
    Bug { detail: "late", triggers: [Trigger { kind: "write" }] },
    Bug {
      detail: early,
      triggers: [Trigger { kind: "login", fields: [Field { name: "user", low: 1, high: 1 }] }],
    },
  ]

  expect shrunk(file_server(), [login(80), plain("open"), write(5)]) == smallest
}

// One kind of message, with the widest fields that there can be.
fn wide_protocol(names: [Str]) -> Protocol {
  protocol_of("set", names.map(name => Field { name, low: Int.min_value(), high: Int.max_value() }))
}

test "the search finds the exact edge of a crash, anywhere in an Int" (edge: Int) {
  (low, high) = if edge < 0 { (Int.min_value(), edge) } else { (edge, Int.max_value()) }
  crash_on("set", [Field { name: "a", low, high }])
  farthest = Message {
    kind: "set",
    fields: Map.of_pairs([("a", if edge < 0 { low } else { high })]),
  }

  expect shrunk(wide_protocol(["a"]), [farthest]) == "set({edge})"
}

fn crash_if_just_ahead(message: Message) -> Outcome<Int> {
  [a, b] = message.fields.values() else panic("it has two fields")
  if 1 <= i128(a) - b <= 9 { :crash("in the window") } else { :reply(0) }
}

test "two fields that must stay close don't keep it going forever" {
  close = Message {
    kind: "set",
    fields: Map.of_pairs([("a", (1 << 62) - 1), ("b", (1 << 62) - 2)]),
  }

  runs.keeping(() => {
    transport = Transport<Int, Int> {
      open: () => 0,
      send: (edit _, message) => crash_if_just_ahead(message),
    }

    expect shrunk_by(transport, wide_protocol(["a", "b"]), [close]) is not none
  })
}
