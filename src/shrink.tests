import runs
import ../seqfuzz { Bug, FakeTarget, Trigger, fake_transport }
import ./paths { Message, trace_path }
import ./protocol { Field, Kind, Protocol, Transition }
import ./samples { file_server, login, outline, plain, write }

with seqfuzz

// Sends the messages, which have to crash the target, and shrinks them.
fn shrunk(protocol: Protocol, messages: [Message]) -> Text? {
  runs.keeping(() => {
    transport = fake_transport()
    var bench = Bench.new(protocol, transport)
    steps = trace_path(protocol, messages)
    crash = bench.run(steps, (_, _) => :accept) else panic("the sequence doesn't crash")
    best = shrink(edit bench, steps, crash, (_, _) => :accept) else return none
    outline(best.steps.map(step => step.message))
  })
}

fn crash_after(kinds: [Str]) {
  FakeTarget.bugs = [Bug { detail: "boom", triggers: kinds.map(kind => Trigger { kind }) }]
}

fn long_session() -> List<Message> {
  [login(1)].list() + "ping open ping close ping open ping close open close quit".words().map(plain)
}

test "what the crash needs is kept, with the path that leads to it" {
  crash_after(["close", "quit"])
  expect shrunk(file_server(), long_session()) == "login(1) open close quit"
}

test "what follows the crash is dropped" {
  crash_after(["login"])
  expect shrunk(file_server(), long_session()) == "login(1)"
  expect FakeTarget.runs.all(run => run == [login(1)])
}

test "a loop is dropped whole when no part of it can go" {
  ring = Protocol.new(
    ["a", "b", "c"],
    "a",
    [Kind { name: "tick" }, Kind { name: "fire" }],
    [
      Transition { from: "a", kind: "tick", to: "b" },
      Transition { from: "b", kind: "tick", to: "c" },
      Transition { from: "c", kind: "tick", to: "a" },
      Transition { from: "b", kind: "fire", to: "b" },
    ],
  )

  crash_after(["fire"])
  expect shrunk(ring, List.filled(10, plain("tick")) + [plain("fire")]) == "tick fire"
}

test "a crash that doesn't happen again isn't shrunk" {
  crash_after(["quit"])
  FakeTarget.spared_runs = [1]
  expect shrunk(file_server(), long_session()) is none
}

test "a candidate that crashes only once isn't adopted" {
  crash_after(["quit"])
  lucky_run = each(2..12)
  FakeTarget.spared_runs =
    List.filled_by(1000, run => Size(run)).filter(run => run > 1 and run != lucky_run)
  expect shrunk(file_server(), long_session()) == outline(long_session())
}
