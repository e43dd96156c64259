// A scripted target, for trying a protocol's declaration without the real thing. A test says
// `with seqfuzz`, scripts the target by setting FakeTarget's fields, and gives its fuzzer
// `fake_transport()`.

// Matches a message of this kind whose listed fields are in these ranges.
pub data Trigger { kind: Text, fields: List<Field> = [] }

// The target crashes once a run has matched all of the triggers in order. Other messages may come
// between them.
pub data Bug { detail: Text, triggers: List<Trigger> }

// The two types of failure that a transport's actions can have.
pub type Failure = error(error.Error) | io(io.Error)

// One action of the transport fails, and the rest work. It's the `send` of this run's message at
// `at`, which never reaches the target, or the run's `open` if `at` is none.
pub data Fault { run: Size, at: Size?, failure: Failure }

pub port FakeTarget {
  open() -> FakeSession fails error.Error | io.Error
  send(edit session: FakeSession, message: Message) -> Outcome<Text> fails error.Error | io.Error
}

// `matched` counts, for each bug, the triggers that this run has matched.
pub type FakeSession { run: Size, matched: List<Size> }

// Runs are counted from 0, and include those that shrink a crash.
pub shared data ScriptedTarget {
  bugs: List<Bug> = [],
  replies: Map<Text, Text> = Map(),  // By the message's kind. Any other kind gets "ok".
  spared_runs: List<Size> = [],      // It doesn't crash in these, as a flaky target might not.
  down_from_run: Size? = none,       // From this run on, it can't be opened.
  fault: Fault? = none,              // It happens once, and this is none again afterward.
  runs: List<List<Message>> = [],    // All that it has been sent.
}

pub ScriptedTarget is FakeTarget {
  fn open(edit self) -> FakeSession fails error.Error | io.Error {
    run = @runs.size
    @fail_if_due(run, none)
    if @down_from_run is some(first) and run >= first {
      fail error.unavailable("the target is down")
    }

    @runs.push([])
    FakeSession { run, matched: List.filled(@bugs.size, Size(0)) }
  }

  fn send(edit self, edit session: FakeSession, message: Message) -> Outcome<Text>
      fails error.Error | io.Error {
    @fail_if_due(session.run, @runs[session.run].size)
    @runs[session.run].push(message)
    for at, bug in @bugs {
      edit matched = session.matched[at]
      if bug.triggers.get(matched) is some(trigger) and trigger.matches(message) { matched += 1 }
      if matched == bug.triggers.size and not @spared_runs.has(session.run) {
        return :crash(bug.detail)
      }
    }

    :reply(@replies.get(message.kind) else "ok")
  }
}

fn ScriptedTarget.fail_if_due(edit self, run: Size, at: Size?) fails error.Error | io.Error {
  fault = @fault else return
  if fault.run != run or fault.at != at { return }
  @fault = none
  match fault.failure {
    :error(reason) => fail reason
    :io(reason) => fail reason
  }
}

fn Trigger.matches(self, message: Message) -> Bool {
  message.kind == @kind
    and @fields.all(
      field => message.fields.get(field.name) is some(value) and field.low <= value <= field.high
    )
}

pub fn fake_transport() -> Transport<FakeSession, Text> {
  Transport {
    open: () => FakeTarget.open(),
    send: (edit session, message) => FakeTarget.send(edit session, message),
  }
}

with FakeTarget = replaceable(ScriptedTarget {})
