import runs
import ./src/samples { file_server, login, plain, write }

with seqfuzz

const big_write = Trigger { kind: "write", fields: [Field { name: "size", low: 1000, high: 4096 }] }
const overflow = Bug { detail: "overflow", triggers: [big_write, Trigger { kind: "close" }] }

fn expect_ok(step: Step, reply: Text) -> Verdict {
  if reply == "ok" { :accept } else { :reject("{reply} in {step.from}") }
}

fn replay(messages: [Message]) -> Run {
  runs.keeping(
    () => Fuzzer { protocol: file_server(), transport: fake_transport() }.replay(
      messages, expect_ok,
    )
  )
}

test "a run sends its messages in order" {
  FakeTarget.bugs = [overflow]
  messages = [login(1), plain("open"), write(999), plain("close")].list()
  expect replay(messages) == Run { crash: none, rejections: [] }
  expect FakeTarget.runs == [messages]
}

test "a run ends at a crash, and the next starts afresh" {
  FakeTarget.bugs = [overflow]
  messages = [login(1), plain("open"), write(1000), plain("ping"), plain("close"), plain("quit")]
  expect replay(messages).crash == Crash { at: 4, detail: "overflow" }
  expect FakeTarget.runs[0] == messages[..5]
  expect replay([login(1), plain("open"), plain("close")]).crash is none
}

test "the check judges every reply, and a rejection doesn't hide a crash" {
  FakeTarget.bugs = [overflow]
  FakeTarget.replies["ping"] = "eh"
  run = replay([login(1), plain("ping"), plain("open"), plain("ping"), write(1000), plain("close")])
  expect run.rejections
    == [Rejection { at: 1, reason: "eh in ready" }, Rejection { at: 3, reason: "eh in open" }]
  expect run.crash?.at == 5
}

test "no part of an illegal sequence is sent" {
  expect replay([login(1), write(1)]) fails IllegalMessage { at: 1, .. }
  expect FakeTarget.runs.is_empty()
}

test "a target that can't be reached hasn't crashed" {
  FakeTarget.down_from_run = 0
  expect replay([login(1)]) fails error.Error { status: 503, .. }
}
