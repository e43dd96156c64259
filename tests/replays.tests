// A replay sends one legal sequence, and says what happened in it.

import ../seqfuzz { Crash, FakeTarget, IllegalMessage, Rejection, Run }
import ../src/samples { login, plain, write }
import ./harness { replay, run_sizes }
import ./targets { overflow }

with seqfuzz

test "a run sends its messages in order" {
  FakeTarget.bugs = [overflow]
  messages = [login(1), plain("open"), write(999), plain("close")].list()
  expect replay(messages) == Run { crash: none, rejections: [] }
  expect FakeTarget.runs == [messages]
}

test "a run ends at a crash, and the next starts afresh" {
  FakeTarget.bugs = [overflow]
  messages = [login(1), plain("open"), write(1000), plain("ping"), plain("close"), plain("quit")]
  expect replay(messages).crash == Crash { at: 4, detail: "overflow" }
  expect FakeTarget.runs[0] == messages[..5]
  expect replay([login(1), plain("open"), plain("close")]).crash is none
}

test "the check judges every reply, and a rejection doesn't hide a crash" {
  FakeTarget.bugs = [overflow]
  FakeTarget.replies["ping"] = "eh"
  run = replay([login(1), plain("ping"), plain("open"), plain("ping"), write(1000), plain("close")])
  expect run.rejections
    == [Rejection { at: 1, reason: "eh in ready" }, Rejection { at: 3, reason: "eh in open" }]
  expect run.crash?.at == 5
}

test "no part of an illegal sequence is sent" {
  expect replay([login(1), write(1)]) fails IllegalMessage { at: 1, .. }
  expect FakeTarget.runs.is_empty()
}

test "a replay of no messages opens the target, and sends nothing" {
  expect replay([]) == Run { crash: none, rejections: [] }
  expect run_sizes() == [0]
}
