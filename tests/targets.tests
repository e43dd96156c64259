// The bugs that tests plant in the scripted target, and the ways in which they reach it.

import sim
import tasks
import ../seqfuzz { Bug, FakeSession, FakeTarget, Field, Message, Outcome, Trigger }

with seqfuzz

// These two plant one bug, whose detail is "boom".
pub fn crash_after(kinds: [Str]) { plant_boom(kinds.map(kind => Trigger { kind })) }
pub fn crash_on(kind: Str, fields: [Field]) { plant_boom([Trigger { kind, fields }]) }

pub fn plant_boom(triggers: [Trigger]) { FakeTarget.bugs = [Bug { detail: "boom", triggers }] }

pub fn when_field(kind: Str, name: Str, low: Int, high: Int) -> Trigger {
  Trigger { kind, fields: [Field { name, low, high }] }
}

// These are for `file_server()`.
const big_write = when_field("write", "size", 1000, 4096)
pub const overflow = Bug { detail: "overflow", triggers: [big_write, Trigger { kind: "close" }] }

pub const two_write_bugs: List<Bug> = [
  Bug { detail: "boom", triggers: [big_write] },
  Bug { detail: "underflow", triggers: [when_field("write", "offset", -500, -1)] },
]

// These are for `set_protocol`. Shrinking each one meets the next.
pub const three_bugs: List<Bug> = [
  Bug { detail: "overflow", triggers: [when_field("set", "v", 900, 1000)] },
  Bug { detail: "stack smash", triggers: [when_field("set", "v", 400, 600)] },
  Bug { detail: "assert", triggers: [when_field("set", "v", 100, 300)] },
]

pub fn open_at_once() -> FakeSession { FakeTarget.open() }

pub fn open_after(delay: Duration) -> FakeSession {
  _ = tasks.sleep(delay)
  FakeTarget.open()
}

pub fn open_in_a_second() -> FakeSession { open_after(1s) }

pub fn send_at_once(edit session: FakeSession, message: Message) -> Outcome<Text> {
  FakeTarget.send(edit session, message)
}

// It's careless, and takes an interrupted wait for the target's silence.
pub fn send_in_a_second(edit session: FakeSession, message: Message) -> Outcome<Text> {
  _ = tasks.sleep(1s)
  if tasks.is_canceled() { :crash("silence") } else { FakeTarget.send(edit session, message) }
}

// It takes 100 ms and never waits, so other tasks only run when the fuzzer makes way for them.
pub fn send_busily(edit session: FakeSession, message: Message) -> Outcome<Text> {
  Sim.block_core(100)
  FakeTarget.send(edit session, message)
}
