// Fuzzes at sizes that the other tests are too slow for.

import grants
import io
import runs
import seqfuzz { Field, Fuzzer, Message, Outcome, Plan, Protocol, Report, Transport }
import tasks
import ./ring { ring }

// The target crashes once it has had this many messages with a positive value.
fn send(edit count: Int, message: Message, capacity: Int, has_address: Bool) -> Outcome<Int> {
  if message.fields.get("n") is some(n) and n > 0 { count += 1 }
  if count != capacity { return :reply(count) }
  :crash(if has_address { "full at {Random.below(1 << 62)}" } else { "full" })
}

fn fuzz(protocol: Protocol, plan: Plan, capacity: Int, has_address: Bool = false) -> Report {
  runs.keeping(() => {
    transport = Transport<Int, Int> {
      open: () => 0,
      send: (edit count, message) => send(edit count, message, capacity, has_address),
    }

    Fuzzer { protocol, transport }.run(plan, grants.writable("tmp/large"), (_, _) => :accept)
  })
}

fn expect_shrunk_to(capacity: Int, report: Report) {
  [finding] = report.findings else panic("the sequence should crash")
  if finding.messages.size != capacity or finding.messages.any(each => each.fields.get("n") != 1) {
    panic("it should shrink to just enough messages, each with the value 1")
  }
}

// This transport never waits, so a cancel only arrives if the fuzzer makes way for it.
fn expect_to_stop_at_a_cancel(protocol: Protocol) {
  _ = tasks.cancel_when(
    () => fuzz(protocol, Plan { seed: 1, sequences: 10_000, length: 1000 }, 1001),
    () => { _ = tasks.sleep(100ms) },
  ) catch io.Error { reason: :canceled, .. } {
    return
  }

  panic("it should stop when it's canceled")
}

// By the real clock, with the most sequences and runs that a plan can ask for.
fn expect_to_stop_in_time(protocol: Protocol, capacity: Int) {
  (most, time_limit) = (Size.largest(), 500ms)
  plan = Plan { seed: 1, sequences: most, length: 10_000, shrink_runs: most, time_limit }
  start = Clock.monotonic()
  report = fuzz(protocol, plan, capacity)
  if Clock.monotonic() - start < time_limit { panic("it should use all of its time") }
  if report.sequences_left_out == 0 { panic("it should say that it was cut short") }
  if report.findings.any(each => each.status != :out_of_runs) { panic("shrinking should be cut") }
}

fn main() {
  field = Field { name: "n", low: Int.min_value(), high: Int.max_value() }
  protocol = ring(state_count: 100, kind_count: 10, field)

  // A million messages that crash nothing.
  quiet = fuzz(protocol, Plan { seed: 1, sequences: 1000, length: 1000 }, 1001)
  if not quiet.findings.is_empty() { panic("nothing should crash") }

  expect_to_stop_at_a_cancel(protocol)

  // Once with no crash, and once with a crash that would take minutes to shrink.
  expect_to_stop_in_time(protocol, 10_001)
  expect_to_stop_in_time(protocol, 2000)

  // A crash that needs hundreds of messages.
  long_plan = Plan { seed: 1, sequences: 1, length: 100_000, shrink_runs: Size.largest() }
  expect_shrunk_to(200, fuzz(protocol, long_plan, 200))
  io.remove_tree("tmp/large")

  // A detail with an address in it, so that each crash and both of its reruns get a file.
  findings = fuzz(protocol, Plan { seed: 1, sequences: 250 }, 8, has_address: true).findings
  if findings.size < 500 or io.list_names("tmp/large").size != findings.size {
    panic("each of hundreds of crashes should have its own file")
  }

  io.remove_tree("tmp/large")
}
