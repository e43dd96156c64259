// Checks by the real clock that a report comes promptly, with thousands of met bugs waiting.

import grants
import io
import runs
import seqfuzz { Field, Fuzzer, Message, Outcome, Plan, Transport }
import ./ring { ring }

// The detail quotes the total, so nearly every candidate meets a new bug.
fn send(edit total: Int, message: Message) -> Outcome<Int> {
  v = message.fields.get("v") else panic("each kind has a v")
  total += v
  if message.kind == "k7" and v == 65535 { return :crash("overflow with {total} bytes queued") }
  :reply(total)
}

fn main() {
  protocol = ring(state_count: 40, kind_count: 256, Field { name: "v", low: 0, high: 65535 })
  for seed in 1..=3 {
    start = Clock.monotonic()
    report = runs.keeping(() => {
      fuzzer = Fuzzer { protocol, transport: Transport<Int, Int> { open: () => 0, send } }
      plan = Plan { seed, length: 1000, time_limit: 10s }
      fuzzer.run(plan, grants.writable("tmp/overrun"), (_, _) => :accept)
    })

    taken = Clock.monotonic() - start
    io.remove_tree("tmp/overrun")
    waiting = report.findings.count(each => each.status == :met_while_shrinking)
    Console.print("seed {seed}: the report came at {taken}, with {waiting} met bugs waiting")
    if taken >= 11s { panic("the report should come within a second of the limit") }
  }
}
