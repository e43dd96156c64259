// Checks by the real clock that a report comes promptly, with thousands of met bugs waiting.

import grants
import io
import runs
import seqfuzz { Field, Fuzzer, Kind, Message, Outcome, Plan, Protocol, Transition, Transport }

const state_count = 40
const kind_count = 256

fn ring() -> Protocol {
  states = List.filled_by(state_count, state => "s{state}")
  fields = [Field { name: "v", low: 0, high: 65535 }].list()
  kinds = List.filled_by(kind_count, kind => Kind { name: "k{kind}", fields })
  transitions = List.filled_by(state_count * kind_count, at => {
    (state, kind) = (at / kind_count, at % kind_count)
    Transition { from: states[state], kind: "k{kind}", to: states[(state + kind) % state_count] }
  })

  Protocol.new(states, "s0", kinds, transitions)
}

// The detail quotes the total, so nearly every candidate meets a new bug.
fn send(edit total: Int, message: Message) -> Outcome<Int> {
  v = message.fields.get("v") else panic("each kind has a v")
  total += v
  if message.kind == "k7" and v == 65535 { return :crash("overflow with {total} bytes queued") }
  :reply(total)
}

fn main() {
  protocol = ring()
  for seed in 1..=3 {
    start = Clock.monotonic()
    report = runs.keeping(() => {
      fuzzer = Fuzzer { protocol, transport: Transport<Int, Int> { open: () => 0, send } }
      plan = Plan { seed, length: 1000, time_limit: 10s }
      fuzzer.run(plan, grants.writable("tmp/overrun"), (_, _) => :accept)
    })

    taken = Clock.monotonic() - start
    io.remove_tree("tmp/overrun")
    waiting = report.findings.count(each => each.status == :met_while_shrinking)
    Console.print("seed {seed}: the report came at {taken}, with {waiting} met bugs waiting")
    if taken >= 11s { panic("the report should come within a second of the limit") }
  }
}
