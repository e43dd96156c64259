// A transition is in a report's `unsent` just when no run sent it.

import system { FakeDisk }
import ../seqfuzz { FakeTarget, Kind, Plan, Protocol, Report, Transition }
import ../src/samples { Sketch, untaken }
import ./harness { expect_saved, fuzz, start_afresh, summary }
import ./scripts { Draws, FewRuns, fuzz_by_script, script_of }
import ./targets { crash_after }

with seqfuzz
with Fs, Disk, FileInfo, FileControl = FakeDisk.new()

// Eight steps lead from s0 to s8, and each state also allows a reset and two queries.
fn handshake() -> Protocol {
  var transitions = List<Transition>()
  for state in 0..=8 {
    (from, next) = ("s{state}", state + 1)
    if next <= 8 {
      transitions.push(Transition { from, kind: "step{next}", to: "s{next}" })
    }

    transitions.push(Transition { from, kind: "reset", to: "s0" })
    for kind in ["query1", "query2"] { transitions.push(Transition { from, kind, to: from }) }
  }

  kinds = Set.of(transitions.map(each => each.kind)).map(name => Kind { name })
  Protocol.new(List.filled_by(9, state => "s{state}"), "s0", kinds, transitions)
}

fn unsent_in(report: Report) -> Text {
  report.unsent.map(each => "{each.from} {each.kind}").join(", ")
}

test "a pass says which transitions were never sent" {
  crash_after(["step8"])
  report = fuzz(Plan { seed: 1 }, handshake())
  expect report.findings.is_empty()
  expect unsent_in(report) == "s7 step8, s7 reset, s7 query1, s8 reset, s8 query1, s8 query2"
}

test "a message that crashed the target was sent, and those after it weren't" {
  crash_after(["step8"])
  report = fuzz(Plan { seed: 1, length: 1000 }, handshake())
  [finding] = report.findings else panic("it should crash")
  expect summary(finding)
    .starts_with("crash-1-13.json shrunk: step1 step2 step3 step4 step5 step6 step7 step8 boom")
  expect_saved(report.findings)
  expect unsent_in(report) == "s8 reset, s8 query1, s8 query2"
}

test "long sequences send every transition to a sound target, and none if there's no time" {
  plan = Plan { seed: 1, length: 1000 }
  expect fuzz(plan, handshake()).unsent.is_empty()
  unsent = fuzz(Plan { ..plan, time_limit: 0s }, handshake()).unsent
  expect unsent.size == 35 and unsent == handshake().transitions
}

test "a transition that only shrinking sent isn't unsent" {
  crash_after(["query2"])
  var sent_by_shrinking = 0
  for seed in 0..20 {
    start_afresh()
    unsent = fuzz(Plan { seed, sequences: 1 }, handshake()).unsent
    expect unsent == untaken(handshake(), FakeTarget.runs)
    sent_by_shrinking += untaken(handshake(), FakeTarget.runs[..1]).size - unsent.size
  }

  expect sent_by_shrinking > 0
}

test "for any protocol, crashes and limits, a transition is unsent just when no run sent it" (
  sketch: Sketch,
  seed: Int,
  draws: Draws,
  shrink_runs: FewRuns,
  seconds: FewRuns?,
) {
  protocol = sketch.protocol()
  time_limit = seconds.map(count => count * 1s)
  plan = Plan { seed, sequences: 2, length: 4, shrink_runs, time_limit }
  report = fuzz_by_script(plan, protocol, script_of(draws))
  expect report.unsent == untaken(protocol, FakeTarget.runs)
}
