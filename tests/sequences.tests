// The target is sent the seed's sequences, and only ever a legal path.

import system { FakeDisk }
import tasks
import ../seqfuzz { FakeTarget, Field, Plan, Report, Trigger, sequence }
import ../src/samples { Few, Sketch, file_server, obeys }
import ./harness { fuzz, replay, saved_findings, start_afresh }
import ./targets { overflow, plant_boom }

with seqfuzz
with Fs, Disk, FileInfo, FileControl = FakeDisk.new()

test "a sound target is sent just the seed's sequences, and nothing is saved" {
  plan = Plan { seed: 3, sequences: 20 }
  expect fuzz(plan) == Report { findings: [], bad_replies: [], bugs: [] }
  expect FakeTarget.runs == List.filled_by(20, index => sequence(file_server(), plan, index))
  expect saved_findings().is_empty()
}

test "a seed sends the same runs again, even while it shrinks" (seed: Int) {
  FakeTarget.bugs = [overflow]
  plan = Plan { seed, sequences: 4, length: 12 }
  first_report = fuzz(plan)
  first_runs = FakeTarget.runs
  start_afresh()
  _ = tasks.sleep(1h)
  expect fuzz(plan) == first_report and FakeTarget.runs == first_runs
}

test "the rules hold for any protocol and any bug" (
  sketch: Sketch,
  seed: Int,
  triggers: [(Few, Bool); 2],
) {
  protocol = sketch.protocol()
  large = [Field { name: "n", low: -4, high: Int.max_value() }].list()
  plant_boom(triggers.map(((kind, is_picky)) => Trigger {
    kind: "k{kind}",
    fields: if is_picky { large } else { [] },
  }))

  report = fuzz(Plan { seed, sequences: 2, length: 10 }, protocol)
  sent = FakeTarget.runs
  expect sent.all(run => obeys(protocol, run))
  for finding in report.findings {
    expect finding.status == :shrunk and finding.messages.size <= finding.original.size
    expect sent.count(run => run == finding.messages) >= 2
    expect replay(finding.messages, protocol).crash?.at == finding.messages.size - 1
  }
}
