// Whatever the target does, a campaign matches the plain model in src/model.tests.

import system { FakeDisk }
import ../seqfuzz { FakeTarget, Field, Plan, sequence }
import ../src/model { Model }
import ../src/samples { protocol_of }
import ./harness { expect_saved }
import ./scripts { Draws, FewRuns, fuzz_by_script, script_of }

with seqfuzz
with Fs, Disk, FileInfo, FileControl = FakeDisk.new()

type FewSeconds = Int where 0 <= it <= 40

// With a narrow field, shrinking is soon over, so a script reaches met bugs and later sequences.
test "however a target crashes, the runs and the report are those of a plain model" (
  seed: Int,
  draws: [Draws; 3],
  is_narrow: Bool,
  limit: FewRuns?,
  seconds: FewSeconds?,
) {
  protocol =
    protocol_of("set", [Field { name: "v", low: 0, high: if is_narrow { 2 } else { 1000 } }])

  // The fake disk's saves take less than this half second in all.
  time_limit = seconds.map(count => count * 1s - 500ms)
  plan = Plan { seed, sequences: 4, length: 3, shrink_runs: limit else 2000, time_limit }
  var expected = Model { plan, script: draws.flat_map(script_of) }
  for index in 0..plan.sequences { expected.fuzz(index, sequence(protocol, plan, index)) }

  report = fuzz_by_script(plan, protocol, expected.script)
  expect FakeTarget.runs == expected.runs
  expect report.findings == expected.findings and report.bugs == expected.bugs
  expect report.sequences_left_out == expected.sequences_left_out
  expect_saved(report.findings)
}
