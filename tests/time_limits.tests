// No run begins once a plan's time limit has passed, and until then it changes nothing.

import grants
import runs
import sim
import system { FakeDisk }
import tasks
import ../seqfuzz {
  FakeSession, FakeTarget, FoundBug, Fuzzer, Message, Outcome, Plan, Report, Step, Transport,
  Trigger, Verdict, fake_transport,
}
import ../src/samples { outline, ping_protocol, set_protocol }
import ./harness {
  bugs_of_one_set, eight_sets, expect_saved, fuzz, one_set, run_sizes, six_pings, start_afresh,
  summary, wait_for_message,
}
import ./targets {
  open_after, open_in_a_second, plant_boom, send_busily, send_in_a_second, three_bugs,
  two_write_bugs,
}

with seqfuzz
with Fs, Disk, FileInfo, FileControl = FakeDisk.new()

// Each run takes a second, and every reply is rejected.
fn fuzz_for(time_limit: Duration?, plan: Plan) -> Report {
  FakeTarget.bugs = three_bugs
  fuzz(Plan { ..plan, time_limit }, set_protocol, open: open_in_a_second, check: reject_all)
}

fn reject_all(_step: Step, _reply: Text) -> Verdict { :reject("nak") }

expect Plan { seed: 1 }.time_limit is none

test "once the time is up, no run begins, and the report says how many sequences were left out" {
  report = fuzz_for(57500ms, eight_sets)
  expect FakeTarget.runs.size == 58 and report.sequences_left_out == 4
  expect FakeTarget.runs[55..].map(outline) == ["set(959)", "set(0)", "set(1)"]
  expect report.findings.map(summary) == [
    "crash-14-0.json shrunk: set(900) overflow, from set(1000) overflow",
    "crash-14-0.2.json shrunk: set(400) stack smash, from set(500) stack smash",
    "crash-14-0.3.json shrunk: set(100) assert, from set(250) assert",
  ]

  expect report.bugs == [
    FoundBug { name: "overflow", sequences: [0, 1], file: "crash-14-0.json" },
    FoundBug { name: "stack smash", sequences: [], file: "crash-14-0.2.json" },
    FoundBug { name: "assert", sequences: [], file: "crash-14-0.3.json" },
  ]

  expect_saved(report.findings)
}

test "a campaign that had no time for any run doesn't look like one that passed" {
  unsent = set_protocol.transitions
  expect fuzz_for(each(0s, -1s, Duration.from_seconds(Int.min_value())), eight_sets)
    == Report { findings: [], bad_replies: [], bugs: [], sequences_left_out: 8, unsent }
  expect FakeTarget.runs.is_empty()
}

test "the time that it takes to make the folder counts too" {
  expect fuzz_for(1us, eight_sets).sequences_left_out == 8
}

test "a time limit that isn't reached changes nothing, and is counted afresh for each call" {
  unlimited = fuzz_for(none, eight_sets)
  all_runs = FakeTarget.runs
  expect all_runs.size == 62 and unlimited.bugs[1].sequences == [5]
  plan = Plan { ..eight_sets, time_limit: each(61500ms, Duration.from_seconds(Int.max_value())) }

  // Both calls are made on the same fuzzer.
  runs.keeping(() => {
    transport = Transport { ..fake_transport(), open: open_in_a_second }
    fuzzer = Fuzzer { protocol: set_protocol, transport }
    for name in ["first", "second"] {
      FakeTarget.runs = []
      expect fuzzer.run(plan, grants.writable("crashes/{name}"), reject_all) == unlimited
      expect FakeTarget.runs == all_runs
    }
  })
}

test "whenever the time is up, the target is sent just the runs that would have begun by then" {
  FakeTarget.bugs = two_write_bugs
  plan = Plan { seed: 5, sequences: 4, length: 5 }
  expect fuzz(plan, send: send_in_a_second).bugs.size == 2
  all_runs = FakeTarget.runs

  // Each message takes a second.
  var start = 0s
  for count, run in all_runs {
    for (time_limit, begun) in [(start - 500ms, count), (start + 500ms, count + 1)] {
      start_afresh()
      expect_saved(fuzz(Plan { ..plan, time_limit }, send: send_in_a_second).findings)
      expect FakeTarget.runs == all_runs[..begun]
    }

    start += run.size * 1s
  }
}

test "no run begins if another task uses up the time just before it" {
  plan = Plan { seed: 1, length: 1, time_limit: 1s }
  report = tasks.cancel_when(
    () => fuzz(plan, ping_protocol, send: send_busily),
    () => {
      wait_for_message(run: 0)
      Sim.block_core(2000)
      _ = tasks.sleep(1h)
    },
  )

  expect run_sizes() == [1] and report.sequences_left_out == 99
}

test "a run that's under way when the time is up goes on to its end, and counts as usual" {
  plant_boom(List.filled(6, Trigger { kind: "ping" }))
  start = Clock.monotonic()
  report = fuzz(
    Plan { ..six_pings, sequences: 3, time_limit: 2500ms },
    ping_protocol,
    send: send_in_a_second,
    check: (_, _) => :reject("nak {FakeTarget.runs[0].size}"),
  )

  // The fake disk takes a little time over the saves.
  expect (Clock.monotonic() - start).round_down(250ms) == 6s
  expect run_sizes() == [6] and report.sequences_left_out == 2
  expect report.findings.map(summary)
    == ["crash-1-0.json out_of_runs: ping ping ping ping ping ping boom"]
  expect report.bad_replies.map(bad => bad.messages().size) == [1, 2, 3, 4, 5]
  expect_saved(report.findings)
}

test "a crash isn't shrunk if the time ran out during its run" {
  findings = fuzz_for(500ms, one_set).findings
  expect FakeTarget.runs.size == 1
  expect findings.map(summary) == ["crash-5-0.json out_of_runs: set(999) overflow"]
  expect_saved(findings)
}

test "when the time is up, the finding in hand keeps what's confirmed, and the rest is reported" {
  report = fuzz_for(7500ms, one_set)
  expect FakeTarget.runs.size == 8 and report.sequences_left_out == 0
  expect report.findings.map(summary) == [
    "crash-5-0.json out_of_runs: set(937) overflow, from set(999) overflow",
    "crash-5-0.2.json met_while_shrinking: set(500) stack smash",
  ]

  expect report.bugs == bugs_of_one_set[..2]
  expect report.bad_replies.map(bad => "{bad.reason}: {outline(bad.messages())}") == ["nak: set(0)"]
  expect_saved(report.findings)
}

test "shrinking stops at whichever of its two limits comes first" {
  report = fuzz_for(13500ms, Plan { ..eight_sets, shrink_runs: 6 })
  expect FakeTarget.runs.size == 14 and report.sequences_left_out == 2
  expect report.findings.map(summary) == [
    "crash-14-0.json out_of_runs: set(1000) overflow",
    "crash-14-0.2.json met_while_shrinking: set(500) stack smash",
    "crash-14-5.json out_of_runs: set(573) stack smash",
  ]

  expect_saved(report.findings)
}

test "a met bug is still waiting unless its first run began in time" {
  (time_limit, run_count, status) =
    each((17500ms, 18, "met_while_shrinking"), (18500ms, 19, "out_of_runs"))

  findings = fuzz_for(time_limit, one_set).findings
  expect FakeTarget.runs.size == run_count
  expect findings.map(summary) == [
    "crash-5-0.json shrunk: set(900) overflow, from set(999) overflow",
    "crash-5-0.2.json {status}: set(500) stack smash",
  ]

  expect_saved(findings)
}

// The first run and its rerun crash at their 200th message. Each candidate crashes at its 70th with
// a new bug, whose detail is how many bytes have been allocated so far.
fn send_and_meter(edit session: FakeSession, message: Message) -> Outcome<Text> {
  reply = FakeTarget.send(edit session, message)
  count = FakeTarget.runs[FakeTarget.runs.size - 1].size
  if FakeTarget.runs.size > 2 and count == 70 { return :crash("{Sim.bytes_allocated()}") }
  if count == 200 { :crash("full") } else { reply }
}

// Computing takes no time by a test's clock, so this measures it by what it allocates.
fn bytes_after_last_run(plan: Plan, waiting_bugs: Size) -> Int {
  start_afresh()
  findings = fuzz(plan, set_protocol, open: () => open_after(1h), send: send_and_meter).findings
  at_end = Sim.bytes_allocated()
  expect findings.size == 1 + waiting_bugs
  at_end - (findings[waiting_bugs].detail.to_int() else panic("the last run met a bug"))
}

test "once no run can follow, no work is done on the messages of waiting bugs or later sequences" {
  plan = Plan { seed: 1, sequences: 1, length: 200 }
  least = bytes_after_last_run(Plan { ..plan, time_limit: 3h }, waiting_bugs: 1)
  (larger_plan, waiting_bugs) = each<(Plan, Size)>(
    (Plan { ..plan, time_limit: 22h }, 20),
    (Plan { ..plan, shrink_runs: 21 }, 20),
    (Plan { ..plan, time_limit: 3h, sequences: 100 }, 1),
  )

  // That's room for a bug's entries in the report, but not for one copy of its messages.
  expect bytes_after_last_run(larger_plan, waiting_bugs) - least < 4000 * waiting_bugs
}
