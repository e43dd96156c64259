// A crash is shrunk within the plan's runs, keeps its bug, and is confirmed by a rerun. The search
// itself is tested in src/shrink.tests.

import system { FakeDisk }
import ../seqfuzz {
  Bug, Crash, FakeSession, FakeTarget, Field, FoundBug, Message, Outcome, Plan, sequence,
}
import ../src/model { Script, before_at }
import ../src/samples { file_server, outline, ping_protocol, protocol_of, set, set_protocol }
import ./harness {
  eight_sets, expect_saved, fuzz, one_set, replay, run_sizes, saved_findings, six_pings, summary,
}
import ./scripts { Draws, crash_in, fuzz_by_script, script_of }
import ./targets { crash_after, overflow, three_bugs, when_field }

with seqfuzz
with Fs, Disk, FileInfo, FileControl = FakeDisk.new()

test "a bug is shrunk and saved once, and each sequence that it crashed is listed" {
  FakeTarget.bugs = [overflow]
  plan = Plan { seed: each(3..13), sequences: 30 }
  report = fuzz(plan)
  crashing = List
    .filled_by(30, index => index)
    .filter(index => replay(sequence(file_server(), plan, index)).crash is not none)
  [bug] = report.bugs else panic("there's one bug")
  [finding] = report.findings else panic("it has one finding")
  expect crashing.size >= 5 and bug.sequences.map(Int) == crashing and bug.file == finding.file
  expect saved_findings() == [finding] and finding.index == crashing[0]
  expect finding.status == :shrunk and finding.detail == "overflow"
  expect outline(finding.messages) == "login(1) open write(1000,0) close"
  expect finding.original == sequence(file_server(), plan, finding.index)[..finding.original.size]
}

test "a crash doesn't shrink into a shallower bug" {
  lowest_user = when_field("login", "user", 1, 1)
  FakeTarget.bugs = [overflow, Bug { detail: "root", triggers: [lowest_user] }]
  report = fuzz(Plan { seed: 3, sequences: 30 })
  finding = report.findings.first_where(each => each.original_detail == "overflow")
    else panic("none overflowed")
  expect finding.detail == "overflow"
  expect outline(finding.messages) == "login(2) open write(1000,0) close"
  expect replay(finding.original).crash?.detail == "overflow"
}

fn crash_if_equal(edit session: FakeSession, message: Message) -> Outcome<Text> {
  reply = FakeTarget.send(edit session, message)
  [a, b] = message.fields.values() else panic("it has two fields")
  if a == b and a > 0 { :crash("equal") } else { reply }
}

test "two fields that have to be equal keep the value that they had" {
  protocol = protocol_of("set", ["a", "b"].map(name => Field { name, low: 0, high: 1000 }))
  report = fuzz(Plan { seed: 1, length: 1 }, protocol, send: crash_if_equal)
  expect FakeTarget.runs.size == 105
  expect report.findings.map(summary) == ["crash-1-5.json shrunk: set(2,2) equal"]
  expect report.bugs
    == [FoundBug { name: "equal", sequences: [5, 38, 62, 68], file: "crash-1-5.json" }]
}

expect Plan { seed: 1 }.shrink_runs == 2000

test "shrinking stops at the plan's limit, with the smallest sequence that a rerun confirmed" {
  FakeTarget.bugs = three_bugs
  (shrink_runs, own, met) = each<(Size, Text, Text?)>(
    (0, "out_of_runs: set(999) overflow", none),
    (6, "out_of_runs: set(999) overflow", "met_while_shrinking"),
    (7, "out_of_runs: set(937) overflow, from set(999) overflow", "met_while_shrinking"),
    (17, "shrunk: set(900) overflow, from set(999) overflow", "met_while_shrinking"),
    (18, "shrunk: set(900) overflow, from set(999) overflow", "out_of_runs"),
  )

  var expected = ["crash-5-0.json {own}"].list()
  if met is some(status) {
    expected.push("crash-5-0.2.json {status}: set(500) stack smash")
  }

  findings = fuzz(Plan { ..one_set, shrink_runs }, set_protocol).findings
  expect FakeTarget.runs.size == shrink_runs + 1 and findings.map(summary) == expected
  expect_saved(findings)
}

test "after the limit the campaign goes on, and only a bug that was left waiting gets a turn" {
  FakeTarget.bugs = three_bugs
  report = fuzz(Plan { ..eight_sets, shrink_runs: 3 }, set_protocol)
  expect FakeTarget.runs.size == 8 + 3 + 3
  expect report.findings.map(summary) == [
    "crash-14-0.json out_of_runs: set(1000) overflow",
    "crash-14-0.2.json met_while_shrinking: set(500) stack smash",
    "crash-14-5.json out_of_runs: set(573) stack smash",
    "crash-14-5.2.json met_while_shrinking: set(287) assert",
  ]

  expect report.bugs == [
    FoundBug { name: "overflow", sequences: [0, 1], file: "crash-14-0.json" },
    FoundBug { name: "stack smash", sequences: [5], file: "crash-14-5.json" },
    FoundBug { name: "assert", sequences: [], file: "crash-14-5.2.json" },
  ]
}

test "a crash that doesn't happen again is saved whole, and says so" {
  crash_after(["write"])
  FakeTarget.spared_runs = [1]
  [finding] = fuzz(Plan { seed: 1, sequences: 1 }).findings else panic("it should crash once")
  expect finding.status == :not_reproduced and finding.messages == FakeTarget.runs[0]
  expect saved_findings() == [finding]
}

const real = Crash { at: 5, detail: "real" }
const fluke = Crash { at: 0, detail: "fluke" }
const all_six = "ping ping ping ping ping ping"

// The target crashes with `real` in every run but the first rerun.
fn real_but_for(first_rerun: Crash?) -> Script {
  var script: Script = List.filled(100, some(real))
  script[1] = first_rerun
  script
}

test "a rerun that a fluke cuts short is made once more" {
  findings = fuzz_by_script(six_pings, ping_protocol, real_but_for(fluke)).findings
  expect run_sizes()[..3] == [6, 1, 6]
  expect findings.map(summary)
    == ["crash-1-0.json shrunk: {all_six} real", "crash-1-0.2.json met_while_shrinking: ping fluke"]

  expect_saved(findings)
}

test "a crash isn't reproduced if the rerun after a fluke survives, or is a fluke too" {
  (third_run, size) = each((some(fluke), 1), (none, 6))
  findings = fuzz_by_script(six_pings, ping_protocol, [real, fluke, third_run]).findings
  expect run_sizes() == [6, 1, size]
  expect findings.map(summary) == [
    "crash-1-0.json not_reproduced: {all_six} real",
    "crash-1-0.2.json met_while_shrinking: ping fluke",
  ]

  expect_saved(findings)
}

test "a rerun that crashes with another bug confirms nothing, even at its last message" {
  script = real_but_for(Crash { ..fluke, at: 5 })
  findings = fuzz_by_script(six_pings, ping_protocol, script).findings
  expect run_sizes()[..3] == [6, 6, 6]
  expect findings.map(summary) == [
    "crash-1-0.json shrunk: {all_six} real",
    "crash-1-0.2.json met_while_shrinking: {all_six} fluke",
  ]

  expect_saved(findings)
}

test "a rerun that crashes sooner in the same way is a slow death, and confirms the crash" {
  script: Script = [Crash { at: 5, detail: "hung" }, Crash { at: 3, detail: "hung" }]
  findings = fuzz_by_script(six_pings, ping_protocol, script).findings
  expect findings.map(summary) == ["crash-1-0.json shrunk: {all_six} hung"]
  expect_saved(findings)
}

test "a rerun that crashes sooner with the same bug confirms it, but doesn't give its detail" {
  script: Script = [Crash { at: 5, detail: "hung at 1" }, Crash { at: 3, detail: "hung at 2" }]
  findings = fuzz_by_script(six_pings, ping_protocol, script).findings
  expect findings.map(summary) == ["crash-1-0.json shrunk: {all_six} hung at 1"]
  expect findings[0].bug == "hung"
  expect_saved(findings)
}

test "a bug that wasn't reproduced has another chance in a later sequence" {
  report = fuzz_by_script(Plan { ..six_pings, sequences: 3 }, ping_protocol, real_but_for(none))
  expect report.findings.map(summary)
    == ["crash-1-0.json not_reproduced: {all_six} real", "crash-1-1.json shrunk: {all_six} real"]
  expect report.bugs == [FoundBug { name: "real", sequences: [0, 1, 2], file: "crash-1-1.json" }]
  expect_saved(report.findings)
}

test "however a target crashes, a finding's own messages gave each of its details, and its bug" (
  seed: Int,
  draws: Draws,
) {
  script = script_of(draws)
  findings = fuzz_by_script(Plan { seed, sequences: 2, length: 3 }, set_protocol, script).findings
  crashes = List.filled_by(
    FakeTarget.runs.size,
    run => (FakeTarget.runs[run], crash_in(run, script)?.detail),
  )
  for finding in findings {
    expect crashes.has((finding.messages, finding.detail))
    expect crashes.has((finding.original, finding.original_detail))
    expect before_at(finding.detail) == finding.bug
    expect before_at(finding.original_detail) == finding.bug
  }
}
