// Each bug gets a finding, even one that's met while shrinking, and a repeat gets none. Crashes
// with equal names are one bug.

import error
import grants
import runs
import system { FakeDisk }
import ../seqfuzz {
  FakeSession, FakeTarget, FoundBug, Fuzzer, Message, Outcome, Plan, Report, fake_transport,
}
import ../src/model { before_at }
import ../src/samples { outline, set, set_protocol }
import ./harness {
  accept_ok, bugs_of_one_set, eight_sets, expect_saved, fuzz, one_set, saved_findings, start_afresh,
  summary,
}
import ./scripts { Draws, crash_in, fuzz_by_script, has_new_bug, script_of }
import ./targets { three_bugs }

with seqfuzz
with Fs, Disk, FileInfo, FileControl = FakeDisk.new()

test "each new bug that's met while shrinking gets a finding, and is shrunk in its turn" {
  FakeTarget.bugs = three_bugs
  Report { findings, bugs, .. } = fuzz(one_set, set_protocol)
  expect FakeTarget.runs.size == 55 and bugs == bugs_of_one_set
  expect findings.map(summary) == [
    "crash-5-0.json shrunk: set(900) overflow, from set(999) overflow",
    "crash-5-0.2.json shrunk: set(400) stack smash, from set(500) stack smash",
    "crash-5-0.3.json shrunk: set(100) assert, from set(250) assert",
  ]

  expect_saved(findings)
}

test "a crash that's met while shrinking is saved, though the target never comes back from it" {
  FakeTarget.bugs = three_bugs
  FakeTarget.down_from_run = 4
  expect fuzz(one_set, set_protocol) fails error.Error { status: 503, .. }
  expect saved_findings().map(summary) == [
    "crash-5-0.2.json met_while_shrinking: set(500) stack smash",
    "crash-5-0.json unfinished: set(999) overflow",
  ]
}

test "a met bug's file stays as it was first saved until its own shrinking has ended" {
  FakeTarget.bugs = three_bugs
  FakeTarget.down_from_run = 21
  expect fuzz(one_set, set_protocol) fails error.Error { status: 503, .. }
  expect FakeTarget.runs.find_where(run => outline(run) == "set(250)") == 20
  expect saved_findings().map(summary) == [
    "crash-5-0.2.json met_while_shrinking: set(500) stack smash",
    "crash-5-0.3.json met_while_shrinking: set(250) assert",
    "crash-5-0.json shrunk: set(900) overflow, from set(999) overflow",
  ]
}

test "a met bug that doesn't happen again isn't reproduced" {
  FakeTarget.bugs = three_bugs
  FakeTarget.spared_runs = [18]
  findings = fuzz(one_set, set_protocol).findings
  expect findings[1..].map(summary) == ["crash-5-0.2.json not_reproduced: set(500) stack smash"]
  expect FakeTarget.runs.size == 19
  expect_saved(findings)
}

test "a sequence that crashes with a bug that's been shrunk gets no finding and no rerun" {
  FakeTarget.bugs = three_bugs
  report = fuzz(eight_sets, set_protocol)
  expect FakeTarget.runs.size == 62
  expect FakeTarget.runs[55..].map(outline) == [959, 0, 1, 0, 573, 63, 395].map(v => "set({v})")
  expect report.findings.map(summary) == [
    "crash-14-0.json shrunk: set(900) overflow, from set(1000) overflow",
    "crash-14-0.2.json shrunk: set(400) stack smash, from set(500) stack smash",
    "crash-14-0.3.json shrunk: set(100) assert, from set(250) assert",
  ]

  expect report.bugs == [
    FoundBug { name: "overflow", sequences: [0, 1], file: "crash-14-0.json" },
    FoundBug { name: "stack smash", sequences: [5], file: "crash-14-0.2.json" },
    FoundBug { name: "assert", sequences: [], file: "crash-14-0.3.json" },
  ]

  expect_saved(report.findings)
}

test "an earlier campaign's findings don't make a crash a repeat" {
  FakeTarget.bugs = three_bugs
  findings = fuzz(one_set, set_protocol).findings + fuzz(one_set, set_protocol).findings
  expect findings.size == 6
  expect_saved(findings)
}

// Each detail ends in the number of its run, counting from 1, as another might in an address.
fn send_with_address(edit session: FakeSession, message: Message) -> Outcome<Text> {
  outcome = FakeTarget.send(edit session, message)
  if outcome is :crash(detail) { :crash("{detail} at {FakeTarget.runs.size}") } else { outcome }
}

fn last_run_of(v: Int) -> Int {
  1 + (FakeTarget.runs.find_last_where(run => run == [set(v)]) else panic("it was sent"))
}

test "crashes with equal names are one bug, and their details are kept whole" {
  FakeTarget.bugs = three_bugs
  _ = fuzz(one_set, set_protocol)
  plain_runs = FakeTarget.runs
  start_afresh()
  report = fuzz(one_set, set_protocol, send: send_with_address, name_bug: before_at)
  expect FakeTarget.runs == plain_runs and report.bugs == bugs_of_one_set

  // A shrunk finding has the detail of the rerun that confirmed it.
  (first, second, third) = (last_run_of(900), last_run_of(400), last_run_of(100))
  expect report.findings.map(summary) == [
    "crash-5-0.json shrunk: set(900) overflow at {first}, from set(999) overflow at 1",
    "crash-5-0.2.json shrunk: set(400) stack smash at {second}, from set(500) stack smash at 4",
    "crash-5-0.3.json shrunk: set(100) assert at {third}, from set(250) assert at 21",
  ]

  expect report.findings.map(each => each.bug) == ["overflow", "stack smash", "assert"]
  expect_saved(report.findings)
}

test "an empty name is a name like any other" {
  FakeTarget.bugs = three_bugs
  report = fuzz(one_set, set_protocol, name_bug: _ => "")
  expect FakeTarget.runs.size == 26
  expect report.findings.map(summary)
    == ["crash-5-0.json shrunk: set(100) assert, from set(999) overflow"]
  expect report.bugs == [FoundBug { name: "", sequences: [0], file: "crash-5-0.json" }]
  expect_saved(report.findings)
}

test "with no naming, a bug's name is its detail" {
  FakeTarget.bugs = three_bugs

  // `fuzz` always passes a naming.
  report = runs.keeping(() => {
    fuzzer = Fuzzer { protocol: set_protocol, transport: fake_transport() }
    fuzzer.run(one_set, grants.fake_folder(), accept_ok)
  })

  expect report.findings.map(each => each.bug) == ["overflow", "stack smash", "assert"]
}

test "with no naming, a detail with an address never reproduces" {
  FakeTarget.bugs = three_bugs
  findings = fuzz(one_set, set_protocol, send: send_with_address).findings
  expect FakeTarget.runs.map(outline) == ["set(999)", "set(999)", "set(999)"]
  expect findings.map(summary) == [
    "crash-5-0.json not_reproduced: set(999) overflow at 1",
    "crash-5-0.2.json met_while_shrinking: set(999) overflow at 2",
    "crash-5-0.3.json met_while_shrinking: set(999) overflow at 3",
  ]

  expect_saved(findings)
}

test "however a target crashes, each new bug and each planned crash but a repeat gets a finding" (
  seed: Int,
  draws: Draws,
) {
  (plan, script) = (Plan { seed, sequences: 2, length: 3 }, script_of(draws))
  _ = fuzz_by_script(Plan { ..plan, sequences: 1 }, set_protocol, script)
  first_runs = [0, FakeTarget.runs.size]
  findings = fuzz_by_script(plan, set_protocol, script).findings
  expect_saved(findings)

  var count = 0, number = 0
  for run in 0..FakeTarget.runs.size {
    crash = crash_in(run, script) else continue
    is_planned = first_runs.has(run)
    is_repeat =
      findings[..count].any(each => each.bug == before_at(crash.detail) and each.status == :shrunk)
    if is_repeat or (not is_planned and not has_new_bug(run, script)) { continue }
    index = if run < first_runs[1] { 0 } else { 1 }
    number = if is_planned { 1 } else { number + 1 }
    finding = findings.get(count) else panic("run {run}'s crash has no finding")
    count += 1

    expect finding.seed == seed and finding.index == index
    expect finding.file == "crash-{seed}-{index}{if is_planned { "" } else { ".{number}" }}.json"
    expect finding.original == FakeTarget.runs[run] and finding.original_detail == crash.detail
    if finding.status == :met_while_shrinking {
      expect not is_planned
        and finding.messages == finding.original
        and finding.detail == crash.detail
    }
  }

  expect findings.size == count
}

// The target answers `quit`, and then dies.
fn answer_and_die(edit is_alive: Bool, message: Message, probes: Bool) -> Outcome<Text> {
  if not is_alive { return :crash("it hung up") }
  if message.kind == "quit" { is_alive = false }
  if probes and not is_alive { :crash("it died after its reply") } else { :reply("ok") }
}

test "a death after a run's last reply is found just if send probes the target before it returns" {
  probes = each(false, true)
  report = fuzz(
    Plan { seed: 1 },
    open: () => true,
    send: (edit is_alive, message) => answer_and_die(edit is_alive, message, probes),
  )

  expect report.unsent.is_empty()
  expect report.findings.map(each => outline(each.messages)).join(", ")
    == if probes { "login(1) quit" } else { "" }
}
