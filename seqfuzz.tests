import json
import runs
import sim
import system { FakeDisk }
import tasks
import ./src/model { Model, Script, before_at }
import ./src/samples { file_server, login, obeys, outline, plain, untaken, write, Few, Sketch }

with seqfuzz
with Fs, Disk, FileInfo, FileControl = FakeDisk.new()

const big_write = Trigger { kind: "write", fields: [Field { name: "size", low: 1000, high: 4096 }] }
const overflow = Bug { detail: "overflow", triggers: [big_write, Trigger { kind: "close" }] }

fn expect_ok(step: Step, reply: Text) -> Verdict {
  if reply == "ok" { :accept } else { :reject("{reply} in {step.from}") }
}

fn fuzz(plan: Plan, protocol: Protocol = file_server()) -> Report {
  runs.keeping(
    () => Fuzzer { protocol, transport: fake_transport() }.run(
      plan,
      grants.fake_folder(),
      expect_ok,
    )
  )
}

// A power cut can leave behind the temporary file of a save, which isn't a finding.
fn saved_findings() -> List<Finding> {
  folder = grants.fake_folder()
  folder.readable.list_names(".")
    .filter(file => not file.ends_with(".saving~"))
    .map(file => Finding { ..json.decode_strict<Finding>(folder.readable.read(file)), file })
}

fn start_afresh() {
  FakeTarget.runs = []
  folder = grants.fake_folder()
  for file in folder.readable.list_names(".") { folder.remove(file) }
}

const ping_protocol = Protocol.new(
  ["on"],
  "on",
  [Kind { name: "ping" }],
  [Transition { from: "on", kind: "ping", to: "on" }],
)

// A careless transport, which takes an interrupted wait for the target's silence.
fn send_slowly(edit session: FakeSession, message: Message) -> Outcome<Text> {
  _ = tasks.sleep(1s)
  if tasks.is_canceled() { :crash("silence") } else { FakeTarget.send(edit session, message) }
}

fn slow_transport() -> Transport<FakeSession, Text> {
  Transport { open: () => FakeTarget.open(), send: send_slowly }
}

fn fuzz_slowly(plan: Plan) -> Report {
  runs.keeping(() => {
    fuzzer = Fuzzer { protocol: file_server(), transport: slow_transport() }
    fuzzer.run(plan, grants.fake_folder(), expect_ok)
  })
}

fn set_protocol_up_to(high: Int) -> Protocol {
  Protocol.new(
    ["on"],
    "on",
    [Kind { name: "set", fields: [Field { name: "v", low: 0, high }] }],
    [Transition { from: "on", kind: "set", to: "on" }],
  )
}

const set_protocol = set_protocol_up_to(1000)

const one_set = Plan { seed: 5, sequences: 1, length: 1 }

fn three_bugs() -> List<Bug> {
  ranges = [("overflow", 900, 1000), ("stack smash", 400, 600), ("assert", 100, 300)]
  ranges.map(((detail, low, high)) => Bug {
    detail,
    triggers: [Trigger { kind: "set", fields: [Field { name: "v", low, high }] }],
  })
}

fn summary(finding: Finding) -> Text {
  "{finding.file} {finding.status.name}: {outline(finding.messages)} {finding.detail}"
    + ", from {outline(finding.original)} {finding.original_detail}"
}

fn expect_saved(findings: [Finding]) {
  expect saved_findings().sorted_by(each => each.file) == findings.sorted_by(each => each.file)
}

const bugs_of_one_set: List<FoundBug> = [
  FoundBug { name: "overflow", sequences: [0], file: "crash-5-0.json" },
  FoundBug { name: "stack smash", sequences: [], file: "crash-5-0.2.json" },
  FoundBug { name: "assert", sequences: [], file: "crash-5-0.3.json" },
]

fn send_by_script(edit session: FakeSession, message: Message, script: Script) -> Outcome<Text> {
  reply = FakeTarget.send(edit session, message)
  if crash_in(FakeTarget.runs.size - 1, script) is some(crash) {
    :crash(crash.detail)
  } else {
    reply
  }
}

fn crash_in(run: Size, script: Script) -> Crash? {
  crash = try try script.get(run)
  if FakeTarget.runs[run].size > crash.at { crash } else { none }
}

fn has_new_bug(run: Size, script: Script) -> Bool {
  crash = crash_in(run, script) else return false
  List
    .filled_by(run, earlier => crash_in(earlier, script))
    .all(each => each.map(other => before_at(other.detail)) != before_at(crash.detail))
}

// Any run may be the target's last, so none is opened while a new bug is still unsaved. Each takes
// a second.
fn open_once_saved(script: Script) -> FakeSession {
  if Size.of(FakeTarget.runs.size - 1) is some(run) and has_new_bug(run, script) {
    expect saved_findings().any(each => {
      each.original == FakeTarget.runs[run]
        and each.original_detail == crash_in(run, script)?.detail
    })
  }

  open_in_a_second()
}

fn report_by_script(plan: Plan, protocol: Protocol, script: Script) -> Report {
  start_afresh()
  runs.keeping(() => {
    transport = Transport<FakeSession, Text> {
      open: () => open_once_saved(script),
      send: (edit session, message) => send_by_script(edit session, message, script),
    }

    Fuzzer { protocol, transport }.run(plan, grants.fake_folder(), expect_ok, before_at)
  })
}

// With so few positions, bugs and addresses, they often repeat. Two of the bugs differ only in
// case.
type Draws = List<(Few, Few, Few)?> where it.size <= 16

fn script_of(draws: Draws) -> Script {
  draws.map(draw => draw.map(((at, way, address)) => Crash {
    at,
    detail: "{["hung", "Hung", "reset"][way]} at {address}",
  }))
}

const six_pings = Plan { seed: 1, sequences: 1, length: 6 }
const real = Crash { at: 5, detail: "real" }

fn brief(finding: Finding) -> (Text, Text, Int, Text) {
  (finding.file, finding.status.name, finding.messages.size, finding.detail)
}

fn run_sizes() -> List<Int> { FakeTarget.runs.map(run => Int(run.size)) }

type FewRuns = Int where 0 <= it <= 15

fn open_in_a_second() -> FakeSession {
  _ = tasks.sleep(1s)
  FakeTarget.open()
}

fn timed_transport() -> Transport<FakeSession, Text> {
  Transport { ..fake_transport(), open: open_in_a_second }
}

// Each run takes a second, and every reply is rejected.
fn fuzz_for(time_limit: Duration?, plan: Plan) -> Report {
  FakeTarget.bugs = three_bugs()
  runs.keeping(() => {
    fuzzer = Fuzzer { protocol: set_protocol, transport: timed_transport() }
    fuzzer.run(Plan { ..plan, time_limit }, grants.fake_folder(), (_, _) => :reject("nak"))
  })
}

const eight_sets = Plan { seed: 14, sequences: 8, length: 1 }

expect Plan { seed: 1 }.time_limit is none

test "once the time is up, no run begins, and the report says how many sequences were left out" {
  report = fuzz_for(57500ms, eight_sets)
  expect FakeTarget.runs.size == 58 and report.sequences_left_out == 4
  expect FakeTarget.runs[55..].map(outline) == ["set(959)", "set(0)", "set(1)"]
  expect report.findings.map(each => "{each.status.name} {outline(each.messages)}")
    == ["shrunk set(900)", "shrunk set(400)", "shrunk set(100)"]
  expect report.bugs == [
    FoundBug { name: "overflow", sequences: [0, 1], file: "crash-14-0.json" },
    FoundBug { name: "stack smash", sequences: [], file: "crash-14-0.2.json" },
    FoundBug { name: "assert", sequences: [], file: "crash-14-0.3.json" },
  ]

  expect_saved(report.findings)
}

test "a crash isn't shrunk if the time ran out during its run" {
  findings = fuzz_for(500ms, one_set).findings
  expect FakeTarget.runs.size == 1
  expect findings.map(summary)
    == ["crash-5-0.json out_of_runs: set(999) overflow, from set(999) overflow"]
  expect_saved(findings)
}

test "a time limit that isn't reached changes nothing, and is counted afresh for each call" {
  unlimited = fuzz_for(none, eight_sets)
  all_runs = FakeTarget.runs
  expect all_runs.size == 62 and unlimited.bugs[1].sequences == [5]
  plan = Plan { ..eight_sets, time_limit: each(61500ms, Duration.from_seconds(Int.max_value())) }
  runs.keeping(() => {
    fuzzer = Fuzzer { protocol: set_protocol, transport: timed_transport() }
    for name in ["first", "second"] {
      FakeTarget.runs = []
      expect fuzzer.run(plan, grants.writable("crashes/{name}"), (_, _) => :reject("nak"))
        == unlimited
      expect FakeTarget.runs == all_runs
    }
  })
}

test "shrinking stops at whichever of its two limits comes first" {
  report = fuzz_for(13500ms, Plan { ..eight_sets, shrink_runs: 6 })
  expect FakeTarget.runs.size == 14 and report.sequences_left_out == 2
  expect report.findings.map(summary) == [
    "crash-14-0.json out_of_runs: set(1000) overflow, from set(1000) overflow",
    "crash-14-0.2.json met_while_shrinking: set(500) stack smash, from set(500) stack smash",
    "crash-14-5.json out_of_runs: set(573) stack smash, from set(573) stack smash",
  ]

  expect_saved(report.findings)
}

test "a run that's under way when the time is up goes on to its end, and counts as usual" {
  FakeTarget.bugs = [Bug { detail: "real", triggers: List.filled(6, Trigger { kind: "ping" }) }]
  start = Clock.monotonic()
  report = runs.keeping(() => {
    fuzzer = Fuzzer { protocol: ping_protocol, transport: slow_transport() }
    plan = Plan { ..six_pings, sequences: 3, time_limit: 2500ms }
    fuzzer.run(plan, grants.fake_folder(), (_, _) => :reject("nak {FakeTarget.runs[0].size}"))
  })

  // The fake disk takes a little time over the saves.
  expect (Clock.monotonic() - start).round_down(250ms) == 6s
  expect run_sizes() == [6] and report.sequences_left_out == 2
  expect report.findings.map(brief) == [("crash-1-0.json", "out_of_runs", 6, "real")]
  expect report.bad_replies.map(bad => bad.messages().size) == [1, 2, 3, 4, 5]
  expect_saved(report.findings)
}

test "a campaign that had no time for any run doesn't look like one that passed" {
  unsent = set_protocol.transitions
  expect fuzz_for(each(0s, -1s, Duration.from_seconds(Int.min_value())), eight_sets)
    == Report { findings: [], bad_replies: [], bugs: [], sequences_left_out: 8, unsent }
  expect FakeTarget.runs.is_empty()
}

test "when the time is up, the finding in hand keeps what's confirmed, and the rest is reported" {
  report = fuzz_for(7500ms, one_set)
  expect FakeTarget.runs.size == 8 and report.sequences_left_out == 0
  expect report.findings.map(summary) == [
    "crash-5-0.json out_of_runs: set(937) overflow, from set(999) overflow",
    "crash-5-0.2.json met_while_shrinking: set(500) stack smash, from set(500) stack smash",
  ]

  expect report.bugs == bugs_of_one_set[..2]
  expect report.bad_replies.map(bad => "{bad.reason}: {outline(bad.messages())}") == ["nak: set(0)"]
  expect_saved(report.findings)
}

test "a met bug is still waiting unless its first run began in time" {
  (time_limit, run_count, expected) = each(
    (17500ms, 18, "shrunk set(900), met_while_shrinking set(500)"),
    (18500ms, 19, "shrunk set(900), out_of_runs set(500)"),
  )

  findings = fuzz_for(time_limit, one_set).findings
  expect FakeTarget.runs.size == run_count
  expect findings.map(each => "{each.status.name} {outline(each.messages)}").join(", ") == expected
  expect_saved(findings)
}

// It never waits, so other tasks only run when the fuzzer makes way for them.
fn compute_and_reply(edit session: FakeSession, message: Message) -> Outcome<Text> {
  Sim.block_core(100)
  FakeTarget.send(edit session, message)
}

// Once the first run has sent its one message, another task does this at the next chance it gets.
// It then cancels the fuzzer, if it returns.
fn fuzz_beside(time_limit: Duration, meddle: concurrent fn()) -> Report {
  runs.keeping(() => {
    transport = Transport { ..fake_transport(), send: compute_and_reply }
    fuzzer = Fuzzer { protocol: ping_protocol, transport }
    tasks.cancel_when(
      () => fuzzer.run(Plan { seed: 1, length: 1, time_limit }, grants.fake_folder(), expect_ok),
      () => {
        while FakeTarget.runs.first()?.size != 1 { _ = tasks.sleep(0s) }
        meddle()
      },
    )
  })
}

test "no run begins if another task uses up the time just before it" {
  report = fuzz_beside(1s, () => {
    Sim.block_core(2000)
    _ = tasks.sleep(1h)
  })

  expect run_sizes() == [1] and report.sequences_left_out == 99
}

test "whenever the time is up, the target is sent just the runs that would have begun by then" {
  backward = Trigger { kind: "write", fields: [Field { name: "offset", low: -500, high: -1 }] }
  FakeTarget.bugs = [
    Bug { detail: "boom", triggers: [big_write] },
    Bug { detail: "underflow", triggers: [backward] },
  ]

  plan = Plan { seed: 5, sequences: 4, length: 5 }
  expect fuzz_slowly(plan).bugs.size == 2
  all_runs = FakeTarget.runs

  // Each message takes a second.
  var start = 0s
  for count, run in all_runs {
    for (time_limit, begun) in [(start - 500ms, count), (start + 500ms, count + 1)] {
      start_afresh()
      expect_saved(fuzz_slowly(Plan { ..plan, time_limit }).findings)
      expect FakeTarget.runs == all_runs[..begun]
    }

    start += run.size * 1s
  }
}

test "the time that it takes to make the folder counts too" {
  expect fuzz_for(1us, eight_sets).sequences_left_out == 8
}

fn saved_statuses() -> List<Text> {
  saved_findings().map(each => "{each.file} {each.status.name} {outline(each.messages)}").sorted()
}

// Eight steps lead from s0 to s8, and each state also allows a reset and two queries.
fn handshake() -> Protocol {
  var transitions = List<Transition>()
  for state in 0..=8 {
    (from, next) = ("s{state}", state + 1)
    if next <= 8 {
      transitions.push(Transition { from, kind: "step{next}", to: "s{next}" })
    }

    transitions.push(Transition { from, kind: "reset", to: "s0" })
    for kind in ["query1", "query2"] { transitions.push(Transition { from, kind, to: from }) }
  }

  kinds = Set.of(transitions.map(each => each.kind)).map(name => Kind { name })
  Protocol.new(List.filled_by(9, state => "s{state}"), "s0", kinds, transitions)
}

const last_step = Bug { detail: "boom", triggers: [Trigger { kind: "step8" }] }

fn unsent_in(report: Report) -> Text {
  report.unsent.map(each => "{each.from} {each.kind}").join(", ")
}

test "a pass says which transitions were never sent" {
  FakeTarget.bugs = [last_step]
  report = fuzz(Plan { seed: 1 }, handshake())
  expect report.findings.is_empty()
  expect unsent_in(report) == "s7 step8, s7 reset, s7 query1, s8 reset, s8 query1, s8 query2"
}

test "a message that crashed the target was sent, and those after it weren't" {
  FakeTarget.bugs = [last_step]
  report = fuzz(Plan { seed: 1, length: 1000 }, handshake())
  expect saved_statuses()
    == ["crash-1-13.json shrunk step1 step2 step3 step4 step5 step6 step7 step8"]
  expect_saved(report.findings)
  expect unsent_in(report) == "s8 reset, s8 query1, s8 query2"
}

test "long sequences send every transition to a sound target, and none if there's no time" {
  plan = Plan { seed: 1, length: 1000 }
  expect fuzz(plan, handshake()).unsent.is_empty()
  unsent = fuzz(Plan { ..plan, time_limit: 0s }, handshake()).unsent
  expect unsent.size == 35 and unsent == handshake().transitions
}

test "for any protocol, crashes and limits, a transition is unsent just when no run sent it" (
  sketch: Sketch,
  seed: Int,
  draws: Draws,
  shrink_runs: FewRuns,
  seconds: FewRuns?,
) {
  protocol = sketch.protocol()
  time_limit = seconds.map(count => count * 1s)
  plan = Plan { seed, sequences: 2, length: 4, shrink_runs, time_limit }
  report = report_by_script(plan, protocol, script_of(draws))
  expect report.unsent == untaken(protocol, FakeTarget.runs)
}

test "a transition that only shrinking sent isn't unsent" {
  FakeTarget.bugs = [Bug { detail: "boom", triggers: [Trigger { kind: "query2" }] }]
  var sent_by_shrinking = 0
  for seed in 0..20 {
    start_afresh()
    unsent = fuzz(Plan { seed, sequences: 1 }, handshake()).unsent
    expect unsent == untaken(handshake(), FakeTarget.runs)
    sent_by_shrinking += untaken(handshake(), FakeTarget.runs[..1]).size - unsent.size
  }

  expect sent_by_shrinking > 0
}

// The first run and its rerun crash at their 200th message. Each candidate crashes at its 70th with
// a new bug, whose detail is how many bytes have been allocated so far.
fn send_and_meter(edit session: FakeSession, message: Message) -> Outcome<Text> {
  reply = FakeTarget.send(edit session, message)
  count = FakeTarget.runs[FakeTarget.runs.size - 1].size
  if FakeTarget.runs.size > 2 and count == 70 { return :crash("{Sim.bytes_allocated()}") }
  if count == 200 { :crash("full") } else { reply }
}

// Computing takes no time by a test's clock, so this measures it by what it allocates.
fn bytes_after_last_run(plan: Plan, waiting_bugs: Size) -> Int {
  start_afresh()
  findings = runs.keeping(() => {
    transport = Transport<FakeSession, Text> {
      open: () => {
        _ = tasks.sleep(1h)
        FakeTarget.open()
      },
      send: send_and_meter,
    }

    Fuzzer { protocol: set_protocol, transport }.run(plan, grants.fake_folder(), expect_ok).findings
  })

  at_end = Sim.bytes_allocated()
  expect findings.size == 1 + waiting_bugs
  at_end - (findings[waiting_bugs].detail.to_int() else panic("the last run met a bug"))
}

test "once no run can follow, no work is done on the messages of waiting bugs or later sequences" {
  plan = Plan { seed: 1, sequences: 1, length: 200 }
  least = bytes_after_last_run(Plan { ..plan, time_limit: 3h }, waiting_bugs: 1)
  (larger_plan, waiting_bugs) = each<(Plan, Size)>(
    (Plan { ..plan, time_limit: 22h }, 20),
    (Plan { ..plan, shrink_runs: 21 }, 20),
    (Plan { ..plan, time_limit: 3h, sequences: 100 }, 1),
  )

  // That's room for a bug's entries in the report, but not for one copy of its messages.
  expect bytes_after_last_run(larger_plan, waiting_bugs) - least < 4000 * waiting_bugs
}
