// How the tests run a campaign or a replay, and read what came of it.

import error
import grants
import io
import json
import runs
import system { FakeDisk }
import tasks
import ../seqfuzz {
  FakeSession, FakeTarget, Finding, FoundBug, Fuzzer, Message, Outcome, Plan, Protocol, Report, Run,
  Step, Transport, Verdict, whole_detail,
}
import ../src/samples { file_server, outline }
import ./targets { open_at_once, send_at_once }

with seqfuzz
with Fs, Disk, FileInfo, FileControl = FakeDisk.new()

// With `set_protocol`, the one sequence is set(999), and the first of the eight is set(1000).
pub const one_set = Plan { seed: 5, sequences: 1, length: 1 }
pub const eight_sets = Plan { seed: 14, sequences: 8, length: 1 }
pub const six_pings = Plan { seed: 1, sequences: 1, length: 6 }

// What `one_set` finds in a target that has `three_bugs`.
pub const bugs_of_one_set: List<FoundBug> = [
  FoundBug { name: "overflow", sequences: [0], file: "crash-5-0.json" },
  FoundBug { name: "stack smash", sequences: [], file: "crash-5-0.2.json" },
  FoundBug { name: "assert", sequences: [], file: "crash-5-0.3.json" },
]

pub fn accept_ok(step: Step, reply: Text) -> Verdict {
  if reply == "ok" { :accept } else { :reject("{reply} in {step.from}") }
}

pub fn fuzz<Session: Owned>(
  plan: Plan,
  protocol: Protocol = file_server(),
  open: scope fn() -> Session fails error.Error | io.Error = open_at_once,
  send: scope fn(edit Session, Message) -> Outcome<Text> fails error.Error | io.Error =
    send_at_once,
  check: scope readonly fn(Step, Text) -> Verdict = accept_ok,
  name_bug: scope readonly fn(Text) -> Text = whole_detail,
  folder: grants.Writable = grants.fake_folder(),
) -> Report {
  runs.keeping(() => {
    transport = Transport<Session, Text> { open, send }
    Fuzzer { protocol, transport }.run(plan, folder, check, name_bug)
  })
}

pub fn replay(
  messages: [Message],
  protocol: Protocol = file_server(),
  open: scope fn() -> FakeSession fails error.Error | io.Error = open_at_once,
  send: scope fn(edit FakeSession, Message) -> Outcome<Text> fails error.Error | io.Error =
    send_at_once,
) -> Run {
  runs.keeping(() => {
    transport = Transport<FakeSession, Text> { open, send }
    Fuzzer { protocol, transport }.replay(messages, accept_ok)
  })
}

// Forgets the target's runs, and empties the folder.
pub fn start_afresh() {
  FakeTarget.runs = []
  folder = grants.fake_folder()
  for file in folder.readable.list_names(".") { folder.remove(file) }
}

// With no pause, a task that calls this keeps making way, and goes on at the first chance it gets.
pub fn wait_until(is_due: fn() -> Bool, pause: Duration = 0s) {
  while not is_due() { _ = tasks.sleep(pause) }
}

// Waits until the target has been sent the one message of this run.
pub fn wait_for_message(run: Size, pause: Duration = 0s) {
  wait_until(() => FakeTarget.runs.get(run)?.size == 1, pause)
}

pub fn run_sizes() -> List<Int> { FakeTarget.runs.map(run => Int(run.size)) }

// Describes a finding in one line, with its original if that differs.
pub fn summary(finding: Finding) -> Text {
  now = "{outline(finding.messages)} {finding.detail}"
  original = "{outline(finding.original)} {finding.original_detail}"
  history = if now == original { now } else { "{now}, from {original}" }
  "{finding.file} {finding.status.name}: {history}"
}

pub fn read_finding(file: Str) -> Finding {
  Finding { ..json.decode_strict<Finding>(grants.fake_folder().readable.read(file)), file }
}

// They're in the order of their files' names. A power cut can leave behind the temporary file of a
// save, which isn't a finding.
pub fn saved_findings() -> List<Finding> {
  files = grants.fake_folder().readable.list_names(".")
  files.filter(file => not file.ends_with(".saving~")).sorted().map(read_finding)
}

// The folder has just these.
pub fn expect_saved(findings: [Finding]) {
  expect saved_findings() == findings.sorted_by(each => each.file)
}
