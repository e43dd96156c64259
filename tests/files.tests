// Whatever others do in the folder, a finding gets a file, and never takes the place of theirs.
// Single saves are tested in src/findings.tests.

import error
import grants
import io
import system { FakeDisk }
import tasks
import ../seqfuzz { FakeSession, FakeTarget, FoundBug, Plan, Report }
import ../src/samples { outline, set, set_protocol }
import ./harness {
  bugs_of_one_set, expect_saved, fuzz, one_set, read_finding, saved_findings, summary,
}
import ./targets { overflow, send_in_a_second, three_bugs }

with seqfuzz
with Fs, Disk, FileInfo, FileControl = FakeDisk.new()

test "fuzzers that share a folder and a seed keep all of their crashes" {
  FakeTarget.bugs = [overflow]
  reports = tasks.map_index(3, _ => fuzz(Plan { seed: 3, sequences: 10 }, send: send_in_a_second))
  findings = reports.flat_map(report => report.findings)
  expect findings.size >= 3 and reports.all(report => report.findings.size * 3 == findings.size)
  expect_saved(findings)
}

test "fuzzers that share a folder and a seed each keep the crashes that they meet" {
  FakeTarget.bugs = three_bugs
  gap = Duration.from_ms(each(0..40))
  reports = tasks.map_index(3, turn => {
    _ = tasks.sleep(gap * turn)
    fuzz(one_set, set_protocol)
  })

  for report in reports {
    expect report.findings.map(each => each.original_detail)
      == ["overflow", "stack smash", "assert"]
  }

  expect_saved(reports.flat_map(report => report.findings))
}

// Someone else acts as the second run is opened, when only crash-5-0.json has been saved.
fn open_and_meddle(meddle: fn() fails error.Error | io.Error) -> FakeSession {
  if FakeTarget.runs.size == 1 { meddle() }
  FakeTarget.open()
}

fn collect() { grants.fake_folder().remove("crash-5-0.json") }

test "a finding keeps the name of its collected file if that's still free" {
  FakeTarget.bugs = three_bugs[..1].list()
  report = fuzz(one_set, set_protocol, open: () => open_and_meddle(collect))
  expect report.findings.map(summary)
    == ["crash-5-0.json shrunk: set(900) overflow, from set(999) overflow"]
  expect report.bugs == bugs_of_one_set[..1]
  expect_saved(report.findings)
}

fn collect_and_fuzz_another_target() {
  collect()
  _ = fuzz<Int>(one_set, set_protocol, open: () => 0, send: (edit _, message) => {
    if message.fields.any((_, v) => v >= 900) { :crash("assert") } else { :reply("ok") }
  })
}

test "a finding takes the next free name if another fuzzer has taken that of its collected file" {
  FakeTarget.bugs = three_bugs[..1].list()
  report = fuzz(one_set, set_protocol, open: () => open_and_meddle(collect_and_fuzz_another_target))
  expect saved_findings().map(summary) == [
    "crash-5-0.2.json shrunk: set(900) overflow, from set(999) overflow",
    "crash-5-0.json shrunk: set(900) assert, from set(999) assert",
  ]

  expect report.findings.map(each => each.file) == ["crash-5-0.2.json"]
  expect report.bugs == [FoundBug { name: "overflow", sequences: [0], file: "crash-5-0.2.json" }]
}

const others_text = "by someone else"

test "a finding whose file was replaced takes the number after those of the bugs that it met" {
  FakeTarget.bugs = three_bugs
  folder = grants.fake_folder()
  report = fuzz(one_set, set_protocol, open: () => {
    open_and_meddle(() => folder.save("crash-5-0.json", others_text))
  })

  expect folder.readable.read("crash-5-0.json") == others_text.bytes and FakeTarget.runs.size == 55
  expect report.findings.map(summary) == [
    "crash-5-0.3.json shrunk: set(900) overflow, from set(999) overflow",
    "crash-5-0.2.json shrunk: set(400) stack smash, from set(500) stack smash",
    "crash-5-0.4.json shrunk: set(100) assert, from set(250) assert",
  ]

  expect report.findings.all(each => read_finding(each.file) == each)
  expect report.bugs.map(bug => (bug.name, bug.file))
    == report.findings.map(each => (each.bug, each.file))
}

test "a folder that's deleted isn't made again, and the next crash stops the fuzzer" {
  FakeTarget.bugs = three_bugs
  expect fuzz(
    one_set,
    set_protocol,
    open: () => open_and_meddle(() => io.remove_tree("crashes")),
    folder: grants.writable("crashes"),
  ) fails io.Error { path: "crash-5-0.2.json", reason: :missing, .. }

  expect FakeTarget.runs.map(outline) == ["set(999)", "set(999)", "set(0)", "set(500)"]
  expect not io.exists("crashes")
}

// As one of a campaign's runs is opened, someone else does this to the file with this number.
data Meddling { run: RunOfOneSet, number: FileNumber, deed: Deed }
type RunOfOneSet = Int where 0 <= it < 55
type FileNumber = Int where 1 <= it <= 5
type Deed = collect | replace | annotate

fn Meddling.file(self) -> Text {
  "crash-5-0{if @number == 1 { "" } else { ".{@number}" }}.json"
}

fn open_despite(meddlings: [Meddling]) -> FakeSession {
  folder = grants.fake_folder()
  for due in meddlings.filter(each => each.run == FakeTarget.runs.size) {
    match due.deed {
      :collect => if folder.readable.exists(due.file()) { folder.remove(due.file()) }
      :replace => folder.save(due.file(), others_text)
      :annotate => folder.append(due.file(), others_text)
    }
  }

  FakeTarget.open()
}

test "whatever others do in the folder, nothing of theirs is written over, and no finding is lost" (
  meddlings: List<Meddling>,
) {
  FakeTarget.bugs = three_bugs
  Report { findings, bugs, .. } = fuzz(one_set, set_protocol, open: () => open_despite(meddlings))
  folder = grants.fake_folder()
  last_deeds = Map.of(meddlings.sorted_by(each => each.run), each => (each.file(), each.deed))
  for file, deed in last_deeds {
    if deed != :collect { expect folder.readable.read(file).ends_with(others_text) }
  }

  expect bugs.map(bug => bug.file) == findings.map(each => each.file)
  expect findings.map(summary) == [
    "{bugs[0].file} shrunk: set(900) overflow, from set(999) overflow",
    "{bugs[1].file} shrunk: set(400) stack smash, from set(500) stack smash",
    "{bugs[2].file} shrunk: set(100) assert, from set(250) assert",
  ]

  // Each finding is saved for the last time before this run, and only a later deed can undo that.
  for at, next_run in [18, 34, 55] {
    file = findings[at].file
    if meddlings.any(each => each.file() == file and each.run >= next_run) { continue }
    expect read_finding(file) == findings[at]
  }
}
