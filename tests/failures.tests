// A failure of the transport, the disk or the power stops the work. It's never called a crash, and
// loses none that was saved.

import error
import io
import sim
import system { FakeDisk }
import ../seqfuzz { Failure, FakeTarget, Fault, Finding, Plan }
import ../src/samples { login, plain, write }
import ./harness { fuzz, replay, saved_findings, start_afresh }
import ./targets { crash_after, send_in_a_second, two_write_bugs }

with seqfuzz
with Fs, Disk, FileInfo, FileControl = FakeDisk.new()

test "a target that can't be reached hasn't crashed" {
  FakeTarget.down_from_run = 0
  expect replay([login(1)]) fails error.Error { status: 503, .. }
}

fn any_failure() -> Failure {
  each(
    Failure.error(error.unavailable("the link is down")),
    Failure.io(io.Error { path: "adapter", reason: :missing }),
  )
}

test "a replay passes on a failure of any send, and sends nothing more" {
  messages = [login(1), plain("open"), write(5)].list()
  (at, failure) = (each(0..3), any_failure())
  FakeTarget.fault = Fault { run: 0, at, failure }
  match failure {
    :error(_) => expect replay(messages) fails error.Error { status: 503, .. }
    :io(_) => expect replay(messages) fails io.Error { path: "adapter", .. }
  }

  expect FakeTarget.runs == [messages[..at].list()]
}

test "a crash isn't lost when the target goes down while it's being shrunk" {
  crash_after(["write"])
  FakeTarget.down_from_run = each(1..5)
  expect fuzz(Plan { seed: 1, sequences: 1 }) fails error.Error { status: 503, .. }
  [finding] = saved_findings() else panic("one crash should be saved")
  expect finding.status == :unfinished and finding.messages == FakeTarget.runs[0]
}

// Returns every action that the transport has been asked for, as a run and a position in it.
fn actions_so_far() -> List<(Size, Size?)> {
  var actions = List<(Size, Size?)>()
  for run, messages in FakeTarget.runs {
    actions.push((run, none))
    for at in 0..messages.size { actions.push((run, at)) }
  }

  actions
}

// Returns how many runs it takes to get through the plan's first few sequences.
fn runs_for(plan: Plan, sequences: Size) -> Size {
  start_afresh()
  if sequences > 0 { _ = fuzz(Plan { ..plan, sequences }) }
  FakeTarget.runs.size
}

test "wherever the transport fails, the fuzzer stops with that failure and just the real crashes" {
  FakeTarget.bugs = two_write_bugs
  (plan, failure) = (Plan { seed: 5, sequences: 3, length: 5 }, any_failure())
  first_runs = List.filled_by(plan.sequences + 1, index => runs_for(plan, index))
  start_afresh()
  all_findings = fuzz(plan).findings
  all_runs = FakeTarget.runs
  expect all_findings.size == 2

  for (run, at) in actions_so_far() {
    start_afresh()
    FakeTarget.fault = Fault { run, at, failure }
    match failure {
      :error(_) => expect fuzz(plan) fails error.Error { status: 503, .. }
      :io(_) => expect fuzz(plan) fails io.Error { path: "adapter", .. }
    }

    var sent = all_runs[..run].list()
    if at is some(count) { sent.push(all_runs[run][..count].list()) }
    expect FakeTarget.runs == sent

    // A crash that had happened by then is saved, even if it was still being shrunk.
    expect saved_findings().sorted_by(finding => finding.index)
      == all_findings
        .filter(finding => first_runs[finding.index] < run)
        .map(finding => if first_runs[finding.index + 1] <= run {
          finding
        } else {
          Finding { ..finding, status: :unfinished, messages: finding.original }
        })
  }
}

test "whatever fails, a crash that was reported is on the disk, and each file holds a real one" {
  crash_after(["write"])
  var reported = List<Finding>()
  simulate(() => {
    reported = fuzz(Plan { seed: 1, sequences: 2, length: 6 }).findings catch _ { [] }
  })

  Disk.restart(Sim.below(9))
  saved = saved_findings()
  expect reported.all(finding => saved.has(finding))
  expect saved.all(finding => replay(finding.messages).crash is not none)
}

test "once shrinking has begun, no kill, disk fault or power cut loses the crash" {
  crash_after(["write"])
  simulate(() => sim.with_crashes(() => {
    // It isn't started again, since it would then find the same crash a second time.
    if FakeTarget.runs.is_empty() {
      _ = fuzz(Plan { seed: 5, sequences: 1, length: 5 }, send: send_in_a_second) catch _ {}
    }
  }))

  Disk.restart(Sim.below(9))
  if FakeTarget.runs.size > 1 {
    expect saved_findings().any(finding => finding.original == FakeTarget.runs[0])
  }
}

test "a crash that can't be saved stops the fuzzer, with a failure that names its seed and index" {
  crash_after(["write"])
  Disk.free_bytes = 0
  expect fuzz(Plan { seed: 1, length: 5 }) fails io.Error {
    path: "crash-1-1.json",
    reason: :full,
    ..,
  }

  expect FakeTarget.runs.size == 2
}
