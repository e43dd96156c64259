// A flaky target, which crashes in each run as a script says, whatever it's sent.

import system { FakeDisk }
import ../seqfuzz { Crash, FakeSession, FakeTarget, Message, Outcome, Plan, Protocol, Report }
import ../src/model { Script, before_at }
import ../src/samples { Few }
import ./harness { fuzz, saved_findings, start_afresh }
import ./targets { open_in_a_second }

with seqfuzz
with Fs, Disk, FileInfo, FileControl = FakeDisk.new()

// With so few positions, bugs and addresses, they often repeat. Two of the bugs differ only in
// case.
pub type Draws = List<(Few, Few, Few)?> where it.size <= 16

pub fn script_of(draws: Draws) -> Script {
  draws.map(draw => draw.map(((at, way, address)) => Crash {
    at,
    detail: "{["hung", "Hung", "reset"][way]} at {address}",
  }))
}

pub type FewRuns = Int where 0 <= it <= 15

// Starts afresh. Each run takes a second, and a bug's name is its detail up to any " at ".
pub fn fuzz_by_script(plan: Plan, protocol: Protocol, script: Script) -> Report {
  start_afresh()
  fuzz(
    plan,
    protocol,
    open: () => open_once_saved(script),
    send: (edit session, message) => send_by_script(edit session, message, script),
    name_bug: before_at,
  )
}

// Any run may be the target's last, so none is opened while a new bug is still unsaved.
fn open_once_saved(script: Script) -> FakeSession {
  if Size.of(FakeTarget.runs.size - 1) is some(run) and has_new_bug(run, script) {
    expect saved_findings().any(each => {
      each.original == FakeTarget.runs[run]
        and each.original_detail == crash_in(run, script)?.detail
    })
  }

  open_in_a_second()
}

fn send_by_script(edit session: FakeSession, message: Message, script: Script) -> Outcome<Text> {
  reply = FakeTarget.send(edit session, message)
  if crash_in(FakeTarget.runs.size - 1, script) is some(crash) {
    :crash(crash.detail)
  } else {
    reply
  }
}

pub fn crash_in(run: Size, script: Script) -> Crash? {
  crash = try try script.get(run)
  if FakeTarget.runs[run].size > crash.at { crash } else { none }
}

pub fn has_new_bug(run: Size, script: Script) -> Bool {
  crash = crash_in(run, script) else return false
  List
    .filled_by(run, earlier => crash_in(earlier, script))
    .all(each => each.map(other => before_at(other.detail)) != before_at(crash.detail))
}
