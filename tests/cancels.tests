// A cancel or a deadline stops the work, is never taken for an answer, and loses no crash.
// src/cancels.stet says where one can arrive.

import error
import io
import sim
import system { FakeDisk }
import tasks
import ../seqfuzz { FakeSession, FakeTarget, Fault, IllegalMessage, Message, Outcome, Plan }
import ../src/samples { login, ping_protocol, plain, set, set_protocol, write }
import ./harness {
  fuzz, one_set, replay, run_sizes, saved_findings, six_pings, start_afresh, summary,
  wait_for_message, wait_until,
}
import ./targets {
  crash_after, open_after, open_in_a_second, overflow, send_busily, send_in_a_second, three_bugs,
}

with seqfuzz
with Fs, Disk, FileInfo, FileControl = FakeDisk.new()

// Expects the work to be stopped by a cancel, which another task sends once `wait` returns.
fn expect_cancel<Answer: Owned>(
  work: concurrent fn() -> Answer fails IllegalMessage | error.Error | io.Error,
  wait: concurrent fn(),
) {
  expect tasks.cancel_when(work, wait) fails io.Error { reason: :canceled, .. }
}

test "a cancel is never saved as a crash" {
  FakeTarget.bugs = [overflow]
  limit = Duration.from_seconds(each(5, 60, 300, 1500))
  expect tasks.within(limit, () => fuzz(Plan { seed: 3 }, send: send_in_a_second)) fails io.Error {
    reason: :canceled,
    ..,
  }

  expect saved_findings().all(finding => finding.detail == "overflow")
}

test "a cancel is never reported as a crash by a replay" {
  messages = [login(1), plain("ping")]
  expect tasks.within(1500ms, () => replay(messages, send: send_in_a_second)) fails io.Error {
    reason: :canceled,
    ..,
  }
}

// This target's silence isn't a crash, so the transport leaves it for the check to judge.
fn send_and_listen(edit session: FakeSession, message: Message) -> Outcome<Text> {
  if tasks.sleep(1s) is :woke { FakeTarget.send(edit session, message) } else { :reply("silence") }
}

test "a cancel never ends in a report that finds no crash" {
  FakeTarget.bugs = [overflow]
  plan = Plan { seed: 3, sequences: 5 }
  expect tasks.limit_waits(1500ms, () => fuzz(plan, send: send_and_listen)) fails io.Error {
    reason: :canceled,
    ..,
  }
}

// Takes a second, and returns whether it got all of that time.
fn take_a_second() -> Bool {
  if tasks.is_canceled() { panic("the transport was used after a cancel") }
  tasks.sleep(1s) is :woke
}

// Neither of these fails when it's interrupted, and the second then returns the guess.
fn open_regardless() -> FakeSession {
  _ = take_a_second()
  FakeTarget.open()
}

fn send_or_guess(
  edit session: FakeSession,
  message: Message,
  guess: Outcome<Text>,
) -> Outcome<Text> {
  if take_a_second() { FakeTarget.send(edit session, message) } else { guess }
}

// Moves a deadline through the work, from its very start until it's too late to matter.
fn expect_the_truth_or_a_cancel<Answer: Equal + Owned>(
  work: fn() -> Answer fails IllegalMessage | error.Error | io.Error,
) {
  truth = work()
  var limit = 0s
  loop {
    start_afresh()
    answer = tasks.limit_waits(limit, work) catch io.Error { reason: :canceled, .. } {
      expect saved_findings().all(each => each.detail == "boom" and each.status != :not_reproduced)
      limit += 330ms
      continue
    }

    expect answer == truth
    return
  }
}

test "whenever a cancel comes, and whatever the transport makes of it, no answer is changed" {
  crash_after(["write"])
  guess = each(Outcome<Text>.crash("silence"), :reply("silence"), :reply("ok"))
  is_replay = each(false, true)
  if is_replay {
    expect_the_truth_or_a_cancel(
      () => replay(
        [login(1), plain("open"), write(1)],
        open: open_regardless,
        send: (edit session, message) => send_or_guess(edit session, message, guess),
      )
    )
  } else {
    expect_the_truth_or_a_cancel(
      () => fuzz(
        Plan { seed: 5, sequences: 2, length: 5 },
        open: open_regardless,
        send: (edit session, message) => send_or_guess(edit session, message, guess),
      )
    )
  }
}

test "a cancel gives no report, even if the time is up too" {
  plan = Plan { seed: 1, length: 1, time_limit: 50ms }
  expect_cancel(() => fuzz(plan, ping_protocol, send: send_busily), () => wait_for_message(run: 0))
  expect run_sizes() == [1]
}

test "a crash isn't lost to a cancel that comes while it's being saved" {
  crash_after(["login"])

  // The target crashes after a second, and a save takes some tens of milliseconds.
  limit = 1s + Duration.from_ms(each(0..100))
  expect tasks.within(limit, () => fuzz(Plan { seed: 1 }, send: send_in_a_second)) fails io.Error {
    reason: :canceled,
    ..,
  }

  has_crashed = not FakeTarget.runs[0].is_empty()
  expect saved_findings().map(finding => finding.detail).join(" ")
    == if has_crashed { "boom" } else { "" }
}

// It computes without any wait, so another task's cancel can only arrive after its crash.
fn compute_and_crash(edit session: FakeSession, message: Message) -> Outcome<Text> {
  _ = FakeTarget.send(edit session, message)
  Sim.block_core(150)
  :crash(if FakeTarget.runs.size == 1 { "boom" } else { "boom {FakeTarget.runs.size}" })
}

test "a crash isn't lost to a cancel that can only arrive after it" {
  start = Clock.monotonic()
  expect_cancel(
    () => fuzz(six_pings, ping_protocol, send: compute_and_crash),
    () => wait_until(() => Clock.monotonic() - start >= 50ms),
  )

  expect saved_findings().map(summary) == ["crash-1-0.json interrupted: ping boom"]
}

test "a crash that's met while shrinking isn't lost to such a cancel either" {
  expect_cancel(
    () => fuzz(six_pings, ping_protocol, send: compute_and_crash),
    () => wait_for_message(run: 1),
  )

  expect saved_findings().map(summary)
    == ["crash-1-0.2.json interrupted: ping boom 2", "crash-1-0.json unfinished: ping boom"]
}

// Cancels the fuzzer this long after the target has been sent the one message of this run. Each
// `open` takes a second, and a save some milliseconds.
fn expect_cancel_after(run: Size, delay: Duration, plan: Plan = one_set) {
  FakeTarget.bugs = three_bugs[..2].list()
  expect_cancel(
    () => fuzz(plan, set_protocol, open: open_in_a_second),
    () => {
      wait_for_message(run, pause: 1ms)
      _ = tasks.sleep(delay)
    },
  )
}

test "a crash is interrupted if a cancel comes while it's being saved, even with no run to follow" {
  expect_cancel_after(run: 0, delay: 0s, Plan { ..one_set, shrink_runs: each(2000, 0) })
  expect saved_findings().map(summary) == ["crash-5-0.json interrupted: set(999) overflow"]
}

test "a crash stays unfinished if a cancel comes during the next open" {
  expect_cancel_after(run: 0, delay: 500ms)
  expect saved_findings().map(summary) == ["crash-5-0.json unfinished: set(999) overflow"]
}

test "a cancel that comes while a met crash is being saved interrupts only that one" {
  expect_cancel_after(run: 3, delay: 0s)
  expect saved_findings().map(summary) == [
    "crash-5-0.2.json interrupted: set(500) stack smash",
    "crash-5-0.json unfinished: set(999) overflow",
  ]
}

test "a deadline interrupts a crash as a cancel does" {
  FakeTarget.bugs = three_bugs
  just_before = Clock.monotonic() + 999ms
  expect tasks.limit_waits(
    1s,
    () => fuzz(one_set, set_protocol, open: () => open_after(just_before - Clock.monotonic())),
  ) fails io.Error { reason: :canceled, .. }

  expect saved_findings().map(summary) == ["crash-5-0.json interrupted: set(999) overflow"]
}

fn send_until_killed(edit session: FakeSession, message: Message, last_run: Size) -> Outcome<Text> {
  outcome = FakeTarget.send(edit session, message)
  if FakeTarget.runs.size > last_run { :crash("killed") } else { outcome }
}

test "in whichever run a signal kills the target just before its cancel, only that crash is marked" {
  FakeTarget.bugs = three_bugs
  last_run = Size(each(0..55))

  // These are the findings that owe nothing to that run.
  FakeTarget.fault = Fault { run: last_run, at: none, failure: :error(error.unavailable("down")) }
  expect fuzz(one_set, set_protocol) fails error.Error { status: 503, .. }
  real_findings = saved_findings()

  start_afresh()
  expect_cancel(
    () => fuzz(
      one_set,
      set_protocol,
      send: (edit session, message) => send_until_killed(edit session, message, last_run),
    ),
    () => wait_until(() => FakeTarget.runs.size > last_run, pause: 1ms),
  )

  expect saved_findings().filter(each => each.bug != "killed") == real_findings
  [marked] = saved_findings().filter(each => each.bug == "killed") else panic("it's saved once")
  expect marked.status == :interrupted and marked.messages == FakeTarget.runs[last_run]
}

test "a replay doesn't report a crash that a cancel follows within 50 ms" {
  FakeTarget.bugs = three_bugs
  delay = each(1ms, 20ms, 49ms)
  expect_cancel(() => replay([set(999)], set_protocol), () => { _ = tasks.sleep(delay) })
  expect run_sizes() == [1]
}

test "a replay waits 50 ms after a crash, and otherwise not at all" {
  FakeTarget.bugs = three_bugs
  (v, detail, wait) = each<(Int, Text?, Duration)>((999, "overflow", 50ms), (0, none, 0s))
  start = Clock.monotonic()
  expect replay([set(v)], set_protocol).crash?.detail == detail
  expect (Clock.monotonic() - start).round_down(1ms) == wait
}

test "a loop of replays stops at a cancel, though they send nothing and never wait" {
  expect_cancel(
    () => {
      for _ in 0..1000 { _ = replay([]) }
    },
    () => wait_until(() => not FakeTarget.runs.is_empty()),
  )

  expect 0 < FakeTarget.runs.size < 1000
}
