// Runs sequences against the target, and keeps what has to be remembered from one run to the next.

import grants
import ./cancels { make_way }
import ./coverage { Coverage }
import ./crash_log {
  CrashLog, NamedCrash, Purpose, bug_of, crashed_at_end_of, has_logged, has_saved_each_crash,
  is_named, is_real, marks_as_interrupted,
}
import ./findings { save_again, save_new }
import ./paths { Message, Step, carries, is_legal, messages_of }
import ./protocol { Protocol }
import ./timer { Timer }
import ./transport { Rejection, Run, Transport, Verdict, deliver }

// A reason that the check gave, for the reply to the message at `at` in a run. A run's bad replies
// share its messages, since every reply may have a reason of its own.
pub data BadReply { reason: Text, run: Frozen<List<Message>>, at: Size } where at < run.size

// The shortest sequence whose last reply the check rejected for this reason.
pub fn BadReply.messages(self) -> [Message] { @run.value[..@at + 1] }

// The application's `check` and `name_bug` belong here too, but they may be closures, and those
// can't be stored. A `later fn` can, but it can't be `readonly`. So each function that leads to a
// run is handed both.
pub type Bench<Session: Owned, Reply: Owned> {
  pub readonly protocol: read Protocol,
  transport: read Transport<Session, Reply>,
  pub readonly timer: Timer,
  pub crashes: CrashLog,
  pub readonly runs_left: Size = 0,  // For shrinking, until the plan's next sequence.
  pub readonly bad_replies: Map<Text, BadReply> = Map(),
  pub readonly coverage: Coverage = Coverage.new(),
}

// A run may not begin, since the plan's time is up, or it's for shrinking and that has no runs
// left.
pub data LimitReached {}

// A sequence that has crashed the target with its bug when it was rerun. Only `Bench.reproduce`
// makes one.
pub type Reproduced {
  pub readonly messages: List<Message>,
  pub readonly bug: Text,
  pub readonly detail: Text,
}

// A run of these very messages crashed the target with this bug, at any of them.
pub spec fn crashed_with_bug(messages: [Message], bug: Text) -> Bool {
  any deliver(steps: sent) returned run {
    carries(sent, messages) and run.crash is some(crash) and is_named(crash.detail, bug)
  }
}

// `reproduce` has returned this, after a run of its messages that crashed.
pub spec fn was_rerun(found: Reproduced) -> Bool {
  crashed_with_bug(found.messages, found.bug)
    and any Bench.reproduce returned answer { answer is some(same) and identical(same, found) }
}

// The target survived this rerun, or crashed with another bug.
pub spec fn fails_to_confirm(rerun: Run, bug: Text) -> Bool {
  if rerun.crash is some(crash) {
    any bug_of(detail) returned name { detail == crash.detail and name != bug }
  } else {
    true
  }
}

// A run may begin: it follows this bench's protocol, and no crash is waiting to be saved.
pub spec fn Bench.may_send(self, followed: Protocol) -> Bool {
  identical(followed, @protocol) and has_saved_each_crash(@crashes.bugs)
}

// This bench has a time limit, and that has been found to have passed.
pub spec fn Bench.is_out_of_time(self) -> Bool {
  @timer.limit is not none and Timer.is_up returned true
}

// It's the earlier bench, brought up to date with the runs of shrinking since then. It has the same
// protocol and timer, its coverage has what they sent, and they came out of its `runs_left`.
pub spec fn Bench.is_up_to_date(self, earlier: Bench<Session, Reply>) -> Bool {
  identical(@protocol, earlier.protocol)
    and identical(@timer, earlier.timer)
    and @coverage.has_kept_up(earlier.coverage)
    and deliver.calls.size <= earlier.runs_left
    and deliver.calls.size + @runs_left == earlier.runs_left
}

pub fn Bench.new(
  protocol: Protocol,
  transport: Transport<Session, Reply>,
  folder: grants.Writable,
  time_limit: Duration? = none,
) -> Bench<Session, Reply> {
  Bench { protocol, transport, timer: Timer.start(time_limit), crashes: CrashLog.new(folder) }
}

pub fn Bench.allow_runs(edit self, count: Size) { @runs_left = count }

// Lets other tasks run, and fails at a cancel, or with `LimitReached` if no run may begin now.
// `run` does this itself, but call it before any long work to prepare one too.
pub fn Bench.make_way_for_run(self, purpose: Purpose) {
  if purpose != :planned and @runs_left == 0 { fail LimitReached {} }
  make_way()
  if @timer.is_up() { fail LimitReached {} }
}

// Every run of a campaign is made here, so each keeps to the plan's limits, and a crash is recorded
// before anything more is sent.
pub fn Bench.run(
  edit self,
  steps: [Step],
  purpose: Purpose,
  check: fn(Step, Reply) -> Verdict,
  name_bug: fn(Text) -> Text,
) -> NamedCrash? {
  proved require is_legal(@protocol, steps)
  claim if succeeds and result is some(crash) { crash.at < steps.size }
  claim if succeeds and purpose != :planned { has_logged(old @crashes, @crashes) }
  claim save_new failed _ or has_saved_each_crash(old @crashes.bugs)
  claim if purpose != :planned { @is_up_to_date(old self) }
  claim @coverage.has_kept_up(old @coverage)
  claim if succeeds or fails LimitReached(_) { deliver never failed }
  claim if succeeds { save_again never called }
  claim if fails LimitReached(_) { deliver never called and identical(@crashes, old @crashes) }
  claim before deliver(protocol: followed) { (old self).may_send(followed) }
  claim before save_again(marked, logged) { marks_as_interrupted(marked, logged) }

  // For each run, it makes way for a cancel and asks the timer afresh.
  claim deliver.calls.size <= 1
  claim before deliver { make_way returned _ and last Timer.is_up returned false }

  @make_way_for_run(purpose)
  if purpose != :planned { @runs_left -= 1 }
  run = deliver(@transport, @protocol, steps, check)
  @coverage.add(if run.crash is some(crash) { steps[..crash.at + 1] } else { steps })
  @keep_bad_replies(steps, run.rejections)
  crash = try run.crash
  bug = bug_of(crash.detail, name_bug)
  @crashes.record(steps[..crash.at + 1], crash.detail, bug, purpose)
  NamedCrash { at: crash.at, detail: crash.detail, bug }
}

// Keeps each reason that's new, or that this run got sooner than any other.
fn Bench.keep_bad_replies(edit self, steps: [Step], rejections: [Rejection]) {
  var sooner = Map<Text, Size>()
  for rejection in rejections {
    (at, reason) = (rejection.at, rejection.reason)
    if @bad_replies.get(reason) is some(known) and known.at <= at { continue }
    if not sooner.has(reason) { sooner[reason] = at }
  }

  last = sooner.values().max() else return
  run = Frozen.of(messages_of(steps[..last + 1]))
  for reason, at in sooner { @bad_replies[reason] = BadReply { reason, run, at } }
}

// Reruns the part of a sequence that had been sent when it crashed the target. A rerun that
// crashes with another bug confirms nothing, and is made once more.
pub fn Bench.reproduce(
  edit self,
  steps: [Step],
  crash: NamedCrash,
  check: fn(Step, Reply) -> Verdict,
  name_bug: fn(Text) -> Text,
  is_last_try: Bool = false,
) -> Reproduced? {
  proved require is_legal(@protocol, steps) and crash.at < steps.size
  claim if succeeds and result is some(found) { carries(steps[..crash.at + 1], found.messages) }

  // The very messages that are returned have just crashed the target, with the same bug.
  claim if succeeds and result is some(found) {
    found.bug == crash.bug
      and crashed_with_bug(found.messages, found.bug)
      and (found.detail == crash.detail
        or (crashed_at_end_of(found.messages, found.detail) and is_named(found.detail, found.bug)))
  }

  // It only gives up after a rerun that didn't confirm the crash.
  claim if succeeds and result is none {
    any deliver(steps: resent) returned run {
      identical(resent, steps[..crash.at + 1]) and fails_to_confirm(run, crash.bug)
    }
  }

  claim if succeeds or fails LimitReached(_) {
    deliver never failed and has_logged(old @crashes, @crashes)
  }

  claim @is_up_to_date(old self)
  claim before save_new(finding) { finding.status == :met_while_shrinking and is_real(finding) }
  claim before save_again(marked, logged) { marks_as_interrupted(marked, logged) }
  claim before deliver(protocol: followed) { (old self).may_send(followed) }
  claim save_new failed _ or has_saved_each_crash(old @crashes.bugs)

  sent = steps[..crash.at + 1]
  again = try @run(sent, :rerun, check, name_bug)
  prove @is_up_to_date(old self) and has_logged(old @crashes, @crashes)
  prove has_saved_each_crash(old @crashes.bugs)
  if again.bug != crash.bug {
    if is_last_try { return none }

    // A loop would do as well, but callers' proofs would look inside it and lose their way.
    // allow(may-not-terminate): the second try is the last.
    return @reproduce(steps, crash, check, name_bug, is_last_try: true)
  }

  // A slow death may be noticed sooner, but then its detail isn't that of these messages.
  detail = if again.at == crash.at { again.detail } else { crash.detail }
  Reproduced { messages: messages_of(sent), bug: crash.bug, detail }
}
