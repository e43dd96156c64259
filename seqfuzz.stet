// Tests a device or a daemon with odd but legal sequences of messages, and shrinks those that crash
// it.

pub module

import error
import grants
import io
import ./src/bench
import ./src/bug_list
import ./src/campaign
import ./src/cancels
import ./src/crash_log
import ./src/findings
import ./src/paths
import ./src/plans
import ./src/protocol
import ./src/reports
import ./src/timer
import ./src/transport
import ./src/truth
import ./src/walk

pub type Field = protocol.Field
pub type Kind = protocol.Kind
pub type Transition = protocol.Transition
pub type Protocol = protocol.Protocol
pub type DeclarationError = protocol.DeclarationError

pub type Message = paths.Message
pub type Step = paths.Step
pub type IllegalMessage = paths.IllegalMessage
pub type Illegality = paths.Illegality

pub type Transport<Session: Owned, Reply: Owned> = transport.Transport<Session, Reply>
pub type Outcome<Reply> = transport.Outcome<Reply>
pub type Verdict = transport.Verdict
pub type Run = transport.Run
pub type Crash = transport.Crash
pub type Rejection = transport.Rejection

pub type Count = plans.Count
pub type Plan = plans.Plan
pub type Report = reports.Report
pub type Finding = findings.Finding
pub type Status = findings.Status
pub type FoundBug = bug_list.FoundBug
pub type BadReply = bench.BadReply

// Returns the sequence that a fuzzer sends for this plan and index, without sending anything.
pub fn sequence(protocol: Protocol, plan: Plan, index: Size) -> List<Message> uses nothing {
  claim paths.carries(walk.walk(protocol, plan.seed, index, plan.length), result)

  paths.messages_of(walk.walk(protocol, plan.seed, index, plan.length))
}

// It keeps the transport's actions, so make and use it inside `runs.keeping`.
pub data Fuzzer<Session: Owned, Reply: Owned> {
  protocol: Protocol,
  transport: Transport<Session, Reply>,
}

// Sends the plan's sequences. Each that crashes the target is shrunk and saved in the folder, which
// is made if it's missing, unless its bug has been shrunk already. A new bug that's met while
// shrinking is saved and shrunk too. If the transport or the folder fails, or the task is canceled,
// this fails, and the crashes that were saved by then stay there. If the plan's time is up, it
// begins no more runs, and returns what it has so far.
//
// `name_bug` is given each crash's detail, and crashes that get equal names are the same bug.
pub fn Fuzzer.run(
  self,
  plan: Plan,
  folder: grants.Writable,
  check: readonly fn(Step, Reply) -> Verdict,
  name_bug: readonly fn(Text) -> Text = whole_detail,
) -> Report fails error.Error | io.Error uses files, tasks, Clock {
  // `deliver` only takes legal sequences, and this says whose rules they're legal by. And whichever
  // run crashes the target, a finding with that bug is saved before anything more is sent.
  claim before transport.deliver(protocol: followed) {
    identical(followed, @protocol) and crash_log.has_lost_no_crash()
  }

  claim never uses transport.send_one except [transport.deliver]

  // The last run's crash is saved too, even if this fails, unless it's that save that fails.
  claim findings.save_new failed _ or crash_log.has_lost_no_crash()

  // No run begins once the plan's time is up. There's just one timer, and `Bench.run` has the claim
  // that it asks that before each run.
  claim timer.Timer.start.calls.size == 1
  claim before timer.Timer.start(limit) { limit == plan.time_limit }
  claim never uses transport.deliver except [bench.Bench.run]

  // No sequence is left out until then.
  claim if succeeds and result.sequences_left_out > 0 {
    plan.time_limit is not none and timer.Timer.is_up returned true
  }

  // If the transport fails, so does this.
  claim if succeeds { transport.deliver never failed }

  // Each finding that's returned or saved is true. So one that's called shrunk is no longer than
  // its original, has crashed the target with its bug when it was rerun, and has a detail that its
  // messages gave.
  claim if succeeds {
    every finding in result.findings { truth.is_truthful(finding) }
  }

  claim before findings.save_new(finding) { truth.is_truthful(finding) }
  claim before findings.save_again(finding) { truth.is_truthful(finding) }

  // No other sequence is skipped, no finding is dropped, and each crash is listed under its bug.
  // `fuzz_sequence` has the claim that `shrink_runs` is kept to, and `give_turns` the one that
  // each finding is saved.
  claim if succeeds { reports.is_complete(plan, result) }
  claim if succeeds { reports.accounts_for_each_crash(result) }
  claim never uses transport.deliver except [campaign.fuzz_sequence]

  // A transition is unsent just when no run sent it.
  claim if succeeds { reports.lists_unsent(@protocol, result) }

  // Nothing removes or overwrites a saved crash. The application's own code may use files of its
  // own.
  claim never uses findings.save_again except [campaign.fuzz_sequence]
  claim never uses files except [
    grants.Writable.make_folders,
    findings.save_new,
    findings.save_again,
    self,
    check,
    name_bug,
  ]

  var test_bench = bench.Bench.new(@protocol, @transport, folder, plan.time_limit)
  campaign.run_plan(edit test_bench, plan, folder, check, name_bug)
}

// With no other naming, each detail is a bug of its own.
pub fn whole_detail(detail: Text) -> Text { detail }

// Sends these messages once. If they aren't a legal path, it fails without sending any. After a
// crash it waits 50 ms, and fails if the task is canceled by then.
pub fn Fuzzer.replay(self, messages: [Message], check: readonly fn(Step, Reply) -> Verdict) -> Run
    fails IllegalMessage | error.Error | io.Error uses tasks {
  claim before transport.deliver(protocol: followed) { identical(followed, @protocol) }
  claim never uses transport.send_one except [transport.deliver]

  // It makes one run, of these very messages, and returns what happened in it.
  claim transport.deliver.calls.size <= 1
  claim before transport.deliver(steps: sent) { paths.carries(sent, messages) }
  claim if succeeds { transport.deliver returned result }
  claim if paths.is_path(@protocol, messages) {
    transport.deliver called or cancels.make_way failed _
  }

  claim before transport.deliver { cancels.make_way returned _ }

  steps = paths.trace_path(@protocol, messages)
  cancels.make_way()
  run = transport.deliver(@transport, @protocol, steps, check)
  if run.crash is not none { cancels.wait_for_signal() }
  run
}
