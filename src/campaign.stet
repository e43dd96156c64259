// Sends a seed's sequences, and shrinks and saves each one that crashes the target.

import grants
import ./bench {
  BadReply, Bench, LimitReached, Reproduced, fails_to_confirm, crashed_with_bug, was_rerun,
}
import ./bug_list { FoundBug, are_distinct, list_bugs }
import ./coverage { was_sent }
import ./crash_log {
  CrashLog, NamedCrash, bug_of, crashed_at_end_of, has_lost_no_crash, has_saved_each_crash,
  is_named, has_logged, is_saved, is_whole, marks_as_interrupted, was_logged,
}
import ./findings { Finding, Status, save_again, save_new }
import ./paths { Message, Step, carries, messages_of, trace_path }
import ./protocol { Protocol, Transition }
import ./shrink { shrink }
import ./transport { Verdict, deliver }
import ./walk { walk }

// It can't be 0, since a plan that sends nothing would always pass.
pub type Count = Size where it >= 1

// A sequence has `length` messages, unless it comes to a state that has no way out. At most
// `shrink_runs` runs of shrinking follow it, counting reruns and those for the bugs that it meets.
// No run begins once `time_limit` has passed since the fuzzer was called.
pub data Plan {
  seed: Int,
  sequences: Count = 100,
  length: Count = 50,
  shrink_runs: Size = 2000,
  time_limit: Duration? = none,
}

// There's a finding for each sequence that crashed, unless its bug was settled by then. It's
// followed by one for each new bug that was met while shrinking it. There's a bad reply for each
// reason that the check gave.
pub data Report {
  findings: List<Finding>,
  bad_replies: List<BadReply>,
  bugs: List<FoundBug> = [],
  sequences_left_out: Size = 0,  // How many, at the plan's end, weren't sent since the time was up.
  unsent: List<Transition> = [],  // Those that no run sent, in the order declared.
}

// What came of one of the plan's sequences. It has a bug if it crashed the target.
data Fuzzed { bug: Text?, findings: List<Finding> }

// All that the finding says about the target has really happened.
pub spec fn is_truthful(finding: Finding) -> Bool {
  crashed_at_end_of(finding.original, finding.original_detail)
    and crashed_at_end_of(finding.messages, finding.detail)
    and is_named(finding.original_detail, finding.bug)
    and is_named(finding.detail, finding.bug)
    and has_true_status(finding)
}

pub spec fn is_truthful_beyond_original(finding: Finding) -> Bool {
  (is_whole(finding)
      or (crashed_at_end_of(finding.messages, finding.detail)
        and is_named(finding.detail, finding.bug)))
    and has_true_status(finding)
}

spec fn has_true_status(finding: Finding) -> Bool {
  finding.messages.size <= finding.original.size and match finding.status {
    :shrunk => crashed_when_rerun(finding.messages, finding.bug)
    :not_reproduced => is_whole(finding) and was_not_confirmed(finding.original, finding.bug)
    :out_of_runs => is_whole(finding) or crashed_when_rerun(finding.messages, finding.bug)
    :unfinished | :met_while_shrinking | :interrupted => is_whole(finding)
  }
}

spec fn crashed_when_rerun(messages: [Message], bug: Text) -> Bool {
  any Bench.reproduce returned answer {
    answer is some(found)
      and identical(found.messages[..], messages)
      and crashed_with_bug(messages, bug)
  }
}

spec fn was_not_confirmed(messages: [Message], bug: Text) -> Bool {
  any deliver(steps: sent) returned run { carries(sent, messages) and fails_to_confirm(run, bug) }
}

// Each of the plan's sequences was fuzzed once, except the last few that the report says were left
// out, and it has the findings that they gave. Only the first of those few was tried, and not sent.
pub spec fn is_complete(plan: Plan, report: Report) -> Bool {
  count = plan.sequences - report.sequences_left_out
  fuzz_sequence.calls.size == count + min(report.sequences_left_out, 1)
    and (report.sequences_left_out == 0 or fuzz_sequence failed LimitReached(_))
    and (every index in 0..count {
      any fuzz_sequence(plan: followed, index: fuzzed) returned _ {
        followed == plan and fuzzed == index
      }
    })
    and every fuzz_sequence returned answer {
      every found in answer.findings {
        any finding in report.findings { identical(finding, found) }
      }
    }
}

// Each of the plan's sequences that crashed is listed under its bug and no other, and the rest are
// under none. It has a finding with that bug, unless another finding has settled the bug.
pub spec fn accounts_for_each_crash(report: Report) -> Bool {
  are_distinct(report.bugs) and every fuzz_sequence(index: index) returned answer {
    (every bug in report.bugs { bug.sequences.has(index) == (answer.bug == bug.name) })
      and if answer.bug is some(name) {
        (any bug in report.bugs { bug.name == name })
          and (has_finding(report.findings, index, name) or is_settled(report.findings, name))
      }
  }
}

pub spec fn lists_unsent(protocol: Protocol, report: Report) -> Bool {
  every each: Transition {
    report.unsent.has(each) == (protocol.transitions.has(each) and not was_sent(each))
  }
}

spec fn has_finding(findings: [Finding], index: Size, bug: Text) -> Bool {
  any finding in findings { finding.index == index and finding.bug == bug }
}

spec fn is_settled(findings: [Finding], bug: Text) -> Bool {
  any finding in findings {
    finding.bug == bug and finding.status is (:shrunk | :out_of_runs)
  }
}

// The finding's shrinking has ended, and it has been saved again.
spec fn is_finished(finding: Finding) -> Bool {
  finding.status is (:shrunk | :out_of_runs | :not_reproduced)
    and any save_again returned saved { identical(saved, finding) }
}

// It's saved as it stands: finished, or else as it was met.
spec fn is_in_its_file(finding: Finding) -> Bool {
  if finding.status is :met_while_shrinking {
    any save_new(saved) returned _ { identical(saved, finding) }
  } else {
    finding.status is not (:unfinished | :interrupted) and save_again returned finding
  }
}

// It's the sequence's own crash, or a real one that has been saved since. What it says of its
// shrinking is true.
spec fn is_own_or_met(finding: Finding, own: Finding) -> Bool {
  is_truthful_beyond_original(finding)
    and (is_same_crash(own, finding)
      or any save_new(saved) returned _ { is_same_crash(saved, finding) and was_logged(saved) })
}

// The sequence's own finding is first, and is finished. Each is true, and saved as it stands.
spec fn have_had_turns(findings: [Finding], own: Finding) -> Bool {
  (findings.is_empty() or (is_same_crash(own, findings[0]) and is_finished(findings[0])))
    and (every finding in findings { is_own_or_met(finding, own) })
    and every finding in findings { is_in_its_file(finding) }
}

spec fn were_met(findings: Deque<Finding>) -> Bool {
  every finding in findings {
    finding.status == :met_while_shrinking and was_logged(finding)
  }
}

// No crash has been missed, and the log has only come to know a bug that's been saved, and to call
// one settled that one of these findings settles.
spec fn has_kept_track(earlier: CrashLog, now: CrashLog, findings: [Finding]) -> Bool {
  has_saved_each_crash(earlier.bugs)
    and (every bug in now.bugs { earlier.bugs.has(bug) or is_saved(bug) })
    and every bug in now.settled { earlier.settled.has(bug) or is_settled(findings, bug) }
}

// They only differ in how far shrinking has got, and in their file.
spec fn is_same_crash(a: Finding, b: Finding) -> Bool {
  identical(a, Finding {
    ..b,
    status: a.status,
    messages: a.messages,
    detail: a.detail,
    file: a.file,
  })
}

// The finding is about to take the place of one with the same crash, in that one's file.
spec fn may_replace(finding: Finding, replaced: Finding) -> Bool {
  is_same_crash(replaced, finding) and finding.file == replaced.file
}

// The only run so far has crashed the target with one of these bugs.
spec fn has_only_seen_repeat(settled: Set<Text>) -> Bool {
  deliver.calls.size == 1 and any bug_of returned bug { settled.has(bug) }
}

// Some run has crashed the target.
spec fn has_seen_crash() -> Bool {
  any deliver returned run { run.crash is not none }
}

pub fn run_plan<Session: Owned, Reply: Owned>(
  edit bench: Bench<Session, Reply>,
  plan: Plan,
  folder: grants.Writable,
  check: fn(Step, Reply) -> Verdict,
  name_bug: fn(Text) -> Text,
) -> Report {
  proved require bench.crashes.bugs.is_empty() and bench.crashes.settled.is_empty()
  proved require every each: Transition { not bench.coverage.has(each) }
  claim if succeeds { deliver never failed }
  claim before save_new(finding) { is_truthful(finding) }
  claim before save_again(finding) { is_truthful(finding) }
  claim if succeeds {
    every finding in result.findings { is_truthful(finding) }
  }

  claim if succeeds { is_complete(plan, result) }
  claim if succeeds and result.sequences_left_out > 0 { (old bench).is_out_of_time() }
  claim if succeeds { accounts_for_each_crash(result) }
  claim if succeeds { lists_unsent(old bench.protocol, result) }
  claim before deliver(protocol: followed) {
    identical(followed, old bench.protocol) and has_lost_no_crash()
  }

  claim save_new failed _ or has_lost_no_crash()

  folder.make_folders(".")
  var findings = List<Finding>(), crashes = Map<Size, Text>(), sequences_left_out: Size = 0
  for index in 0..plan.sequences {
    invariant has_lost_no_crash()
    invariant bench.coverage.has_kept_up(old bench.coverage)
    invariant every bug in bench.crashes.bugs { is_saved(bug) }
    invariant every bug in bench.crashes.settled { is_settled(findings, bug) }
    invariant every earlier, _ in crashes { earlier < index }
    invariant every fuzz_sequence(index: earlier) returned answer {
      earlier < index
        and crashes.get(earlier) == answer.bug
        and if answer.bug is some(name) {
          has_finding(findings, earlier, name) or is_settled(findings, name)
        }
    }

    fuzzed = fuzz_sequence(edit bench, plan, index, check, name_bug) catch LimitReached(_) {
      sequences_left_out = plan.sequences - index
      break
    }

    if fuzzed.bug is some(bug) { crashes[index] = bug }
    findings.append(fuzzed.findings)
  }

  bugs = list_bugs(findings, crashes)
  unsent = bench.coverage.unsent(bench.protocol)
  Report { findings, bad_replies: bench.bad_replies.values(), bugs, sequences_left_out, unsent }
}

// Sends one of the plan's sequences. If that crashes the target with a bug that isn't settled, it's
// shrunk and saved, and its finding is returned, followed by those of the bugs that were met on the
// way, which are shrunk too. It fails with `LimitReached` if the time is up before it's sent.
fn fuzz_sequence<Session: Owned, Reply: Owned>(
  edit bench: Bench<Session, Reply>,
  plan: Plan,
  index: Size,
  check: fn(Step, Reply) -> Verdict,
  name_bug: fn(Text) -> Text,
) -> Fuzzed {
  claim if succeeds { deliver never failed }
  claim before save_new(finding) { is_truthful(finding) }
  claim before save_again(finding) { is_truthful(finding) }
  claim if succeeds {
    every finding in result.findings { is_truthful(finding) }
  }

  // It sends the sequence that the seed gives, and any crash gets a finding unless it's a repeat.
  spec planned = walk(old bench.protocol, plan.seed, index, plan.length)
  claim before deliver(steps: sent) { deliver called or identical(sent, planned) }
  claim if succeeds {
    deliver called and (result.bug is not none) == has_seen_crash()
  }

  claim if succeeds {
    if result.bug is some(bug) {
      crashed_with_bug(planned.map(step => step.message), bug)
        and (not result.findings.is_empty() or (old bench.crashes.settled).has(bug))
    } else {
      result.findings.is_empty()
    }
  }

  claim if succeeds and result.findings.first() is some(finding) {
    finding.seed == plan.seed
      and finding.index == index
      and finding.bug == result.bug
      and finding.original.size <= planned.size
      and carries(planned[..finding.original.size], finding.original)
  }

  // It's only left out if the time is up, and then nothing is sent.
  claim if fails LimitReached(_) { deliver never called and (old bench).is_out_of_time() }

  // All the runs after that first one are for shrinking.
  claim deliver.calls.size <= 1 + plan.shrink_runs
  claim bench.coverage.has_kept_up(old bench.coverage)

  // Nothing more is sent until that crash has been saved, and the finished finding is saved too.
  claim before deliver { not has_seen_crash() or save_new returned _ }
  claim not has_seen_crash() or has_only_seen_repeat(old bench.crashes.settled) or save_new called
  claim if succeeds and result.findings.first() is some(finding) { is_finished(finding) }

  // The same goes for each crash that's met while shrinking, if its bug is new.
  claim before deliver(protocol: followed) { (old bench).may_send(followed) }
  claim save_new failed _ or has_saved_each_crash(old bench.crashes.bugs)
  claim if succeeds {
    has_kept_track(old bench.crashes, bench.crashes, result.findings)
  }

  // `give_turns` has the claim that each of these is in its file.
  claim if succeeds and not result.findings.is_empty() {
    any give_turns returned findings { identical(findings, result.findings) }
  }

  // It only replaces a file that it made for the same finding, and keeps the bug and the original.
  claim before save_again(finding, replaced) {
    may_replace(finding, replaced) and any save_new(saved) returned _ { identical(saved, replaced) }
  }

  bench.make_way_for_run(:planned)
  steps = walk(bench.protocol, plan.seed, index, plan.length)
  bench.crashes.begin(plan.seed, index)
  bench.allow_runs(plan.shrink_runs)
  crash = bench.run(steps, :planned, check, name_bug) else return Fuzzed { bug: none, findings: [] }

  if bench.crashes.is_repeat(crash.bug) { return Fuzzed { bug: crash.bug, findings: [] } }

  spec own = bench.crashes.waiting[0]
  prove crashed_with_bug(planned.map(step => step.message), crash.bug)
  prove was_logged(own)
  prove deliver.calls.size == 1 and bench.runs_left == plan.shrink_runs
  prove carries(planned[..own.original.size], own.original)
  Fuzzed { bug: crash.bug, findings: give_turns(edit bench, check, name_bug) }
}

// Offers a turn to the sequence's own finding, which is the only one in the log so far, and then to
// those of the bugs that are met on the way, in order. It returns them all.
fn give_turns<Session: Owned, Reply: Owned>(
  edit bench: Bench<Session, Reply>,
  check: fn(Step, Reply) -> Verdict,
  name_bug: fn(Text) -> Text,
) -> List<Finding> {
  proved require bench.crashes.waiting.size == 1
  proved require bench.crashes.waiting[0].status == :unfinished
  spec earlier = old bench.crashes
  spec own = earlier.waiting[0]
  claim before deliver(protocol: followed) { (old bench).may_send(followed) }
  claim before save_new(finding) { is_truthful(finding) }
  claim bench.is_up_to_date(old bench)
  claim before save_again(finding) { is_own_or_met(finding, own) }
  claim before save_again(finding, replaced) {
    may_replace(finding, replaced) and (identical(replaced, own) or was_logged(replaced))
  }

  claim save_new failed _ or has_saved_each_crash(earlier.bugs)
  claim if succeeds {
    deliver never failed and has_kept_track(earlier, bench.crashes, result)
  }

  claim if succeeds {
    not result.is_empty() and is_same_crash(own, result[0]) and is_finished(result[0])
  }

  claim if succeeds {
    every finding in result { is_own_or_met(finding, own) }
  }

  claim if succeeds {
    every finding in result { is_in_its_file(finding) }
  }

  var findings = List<Finding>()
  while bench.crashes.take_next() is some(logged) {
    invariant deliver never failed and bench.is_up_to_date(old bench)
    invariant has_kept_track(earlier, bench.crashes, findings)
    invariant have_had_turns(findings, own)
    invariant if findings.is_empty() {
      identical(bench.crashes.waiting, earlier.waiting)
    } else {
      were_met(bench.crashes.waiting)
    }

    finding = take_turn(edit bench, logged, check, name_bug)
    if finding.status.settles_bug() { bench.crashes.settle(finding.bug) }
    findings.push(finding)
  }

  findings
}

// Shrinks a finding from the log, and saves and returns what that comes to. A sequence's own always
// gets its turn. A met bug is left as it is if it may be a fluke, or if no run can begin for it.
fn take_turn<Session: Owned, Reply: Owned>(
  edit bench: Bench<Session, Reply>,
  take logged: Finding,
  check: fn(Step, Reply) -> Verdict,
  name_bug: fn(Text) -> Text,
) -> Finding {
  proved require is_whole(logged)
  claim if succeeds {
    deliver never failed and has_logged(old bench.crashes, bench.crashes)
  }

  claim if succeeds {
    is_same_crash(old logged, result) and is_truthful_beyond_original(result)
  }

  claim if succeeds {
    if result.status is :met_while_shrinking {
      identical(result, old logged)
    } else {
      is_finished(result) and is_in_its_file(result)
    }
  }

  claim bench.is_up_to_date(old bench)
  claim before deliver(protocol: followed) { (old bench).may_send(followed) }
  claim save_new failed _ or has_saved_each_crash(old bench.crashes.bugs)
  claim before save_new(finding: met) { is_truthful(met) }
  claim before save_again(finding, replaced) {
    may_replace(finding, replaced)
      and is_truthful_beyond_original(finding)
      and (identical(replaced, logged) or was_logged(replaced))
  }

  is_met = logged.status == :met_while_shrinking
  if is_met {
    if bench.crashes.possible_flukes.has(logged.bug) { return logged }

    // Thousands may be waiting when a limit is reached, so this comes before any work on one.
    bench.make_way_for_run(:rerun) catch LimitReached(_) { return logged }
  }

  runs_allowed = bench.runs_left
  var finding = copy logged
  status = shrink(edit bench, edit finding, check, name_bug) catch LimitReached(_) {
    // The time can also run out while its first run is being prepared.
    if is_met and bench.runs_left == runs_allowed { return logged }
    Status.out_of_runs
  }

  finding.status = status
  bench.crashes.update(finding, logged)
}
