// Sends a plan's sequences, and reports what came of them.

import grants
import ./bench { Bench, LimitReached, crashed_with_bug }
import ./bug_list { list_bugs }
import ./crash_log { bug_of, has_lost_no_crash, has_saved_each_crash, is_saved, was_logged }
import ./findings { Finding, save_again, save_new }
import ./paths { Step, carries }
import ./plans { Plan }
import ./protocol { Transition }
import ./reports { Report, accounts_for_each_crash, has_finding, is_complete, lists_unsent }
import ./transport { Verdict, deliver }
import ./truth { is_truthful }
import ./turns { give_turns, has_kept_track, is_finished, is_settled, may_replace }
import ./walk { walk }

// What came of one of the plan's sequences. It has a bug if it crashed the target.
data Fuzzed { bug: Text?, findings: List<Finding> }

// The only run so far has crashed the target with one of these bugs.
spec fn has_only_seen_repeat(settled: Set<Text>) -> Bool {
  deliver.calls.size == 1 and any bug_of returned bug { settled.has(bug) }
}

// Some run has crashed the target.
spec fn has_seen_crash() -> Bool {
  any deliver returned run { run.crash is not none }
}

pub fn run_plan<Session: Owned, Reply: Owned>(
  edit bench: Bench<Session, Reply>,
  plan: Plan,
  folder: grants.Writable,
  check: fn(Step, Reply) -> Verdict,
  name_bug: fn(Text) -> Text,
) -> Report {
  proved require bench.crashes.bugs.is_empty() and bench.crashes.settled.is_empty()
  proved require every each: Transition { not bench.coverage.has(each) }
  claim if succeeds { deliver never failed }
  claim before save_new(finding) { is_truthful(finding) }
  claim before save_again(finding) { is_truthful(finding) }
  claim if succeeds {
    every finding in result.findings { is_truthful(finding) }
  }

  claim if succeeds { is_complete(plan, result) }
  claim if succeeds and result.sequences_left_out > 0 { (old bench).is_out_of_time() }
  claim if succeeds { accounts_for_each_crash(result) }
  claim if succeeds { lists_unsent(old bench.protocol, result) }
  claim before deliver(protocol: followed) {
    identical(followed, old bench.protocol) and has_lost_no_crash()
  }

  claim save_new failed _ or has_lost_no_crash()

  folder.make_folders(".")
  var findings = List<Finding>(), crashes = Map<Size, Text>(), sequences_left_out: Size = 0
  for index in 0..plan.sequences {
    invariant has_lost_no_crash()
    invariant bench.coverage.has_kept_up(old bench.coverage)
    invariant every bug in bench.crashes.bugs { is_saved(bug) }
    invariant every bug in bench.crashes.settled { is_settled(findings, bug) }
    invariant every earlier, _ in crashes { earlier < index }
    invariant every fuzz_sequence(index: earlier) returned answer {
      earlier < index
        and crashes.get(earlier) == answer.bug
        and if answer.bug is some(name) {
          has_finding(findings, earlier, name) or is_settled(findings, name)
        }
    }

    fuzzed = fuzz_sequence(edit bench, plan, index, check, name_bug) catch LimitReached(_) {
      sequences_left_out = plan.sequences - index
      break
    }

    if fuzzed.bug is some(bug) { crashes[index] = bug }
    findings.append(fuzzed.findings)
  }

  bugs = list_bugs(findings, crashes)
  unsent = bench.coverage.unsent(bench.protocol)
  Report { findings, bad_replies: bench.bad_replies.values(), bugs, sequences_left_out, unsent }
}

// Sends one of the plan's sequences. If that crashes the target with a bug that isn't settled, it's
// shrunk and saved, and its finding is returned, followed by those of the bugs that were met on the
// way, which are shrunk too. It fails with `LimitReached` if the time is up before it's sent.
fn fuzz_sequence<Session: Owned, Reply: Owned>(
  edit bench: Bench<Session, Reply>,
  plan: Plan,
  index: Size,
  check: fn(Step, Reply) -> Verdict,
  name_bug: fn(Text) -> Text,
) -> Fuzzed {
  claim if succeeds { deliver never failed }
  claim before save_new(finding) { is_truthful(finding) }
  claim before save_again(finding) { is_truthful(finding) }
  claim if succeeds {
    every finding in result.findings { is_truthful(finding) }
  }

  // It sends the sequence that the seed gives, and any crash gets a finding unless it's a repeat.
  spec planned = walk(old bench.protocol, plan.seed, index, plan.length)
  claim before deliver(steps: sent) { deliver called or identical(sent, planned) }
  claim if succeeds {
    deliver called and (result.bug is not none) == has_seen_crash()
  }

  claim if succeeds {
    if result.bug is some(bug) {
      crashed_with_bug(planned.map(step => step.message), bug)
        and (not result.findings.is_empty() or (old bench.crashes.settled).has(bug))
    } else {
      result.findings.is_empty()
    }
  }

  claim if succeeds and result.findings.first() is some(finding) {
    finding.seed == plan.seed
      and finding.index == index
      and finding.bug == result.bug
      and finding.original.size <= planned.size
      and carries(planned[..finding.original.size], finding.original)
  }

  // It's only left out if the time is up, and then nothing is sent.
  claim if fails LimitReached(_) { deliver never called and (old bench).is_out_of_time() }

  // All the runs after that first one are for shrinking.
  claim deliver.calls.size <= 1 + plan.shrink_runs
  claim bench.coverage.has_kept_up(old bench.coverage)

  // Nothing more is sent until that crash has been saved, and the finished finding is saved too.
  claim before deliver { not has_seen_crash() or save_new returned _ }
  claim not has_seen_crash() or has_only_seen_repeat(old bench.crashes.settled) or save_new called
  claim if succeeds and result.findings.first() is some(finding) { is_finished(finding) }

  // The same goes for each crash that's met while shrinking, if its bug is new.
  claim before deliver(protocol: followed) { (old bench).may_send(followed) }
  claim save_new failed _ or has_saved_each_crash(old bench.crashes.bugs)
  claim if succeeds {
    has_kept_track(old bench.crashes, bench.crashes, result.findings)
  }

  // `give_turns` has the claim that each of these is in its file.
  claim if succeeds and not result.findings.is_empty() {
    any give_turns returned findings { identical(findings, result.findings) }
  }

  // It only replaces a file that it made for the same finding, and keeps the bug and the original.
  claim before save_again(finding, replaced) {
    may_replace(finding, replaced) and any save_new(saved) returned _ { identical(saved, replaced) }
  }

  bench.make_way_for_run(:planned)
  steps = walk(bench.protocol, plan.seed, index, plan.length)
  bench.crashes.begin(plan.seed, index)
  bench.allow_runs(plan.shrink_runs)
  crash = bench.run(steps, :planned, check, name_bug) else return Fuzzed { bug: none, findings: [] }
  if bench.crashes.is_repeat(crash.bug) { return Fuzzed { bug: crash.bug, findings: [] } }

  spec own = bench.crashes.waiting[0]
  prove crashed_with_bug(planned.map(step => step.message), crash.bug)
  prove was_logged(own)
  prove deliver.calls.size == 1 and bench.runs_left == plan.shrink_runs
  prove carries(planned[..own.original.size], own.original)
  Fuzzed { bug: crash.bug, findings: give_turns(edit bench, check, name_bug) }
}
