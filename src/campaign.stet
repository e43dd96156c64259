// Sends a seed's sequences, and shrinks and saves each one that crashes the target.

import grants
import ./bench { BadReply, Bench, fails_to_confirm, has_crashed, was_rerun }
import ./bug_list { FoundBug, list_bugs }
import ./crash_log {
  NamedCrash, bug_of, crashed_at_end_of, has_lost_no_crash, has_saved_each_crash, is_named,
  is_saved, is_whole,
}
import ./findings { Finding, save_again, save_new }
import ./paths { Message, Step, carries, messages_of, trace_path }
import ./shrink { shrink }
import ./transport { Verdict, deliver }
import ./walk { walk }

// It can't be 0, since a plan that sends nothing would always pass.
pub type Count = Size where it >= 1

// A sequence has `length` messages, unless it comes to a state that has no way out. At most
// `shrink_runs` runs of shrinking follow it, counting reruns and those for the bugs that it meets.
pub data Plan { seed: Int, sequences: Count = 100, length: Count = 50, shrink_runs: Size = 2000 }

// There's a finding for each sequence that crashed, unless its bug was settled by then. It's
// followed by one for each new bug that was met while shrinking it. There's a bad reply for each
// reason that the check gave.
pub data Report { findings: List<Finding>, bad_replies: List<BadReply>, bugs: List<FoundBug> = [] }

// What came of one of the plan's sequences. It has a bug if it crashed the target.
data Fuzzed { bug: Text?, findings: List<Finding> }

// All that the finding says about the target has really happened.
pub spec fn is_truthful(finding: Finding) -> Bool {
  crashed_at_end_of(finding.original, finding.original_detail)
    and crashed_at_end_of(finding.messages, finding.detail)
    and is_named(finding.original_detail, finding.bug)
    and is_named(finding.detail, finding.bug)
    and finding.messages.size <= finding.original.size
    and match finding.status {
      :shrunk => crashed_when_rerun(finding.messages, finding.bug)
      :not_reproduced => is_whole(finding) and was_not_confirmed(finding.original, finding.bug)
      :out_of_runs => is_whole(finding) or crashed_when_rerun(finding.messages, finding.bug)
      :unfinished | :met_while_shrinking => is_whole(finding)
    }
}

spec fn crashed_when_rerun(messages: [Message], bug: Text) -> Bool {
  any Bench.reproduce returned answer {
    answer is some(found) and carries(found.steps, messages) and has_crashed(found.steps, bug)
  }
}

spec fn was_not_confirmed(messages: [Message], bug: Text) -> Bool {
  any deliver(steps: sent) returned run { carries(sent, messages) and fails_to_confirm(run, bug) }
}

// Each of the plan's sequences was fuzzed once, and these are the findings that they gave.
pub spec fn is_complete(plan: Plan, findings: [Finding]) -> Bool {
  fuzz_sequence.calls.size == plan.sequences
    and (every index in 0..plan.sequences {
      any fuzz_sequence(plan: followed, index: fuzzed) returned _ {
        followed == plan and fuzzed == index
      }
    })
    and every fuzz_sequence returned answer {
      every found in answer.findings {
        any finding in findings { identical(finding, found) }
      }
    }
}

// The finding's shrinking has ended, and its file has been replaced with it.
spec fn is_finished(finding: Finding) -> Bool {
  finding.status is not (:unfinished | :met_while_shrinking)
    and any save_again(saved) returned _ { identical(saved, finding) }
}

// The only run so far has crashed the target with one of these bugs.
spec fn is_repeat(settled: Set<Text>) -> Bool {
  deliver.calls.size == 1 and any bug_of returned bug { settled.has(bug) }
}

// Some run has crashed the target.
spec fn has_seen_crash() -> Bool {
  any deliver returned run { run.crash is not none }
}

pub fn run_plan<Session: Owned, Reply: Owned>(
  edit bench: Bench<Session, Reply>,
  plan: Plan,
  folder: grants.Writable,
  check: fn(Step, Reply) -> Verdict,
  name_bug: fn(Text) -> Text,
) -> Report {
  proved require bench.crashes.bugs.is_empty()
  claim if succeeds { deliver never failed }
  claim before save_new(finding) { is_truthful(finding) }
  claim before save_again(finding) { is_truthful(finding) }
  claim if succeeds {
    every finding in result.findings { is_truthful(finding) }
  }

  claim if succeeds { is_complete(plan, result.findings) }
  claim before deliver(protocol: followed) {
    identical(followed, old bench.protocol) and has_lost_no_crash()
  }

  claim save_new failed _ or has_lost_no_crash()

  folder.make_folders(".")
  var findings = List<Finding>(), crashes = Map<Size, Text>()
  for index in 0..plan.sequences {
    invariant has_lost_no_crash()
    invariant every bug in bench.crashes.bugs { is_saved(bug) }

    fuzzed = fuzz_sequence(edit bench, plan, index, folder, check, name_bug)
    if fuzzed.bug is some(bug) { crashes[index] = bug }
    findings.append(fuzzed.findings)
  }

  bugs = list_bugs(findings, crashes)
  Report { findings, bad_replies: bench.bad_replies.values(), bugs }
}

// Sends one of the plan's sequences. If that crashes the target with a bug that isn't settled, it's
// shrunk and saved, and its finding is returned, followed by those of the bugs that were met on the
// way, which are shrunk too.
fn fuzz_sequence<Session: Owned, Reply: Owned>(
  edit bench: Bench<Session, Reply>,
  plan: Plan,
  index: Size,
  folder: grants.Writable,
  check: fn(Step, Reply) -> Verdict,
  name_bug: fn(Text) -> Text,
) -> Fuzzed {
  claim if succeeds { deliver never failed }
  claim before save_new(finding) { is_truthful(finding) }
  claim before save_again(finding) { is_truthful(finding) }
  claim if succeeds {
    every finding in result.findings { is_truthful(finding) }
  }

  // It sends the sequence that the seed gives, and any crash gets a finding unless it's a repeat.
  spec planned = walk(old bench.protocol, plan.seed, index, plan.length)
  claim before deliver(steps: sent) { deliver called or identical(sent, planned) }
  claim if succeeds {
    deliver called
      and (result.bug is not none) == has_seen_crash()
      and result.findings.is_empty() == (result.bug is none or is_repeat(old bench.crashes.settled))
  }

  claim if succeeds and result.findings.first() is some(finding) {
    finding.seed == plan.seed
      and finding.index == index
      and finding.original.size <= planned.size
      and carries(planned[..finding.original.size], finding.original)
  }

  // Nothing more is sent until that crash has been saved, and the finished finding is saved too.
  claim before deliver { not has_seen_crash() or save_new returned _ }
  claim not has_seen_crash() or is_repeat(old bench.crashes.settled) or save_new called
  claim if succeeds and result.findings.first() is some(finding) { is_finished(finding) }

  // The same goes for each crash that's met while shrinking, if its bug is new.
  claim before deliver(protocol: followed) { (old bench).may_send(followed) }
  claim save_new failed _ or has_saved_each_crash(old bench.crashes.bugs)
  claim if succeeds {
    has_saved_each_crash(old bench.crashes.bugs)
      and every bug in bench.crashes.bugs { (old bench.crashes.bugs).has(bug) or is_saved(bug) }
  }

  claim if succeeds {
    every at in 1..result.findings.size {
      is_finished(result.findings[at])
        or (result.findings[at].status is :met_while_shrinking
          and any save_new(saved) returned _ { identical(saved, result.findings[at]) })
    }
  }

  // It only replaces a file that it made for the same finding, and keeps the bug and the original.
  claim before save_again(finding) {
    any save_new(saved) returned _ {
      saved.file == finding.file
        and saved.bug == finding.bug
        and identical(saved.original, finding.original)
        and saved.original_detail == finding.original_detail
    }
  }

  steps = walk(bench.protocol, plan.seed, index, plan.length)
  bench.crashes.begin(plan.seed, index)
  bench.allow_runs(plan.shrink_runs)
  crash = bench.run(steps, :planned, check, name_bug) else return Fuzzed { bug: none, findings: [] }

  // The log has no findings if this crash is a repeat. Otherwise it grows as shrinking meets new
  // bugs.
  var findings = List<Finding>()
  while findings.size < bench.crashes.findings.size {
    var finding = bench.crashes.findings[findings.size]
    is_own = findings.is_empty()
    if is_own or (bench.runs_left > 0 and not bench.crashes.possible_flukes.has(finding.bug)) {
      shrink_finding(edit bench, edit finding, check, name_bug)
      save_again(finding, folder)
      if finding.status.settles_bug() { bench.crashes.settle(finding.bug) }
    }

    findings.push(finding)
  }

  Fuzzed { bug: crash.bug, findings }
}

// Shrinks a finding that has only its original so far, and gives it the status that it ends with.
fn shrink_finding<Session: Owned, Reply: Owned>(
  edit bench: Bench<Session, Reply>,
  edit finding: Finding,
  check: fn(Step, Reply) -> Verdict,
  name_bug: fn(Text) -> Text,
) {
  steps = trace_path(bench.protocol, finding.original) catch _ {
    panic("only a legal path is ever sent")
  }

  crash = NamedCrash { at: steps.size - 1, detail: finding.original_detail, bug: finding.bug }
  shrinking = shrink(edit bench, steps, crash, check, name_bug)
  if shrinking.best is some(best) {
    finding.messages = messages_of(best.steps)
    finding.detail = best.detail
  }

  finding.status = if shrinking.is_out_of_runs {
    :out_of_runs
  } else if shrinking.best is none {
    :not_reproduced
  } else {
    :shrunk
  }
}
