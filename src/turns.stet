// Gives each of a sequence's findings its turn at being shrunk, and saves what that comes to.

import ./bench { Bench, LimitReached }
import ./crash_log { CrashLog, has_logged, has_saved_each_crash, is_saved, is_whole, was_logged }
import ./findings { Finding, Status, save_again, save_new }
import ./paths { Step }
import ./shrink { shrink }
import ./transport { Verdict, deliver }
import ./truth { is_truthful, is_truthful_beyond_original }

pub spec fn is_settled(findings: [Finding], bug: Text) -> Bool {
  any finding in findings {
    finding.bug == bug and finding.status is (:shrunk | :out_of_runs)
  }
}

// The finding's shrinking has ended, and it has been saved again.
pub spec fn is_finished(finding: Finding) -> Bool {
  finding.status is (:shrunk | :out_of_runs | :not_reproduced)
    and any save_again returned saved { identical(saved, finding) }
}

// It's saved as it stands: finished, or else as it was met.
spec fn is_in_its_file(finding: Finding) -> Bool {
  if finding.status is :met_while_shrinking {
    any save_new(saved) returned _ { identical(saved, finding) }
  } else {
    finding.status is not (:unfinished | :interrupted) and save_again returned finding
  }
}

// It's the sequence's own crash, or a real one that has been saved since. What it says of its
// shrinking is true.
spec fn is_own_or_met(finding: Finding, own: Finding) -> Bool {
  is_truthful_beyond_original(finding)
    and (is_same_crash(own, finding)
      or any save_new(saved) returned _ { is_same_crash(saved, finding) and was_logged(saved) })
}

// The sequence's own finding is first, and is finished. Each is true, and saved as it stands.
spec fn have_had_turns(findings: [Finding], own: Finding) -> Bool {
  (findings.is_empty() or (is_same_crash(own, findings[0]) and is_finished(findings[0])))
    and (every finding in findings { is_own_or_met(finding, own) })
    and every finding in findings { is_in_its_file(finding) }
}

spec fn were_met(findings: Deque<Finding>) -> Bool {
  every finding in findings {
    finding.status == :met_while_shrinking and was_logged(finding)
  }
}

// No crash has been missed, and the log has only come to know a bug that's been saved, and to call
// one settled that one of these findings settles.
pub spec fn has_kept_track(earlier: CrashLog, now: CrashLog, findings: [Finding]) -> Bool {
  has_saved_each_crash(earlier.bugs)
    and (every bug in now.bugs { earlier.bugs.has(bug) or is_saved(bug) })
    and every bug in now.settled { earlier.settled.has(bug) or is_settled(findings, bug) }
}

// They only differ in how far shrinking has got, and in their file.
spec fn is_same_crash(a: Finding, b: Finding) -> Bool {
  identical(a, Finding {
    ..b,
    status: a.status,
    messages: a.messages,
    detail: a.detail,
    file: a.file,
  })
}

// The finding is about to take the place of one with the same crash, in that one's file.
pub spec fn may_replace(finding: Finding, replaced: Finding) -> Bool {
  is_same_crash(replaced, finding) and finding.file == replaced.file
}

// Offers a turn to the sequence's own finding, which is the only one in the log so far, and then to
// those of the bugs that are met on the way, in order. It returns them all.
pub fn give_turns<Session: Owned, Reply: Owned>(
  edit bench: Bench<Session, Reply>,
  check: fn(Step, Reply) -> Verdict,
  name_bug: fn(Text) -> Text,
) -> List<Finding> {
  proved require bench.crashes.waiting.size == 1
  proved require bench.crashes.waiting[0].status == :unfinished
  spec earlier = old bench.crashes
  spec own = earlier.waiting[0]
  claim before deliver(protocol: followed) { (old bench).may_send(followed) }
  claim before save_new(finding) { is_truthful(finding) }
  claim bench.is_up_to_date(old bench)
  claim before save_again(finding) { is_own_or_met(finding, own) }
  claim before save_again(finding, replaced) {
    may_replace(finding, replaced) and (identical(replaced, own) or was_logged(replaced))
  }

  claim save_new failed _ or has_saved_each_crash(earlier.bugs)
  claim if succeeds {
    deliver never failed and has_kept_track(earlier, bench.crashes, result)
  }

  claim if succeeds {
    not result.is_empty() and is_same_crash(own, result[0]) and is_finished(result[0])
  }

  claim if succeeds {
    every finding in result { is_own_or_met(finding, own) }
  }

  claim if succeeds {
    every finding in result { is_in_its_file(finding) }
  }

  var findings = List<Finding>()
  while bench.crashes.take_next() is some(logged) {
    invariant deliver never failed and bench.is_up_to_date(old bench)
    invariant has_kept_track(earlier, bench.crashes, findings)
    invariant have_had_turns(findings, own)
    invariant if findings.is_empty() {
      identical(bench.crashes.waiting, earlier.waiting)
    } else {
      were_met(bench.crashes.waiting)
    }

    finding = take_turn(edit bench, logged, check, name_bug)
    if finding.status.settles_bug() { bench.crashes.settle(finding.bug) }
    findings.push(finding)
  }

  findings
}

// Shrinks a finding from the log, and saves and returns what that comes to. A sequence's own always
// gets its turn. A met bug is left as it is if it may be a fluke, or if no run can begin for it.
fn take_turn<Session: Owned, Reply: Owned>(
  edit bench: Bench<Session, Reply>,
  take logged: Finding,
  check: fn(Step, Reply) -> Verdict,
  name_bug: fn(Text) -> Text,
) -> Finding {
  proved require is_whole(logged)
  claim if succeeds {
    deliver never failed and has_logged(old bench.crashes, bench.crashes)
  }

  claim if succeeds {
    is_same_crash(old logged, result) and is_truthful_beyond_original(result)
  }

  claim if succeeds {
    if result.status is :met_while_shrinking {
      identical(result, old logged) and deliver never called
    } else {
      is_finished(result) and is_in_its_file(result)
    }
  }

  claim bench.is_up_to_date(old bench)
  claim before deliver(protocol: followed) { (old bench).may_send(followed) }
  claim save_new failed _ or has_saved_each_crash(old bench.crashes.bugs)
  claim before save_new(finding: met) { is_truthful(met) }
  claim before save_again(finding, replaced) {
    may_replace(finding, replaced)
      and is_truthful_beyond_original(finding)
      and (identical(replaced, logged) or was_logged(replaced))
  }

  is_met = logged.status == :met_while_shrinking
  if is_met {
    if bench.crashes.possible_flukes.has(logged.bug) { return logged }

    // Thousands may be waiting when a limit is reached, so this comes before any work on one.
    bench.make_way_for_run(:rerun) catch LimitReached(_) { return logged }
  }

  runs_allowed = bench.runs_left
  var finding = copy logged
  status = shrink(edit bench, edit finding, check, name_bug) catch LimitReached(_) {
    // The time can also run out while its first run is being prepared.
    if is_met and bench.runs_left == runs_allowed { return logged }
    Status.out_of_runs
  }

  finding.status = status
  bench.crashes.update(finding, logged)
}
