// Shrinks a finding, by running the candidates that a search chooses.

import ./bench { Bench, LimitReached, Reproduced, was_rerun }
import ./crash_log {
  NamedCrash, crashed_at_end_of, has_logged, has_saved_each_crash, is_named, is_whole,
  marks_as_interrupted,
}
import ./findings { Finding, Status, save_again, save_new }
import ./paths { Step, carries, is_legal, trace_path }
import ./search { Search }
import ./transport { Verdict, deliver }
import ./truth { is_truthful, is_truthful_beyond_original }

// They only differ in their messages, and in the detail that those gave.
spec fn has_same_original(a: Finding, b: Finding) -> Bool {
  identical(a, Finding { ..b, messages: a.messages, detail: a.detail })
}

// Shrinks a finding that has only its original so far, and returns the status that it has earned,
// or fails with `LimitReached` if that takes more runs or time than the bench has left. Either way,
// the finding then has the smallest messages that a rerun has confirmed, and their detail.
pub fn shrink<Session: Owned, Reply: Owned>(
  edit bench: Bench<Session, Reply>,
  edit finding: Finding,
  check: fn(Step, Reply) -> Verdict,
  name_bug: fn(Text) -> Text,
) -> Status {
  proved require is_whole(finding)
  claim if succeeds or fails LimitReached(_) {
    deliver never failed and has_logged(old bench.crashes, bench.crashes)
  }

  claim bench.is_up_to_date(old bench)
  claim before deliver(protocol: followed) { (old bench).may_send(followed) }
  claim save_new failed _ or has_saved_each_crash(old bench.crashes.bugs)
  claim before save_new(finding: met) { is_truthful(met) }
  claim before save_again(marked, logged) { marks_as_interrupted(marked, logged) }

  claim has_same_original(finding, old finding)
  claim if succeeds {
    result is (:shrunk | :not_reproduced)
      and is_truthful_beyond_original(Finding { ..finding, status: result })
  }

  claim if fails LimitReached(_) {
    is_truthful_beyond_original(Finding { ..finding, status: :out_of_runs })
  }

  original = trace_path(bench.protocol, finding.original) catch _ {
    panic("only a legal path is ever sent")
  }

  crash = NamedCrash { at: original.size - 1, detail: finding.original_detail, bug: finding.bug }
  rerun = bench.reproduce(original, crash, check, name_bug) else return :not_reproduced
  finding.detail = rerun.detail

  var search = Search.new(bench.protocol, original)
  while search.next_candidate() is some(candidate) {
    invariant deliver never failed and has_logged(old bench.crashes, bench.crashes)
    invariant bench.is_up_to_date(old bench) and identical(search.protocol, bench.protocol)
    invariant has_same_original(finding, old finding) and search.best.size <= finding.original.size
    invariant is_truthful_beyond_original(Finding { ..finding, status: :shrunk })

    if try_candidate(edit bench, candidate, finding.bug, check, name_bug) is some(found) {
      search.adopt(candidate, found.messages.size)
      finding.messages = found.messages
      finding.detail = found.detail
    } else {
      search.reject()
    }
  }

  :shrunk
}

// Returns the part of the candidate that crashes the target with this bug, if a rerun confirms
// that. One crash could be a fluke.
fn try_candidate<Session: Owned, Reply: Owned>(
  edit bench: Bench<Session, Reply>,
  candidate: [Step],
  bug: Text,
  check: fn(Step, Reply) -> Verdict,
  name_bug: fn(Text) -> Text,
) -> Reproduced? {
  proved require is_legal(bench.protocol, candidate)

  // These repeat some of `shrink`'s claims, since its proof is too long if it has to look in here.
  claim if succeeds or fails LimitReached(_) {
    deliver never failed and has_logged(old bench.crashes, bench.crashes)
  }

  claim bench.is_up_to_date(old bench)
  claim before deliver(protocol: followed) { (old bench).may_send(followed) }
  claim save_new failed _ or has_saved_each_crash(old bench.crashes.bugs)
  claim if succeeds and result is some(found) {
    found.bug == bug
      and was_rerun(found)
      and crashed_at_end_of(found.messages, found.detail)
      and is_named(found.detail, bug)
      and found.messages.size <= candidate.size
      and carries(candidate[..found.messages.size], found.messages)
  }

  if candidate.is_empty() { return none }
  crash = try bench.run(candidate, :candidate, check, name_bug)
  if crash.bug != bug { return none }
  prove bench.is_up_to_date(old bench) and has_logged(old bench.crashes, bench.crashes)
  bench.reproduce(candidate, crash, check, name_bug)
}
