// Shrinks a sequence that crashes the target, by running the candidates that a search chooses.

import ./bench { Bench, LimitReached, Reproduced, fails_to_confirm, was_rerun }
import ./crash_log { NamedCrash, crashed_at_end_of, has_logged, has_saved_each_crash, is_named }
import ./findings { save_new }
import ./paths { Step, carries, is_legal }
import ./search { Search }
import ./transport { Verdict, deliver }

// Its messages crashed the target with its detail and bug, and a rerun confirmed that.
spec fn is_confirmed(found: Reproduced) -> Bool {
  was_rerun(found)
    and crashed_at_end_of(found.messages, found.detail)
    and is_named(found.detail, found.bug)
}

// Looks for a smaller sequence with the crash's bug, and fails with `LimitReached` if that takes
// more runs or time than the bench has left. Either way, `best` is the smallest that a rerun has
// confirmed. It stays none if not even the original was.
pub fn shrink<Session: Owned, Reply: Owned>(
  edit bench: Bench<Session, Reply>,
  edit best: Reproduced?,
  original: [Step],
  crash: NamedCrash,
  check: fn(Step, Reply) -> Verdict,
  name_bug: fn(Text) -> Text,
) {
  proved require best is none and is_legal(bench.protocol, original) and crash.at < original.size
  claim if succeeds or fails LimitReached(_) {
    deliver never failed and has_logged(old bench.crashes, bench.crashes)
  }

  claim bench.is_up_to_date(old bench)
  claim before deliver(protocol: followed) { (old bench).may_send(followed) }
  claim save_new failed _ or has_saved_each_crash(old bench.crashes.bugs)
  claim if (succeeds or fails LimitReached(_)) and best is some(found) {
    found.messages.size <= crash.at + 1
      and found.bug == crash.bug
      and was_rerun(found)
      and (is_confirmed(found)
        or (carries(original[..crash.at + 1], found.messages) and found.detail == crash.detail))
  }

  claim if succeeds and best is none {
    any deliver(steps: sent) returned run {
      identical(sent, original[..crash.at + 1]) and fails_to_confirm(run, crash.bug)
    }
  }

  best = bench.reproduce(original, crash, check, name_bug) else return
  var search = Search.new(bench.protocol, copy original[..crash.at + 1])
  while search.next_candidate() is some(candidate) {
    if try_candidate(edit bench, candidate, crash.bug, check, name_bug) is some(found) {
      search.adopt(candidate, found.messages.size)
      best = found
    } else {
      search.reject()
    }
  }
}

// Returns the part of the candidate that crashes the target with this bug, if a rerun confirms
// that. One crash could be a fluke.
fn try_candidate<Session: Owned, Reply: Owned>(
  edit bench: Bench<Session, Reply>,
  candidate: [Step],
  bug: Text,
  check: fn(Step, Reply) -> Verdict,
  name_bug: fn(Text) -> Text,
) -> Reproduced? {
  proved require is_legal(bench.protocol, candidate)
  claim if succeeds or fails LimitReached(_) {
    deliver never failed and has_logged(old bench.crashes, bench.crashes)
  }

  claim bench.is_up_to_date(old bench)
  claim before deliver(protocol: followed) { (old bench).may_send(followed) }
  claim save_new failed _ or has_saved_each_crash(old bench.crashes.bugs)
  claim if succeeds and result is some(found) {
    found.bug == bug
      and is_confirmed(found)
      and found.messages.size <= candidate.size
      and carries(candidate[..found.messages.size], found.messages)
  }

  if candidate.is_empty() { return none }
  crash = try bench.run(candidate, :candidate, check, name_bug)
  if crash.bug != bug { return none }
  bench.reproduce(candidate, crash, check, name_bug)
}
