// Decides which of a campaign's crashes get a finding, and saves each of those as it happens.

import grants
import ./cancels { make_way }
import ./findings { Finding, save_again, save_new }
import ./paths { Message, Step, carries, messages_of }
import ./transport { deliver }

// Why a run is made: it's one of the plan's sequences, a shrink candidate, or a rerun of a crash.
pub type Purpose = planned | candidate | rerun

// A run's crash, with the name of its bug.
pub data NamedCrash { at: Size, detail: Text, bug: Text }

// A claim can't ask about a function parameter, so it asks about this.
pub fn bug_of(detail: Text, name_bug: fn(Text) -> Text) -> Text { name_bug(detail) }

pub type CrashLog {
  folder: read grants.Writable,
  pub readonly bugs: Set<Text> = Set(),     // All that the campaign has saved.
  pub readonly settled: Set<Text> = Set(),  // Those that have had their turn at being shrunk.
  // The sequence that's being fuzzed, and those of its findings that haven't had their turn yet, as
  // they were first saved. Its own is first.
  pub readonly seed: Int = 0,
  pub readonly index: Size = 0,
  pub readonly waiting: Deque<Finding> = Deque(),
  pub readonly possible_flukes: Set<Text> = Set(),  // The bugs that were first met in a rerun.
  // The number in the last of their names. Each try at a name waits for the disk, and there may be
  // thousands, so the search for a free one goes on from here.
  last_number: Size = 0,
}
  claim every finding in @waiting { is_whole(finding) }

// A run sent these messages, and the target crashed at the last of them.
pub spec fn crashed_at_end_of(messages: [Message], detail: Text) -> Bool {
  any deliver(steps: sent) returned run {
    run.crash is some(crash)
      and crash.at < sent.size
      and carries(sent[..crash.at + 1], messages)
      and crash.detail == detail
  }
}

pub spec fn is_whole(finding: Finding) -> Bool {
  identical(finding.messages, finding.original) and finding.detail == finding.original_detail
}

// The application has said that a crash with this detail is this bug.
pub spec fn is_named(detail: Text, bug: Text) -> Bool {
  any bug_of(detail: given) returned name { given == detail and name == bug }
}

pub spec fn is_saved(bug: Text) -> Bool {
  any save_new(finding) returned _ { finding.bug == bug }
}

// Each crash so far has been named, and each of those bugs has a saved finding.
pub spec fn has_lost_no_crash() -> Bool {
  has_named_each_crash() and every bug: Text { not bug_of returned bug or is_saved(bug) }
}

// The same for a part of a campaign, which needn't save the bugs that were known as it began.
pub spec fn has_saved_each_crash(known: Set<Text>) -> Bool {
  has_named_each_crash()
    and every bug: Text { not bug_of returned bug or known.has(bug) or is_saved(bug) }
}

spec fn has_named_each_crash() -> Bool {
  every detail: Text { not has_crashed_with(detail) or bug_of(detail) returned _ }
}

spec fn has_crashed_with(detail: Text) -> Bool {
  any deliver returned run { run.crash is some(crash) and crash.detail == detail }
}

// The finding is a crash that really happened, and has just its original.
pub spec fn is_real(finding: Finding) -> Bool {
  is_whole(finding)
    and crashed_at_end_of(finding.original, finding.original_detail)
    and is_named(finding.original_detail, finding.bug)
}

pub spec fn was_logged(finding: Finding) -> Bool {
  is_real(finding) and any save_new(saved) returned _ { identical(saved, finding) }
}

pub spec fn marks_as_interrupted(marked: Finding, logged: Finding) -> Bool {
  was_logged(logged) and identical(marked, Finding { ..logged, status: :interrupted })
}

// Shrinking has only added to the log, crashes that really happened and were saved, and it has
// missed none.
pub spec fn has_logged(earlier: CrashLog, now: CrashLog) -> Bool {
  now.seed == earlier.seed
    and now.index == earlier.index
    and identical(now.settled, earlier.settled)
    and now.waiting.size >= earlier.waiting.size
    and (every at, finding in now.waiting {
      if at < earlier.waiting.size {
        identical(finding, earlier.waiting[at])
      } else {
        finding.status == :met_while_shrinking and was_logged(finding)
      }
    })
    and (every bug in now.bugs { earlier.bugs.has(bug) or is_saved(bug) })
    and has_saved_each_crash(earlier.bugs)
}

pub fn CrashLog.new(folder: grants.Writable) -> CrashLog { CrashLog { folder } }

// The crashes that follow belong to this one of the plan's sequences.
pub fn CrashLog.begin(edit self, seed: Int, index: Size) {
  @seed = seed
  @index = index
  @waiting.clear()
  @possible_flukes.clear()
  @last_number = 0
}

// It's moved out and not copied, since thousands of long ones may be waiting when the time is up.
pub fn CrashLog.take_next(edit self) -> Finding? { @waiting.pop_front() }

// Saves a finding in place of what it was earlier, and returns it with the file that it's now in.
pub fn CrashLog.update(edit self, take finding: Finding, earlier: Finding) -> Finding {
  claim identical(self, CrashLog { ..old self, last_number: @last_number })
  claim if succeeds {
    identical(result, Finding { ..old finding, file: result.file })
  }

  claim if succeeds {
    save_again returned result and any save_again returned saved { identical(saved, result) }
  }

  save_again(finding, earlier, @folder, edit @last_number)
}

pub fn CrashLog.settle(edit self, bug: Text) { @settled.add(bug) }

// Whether one of the plan's sequences that crashes with this bug goes without a finding.
pub fn CrashLog.is_repeat(self, bug: Text) -> Bool { @settled.has(bug) }

// A new bug always gets a finding. A known one only does if it has crashed one of the plan's
// sequences and isn't a repeat, which gives a flaky bug another chance.
pub fn CrashLog.record(edit self, sent: [Step], detail: Text, bug: Text, purpose: Purpose) {
  // `Bench.run` needs these spelled out, since its proof doesn't follow the queue through here.
  claim @waiting.size >= (old @waiting).size
  claim every at, finding in @waiting {
    if at < (old @waiting).size {
      identical(finding, (old @waiting)[at])
    } else {
      (purpose == :planned or finding.status == :met_while_shrinking)
        and finding.bug == bug
        and finding.original_detail == detail
        and carries(sent, finding.original)
        and any save_new(saved) returned _ { identical(saved, finding) }
    }
  }

  is_own = purpose == :planned
  if @bugs.has(bug) and (not is_own or @is_repeat(bug)) { return }
  messages = messages_of(sent)
  var finding = Finding {
    seed: @seed,
    index: @index,
    status: if is_own { :unfinished } else { :met_while_shrinking },
    bug,
    messages,
    detail,
    original: messages,
    original_detail: detail,
  }

  // The target may never come back from this crash, so even a cancel has to wait for the save.
  as_cleanup(() => save_new(edit finding, @folder, edit @last_number))
  mark_if_canceled(finding, @folder, edit @last_number)
  @bugs.add(bug)
  @waiting.push_back(finding)
  if purpose == :rerun { @possible_flukes.add(bug) }
}

// A signal such as Ctrl-C may have killed the target, and only have reached this task while the
// crash was being saved. So at a cancel, this saves it again as `interrupted`, and fails.
fn mark_if_canceled(finding: Finding, folder: grants.Writable, edit last_number: Size) {
  claim if succeeds { save_again never called }
  claim before save_again(marked, replaced) {
    identical(replaced, finding) and identical(marked, Finding { ..finding, status: :interrupted })
  }

  make_way() catch e {
    marked = Finding { ..finding, status: :interrupted }
    _ = as_cleanup(() => save_again(marked, finding, folder, edit last_number))
    fail e
  }
}
