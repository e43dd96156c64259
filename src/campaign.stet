// Sends a seed's sequences, and shrinks and saves each one that crashes the target.

import grants
import ./bench { BadReply, Bench, has_crashed, was_rerun }
import ./findings { Finding, save_again, save_new }
import ./paths { Message, Step, carries, messages_of }
import ./shrink { shrink }
import ./transport { Crash, Verdict, deliver }
import ./walk { walk }

// It can't be 0, since a plan that sends nothing would always pass.
pub type Count = Size where it >= 1

// A sequence has `length` messages, unless it comes to a state that has no way out.
pub data Plan { seed: Int, sequences: Count = 100, length: Count = 50 }

// There's a finding for each sequence that crashed, and a bad reply for each reason that the check
// gave.
pub data Report { findings: List<Finding>, bad_replies: List<BadReply> }

// All that the finding says about the target has really happened.
pub spec fn is_truthful(finding: Finding) -> Bool {
  crashed_at_end_of(finding.original, finding.original_detail)
    and finding.messages.size <= finding.original.size
    and match finding.status {
      :shrunk => crashed_when_rerun(finding.messages, finding.detail)
      :not_reproduced => is_whole(finding) and survived(finding.original)
      :unfinished => is_whole(finding)
    }
}

spec fn is_whole(finding: Finding) -> Bool {
  identical(finding.messages, finding.original) and finding.detail == finding.original_detail
}

// A run sent these messages, and the target crashed at the last of them.
spec fn crashed_at_end_of(messages: [Message], detail: Text) -> Bool {
  any deliver(steps: sent) returned run {
    run.crash is some(crash)
      and crash.at < sent.size
      and carries(sent[..crash.at + 1], messages)
      and crash.detail == detail
  }
}

spec fn crashed_when_rerun(messages: [Message], detail: Text) -> Bool {
  any Bench.reproduce returned answer {
    answer is some(found) and carries(found.steps, messages) and has_crashed(found.steps, detail)
  }
}

spec fn survived(messages: [Message]) -> Bool {
  any deliver(steps: sent) returned run { carries(sent, messages) and run.crash is none }
}

pub fn run_plan<Session: Owned, Reply: Owned>(
  edit bench: Bench<Session, Reply>,
  plan: Plan,
  folder: grants.Writable,
  check: fn(Step, Reply) -> Verdict,
) -> Report {
  claim if succeeds { deliver never failed }
  claim before save_new(finding) { is_truthful(finding) }
  claim before save_again(finding) { is_truthful(finding) }
  claim if succeeds {
    every finding in result.findings { is_truthful(finding) }
  }

  folder.make_folders(".")
  var findings = List<Finding>()
  for index in 0..plan.sequences {
    if fuzz_sequence(edit bench, plan, index, folder, check) is some(finding) {
      findings.push(finding)
    }
  }

  Report { findings, bad_replies: bench.bad_replies.values() }
}

// Sends one of the plan's sequences. If that crashes the target, it's shrunk and saved.
fn fuzz_sequence<Session: Owned, Reply: Owned>(
  edit bench: Bench<Session, Reply>,
  plan: Plan,
  index: Size,
  folder: grants.Writable,
  check: fn(Step, Reply) -> Verdict,
) -> Finding? {
  claim if succeeds { deliver never failed }
  claim before save_new(finding) { is_truthful(finding) }
  claim before save_again(finding) { is_truthful(finding) }
  claim if succeeds and result is some(finding) { is_truthful(finding) }

  steps = walk(bench.protocol, plan.seed, index, plan.length)
  crash = try bench.run(steps, check)
  var finding = first_record(plan.seed, index, steps, crash)

  // It's saved before it's shrunk, since the target may never come back from this crash. A cancel
  // has to wait for that save.
  as_cleanup(() => save_new(edit finding, folder))
  if shrink(edit bench, steps, crash, check) is some(best) {
    finding = Finding {
      ..finding,
      status: :shrunk,
      messages: messages_of(best.steps),
      detail: best.detail,
    }
  } else {
    finding.status = :not_reproduced
  }

  save_again(finding, folder)
  finding
}

fn first_record(seed: Int, index: Size, steps: [Step], crash: Crash) -> Finding {
  original = messages_of(steps[..crash.at + 1])
  detail = crash.detail
  Finding {
    seed,
    index,
    status: :unfinished,
    messages: original,
    detail,
    original,
    original_detail: detail,
  }
}
