// Sends a seed's sequences, and shrinks and saves each one that crashes the target.

import grants
import ./bench { BadReply, Bench }
import ./findings { Finding, save_again, save_new }
import ./paths { Step, messages_of }
import ./shrink { shrink }
import ./transport { Crash, Verdict, deliver }
import ./walk { walk }

// It can't be 0, since a plan that sends nothing would always pass.
pub type Count = Size where it >= 1

// A sequence has `length` messages, unless it comes to a state that has no way out.
pub data Plan { seed: Int, sequences: Count = 100, length: Count = 50 }

// There's a finding for each sequence that crashed, and a bad reply for each reason that the check
// gave.
pub data Report { findings: List<Finding>, bad_replies: List<BadReply> }

pub fn run_plan<Session: Owned, Reply: Owned>(
  edit bench: Bench<Session, Reply>,
  plan: Plan,
  folder: grants.Writable,
  check: fn(Step, Reply) -> Verdict,
) -> Report {
  claim if succeeds { deliver never failed }
  claim if succeeds {
    every finding in result.findings { finding.messages.size <= finding.original.size }
  }

  folder.make_folders(".")
  var findings = List<Finding>()
  for index in 0..plan.sequences {
    steps = walk(bench.protocol, plan.seed, index, plan.length)
    crash = bench.run(steps, check) else continue
    var finding = first_record(plan.seed, index, steps, crash)

    // It's saved before it's shrunk, since the target may never come back from this crash. A cancel
    // has to wait for that save.
    as_cleanup(() => save_new(edit finding, folder))
    if shrink(edit bench, steps, crash, check) is some(best) {
      finding = Finding {
        ..finding,
        status: :shrunk,
        messages: messages_of(best.steps),
        detail: best.detail,
      }
    } else {
      finding.status = :not_reproduced
    }

    save_again(finding, folder)
    findings.push(finding)
  }

  Report { findings, bad_replies: bench.bad_replies.values() }
}

fn first_record(seed: Int, index: Size, steps: [Step], crash: Crash) -> Finding {
  original = messages_of(steps[..crash.at + 1])
  detail = crash.detail
  Finding {
    seed,
    index,
    status: :unfinished,
    messages: original,
    detail,
    original,
    original_detail: detail,
  }
}
