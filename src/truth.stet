// What it means for a finding to be true. These are only for claims, and share no code with what
// they judge.

import ./bench { Bench, crashed_with_bug, fails_to_confirm }
import ./crash_log { crashed_at_end_of, is_named, is_whole }
import ./findings { Finding }
import ./paths { Message, carries }
import ./transport { deliver }

// All that the finding says about the target has really happened.
pub spec fn is_truthful(finding: Finding) -> Bool {
  crashed_at_end_of(finding.original, finding.original_detail)
    and crashed_at_end_of(finding.messages, finding.detail)
    and is_named(finding.original_detail, finding.bug)
    and is_named(finding.detail, finding.bug)
    and has_true_status(finding)
}

// It's true, provided that its original is. Shrinking can't see the run that gave that.
pub spec fn is_truthful_beyond_original(finding: Finding) -> Bool {
  (is_whole(finding)
      or (crashed_at_end_of(finding.messages, finding.detail)
        and is_named(finding.detail, finding.bug)))
    and has_true_status(finding)
}

spec fn has_true_status(finding: Finding) -> Bool {
  finding.messages.size <= finding.original.size and match finding.status {
    :shrunk => crashed_when_rerun(finding.messages, finding.bug)
    :not_reproduced => is_whole(finding) and was_not_confirmed(finding.original, finding.bug)
    :out_of_runs => is_whole(finding) or crashed_when_rerun(finding.messages, finding.bug)
    :unfinished | :met_while_shrinking | :interrupted => is_whole(finding)
  }
}

spec fn crashed_when_rerun(messages: [Message], bug: Text) -> Bool {
  any Bench.reproduce returned answer {
    answer is some(found)
      and identical(found.messages[..], messages)
      and crashed_with_bug(messages, bug)
  }
}

spec fn was_not_confirmed(messages: [Message], bug: Text) -> Bool {
  any deliver(steps: sent) returned run { carries(sent, messages) and fails_to_confirm(run, bug) }
}
