// What a campaign returns, and what it means for that to be complete.

import ./bench { BadReply, LimitReached }
import ./bug_list { FoundBug, are_distinct }
import ./campaign
import ./coverage { was_sent }
import ./findings { Finding }
import ./plans { Plan }
import ./protocol { Protocol, Transition }
import ./turns { is_settled }

// There's a finding for each sequence that crashed, unless its bug was settled by then. It's
// followed by one for each new bug that was met while shrinking it. There's a bad reply for each
// reason that the check gave.
pub data Report {
  findings: List<Finding>,
  bad_replies: List<BadReply>,
  bugs: List<FoundBug> = [],
  sequences_left_out: Size = 0,  // How many, at the plan's end, weren't sent since the time was up.
  unsent: List<Transition> = [],  // Those that no run sent, in the order declared.
}

// Each of the plan's sequences was fuzzed once, except the last few that the report says were left
// out, and it has the findings that they gave. Only the first of those few was tried, and not sent.
pub spec fn is_complete(plan: Plan, report: Report) -> Bool {
  count = plan.sequences - report.sequences_left_out
  campaign.fuzz_sequence.calls.size == count + min(report.sequences_left_out, 1)
    and (report.sequences_left_out == 0 or campaign.fuzz_sequence failed LimitReached(_))
    and (every index in 0..count {
      any campaign.fuzz_sequence(plan: followed, index: fuzzed) returned _ {
        followed == plan and fuzzed == index
      }
    })
    and every campaign.fuzz_sequence returned answer {
      every found in answer.findings {
        any finding in report.findings { identical(finding, found) }
      }
    }
}

// Each of the plan's sequences that crashed is listed under its bug and no other, and the rest are
// under none. It has a finding with that bug, unless another finding has settled the bug.
pub spec fn accounts_for_each_crash(report: Report) -> Bool {
  are_distinct(report.bugs) and every campaign.fuzz_sequence(index: index) returned answer {
    (every bug in report.bugs { bug.sequences.has(index) == (answer.bug == bug.name) })
      and if answer.bug is some(name) {
        (any bug in report.bugs { bug.name == name })
          and (has_finding(report.findings, index, name) or is_settled(report.findings, name))
      }
  }
}

pub spec fn lists_unsent(protocol: Protocol, report: Report) -> Bool {
  every each: Transition {
    report.unsent.has(each) == (protocol.transitions.has(each) and not was_sent(each))
  }
}

pub spec fn has_finding(findings: [Finding], index: Size, bug: Text) -> Bool {
  any finding in findings { finding.index == index and finding.bug == bug }
}
