// Decides which of a campaign's crashes get a finding, and saves each of those as it happens.

import grants
import ./findings { Finding, save_new }
import ./paths { Step, messages_of }

pub type CrashLog {
  folder: read grants.Writable,
  pub readonly details: Set<Text> = Set(),  // All that the campaign has saved.
  // The sequence that's being fuzzed, and its findings as they were first saved. Its own is first.
  pub readonly seed: Int = 0,
  pub readonly index: Size = 0,
  pub readonly findings: List<Finding> = [],
  // The number in the last of their names. Each try at a name waits for the disk, and there may be
  // thousands, so the search for a free one goes on from here.
  last_number: Size = 0,
}

pub fn CrashLog.new(folder: grants.Writable) -> CrashLog { CrashLog { folder } }

// The crashes that follow belong to this one of the plan's sequences.
pub fn CrashLog.begin(edit self, seed: Int, index: Size) {
  @seed = seed
  @index = index
  @findings = []
  @last_number = 0
}

// A sequence's first crash is its own. Any later one was met while shrinking it, and only gets a
// finding if its detail is new.
pub fn CrashLog.record(edit self, sent: [Step], detail: Text) {
  is_own = @findings.is_empty()
  if not is_own and @details.has(detail) { return }
  messages = messages_of(sent)
  var finding = Finding {
    seed: @seed,
    index: @index,
    status: if is_own { :unfinished } else { :met_while_shrinking },
    messages,
    detail,
    original: messages,
    original_detail: detail,
  }

  // The target may never come back from this crash, so even a cancel has to wait for the save.
  @last_number = as_cleanup(() => save_new(edit finding, @folder, after: @last_number))
  @details.add(detail)
  @findings.push(finding)
}
