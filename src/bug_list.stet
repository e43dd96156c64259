// Sums up a campaign by its bugs.

import ./findings { Finding }

pub data FoundBug {
  name: Text,
  // The plan's sequences that crashed with it, ascending. There are none if only shrinking met it.
  sequences: List<Size> = [],
  file: Text,  // That of the finding that settled it, or else of its first.
}

// Returns one for each name, in the order of the findings. `crashes` has the bug of each sequence
// that crashed, by its index.
pub fn list_bugs(findings: [Finding], crashes: Map<Size, Text>) -> List<FoundBug> {
  var bugs = Map<Text, FoundBug>()
  for finding in findings {
    edit bug = bugs.get_or_insert(finding.bug, FoundBug { name: finding.bug, file: finding.file })
    if finding.status.settles_bug() { bug.file = finding.file }
  }

  for index, name in crashes {
    edit bug = bugs.get(name) else panic("every bug has a finding")
    bug.sequences.push(index)
  }

  bugs.values()
}
